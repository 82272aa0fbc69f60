// Layers are linked if one vessel has fragments from each. Only joins make a vessel, so a
// resemblance links nothing.
import ./vessel { Vessel, layer_order }

// `vessels` are the positions of those that come from exactly these layers.
pub data LinkedLayers { layers: List<Text>, vessels: List<Size> }

pub fn linked_layers(vessels: [Vessel]) -> List<LinkedLayers> {
  // Each vessel that spans layers is listed under just those, and no other vessel is listed.
  claim every position, vessel in vessels {
    vessel.layers.size <= 1 or any linked in result { linked.vessels.has(position) }
  }

  claim every linked in result {
    linked.layers.size > 1
      and linked.vessels.size > 0
      and every position in linked.vessels { vessels.get(position)?.layers == linked.layers }
  }

  var by_layers = Map<List<Text>, List<Size>>()
  for position, vessel in vessels {
    invariant every at, done in vessels[..position] {
      done.layers.size <= 1 or (by_layers.get(done.layers) is some(positions) and positions.has(at))
    }

    invariant every layers, positions in by_layers {
      layers.size > 1
        and positions.size > 0
        and every at in positions { vessels.get(at)?.layers == layers }
    }

    if vessel.layers.size > 1 { by_layers.get_or_insert(vessel.layers, []).push(position) }
  }

  by_layers
    .map((layers, positions) => LinkedLayers { layers, vessels: positions })
    .sorted_by(linked => linked.layers.map(layer => layer_order(layer)))
}
