// Layers are linked if one vessel has fragments from each. Only joins make a vessel, so a
// resemblance links nothing.
import ./selection { Minimum, is_large, remains }
import ./vessel { Vessel, layer_order }

// `vessels` are the positions of those that come from exactly these layers.
pub data LinkedLayers { layers: List<Text>, vessels: List<Size> }

spec fn belongs_under(
  layers: [Text],
  position: Size,
  vessels: [Vessel],
  minimum: Minimum?,
) -> Bool {
  vessels.get(position) is some(vessel) and vessel.layers == layers and is_large(vessel, minimum)
}

pub fn linked_layers(vessels: [Vessel], minimum: Minimum?) -> List<LinkedLayers> {
  // Each remaining vessel that spans layers is listed under just those, and no other is listed.
  claim every position, vessel in vessels {
    vessel.layers.size <= 1
      or not is_large(vessel, minimum)
      or any linked in result { linked.vessels.has(position) }
  }

  claim every linked in result {
    linked.layers.size > 1 and linked.vessels.size > 0 and every position in linked.vessels {
      belongs_under(linked.layers, position, vessels, minimum)
    }
  }

  var by_layers = Map<List<Text>, List<Size>>()
  for position, vessel in vessels {
    invariant every at, done in vessels[..position] {
      done.layers.size <= 1
        or not is_large(done, minimum)
        or (by_layers.get(done.layers) is some(positions) and positions.has(at))
    }

    invariant every layers, positions in by_layers {
      layers.size > 1
        and positions.size > 0
        and every at in positions { belongs_under(layers, at, vessels, minimum) }
    }

    if vessel.layers.size > 1 and remains(vessel, minimum) {
      by_layers.get_or_insert(vessel.layers, []).push(position)
    }
  }

  by_layers
    .map((layers, positions) => LinkedLayers { layers, vessels: positions })
    .sorted_by(linked => linked.layers.map(layer => layer_order(layer)))
}
