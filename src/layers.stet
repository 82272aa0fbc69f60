// Layers are linked if one vessel has fragments from each. Only joins make a vessel, so a
// resemblance links nothing.
import ./vessel { Vessel, layer_order }

// `vessels` are the positions of those that come from exactly these layers.
pub data LinkedLayers { layers: List<Text>, vessels: List<Size> }

pub fn linked_layers(vessels: [Vessel]) -> List<LinkedLayers> {
  var by_layers = Map<List<Text>, List<Size>>()
  for position, vessel in vessels {
    if vessel.layers.size > 1 { by_layers.get_or_insert(vessel.layers, []).push(position) }
  }

  by_layers
    .map((layers, positions) => LinkedLayers { layers, vessels: positions })
    .sorted_by(linked => linked.layers.map(layer => layer_order(layer)))
}
