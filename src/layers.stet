// Layers are linked if one vessel has fragments from each. Only joins make a vessel, so a
// resemblance links nothing.
import ./cluster { Group, layer_order }
import ./selection { Minimum, is_large, remains }

// `vessels` are the positions of the groups that come from exactly these layers.
pub data LinkedLayers { layers: List<Text>, vessels: List<Size> }

spec fn belongs_under(layers: [Text], position: Size, groups: [Group], minimum: Minimum?) -> Bool {
  groups.get(position) is some(group) and group.layers == layers and is_large(group, minimum)
}

pub fn linked_layers(groups: [Group], minimum: Minimum?) -> List<LinkedLayers> {
  // Each remaining group that spans layers is listed under just those, and no other is listed.
  claim every position, group in groups {
    group.layers.size <= 1
      or not is_large(group, minimum)
      or any linked in result { linked.vessels.has(position) }
  }

  claim every linked in result {
    linked.layers.size > 1 and linked.vessels.size > 0 and every position in linked.vessels {
      belongs_under(linked.layers, position, groups, minimum)
    }
  }

  var by_layers = Map<List<Text>, List<Size>>()
  for position, group in groups {
    invariant every at, done in groups[..position] {
      done.layers.size <= 1
        or not is_large(done, minimum)
        or (by_layers.get(done.layers) is some(positions) and positions.has(at))
    }

    invariant every layers, positions in by_layers {
      layers.size > 1
        and positions.size > 0
        and every at in positions { belongs_under(layers, at, groups, minimum) }
    }

    if group.layers.size > 1 and remains(group, minimum) {
      by_layers.get_or_insert(group.layers, []).push(position)
    }
  }

  by_layers
    .map((layers, positions) => LinkedLayers { layers, vessels: positions })
    .sorted_by(linked => linked.layers.map(layer => layer_order(layer)))
}
