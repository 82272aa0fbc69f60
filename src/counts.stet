// Counts fragments, rim and pots by layer and clay. Here a pot is all its fragments, as one Vessel.
import ./finds { Find, Percent }
import ./resemblance { vessel_positions }
import ./vessel { Vessel, are_disjoint, layer_order }

// It's a variant so that no name in the finds list can pass for `mixed` or `unknown`.
pub type Clay = known(Text) | mixed | unknown

pub data Heading { layer: Text?, clay: Clay }
pub data Tally { fragments: Int, rim: Percent, pots: Int }
pub data LayerRow { heading: Heading, tally: Tally }
pub data ClayRow { clay: Clay, tally: Tally }
pub data Counts { by_layer: List<LayerRow>, by_clay: List<ClayRow>, total: Tally }

pub fn Counts.of(pots: [Vessel], finds: [Find]) -> Counts {
  proved require are_disjoint(pots)

  items = fragment_items(pots, finds) + pot_items(pots, finds)
  Counts { by_layer: by_layer(items), by_clay: by_clay(items), total: added_up(items) }
}

// Returns a row of its own for each fragment.
fn fragment_items(pots: [Vessel], finds: [Find]) -> List<LayerRow> {
  proved require are_disjoint(pots)

  pot_of = vessel_positions(pots)
  List.filled_by(finds.size, at => LayerRow {
    heading: Heading { layer: finds[at].layer, clay: clay_of(pots[pot_of[at]]) },
    tally: Tally { fragments: 1, rim: finds[at].rim, pots: 0 },
  })
}

// Returns a row of its own for each pot.
fn pot_items(pots: [Vessel], finds: [Find]) -> List<LayerRow> {
  pots.map(pot => LayerRow {
    heading: Heading { layer: main_layer(pot, finds), clay: clay_of(pot) },
    tally: Tally { fragments: 0, rim: 0, pots: 1 },
  })
}

fn clay_of(pot: Vessel) -> Clay {
  match pot.clays {
    [] => :unknown
    [only] => :known(only)
    else => :mixed
  }
}

// Returns the known layer that has most of the pot's fragments, and the first such if they tie.
fn main_layer(pot: Vessel, finds: [Find]) -> Text? {
  members_in = pot.members.group_by(member => finds[member].layer)
  pot.layers.max_by(layer => members_in[layer].size)
}

fn by_layer(items: [LayerRow]) -> List<LayerRow> {
  items
    .group_by(item => item.heading)
    .map((heading, alike) => LayerRow { heading, tally: added_up(alike) })
    .sorted_by(row => heading_order(row.heading))
}

fn by_clay(items: [LayerRow]) -> List<ClayRow> {
  items
    .group_by(item => item.heading.clay)
    .map((clay, alike) => ClayRow { clay, tally: added_up(alike) })
    .sorted_by(row => clay_order(row.clay))
}

fn added_up(rows: [LayerRow]) -> Tally {
  Tally {
    fragments: rows.sum(row => row.tally.fragments),
    rim: rows.sum(row => row.tally.rim),
    pots: rows.sum(row => row.tally.pots),
  }
}

fn heading_order(heading: Heading) -> (Bool, (Bool, Int, Text), (Int, Text)) {
  (heading.layer is none, layer_order(heading.layer else ""), clay_order(heading.clay))
}

fn clay_order(clay: Clay) -> (Int, Text) {
  match clay {
    :known(name) => (0, name)
    :mixed => (1, "")
    :unknown => (2, "")
  }
}
