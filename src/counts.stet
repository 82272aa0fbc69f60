// Counts fragments, rim and pots by layer and clay.
part proofs/counts

import ./cluster { Pot, are_disjoint, cluster_positions, layer_order }
import ./find { Find, Percent }

// It's a variant so that no name in the finds list can pass for `mixed` or `unknown`.
pub type Clay = known(Text) | mixed | unknown

pub data Heading { layer: Text?, clay: Clay }
pub data Tally { fragments: Int, rim: Percent, pots: Int }
pub data Row<K> { heading: K, tally: Tally }
pub data Counts { by_layer: List<Row<Heading>>, by_clay: List<Row<Clay>>, total: Tally }

// What one fragment, or one pot, adds to the counts.
data Item { heading: Heading, tally: Tally }

spec fn add_up_to(tallies: [Tally], total: Tally) -> Bool {
  tallies.sum(tally => tally.fragments) == total.fragments
    and tallies.sum(tally => tally.rim.units) == total.rim.units
    and tallies.sum(tally => tally.pots) == total.pots
}

// Whether the total is that of all the finds and pots, and both counts add up to it.
pub spec fn Counts.add_up(self, pots: [Pot], finds: [Find]) -> Bool {
  @total.fragments == finds.size
    and @total.rim.units == finds.sum(find => find.rim.units)
    and @total.pots == pots.size
    and add_up_to(@by_layer.map(row => row.tally), @total)
    and add_up_to(@by_clay.map(row => row.tally), @total)
}

spec fn goes_under(pot: Pot, clay: Clay) -> Bool {
  match clay {
    :known(name) => pot.clays.size == 1 and pot.clays[0] == name
    :mixed => pot.clays.size > 1
    :unknown => pot.clays.size == 0
  }
}

spec fn fragments_in(layer: Text, pot: Pot, finds: [Find]) -> Int {
  pot.members.count(member => finds.get(member)?.layer == layer)
}

// Whether no layer of the pot has more of its fragments, and none that's listed earlier as many.
spec fn counts_in(pot: Pot, layer: Text?, finds: [Find]) -> Bool {
  opaque
  name = layer else return pot.layers.size == 0
  any at, own in pot.layers {
    own == name
      and (every other in pot.layers {
        fragments_in(other, pot, finds) <= fragments_in(name, pot, finds)
      })
      and every earlier in 0..at {
        fragments_in(pot.layers[earlier], pot, finds) < fragments_in(name, pot, finds)
      }
  }
}

spec fn takes_clay(position: Int, clay: Clay, pots: [Pot]) -> Bool {
  opaque
  any pot in pots {
    pot.members.any(member => member == position) and goes_under(pot, clay)
  }
}

spec fn lies_under(position: Int, heading: Heading, pots: [Pot], finds: [Find]) -> Bool {
  finds.get(position)?.layer == heading.layer and takes_clay(position, heading.clay, pots)
}

spec fn rim_at(position: Int, finds: [Find]) -> Int { finds.get(position)?.rim.units else 0 }

spec fn is_layer_row(row: Row<Heading>, pots: [Pot], finds: [Find]) -> Bool {
  positions = range_list(0, finds.size).filter(at => lies_under(at, row.heading, pots, finds))
  row.tally.fragments == positions.size
    and row.tally.rim.units == positions.sum(at => rim_at(at, finds))
    and row.tally.pots == pots.count(
      pot => goes_under(pot, row.heading.clay) and counts_in(pot, row.heading.layer, finds)
    )
}

spec fn is_clay_row(row: Row<Clay>, pots: [Pot], finds: [Find]) -> Bool {
  positions = range_list(0, finds.size).filter(at => takes_clay(at, row.heading, pots))
  row.tally.fragments == positions.size
    and row.tally.rim.units == positions.sum(at => rim_at(at, finds))
    and row.tally.pots == pots.count(pot => goes_under(pot, row.heading))
}

// Whether each row has just the fragments and pots that belong there, and no row is there twice.
pub spec fn Counts.are_right(self, pots: [Pot], finds: [Find]) -> Bool {
  (every row in @by_layer { is_layer_row(row, pots, finds) })
    and (every row in @by_clay { is_clay_row(row, pots, finds) })
    and @by_layer.all_distinct(row => row.heading)
    and @by_clay.all_distinct(row => row.heading)
}

pub fn Counts.of(pots: [Pot], finds: [Find]) -> Counts {
  proved require are_disjoint(pots)
  claim result.add_up(pots, finds)
  claim result.are_right(pots, finds)

  items = fragment_items(pots, finds) + pot_items(pots, finds)
  prove are_items_for(items, pots, finds)
  counts = Counts {
    by_layer: rows_by(items, item => item.heading, heading_order),
    by_clay: rows_by(items, item => item.heading.clay, clay_order),
    total: added_up(items),
  }

  proof total_is_right(counts.total, items, pots, finds)
  prove every row in counts.by_layer { is_layer_row(row, pots, finds) } by {
    layer_row_is_right(row, items, pots, finds)
  }

  prove every row in counts.by_clay { is_clay_row(row, pots, finds) } by {
    clay_row_is_right(row, items, pots, finds)
  }

  counts
}

spec fn is_for_fragment(item: Item, position: Int, pots: [Pot], finds: [Find]) -> Bool {
  item.tally.fragments == 1
    and item.tally.rim.units == rim_at(position, finds)
    and item.tally.pots == 0
    and finds.get(position)?.layer == item.heading.layer
    and every clay: Clay {
      takes_clay(position, clay, pots) == (clay == item.heading.clay)
    }
}

fn fragment_items(pots: [Pot], finds: [Find]) -> List<Item> {
  proved require are_disjoint(pots)
  claim result.size == finds.size
  claim every at, item in result { is_for_fragment(item, at, pots, finds) }

  pot_of = cluster_positions(pots)
  List.filled_by(finds.size, at => Item {
    heading: Heading { layer: finds[at].layer, clay: clay_of(pots[pot_of[at]]) },
    tally: Tally { fragments: 1, rim: finds[at].rim, pots: 0 },
  })
}

spec fn is_for_pot(item: Item, pot: Pot, finds: [Find]) -> Bool {
  item.tally.fragments == 0
    and item.tally.rim.units == 0
    and item.tally.pots == 1
    and (every layer: Text? {
      counts_in(pot, layer, finds) == (layer == item.heading.layer)
    })
    and every clay: Clay { goes_under(pot, clay) == (clay == item.heading.clay) }
}

fn pot_items(pots: [Pot], finds: [Find]) -> List<Item> {
  claim result.size == pots.size
  claim every at, item in result { is_for_pot(item, pots[at], finds) }

  pots.map(pot => Item {
    heading: Heading { layer: main_layer(pot, finds), clay: clay_of(pot) },
    tally: Tally { fragments: 0, rim: 0, pots: 1 },
  })
}

fn clay_of(pot: Pot) -> Clay {
  claim every clay: Clay { goes_under(pot, clay) == (clay == result) }

  match pot.clays {
    [] => :unknown
    [only] => :known(only)
    else => :mixed
  }
}

// Returns the known layer that has most of the pot's fragments, and the first such if they tie.
fn main_layer(pot: Pot, finds: [Find]) -> Text? {
  claim every layer: Text? { counts_in(pot, layer, finds) == (layer == result) }

  members_in = pot.members.group_by(member => finds[member].layer)
  prove every layer in pot.layers {
    members_in.get(layer) is some(members) and members.size == fragments_in(layer, pot, finds)
      or not members_in.has(layer)
  }

  best = try pot.layers.find_max_by(layer => members_in[layer].size)
  prove every layer in pot.layers {
    fragments_in(layer, pot, finds) <= fragments_in(pot.layers[best], pot, finds)
  }

  prove every at in 0..best {
    fragments_in(pot.layers[at], pot, finds) < fragments_in(pot.layers[best], pot, finds)
  }

  pot.layers[best]
}

// Adds up the items that have the same key, and returns the rows in this order.
fn rows_by<K: Key + Copy, O: Ordered>(
  items: [Item],
  key: fn(Item) -> K,
  order: fn(K) -> O,
) -> List<Row<K>> {
  claim result.sum(row => row.tally.fragments) == items.sum(item => item.tally.fragments)
  claim result.sum(row => row.tally.rim.units) == items.sum(item => item.tally.rim.units)
  claim result.sum(row => row.tally.pots) == items.sum(item => item.tally.pots)
  claim result.all_distinct(row => row.heading)
  claim every row in result {
    is_sum_of(row.tally, items.filter(item => key(item) == row.heading))
  }

  rows = items.group_by(key).map((heading, alike) => Row { heading, tally: added_up(alike) })

  proof rows_add_up(rows, items, key, row => row.tally.fragments, item => item.tally.fragments)
  proof rows_add_up(rows, items, key, row => row.tally.rim.units, item => item.tally.rim.units)
  proof rows_add_up(rows, items, key, row => row.tally.pots, item => item.tally.pots)
  rows.sorted_by(row => order(row.heading))
}

spec fn is_sum_of(tally: Tally, items: [Item]) -> Bool {
  tally.fragments == items.sum(item => item.tally.fragments)
    and tally.rim.units == items.sum(item => item.tally.rim.units)
    and tally.pots == items.sum(item => item.tally.pots)
}

fn added_up(items: [Item]) -> Tally {
  claim is_sum_of(result, items)

  Tally {
    fragments: items.sum(item => item.tally.fragments),
    rim: items.sum(item => item.tally.rim),
    pots: items.sum(item => item.tally.pots),
  }
}

fn heading_order(heading: Heading) -> (Bool, (Bool, Int, Text), (Int, Text)) {
  (heading.layer is none, layer_order(heading.layer else ""), clay_order(heading.clay))
}

fn clay_order(clay: Clay) -> (Int, Text) {
  match clay {
    :known(name) => (0, name)
    :mixed => (1, "")
    :unknown => (2, "")
  }
}
