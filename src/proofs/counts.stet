// Why adding up the items gives the right counts.
part of counts

spec fn are_items_for(items: [Item], pots: [Pot], finds: [Find]) -> Bool {
  items.size == finds.size + pots.size
    and (every at in 0..finds.size { is_for_fragment(items[at], at, pots, finds) })
    and every at in 0..pots.size { is_for_pot(items[finds.size + at], pots[at], finds) }
}

proof fn total_is_right(total: Tally, items: [Item], pots: [Pot], finds: [Find]) {
  require are_items_for(items, pots, finds), is_sum_of(total, items)
  claim total.fragments == finds.size
  claim total.rim.units == finds.sum(find => find.rim.units)
  claim total.pots == pots.size

  splits(items, finds, pots, item => item.tally.fragments, _ => 1, _ => 0)
  splits(items, finds, pots, item => item.tally.rim.units, at => rim_at(at, finds), _ => 0)
  splits(items, finds, pots, item => item.tally.pots, _ => 0, _ => 1)
}

// If each item goes in just one row, the rows add up to the items.
proof fn rows_add_up<K: Key + Copy>(
  rows: [Row<K>],
  items: [Item],
  key: fn(Item) -> K,
  of_row: fn(Row<K>) -> Int,
  of_item: fn(Item) -> Int,
) {
  require rows.all_distinct(row => row.heading)
  require every item in items {
    any row in rows { row.heading == key(item) }
  }

  require every row in rows {
    of_row(row) == items.filter(item => key(item) == row.heading).sum(of_item)
  }

  claim rows.sum(of_row) == items.sum(of_item)

  sum_by_rows_or_columns(
    rows,
    items,
    (row, item) => if key(item) == row.heading { of_item(item) } else { 0 },
    of_row,
    of_item,
  )
}

proof fn counts_by_sum<T: Exact>(all: [T], passes: fn(T) -> Bool) {
  claim all.sum(each => Int(passes(each))) == all.count(passes)
  claim all.filter(passes).size == all.count(passes)
}

// A sum over the items is one over the fragments' positions and one over the pots.
proof fn splits(
  items: [Item],
  finds: [Find],
  pots: [Pot],
  of_item: fn(Item) -> Int,
  of_position: fn(Int) -> Int,
  of_pot: fn(Pot) -> Int,
) {
  require items.size == finds.size + pots.size
  require every at in 0..finds.size { of_item(items[at]) == of_position(at) }
  require every at in 0..pots.size { of_item(items[finds.size + at]) == of_pot(pots[at]) }
  claim items.sum(of_item) == range_list(0, finds.size).sum(of_position) + pots.sum(of_pot)
}

// The items that pass a test add up to the fragments and the pots that they stand for.
proof fn part_is_right(
  tally: Tally,
  items: [Item],
  pots: [Pot],
  finds: [Find],
  has_item: fn(Item) -> Bool,
  has_position: fn(Int) -> Bool,
  has_pot: fn(Pot) -> Bool,
) {
  require are_items_for(items, pots, finds), is_sum_of(tally, items.filter(has_item))
  require every at in 0..finds.size { has_item(items[at]) == has_position(at) }
  require every at in 0..pots.size { has_item(items[finds.size + at]) == has_pot(pots[at]) }
  claim tally.fragments == range_list(0, finds.size).filter(has_position).size
  claim tally.rim.units
    == range_list(0, finds.size).filter(has_position).sum(at => rim_at(at, finds))
  claim tally.pots == pots.count(has_pot)

  filter_sum(items, has_item, item => item.tally.fragments)
  filter_sum(items, has_item, item => item.tally.rim.units)
  filter_sum(items, has_item, item => item.tally.pots)
  counts_by_sum(range_list(0, finds.size), has_position)
  splits(
    items,
    finds,
    pots,
    item => if has_item(item) { item.tally.fragments } else { 0 },
    at => Int(has_position(at)),
    _ => 0,
  )
  splits(
    items,
    finds,
    pots,
    item => if has_item(item) { item.tally.rim.units } else { 0 },
    at => if has_position(at) { rim_at(at, finds) } else { 0 },
    _ => 0,
  )
  splits(
    items,
    finds,
    pots,
    item => if has_item(item) { item.tally.pots } else { 0 },
    _ => 0,
    pot => Int(has_pot(pot)),
  )
}

proof fn layer_row_is_right(row: Row<Heading>, items: [Item], pots: [Pot], finds: [Find]) {
  require are_items_for(items, pots, finds)
  require is_sum_of(row.tally, items.filter(item => item.heading == row.heading))
  claim is_layer_row(row, pots, finds)

  part_is_right(
    row.tally,
    items,
    pots,
    finds,
    item => item.heading == row.heading,
    at => lies_under(at, row.heading, pots, finds),
    pot => goes_under(pot, row.heading.clay) and counts_in(pot, row.heading.layer, finds),
  )
}

proof fn clay_row_is_right(row: Row<Clay>, items: [Item], pots: [Pot], finds: [Find]) {
  require are_items_for(items, pots, finds)
  require is_sum_of(row.tally, items.filter(item => item.heading.clay == row.heading))
  claim is_clay_row(row, pots, finds)

  part_is_right(
    row.tally,
    items,
    pots,
    finds,
    item => item.heading.clay == row.heading,
    at => takes_clay(at, row.heading, pots),
    pot => goes_under(pot, row.heading),
  )
}
