// Why a sum over the groups is a sum over the whole finds list.
part of selection

proof fn groups_add_up(assembly: Assembly) {
  spec vessels = assembly.vessels
  spec finds = assembly.finds
  claim vessels.sum(vessel => vessel.members.size) == finds.size
  claim vessels.sum(vessel => vessel.rim.units) == finds.sum(find => find.rim.units)

  sum_by_vessels(assembly, _ => 1, vessel => vessel.members.size)
  sum_by_vessels(assembly, at => finds.get(at)?.rim.units else 0, vessel => vessel.rim.units)
}

// Each fragment is in just one vessel, and is there once.
proof fn sum_by_vessels(
  assembly: Assembly,
  of_fragment: fn(Int) -> Int,
  of_vessel: fn(Vessel) -> Int,
) {
  spec positions = range_list(0, assembly.finds.size)

  require every vessel in assembly.vessels {
    of_vessel(vessel) == vessel.members.sum(member => of_fragment(member))
  }

  claim assembly.vessels.sum(of_vessel) == positions.sum(of_fragment)

  prove every vessel in assembly.vessels {
    of_vessel(vessel) == positions.sum(at => share(vessel.members, at, of_fragment(at)))
  } by {
    sum_by_positions(vessel.members, assembly.finds.size, of_fragment)
  }

  sum_by_rows_or_columns(
    assembly.vessels,
    positions,
    (vessel, at) => share(vessel.members, at, of_fragment(at)),
    of_vessel,
    of_fragment,
  )
}

// What the fragment at this position adds to a group's sum.
spec fn share(members: [Size], position: Int, amount: Int) -> Int {
  if members.any(member => member == position) { amount } else { 0 }
}

proof fn sum_by_positions(members: [Size], count: Int, of_fragment: fn(Int) -> Int) {
  require is_nonempty_sorted_set(members, count)
  claim members.sum(member => of_fragment(member))
    == range_list(0, count).sum(at => share(members, at, of_fragment(at)))

  prove every member in members {
    of_fragment(member)
      == range_list(0, count).sum(at => if at == member { of_fragment(at) } else { 0 })
  } by {
    sum_differs_at(
      range_list(0, count),
      member,
      at => if at == member { of_fragment(at) } else { 0 },
      _ => 0,
    )
  }

  sum_by_rows_or_columns(
    members,
    range_list(0, count),
    (member, at) => if at == member { of_fragment(at) } else { 0 },
    member => of_fragment(member),
    at => share(members, at, of_fragment(at)),
  )
}
