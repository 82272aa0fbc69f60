// Why a sum over the groups is a sum over the whole finds list.
part of selection

proof fn groups_add_up(assembly: Assembly) {
  spec groups = assembly.groups
  spec finds = assembly.finds
  claim groups.sum(group => group.members.size) == finds.size
  claim groups.sum(group => group.rim.units) == finds.sum(find => find.rim.units)

  sum_over_groups(assembly, _ => 1, group => group.members.size)
  sum_over_groups(assembly, at => finds.get(at)?.rim.units else 0, group => group.rim.units)
}

// Each fragment is in just one group, and is there once.
proof fn sum_over_groups(
  assembly: Assembly,
  of_fragment: fn(Int) -> Int,
  of_group: fn(Group) -> Int,
) {
  spec positions = range_list(0, assembly.finds.size)

  require every group in assembly.groups {
    of_group(group) == group.members.sum(member => of_fragment(member))
  }

  claim assembly.groups.sum(of_group) == positions.sum(of_fragment)

  prove every group in assembly.groups {
    of_group(group) == positions.sum(at => share(group.members, at, of_fragment(at)))
  } by {
    sum_by_positions(group.members, assembly.finds.size, of_fragment)
  }

  sum_by_rows_or_columns(
    assembly.groups,
    positions,
    (group, at) => share(group.members, at, of_fragment(at)),
    of_group,
    of_fragment,
  )
}

// What the fragment at this position adds to a group's sum.
spec fn share(members: [Size], position: Int, amount: Int) -> Int {
  if members.any(member => member == position) { amount } else { 0 }
}

proof fn sum_by_positions(members: [Size], count: Int, of_fragment: fn(Int) -> Int) {
  require is_nonempty_sorted_set(members, count)
  claim members.sum(member => of_fragment(member))
    == range_list(0, count).sum(at => share(members, at, of_fragment(at)))

  prove every member in members {
    of_fragment(member)
      == range_list(0, count).sum(at => if at == member { of_fragment(at) } else { 0 })
  } by {
    sum_differs_at(
      range_list(0, count),
      member,
      at => if at == member { of_fragment(at) } else { 0 },
      _ => 0,
    )
  }

  sum_by_rows_or_columns(
    members,
    range_list(0, count),
    (member, at) => if at == member { of_fragment(at) } else { 0 },
    member => of_fragment(member),
    at => share(members, at, of_fragment(at)),
  )
}
