// Why treating resemblances as joins gives the right chains and pots.
part of chains

proof fn has_two_groups(whole: Cluster, resemblance: Resemblance, assembly: Assembly) {
  require is_taken_whole(whole, assembly), assembly.resemblances.has(resemblance)
  require whole.members.has(resemblance.link.left)
  claim assembly.groups.filter(group => whole.members.has(group.members[0])).size >= 2

  (a, b) = (assembly.groups[resemblance.left], assembly.groups[resemblance.right])
  prove whole.members.has(a.members[0]) and whole.members.has(b.members[0])
}

proof fn takes_it_whole(whole: Cluster, assembly: Assembly, links: [Link]) {
  require links == assembly.links.map(link => as_if_joined(link))
  require is_nonempty_sorted_set(whole.members, assembly.finds.size), whole.sums_up(assembly.finds)
  require keeps_joins_whole(whole.members, links), is_joined_up(whole.members, links)
  require whole.is_flagged() == cannot_be_one_pot(whole.members, assembly.finds, links)
  claim is_taken_whole(whole, assembly)

  prove hangs_together(whole.members, assembly.links)
  prove parts_no_join(SpecSet.of(whole.members), assembly.links)
}

proof fn stay_disjoint(some_pots: [Pot], others: [Group]) {
  require are_disjoint(some_pots), are_disjoint(others)
  require every pot in some_pots {
    every other in others {
      every member in other.members { not pot.members.has(member) }
    }
  }

  claim are_disjoint(some_pots + others)
}
