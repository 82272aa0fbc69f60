// Why treating resemblances as joins gives the right chains and pots.
part of chains

// Whether the map gives the position of each fragment's cluster, and has nothing else.
spec fn locates(cluster_of: Map<Size, Size>, clusters: [Cluster]) -> Bool {
  (every member, at in cluster_of { at < clusters.size and clusters[at].members.has(member) })
    and every at, cluster in clusters {
      every member in cluster.members { cluster_of.get(member) == at }
    }
}

// Whether the chain has the groups and the resemblances that `whole_of` puts at this position.
spec fn is_gathered_at(
  at: Size,
  chain: Chain,
  whole_of: Map<Size, Size>,
  assembly: Assembly,
) -> Bool {
  chain.groups == assembly.groups.filter(group => whole_of.get(group.members[0]) == at)
    and chain.resemblances
      == assembly.resemblances.map(each => each.link).filter(link => whole_of.get(link.left) == at)
    and chain.resemblances.size > 0
}

// `linked` has the position of each whole that has a resemblance, and each gives one chain.
proof fn finds_every_chain(
  chains: [Chain],
  linked: [Size],
  wholes: [Cluster],
  whole_of: Map<Size, Size>,
  assembly: Assembly,
) {
  require are_disjoint(wholes), locates(whole_of, wholes)
  require every whole in wholes { is_taken_whole(whole, assembly) }
  require linked.all_distinct(at => at), chains.size == linked.size
  require every each in assembly.resemblances {
    whole_of.get(each.link.left) is some(at) and linked.has(at)
  }

  require every n, at in linked {
    wholes.get(at) == chains[n].whole and is_gathered_at(at, chains[n], whole_of, assembly)
  }

  claim are_chains_in(chains, assembly)

  prove every n, chain in chains { is_chain_in(chain, assembly) } by {
    gathers_a_chain(linked[n], chain, whole_of, assembly)
  }
}

proof fn gathers_a_chain(at: Size, chain: Chain, whole_of: Map<Size, Size>, assembly: Assembly) {
  require is_taken_whole(chain.whole, assembly), is_gathered_at(at, chain, whole_of, assembly)
  require every member: Size {
    (whole_of.get(member) == at) == chain.whole.members.has(member)
  }

  claim is_chain_in(chain, assembly)

  members = chain.whole.members
  filter_same(
    assembly.resemblances.map(each => each.link),
    link => whole_of.get(link.left) == at,
    link => members.has(link.left),
  )
  filter_same(
    assembly.groups,
    group => whole_of.get(group.members[0]) == at,
    group => members.has(group.members[0]),
  )
  prove any each in assembly.resemblances { members.has(each.link.left) }
  if assembly.resemblances.first_where(each => members.has(each.link.left)) is some(each) {
    has_two_groups(chain.whole, each, assembly)
  }
}

proof fn has_two_groups(whole: Cluster, resemblance: Resemblance, assembly: Assembly) {
  require is_taken_whole(whole, assembly), assembly.resemblances.has(resemblance)
  require whole.members.has(resemblance.link.left)
  claim assembly.groups.filter(group => whole.members.has(group.members[0])).size >= 2

  (a, b) = (assembly.groups[resemblance.left], assembly.groups[resemblance.right])
  prove whole.members.has(a.members[0]) and whole.members.has(b.members[0])
}

proof fn takes_it_whole(whole: Cluster, assembly: Assembly, links: [Link]) {
  require links == assembly.links.map(link => as_if_joined(link))
  require is_nonempty_sorted_set(whole.members, assembly.finds.size), whole.sums_up(assembly.finds)
  require keeps_joins_whole(whole.members, links), is_joined_up(whole.members, links)
  require whole.is_flagged() == cannot_be_one_pot(whole.members, assembly.finds, links)
  claim is_taken_whole(whole, assembly)

  prove hangs_together(whole.members, assembly.links)
  prove parts_no_join(SpecSet.of(whole.members), assembly.links)
}

// A group is wholly inside a probable pot or wholly outside it, so its first fragment decides.
proof fn finds_every_pot(
  probable: [Pot],
  others: [Group],
  pot_of: Map<Size, Size>,
  chains: [Chain],
  assembly: Assembly,
) {
  spec pots = probable + others

  require are_chains_in(chains, assembly), are_disjoint(probable), locates(pot_of, probable)
  require probable == chains.filter(chain => not chain.is_doubtful()).map(chain => chain.whole)
  require others == assembly.groups.filter(group => not pot_of.has(group.members[0]))

  claim are_disjoint(pots)
  claim every position in 0..assembly.finds.size {
    any pot in pots { pot.members.has(position) }
  }

  claim every pot in probable { is_taken_whole(pot, assembly) }
  claim every pot: Pot { pots.has(pot) == is_pot(pot, assembly.groups, chains) }

  prove every pot in probable {
    any chain in chains { not chain.is_doubtful() and chain.whole == pot }
  }

  prove every pot in probable { is_taken_whole(pot, assembly) }
  prove every group in assembly.groups {
    others.has(group) == every pot in probable { not pot.members.has(group.members[0]) }
  }

  prove every chain in chains {
    every group in assembly.groups {
      chain.groups.has(group) == chain.whole.members.has(group.members[0])
    }
  }

  prove are_disjoint(others)
  stay_disjoint(probable, others)
}

proof fn stay_disjoint(some_pots: [Pot], others: [Group]) {
  require are_disjoint(some_pots), are_disjoint(others)
  require every pot in some_pots {
    every other in others {
      every member in other.members { not pot.members.has(member) }
    }
  }

  claim are_disjoint(some_pots + others)
}
