// A chain is all the groups that resemblances connect. They stay separate groups in the assembly.
part proofs/chains

import ./assembly { Assembly, cannot_be_one_pot, clusters_of }
import ./cluster { Cluster, Group, Pot, are_disjoint, cluster_positions }
import ./components { is_joined_up, is_nonempty_sorted_set, keeps_joins_whole, parts_no_join }
import ./links { Link }
import ./resemblance { Resemblance }

pub data Chain {
  whole: Cluster,  // This is the vessel that it would be if its resemblances were joins.
  groups: List<Group>,
  resemblances: List<Link>,  // Each is between two of its groups.
}

// A chain that isn't doubtful is a probable pot.
pub fn Chain.is_doubtful(self) -> Bool { @whole.is_flagged() }

// Whether these fragments could be carried off on a tray without parting a join or a resemblance.
spec fn parts_nothing(tray: SpecSet<Size>, links: [Link]) -> Bool {
  every link in links {
    link.relation == :excludes or tray.has(link.left) == tray.has(link.right)
  }
}

// Whether joins and resemblances connect these fragments to each other, and to no others.
spec fn hangs_together(members: [Size], links: [Link]) -> Bool {
  (every link in links {
    link.relation == :excludes or members.has(link.left) == members.has(link.right)
  })
    and every tray: SpecSet<Size> {
      if parts_nothing(tray, links) {
        every fragment in members { tray.has(fragment) == tray.has(members[0]) }
      }
    }
}

// Whether `whole` is all that's connected to one fragment, and is flagged just if it should be.
spec fn is_taken_whole(whole: Cluster, assembly: Assembly) -> Bool {
  is_nonempty_sorted_set(whole.members, assembly.finds.size)
    and hangs_together(whole.members, assembly.links)
    and whole.sums_up(assembly.finds)
    and whole.is_flagged() == cannot_be_one_pot(whole.members, assembly.finds, assembly.links)
    and every group in assembly.groups {
      every member in group.members {
        whole.members.has(member) == whole.members.has(group.members[0])
      }
    }
}

spec fn is_chain_in(chain: Chain, assembly: Assembly) -> Bool {
  is_taken_whole(chain.whole, assembly)
    and chain.groups.size >= 2
    and chain.groups == assembly.groups.filter(group => chain.whole.members.has(group.members[0]))
    and chain.resemblances == assembly.resemblances
      .map(each => each.link)
      .filter(link => chain.whole.members.has(link.left))
}

// Whether these are all the assembly's chains, once each.
pub spec fn are_chains_in(chains: [Chain], assembly: Assembly) -> Bool {
  (every chain in chains { is_chain_in(chain, assembly) })
    and are_disjoint(chains.map(chain => chain.whole))
    and every resemblance in assembly.resemblances {
      any chain in chains { chain.whole.members.has(resemblance.link.left) }
    }
}

// Returns the chains in order of their first fragments.
pub fn chains_in(assembly: Assembly) -> List<Chain> {
  claim are_chains_in(result, assembly)

  wholes = wholes_in(assembly)
  whole_of = cluster_positions(wholes)
  groups = by_whole(assembly.groups, group => group.members[0], whole_of)
  links = by_whole(assembly.resemblances.map(each => each.link), link => link.left, whole_of)

  // A whole that has no resemblance between groups is a single group.
  linked = links.keys().sorted()
  chains =
    linked.map(at => Chain { whole: wholes[at], groups: groups[at], resemblances: links[at] })
  proof finds_every_chain(chains, linked, wholes, whole_of, assembly)
  chains
}

// Files each item under the position of the whole that has its fragment.
fn by_whole<T: Copy + Equal>(
  items: [T],
  fragment: fn(T) -> Size,
  whole_of: Map<Size, Size>,
) -> Map<Size, List<T>> {
  claim every item in items { whole_of.get(fragment(item)) is some(at) and result.has(at) }
  claim every at, filed in result {
    filed.size > 0 and identical(filed, items.filter(item => whole_of.get(fragment(item)) == at))
  }

  items.group_by(item => whole_of[fragment(item)])
}

// Returns each chain taken whole, and each group that's in no chain.
fn wholes_in(assembly: Assembly) -> List<Cluster> {
  claim are_disjoint(result)
  claim every position in 0..assembly.finds.size {
    any whole in result { whole.members.has(position) }
  }

  claim every whole in result { is_taken_whole(whole, assembly) }

  links = assembly.links.map(link => as_if_joined(link))
  wholes = clusters_of(assembly.finds, links)
  prove every whole in wholes { is_taken_whole(whole, assembly) } by {
    takes_it_whole(whole, assembly, links)
  }

  wholes
}

fn as_if_joined(link: Link) -> Link {
  if link.relation == :resembles { Link { ..link, relation: :joins } } else { link }
}

pub spec fn is_pot(pot: Pot, groups: [Group], chains: [Chain]) -> Bool {
  (any chain in chains { not chain.is_doubtful() and chain.whole == pot })
    or (groups.has(pot)
      and every chain in chains { chain.is_doubtful() or not chain.groups.has(pot) })
}

// Returns each probable pot taken whole, and then each group that's outside them.
pub fn pots_in(assembly: Assembly, chains: [Chain]) -> List<Pot> {
  proved require are_chains_in(chains, assembly)
  claim are_disjoint(result)
  claim every position in 0..assembly.finds.size {
    any pot in result { pot.members.has(position) }
  }

  claim every pot in result {
    is_nonempty_sorted_set(pot.members, assembly.finds.size) and pot.sums_up(assembly.finds)
  }

  claim every pot: Pot { result.has(pot) == is_pot(pot, assembly.groups, chains) }

  probable = chains.filter(chain => not chain.is_doubtful()).map(chain => chain.whole)
  pot_of = cluster_positions(probable)
  others = assembly.groups.filter(group => not pot_of.has(group.members[0]))
  proof finds_every_pot(probable, others, pot_of, chains, assembly)
  probable + others
}
