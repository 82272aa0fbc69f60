// Works out how many pots an assembly has.
import ./assembly { Assembly, cannot_be_one_pot }
import ./chains { Chain, are_chains_in, chains_in, is_pot, pots_in }
import ./cluster { Pot, are_disjoint }
import ./counts { Counts }

pub type Census {
  pub readonly assembly: Assembly,
  pub readonly chains: List<Chain>,
  pub readonly pots: List<Pot>,
  pub readonly counts: Counts,
}
  // **Chains are judged whole.** Every resemblance between groups is in one of them.
  claim are_chains_in(@chains, @assembly)

  // **One pot each.** A pot is a chain that isn't doubtful, or a group outside all of those.
  claim every pot: Pot { @pots.has(pot) == is_pot(pot, @assembly.groups, @chains) }
  claim every position in 0..@assembly.finds.size {
    any pot in @pots { pot.members.has(position) }
  }
  claim are_disjoint(@pots)
  claim every pot in @pots { pot.sums_up(@assembly.finds) }

  // **Everything is counted once,** and in the right row.
  claim @counts.add_up(@pots, @assembly.finds) and @counts.are_right(@pots, @assembly.finds)

pub fn Census.of(take assembly: Assembly) -> Census {
  // **The groups stay separate.**
  claim result.assembly == old assembly

  chains = chains_in(assembly)
  pots = pots_in(assembly, chains)
  counts = Counts.of(pots, assembly.finds)
  Census { assembly, chains, pots, counts }
}

pub spec fn Census.has_doubtful_chain(self) -> Bool {
  any chain in @chains {
    cannot_be_one_pot(chain.whole.members, @assembly.finds, @assembly.links)
  }
}
