// Works out how many pots an assembly has.
import ./assembly { Assembly }
import ./chains { Chain, chains_in, pots_among }
import ./counts { Counts }
import ./vessel { Vessel }

pub type Census {
  pub readonly assembly: Assembly,
  pub readonly chains: List<Chain>,
  pub readonly pots: List<Vessel>,
  pub readonly counts: Counts,
}

pub fn Census.of(take assembly: Assembly) -> Census {
  chains = chains_in(assembly)
  pots = pots_among(assembly.vessels, chains)
  counts = Counts.of(pots, assembly.finds)
  Census { assembly, chains, pots, counts }
}

pub fn Census.has_faults(self) -> Bool {
  @chains.any(chain => chain.is_doubtful()) or @assembly.has_contradictions()
}
