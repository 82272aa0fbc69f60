// Works out how many pots an assembly has.
import ./assembly { Assembly }
import ./chains { Chain, chains_in }

pub type Census { pub readonly assembly: Assembly, pub readonly chains: List<Chain> }

pub fn Census.of(take assembly: Assembly) -> Census {
  chains = chains_in(assembly)
  Census { assembly, chains }
}

pub fn Census.has_faults(self) -> Bool {
  @chains.any(chain => chain.is_doubtful()) or @assembly.has_contradictions()
}
