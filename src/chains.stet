// A chain is all the groups that resemblances connect. They stay separate groups in the assembly.
import ./assembly { Assembly, vessels_of }
import ./groups { Link }
import ./resemblance { vessel_positions }
import ./vessel { Vessel }

pub data Chain {
  whole: Vessel,  // This is the vessel that it would be if its resemblances were joins.
  groups: List<Vessel>,
  resemblances: List<Link>,  // Each is between two of its groups.
}

// A chain that isn't doubtful is a probable pot.
pub fn Chain.is_doubtful(self) -> Bool { @whole.is_flagged() }

// Returns the chains in order of their first fragments.
pub fn chains_in(assembly: Assembly) -> List<Chain> {
  wholes = vessels_of(assembly.finds, assembly.links.map(link => as_if_joined(link)))
  whole_of = vessel_positions(wholes)
  groups = assembly.vessels.group_by(vessel => whole_of[vessel.members[0]])
  between_groups =
    assembly.resemblances.map(each => each.link).group_by(link => whole_of[link.left])

  var chains = List<Chain>()
  for position, whole in wholes {
    resemblances = between_groups.get(position) else continue
    chains.push(Chain { whole, groups: groups[position], resemblances })
  }

  chains
}

fn as_if_joined(link: Link) -> Link {
  if link.relation == :resembles { Link { ..link, relation: :joins } } else { link }
}

// Returns each probable pot taken whole, and then each group that's outside them.
pub fn pots_among(vessels: [Vessel], chains: [Chain]) -> List<Vessel> {
  probable = chains.filter(chain => not chain.is_doubtful()).map(chain => chain.whole)
  pot_of = vessel_positions(probable)
  probable + vessels.filter(vessel => not pot_of.has(vessel.members[0]))
}
