// Chooses what the report on vessels shows, given the fewest fragments that a group may have.
part proofs/selection

import ./assembly { Assembly, cannot_be_one_pot }
import ./find { Percent }
import ./groups { is_tidy }
import ./resemblance { Resemblance }
import ./vessel { Vessel }

pub type Minimum = Int where 1 <= it <= 1_000_000

// Every group has a fragment, so this leaves nothing out.
pub const no_minimum: Minimum = 1

pub fn remains(vessel: Vessel, minimum: Minimum) -> Bool { vessel.members.size >= minimum }

spec fn is_large(position: Size, vessels: [Vessel], minimum: Int) -> Bool {
  vessels.get(position) is some(vessel) and vessel.members.size >= minimum
}

spec fn touches_large(resemblance: Resemblance, vessels: [Vessel], minimum: Int) -> Bool {
  is_large(resemblance.left, vessels, minimum) or is_large(resemblance.right, vessels, minimum)
}

// One large group is enough, since a stray sherd may complete it.
pub fn shown_resemblances(assembly: Assembly, minimum: Minimum) -> List<Resemblance> {
  claim result
    == assembly.resemblances.filter(each => touches_large(each, assembly.vessels, minimum))
  claim if minimum == no_minimum { result == assembly.resemblances }

  assembly.resemblances.filter(each => {
    remains(assembly.vessels[each.left], minimum) or remains(assembly.vessels[each.right], minimum)
  })
}

// A flagged vessel counts however small it is, since SPEC.md has it always flagged.
pub fn shows_contradiction(assembly: Assembly, minimum: Minimum) -> Bool {
  claim result
    == ((any vessel in assembly.vessels {
      cannot_be_one_pot(vessel.members, assembly.finds, assembly.links)
    })
      or (any each in assembly.resemblances {
        each.objections.size > 0 and touches_large(each, assembly.vessels, minimum)
      })
      or assembly.stray_retractions.size > 0)
  claim if minimum == no_minimum { result == assembly.has_contradictions() }

  assembly.vessels.any(vessel => vessel.is_flagged())
    or shown_resemblances(assembly, minimum).any(each => each.is_contradicted())
    or not assembly.stray_retractions.is_empty()
}

pub data LeftOut { groups: Int, fragments: Int, rim: Percent }

pub fn left_out(assembly: Assembly, minimum: Minimum) -> LeftOut {
  // **Nothing is lost.** With the groups that remain, it adds up to the whole finds list.
  spec large = assembly.vessels.filter(vessel => vessel.members.size >= minimum)
  claim result.groups + large.size == assembly.vessels.size
  claim result.fragments + large.sum(vessel => vessel.members.size) == assembly.finds.size
  claim result.rim.units + large.sum(vessel => vessel.rim.units)
    == assembly.finds.sum(find => find.rim.units)

  proof groups_add_up(assembly)
  small = assembly.vessels.filter(vessel => not remains(vessel, minimum))
  LeftOut {
    groups: small.size,
    fragments: small.sum(vessel => vessel.members.size),
    rim: small.sum(vessel => vessel.rim),
  }
}
