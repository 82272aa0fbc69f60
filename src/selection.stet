// Chooses what the report on vessels shows, given the fewest fragments that a group may have.
import ./assembly { Assembly }
import ./finds { Percent }
import ./resemblance { Resemblance }
import ./vessel { Vessel }

pub type Minimum = Int where 1 <= it <= 1_000_000

// Every group has a fragment, so this leaves nothing out.
pub const no_minimum: Minimum = 1

pub fn remains(vessel: Vessel, minimum: Minimum) -> Bool { vessel.members.size >= minimum }

// One large group is enough, since a stray sherd may complete it.
pub fn shown_resemblances(assembly: Assembly, minimum: Minimum) -> List<Resemblance> {
  assembly.resemblances.filter(each => {
    remains(assembly.vessels[each.left], minimum) or remains(assembly.vessels[each.right], minimum)
  })
}

// A flagged vessel counts however small it is, since SPEC.md has it always flagged.
pub fn shows_contradiction(assembly: Assembly, minimum: Minimum) -> Bool {
  assembly.vessels.any(vessel => vessel.is_flagged())
    or shown_resemblances(assembly, minimum).any(each => each.is_contradicted())
    or not assembly.stray_retractions.is_empty()
}

pub data LeftOut { groups: Int, fragments: Int, rim: Percent }

pub fn left_out(assembly: Assembly, minimum: Minimum) -> LeftOut {
  small = assembly.vessels.filter(vessel => not remains(vessel, minimum))
  LeftOut {
    groups: small.size,
    fragments: small.sum(vessel => vessel.members.size),
    rim: small.sum(vessel => vessel.rim),
  }
}
