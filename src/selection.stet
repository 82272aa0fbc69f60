// Chooses what the report on vessels shows, given the fewest fragments that a group may have.
// If there's no minimum, every group remains.
part proofs/selection

import ./assembly { Assembly, cannot_be_one_pot }
import ./components { is_nonempty_sorted_set }
import ./find { Percent }
import ./resemblance { Resemblance }
import ./vessel { Vessel }

pub type Minimum = Int where 1 <= it <= 1_000_000

pub spec fn is_large(vessel: Vessel, minimum: Minimum?) -> Bool {
  not (minimum is some(least) and vessel.members.size < least)
}

pub fn remains(vessel: Vessel, minimum: Minimum?) -> Bool {
  least = minimum else return true
  vessel.members.size >= least
}

spec fn touches_large(resemblance: Resemblance, vessels: [Vessel], minimum: Minimum?) -> Bool {
  (vessels.get(resemblance.left) is some(left) and is_large(left, minimum))
    or (vessels.get(resemblance.right) is some(right) and is_large(right, minimum))
}

// One large group is enough, since a stray sherd may complete it.
pub fn shown_resemblances(assembly: Assembly, minimum: Minimum?) -> List<Resemblance> {
  claim result
    == assembly.resemblances.filter(each => touches_large(each, assembly.vessels, minimum))
  claim if minimum is none | some(1) { result == assembly.resemblances }

  assembly.resemblances.filter(each => {
    remains(assembly.vessels[each.left], minimum) or remains(assembly.vessels[each.right], minimum)
  })
}

// A flagged vessel counts however small it is, since SPEC.md has it always flagged.
pub spec fn shows_contradiction(assembly: Assembly, minimum: Minimum?) -> Bool {
  (any vessel in assembly.vessels {
    cannot_be_one_pot(vessel.members, assembly.finds, assembly.links)
  })
    or (any each in assembly.resemblances {
      each.objections.size > 0 and touches_large(each, assembly.vessels, minimum)
    })
    or assembly.stray_retractions.size > 0
}

pub data LeftOut { groups: Int, fragments: Int, rim: Percent }

pub fn left_out(assembly: Assembly, minimum: Minimum?) -> LeftOut {
  // **Nothing is lost.** With the groups that remain, it adds up to the whole finds list.
  spec large = assembly.vessels.filter(vessel => is_large(vessel, minimum))
  claim result.groups + large.size == assembly.vessels.size
  claim result.fragments + large.sum(vessel => vessel.members.size) == assembly.finds.size
  claim result.rim.units + large.sum(vessel => vessel.rim.units)
    == assembly.finds.sum(find => find.rim.units)

  proof groups_add_up(assembly)
  small = assembly.vessels.filter(vessel => not remains(vessel, minimum))
  LeftOut {
    groups: small.size,
    fragments: small.sum(vessel => vessel.members.size),
    rim: small.sum(vessel => vessel.rim),
  }
}
