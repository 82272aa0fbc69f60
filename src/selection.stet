// Chooses what the report on vessels shows, given the fewest fragments that a group may have.
// If there's no minimum, every group remains.
part proofs/selection

import ./assembly { Assembly, cannot_be_one_pot }
import ./cluster { Group }
import ./components { is_nonempty_sorted_set }
import ./find { Percent }
import ./resemblance { Resemblance }

pub type Minimum = Int where 1 <= it <= 1_000_000

pub spec fn is_large(group: Group, minimum: Minimum?) -> Bool {
  not (minimum is some(least) and group.members.size < least)
}

pub fn remains(group: Group, minimum: Minimum?) -> Bool {
  least = minimum else return true
  group.members.size >= least
}

spec fn touches_large(resemblance: Resemblance, groups: [Group], minimum: Minimum?) -> Bool {
  (groups.get(resemblance.left) is some(left) and is_large(left, minimum))
    or (groups.get(resemblance.right) is some(right) and is_large(right, minimum))
}

// One large group is enough, since a stray sherd may complete it.
pub fn shown_resemblances(assembly: Assembly, minimum: Minimum?) -> List<Resemblance> {
  claim result
    == assembly.resemblances.filter(each => touches_large(each, assembly.groups, minimum))
  claim if minimum is none | some(1) { result == assembly.resemblances }

  assembly.resemblances.filter(each => {
    remains(assembly.groups[each.left], minimum) or remains(assembly.groups[each.right], minimum)
  })
}

// A flagged group counts however small it is, since SPEC.md has it always flagged.
pub spec fn shows_contradiction(assembly: Assembly, minimum: Minimum?) -> Bool {
  (any group in assembly.groups {
    cannot_be_one_pot(group.members, assembly.finds, assembly.links)
  })
    or (any each in assembly.resemblances {
      each.objections.size > 0 and touches_large(each, assembly.groups, minimum)
    })
    or assembly.stray_retractions.size > 0
}

pub data LeftOut { groups: Int, fragments: Int, rim: Percent }

pub fn left_out(assembly: Assembly, minimum: Minimum?) -> LeftOut {
  // **Nothing is lost.** With the groups that remain, it adds up to the whole finds list.
  spec large = assembly.groups.filter(group => is_large(group, minimum))
  claim result.groups + large.size == assembly.groups.size
  claim result.fragments + large.sum(group => group.members.size) == assembly.finds.size
  claim result.rim.units + large.sum(group => group.rim.units)
    == assembly.finds.sum(find => find.rim.units)

  proof groups_add_up(assembly)
  small = assembly.groups.filter(group => not remains(group, minimum))
  LeftOut {
    groups: small.size,
    fragments: small.sum(group => group.members.size),
    rim: small.sum(group => group.rim),
  }
}
