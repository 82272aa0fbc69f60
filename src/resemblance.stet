// Resemblances between different groups. They merge nothing, but they can be contradicted.
import ./cluster { Group, are_disjoint, cluster_positions }
import ./find { Percent, full_rim }
import ./links { Link }

// `left` and `right` are positions in the list of groups.
pub data Resemblance { link: Link, left: Size, right: Size, objections: List<Objection> }

// Why two groups can't be parts of one pot.
pub type Objection = excess_rim(Percent) | different_clay | excluded(Link)

spec fn overfill_a_rim(a: Group, b: Group) -> Bool {
  a.rim.units > 0 and b.rim.units > 0 and a.rim.units + b.rim.units > 100_00
}

spec fn share_no_clay(a: Group, b: Group) -> Bool {
  a.clays.size > 0 and b.clays.size > 0 and every clay in a.clays { not b.clays.has(clay) }
}

spec fn runs_between(link: Link, a: Group, b: Group) -> Bool {
  a.members.has(link.left) and b.members.has(link.right)
}

spec fn are_kept_apart(a: Group, b: Group, links: [Link]) -> Bool {
  any link in links {
    link.relation == :excludes and (runs_between(link, a, b) or runs_between(link, b, a))
  }
}

// Whether this is a noted resemblance between two groups, and is contradicted just if it should
// be.
pub spec fn is_judged(resemblance: Resemblance, groups: [Group], links: [Link]) -> Bool {
  a = groups.get(resemblance.left) else return false
  b = groups.get(resemblance.right) else return false
  links.has(resemblance.link)
    and resemblance.link.relation == :resembles
    and resemblance.left != resemblance.right
    and runs_between(resemblance.link, a, b)
    and (resemblance.objections.size > 0)
      == (overfill_a_rim(a, b) or share_no_clay(a, b) or are_kept_apart(a, b, links))
}

// Whether each resemblance is listed, or else is inside a group.
pub spec fn are_all_listed(found: [Resemblance], groups: [Group], links: [Link]) -> Bool {
  every link in links {
    link.relation != :resembles
      or (any resemblance in found { resemblance.link == link })
      or any group in groups { runs_between(link, group, group) }
  }
}

// It leaves out a resemblance inside a group, since joins have settled that one.
pub fn resemblances(groups: [Group], links: [Link]) -> List<Resemblance> {
  proved require are_disjoint(groups)
  claim every resemblance in result { is_judged(resemblance, groups, links) }
  claim are_all_listed(result, groups, links)

  group_of = cluster_positions(groups)
  exclusions = exclusions_between(group_of, links)
  var found = List<Resemblance>()
  for link in links {
    (left, right) = (group_of[link.left], group_of[link.right])
    if link.relation != :resembles or left == right { continue }
    var objections = physical_objections(groups[left], groups[right])
    if exclusions.get(unordered(left, right)) is some(all) { objections.push(:excluded(all[0])) }
    found.push(Resemblance { link, left, right, objections })
  }

  found
}

// Returns the statements that keep each pair of groups apart.
fn exclusions_between(group_of: Map<Size, Size>, links: [Link]) -> Map<(Size, Size), List<Link>> {
  claim every pair: (Size, Size) {
    result.has(pair) == any link in links {
      link.relation == :excludes
        and group_of.get(link.left) is some(left)
        and group_of.get(link.right) is some(right)
        and unordered(left, right) == pair
    }
  }

  links
    .filter(link => link.relation == :excludes)
    .group_by(link => unordered(group_of[link.left], group_of[link.right]))
}

fn unordered(a: Size, b: Size) -> (Size, Size) { (min(a, b), max(a, b)) }

// A group's own faults are flagged elsewhere, so an objection takes a rim or a clay on both sides.
fn physical_objections(a: Group, b: Group) -> List<Objection> {
  claim result.has(:different_clay) == share_no_clay(a, b)
  claim result.any(each => each is :excess_rim(rim) and rim.units == a.rim.units + b.rim.units)
    == overfill_a_rim(a, b)
  claim result.size == Int(overfill_a_rim(a, b)) + Int(share_no_clay(a, b))

  var objections = List<Objection>()
  if a.rim > 0 and b.rim > 0 and a.rim + b.rim > full_rim {
    objections.push(:excess_rim(a.rim + b.rim))
  }

  if not a.clays.is_empty()
      and not b.clays.is_empty()
      and not a.clays.any(clay => b.clays.has(clay)) {
    objections.push(:different_clay)
  }

  objections
}

pub fn Resemblance.is_contradicted(self) -> Bool { not @objections.is_empty() }
