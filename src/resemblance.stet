// Resemblances between different vessels. They merge nothing, but they can be contradicted.
import ./finds { Percent, full_rim }
import ./groups { Link }
import ./vessel { Vessel }

// `left` and `right` are positions in the list of vessels.
pub data Resemblance { link: Link, left: Size, right: Size, objections: List<Objection> }

// Why two vessels can't be parts of one pot.
pub type Objection = excess_rim(Percent) | different_clay | excluded(Link)

// It leaves out a resemblance inside a vessel, since joins have settled that one.
pub fn resemblances(vessels: [Vessel], links: [Link]) -> List<Resemblance> {
  var vessel_of = Map<Size, Size>()
  for position, vessel in vessels {
    for member in vessel.members { vessel_of[member] = position }
  }

  exclusions = links
    .filter(link => link.relation == :excludes)
    .group_by(link => unordered(vessel_of[link.left], vessel_of[link.right]))

  var found = List<Resemblance>()
  for link in links {
    (left, right) = (vessel_of[link.left], vessel_of[link.right])
    if link.relation != :resembles or left == right { continue }
    var objections = physical_objections(vessels[left], vessels[right])
    if exclusions.get(unordered(left, right)) is some(all) { objections.push(:excluded(all[0])) }
    found.push(Resemblance { link, left, right, objections })
  }

  found
}

fn unordered(a: Size, b: Size) -> (Size, Size) { (min(a, b), max(a, b)) }

// A vessel's own faults are flagged elsewhere, and don't count against what resembles it.
fn physical_objections(a: Vessel, b: Vessel) -> List<Objection> {
  var objections = List<Objection>()
  if a.rim > 0 and b.rim > 0 and a.rim + b.rim > full_rim {
    objections.push(:excess_rim(a.rim + b.rim))
  }

  if not a.clays.is_empty()
      and not b.clays.is_empty()
      and not a.clays.any(clay => b.clays.has(clay)) {
    objections.push(:different_clay)
  }

  objections
}

pub fn Resemblance.is_contradicted(self) -> Bool { not @objections.is_empty() }
