// What the finds list says of one group. Here a fragment that nothing joins is a vessel too.
import ./finds { Find, Percent, full_rim }
import ./groups { Group, Link }

pub type Vessel {
  pub readonly members: List<Size>,
  pub readonly joins: List<Link>,
  pub readonly exclusions: List<Link>,  // Each says that two members can't share a pot.
  pub readonly rim: Percent,
  pub readonly clays: List<Text>,
  pub readonly layers: List<Text>,
}

pub spec fn is_over_one_rim(members: [Size], finds: [Find]) -> Bool {
  members.sum(member => finds.get(member)?.rim.units else 0) > 100_00
}

pub spec fn has_two_clays(members: [Size], finds: [Find]) -> Bool {
  any a in members {
    any b in members {
      finds.get(a)?.clay is some(one) and finds.get(b)?.clay is some(other) and one != other
    }
  }
}

pub fn Vessel.of(group: Group, finds: [Find]) -> Vessel {
  proved require every member in group.members { member < finds.size }

  claim result.members == group.members
  claim result.joins == group.links.filter(link => link.relation == :joins)
  claim result.exclusions == group.links.filter(link => link.relation == :excludes)
  claim result.has_excess_rim() == is_over_one_rim(group.members, finds)
  claim result.mixes_clays() == has_two_clays(group.members, finds)

  Vessel {
    members: group.members,
    joins: group.links.filter(link => link.relation == :joins),
    exclusions: group.links.filter(link => link.relation == :excludes),
    rim: group.members.sum(member => finds[member].rim),
    clays: distinct(group.members.filter_map(member => finds[member].clay)),
    layers: distinct(group.members.filter_map(member => finds[member].layer))
      .sorted_by(layer => layer_order(layer)),
  }
}

fn distinct(take names: List<Text>) -> List<Text> {
  var sorted = names
  sorted.sort()
  sorted.dedup()
  sorted
}

// Layers that are plain numbers come first, with 9 before 10.
pub fn layer_order(layer: Str) -> (Bool, Int, Text) {
  if layer.parse_digits(10) is some(number) { (false, number, layer) } else { (true, 0, layer) }
}

pub fn Vessel.is_unjoined(self) -> Bool { @members.size == 1 }

pub fn Vessel.has_excess_rim(self) -> Bool { @rim > full_rim }

pub fn Vessel.mixes_clays(self) -> Bool { @clays.size > 1 }

pub fn Vessel.is_flagged(self) -> Bool {
  @has_excess_rim() or @mixes_clays() or not @exclusions.is_empty()
}
