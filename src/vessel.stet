// What the finds list says of one group. Here a fragment that nothing joins is a vessel too.
import ./finds { Find, Percent }
import ./groups { Group, Link }

pub type Vessel {
  pub readonly members: List<Size>,
  pub readonly joins: List<Link>,
  pub readonly rim: Percent,
  pub readonly clays: List<Text>,
  pub readonly layers: List<Text>,
}

pub fn Vessel.of(group: Group, finds: [Find]) -> Vessel {
  proved require every member in group.members { member < finds.size }

  claim result.members == group.members
  claim result.joins == group.links.filter(link => link.relation == :joins)

  Vessel {
    members: group.members,
    joins: group.links.filter(link => link.relation == :joins),
    rim: group.members.sum(member => finds[member].rim),
    clays: distinct(group.members.filter_map(member => finds[member].clay)),
    layers: distinct(group.members.filter_map(member => finds[member].layer))
      .sorted_by(layer => layer_order(layer)),
  }
}

fn distinct(take names: List<Text>) -> List<Text> {
  var sorted = names
  sorted.sort()
  sorted.dedup()
  sorted
}

// Layers that are plain numbers come first, with 9 before 10.
pub fn layer_order(layer: Str) -> (Bool, Int, Text) {
  if layer.parse_digits(10) is some(number) { (false, number, layer) } else { (true, 0, layer) }
}

pub fn Vessel.is_unjoined(self) -> Bool { @members.size == 1 }
