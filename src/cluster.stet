// Some fragments taken together, with what the finds list and the notes say of them.
import ./components { Component }
import ./find { Find, Percent, full_rim }
import ./links { Link }

pub type Cluster {
  pub readonly members: List<Size>,
  pub readonly joins: List<Link>,
  pub readonly exclusions: List<Link>,  // Each says that two members can't share a pot.
  pub readonly rim: Percent,
  pub readonly clays: List<Text>,
  pub readonly layers: List<Text>,
}

// A vessel, which is two or more fragments that joins connect, or a fragment that nothing joins.
pub type Group = Cluster

// What counts as one pot: a chain that isn't doubtful, taken whole, or any other group.
pub type Pot = Cluster

pub spec fn is_over_one_rim(members: [Size], finds: [Find]) -> Bool {
  members.sum(member => finds.get(member)?.rim.units else 0) > 100_00
}

pub spec fn has_two_clays(members: [Size], finds: [Find]) -> Bool {
  any a in members {
    any b in members {
      finds.get(a)?.clay is some(one) and finds.get(b)?.clay is some(other) and one != other
    }
  }
}

pub spec fn are_disjoint(clusters: [Cluster]) -> Bool {
  every a in 0..clusters.size {
    every b in 0..clusters.size {
      a == b or every member in clusters[a].members { not clusters[b].members.has(member) }
    }
  }
}

// Whether its rim, clays and layers are those that the finds list gives its fragments.
// No layer is there twice, or it would seem to be linked to itself, and no clay, or it would seem
// mixed.
pub spec fn Cluster.sums_up(self, finds: [Find]) -> Bool {
  @rim.units == @members.sum(member => finds.get(member)?.rim.units else 0)
    and (every name: Text { @clays.has(name) == has_clay(@members, finds, name) })
    and (every name: Text { @layers.has(name) == has_layer(@members, finds, name) })
    and @layers.all_distinct(name => name)
    and @clays.all_distinct(name => name)
}

spec fn has_clay(members: [Size], finds: [Find], name: Text) -> Bool {
  any member in members { finds.get(member)?.clay == name }
}

spec fn has_layer(members: [Size], finds: [Find], name: Text) -> Bool {
  any member in members { finds.get(member)?.layer == name }
}

pub fn Cluster.of(component: Component, finds: [Find]) -> Cluster {
  proved require every member in component.members { member < finds.size }

  claim result.members == component.members
  claim result.joins == component.links.filter(link => link.relation == :joins)
  claim result.exclusions == component.links.filter(link => link.relation == :excludes)
  claim result.sums_up(finds)
  claim result.has_excess_rim() == is_over_one_rim(component.members, finds)
  claim result.mixes_clays() == has_two_clays(component.members, finds)

  Cluster {
    members: component.members,
    joins: component.links.filter(link => link.relation == :joins),
    exclusions: component.links.filter(link => link.relation == :excludes),
    rim: component.members.sum(member => finds[member].rim),
    clays: clays_of(component.members, finds),
    layers: layers_of(component.members, finds),
  }
}

fn clays_of(members: [Size], finds: [Find]) -> List<Text> {
  claim every name: Text { result.has(name) == has_clay(members, finds, name) }
  claim result.all_distinct(name => name)
  claim (result.size > 1) == has_two_clays(members, finds)

  clays = distinct(members.filter_map(member => finds[member].clay))

  // The first two are the pair that differ.
  prove if clays.size > 1 {
    clays[0] != clays[1]
      and has_clay(members, finds, clays[0])
      and has_clay(members, finds, clays[1])
  }

  clays
}

fn layers_of(members: [Size], finds: [Find]) -> List<Text> {
  claim every name: Text { result.has(name) == has_layer(members, finds, name) }
  claim result.all_distinct(name => name)

  distinct(members.filter_map(member => finds[member].layer)).sorted_by(layer => layer_order(layer))
}

fn distinct(take names: List<Text>) -> List<Text> {
  claim every name: Text { result.has(name) == (old names).has(name) }
  claim result.all_distinct(name => name)

  var sorted = names
  sorted.sort()
  sorted.dedup()
  sorted
}

// Layers that are plain numbers come first, with 9 before 10.
pub fn layer_order(layer: Str) -> (Bool, Int, Text) {
  if layer.parse_digits(10) is some(number) { (false, number, layer) } else { (true, 0, layer) }
}

pub fn Cluster.is_unjoined(self) -> Bool { @members.size == 1 }

pub fn Cluster.has_excess_rim(self) -> Bool { @rim > full_rim }

pub fn Cluster.mixes_clays(self) -> Bool { @clays.size > 1 }

pub fn Cluster.is_flagged(self) -> Bool {
  @has_excess_rim() or @mixes_clays() or not @exclusions.is_empty()
}

// Returns the position of each fragment's cluster.
pub fn cluster_positions(clusters: [Cluster]) -> Map<Size, Size> {
  proved require are_disjoint(clusters)
  claim every member, position in result {
    position < clusters.size and clusters[position].members.has(member)
  }

  claim every position, cluster in clusters {
    every member in cluster.members { result.get(member) == position }
  }

  var cluster_of = Map<Size, Size>()
  for position, cluster in clusters {
    invariant every done in clusters[..position] {
      every member in done.members { cluster_of.has(member) }
    }

    for count, member in cluster.members {
      invariant every each, at in cluster_of {
        at < clusters.size and clusters[at].members.has(each)
      }

      invariant every each in cluster.members[..count] { cluster_of.has(each) }

      cluster_of[member] = position
    }
  }

  cluster_of
}
