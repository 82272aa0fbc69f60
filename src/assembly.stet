// Puts the finds and the notes together.
import ./cluster { Cluster, Group, are_disjoint, has_two_clays, is_over_one_rim }
import ./components {
  Component, gather, has_its_links, is_joined_up, is_nonempty_sorted_set, keeps_joins_whole,
}
import ./find { Find, are_in_order }
import ./links { Link, all_within, is_about_two_finds, links_between, stands_for }
import ./note { Statement }
import ./resemblance { Resemblance, are_all_listed, is_judged, resemblances }
import ./retractions { Entry, standing, stands, strays }

pub type Assembly {
  pub readonly finds: List<Find>,
  pub readonly links: List<Link>,
  pub readonly groups: List<Group>,
  pub readonly resemblances: List<Resemblance>,
  pub readonly stray_retractions: List<Entry>,
}
  // **One position each.** So what's proved of a position in `finds` is true of its fragment.
  claim are_in_order(@finds)
  claim all_within(@links, @finds.size)

  // **One group each.** The groups are components, as `gather` describes them.
  claim every position in 0..@finds.size {
    any group in @groups { group.members.has(position) }
  }
  claim are_disjoint(@groups)
  claim every group in @groups { is_nonempty_sorted_set(group.members, @finds.size) }
  claim every group in @groups {
    keeps_joins_whole(group.members, @links) and is_joined_up(group.members, @links)
  }

  // **Always flagged.** A group is flagged if it can't be one pot, and only then.
  claim every group in @groups {
    group.is_flagged() == cannot_be_one_pot(group.members, @finds, @links)
  }

  // **With its notes.** A group has every standing join of its fragments, and no other.
  claim every group in @groups { has_its_joins(group, @links) }

  // **Resemblances are judged,** by the rims and clays of both groups' fragments, and by the
  // notes.
  claim every group in @groups { group.sums_up(@finds) }
  claim every resemblance in @resemblances { is_judged(resemblance, @groups, @links) }
  claim are_all_listed(@resemblances, @groups, @links)

pub spec fn cannot_be_one_pot(members: [Size], finds: [Find], links: [Link]) -> Bool {
  is_over_one_rim(members, finds) or has_two_clays(members, finds) or has_exclusion(members, links)
}

spec fn has_exclusion(members: [Size], links: [Link]) -> Bool {
  any link in links {
    link.relation == :excludes and members.has(link.left) and members.has(link.right)
  }
}

spec fn has_its_joins(cluster: Cluster, links: [Link]) -> Bool {
  every link: Link {
    cluster.joins.has(link)
      == (links.has(link) and link.relation == :joins and cluster.members.has(link.left))
  }
}

// Whether the links are just the statements that stand.
pub spec fn Assembly.follows(self, entries: [Entry]) -> Bool {
  (every entry in entries {
    if stands(entry, entries) {
      any link in @links { stands_for(link, entry, @finds) }
    }
  })
    and every link in @links {
      any entry in entries { stands(entry, entries) and stands_for(link, entry, @finds) }
    }
}

pub fn Assembly.of(finds: [Find], entries: [Entry]) -> Assembly {
  proved require are_in_order(finds)

  // **Good notes are accepted.** Only a statement that stands can be refused, and only for this.
  claim succeeds == every entry in entries {
    if stands(entry, entries) { is_about_two_finds(entry.statement, finds) }
  }

  // The groups are the components that these finds and the standing statements make.
  claim if succeeds {
    result.finds == finds and result.links == links_between(finds, standing(entries))
  }

  claim if succeeds { result.follows(entries) }
  claim if succeeds { result.stray_retractions == strays(entries) }
  claim if succeeds {
    result.groups.map(group => group.members)
      == gather(finds.size, result.links).map(component => component.members)
  }

  kept = standing(entries)
  links = links_between(finds, kept)
  prove every entry in kept {
    any link in links { stands_for(link, entry, finds) }
  }

  prove every link in links {
    any entry in kept { stands_for(link, entry, finds) }
  }

  groups = clusters_of(finds, links)
  Assembly {
    finds,
    links,
    groups,
    resemblances: resemblances(groups, links),
    stray_retractions: strays(entries),
  }
}

pub fn clusters_of(finds: [Find], links: [Link]) -> List<Cluster> {
  proved require all_within(links, finds.size)
  claim result.map(cluster => cluster.members)
    == gather(finds.size, links).map(component => component.members)
  claim every cluster in result {
    cluster.is_flagged() == cannot_be_one_pot(cluster.members, finds, links)
  }

  claim every cluster in result { has_its_joins(cluster, links) and cluster.sums_up(finds) }

  components = gather(finds.size, links)
  clusters = components.map(component => Cluster.of(component, finds))
  prove every at, cluster in clusters {
    cluster.is_flagged() == cannot_be_one_pot(cluster.members, finds, links)
      and has_its_joins(cluster, links)
  } by {
    sorts_its_links(components[at], cluster, links)
  }

  clusters
}

proof fn sorts_its_links(component: Component, cluster: Cluster, links: [Link]) {
  require has_its_links(component, links), keeps_joins_whole(component.members, links)
  require cluster.members == component.members
  require cluster.joins == component.links.filter(link => link.relation == :joins)
  require cluster.exclusions == component.links.filter(link => link.relation == :excludes)
  claim has_its_joins(cluster, links)
  claim cluster.exclusions.is_empty() != has_exclusion(cluster.members, links)
}

pub fn Assembly.statement(self, link: Link) -> Statement {
  Statement {
    left: @finds[link.left].fragment,
    relation: link.relation,
    right: @finds[link.right].fragment,
  }
}
