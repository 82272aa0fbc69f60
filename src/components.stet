// Finds which fragments the joins connect. Here a fragment is its position in the finds list.
import graph
import ./links { Link, all_within }

// Whether these fragments could be carried off on a tray without parting any join.
pub spec fn parts_no_join(tray: SpecSet<Size>, links: [Link]) -> Bool {
  every link in links {
    link.relation != :joins or tray.has(link.left) == tray.has(link.right)
  }
}

// Returns, for each fragment, the first fragment of its component.
fn leaders_of(count: Size, links: [Link]) -> List<Size> {
  proved require all_within(links, count)
  claim result.size == count
  claim every link in links {
    link.relation != :joins or result[link.left] == result[link.right]
  }

  claim every tray: SpecSet<Size> {
    if parts_no_join(tray, links) {
      every fragment in 0..count { tray.has(result[fragment]) == tray.has(fragment) }
    }
  }

  var sets = graph.UnionFind.new()
  for at, link in links {
    invariant every done in links[..at] {
      done.relation != :joins or sets.smallest_in_set(done.left) == sets.smallest_in_set(done.right)
    }

    invariant every tray: SpecSet<Size> {
      if parts_no_join(tray, links) {
        every fragment in 0..count {
          tray.has(sets.smallest_in_set(fragment)) == tray.has(fragment)
        }
      }
    }

    if link.relation == :joins { _ = sets.union(link.left, link.right) }
  }

  sets.labels(count)
}

// A connected component of the graph of joins. `links` are the statements between its members.
pub data Component { members: List<Size>, links: List<Link> }

// Returns the components in order of their first fragments.
pub fn gather(count: Size, links: [Link]) -> List<Component> {
  proved require all_within(links, count)

  // **One component each.** Every fragment is in exactly one component, and is there once.
  claim every fragment in 0..count {
    any component in result { component.members.has(fragment) }
  }

  claim every a in 0..result.size {
    every b in 0..result.size {
      a == b or every fragment in result[a].members { not result[b].members.has(fragment) }
    }
  }

  claim every component in result { is_nonempty_sorted_set(component.members, count) }

  // **Joins hold.** No join runs from one component to another.
  claim every component in result { keeps_joins_whole(component.members, links) }

  // **Only joins merge.** No part of a component can be taken from the rest without parting a join.
  claim every component in result { is_joined_up(component.members, links) }

  claim every component in result { has_its_links(component, links) }

  leaders = leaders_of(count, links)
  inside = links_by_leader(leaders, links)
  members_by_leader(leaders)
    .entry_list()
    .map(entry => Component { members: entry.value, links: inside.get(entry.key) else [] })
}

// Whether these are one or more positions below `count`, each there once, lowest first.
pub spec fn is_nonempty_sorted_set(members: [Size], count: Int) -> Bool {
  members.size > 0 and members.is_sorted() and every fragment in members {
    fragment < count and members.count(each => each == fragment) == 1
  }
}

pub spec fn keeps_joins_whole(members: [Size], links: [Link]) -> Bool {
  every link in links {
    link.relation != :joins or members.has(link.left) == members.has(link.right)
  }
}

pub spec fn is_joined_up(members: [Size], links: [Link]) -> Bool {
  every tray: SpecSet<Size> {
    if parts_no_join(tray, links) {
      every fragment in members { tray.has(fragment) == tray.has(members[0]) }
    }
  }
}

// A component has all the statements between its members, and no others.
pub spec fn has_its_links(component: Component, links: [Link]) -> Bool {
  every link: Link {
    component.links.has(link)
      == (links.has(link)
        and component.members.has(link.left)
        and component.members.has(link.right))
  }
}

fn members_by_leader(leaders: [Size]) -> Map<Size, List<Size>> {
  claim every leader in leaders { result.has(leader) }
  claim every leader, members in result {
    every fragment: Size {
      members.has(fragment) == (fragment < leaders.size and leaders[fragment] == leader)
    }
  }

  claim every _, members in result {
    members.size > 0
      and members.is_sorted()
      and every fragment in members { members.count(each => each == fragment) == 1 }
  }

  List.filled_by(leaders.size, fragment => Size(fragment)).group_by(fragment => leaders[fragment])
}

fn links_by_leader(leaders: [Size], links: [Link]) -> Map<Size, List<Link>> {
  proved require all_within(links, leaders.size)
  claim every leader: Size {
    every link: Link {
      (result.get(leader) is some(inside) and inside.has(link))
        == (links.has(link) and leaders[link.left] == leader and leaders[link.right] == leader)
    }
  }

  links
    .filter(link => leaders[link.left] == leaders[link.right])
    .group_by(link => leaders[link.left])
}
