// Gathers fragments into groups. Here a fragment is its position in the finds list.
import graph
import ./find { Find }
import ./note { Fragment, Relation, Statement }
import ./refusal { refuse_if_any }
import ./retractions { Entry }

// A statement that stands, about two fragments in the finds list.
pub data Link { line: Int, left: Size, relation: Relation, right: Size }

pub spec fn stands_for(link: Link, entry: Entry, finds: [Find]) -> Bool {
  link.line == entry.line
    and link.relation == entry.statement.relation
    and finds.get(link.left)?.fragment == entry.statement.left
    and finds.get(link.right)?.fragment == entry.statement.right
}

pub spec fn is_listed(fragment: Fragment, finds: [Find]) -> Bool {
  any find in finds { find.fragment == fragment }
}

pub spec fn is_about_two_finds(statement: Statement, finds: [Find]) -> Bool {
  statement.left != statement.right
    and is_listed(statement.left, finds)
    and is_listed(statement.right, finds)
}

// Refuses a statement about a fragment that isn't listed, or about a fragment and itself.
pub fn links_between(finds: [Find], entries: [Entry]) -> List<Link> {
  claim succeeds == every entry in entries { is_about_two_finds(entry.statement, finds) }
  claim if succeeds {
    result.size == entries.size and all_within(result, finds.size)
  }

  claim if succeeds {
    every at, entry in entries { stands_for(result[at], entry, finds) }
  }

  var positions = Map<Fragment, Size>()
  for position, find in finds {
    invariant every fragment, at in positions { finds.get(at)?.fragment == fragment }

    positions[find.fragment] = position
  }

  refuse_if_any(:bad_input, mistakes(entries, positions))
  entries.map(entry => Link {
    line: entry.line,
    left: positions[entry.statement.left],
    relation: entry.statement.relation,
    right: positions[entry.statement.right],
  })
}

fn mistakes(entries: [Entry], positions: Map<Fragment, Size>) -> List<Text> {
  claim result.is_empty() == every entry in entries {
    entry.statement.left != entry.statement.right
      and positions.has(entry.statement.left)
      and positions.has(entry.statement.right)
  }

  var messages = List<Text>()
  for entry in entries {
    (left, right) = (entry.statement.left, entry.statement.right)
    place = "notes line {entry.line}"
    for fragment in [left, right] {
      if not positions.has(fragment) {
        messages.push("{place}: {fragment} isn't in the finds list")
      }
    }

    if left == right { messages.push("{place}: {left} is on both sides of a sign") }
  }

  messages.dedup()
  messages
}

pub spec fn all_within(links: [Link], count: Int) -> Bool {
  every link in links { link.left < count and link.right < count }
}

// Whether these fragments could be carried off on a tray without parting any join.
pub spec fn parts_no_join(tray: SpecSet<Size>, links: [Link]) -> Bool {
  every link in links {
    link.relation != :joins or tray.has(link.left) == tray.has(link.right)
  }
}

// Returns, for each fragment, the first fragment of its group.
fn leaders_of(count: Size, links: [Link]) -> List<Size> {
  proved require all_within(links, count)
  claim result.size == count
  claim every link in links {
    link.relation != :joins or result[link.left] == result[link.right]
  }

  claim every tray: SpecSet<Size> {
    if parts_no_join(tray, links) {
      every fragment in 0..count { tray.has(result[fragment]) == tray.has(fragment) }
    }
  }

  var sets = graph.UnionFind.new()
  for at, link in links {
    invariant every done in links[..at] {
      done.relation != :joins or sets.smallest_in_set(done.left) == sets.smallest_in_set(done.right)
    }

    invariant every tray: SpecSet<Size> {
      if parts_no_join(tray, links) {
        every fragment in 0..count {
          tray.has(sets.smallest_in_set(fragment)) == tray.has(fragment)
        }
      }
    }

    if link.relation == :joins { _ = sets.union(link.left, link.right) }
  }

  sets.labels(count)
}

// A vessel, or a fragment that nothing joins. `links` are the statements between its members.
pub data Group { members: List<Size>, links: List<Link> }

// Returns the groups in order of their first fragments.
pub fn gather(count: Size, links: [Link]) -> List<Group> {
  proved require all_within(links, count)

  // **One group each.** Every fragment is in exactly one group, and is there once.
  claim every fragment in 0..count {
    any group in result { group.members.has(fragment) }
  }

  claim every a in 0..result.size {
    every b in 0..result.size {
      a == b or every fragment in result[a].members { not result[b].members.has(fragment) }
    }
  }

  claim every group in result { is_tidy(group.members, count) }

  // **Joins hold.** No join runs from one group to another.
  claim every group in result { keeps_joins_whole(group.members, links) }

  // **Only joins merge.** No part of a group can be taken from the rest without parting a join.
  claim every group in result { is_joined_up(group.members, links) }

  claim every group in result { has_its_links(group, links) }

  leaders = leaders_of(count, links)
  inside = links_by_leader(leaders, links)
  members_by_leader(leaders)
    .entry_list()
    .map(entry => Group { members: entry.value, links: inside.get(entry.key) else [] })
}

// A group isn't empty, and has each of its members once, lowest first.
pub spec fn is_tidy(members: [Size], count: Int) -> Bool {
  members.size > 0 and members.is_sorted() and every fragment in members {
    fragment < count and members.count(each => each == fragment) == 1
  }
}

pub spec fn keeps_joins_whole(members: [Size], links: [Link]) -> Bool {
  every link in links {
    link.relation != :joins or members.has(link.left) == members.has(link.right)
  }
}

pub spec fn is_joined_up(members: [Size], links: [Link]) -> Bool {
  every tray: SpecSet<Size> {
    if parts_no_join(tray, links) {
      every fragment in members { tray.has(fragment) == tray.has(members[0]) }
    }
  }
}

// A group has all the statements between its members, and no others.
pub spec fn has_its_links(group: Group, links: [Link]) -> Bool {
  every link: Link {
    group.links.has(link)
      == (links.has(link) and group.members.has(link.left) and group.members.has(link.right))
  }
}

fn members_by_leader(leaders: [Size]) -> Map<Size, List<Size>> {
  claim every leader in leaders { result.has(leader) }
  claim every leader, members in result {
    every fragment: Size {
      members.has(fragment) == (fragment < leaders.size and leaders[fragment] == leader)
    }
  }

  claim every _, members in result {
    members.size > 0
      and members.is_sorted()
      and every fragment in members { members.count(each => each == fragment) == 1 }
  }

  List.filled_by(leaders.size, fragment => Size(fragment)).group_by(fragment => leaders[fragment])
}

fn links_by_leader(leaders: [Size], links: [Link]) -> Map<Size, List<Link>> {
  proved require all_within(links, leaders.size)
  claim every leader: Size {
    every link: Link {
      (result.get(leader) is some(inside) and inside.has(link))
        == (links.has(link) and leaders[link.left] == leader and leaders[link.right] == leader)
    }
  }

  links
    .filter(link => leaders[link.left] == leaders[link.right])
    .group_by(link => leaders[link.left])
}
