// Finds each statement's fragments in the finds list. From here on, a fragment is its position.
import ./find { Find }
import ./note { Fragment, Relation, Statement }
import ./refusal { refuse_if_any }
import ./retractions { Entry }

// A statement that stands, about two fragments in the finds list.
pub data Link { line: Int, left: Size, relation: Relation, right: Size }

pub spec fn stands_for(link: Link, entry: Entry, finds: [Find]) -> Bool {
  link.line == entry.line
    and link.relation == entry.statement.relation
    and finds.get(link.left)?.fragment == entry.statement.left
    and finds.get(link.right)?.fragment == entry.statement.right
}

pub spec fn is_listed(fragment: Fragment, finds: [Find]) -> Bool {
  any find in finds { find.fragment == fragment }
}

pub spec fn is_about_two_finds(statement: Statement, finds: [Find]) -> Bool {
  statement.left != statement.right
    and is_listed(statement.left, finds)
    and is_listed(statement.right, finds)
}

// Refuses a statement about a fragment that isn't listed, or about a fragment and itself.
pub fn links_between(finds: [Find], entries: [Entry]) -> List<Link> {
  claim succeeds == every entry in entries { is_about_two_finds(entry.statement, finds) }
  claim if succeeds {
    result.size == entries.size and all_within(result, finds.size)
  }

  claim if succeeds {
    every at, entry in entries { stands_for(result[at], entry, finds) }
  }

  var positions = Map<Fragment, Size>()
  for position, find in finds {
    invariant every fragment, at in positions { finds.get(at)?.fragment == fragment }

    positions[find.fragment] = position
  }

  refuse_if_any(:bad_input, mistakes(entries, positions))
  entries.map(entry => Link {
    line: entry.line,
    left: positions[entry.statement.left],
    relation: entry.statement.relation,
    right: positions[entry.statement.right],
  })
}

fn mistakes(entries: [Entry], positions: Map<Fragment, Size>) -> List<Text> {
  claim result.is_empty() == every entry in entries {
    entry.statement.left != entry.statement.right
      and positions.has(entry.statement.left)
      and positions.has(entry.statement.right)
  }

  var messages = List<Text>()
  for entry in entries {
    (left, right) = (entry.statement.left, entry.statement.right)
    place = "notes line {entry.line}"
    for fragment in [left, right] {
      if not positions.has(fragment) {
        messages.push("{place}: {fragment} isn't in the finds list")
      }
    }

    if left == right { messages.push("{place}: {left} is on both sides of a sign") }
  }

  messages.dedup()
  messages
}

pub spec fn all_within(links: [Link], count: Int) -> Bool {
  every link in links { link.left < count and link.right < count }
}
