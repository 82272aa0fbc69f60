// Proves the rules on groups and pots that SPEC.md and NOTES.md give. Other modules work with
// positions in the finds list, so the lemmas on groups carry their claims back to names and notes.
import ./assembly { Assembly, cannot_be_one_pot }
import ./census { Census }
import ./chains { is_pot }
import ./cluster { Group, Pot }
import ./components { parts_no_join }
import ./find { Find, are_in_order }
import ./links { is_listed, stands_for }
import ./note { Fragment, Statement }
import ./retractions { Entry, erasing_leaves_standing, says_the_same, stands }

spec fn holds(assembly: Assembly, group: Group, fragment: Fragment) -> Bool {
  any member in group.members { assembly.finds.get(member)?.fragment == fragment }
}

spec fn is_standing_join(entry: Entry, entries: [Entry]) -> Bool {
  entry.statement.relation == :joins and stands(entry, entries)
}

// **One group each.** A listed fragment is in exactly one group, and any other is in none.
pub proof fn is_in_one_group(assembly: Assembly, fragment: Fragment) {
  claim is_listed(fragment, assembly.finds)
    == any group in assembly.groups { holds(assembly, group, fragment) }
  claim every a, one in assembly.groups {
    every b, other in assembly.groups {
      if holds(assembly, one, fragment) and holds(assembly, other, fragment) { a == b }
    }
  }
}

proof fn holds_by_position(assembly: Assembly, group: Group, position: Size, fragment: Fragment) {
  require assembly.finds.get(position)?.fragment == fragment
  claim holds(assembly, group, fragment) == group.members.has(position)
}

// **Joins hold.** The two fragments of a join that stands are in the same group.
pub proof fn join_holds(assembly: Assembly, entries: [Entry], group: Group, join: Entry) {
  require assembly.follows(entries), assembly.groups.has(group)
  require entries.has(join), is_standing_join(join, entries)
  claim holds(assembly, group, join.statement.left) == holds(assembly, group, join.statement.right)

  if assembly.links.first_where(link => stands_for(link, join, assembly.finds)) is some(link) {
    holds_by_position(assembly, group, link.left, join.statement.left)
    holds_by_position(assembly, group, link.right, join.statement.right)
  }
}

// **Only joins merge.** If a tray of fragments can be carried off without parting a join that
// stands, it has all of a group or none of it, whatever else the notes say.
pub proof fn only_joins_merge(
  assembly: Assembly,
  entries: [Entry],
  group: Group,
  tray: SpecSet<Fragment>,
) {
  require assembly.follows(entries), assembly.groups.has(group)
  require every entry in entries {
    if is_standing_join(entry, entries) {
      tray.has(entry.statement.left) == tray.has(entry.statement.right)
    }
  }

  claim every a: Fragment {
    every b: Fragment {
      if holds(assembly, group, a) and holds(assembly, group, b) { tray.has(a) == tray.has(b) }
    }
  }

  positions = SpecSet.of(group.members)
    .filter(at => assembly.finds.get(at) is some(find) and tray.has(find.fragment))
  prove parts_no_join(positions, assembly.links)
}

// **With its notes.** A group cites each standing join of its fragments, by its line, and no
// other.
pub proof fn cites_its_joins(assembly: Assembly, entries: [Entry], group: Group) {
  require assembly.follows(entries), assembly.groups.has(group)

  claim every entry in entries {
    if is_standing_join(entry, entries) and holds(assembly, group, entry.statement.left) {
      any link in group.joins { stands_for(link, entry, assembly.finds) }
    }
  }

  claim every link in group.joins {
    any entry in entries {
      stands_for(link, entry, assembly.finds)
        and is_standing_join(entry, entries)
        and holds(assembly, group, entry.statement.left)
    }
  }
}

// **What's retracted has no effect.** Erase a statement that no longer stands from every note, with
// its retractions, and the rest give the same groups, resemblances, chains, pots and counts.
pub proof fn erasing_changes_nothing(
  finds: [Find],
  entries: [Entry],
  erased: [Entry],
  statement: Statement,
) {
  require are_in_order(finds)
  require not any entry in entries {
    says_the_same(entry.statement, statement) and stands(entry, entries)
  }

  require erased == entries.filter(entry => not says_the_same(entry.statement, statement))

  claim if Assembly.of(finds, entries) returns one and Assembly.of(finds, erased) returns other {
    one.links == other.links
      and one.groups == other.groups
      and one.resemblances == other.resemblances
  }

  claim if Assembly.of(finds, entries) returns one and Assembly.of(finds, erased) returns other {
    if Census.of(one) returns a and Census.of(other) returns b {
      a.chains == b.chains and a.pots == b.pots and a.counts == b.counts
    }
  }

  erasing_leaves_standing(entries, erased, statement)
}

spec fn is_within(group: Group, pot: Pot) -> Bool {
  every member in group.members { pot.members.has(member) }
}

// **One pot for each sound chain.** Two groups count as one pot exactly when they're in one chain
// that isn't doubtful.
pub proof fn count_as_one(census: Census, a: Group, b: Group) {
  require census.assembly.groups.has(a), census.assembly.groups.has(b), a != b
  claim (any pot in census.pots { is_within(a, pot) and is_within(b, pot) })
    == any chain in census.chains {
      not chain.is_doubtful() and chain.groups.has(a) and chain.groups.has(b)
    }

  prove every chain in census.chains {
    chain.groups.has(a) == is_within(a, chain.whole)
      and chain.groups.has(b) == is_within(b, chain.whole)
  }

  prove every chain in census.chains { chain.is_doubtful() or census.pots.has(chain.whole) }
  prove every group in census.assembly.groups { not (is_within(a, group) and is_within(b, group)) }

  prove every pot in census.pots { is_pot(pot, census.assembly.groups, census.chains) }
}

// **No group is split** between pots, so a pot that has one of its fragments has them all.
pub proof fn counts_groups_whole(census: Census, pot: Pot, group: Group) {
  require census.pots.has(pot), census.assembly.groups.has(group)
  claim if any member in group.members { pot.members.has(member) } { is_within(group, pot) }
}

// **Resemblance makes no impossible pot.** Any such pot is a flagged group, which joins formed.
pub proof fn impossible_pot_is_flagged(census: Census, pot: Pot) {
  require census.pots.has(pot)
  require cannot_be_one_pot(pot.members, census.assembly.finds, census.assembly.links)
  claim census.assembly.groups.has(pot) and pot.is_flagged()
}
