// The rules in SPEC.md, for fragments as the registrar names them. Other modules work with
// positions in the finds list, and these lemmas carry their claims back to names and notes.
import ./assembly { Assembly }
import ./finds { Find, are_in_order }
import ./groups { is_listed, parts_no_join, stands_for }
import ./note { Fragment, Statement }
import ./retractions { Entry, erasing_leaves_standing, says_the_same, stands }
import ./vessel { Vessel }

spec fn holds(assembly: Assembly, vessel: Vessel, fragment: Fragment) -> Bool {
  any member in vessel.members { assembly.finds.get(member)?.fragment == fragment }
}

spec fn is_standing_join(entry: Entry, entries: [Entry]) -> Bool {
  entry.statement.relation == :joins and stands(entry, entries)
}

// **One group each.** A listed fragment is in exactly one vessel, and any other is in none.
pub proof fn is_in_one_vessel(assembly: Assembly, fragment: Fragment) {
  claim is_listed(fragment, assembly.finds)
    == any vessel in assembly.vessels { holds(assembly, vessel, fragment) }
  claim every a, one in assembly.vessels {
    every b, other in assembly.vessels {
      if holds(assembly, one, fragment) and holds(assembly, other, fragment) { a == b }
    }
  }
}

proof fn holds_by_position(assembly: Assembly, vessel: Vessel, position: Size, fragment: Fragment) {
  require assembly.finds.get(position)?.fragment == fragment
  claim holds(assembly, vessel, fragment) == vessel.members.has(position)
}

// **Joins hold.** The two fragments of a join that stands are in the same vessel.
pub proof fn join_holds(assembly: Assembly, entries: [Entry], vessel: Vessel, join: Entry) {
  require assembly.follows(entries), assembly.vessels.has(vessel)
  require entries.has(join), is_standing_join(join, entries)
  claim holds(assembly, vessel, join.statement.left)
    == holds(assembly, vessel, join.statement.right)

  if assembly.links.first_where(link => stands_for(link, join, assembly.finds)) is some(link) {
    holds_by_position(assembly, vessel, link.left, join.statement.left)
    holds_by_position(assembly, vessel, link.right, join.statement.right)
  }
}

// **Only joins merge.** If a tray of fragments can be carried off without parting a join that
// stands, it has all of a vessel or none of it, whatever else the notes say.
pub proof fn only_joins_merge(
  assembly: Assembly,
  entries: [Entry],
  vessel: Vessel,
  tray: SpecSet<Fragment>,
) {
  require assembly.follows(entries), assembly.vessels.has(vessel)
  require every entry in entries {
    if is_standing_join(entry, entries) {
      tray.has(entry.statement.left) == tray.has(entry.statement.right)
    }
  }

  claim every a: Fragment {
    every b: Fragment {
      if holds(assembly, vessel, a) and holds(assembly, vessel, b) { tray.has(a) == tray.has(b) }
    }
  }

  positions = SpecSet.of(vessel.members)
    .filter(at => assembly.finds.get(at) is some(find) and tray.has(find.fragment))
  prove parts_no_join(positions, assembly.links)
}

// **With its notes.** A vessel cites each standing join of its fragments, by its line, and no
// other.
pub proof fn cites_its_joins(assembly: Assembly, entries: [Entry], vessel: Vessel) {
  require assembly.follows(entries), assembly.vessels.has(vessel)

  claim every entry in entries {
    if is_standing_join(entry, entries) and holds(assembly, vessel, entry.statement.left) {
      any link in vessel.joins { stands_for(link, entry, assembly.finds) }
    }
  }

  claim every link in vessel.joins {
    any entry in entries {
      stands_for(link, entry, assembly.finds)
        and is_standing_join(entry, entries)
        and holds(assembly, vessel, entry.statement.left)
    }
  }
}

// **A retracted join has no effect.** Erase a statement that no longer stands from every note, with
// its retractions, and the rest give the same vessels and resemblances.
pub proof fn erasing_changes_nothing(
  finds: [Find],
  entries: [Entry],
  erased: [Entry],
  statement: Statement,
) {
  require are_in_order(finds)
  require not any entry in entries {
    says_the_same(entry.statement, statement) and stands(entry, entries)
  }

  require erased == entries.filter(entry => not says_the_same(entry.statement, statement))

  claim if Assembly.of(finds, entries) returns one and Assembly.of(finds, erased) returns other {
    one.links == other.links
      and one.vessels == other.vessels
      and one.resemblances == other.resemblances
  }

  erasing_leaves_standing(entries, erased, statement)
}
