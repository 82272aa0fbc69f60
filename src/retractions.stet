// Works out which statements still stand. A retraction withdraws its statement from all the earlier
// lines, whichever way round they put it, and a later line can make it again.
import ./note { Statement }

// One statement of one note.
pub data Entry { line: Int, is_retraction: Bool, statement: Statement }

pub spec fn says_the_same(a: Statement, b: Statement) -> Bool {
  a.relation == b.relation
    and ((a.left == b.left and a.right == b.right) or (a.left == b.right and a.right == b.left))
}

spec fn withdraws(retraction: Entry, entry: Entry) -> Bool {
  retraction.is_retraction
    and retraction.line > entry.line
    and says_the_same(retraction.statement, entry.statement)
}

pub spec fn stands(entry: Entry, entries: [Entry]) -> Bool {
  not entry.is_retraction and not any other in entries { withdraws(other, entry) }
}

// Both ways round of a statement have the same key.
fn Entry.key(self) -> Statement {
  Statement { left, relation, right } = @statement
  if right < left { Statement { left: right, relation, right: left } } else { @statement }
}

pub fn standing(entries: [Entry]) -> List<Entry> {
  claim result == entries.filter(entry => stands(entry, entries))

  var last_retracted = Map<Statement, Int>()
  for at, entry in entries {
    invariant every done in entries[..at] {
      if done.is_retraction {
        last_retracted.get(done.key()) is some(line) and line >= done.line
      }
    }

    invariant every key, line in last_retracted {
      any done in entries[..at] {
        done.is_retraction and done.key() == key and done.line == line
      }
    }

    if entry.is_retraction {
      edit line = last_retracted.get_or_insert(entry.key(), entry.line)
      line = max(line, entry.line)
    }
  }

  entries.filter(entry => {
    is_retracted = last_retracted.get(entry.key()) is some(line) and line > entry.line
    not entry.is_retraction and not is_retracted
  })
}

// **A retracted join has no effect.** What stands is the same as if it had never been noted.
pub proof fn retracted_has_no_effect(without: [Entry], with_it: [Entry], at: Size) {
  require at < with_it.size, without == with_it[..at] + with_it[at + 1..]
  require not with_it[at].is_retraction, any later in with_it { withdraws(later, with_it[at]) }

  claim standing(with_it) == standing(without)

  filter_same(without, entry => stands(entry, without), entry => stands(entry, with_it))
}

// The same goes for erasing a statement that no longer stands, together with its retractions.
pub proof fn erasing_leaves_standing(entries: [Entry], erased: [Entry], statement: Statement) {
  require not any entry in entries {
    says_the_same(entry.statement, statement) and stands(entry, entries)
  }

  require erased == entries.filter(entry => not says_the_same(entry.statement, statement))

  claim standing(erased) == standing(entries)

  filter_same(erased, entry => stands(entry, erased), entry => stands(entry, entries))
  filter_twice(
    entries,
    entry => not says_the_same(entry.statement, statement),
    entry => stands(entry, entries),
  )
}

proof fn filter_twice(entries: [Entry], wide: fn(Entry) -> Bool, narrow: fn(Entry) -> Bool) {
  require every entry in entries { wide(entry) or not narrow(entry) }
  claim entries.filter(wide).filter(narrow) == entries.filter(narrow)
}

pub spec fn is_stray(entry: Entry, entries: [Entry]) -> Bool {
  entry.is_retraction
    and not any other in entries { not other.is_retraction and withdraws(entry, other) }
}

// Returns the retractions of what no earlier line says. Such a one is probably mistyped, and has
// left standing the statement that it was meant for.
pub fn strays(entries: [Entry]) -> List<Entry> {
  claim result == entries.filter(entry => is_stray(entry, entries))

  var first_stated = Map<Statement, Int>()
  for at, entry in entries {
    invariant every done in entries[..at] {
      done.is_retraction or (first_stated.get(done.key()) is some(line) and line <= done.line)
    }

    invariant every key, line in first_stated {
      any done in entries[..at] {
        not done.is_retraction and done.key() == key and done.line == line
      }
    }

    if not entry.is_retraction {
      edit line = first_stated.get_or_insert(entry.key(), entry.line)
      line = min(line, entry.line)
    }
  }

  prove every a in entries {
    every b in entries {
      (a.key() == b.key()) == says_the_same(a.statement, b.statement)
    }
  }

  entries.filter(entry => {
    was_stated = first_stated.get(entry.key()) is some(line) and line < entry.line
    entry.is_retraction and not was_stated
  })
}
