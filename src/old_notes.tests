// These tests call the real Python.
import ./note { Fragment, Statement }
import ./samples { SampleNote }

fn read_one(line: Str) -> Note? {
  :ok(notes) = OldNotes.read([line]) else panic("Python didn't answer")
  notes[0]
}

fn rewritten(line: Str) -> Text { OldNotes.write(read_one(line) else panic("that's a note")) }

test "the reader expands bag numbers, and gives a statement for each sign" {
  expect read_one("1041.1+.2 ~ '57.3 ! 9.1 # worn") is some(read)
    and "{read}" == "1041.1 + 1041.2, 1041.2 ~ 1057.3, 1057.3 ! 9.1"
}

test "the reader refuses what isn't a note" {
  expect read_one(each("1041.1", ".1 + .2", "41.1 + '57.3", "1041.1 + ", "retract")) is none
}

test "the writer abbreviates where it can" {
  expect rewritten("1041.1 + 1041.2 ~ 1057.3 ! 2057.1 + 205.1")
    == "1041.1 + .2 ~ '57.3 ! 2057.1 + 205.1"
  expect rewritten("retract  1099.1+1101.1") == "retract 1099.1 + '101.1"
  expect rewritten("# nothing") == ""
}

test "the writer refuses a note that has no shorthand" {
  join = Statement {
    left: Fragment { bag: 1, piece: 1 },
    relation: :joins,
    right: Fragment { bag: 1, piece: 2 },
  }

  expect OldNotes.write(Note {
    is_retraction: false,
    statements: [join, join],
  }) fails glue.LibraryError { .. }

  expect OldNotes.write(Note { is_retraction: true, statements: [] }) fails glue.LibraryError { .. }
}

test "what the writer writes, the reader reads back" (sample: SampleNote) {
  expect read_one(OldNotes.write(sample.note())) == sample.note()
}
