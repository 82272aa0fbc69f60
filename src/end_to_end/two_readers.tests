// The old reader checks every run, and there's no result unless it agrees with the new one.
import glue
import sim
import server/scenarios { run_command }
import /src/main { refused, with_notes }
import /src/old_notes { OldNotes }
import /src/shorthand { read_note }

test "the old reader is given every line as it was written" with scenarios {
  with_notes("# Monday\r\n\n 1.1+.2\t# worn\nretract 1.2 + .1 ", () => {
    expect run_command(each("expand notes", "vessels finds notes", "pots finds notes")).exit_code
      == 0
    expect OldNotes.read.calls.map(call => call.args.lines.join("|"))
      == ["# Monday|| 1.1+.2\t# worn|retract 1.2 + .1 "]
  })
}

test "nothing is listed if the readers disagree" with scenarios {
  OldNotes.read.answer_next(:ok([
    read_note("1.1 ~ .2"),
    none,
    read_note("1.1 + .4"),
    read_note(""),
  ]))
  with_notes("1.1 + .2\n1.1 + .3\n1.1 + .4\n1.1\n", () => {
    expect run_command(each("expand notes", "vessels finds notes", "pots finds notes"))
      == refused(3, [
        "notes line 1: the new reader reads 1.1 + 1.2, but the old one reads 1.1 ~ 1.2",
        "notes line 2: the new reader reads 1.1 + 1.3, but the old one refuses it",
        "notes line 4: the new reader refuses it, but the old one reads nothing",
      ])
  })
}

test "nothing is listed if the old reader fails" with scenarios {
  with_notes("1.1 + .2\n", () => {
    OldNotes.read.answer_next(:ok([]))
    expect run_command("expand notes")
      == refused(3, ["the old reader failed: it gave 0 answers for 1 line"])
    OldNotes.read.answer_next(:failed(glue.LibraryError { message: "MemoryError" }))
    expect run_command("expand notes") == refused(3, ["the old reader failed: MemoryError"])
    OldNotes.read.answer_next(:malformed)
    expect run_command("expand notes") == refused(3, ["the old reader failed: it didn't answer"])
  })
}

// To its caller, every way in which the Python process can die is a panic.
shared type DeadReader {}

DeadReader is OldNotes {
  fn read(self, _lines: [Str]) -> OldNotes.read { panic("the library's process ended") }
  forward write
}

test "whatever the command and the notes, nothing is listed if the old reader dies"
    with scenarios, OldNotes = DeadReader {} {
  sim.allow_panics(1)
  with_notes(each("", "1.1 + .2\n", "1.1 + .2 + .3\n", "1.1 +\n"), () => {
    command = each("expand", "vessels finds", "vessels --min-fragments 2 finds", "pots finds")
    expect run_command("{command} notes")
      == refused(3, ["the old reader failed: it stopped without answering"])
  })
}
