// These tests run the real main, and the real Python, on a simulated machine.
import glue
import server/scenarios { CommandResult, run_command, start_command }
import ./characters { line_breaks }
import ./model { Dig, Line }
import ./old_notes { OldNotes }
import ./shorthand { read_note }

const finds_list = "fragment,layer,clay,rim\n1.1,a,grey,60\n1.2,a,grey,40\n1.3,b,grey,5\n"

fn with_notes(notes: [u8], scene: fn()) {
  scenarios.run(main, autostart: false, files: [("finds", finds_list), ("notes", notes)], scene)
}

fn refused(exit_code: u8, messages: [Str]) -> CommandResult {
  CommandResult { exit_code, stderr: messages.map(message => "potsherd: {message}\n").join("") }
}

test "expand lists the notes in full" with scenarios {
  with_notes("\u{feff}# Monday\r\n1041.1+.2~'57.3\r\n\r\nretract 1041.2 + .1", () => {
    expect run_command("expand notes") == CommandResult {
      stdout: "line 2: 1041.1 + 1041.2, 1041.2 ~ 1057.3\nline 4: retract 1041.2 + 1041.1\n",
    }
  })
}

test "vessels lists the groups" with scenarios {
  with_notes("1.1 + .2\n", () => {
    result = run_command("vessels finds notes")
    expect result.exit_code == 0 and result.stdout.contains("\n    1.1, 1.2\n")
  })
}

test "a contradiction gives the whole report, and exit code 1" with scenarios {
  with_notes(each("1.1 + .2 + .3", "1.1 + .2 ~ .3", "1.1 + .2 ! .1", "retract 1.1 + .2"), () => {
    result = run_command("vessels finds notes")
    expect result.exit_code == 1 and result.stderr == "" and result.stdout.starts_with("Vessels")
  })
}

test "pots exits with 1 for a doubtful chain or a contradiction, and otherwise 0" with scenarios {
  (notes, exit_code) =
    each(("1.1 ~ .2", u8(0)), ("1.1 ~ .2 ~ .3", 1), ("1.1 + .2 + .3", 1), ("retract 1.1 ~ .2", 1))
  with_notes(notes, () => {
    result = run_command("pots finds notes")
    expect result.exit_code == exit_code and result.stderr == ""
    expect result.stdout.starts_with("Probable pots")
  })
}

test "pots refuses its input as vessels does" with scenarios {
  with_notes(each("1.1 ~ .7", "1.1 ~ .1", "1.1 ~", "# Monday\r1.1 ~ .2"), () => {
    files = each("finds notes", "notes finds", "notes notes", "x notes", "finds x", "x y")
    result = run_command("pots {files}")
    expect result.exit_code == 2 and result == run_command("vessels {files}")
  })
}

test "a note about an unlisted fragment is refused" with scenarios {
  with_notes("1.1 + .7\n", () => {
    expect run_command("vessels finds notes")
      == refused(2, ["notes line 1: 1.7 isn't in the finds list"])
  })
}

test "a finds list with a mistake is refused" with scenarios {
  finds = "{finds_list}1.2,c,red,5\n"
  scenarios.run(main, autostart: false, files: [("finds", finds), ("notes", "")], () => {
    expect run_command("vessels finds notes")
      == refused(2, ["finds line 5: 1.2 is already on line 3"])
  })
}

test "every unreadable line is reported" with scenarios {
  with_notes("1.1\n1.1 + .2\n.3 + .4\n", () => {
    expect run_command("expand notes") == refused(2, [
      "notes line 1, column 4: expected +, ~ or !",
      "notes line 3, column 1: the first fragment needs its whole bag number",
    ])
  })
}

test "a comment can't swallow notes whose lines end with CR alone" with scenarios {
  with_notes("# Monday\r1.1 + .2\r", () => {
    expect run_command("vessels finds notes")
      == refused(2, ["notes line 1: a line has to end with LF or CR LF, and not CR alone"])
  })
}

test "a comment can't swallow the note after a word processor's line break" with scenarios {
  with_notes("1.1 + .2  # Monday\u{2028}1.2 + .3\n", () => {
    expect run_command("vessels finds notes")
      == refused(2, ["notes line 1: a line has to end with LF or CR LF, and not U+2028"])
  })
}

test "however a line ends, the note after it isn't lost without a word" with scenarios {
  ending = each(line_breaks())
  with_notes("{each("", "# Monday", "1.1 + .2", "1.1 + .2 # worn")}{ending}1.2 + .3\n", () => {
    result = run_command("expand notes")
    if ending == '\n' {
      expect result.exit_code == 0 and result.stdout.ends_with("line 2: 1.2 + 1.3\n")
    } else {
      expect result.exit_code == 2 and result.stdout == ""
      expect result.stderr.starts_with("potsherd: notes line 1")
    }
  })
}

test "a file that can't be read is refused" with scenarios {
  with_notes([0xff], () => {
    expect run_command("expand x") == refused(2, [`"x": no such file or folder`])
    expect run_command("expand notes") == refused(2, [`"notes": it isn't UTF-8 text`])
  })
}

test "the old reader is given every line as it was written" with scenarios {
  with_notes("# Monday\r\n\n 1.1+.2\t# worn\nretract 1.2 + .1 ", () => {
    expect run_command(each("expand notes", "vessels finds notes", "pots finds notes")).exit_code
      == 0
    expect OldNotes.read.calls.map(call => call.args.lines.join("|"))
      == ["# Monday|| 1.1+.2\t# worn|retract 1.2 + .1 "]
  })
}

test "nothing is listed if the readers disagree" with scenarios {
  OldNotes.read.answer_next(:ok([
    read_note("1.1 ~ .2"),
    none,
    read_note("1.1 + .4"),
    read_note(""),
  ]))
  with_notes("1.1 + .2\n1.1 + .3\n1.1 + .4\n1.1\n", () => {
    expect run_command(each("expand notes", "vessels finds notes", "pots finds notes"))
      == refused(3, [
        "notes line 1: the new reader reads 1.1 + 1.2, but the old one reads 1.1 ~ 1.2",
        "notes line 2: the new reader reads 1.1 + 1.3, but the old one refuses it",
        "notes line 4: the new reader refuses it, but the old one reads nothing",
      ])
  })
}

test "nothing is listed if the old reader fails" with scenarios {
  with_notes("1.1 + .2\n", () => {
    OldNotes.read.answer_next(:ok([]))
    expect run_command("expand notes")
      == refused(3, ["the old reader failed: it gave 0 answers for 1 line"])
    OldNotes.read.answer_next(:failed(glue.LibraryError { message: "MemoryError" }))
    expect run_command("expand notes") == refused(3, ["the old reader failed: MemoryError"])
    OldNotes.read.answer_next(:malformed)
    expect run_command("expand notes") == refused(3, ["the old reader failed: it didn't answer"])
  })
}

test "a wrong command line gives no report" with scenarios {
  with_notes("", () => {
    result = run_command(each("vessels finds", "pots finds", "expand", "mend notes"))
    expect result.exit_code == 2 and result.stdout == "" and result.stderr != ""
  })
}

test "lost output is reported" with scenarios {
  with_notes("1.1 + .2\n", () => {
    process = start_command(each("expand notes", "vessels finds notes", "pots finds notes"))
    process.close_output()
    expect process.wait_for_exit(1m) == 4
  })
}

fn expect_model_report(dig: Dig) {
  (stdout, has_contradictions) = dig.report()
  scenarios.run(
    main,
    autostart: false,
    files: [("finds", dig.finds()), ("notes", dig.notes())],
    () => {
      expect run_command("vessels finds notes")
        == CommandResult { exit_code: if has_contradictions { 1 } else { 0 }, stdout }
    },
  )
}

test "the report matches a plain model's" (dig: Dig) with scenarios { expect_model_report(dig) }

test "so does the report on a busier dig" (seed: Int) with scenarios {
  expect_model_report(Dig.random(seed, 20))
}

test "so does the report on hundreds of fragments" with scenarios {
  expect_model_report(Dig.random(each(1, 2), 400))
}

fn report_on(dig: Dig, notes: Str) -> Text {
  report(Assembly.of(read_finds(dig.finds()), Notebook.read(notes).entries()))
}

test "a retracted join leaves no trace in the report" (dig: Dig, start: u16, step: u16) {
  line = Line { is_retraction: false, start, steps: [(:joins, step)], has_comment: false }
  join = dig.said_in(line, 1)[0]
  others = Dig {
    ..dig,
    lines: dig.lines.filter(other => not dig.said_in(other, 1).any(said => said.is_like(join))),
  }.notes()

  expect report_on(dig, "{join.statement()}\n{others}retract {join.statement()}")
    == report_on(dig, "\n{others}")
}
