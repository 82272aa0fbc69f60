// Tests of the command line and the exit codes. They run the real main, and the real Python, on a
// simulated machine. So do the tests in end_to_end/, which share these helpers.
import server/scenarios { CommandResult, run_command, start_command }

pub fn with_files(finds: Str, notes: [u8], scene: fn()) {
  scenarios.run(main, autostart: false, files: [("finds", finds), ("notes", notes)], scene)
}

pub const three_finds = "fragment,layer,clay,rim\n1.1,a,grey,60\n1.2,a,grey,40\n1.3,b,grey,5\n"

pub fn with_notes(notes: [u8], scene: fn()) { with_files(three_finds, notes, scene) }

pub fn refused(exit_code: u8, messages: [Str]) -> CommandResult {
  CommandResult { exit_code, stderr: messages.map(message => "potsherd: {message}\n").join("") }
}

// Each text is given without its last line break.
pub fn expect_report(command: Str, finds: Str, notes: Str, exit_code: u8, report: Str) {
  with_files("{finds}\n", "{notes}\n", () => {
    expect run_command("{command} finds notes") == CommandResult { exit_code, stdout: "{report}\n" }
  })
}

test "expand lists the notes in full" with scenarios {
  with_notes("\u{feff}# Monday\r\n1041.1+.2~'57.3\r\n\r\nretract 1041.2 + .1", () => {
    expect run_command("expand notes") == CommandResult {
      stdout: "line 2: 1041.1 + 1041.2, 1041.2 ~ 1057.3\nline 4: retract 1041.2 + 1041.1\n",
    }
  })
}

test "expand gives each bag in full, with no carry and no leading zeros" with scenarios {
  notes = [
    "# Monday",
    "1041.1+.2 ~ '57.3 ! 9.1  # worn",
    "",
    "1099.1 + '01.1 + '101.10",
    "041.01 + .10",
    "retract 1041.2 + .1",
  ].join("\r\n")

  expanded = """
    line 2: 1041.1 + 1041.2, 1041.2 ~ 1057.3, 1057.3 ! 9.1
    line 4: 1099.1 + 1001.1, 1001.1 + 1101.10
    line 5: 41.1 + 41.10
    line 6: retract 1041.2 + 1041.1
    """

  with_notes("{notes}\r\n", () => {
    expect run_command("expand notes") == CommandResult { stdout: "{expanded}\n" }
  })
}

test "vessels lists the groups" with scenarios {
  with_notes("1.1 + .2\n", () => {
    result = run_command("vessels finds notes")
    expect result.exit_code == 0 and result.stdout.contains("\n    1.1, 1.2\n")
  })
}

test "a wrong command line gives no report" with scenarios {
  with_notes("", () => {
    result = run_command(each("vessels finds", "pots finds", "expand", "mend notes"))
    expect result.exit_code == 2 and result.stdout == "" and result.stderr != ""
  })
}

test "the minimum may come before, between or after the files" with scenarios {
  with_notes("1.1 + .2\n", () => {
    result = run_command("vessels --min-fragments 2 finds notes")
    expect result.exit_code == 0 and result.stdout.contains("\nUnjoined fragments\n  none\n")
    expect run_command("vessels finds --min-fragments 2 notes") == result
    expect run_command("vessels finds notes --min-fragments 2") == result
  })
}

test "the minimum has to be a whole number from 1 to 1000000" with scenarios {
  with_notes("", () => {
    value = each("0", "-1", "1000001", "99999999999999999999", "2.5", "1e3", "1,000", "two", "")
    result = run_command("vessels finds notes --min-fragments{each(" ", "=")}{value}")
    expect result.exit_code == 2 and result.stdout == ""
    expect result.stderr.contains("--min-fragments")
  })
}

test "a second minimum can't hide a wrong one" with scenarios {
  with_notes("", () => {
    result =
      run_command("vessels --min-fragments {each("0", "x", "2")} finds notes --min-fragments 3")
    expect result == refused(2, ["--min-fragments was given twice (see --help)"])
  })
}

test "only vessels takes a minimum" with scenarios {
  with_notes("", () => {
    result = run_command("{each("pots finds notes", "expand notes")} --min-fragments 1")
    expect result.exit_code == 2 and result.stdout == ""
    expect result.stderr.contains("--min-fragments")
  })
}

test "a contradiction gives the whole report, and exit code 1" with scenarios {
  with_notes(each("1.1 + .2 + .3", "1.1 + .2 ~ .3", "1.1 + .2 ! .1", "retract 1.1 + .2"), () => {
    result = run_command("vessels finds notes")
    expect result.exit_code == 1 and result.stderr == "" and result.stdout.starts_with("Vessels")
  })
}

test "pots exits with 1 for a doubtful chain or a contradiction, and otherwise 0" with scenarios {
  (notes, exit_code) =
    each(("1.1 ~ .2", u8(0)), ("1.1 ~ .2 ~ .3", 1), ("1.1 + .2 + .3", 1), ("retract 1.1 ~ .2", 1))
  with_notes(notes, () => {
    result = run_command("pots finds notes")
    expect result.exit_code == exit_code and result.stderr == ""
    expect result.stdout.starts_with("Probable pots")
  })
}

test "with a minimum, the exit code goes by the contradictions that are printed" with scenarios {
  (notes, exit_code) = each(
    ("1.1 + .2 ~ .3", u8(0)),
    ("1.1 ~ .2 ! .1", 0),
    ("1.1 + .2 + .3", 1),
    ("1.1 + .2 ! .1", 1),
    ("retract 1.1 + .2", 1),
  )

  with_notes(notes, () => {
    expect run_command("vessels finds notes").exit_code == 1
    result = run_command("vessels --min-fragments 4 finds notes")
    expect result.exit_code == exit_code
    expect result.stdout.contains("\nContradictions\n  none\n") == (exit_code == 0)
  })
}

test "lost output is reported" with scenarios {
  with_notes("1.1 + .2\n", () => {
    process = start_command(each("expand notes", "vessels finds notes", "pots finds notes"))
    process.close_output()
    expect process.wait_for_exit(1m) == 4
  })
}
