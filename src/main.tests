// These tests run the real main, and the real Python, on a simulated machine.
import server/scenarios { CommandResult, run_command, start_command }

pub fn with_files(finds: Str, notes: [u8], scene: fn()) {
  scenarios.run(main, autostart: false, files: [("finds", finds), ("notes", notes)], scene)
}

pub const three_finds = "fragment,layer,clay,rim\n1.1,a,grey,60\n1.2,a,grey,40\n1.3,b,grey,5\n"

pub fn with_notes(notes: [u8], scene: fn()) { with_files(three_finds, notes, scene) }

pub fn refused(exit_code: u8, messages: [Str]) -> CommandResult {
  CommandResult { exit_code, stderr: messages.map(message => "potsherd: {message}\n").join("") }
}

test "expand lists the notes in full" with scenarios {
  with_notes("\u{feff}# Monday\r\n1041.1+.2~'57.3\r\n\r\nretract 1041.2 + .1", () => {
    expect run_command("expand notes") == CommandResult {
      stdout: "line 2: 1041.1 + 1041.2, 1041.2 ~ 1057.3\nline 4: retract 1041.2 + 1041.1\n",
    }
  })
}

test "vessels lists the groups" with scenarios {
  with_notes("1.1 + .2\n", () => {
    result = run_command("vessels finds notes")
    expect result.exit_code == 0 and result.stdout.contains("\n    1.1, 1.2\n")
  })
}

test "a contradiction gives the whole report, and exit code 1" with scenarios {
  with_notes(each("1.1 + .2 + .3", "1.1 + .2 ~ .3", "1.1 + .2 ! .1", "retract 1.1 + .2"), () => {
    result = run_command("vessels finds notes")
    expect result.exit_code == 1 and result.stderr == "" and result.stdout.starts_with("Vessels")
  })
}

test "pots exits with 1 for a doubtful chain or a contradiction, and otherwise 0" with scenarios {
  (notes, exit_code) =
    each(("1.1 ~ .2", u8(0)), ("1.1 ~ .2 ~ .3", 1), ("1.1 + .2 + .3", 1), ("retract 1.1 ~ .2", 1))
  with_notes(notes, () => {
    result = run_command("pots finds notes")
    expect result.exit_code == exit_code and result.stderr == ""
    expect result.stdout.starts_with("Probable pots")
  })
}

test "a wrong command line gives no report" with scenarios {
  with_notes("", () => {
    result = run_command(each("vessels finds", "pots finds", "expand", "mend notes"))
    expect result.exit_code == 2 and result.stdout == "" and result.stderr != ""
  })
}

test "the minimum may come before, between or after the files" with scenarios {
  with_notes("1.1 + .2\n", () => {
    result = run_command("vessels --min-fragments 2 finds notes")
    expect result.exit_code == 0 and result.stdout.contains("\nUnjoined fragments\n  none\n")
    expect run_command("vessels finds --min-fragments 2 notes") == result
    expect run_command("vessels finds notes --min-fragments 2") == result
  })
}

test "the minimum has to be a whole number from 1 to 1000000" with scenarios {
  with_notes("", () => {
    value = each("0", "-1", "1000001", "99999999999999999999", "2.5", "1e3", "1,000", "two", "")
    result = run_command("vessels finds notes --min-fragments{each(" ", "=")}{value}")
    expect result.exit_code == 2 and result.stdout == ""
    expect result.stderr.contains("--min-fragments")
  })
}

test "a second minimum can't hide a wrong one" with scenarios {
  with_notes("", () => {
    result =
      run_command("vessels --min-fragments {each("0", "x", "2")} finds notes --min-fragments 3")
    expect result == refused(2, ["--min-fragments was given twice (see --help)"])
  })
}

test "only vessels takes a minimum" with scenarios {
  with_notes("", () => {
    result = run_command("{each("pots finds notes", "expand notes")} --min-fragments 1")
    expect result.exit_code == 2 and result.stdout == ""
    expect result.stderr.contains("--min-fragments")
  })
}

test "with a minimum, the exit code goes by the contradictions that are printed" with scenarios {
  (notes, exit_code) = each(
    ("1.1 + .2 ~ .3", u8(0)),
    ("1.1 ~ .2 ! .1", 0),
    ("1.1 + .2 + .3", 1),
    ("1.1 + .2 ! .1", 1),
    ("retract 1.1 + .2", 1),
  )

  with_notes(notes, () => {
    expect run_command("vessels finds notes").exit_code == 1
    result = run_command("vessels --min-fragments 4 finds notes")
    expect result.exit_code == exit_code
    expect result.stdout.contains("\nContradictions\n  none\n") == (exit_code == 0)
  })
}

test "lost output is reported" with scenarios {
  with_notes("1.1 + .2\n", () => {
    process = start_command(each("expand notes", "vessels finds notes", "pots finds notes"))
    process.close_output()
    expect process.wait_for_exit(1m) == 4
  })
}

// Each text is given without its last line break.
pub fn expect_report(command: Str, finds: Str, notes: Str, exit_code: u8, report: Str) {
  with_files("{finds}\n", "{notes}\n", () => {
    expect run_command("{command} finds notes") == CommandResult { exit_code, stdout: "{report}\n" }
  })
}

const jar_and_pairs = """
  fragment,layer,clay,rim
  1041.1,101,grey,20
  1041.2,101,grey,
  1057.3,104,grey,12.5
  1057.4,104,grey,
  1102.1,110,red,10
  1102.2,111,red,5
  1102.3,110,red,2.25
  1130.1,101,buff,
  1130.2,104,buff,
  """

const three_bags = """
  fragment,layer,clay,rim
  5.1,1,grey,10
  5.2,1,grey,
  5.3,2,grey,
  6.1,3,red,
  6.2,3,red,15
  6.3,4,red,
  7.1,3,buff,
  """

const jar_notes = "1041.1 + .2 + '57.3 ~ .4\n1102.1 + .2 ~ .3\n1130.1 + .2"

test "a minimum of 3 leaves out the pairs and the stray sherds" with scenarios {
  vessels = """
    Vessels
      vessel 1041.1: rim 32.5%; clay grey; layers 101, 104
        1041.1, 1041.2, 1057.3

    Unjoined fragments
      none

    Resemblances between groups
      vessel 1041.1 may belong with fragment 1057.4, by line 1: 1057.3 ~ 1057.4

    Contradictions
      none

    Layers linked by joins
      layers 101, 104: vessel 1041.1

    Left out
      groups 4; fragments 6; rim 17.25%
    """

  expect_report("vessels --min-fragments 3", jar_and_pairs, jar_notes, 0, vessels)
}

test "a minimum of 2 keeps the pairs" with scenarios {
  vessels = """
    Vessels
      vessel 1041.1: rim 32.5%; clay grey; layers 101, 104
        1041.1, 1041.2, 1057.3
      vessel 1102.1: rim 15%; clay red; layers 110, 111
        1102.1, 1102.2
      vessel 1130.1: rim 0%; clay buff; layers 101, 104
        1130.1, 1130.2

    Unjoined fragments
      none

    Resemblances between groups
      vessel 1041.1 may belong with fragment 1057.4, by line 1: 1057.3 ~ 1057.4
      vessel 1102.1 may belong with fragment 1102.3, by line 2: 1102.2 ~ 1102.3

    Contradictions
      none

    Layers linked by joins
      layers 101, 104: vessel 1041.1, vessel 1130.1
      layers 110, 111: vessel 1102.1

    Left out
      groups 2; fragments 2; rim 2.25%
    """

  expect_report("vessels --min-fragments 2", jar_and_pairs, jar_notes, 0, vessels)
}

test "a minimum keeps the contradictions of what's listed" with scenarios {
  finds = """
    fragment,layer,clay,rim
    20.1,7,grey,30
    20.2,7,grey,
    20.3,8,red,
    21.1,7,grey,80
    30.1,9,buff,
    30.2,9,red,
    """

  notes = "20.1 + .2 + .3\n21.1 ~ 20.1\n30.1 ~ .2"
  vessels = """
    Vessels
      vessel 20.1 (flagged): rim 30%; clays grey, red; layers 7, 8
        20.1, 20.2, 20.3

    Unjoined fragments
      none

    Resemblances between groups
      fragment 21.1 may belong with vessel 20.1, by line 2: 21.1 ~ 20.1 (flagged)

    Contradictions
      vessel 20.1
        mixes clays: 20.1 is grey, 20.2 is grey, 20.3 is red
        was formed by
          line 1: 20.1 + 20.2
          line 1: 20.2 + 20.3
      fragment 21.1 may belong with vessel 20.1, by line 2: 21.1 ~ 20.1
        but together they have more than one full rim, 110%

    Layers linked by joins
      layers 7, 8: vessel 20.1 (flagged)

    Left out
      groups 3; fragments 3; rim 80%
    """

  expect_report("vessels --min-fragments 3", finds, notes, 1, vessels)
}

test "a retracted join doesn't count toward the minimum" with scenarios {
  notes = "5.1 + .2 + .3\n6.1 + .2 + .3 ~ 7.1\nretract 6.2 + .3"
  vessels = """
    Vessels
      vessel 5.1: rim 10%; clay grey; layers 1, 2
        5.1, 5.2, 5.3

    Unjoined fragments
      none

    Resemblances between groups
      none

    Contradictions
      none

    Layers linked by joins
      layers 1, 2: vessel 5.1

    Left out
      groups 3; fragments 4; rim 15%
    """

  expect_report("vessels --min-fragments 3", three_bags, notes, 0, vessels)
}

test "the largest minimum leaves just a stray retraction" with scenarios {
  notes = "5.1 + .2 + .3\nretract 6.1 + .2"
  vessels = """
    Vessels
      none

    Unjoined fragments
      none

    Resemblances between groups
      none

    Contradictions
      line 2 retracts 6.1 + 6.2, which no earlier line says

    Layers linked by joins
      none

    Left out
      groups 5; fragments 7; rim 25%
    """

  expect_report("vessels --min-fragments 1000000", three_bags, notes, 1, vessels)
}

test "a minimum of 1 leaves nothing out" with scenarios {
  finds = """
    fragment,layer,clay,rim
    5.1,1,grey,10
    5.2,1,grey,
    7.1,3,buff,
    """

  notes = "5.1 + .2"
  vessels = """
    Vessels
      vessel 5.1: rim 10%; clay grey; layer 1
        5.1, 5.2

    Unjoined fragments
      fragment 7.1: rim 0%; clay buff; layer 3

    Resemblances between groups
      none

    Contradictions
      none

    Layers linked by joins
      none

    Left out
      none
    """

  expect_report("vessels --min-fragments 1", finds, notes, 0, vessels)
}

test "a mistake about a small group is still refused" with scenarios {
  notes = "{jar_notes}\n1130.2 ~ .9\n"
  with_files(jar_and_pairs, notes, () => {
    expect run_command("vessels --min-fragments 3 finds notes")
      == refused(2, ["notes line 4: 1130.9 isn't in the finds list"])
  })
}

test "a cell may have commas and quotes elsewhere, or be a bare pair of quotes" with scenarios {
  finds = [
    "fragment,description,layer,clay,rim",
    `1041.1,"rim sherd, sooted,",101,grey,60`,
    `1041.2,"wall 2"", like 1041.1, 1041.3, 4.5, 5.5",104,red,5`,
    `1041.3,"",101,"",60`,
  ].join("\n")

  vessels = """
    Vessels
      vessel 1041.1 (flagged): rim 120%; clay grey; layer 101
        1041.1, 1041.3

    Unjoined fragments
      fragment 1041.2: rim 5%; clay red; layer 104

    Resemblances between groups
      none

    Contradictions
      vessel 1041.1
        has more than one full rim, 120%: 1041.1 has 60%, 1041.3 has 60%
        was formed by
          line 1: 1041.1 + 1041.3

    Layers linked by joins
      none
    """

  expect_report("vessels", finds, "1041.1 + .3", 1, vessels)
}

const unknown_names = """
  fragment,layer,clay,rim
  1.1,9,grey,20
  1.2,unknown,Unknown,10
  1.3,UNKNOWN,,
  2.1, unknown ,unknown,5
  3.1,u/s,unknown ware,
  4.1,,,
  """

test "the word unknown mixes no clays and links no layers" with scenarios {
  vessels = """
    Vessels
      vessel 1.1: rim 30%; clay grey; layer 9
        1.1, 1.2, 1.3

    Unjoined fragments
      fragment 2.1: rim 5%; clay unknown; layer unknown
      fragment 3.1: rim 0%; clay unknown ware; layer u/s
      fragment 4.1: rim 0%; clay unknown; layer unknown

    Resemblances between groups
      vessel 1.1 may belong with fragment 2.1, by line 1: 1.3 ~ 2.1

    Contradictions
      none

    Layers linked by joins
      none
    """

  expect_report("vessels", unknown_names, "1.1 + .2 + .3 ~ 2.1", 0, vessels)
}

test "the word unknown is counted as a blank is" with scenarios {
  pots = """
    Probable pots
      pot 1.1: rim 35%; clay grey; layer 9
        vessel 1.1, fragment 2.1

    Doubtful chains
      none

    Contradictions
      none

    Count by layer
      layer 9, clay grey: fragments 1; rim 20%; pots 1
      layer u/s, clay unknown ware: fragments 1; rim 0%; pots 1
      no known layer, clay grey: fragments 3; rim 15%; pots 0
      no known layer, no known clay: fragments 1; rim 0%; pots 1

    Count by clay
      clay grey: fragments 4; rim 35%; pots 1
      clay unknown ware: fragments 1; rim 0%; pots 1
      no known clay: fragments 1; rim 0%; pots 1
      total: fragments 6; rim 35%; pots 3
    """

  expect_report("pots", unknown_names, "1.1 + .2 + .3 ~ 2.1", 0, pots)
}

const odd_names = [
  `fragment,layer,clay,rim`,
  `1.1,3,"grey, sandy",10`,
  `1.2,"1, 2",red,`,
  `2.1,pit; top,buff,5`,
  `2.2,"pit ""A""",buff,`,
  `3.1,"""B""","red, 2"" band",`,
].join("\n")

test "vessels quotes a name that could pass for several" with scenarios {
  vessels = """
    Vessels
      vessel 1.1 (flagged): rim 10%; clays "grey, sandy", red; layers 3, "1, 2"
        1.1, 1.2
      vessel 2.1: rim 5%; clay buff; layers pit "A", "pit; top"
        2.1, 2.2

    Unjoined fragments
      fragment 3.1: rim 0%; clay "red, 2"" band"; layer \"\"\"B\"\"\"

    Resemblances between groups
      none

    Contradictions
      vessel 1.1
        mixes clays: 1.1 is "grey, sandy", 1.2 is red
        was formed by
          line 1: 1.1 + 1.2

    Layers linked by joins
      layers 3, "1, 2": vessel 1.1 (flagged)
      layers pit "A", "pit; top": vessel 2.1
    """

  expect_report("vessels", odd_names, "1.1 + .2\n2.1 + .2", 1, vessels)
}

test "pots quotes a name that could pass for several, and keeps its order" with scenarios {
  pots = """
    Probable pots
      none

    Doubtful chains
      none

    Contradictions
      none

    Count by layer
      layer 3, clay "grey, sandy": fragments 1; rim 10%; pots 1
      layer \"\"\"B\"\"\", clay "red, 2"" band": fragments 1; rim 0%; pots 1
      layer "1, 2", clay red: fragments 1; rim 0%; pots 1
      layer pit "A", clay buff: fragments 1; rim 0%; pots 1
      layer "pit; top", clay buff: fragments 1; rim 5%; pots 0

    Count by clay
      clay buff: fragments 2; rim 5%; pots 1
      clay "grey, sandy": fragments 1; rim 10%; pots 1
      clay red: fragments 1; rim 0%; pots 1
      clay "red, 2"" band": fragments 1; rim 0%; pots 1
      total: fragments 5; rim 15%; pots 4
    """

  expect_report("pots", odd_names, "2.1 + .2", 0, pots)
}
