// Input that has a mistake gives a message and exit code 2, and no report.
import server/scenarios { run_command }
import /src/characters { line_breaks }
import /src/main { refused, three_finds, with_files, with_notes }

fn expect_refusal(finds: Str, notes: Str, message: Str) {
  with_files(finds, notes, () => {
    expect run_command("{each("vessels", "pots")} finds notes") == refused(2, [message])
  })
}

test "a file that can't be read is refused" with scenarios {
  with_notes([0xff], () => {
    expect run_command("expand x") == refused(2, [`"x": no such file or folder`])
    expect run_command("expand notes") == refused(2, [`"notes": it isn't UTF-8 text`])
  })
}

test "pots refuses its input as vessels does" with scenarios {
  with_notes(each("1.1 ~ .7", "1.1 ~ .1", "1.1 ~", "# Monday\r1.1 ~ .2"), () => {
    files = each("finds notes", "notes finds", "notes notes", "x notes", "finds x", "x y")
    result = run_command("pots {files}")
    expect result.exit_code == 2 and result == run_command("vessels {files}")
  })
}

test "every unreadable line is reported" with scenarios {
  with_notes("1.1\n1.1 + .2\n.3 + .4\n", () => {
    expect run_command("expand notes") == refused(2, [
      "notes line 1, column 4: expected +, ~ or !",
      "notes line 3, column 1: the first fragment needs its whole bag number",
    ])
  })
}

test "an abbreviation needs a longer bag number before it, on its own line" with scenarios {
  with_notes("1041.1 + .2\n.3 + .4\n99.1 + '57.1\n", () => {
    expect run_command("expand notes") == refused(2, [
      "notes line 2, column 1: the first fragment needs its whole bag number",
      "notes line 3, column 8: an abbreviation has to be shorter than the bag number before it",
    ])
  })
}

test "a comment can't swallow notes whose lines end with CR alone" with scenarios {
  with_notes("# Monday\r1.1 + .2\r", () => {
    expect run_command("vessels finds notes")
      == refused(2, ["notes line 1: a line has to end with LF or CR LF, and not CR alone"])
  })
}

test "CR alone can't hide the join that makes more than one rim" with scenarios {
  expect_refusal(
    "fragment,layer,clay,rim\n1.1,9,grey,60\n1.2,9,grey,60\n",
    "# Monday\r1.1 + .2\r",
    "notes line 1: a line has to end with LF or CR LF, and not CR alone",
  )
}

test "a comment can't swallow the note after a word processor's line break" with scenarios {
  with_notes("1.1 + .2  # Monday\u{2028}1.2 + .3\n", () => {
    expect run_command("vessels finds notes")
      == refused(2, ["notes line 1: a line has to end with LF or CR LF, and not U+2028"])
  })
}

test "however a line ends, the note after it isn't lost without a word" with scenarios {
  ending = each(line_breaks())
  with_notes("{each("", "# Monday", "1.1 + .2", "1.1 + .2 # worn")}{ending}1.2 + .3\n", () => {
    result = run_command("expand notes")
    if ending == '\n' {
      expect result.exit_code == 0 and result.stdout.ends_with("line 2: 1.2 + 1.3\n")
    } else {
      expect result.exit_code == 2 and result.stdout == ""
      expect result.stderr.starts_with("potsherd: notes line 1")
    }
  })
}

test "a note about an unlisted fragment is refused" with scenarios {
  with_notes("1.1 + .7\n", () => {
    expect run_command("vessels finds notes")
      == refused(2, ["notes line 1: 1.7 isn't in the finds list"])
  })
}

test "pots refuses a resemblance to an unlisted fragment" with scenarios {
  with_notes("1.1 ~ .7\n", () => {
    expect run_command("pots finds notes")
      == refused(2, ["notes line 1: 1.7 isn't in the finds list"])
  })
}

test "a finds list with a mistake is refused" with scenarios {
  expect_refusal("{three_finds}1.2,c,red,5\n", "", "finds line 5: 1.2 is already on line 3")
}

test "a column that's there twice is refused, whatever its case" with scenarios {
  finds = "fragment,layer,clay,rim,Rim\n1.1,9,grey,5,90\n"
  expect_refusal(finds, "", "the finds list has more than one column named rim")
}

const line_break = "a cell has a line break, to be taken out, or else a stray quote or ditto mark"

test "a description that lacks its closing quote can't hide a fragment" with scenarios {
  finds = """
    fragment,description,layer,clay,rim
    1041.1,"rim sherd
    sooted,101,grey,60
    1041.2,wall 2",104,red,5
    1041.3,rim sherd,101,,60
    """

  expect_refusal("{finds}\n", "1041.1 + .3\n", "finds line 2: {line_break}")
}

test "a description of two lines is refused, as a spreadsheet saves it" with scenarios {
  finds = "fragment,layer,clay,rim,description\r\n1041.1,101,grey,12.5,\"rim sherd\nsooted\"\r\n"
  expect_refusal(finds, "", "finds line 2: {line_break}")
}

test "the mistakes below a description of two lines are named by their own lines" with scenarios {
  finds = """
    fragment,layer,clay,rim,description
    41.1,9,grey,5,
    41.2,9,grey,5,"rim sherd
    sooted"

    41.3,9,grey,33.333,
    041.01,9,grey,5,
    """

  with_files("{finds}\n", "", () => {
    expect run_command("vessels finds notes") == refused(2, [
      "finds line 3: {line_break}",
      "finds line 6: rim has to be a percentage from 0 to 100, with at most two decimals",
      "finds line 7: 41.1 is already on line 2",
    ])
  })
}

test "two dittos and a trailing comma can't shift a row" with scenarios {
  finds = """
    fragment,trench,area,layer,clay,rim
    1041.1,A,north,101,,60
    1041.2,",",101,grey,60,
    """

  expect_refusal(
    "{finds}\n",
    "1041.1 + .2\n",
    "finds line 3: a cell begins with a comma, which is taken for a ditto mark, so write it in full",
  )
}
