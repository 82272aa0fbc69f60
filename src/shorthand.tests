import ./old_notes { OldNotes }
import ./samples { SampleNote }

fn expanded(line: Str) -> Text { "{read_note(line)}" }

test "each sign speaks of its two neighbours" {
  expect expanded("1.1 + 2.2 ~ 3.3 ! 4.4") == "1.1 + 2.2, 2.2 ~ 3.3, 3.3 ! 4.4"
  expect expanded("\tretract 1.1+2.2  # 3.3 + 4.4") == "retract 1.1 + 2.2"
  expect expanded(each("", " \t", "# 1.1 + .2")) == "nothing"
}

test "a bag is abbreviated from the one just before it" {
  expect expanded("1041.1 + .2") == "1041.1 + 1041.2"
  expect expanded("1041.1 + '157.2 + '8.3 + .4")
    == "1041.1 + 1157.2, 1157.2 + 1158.3, 1158.3 + 1158.4"
  expect expanded("1099.1 + '01.1") == "1099.1 + 1001.1"
  expect expanded("1041.1 + 57.1") == "1041.1 + 57.1"
  expect expanded("0100.01 + '99.10") == "100.1 + 199.10"
}

test "the largest numbers fit" {
  nines = "9".repeat(18)
  expect expanded("{nines}.{nines} + '{"0".repeat(17)}.0")
    == "{nines}.{nines} + 9{"0".repeat(17)}.0"
  expect read_note("1.1 + {nines}9.1") fails Unreadable { column: 7, mistake: :too_many_digits }
}

test "a mistake is reported with its column" {
  expect read_note("1041.1") fails Unreadable { column: 7, mistake: :no_sign }
  expect read_note("1041.1 + .2 .3") fails Unreadable { column: 13, mistake: :no_sign }
  expect read_note("1041.1 +") fails Unreadable { column: 9, mistake: :no_fragment }
  expect read_note("1041 + .2") fails Unreadable { column: 5, mistake: :no_fragment }
  expect read_note("retract .1 + .2") fails Unreadable { column: 9, mistake: :no_earlier_bag }
  expect read_note("99.1 + '57.1") fails Unreadable { column: 8, mistake: :long_ending }
}

test "it reads what the Python writes" (sample: SampleNote) {
  expect read_note(OldNotes.write(sample.note())) == sample.note()
}

fn expect_readers_agree(lines: [Text]) {
  :ok(old_notes) = OldNotes.read(lines.map(line => line[..])) else panic("Python didn't answer")
  for at, line in lines {
    new_note: Note? = some(read_note(line)) catch _ { none }
    expect (line, new_note) == (line, old_notes[at])
  }
}

// Python's own idea of a digit or a space is wider than the shorthand's, hence the last four.
const tokens: List<Text> = [
  "1041.1",
  ".2",
  "'",
  "0",
  "57",
  "999999999999999999",
  ".",
  "+",
  "~",
  "!",
  " ",
  "\t",
  "#",
  "retract",
  "\r",
  "\u{a0}",
  "\u{663}",
  "_",
]

test "the readers agree on every short run of tokens, wherever it stands in a note" {
  (before, after) = each(("", ""), ("", "1.1+.2"), ("1041.1+", ""), ("1041.1 ~ ", ".1"))
  var lines = List<Text>()
  for a in tokens + [""] {
    for b in tokens + [""] {
      for c in tokens { lines.push("{before}{a}{b}{c}{after}") }
    }
  }

  expect_readers_agree(lines)
}

test "the readers agree on a damaged note" (
  sample: SampleNote,
  position: u16,
  removed: Bool,
  token: u8,
) {
  line = OldNotes.write(sample.note())
  at = Int(position) % line.size
  rest = line[if removed { at + 1 } else { at }..]
  expect_readers_agree(["{line[..at]}{tokens[Int(token) % tokens.size]}{rest}", line[..at]])
}
