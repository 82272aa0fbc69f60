import csv
import unicode
import ./characters { chars_with, line_breaks }
import ./find { Percent }

const header = "fragment,layer,clay,rim\n"
const line_break = "a cell has a line break, to be taken out, or else a stray quote or ditto mark"

const leading_comma =
  "a cell begins with a comma, which is taken for a ditto mark, so write it in full"

fn mistakes_in(text: Str) -> List<Text> {
  _ = read_finds(text) catch refusal { return refusal.messages }
  []
}

test "finds are sorted by number, and blank cells are allowed" {
  expect read_finds("{header}10.1,pit 4,grey,12.5\n,,,\n9.10, , ,\n 9.02 ,5\u{a0},red,100\n") == [
    Find { fragment: Fragment { bag: 9, piece: 2 }, layer: "5", clay: "red", rim: 100 },
    Find { fragment: Fragment { bag: 9, piece: 10 }, layer: none, clay: none, rim: 0 },
    Find { fragment: Fragment { bag: 10, piece: 1 }, layer: "pit 4", clay: "grey", rim: 12.5 },
  ]
}

test "columns are found by name, and others are ignored" {
  expect read_finds("\u{feff}Rim,weight, Clay,LAYER,fragment\r\n5,80,\"red, coarse\",2,1.1\r\n")
    == [Find { fragment: Fragment { bag: 1, piece: 1 }, layer: "2", clay: "red, coarse", rim: 5 }]
  expect mistakes_in("fragment,rim\n")
    == ["the finds list has no column named layer", "the finds list has no column named clay"]
  expect mistakes_in("fragment,layer,clay,rim,Rim\n1.1,a,b,5,90\n")
    == ["the finds list has more than one column named rim"]
  expect not mistakes_in("").is_empty()
}

test "other columns may share a name" {
  expect read_finds("note,fragment,layer,clay,rim,Note\nx,1.1,a,b,5,y\n")
    == read_finds("{header}1.1,a,b,5\n")
}

test "a blank row is ignored, however many cells it has and wherever it is" {
  blank = each("", " ", ",", ", ,\t,", ",,,,,,", `""`)
  expect read_finds("{blank}\n{header}{blank}\n1.1,a,b,5\n{blank}\n1.2,a,b,5\n{blank}")
    == read_finds("{header}1.1,a,b,5\n1.2,a,b,5\n")
}

test "a row with anything in it has to name its fragment" {
  expect mistakes_in("layer,clay,rim,note,fragment\n{each("a,,,,", ",b,,,", ",,5,,", ",,,x,")}")
    == ["finds line 2: expected a fragment, such as 1041.3"]
}

test "ditto marks can't hide a row" {
  lines = each(
    ["fragment,layer,clay,rim", `1.1,",b,5`, `1.2,",b,5`],
    ["fragment,layer,clay,rim,note", `1.1,a,b,5,"`, "1.2,a,b,5,worn", `1.3,a,b,5,"`],
    ["trench,fragment,layer,clay,rim", `",1.1,a,b,5`, `",1.2,a,b,5`],
  )

  expect mistakes_in(lines.join(each("\n", "\r\n"))) == ["finds line 2: {line_break}"]
}

test "whichever cells of a row are bare dittos, and however long it is, it's refused" {
  (shift, ditto, line) = (each(0..7), each(`"`, `" `), each(1, 2))
  for chosen in 1..(1 << 7) {
    for extra in 0..7 {
      // Numbers pass for a name or a rim, so nothing else gives a shifted row away.
      var rows: List<List<Text>> = [
        ["fragment", "trench", "area", "layer", "clay", "rim", "note"],
        ["1.1", "2", "3", "4", "5", "6", "7"],
      ]

      for at in 0..7 {
        if (chosen >> at) % 2 == 1 { rows[line - 1][at] = ditto }
      }

      rows = rows.map(row => row[shift..] + row[..shift])
      rows[line - 1].grow_by(extra, "")
      text = written(rows)
      messages = mistakes_in(text)
      expect (text, messages.size) == (text, 1)
      expect messages[0].starts_with("finds line {line}: ")

      // A space after a closing quote isn't CSV, and has a message of its own.
      if ditto == `"` { expect messages[0].contains("ditto mark") }
    }
  }
}

test "a cell that begins with a comma is refused in any column, whatever spaces come first" {
  space = each("", " ", "  ", "\t", "\u{a0}", "\u{200b}")
  for at in 0..25 {
    var rows = sheet(0) + [["", "", "", "", ""]]
    rows[at / 5][at % 5] = "\"{space},{rows[at / 5][at % 5]}\""
    expect mistakes_in(written(rows)) == ["finds line {at / 5 + 1}: {leading_comma}"]
  }
}

test "a ditto mark that a spreadsheet saved isn't taken for a clay" {
  expect mistakes_in("{header}1.1,a,grey,\n" + `1.2,a,"""",`)
    == ["finds line 3: the clay is a ditto mark, so write it in full"]
}

// Returns a list of one find, as a spreadsheet would save it.
fn saved(layer: Str, clay: Str) -> Text {
  var out = csv.Writer.for_programs(',')
  out.write_row(["fragment", "layer", "clay", "rim"])
  out.write_row(["1.1", layer, clay, ""])
  out.take_text()
}

test "no way of writing a ditto mark names a layer or a clay" {
  for mark in chars_with("Quotation_Mark") + ['\u{3003}', '′', '\u{2033}', ','] {
    for ditto in ["{mark}", "{mark}{mark}", " {mark} {mark}", "-{mark}-", "— {mark} —"] {
      whys = ["layer", "clay"].map(column => {
        if ditto.trim().starts_with(",") { return copy leading_comma }
        "the {column} is a ditto mark, so write it in full"
      })

      expect (ditto, mistakes_in(saved(ditto, "grey")), mistakes_in(saved("9", ditto)))
        == (ditto, ["finds line 2: {whys[0]}"], ["finds line 2: {whys[1]}"])
    }
  }
}

test "what can't be seen at the ends of a cell changes nothing" {
  breaks = line_breaks()
  for c in chars_with("White_Space") + chars_with("Default_Ignorable_Code_Point") {
    if breaks.has(c) { continue }
    rows = sheet(0, note: "") + [["1.4", "", "", "", ""]]
    padded = rows.map(row => row.map(cell => "\"{c}{cell}{c}\""))
    expect (c, mistakes_in(written(padded))) == (c, [])
    expect (c, read_finds(written(padded))) == (c, read_finds(written(rows)))
  }
}

test "it makes no difference how an accent is encoded" (name: Text) {
  (one, other) = (unicode.nfc("\u{e8}{name}"), unicode.nfd("\u{e8}{name}"))
  expect mistakes_in(saved(one, one)) == mistakes_in(saved(other, other))
  finds = read_finds(saved(one, one)) catch _ { return }
  expect read_finds(saved(other, other)) == finds
}

test "a name may have quotes in it, or be a sign" {
  name = each(`"A"`, `3"`, "«灰»", "4′", "+", "-")
  expect read_finds(saved(name, name)).map(find => (find.layer, find.clay)) == [(name, name)]
}

test "the word unknown is a blank, with any spaces around it" {
  word = each(" unknown ", "\u{a0}Unknown\u{200b}")
  expect read_finds(saved(word, word)) == read_finds(saved("", ""))
}

test "anything more or less than the word unknown is a name" {
  name = each("unknown ware", "unknown?", "clay unknown", "unknow", "un known", "u/s", "?")
  expect read_finds(saved(name, name)).map(find => (find.layer, find.clay)) == [(name, name)]
}

test "the word unknown isn't a share of rim, and doesn't leave a row blank" {
  expect mistakes_in("{header}1.1,a,b,unknown\n,unknown,unknown,\n") == [
    "finds line 2: rim has to be a percentage from 0 to 100, with at most two decimals",
    "finds line 3: expected a fragment, such as 1041.3",
  ]
}

test "a stray quote can't hide the rows up to an inch mark" {
  rows = `1.1,a,b,60,"worn, burnt` + "\n1.2,a,b,60,\n" + `1.3,a,b,5,wall 2"`
  expect mistakes_in("fragment,layer,clay,rim,note\n{rows}") == ["finds line 2: {line_break}"]
  expect mistakes_in("fragment,layer,clay,rim,\"note\n1.3,a,b,5,wall 2\"\n1.4,a,b,5,")
    == ["finds line 1: {line_break}"]
}

test "a stray quote can't hide a row that has a description of several lines" {
  rows = "1.3,\"a,b,,5\n1.4,a\",b,\"worn\nburnt\",5"
  expect mistakes_in("fragment,layer,clay,note,rim\n{rows}") == ["finds line 2: {line_break}"]
}

// A header and three rows. `shift` moves that many columns from the right to the left.
fn sheet(shift: Size, note: Str = "worn") -> List<List<Text>> {
  var rows: List<List<Text>> = [["fragment", "layer", "clay", "rim", "note"]]
  for piece in 1..=3 { rows.push(["1.{piece}", "a", "b", "5", note]) }
  rows.map(row => row[5 - shift..] + row[..5 - shift])
}

fn written(rows: [List<Text>], ending: Str = "\n") -> Text {
  rows.map(row => row.join(",")).join(ending)
}

fn expect_refused_or_whole(text: Str) {
  finds = read_finds(text) catch refusal {
    expect (text, refusal.messages.is_empty()) == (text, false)
    return
  }

  expect (text, finds.map(find => "{find.fragment}").join(" ")) == (text, "1.1 1.2 1.3")
}

test "wherever two stray quotes fall, no fragment is lost without a word" {
  (shift, ending) = (each(0..5), each("\n", "\r\n"))
  (opening, closing) = (each(`"`, `" `, `"thin, `), each(`"`, ` 2"`, `, 2"`))
  described = each(0..=3)  // This row has a description of two lines, unless it's the header.
  for first in 0..20 {
    for last in first..20 {
      var rows = sheet(shift)
      if described > 0 { rows[described][(4 + shift) % 5] = "\"worn\nburnt\"" }
      rows[first / 5][first % 5].insert(0, opening)
      rows[last / 5][last % 5].add(closing)
      expect_refused_or_whole(written(rows, ending))
    }
  }
}

test "however the rows end, no fragment is lost without a word" {
  expect_refused_or_whole(written(sheet(each(0..5)), "{each(line_breaks())}"))
}

test "a line break of any kind, in any cell, is refused on the line where its row starts" {
  (c, ending) = (each(line_breaks()), each("\n", "\r\n"))
  var cells: List<Text> = ["\"{c}\"", "\"{c}a\"", "\"a{c}\"", "\"a{c}{c}1.9,a,b,5,{c}\""]
  if c != '\n' { cells.append(["{c} ", "a{c}b"]) }
  for cell in cells {
    for at in 0..25 {
      var rows = sheet(0) + [["", "", "", "", ""]]
      rows[at / 5][at % 5] = cell
      text = written(rows, ending)
      messages = mistakes_in(text)
      expect (text, messages.size) == (text, 1)
      expect messages[0].starts_with("finds line {at / 5 + 1}: {line_break}")
    }
  }
}

test "a description may name other fragments, in any column" {
  note = each("joins 1.2, 1.3, 1.4, 1.5", "wall in mm: 4.5, 5.5", "1.2, 1.3, 1.4, 1.5, 1.6")
  expect read_finds(written(sheet(each(0..5), "\"{note}\""))) == read_finds(written(sheet(0)))
}

test "a description may have any number of commas" {
  note = each("worn, burnt, pitted, thin, flaking,", "-,,,,")
  expect read_finds("fragment,layer,clay,rim,note\n1.1,a,b,5,\"{note}\"").size == 1
}

test "each description of several lines is refused once, whatever it says" {
  note = each(
    "joins 1.2, 1.3,\n1.4, 1.5",
    "wall in mm:\n4.5, 5.5\nworn",
    "worn,\nburnt, pitted, thin, flaking,\n",
    "\nworn\n",
    "2\"\" thick\n3\"\" wide",
  )

  expect mistakes_in(written(sheet(each(0..5), "\"{note}\"")))
    == [0, 1, 2].map(row => "finds line {2 + row * (note.count("\n") + 1)}: {line_break}")
}

test "a quote that's never closed is refused on the line where it opens" {
  expect mistakes_in("{header}1.1,\"a,b,5{each("", "\n", "\n1.2,a,b,5\n")}")
    == ["finds line 2: {line_break}"]
}

test "a line break that may not show is named" {
  expect mistakes_in(written(sheet(0), "\r"))
    == ["finds line 1: {line_break} (a line has to end with LF or CR LF, and not CR alone)"]
}

test "a share of rim is never rounded or clamped" {
  expect mistakes_in("{header}1.1,a,b,{each("100.01", "-1", "33.333", "half", "50%")}")
    == ["finds line 2: rim has to be a percentage from 0 to 100, with at most two decimals"]
}

test "every bad row is reported" {
  expect mistakes_in("{header}1.1,a,b,0\n.2,a,b,0\n1.2 x,a,b,0\n01.1,a,b,0\n1.3,a\n") == [
    "finds line 3: expected a fragment, such as 1041.3",
    "finds line 4: expected a fragment, such as 1041.3",
    "finds line 5: 1.1 is already on line 2",
    "finds line 6: {csv.ErrorKind.wrong_cell_count.message()}",
  ]
}

test "mistakes have their own lines, after a row of the wrong size and up to a stray quote" {
  expect mistakes_in(
    "\n{header}1.1,a,b,0,0\n1.2,\"a\nb\",c,0\n,\n1.2,a,b,0\n1.2,a,b,0\n1.3,3\",b,0\n"
  )
    == [
      "finds line 3: {csv.ErrorKind.wrong_cell_count.message()}",
      "finds line 4: {line_break}",
      "finds line 8: 1.2 is already on line 7",
      "finds line 9: {csv.ErrorKind.bare_quote.message()}",
    ]
}

type Column = fragment | layer | clay | rim | weight
type Name = Int where 0 <= it <= 2
type Hundredths = Int where 0 <= it <= 100_00
data Row { bag: u8, layer: Name?, clay: Name?, rim: Hundredths?, is_blank: Bool }

// Each has to be quoted or trimmed, or looks like a comment.
const cell_texts: List<Text> = [`"pit 4, ""top"""`, " Grey ", "#3"]
const cell_names: List<Text> = [`pit 4, "top"`, "Grey", "#3"]

fn Row.cell(self, piece: Int, column: Column) -> Text {
  if @is_blank { return "" }
  match column {
    :fragment => "{@bag}.{piece}"
    :layer => @layer.map(name => cell_texts[name]) else ""
    :clay => @clay.map(name => cell_texts[name]) else ""
    :rim => @rim.map(rim => "{rim / 100}.{(rim % 100).zero_pad(2)}") else ""
    :weight => ""
  }
}

test "every row becomes its find, in any order of columns" (rows: List<Row>, ranks: [u8; 5]) {
  order = Column.all.sorted_by(column => ranks[Int(column)])
  var text = order.map(column => column.name).join(","), expected = List<Find>()
  for piece, row in rows {
    text.add("\n{order.map(column => row.cell(piece, column)).join(",")}")
    if row.is_blank { continue }
    expected.push(Find {
      fragment: Fragment { bag: row.bag, piece },
      layer: row.layer.map(name => cell_names[name]),
      clay: row.clay.map(name => cell_names[name]),
      rim: Percent.units(row.rim else 0),
    })
  }

  expect read_finds(text) == expected.sorted_by(find => find.fragment.bag)
}

type Piece = Int where 0 <= it <= 5

test "a list is refused just when it has bad rows, and names them" (rows: List<(Piece, Bool)>) {
  var text = "{header}", good = List<Piece>(), bad_lines = List<Text>()
  for at, (piece, has_bad_rim) in rows {
    text.add("1.{piece},a,b,{if has_bad_rim { 101 } else { 100 }}\n")
    if has_bad_rim or good.has(piece) {
      bad_lines.push("finds line {at + 2}")
    } else {
      good.push(piece)
    }
  }

  if bad_lines.is_empty() {
    expect read_finds(text).size == rows.size
  } else {
    expect mistakes_in(text).map(message => copy message.cut(':').0) == bad_lines
  }
}

table Scrap | text: Str {
  quote     | `"`
  comma     | ","
  word      | "a"
  line_feed | "\n"
  cr        | "\r"
  form_feed | "\u{c}"
  mark      | "\u{feff}"
}

test "however it's damaged, a list is refused just when a mistake can be named" (
  shift: u8,
  slips: List<(u8, Scrap)>,
) {
  var pieces = written(sheet(shift % 5)).char_list().map(c => "{c}")
  for (at, scrap) in slips.first_items(4) { pieces[at % pieces.size].insert(0, scrap.text) }
  text = pieces.join("")
  finds = some(read_finds(text)) catch _ { none }
  expect (text, mistakes_in(text).is_empty()) == (text, finds is not none)
}
