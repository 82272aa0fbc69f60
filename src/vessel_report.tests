import csv
import ./fixtures { assembly_of, lines_under }

fn vessels(finds: [Str], notes: [Str], minimum: Minimum? = none) -> Text {
  vessel_report(assembly_of(finds, notes), minimum).text
}

test "a vessel has its fragments' rim, clay and layers" {
  finds = ["10.1,10,grey,12.5", "9.2,topsoil,,", "9.1,9,grey,20", "9.3,9,,", "7.1,,,"]
  notes = ["10.1 + 9.2 + .1", "9.3 + .1"]
  expect lines_under("Vessels", vessels(finds, notes))
    == ["vessel 9.1: rim 32.5%; clay grey; layers 9, 10, topsoil", "  9.1, 9.2, 9.3, 10.1"]
  expect lines_under("Unjoined", vessels(finds, notes))
    == ["fragment 7.1: rim 0%; clay unknown; layer unknown"]
}

test "names that are spelled alike are one clay and one layer" {
  finds = ["1.1,9,gr\u{e8}s,", "1.2,9\u{200b},gre\u{300}s,", "1.3,\u{200b},\u{200b},"]
  expect lines_under("Vessels", vessels(finds, ["1.1 + .2 + .3"]))[0]
    == "vessel 1.1: rim 0%; clay gr\u{e8}s; layer 9"
}

test "a dig may have no finds" {
  expect lines_under(each("Vessels", "Unjoined"), vessels([], [])) == ["none"]
  expect lines_under("Left out", vessels([], [], 2)) == ["none"]
}

test "a mistyped join can be retracted" {
  expect lines_under("Vessels", vessels(["1.1,,,"], ["1.1 + .1 + .9", "retract 1.9 + .1 + .1"]))
    == ["none"]
}

test "a name can't forge a line of the report" {
  expect lines_under("Unjoined", vessels(["1.1,a\x1bEb,\x1b[2J,100"], []))
    == ["fragment 1.1: rim 100%; clay \u{fffd}[2J; layer a\u{fffd}Eb"]
}

// Reads a printed list back as CSV, to which a semicolon divides names as a comma does.
fn names_in(list: Str) -> List<Text> {
  leniency = csv.Leniency { quotes: :allow_bare, trim_around_quotes: true }
  csv.rows(csv.repair(list.replace(";", ","), ',', leniency), ',')[0].map(name => copy name.trim())
}

test "whatever commas, semicolons and quotes two names have, they read back as those two" {
  signs: List<Str> = ["", ",", ";", `"`, `""`, `", "`]
  (start, middle, end) = (each("", ";", `"`, `""`, `", "`), each(signs), each(signs))
  names = ["a", "b"].map(letter => "{start}{letter}{middle} x{end}")
  cells = names.map(name => "\"{name.replace(`"`, `""`)}\"")
  finds = ["1.1,{cells[0]},{cells[0]},", "1.2,{cells[1]},{cells[1]},"]
  heading = lines_under("Vessels", vessels(finds, ["1.1 + .2"]))[0]
  (clays, some(layers)) = heading.trim_prefix("vessel 1.1 (flagged): rim 0%; clays ")
      .cut_text("; layers ")
    else panic("no layers")
  expected = names.map(name => name.replace(";", ","))
  expect (names_in(clays), names_in(layers)) == (expected, expected)
}

test "exactly one rim is fine, and the least bit more is flagged with its joins" {
  notes = ["1.1 + .2 + .9", "1.3 + .2 ~ .1", "1.4 + .3", "retract 1.2 + .9"]
  finds = ["1.1,,,33.33", "1.2,,,", "1.3,,,33.33"]
  expect lines_under("Contradictions", vessels(finds + ["1.4,,,33.34"], notes)) == ["none"]
  expect lines_under("Contradictions", vessels(finds + ["1.4,,,33.35"], notes)) == [
    "vessel 1.1",
    "  has more than one full rim, 100.01%: 1.1 has 33.33%, 1.3 has 33.33%, 1.4 has 33.35%",
    "  was formed by",
    "    line 1: 1.1 + 1.2",
    "    line 2: 1.3 + 1.2",
    "    line 3: 1.4 + 1.3",
  ]
}

test "a fragment's rim counts once, however often it's joined" {
  expect lines_under("Contradictions", vessels(["1.1,,,60", "1.2,,,40"], ["1.1 + .2 + .1 + .2"]))
    == ["none"]
}

test "faults are found through a fragment in between" {
  (finds, notes) = (["1.1,,grey,", "1.2,,,", "1.3,,red,"], ["1.3 ! .1", "1.1 + .2 + .3"])
  expect lines_under("Vessels", vessels(finds, notes))[0]
    == "vessel 1.1 (flagged): rim 0%; clays grey, red; layer unknown"
  expect lines_under("Contradictions", vessels(finds, notes)) == [
    "vessel 1.1",
    "  mixes clays: 1.1 is grey, 1.3 is red",
    "  has fragments that can't share a pot, by line 1: 1.3 ! 1.1",
    "  was formed by",
    "    line 2: 1.1 + 1.2",
    "    line 2: 1.2 + 1.3",
  ]
}

test "a retraction that misses its join is listed" {
  expect lines_under(
    "Contradictions",
    vessels(["1.1,,,", "1.2,,,"], ["1.1 + .2", "retract 1.1 + .3"]),
  ) == ["line 2 retracts 1.1 + 1.3, which no earlier line says"]
}

test "a resemblance is listed, unless joins have settled it" {
  (finds, notes) = (["1.1,,grey,50", "1.2,,,", "1.3,,grey,50"], ["1.1 + .2 ~ .1", "1.3 ~ .2"])
  expect lines_under("Resemblances", vessels(finds, notes))
    == ["fragment 1.3 may belong with vessel 1.1, by line 2: 1.3 ~ 1.2"]
  expect lines_under("Contradictions", vessels(finds, notes)) == ["none"]
}

test "a resemblance is checked against the whole of both vessels" {
  finds = ["1.1,,grey,60", "1.2,,,", "1.3,,,", "1.4,,red,45"]
  notes = ["1.1 + .2 ~ .3 + .4", "1.4 ! .1"]
  resemblance = "vessel 1.1 may belong with vessel 1.3, by line 1: 1.2 ~ 1.3"
  expect lines_under("Resemblances", vessels(finds, notes)) == ["{resemblance} (flagged)"]
  expect lines_under("Contradictions", vessels(finds, notes)) == [
    resemblance,
    "  but together they have more than one full rim, 105%",
    "  but their clays differ",
    "  but they can't share a pot, by line 2: 1.4 ! 1.1",
  ]
}

test "a resemblance is contradicted by the least bit more than one rim" {
  (a, b) = each(("50", "50.01"), ("100", "0.01"), ("0.01", "100"))
  expect lines_under("Contradictions", vessels(["1.1,,,{a}", "1.2,,,{b}"], ["1.1 ~ .2"])) == [
    "fragment 1.1 may belong with fragment 1.2, by line 1: 1.1 ~ 1.2",
    "  but together they have more than one full rim, 100.01%",
  ]
}

test "a vessel's own faults don't count against what resembles it" {
  (resemblance, other) = (each("1.1 ~ .3", "1.3 ~ .1"), each("1.3,,red,", "1.3,,,"))
  listed = lines_under(
    "Resemblances",
    vessels(["1.1,,grey,60", "1.2,,red,60", other], ["1.1 + .2", resemblance]),
  )
  expect listed.size == 1 and not listed[0].contains("(flagged)")
}

test "joins link layers, even through an unstratified fragment" {
  finds = ["1.1,10,,", "1.2,,,", "1.3,11,,", "2.1,10,,70", "2.2,9,,70", "3.1,9,,", "3.2,10,,"]
  expect lines_under("Layers", vessels(finds, ["1.1 + .2 + .3", "2.1 + .2", "3.1 + .2"]))
    == ["layers 9, 10: vessel 2.1 (flagged), vessel 3.1", "layers 10, 11: vessel 1.1"]
}

test "no layers are linked by a resemblance, a retracted join, or a join in one layer" {
  notes = ["1.1 + .2 ~ .3 + .1", "retract 1.1 + .3"]
  expect lines_under("Layers", vessels(["1.1,a,,", "1.2,a,,", "1.3,b,,"], notes)) == ["none"]
}

test "a group remains if it has at least the minimum, by its standing joins alone" {
  finds = ["1.1,,,", "1.2,,,", "1.3,,,", "2.1,,,", "2.2,,,", "2.3,,,", "2.4,,,"]
  notes = ["1.1 + .2 + .3", "2.3 ~ .1 + .2 + .1 + .4", "retract 2.4 + .1"]
  expect lines_under("Vessels", vessels(finds, notes, 2))
    == lines_under("Vessels", vessels(finds, notes))
  expect lines_under("Vessels", vessels(finds, notes, 3))
    == ["vessel 1.1: rim 0%; clay unknown; layer unknown", "  1.1, 1.2, 1.3"]
  expect lines_under("Vessels", vessels(finds, notes, 4)) == ["none"]
  expect lines_under("Unjoined", vessels(finds, notes, 1))
    == lines_under("Unjoined", vessels(finds, notes))
  expect lines_under("Unjoined", vessels(finds, notes, 2)) == ["none"]
}

test "a resemblance is listed and judged if either of its groups remains" {
  finds = ["1.1,,grey,", "1.2,,,", "2.1,,grey,", "3.1,,red,"]
  notes = ["1.1 + .2 ~ 2.1 ~ 3.1 ~ 1.1"]
  contradicted = "fragment 3.1 may belong with vessel 1.1, by line 1: 3.1 ~ 1.1"
  expect lines_under("Resemblances", vessels(finds, notes, 2))
    == ["vessel 1.1 may belong with fragment 2.1, by line 1: 1.2 ~ 2.1", "{contradicted} (flagged)"]
  expect lines_under("Contradictions", vessels(finds, notes, 2))
    == [contradicted, "  but their clays differ"]
  expect lines_under(each("Resemblances", "Contradictions"), vessels(finds, notes, 3)) == ["none"]
}

test "a small vessel is still flagged with its notes, and is otherwise left out" {
  (second, note) = each(("1.2,b,,40.01", ""), ("1.2,b,red,", ""), ("1.2,b,,", "1.1 ! .2"))
  (finds, notes) = (["1.1,a,grey,60", second, "2.1,,,"], ["1.1 + .2 ~ 2.1", note])
  flagged = lines_under("Contradictions", vessels(finds, notes, 3))
  expect flagged == lines_under("Contradictions", vessels(finds, notes))
  expect flagged[0] == "vessel 1.1" and flagged.last() == "    line 1: 1.1 + 1.2"
  expect lines_under(each("Vessels", "Resemblances", "Layers"), vessels(finds, notes, 3))
    == ["none"]
  expect lines_under("Left out", vessels(finds, notes, 3))[0].starts_with("groups 2; fragments 3; ")
}

test "only the vessels that remain link layers" {
  finds = ["1.1,9,,", "1.2,10,,", "2.1,9,,", "2.2,10,,", "2.3,,,", "3.1,8,,", "3.2,9,,"]
  expect lines_under("Layers", vessels(finds, ["1.1 + .2", "2.1 + .2 + .3", "3.1 + .2"], 3))
    == ["layers 9, 10: vessel 2.1"]
}

test "Left out adds up the small groups, even one that a resemblance names" {
  finds = ["1.1,,,10", "1.2,,,", "1.3,,,", "2.1,,,60", "2.2,,,0.01", "3.1,,,70", "4.1,,,"]
  notes = ["1.1 + .2 + .3 ~ 2.1 + .2"]
  expect lines_under("Left out", vessels(finds, notes, 1)) == ["none"]
  expect lines_under("Left out", vessels(finds, notes, 2)) == ["groups 2; fragments 2; rim 70%"]
  expect lines_under("Left out", vessels(finds, notes, 3)) == ["groups 3; fragments 4; rim 130.01%"]
  expect lines_under("Left out", vessels(finds, notes, 4)) == ["groups 4; fragments 7; rim 140.01%"]
}
