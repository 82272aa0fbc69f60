import ./finds { read_finds }
import ./notebook { Notebook }

// Returns the lines under one heading of the report.
fn lines_under(title: Str, finds: [Str], notes: [Str]) -> List<Text> {
  assembly = Assembly.of(
    read_finds("fragment,layer,clay,rim\n{finds.join("\n")}"),
    Notebook.read(notes.join("\n")).entries(),
  )

  text = pot_report(Census.of(assembly))
  found = text.split_text("\n\n").first_where(part => part.starts_with(title))
    else panic("no such section")
  found.lines()[1..].map(line => copy line.trim_prefix("  "))
}

test "a probable pot has its groups' rim, clay and layers" {
  finds = ["10.1,10,grey,12.5", "9.2,topsoil,,", "9.10,9,,20", "7.1,,,", "7.2,,,", "8.1,,,"]
  expect lines_under("Probable", finds, ["10.1 ~ 9.10 + .2", "7.2 ~ .1"]) == [
    "pot 7.1: rim 0%; clay unknown; layer unknown",
    "  fragment 7.1, fragment 7.2",
    "pot 9.2: rim 32.5%; clay grey; layers 9, 10, topsoil",
    "  vessel 9.2, fragment 10.1",
  ]
}

test "a doubtful chain has its reasons, and the resemblances that formed it" {
  finds = ["1.1,,grey,60", "1.2,,,", "1.3,,,", "1.4,,red,45"]
  notes = ["1.4 ! .1", "1.4 ~ .3 ~ .2 + .1 ~ .2 ! .1"]
  expect lines_under("Probable", finds, notes) == ["none"]
  expect lines_under("Doubtful", finds, notes) == [
    "chain 1.1: rim 105%; clays grey, red; layer unknown",
    "  vessel 1.1 (flagged), fragment 1.3, fragment 1.4",
    "  has more than one full rim",
    "  mixes clays",
    "  has fragments that can't share a pot, by line 1: 1.4 ! 1.1",
    "  has fragments that can't share a pot, by line 2: 1.2 ! 1.1",
    "  was formed by",
    "    line 2: 1.4 ~ 1.3",
    "    line 2: 1.3 ~ 1.2",
  ]
}

test "a flagged vessel that resembles nothing is a contradiction, and not a chain" {
  (finds, notes) = (["1.1,,,60", "1.2,,,60"], ["1.1 + .2 ~ .1"])
  expect lines_under(each("Probable", "Doubtful"), finds, notes) == ["none"]
  expect lines_under("Contradictions", finds, notes)[0] == "vessel 1.1"
}
