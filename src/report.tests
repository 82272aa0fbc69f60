import ./finds { read_finds }
import ./notebook { Notebook }

// Returns the lines under one heading of the report.
fn lines_under(title: Str, finds: [Str], notes: [Str]) -> List<Text> {
  assembly = Assembly.of(
    read_finds("fragment,layer,clay,rim\n{finds.join("\n")}"),
    Notebook.read(notes.join("\n")).entries(),
  )

  text = report(assembly)
  found = text.split_text("\n\n").first_where(part => part.starts_with(title))
    else panic("no such section")
  found.lines()[1..].map(line => copy line.trim_prefix("  "))
}

test "a vessel has its fragments' rim, clay and layers" {
  finds = ["10.1,10,grey,12.5", "9.2,topsoil,,", "9.1,9,grey,20", "9.3,9,,", "7.1,,,"]
  notes = ["10.1 + 9.2 + .1", "9.3 + .1"]
  expect lines_under("Vessels", finds, notes)
    == ["vessel 9.1: rim 32.5%; clay grey; layers 9, 10, topsoil", "  9.1, 9.2, 9.3, 10.1"]
  expect lines_under("Unjoined", finds, notes)
    == ["fragment 7.1: rim 0%; clay unknown; layer unknown"]
}

test "a dig may have no finds" {
  expect lines_under(each("Vessels", "Unjoined"), [], []) == ["none"]
}

test "a mistyped join can be retracted" {
  expect lines_under("Vessels", ["1.1,,,"], ["1.1 + .1 + .9", "retract 1.9 + .1 + .1"]) == ["none"]
}

test "a name can't forge a line of the report" {
  expect lines_under("Unjoined", ["1.1,\"a\nb\",\x1b[2J,100"], [])
    == ["fragment 1.1: rim 100%; clay \u{fffd}[2J; layer a\u{fffd}b"]
}
