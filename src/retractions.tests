import ./fixtures { entries_of }

fn listed(entries: [Entry]) -> List<Text> {
  entries.map(entry => "{entry.line}: {entry.statement}")
}

fn left_by(notes: [Str]) -> List<Text> { listed(standing(entries_of(notes))) }

test "a retraction withdraws one statement, either way round, and leaves the rest of its note" {
  expect left_by(["1.1 + .2 + .3", each("retract 1.1 + .2", "retract 1.2 + .1")])
    == ["1: 1.2 + 1.3"]
}

test "a retraction withdraws every earlier copy, and no later one" {
  expect left_by(["1.1 + .2", "1.2 + .1", "retract 1.1 + .2"]).is_empty()
  expect left_by(["1.1 + .2", "retract 1.1 + .2", "1.2 + .1"]) == ["3: 1.2 + 1.1"]
  expect left_by(["1.1 + .2", "retract 1.1 + .2", "1.2 + .1", "retract 1.1 + .2"]).is_empty()
}

test "retracting a join leaves what else is said of the pair" {
  expect left_by(["1.1 + .2 ~ .1 ! .2", "retract 1.1 + .2"]) == ["1: 1.2 ~ 1.1", "1: 1.1 ! 1.2"]
}

test "a retraction is stray if no earlier line says its statement" {
  notes = ["retract 1.1 + .2", "1.1 + .2", "retract 1.1 ~ .2", "retract 1.2 + .1 + .2 + .3"]
  expect listed(strays(entries_of(notes))) == ["1: 1.1 + 1.2", "3: 1.1 ~ 1.2", "4: 1.2 + 1.3"]
}
