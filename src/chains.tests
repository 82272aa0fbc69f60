import ./fixtures { assembly_of }

const six_sherds: List<Text> = ["1.0,,,", "1.1,,,", "1.2,,,", "1.3,,,", "1.4,,,", "1.5,,,"]

fn chains_of(finds: [Text], notes: Str) -> List<Chain> {
  chains_in(assembly_of(finds.map(row => row[..]), notes.lines()))
}

fn groups_of(notes: Str) -> Text {
  "{chains_of(six_sherds, notes).map(chain => chain.groups.map(group => group.members))}"
}

fn is_doubtful(finds: [Text], notes: Str) -> Bool {
  [chain] = chains_of(finds, notes) else panic("expected one chain")
  chain.is_doubtful()
}

test "resemblances connect groups, even through others, and the lowest come first" {
  expect groups_of("1.3 ~ .1\n1.5 ~ .4 + .2 ~ .0") == "[[[0], [2, 4], [5]], [[1], [3]]]"
}

test "a chain has two groups or more" {
  expect groups_of(each("", "1.0 + .1", "1.0 + .1 ~ .0", "1.0 ! .1")) == "[]"
}

test "what's retracted connects nothing" {
  expect groups_of("1.0 ~ .1 ~ .2\nretract 1.2 ~ .1") == "[[[0], [1]]]"
  expect groups_of("1.0 ~ .1 + .2 ~ .3\nretract 1.2 + .1") == "[[[0], [1]], [[2], [3]]]"
}

test "a chain has each resemblance between its groups, in the order noted" {
  chains = chains_of(six_sherds, "1.2 ~ .1\n1.0 + .1 ~ .0\n1.4 ~ .5\n1.0 ~ .2\n1.1 ~ .2")
  expect chains.map(chain => chain.resemblances.map(link => link.line)) == [[1, 4, 5], [3]]
}

test "a chain is judged whole, though each of its resemblances is sound" {
  notes = "1.1 ~ .2 ~ .3"
  expect not is_doubtful(["1.1,,grey,60", "1.2,,,", "1.3,,grey,40"], notes)
  expect is_doubtful(["1.1,,grey,60", "1.2,,,", "1.3,,grey,40.01"], notes)
  expect is_doubtful(["1.1,,grey,", "1.2,,,", "1.3,,red,"], notes)
  expect is_doubtful(six_sherds, "{notes} ! .1")
}

test "a flagged vessel makes its chain doubtful" {
  expect is_doubtful(six_sherds, "1.0 + .1 ! .0 ~ .2")
}

test "a chain isn't doubtful for being kept apart from a fragment outside it" {
  expect not is_doubtful(six_sherds, "1.0 ~ .1 ! .2")
}
