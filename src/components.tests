import ./fixtures { entries_of, finds_of }
import ./links { links_between }
import ./refusal { Refusal }

fn links_of(notes: Str) -> List<Link> {
  links_between(
    finds_of(["1.0,,,", "1.1,,,", "1.2,,,", "1.3,,,", "1.4,,,"]),
    entries_of(notes.lines()),
  )
}

fn members_of(notes: Str) -> Text {
  "{gather(5, links_of(notes)).map(component => component.members)}"
}

test "joins gather fragments, even through others" {
  expect members_of("") == "[[0], [1], [2], [3], [4]]"
  expect members_of("1.4 + .2\n1.3 + .0\n1.2 + .3") == "[[0, 2, 3, 4], [1]]"
}

test "nothing but a join merges components, and nothing parts them" {
  expect members_of("1.0 ~ .1 ~ .2 ! .3 + .4 ! .3") == "[[0], [1], [2], [3, 4]]"
}

test "a component has the statements between its members, in order" {
  components = gather(5, links_of("1.0 ! .2\n1.2 + .1\n1.1 ~ .3\n1.3 + .4\n1.1 + .0"))
  expect components.map(component => component.links.map(link => link.line)) == [[1, 2, 5], [4]]
}

test "a statement has to be about two listed fragments" {
  expect links_of("1.0 + .9 + .1\n1.2 ~ .2") fails Refusal {
    cause: :bad_input,
    messages: [
      "notes line 1: 1.9 isn't in the finds list",
      "notes line 2: 1.2 is on both sides of a sign",
    ],
  }
}
