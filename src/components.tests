import ./links { links_of }

fn members_of(notes: Str) -> Text {
  "{gather(5, links_of(notes)).map(component => component.members)}"
}

test "joins gather fragments, even through others" {
  expect members_of("") == "[[0], [1], [2], [3], [4]]"
  expect members_of("1.4 + .2\n1.3 + .0\n1.2 + .3") == "[[0, 2, 3, 4], [1]]"
}

test "nothing but a join merges components, and nothing parts them" {
  expect members_of("1.0 ~ .1 ~ .2 ! .3 + .4 ! .3") == "[[0], [1], [2], [3, 4]]"
}

test "a component has the statements between its members, in order" {
  components = gather(5, links_of("1.0 ! .2\n1.2 + .1\n1.1 ~ .3\n1.3 + .4\n1.1 + .0"))
  expect components.map(component => component.links.map(link => link.line)) == [[1, 2, 5], [4]]
}
