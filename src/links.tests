import ./fixtures { entries_of, finds_of }
import ./refusal { Refusal }

// The notes are about five fragments, 1.0 to 1.4, so each one's piece is its position.
pub fn links_of(notes: Str) -> List<Link> {
  links_between(
    finds_of(["1.0,,,", "1.1,,,", "1.2,,,", "1.3,,,", "1.4,,,"]),
    entries_of(notes.lines()),
  )
}

test "a statement has to be about two listed fragments" {
  expect links_of("1.0 + .9 + .1\n1.2 ~ .2") fails Refusal {
    cause: :bad_input,
    messages: [
      "notes line 1: 1.9 isn't in the finds list",
      "notes line 2: 1.2 is on both sides of a sign",
    ],
  }
}
