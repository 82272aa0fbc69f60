// Makes notes from values that a test can generate.
import ./note { Fragment, Note, Number, Relation, Statement }

// Nearby bags share their first digits, so they get abbreviated.
pub type Bag = nearby(u8) | anywhere(Number)
pub data Piece { bag: Bag, number: Number }

pub data SampleNote { is_retraction: Bool, first: Piece, rest: List<(Relation, Piece)> }
  where rest.size > 0

fn Piece.fragment(self) -> Fragment {
  bag = match @bag {
    :nearby(offset) => 990 + Int(offset)
    :anywhere(number) => number
  }

  Fragment { bag, piece: @number }
}

pub fn SampleNote.note(self) -> Note {
  var statements = List<Statement>(), left = @first.fragment()
  for (relation, piece) in @rest {
    right = piece.fragment()
    statements.push(Statement { left, relation, right })
    left = right
  }

  Note { is_retraction: @is_retraction, statements }
}
