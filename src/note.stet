// What one note says, once its shorthand is expanded. Both readers give these types.

// Eighteen digits are the most that always fit in an Int.
pub const max_digits = 18
pub type Number = Int where 0 <= it <= 999_999_999_999_999_999

pub data Fragment { bag: Number, piece: Number }

pub Fragment is Ordered

pub Fragment is Shown {
  fn text(self) -> Text { "{@bag}.{@piece}" }
}

pub table Relation | sign: Str {
  joins            | "+"  // The two pieces fit together.
  resembles        | "~"  // They probably belong to one pot.
  excludes         | "!"  // They can't share a pot.
}

pub data Statement { left: Fragment, relation: Relation, right: Fragment }

pub Statement is Shown {
  fn text(self) -> Text { "{@left} {@relation.sign} {@right}" }
}

// A blank line or a comment is a note with no statements.
pub data Note { is_retraction: Bool, statements: List<Statement> }

pub Note is Shown {
  fn text(self) -> Text {
    if @statements.is_empty() { return "nothing" }
    listed = @statements.map(statement => "{statement}").join(", ")
    if @is_retraction { "retract {listed}" } else { listed }
  }
}
