// The new reader, which expands one line of the registrar's shorthand.
//
//     1041.1 + .2 ~ '57.3    # says 1041.1 + 1041.2, and 1041.2 ~ 1057.3
//     retract 1041.1 + .2
import scan { Scanner }
import ./note { Fragment, Note, Number, Relation, Statement, max_digits }

pub table Mistake | message: Str {
  no_fragment     | "expected a fragment, such as 1041.3"
  no_sign         | "expected +, ~ or !"
  no_earlier_bag  | "the first fragment needs its whole bag number"
  long_ending     | "an abbreviation has to be shorter than the bag number before it"
  too_many_digits | "a number can have at most 18 digits"
}

pub data Unreadable { column: Int, mistake: Mistake }

const blanks = ascii_set(" \t")
const digits = ascii_set("0123456789")

pub fn read_note(line: Str) -> Note {
  (text, _) = line.cut('#')
  var scanner = scan.new(text), statements = List<Statement>()
  scanner.skip_while(blanks)
  if scanner.is_at_end() { return Note { is_retraction: false, statements } }

  is_retraction = scanner.eat("retract ") or scanner.eat("retract\t")
  var left = next_fragment(edit scanner, none)
  loop {
    relation = next_relation(edit scanner)
    right = next_fragment(edit scanner, left.bag)
    statements.push(Statement { left, relation, right })
    if scanner.is_at_end() { return Note { is_retraction, statements } }
    left = right
  }
}

// Reads a fragment that stands alone, and so has its whole bag number.
pub fn read_fragment(text: Str) -> Fragment? {
  var scanner = scan.new(text)
  fragment = next_fragment(edit scanner, none) catch _ { return none }
  if scanner.is_at_end() { fragment } else { none }
}

fn next_relation(edit scanner: Scanner) -> Relation {
  for relation in Relation.all {
    if scanner.eat(relation.sign) { return relation }
  }

  fail unreadable(scanner, :no_sign)
}

// Also skips the blanks on both sides.
fn next_fragment(edit scanner: Scanner, previous_bag: Number?) -> Fragment {
  scanner.skip_while(blanks)
  bag = next_bag(edit scanner, previous_bag)
  if not scanner.eat(".") { fail unreadable(scanner, :no_fragment) }
  piece = next_number(edit scanner)
  scanner.skip_while(blanks)
  Fragment { bag, piece }
}

fn next_bag(edit scanner: Scanner, previous_bag: Number?) -> Number {
  if scanner.peek() is not some('.' | '\'') { return next_number(edit scanner) }

  start = scanner
  previous = previous_bag else fail unreadable(start, :no_earlier_bag)
  if not scanner.eat("'") { return previous }

  ending = next_number(edit scanner)
  scale = 10.pow(scanner.offset() - start.offset() - "'".size)
  if scale > previous { fail unreadable(start, :long_ending) }
  previous - previous % scale + ending
}

fn next_number(edit scanner: Scanner) -> Number {
  start = scanner
  text = scanner.eat_while(digits)
  if text.size > max_digits { fail unreadable(start, :too_many_digits) }
  text.parse_digits(10) else fail unreadable(start, :no_fragment)
}

// All that a scanner has passed is ASCII, so its offset counts characters.
fn unreadable(scanner: Scanner, mistake: Mistake) -> Unreadable {
  Unreadable { column: scanner.offset() + 1, mistake }
}
