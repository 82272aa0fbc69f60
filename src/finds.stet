// The finds list, a CSV file that gives each fragment's layer, clay and share of a rim.
import csv
import unicode
import ./note { Fragment }
import ./refusal { Refusal, refuse_if_any }
import ./shorthand

// It's exact, so that shares which make just one rim never seem to make more.
pub type Percent = Decimal(2)
pub const full_rim: Percent = 100
pub type RimShare = Percent where 0 <= it <= full_rim

// `layer` is none for an unstratified find, and `clay` for one that hasn't been identified.
pub data Find { fragment: Fragment, layer: Text?, clay: Text?, rim: RimShare }

data BadRow { why: Text }

const columns: List<Text> = ["fragment", "layer", "clay", "rim"]

// Returns the finds in order of bag and piece. No fragment is there twice.
pub fn read_finds(text: Str) -> List<Find> {
  var finds = List<Find>(), mistakes = List<Text>()
  read_rows(text, edit finds, edit mistakes) catch csv.ParseError(e) {
    mistakes.push("finds line {e.line}: {e.kind.message()}")
  }

  refuse_if_any(:bad_input, mistakes)
  finds.sorted_by(find => find.fragment)
}

fn read_rows(text: Str, edit finds: List<Find>, edit mistakes: List<Text>) {
  var rows = csv.named_reader(text, ','), first_lines = Map<Fragment, Int>()
  rows.rename_columns(name => name.trim().lower_ascii())
  missing = columns.filter(column => not rows.names.has(column))
  refuse_if_any(:bad_input, missing.map(column => "the finds list has no column named {column}"))

  while rows.next() {
    if rows.row.all(cell => cell.is_blank()) { continue }
    find = read_row(rows) catch e {
      mistakes.push("finds line {rows.line}: {e.why}")
      continue
    }

    if first_lines.get(find.fragment) is some(line) {
      mistakes.push("finds line {rows.line}: {find.fragment} is already on line {line}")
    } else {
      first_lines[find.fragment] = rows.line
      finds.push(find)
    }
  }
}

fn read_row(rows: csv.Reader) -> Find {
  fragment = shorthand.read_fragment(cell(rows, "fragment") else "")
    else fail BadRow { why: "expected a fragment, such as 1041.3" }
  rim = read_rim(cell(rows, "rim") else "0")
    else fail BadRow { why: "rim has to be a percentage from 0 to 100, with at most two decimals" }
  Find { fragment, layer: cell(rows, "layer"), clay: cell(rows, "clay"), rim }
}

fn read_rim(text: Str) -> RimShare? { RimShare.of(try Percent.read(text)) }

// Returns none for a blank cell.
fn cell(rows: csv.Reader, column: Str) -> Text? {
  text = unicode.trim(rows.get(column) else panic("the header was checked"))
  if text.is_empty() { none } else { text }
}
