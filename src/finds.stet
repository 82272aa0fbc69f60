// The finds list, a CSV file that gives each fragment's layer, clay and share of a rim.
import csv
import unicode
import ./note { Fragment }
import ./refusal { Refusal, refuse_if_any }
import ./shorthand

// It's exact, so that shares which make just one rim never seem to make more.
pub type Percent = Decimal(2)
pub const full_rim: Percent = 100
pub type RimShare = Percent where 0 <= it <= full_rim

// `layer` is none for an unstratified find, and `clay` for one that hasn't been identified.
pub data Find { fragment: Fragment, layer: Text?, clay: Text?, rim: RimShare }

data BadRow { why: Text }

const columns: List<Text> = ["fragment", "layer", "clay", "rim"]

// Returns the finds in order of bag and piece. No fragment is there twice.
pub fn read_finds(text: Str) -> List<Find> {
  var finds = List<Find>(), mistakes = List<Text>()
  read_rows(text, edit finds, edit mistakes) catch csv.ParseError(e) {
    mistakes.push("finds line {e.line}: {e.kind.message()}")
  }

  refuse_if_any(:bad_input, mistakes)
  finds.sorted_by(find => find.fragment)
}

fn read_rows(text: Str, edit finds: List<Find>, edit mistakes: List<Text>) {
  var rows = csv.reader(text, ','), first_lines = Map<Fragment, Int>()
  names = if next_filled(edit rows) { column_names(rows.row) } else { [] }
  refuse_if_any(:bad_input, header_mistakes(names))

  while next_filled(edit rows) {
    find = read_row(names, rows.row) catch e {
      mistakes.push("finds line {rows.line}: {e.why}")
      continue
    }

    if first_lines.get(find.fragment) is some(line) {
      mistakes.push("finds line {rows.line}: {find.fragment} is already on line {line}")
    } else {
      first_lines[find.fragment] = rows.line
      finds.push(find)
    }
  }
}

// Moves to the next row that isn't blank, and returns whether there was one.
fn next_filled(edit rows: csv.Reader) -> Bool {
  while rows.next() {
    if is_filled(rows.row) { return true }
  }

  false
}

fn is_filled(row: [Text]) -> Bool { row.any(cell => not cell.is_blank()) }

fn column_names(header: [Text]) -> List<Text> { header.map(name => name.trim().lower_ascii()) }

fn header_mistakes(names: [Text]) -> List<Text> {
  columns.filter_map(column => match names.count(name => name == column) {
    0 => some("the finds list has no column named {column}")
    1 => none
    else => some("the finds list has more than one column named {column}")
  })
}

fn read_row(names: [Text], row: [Text]) -> Find {
  if row.size != names.size {
    fail BadRow { why: "{csv.ErrorKind.wrong_cell_count.message()}" }
  }

  fragment = shorthand.read_fragment(cell(names, row, "fragment") else "")
    else fail BadRow { why: "expected a fragment, such as 1041.3" }
  rim = read_rim(cell(names, row, "rim") else "0")
    else fail BadRow { why: "rim has to be a percentage from 0 to 100, with at most two decimals" }
  Find { fragment, layer: cell(names, row, "layer"), clay: cell(names, row, "clay"), rim }
}

fn read_rim(text: Str) -> RimShare? { RimShare.of(try Percent.read(text)) }

// Returns none for a blank cell.
fn cell(names: [Text], row: [Text], column: Str) -> Text? {
  at = names.find_where(name => name == column) else panic("the header was checked")
  text = unicode.trim(row[at])
  if text.is_empty() { none } else { text }
}
