// Reads one line of the finds list, which is the header, a row or a blank.
import csv
import ./cell { as_seen, begins_with_comma, is_ditto_mark }
import ./find { Find, Percent, RimShare }
import ./line_breaks { first_line_break, odd_break_message }
import ./refusal { refuse_if_any }
import ./shorthand

// `is_garbled` means that a quote is out of place, so there's no telling where the next row starts.
pub data BadLine { why: Text, is_garbled: Bool = false }

// The file can't tell these apart.
const line_break_mistake =
  "a cell has a line break, to be taken out, or else a stray quote or ditto mark"

// Whether every cell is blank, as CSV defines the cells of this line alone.
pub spec fn is_blank_line(line: Str) -> Bool {
  every cell in csv.cells_of(line, ',') {
    every c in utf8_chars(cell) { is_blank_char(c) }
  }
}

// Returns none if every cell is blank.
pub fn filled_cells(line: Str) -> List<Text>? {
  claim succeeds == (cells_in(line) returns _)
  claim if succeeds { (result is none) == is_blank_line(line) }
  claim if succeeds and result is some(cells) {
    csv.has_same_cells([cells], [csv.cells_of(line, ',')])
  }

  cells = cells_in(line)
  if cells.any(cell => not cell.is_blank()) { cells } else { none }
}

// Each line is read alone. In a whole file a stray quote is valid CSV if any later cell happens to
// close it, and the rows between would pass for one cell.
fn cells_in(line: Str) -> List<Text> {
  if first_line_break(line) is some(c) {
    fail BadLine { why: "{line_break_mistake} ({odd_break_message(c)})" }
  }

  var reader = csv.reader_with_blank_lines(line, ',')
  _ = reader.next() catch error {
    if error.kind is :unclosed_quote { fail BadLine { why: line_break_mistake } }
    fail BadLine { why: "{error.kind.message()}", is_garbled: true }
  }

  // Two bare ditto marks quote the commas between them, and shift the rest of the row.
  if reader.row.any(cell => begins_with_comma(cell)) {
    fail BadLine {
      why: "a cell begins with a comma, which is taken for a ditto mark, so write it in full",
    }
  }

  reader.row
}

const needed_columns: List<Text> = ["fragment", "layer", "clay", "rim"]

// It has each of the needed columns once.
pub type Header { columns: List<Text> }

pub fn Header.of(cells: [Text]) -> Header {
  columns = cells.map(cell => as_seen(cell).lower_ascii())
  mistakes = needed_columns.filter_map(needed => match columns.count(name => name == needed) {
    0 => some("the finds list has no column named {needed}")
    1 => none
    else => some("the finds list has more than one column named {needed}")
  })

  refuse_if_any(:bad_input, mistakes)
  Header { columns }
}

// Reads a line below the header. Returns none if it's blank.
pub fn Header.read_line(self, line: Str) -> Find? {
  claim if succeeds { (result is none) == is_blank_line(line) }

  // **The find is that of the line's own cells,** and only they can have it refused.
  claim if succeeds and result is some(find) {
    filled_cells(line) returns some(cells) and @read_row(cells) returns own and find == own
  }

  claim if fails and filled_cells(line) returns filled {
    filled is some(cells) and not (@read_row(cells) returns _)
  }

  @read_row(try filled_cells(line))
}

fn Header.read_row(self, row: [Text]) -> Find {
  if row.size != @columns.size {
    fail BadLine { why: "{csv.ErrorKind.wrong_cell_count.message()}" }
  }

  fragment = shorthand.read_fragment(@cell(row, "fragment") else "")
    else fail BadLine { why: "expected a fragment, such as 1041.3" }
  rim = read_rim(@cell(row, "rim") else "0")
    else fail BadLine { why: "rim has to be a percentage from 0 to 100, with at most two decimals" }
  Find { fragment, layer: @read_name(row, "layer"), clay: @read_name(row, "clay"), rim }
}

// Returns none for a blank cell, and for the word that a report prints in place of one.
fn Header.read_name(self, row: [Text], column: Str) -> Text? {
  name = try @cell(row, column)
  if name.equals_no_case_ascii("unknown") { return none }
  if is_ditto_mark(name) {
    fail BadLine { why: "the {column} is a ditto mark, so write it in full" }
  }

  name
}

fn read_rim(text: Str) -> RimShare? { RimShare.of(try Percent.read(text)) }

// Returns none for a blank cell.
fn Header.cell(self, row: [Text], column: Str) -> Text? {
  at = @columns.find_where(name => name == column) else panic("the header was checked")
  text = as_seen(row[at])
  if text.is_empty() { none } else { text }
}
