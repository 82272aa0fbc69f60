// The finds list, a CSV file that gives each fragment's layer, clay and share of a rim.
import csv
import ./cell { as_seen, begins_with_comma, is_ditto_mark }
import ./find { Find, Percent, RimShare, are_in_order }
import ./line_breaks { first_line_break, odd_break_message }
import ./note { Fragment }
import ./refusal { Refusal }
import ./shorthand

data BadRow { why: Text }

const columns: List<Text> = ["fragment", "layer", "clay", "rim"]

// The file can't tell these apart.
const line_break_mistake =
  "a cell has a line break, to be taken out, or else a stray quote or ditto mark"

pub fn read_finds(text: Str) -> List<Find> {
  claim succeeds == (filled_rows(text) returns rows and finds_in(rows) is not none)
  claim if succeeds {
    finds_in(filled_rows(text)) == result and are_in_order(result)
  }

  rows = filled_rows(text) catch _ { fail refusal(text) }
  finds_in(rows) else fail refusal(text)
}

// The cells of each line that isn't blank, as CSV defines them for that line alone.
spec fn filled_lines(lines: [Str]) -> List<List<List<u8>>> {
  lines.map(line => csv.cells_of(line, ',')).filter(cells => not are_blank(cells))
}

spec fn are_blank(cells: [List<u8>]) -> Bool {
  every cell in cells {
    every c in utf8_chars(cell) { is_blank_char(c) }
  }
}

fn filled_rows(text: Str) -> List<List<Text>> {
  // **A row is one line,** and only blank lines are skipped. So no quote can hide a fragment.
  claim if succeeds { csv.has_same_cells(result, filled_lines(text.lines())) }
  claim succeeds == every line in text.lines() { cells_in(line) returns _ }

  lines = text.lines()
  var rows = List<List<Text>>()
  for at, line in lines {
    invariant csv.has_same_cells(rows, filled_lines(lines[..at]))

    row = cells_in(line)
    prove is_filled(row) != are_blank(csv.cells_of(line, ','))
    if is_filled(row) { rows.push(row) }
  }

  rows
}

// Each line is read alone. In a whole file a stray quote is valid CSV if any later cell happens to
// close it, and the rows between would pass for one cell.
fn cells_in(line: Str) -> List<Text> {
  if first_line_break(line) is some(c) {
    fail BadRow { why: "{line_break_mistake} ({odd_break_message(c)})" }
  }

  var reader = csv.reader_with_blank_lines(line, ',')
  _ = reader.next() catch csv.ParseError { kind: :unclosed_quote, .. } {
    fail BadRow { why: line_break_mistake }
  }

  // Two bare ditto marks quote the commas between them, and shift the rest of the row.
  if reader.row.any(cell => begins_with_comma(cell)) {
    fail BadRow {
      why: "a cell begins with a comma, which is taken for a ditto mark, so write it in full",
    }
  }

  reader.row
}

// The first row is the header. Returns none if the list has a mistake.
fn finds_in(rows: [List<Text>]) -> List<Find>? {
  // **No find is lost or made up.** Each row below the header gives one, and they all differ.
  claim if result is some(finds) { finds.size == rows.size - 1 and are_in_order(finds) }
  claim if result is some(finds) {
    every at in 1..rows.size {
      find_in(column_names(rows[0]), rows[at]) is some(find) and finds.has(find)
    }
  }

  claim if result is some(finds) {
    every find in finds {
      any at in 1..rows.size { find_in(column_names(rows[0]), rows[at]) == find }
    }
  }

  // **A good list is read.** A refusal takes a bad header, a bad row or a fragment listed twice.
  claim if result is none and rows.size > 0 {
    names = column_names(rows[0])
    not header_mistakes(rows[0]).is_empty() or any at in 1..rows.size {
      find_in(names, rows[at]) is none or any earlier in 1..at {
        find_in(names, rows[earlier])?.fragment == find_in(names, rows[at])?.fragment
      }
    }
  }

  header = try rows.first()
  if not header_mistakes(header).is_empty() { return none }

  names = column_names(header)
  var finds = List<Find>()
  for at in 1..rows.size {
    invariant finds.size == at - 1
    invariant every done in 1..at { find_in(names, rows[done]) == finds[done - 1] }

    finds.push(try find_in(names, rows[at]))
  }

  sorted_if_distinct(finds)
}

fn sorted_if_distinct(take finds: List<Find>) -> List<Find>? {
  claim (result is not none) == (old finds).all_distinct(find => find.fragment)
  claim if result is some(sorted) { is_permutation(sorted, old finds) and are_in_order(sorted) }

  var sorted = finds
  sorted.sort_by(find => find.fragment)
  for at, find in sorted {
    invariant are_in_order(sorted[..at])

    if at > 0 and sorted[at - 1].fragment == find.fragment { return none }
  }

  sorted
}

fn find_in(names: [Text], row: [Text]) -> Find? {
  some(read_row(names, row)) catch _ { none }
}

// Reads a list that has mistakes again, to say which lines they're on.
fn refusal(text: Str) -> Refusal { Refusal { cause: :bad_input, messages: mistakes(text) } }

fn mistakes(text: Str) -> List<Text> {
  var messages = List<Text>(), names = List<Text>(), first_lines = Map<Fragment, Int>()
  for (number, line) in row_starts(text) {
    {
      row = cells_in(line)
      if not is_filled(row) { continue }
      if names.is_empty() {
        if not header_mistakes(row).is_empty() { return header_mistakes(row) }
        names = column_names(row)
        continue
      }

      fragment = read_row(names, row).fragment
      if first_lines.get(fragment) is some(first) {
        fail BadRow { why: "{fragment} is already on line {first}" }
      }

      first_lines[fragment] = number
    } catch e {
      match e {
        BadRow(bad) => messages.push("finds line {number}: {bad.why}")
        csv.ParseError(error) => return messages + ["finds line {number}: {error.kind.message()}"]
      }

      // No row can be judged without a header.
      if names.is_empty() { return messages }
    }
  }

  if names.is_empty() { header_mistakes([]) } else { messages }
}

// Numbers the lines, and leaves out those that begin inside a quote. They're the rest of a row
// that's refused on its first line.
fn row_starts(text: Str) -> List<(Int, Str)> {
  var starts = List<(Int, Str)>(), quotes = 0
  for at, line in text.lines() {
    if quotes % 2 == 0 { starts.push((at + 1, line)) }
    quotes += line.count(`"`)
  }

  starts
}

fn is_filled(row: [Text]) -> Bool { row.any(cell => not cell.is_blank()) }

fn column_names(header: [Text]) -> List<Text> { header.map(name => as_seen(name).lower_ascii()) }

fn header_mistakes(header: [Text]) -> List<Text> {
  names = column_names(header)
  columns.filter_map(column => match names.count(name => name == column) {
    0 => some("the finds list has no column named {column}")
    1 => none
    else => some("the finds list has more than one column named {column}")
  })
}

fn read_row(names: [Text], row: [Text]) -> Find {
  if row.size != names.size {
    fail BadRow { why: "{csv.ErrorKind.wrong_cell_count.message()}" }
  }

  fragment = shorthand.read_fragment(cell(names, row, "fragment") else "")
    else fail BadRow { why: "expected a fragment, such as 1041.3" }
  rim = read_rim(cell(names, row, "rim") else "0")
    else fail BadRow { why: "rim has to be a percentage from 0 to 100, with at most two decimals" }
  Find { fragment, layer: read_name(names, row, "layer"), clay: read_name(names, row, "clay"), rim }
}

// Returns none for a blank cell, and for the word that a report prints in place of one.
fn read_name(names: [Text], row: [Text], column: Str) -> Text? {
  name = try cell(names, row, column)
  if name.equals_no_case_ascii("unknown") { return none }
  if is_ditto_mark(name) {
    fail BadRow { why: "the {column} is a ditto mark, so write it in full" }
  }

  name
}

fn read_rim(text: Str) -> RimShare? { RimShare.of(try Percent.read(text)) }

// Returns none for a blank cell.
fn cell(names: [Text], row: [Text], column: Str) -> Text? {
  at = names.find_where(name => name == column) else panic("the header was checked")
  text = as_seen(row[at])
  if text.is_empty() { none } else { text }
}
