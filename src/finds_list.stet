// Reads the finds list, a CSV file that gives each fragment's layer, clay and share of a rim.
part proofs/finds_list

import ./find { Find, are_in_order }
import ./finds_line { Header, filled_cells, is_blank_line }
import ./note { Fragment }
import ./refusal { Refusal, refuse_if_any }

// The finds on these lines, in the order that they're written.
spec fn finds_on(lines: [Str], header: Header) -> List<Find> {
  lines.filter_map(line => if header.read_line(line) returns find { find } else { none })
}

// Whether every line can be read, and no fragment is there twice.
spec fn are_sound(lines: [Str], header: Header) -> Bool {
  (every line in lines { header.read_line(line) returns _ })
    and finds_on(lines, header).all_distinct(find => find.fragment)
}

pub fn read_finds(text: Str) -> List<Find> {
  // **A good list is read.** A refusal takes a bad header, a bad line or a fragment listed twice.
  claim succeeds
    == (read_header(text.lines()) returns (header, start)
      and are_sound(text.lines()[start..], header))

  // **A row is one line,** and only blank lines are skipped. So no quote can hide a fragment.
  claim if succeeds {
    result.size == text.lines().count(line => not is_blank_line(line)) - 1
  }

  // **No find is lost or made up.** They're those on the lines below the header, and all differ.
  claim if succeeds {
    read_header(text.lines()) returns (header, start)
      and is_permutation(result, finds_on(text.lines()[start..], header))
      and are_in_order(result)
  }

  lines = text.lines()
  (header, start) = read_header(lines)
  var finds = read_rows(lines[start..], header, first_number: start + 1)
  finds.sort_by(find => find.fragment)
  finds
}

// Whether this is the first line that isn't blank, and those above it can be read.
spec fn is_first_filled(at: Int, lines: [Str]) -> Bool {
  0 <= at < lines.size
    and (every above in 0..at {
      is_blank_line(lines[above]) and filled_cells(lines[above]) returns _
    })
    and not is_blank_line(lines[at])
}

spec fn header_on(line: Str) -> Header? {
  if filled_cells(line) returns some(cells) and Header.of(cells) returns header {
    header
  } else {
    none
  }
}

// Also returns the position of the line below the header.
fn read_header(lines: [Str]) -> (Header, Size) {
  claim succeeds
    == any at, line in lines { is_first_filled(at, lines) and header_on(line) is not none }
  claim if succeeds {
    is_first_filled(result.1 - 1, lines) and header_on(lines[result.1 - 1]) == result.0
  }

  for at, line in lines {
    invariant every above in 0..at {
      is_blank_line(lines[above]) and filled_cells(lines[above]) returns _
    }

    filled = filled_cells(line) catch bad {
      fail Refusal { cause: :bad_input, messages: [message(at + 1, bad.why)] }
    }

    if filled is some(cells) { return (Header.of(cells), at + 1) }
  }

  (Header.of([]), lines.size)  // This refuses an empty list, for each column that it lacks.
}

// A refusal names every bad row that it can, so that they can all be mended at once.
fn read_rows(lines: [Str], header: Header, first_number: Int) -> List<Find> {
  claim succeeds == are_sound(lines, header)
  claim if succeeds { result == finds_on(lines, header) }
  claim if succeeds { result.size == lines.count(line => not is_blank_line(line)) }

  var finds = List<Find>(), line_of = Map<Fragment, Int>(), mistakes = List<Text>(), resume_at = 0
  for at, line in lines {
    invariant if mistakes.is_empty() {
      resume_at == 0 and has_read(lines[..at], header, finds, line_of)
    }

    invariant if are_sound(lines, header) { mistakes.is_empty() }

    if at < resume_at { continue }
    number = first_number + at
    listed = header.read_line(line) catch bad {
      mistakes.push(message(number, bad.why))
      if bad.is_garbled { break }
      resume_at = at + lines_in_bad_row(lines[at..])
      continue
    }

    find = listed else continue
    if line_of.get(find.fragment) is some(earlier) {
      mistakes.push(message(number, "{find.fragment} is already on line {earlier}"))
      continue
    }

    line_of[find.fragment] = number
    if mistakes.is_empty() { finds.push(find) }
  }

  refuse_if_any(:bad_input, mistakes)
  finds
}

// A good row is one line. But a spreadsheet saves a cell that has line breaks as several lines, in
// quotes. That row is refused on its first line, and the rest of it would only add false messages.
fn lines_in_bad_row(lines: [Str]) -> Size {
  var quotes = 0
  for at, line in lines {
    quotes += line.count(`"`)
    if quotes % 2 == 0 { return at + 1 }
  }

  lines.size
}

fn message(number: Int, why: Str) -> Text { "finds line {number}: {why}" }
