// Kinds of character for the tests to try, taken from Unicode's tables and not from the program.
import unicode

pub fn chars_with(property: Str) -> List<Char> {
  ranges = unicode.property_ranges(property) else panic("no such property")
  var chars = List<Char>()
  for at in 0..ranges.size by 2 {
    for code in ranges[at]..=ranges[at + 1] {
      chars.push(Char.of(u32(code)) else panic("a surrogate"))
    }
  }

  chars
}

// All white space but the tab and the spaces proper.
pub fn line_breaks() -> List<Char> {
  chars_with("White_Space").filter(c => c != '\t' and unicode.category(c) != :space_separator)
}
