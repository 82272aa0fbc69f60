// Only LF and CR LF end a line of either file, but an editor may show any of these as a line break.

fn is_line_break(c: Char) -> Bool {
  c is '\n' | '\u{b}' | '\u{c}' | '\r' | '\u{85}' | '\u{2028}' | '\u{2029}'
}

pub fn first_line_break(text: Str) -> Char? {
  for c in text.chars {
    if is_line_break(c) { return c }
  }

  none
}

pub fn odd_break_message(c: Char) -> Text {
  name: Text = if c == '\r' { "CR alone" } else { "U+{Int(c).hex(4).upper_ascii()}" }
  "a line has to end with LF or CR LF, and not {name}"
}
