// How the text of one cell looks to a person, whichever of Unicode's characters it's written with.
import unicode

// Pasted text may have invisible characters around it, or an accent apart from its letter.
pub fn as_seen(cell: Str) -> Text { unicode.nfc(trimmed(cell)) }

pub fn begins_with_comma(cell: Str) -> Bool { trimmed(cell).starts_with(",") }

fn trimmed(cell: Str) -> Str {
  unicode.trim_where(cell, c => c.is_space() or unicode.is_default_ignorable(c))
}

// A spreadsheet saves a ditto mark as a cell like any other, and may have curled it.
pub fn is_ditto_mark(cell: Str) -> Bool {
  chars = cell.char_list()
  chars.any(c => is_quote_like(c))
    and not chars.any(c => unicode.is_letter(c) or unicode.is_digit(c))
}

// Unicode's quotation marks, and also the comma, the primes and the ditto sign.
fn is_quote_like(c: Char) -> Bool {
  c is '"' | '\'' | ',' | '«' | '»' | '\u{2018}'..='\u{201f}' | '\u{2032}' | '\u{2033}'
    or c is '\u{2039}' | '\u{203a}' | '\u{2e42}' | '\u{3003}' | '\u{300c}'..='\u{300f}'
    or c is '\u{301d}'..='\u{301f}' | '\u{fe41}'..='\u{fe44}'
    or c is '\u{ff02}' | '\u{ff07}' | '\u{ff62}' | '\u{ff63}'
}
