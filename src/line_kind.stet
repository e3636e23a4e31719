// What kind of line one of the file's lines is, before any of it is read as CSV.

pub type LineKind =
  | stray_break(Char)  // it has a line break that isn't counted as one
  | row_or_note        // it starts with #, but could be a module's row
  | note
  | blank
  | header_or_row

pub fn of(line: Str, is_below_header: Bool) -> LineKind {
  if line.char_list().first_where(is_stray_break) is some(char) {
    :stray_break(char)
  } else if is_note(line) {
    if is_below_header and could_be_row(line) { :row_or_note } else { :note }
  } else if line.is_blank() {
    :blank
  } else {
    :header_or_row
  }
}

// Only LF and CR LF end a line, but an editor may show a line break at any of these.
fn is_stray_break(char: Char) -> Bool {
  char is '\r' | '\u{b}' | '\u{c}' | '\u{85}' | '\u{2028}' | '\u{2029}'
}

pub spec fn has_no_stray_break(line: Str) -> Bool {
  every char in line.chars { not is_stray_break(char) }
}

fn is_note(line: Str) -> Bool {
  claim result == reads_as_note(line)

  (indentation, words) = line.cut('#')
  words is not none and indentation.is_blank()
}

// All that comes before its first # is Unicode spaces and byte-order marks.
pub spec fn reads_as_note(line: [u8]) -> Bool {
  line.find('#') is some(at) and every code in utf8_chars(line[..at]) { is_blank_char(code) }
}

const values_in_row = 6

// Quotes are ignored, since a note needn't close them.
pub fn could_be_row(line: Str) -> Bool {
  line.split(',').list().count(piece => not piece.is_blank()) >= values_in_row
}

pub spec fn is_header_or_row(line: Str) -> Bool { not line.is_blank() and not reads_as_note(line) }
