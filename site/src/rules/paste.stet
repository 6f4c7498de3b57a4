// Splits pasted text into rows, and each row into its addresses and its note.
import unicode
import ./form { Line }

// Whether pasted text becomes lines of its own. One row with no note doesn't, since it may be just
// part of an address, which belongs at the cursor.
pub fn is_whole_lines(text: Str) -> Bool {
  lines = pasted_lines(text)
  lines.size > 1 or lines.any(line => not line.note.is_blank())
}

// Every kind of line break ends a row, or the rows after it would vanish into a note.
pub fn pasted_lines(text: Str) -> List<Line> {
  rows = unicode.split_where(text, char => char is '\n'..='\r' | '\u{85}' | '\u{2028}' | '\u{2029}')
  rows.filter(row => not row.is_blank()).map(row => line_of(row.trim()))
}

const note_marks = ascii_set("#\t")

// Whatever follows a row's first # or tab is its note.
fn line_of(row: Str) -> Line {
  split = row.find_in(note_marks) else return Line { text: row }
  Line { text: row[..split].trim(), note: row[split + 1..].trim() }
}
