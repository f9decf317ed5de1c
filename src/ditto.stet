// Finds ditto marks in CSV. To a CSV reader, a lone " opens a quoted cell, and the next one closes
// it, so that the rows between them vanish into that cell.

const cell_ends = ascii_set(",\n")
const byte_order_mark = "\u{feff}"

// `rows_before` is the text before the row that has the mark.
pub data Ditto { line: Int, rows_before: Str }

// Returns the first quoted cell that runs over a line break, and whose opening quote is followed at
// once by a comma or the line's end. Other mistakes are left for the CSV reader to find.
pub fn find(text: Str) -> Ditto? {
  var row_start = 0, at = if text.starts_with(byte_order_mark) { byte_order_mark.size } else { 0 }
  loop {
    quoted = quoted_start(text.bytes[at..])
    if quoted is ['"', ',' | '\n', ..] | ['"', '\r', '\n', ..] and quoted.has('\n') {
      return Ditto { line: text[..at].count("\n") + 1, rows_before: text[..row_start] }
    }

    at += quoted.size
    at += 1 + try text.bytes[at..].find_in(cell_ends)
    if text[at - 1] == '\n' { row_start = at }
  }
}

// Returns the quoted cell that the text starts with, if any, or all of it if that's never closed. A
// doubled quote closes the cell and opens it again.
fn quoted_start(text: [u8]) -> [u8] {
  var size = 0
  while text.get(size) == '"' {
    inside = text[size + 1..].find('"') else return text
    size += inside + 2
  }

  text[..size]
}
