// Splits a CSV file into rows, however a spreadsheet has saved it. A row is always one line.
import csv

// This is as wide as a spreadsheet can be.
const max_cells = 16_384

// If it's `unreadable`, that has a sentence on why, and there are no cells.
pub data Row { line: Int, cells: List<Text>, unreadable: Text? = none }

// Rows with nothing in them are left out, and the header is the first of the rest.
pub data Sheet { header: Row, rows: List<Row> }

// It stops after `max_rows` below the header, and returns none if there's no header.
pub fn read(bytes: [u8], max_rows: Int) -> Sheet? {
  text = with_plain_line_ends(text_of(bytes))
  var reader = csv.line_reader(separator_of(text)), header: Row? = none, rows = List<Row>()
  reader.max_cells = max_cells
  for line in text.split('\n') {
    if rows.size >= max_rows { break }
    row = row_on(line, edit reader) else continue
    if header is none { header = row } else { rows.push(row) }
  }

  Sheet { header: try header, rows }
}

// Excel's plain CSV is in Windows-1252. That's Latin-1, but for a few characters that a name seldom
// has, and the curly apostrophes, which it often does.
fn text_of(bytes: [u8]) -> Text {
  if bytes.utf8() is some(text) { return text }
  Text.from_latin1(bytes).replace("\u{91}", "‘").replace("\u{92}", "’")
}

// A Windows program that writes CR LF to a text file gets CR CR LF. Counting that as two line ends
// would name the wrong lines in a refusal.
fn with_plain_line_ends(text: Str) -> Text {
  text.replace("\r\r\n", "\n").replace("\r\n", "\n").replace("\r", "\n")
}

// This can't wait for `read` to find the header, since it takes the separator to tell whether a
// line such as ";;;" is empty. So it goes by the first line with a letter, which is the header of
// any file whose columns have names. A quote that's left open on a later line would mislead the
// guess.
fn separator_of(text: Str) -> csv.Separator {
  for line in text.split('\n') {
    if line.bytes.any(it => it is 'a'..='z' | 'A'..='Z') { return csv.guess_separator(line) }
  }

  ','
}

// Returns none if the line has nothing in it.
fn row_on(line: Str, edit reader: csv.LineReader) -> Row? {
  step = reader.add_line(line)

  // After an open quote, the reader would take the lines below into that cell. Ending the row here
  // has it report the quote instead, and start afresh on the next line.
  ending = reader.end()
  match if step is :need_input { ending } else { step } {
    :row if reader.row.any(cell => not cell.is_blank()) => Row {
      line: reader.line,
      cells: reader.row,
    }
    :invalid(kind) => Row {
      line: reader.line,
      cells: [],
      unreadable: "It can't be read, since {kind.message()}.",
    }
    else => none
  }
}
