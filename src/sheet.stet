// Divides a CSV file into its headings and rows, given its separator.
import csv
import ./file_error { Error }

// `csv.named_reader` would refuse a file in which two of the ignored columns have the same name.
pub type Sheet { pub readonly headings: List<Text>, reader: csv.Reader }

// Reads as far as the headings. A file with nothing in it has none.
pub fn Sheet.open(text: Str, separator: csv.Separator) -> Sheet {
  var reader = csv.reader(text, separator)
  headings: List<Text> = if advance(edit reader) { reader.row } else { [] }
  Sheet { headings, reader }
}

// Moves to the next row that isn't blank, and returns false if there is none.
pub fn Sheet.next_row(edit self) -> Bool {
  while advance(edit @reader) {
    if @reader.row.size != @headings.size {
      fail Error.not_csv(csv.ParseError { line: @reader.line, kind: :wrong_cell_count })
    }

    // A spreadsheet saves an empty row as a line of commas.
    if not @reader.row.all(cell => cell.is_blank()) { return true }
  }

  false
}

// The current row has one cell for each heading.
pub fn Sheet.cells(self) -> [Text] { @reader.row }

// The line on which the current row starts.
pub fn Sheet.line(self) -> Size { @reader.line }

fn advance(edit reader: csv.Reader) -> Bool {
  reader.next() catch reason { fail Error.not_csv(reason) }
}
