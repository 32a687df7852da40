// Reads one of a ledger's CSV files: it chooses the separator, checks the headings, and gives each
// row to the builder.
import csv
import ./columns
import ./dialect
import ./file_error { Error, Problem }
import ./ledger_builder { LedgerBuilder }
import ./row { Row }
import ./sheet { Sheet }

// If the file is refused, some of its rows may have been added.
pub fn read_into(edit builder: LedgerBuilder, text: Str) {
  if dialect.has_unusual_line_end(text) { fail Error.unusual_line_end }

  read_with_separator(edit builder, text, choose_separator(text))
}

fn read_with_separator(edit builder: LedgerBuilder, text: Str, separator: csv.Separator) {
  var sheet = Sheet.open(text, separator)
  names = columns.checked_names(sheet.headings)
  builder.start_file()
  while sheet.next_row() {
    row = Row.new(sheet.line(), names, sheet.cells())
    builder.add_row(row) catch Problem(problem) { fail Error.bad_row(row.line, problem) }
  }
}

// The rows only have a say if the headings leave several separators to choose from.
fn choose_separator(text: Str) -> csv.Separator {
  likely = dialect.likely_separators(text)
  if likely is [only] { return only }
  likely.max_by(separator => progress(text, separator)) else panic("one is always likely")
}

// How far a file can be read: the line that stops it, and whether that line could at least be
// divided into its cells. More is further.
data Progress { line: Int, has_cells: Bool }

Progress is Ordered

fn progress(text: Str, separator: csv.Separator) -> Progress {
  var trial = LedgerBuilder.new()
  read_with_separator(edit trial, text, separator) catch e {
    return match e {
      :not_csv(reason) => Progress { line: reason.line, has_cells: false }
      :bad_row(line, _) | :mixed_currencies(line, _, _) => Progress { line, has_cells: true }
      else => Progress { line: 1, has_cells: true }
    }
  }

  Progress { line: Int.max_value(), has_cells: true }
}
