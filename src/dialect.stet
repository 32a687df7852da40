// Works out from its headings how a file is written: what ends a line, and what separates cells.
import csv
import ./columns
import ./sheet { Sheet }

const separators: List<csv.Separator> = [',', ';', '\t', '|']
const line_ends = ascii_set("\r\n")

// Some programs end their lines with these, but in CSV they're part of a cell.
const unusual_line_ends: List<Text> = ["\u{b}", "\u{c}", "\u{1e}", "\u{85}", "\u{2028}", "\u{2029}"]

// Says whether there's one in the headings, which would then take in the rows after it. Next to a
// quote, it makes the headings unreadable. So this asks whether they'd differ with LF in its place.
pub fn has_unusual_line_end(text: Str) -> Bool {
  var with_lf: Text = text
  for end in unusual_line_ends { with_lf = with_lf.replace(end, "\n") }
  separators.any(separator => {
    as_written = Sheet.open(text, separator).headings catch _ { none }
    as_mended = Sheet.open(with_lf, separator).headings catch _ { none }
    as_written != as_mended
  })
}

// The separators by which the headings name all of the required columns, or if there's none, the
// one by which they name the most. `csv.guess_separator` goes by the rows too, so an address or a
// bad row can mislead it.
pub fn likely_separators(text: Str) -> List<csv.Separator> {
  ranked = separators.sorted_by(separator => {
    headings = rough_headings(text, separator)
    (columns.missing(headings).size, -headings.size)
  })

  complete = ranked.filter(separator => columns.missing(rough_headings(text, separator)).is_empty())
  if complete.is_empty() { [ranked[0]] } else { complete }
}

// Divides the headings, and drops their quotes. Unlike a Sheet, this gives an answer even if they
// aren't valid CSV, so that a Sheet can be given the right separator, and say what's really wrong.
fn rough_headings(text: Str, separator: csv.Separator) -> List<Text> {
  var headings: List<Text> = [""], is_quoted = false
  for char in text.trim_prefix("\u{feff}").trim_chars(line_ends).chars {
    match char {
      '"' => is_quoted = not is_quoted
      '\r' | '\n' if not is_quoted => break
      _ if char == Char(separator) and not is_quoted => headings.push("")
      else => headings[headings.size - 1].push_char(char)
    }
  }

  headings
}
