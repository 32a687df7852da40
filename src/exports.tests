// Draws tables of cells, writes them in the ways that another program might export them, and checks
// that how they're written makes no difference to what's read.
import random { Rng }
import ./drawn { one_of }
import ./ledger { Ledger }
import ./samples { parse_files, refusal }

const separators: List<Str> = [",", ";", "\t", "|"]

const unusual_ends: List<Str> = ["\u{b}", "\u{c}", "\u{1e}", "\u{85}", "\u{2028}", "\u{2029}"]

// Beside this, any file may have only its headings.
const other_file = "type,reference,date,amount\ninvoice,I,2026-03-01,5\npayment,P,2026-03-20,5"

// The first row has the headings. The four columns that are read come first, until it's shuffled.
data Sheet { rows: List<List<Text>> }

fn draw_sheet(edit rng: Rng) -> Sheet {
  var rows: List<List<Text>> = [["type", "reference", "date", "amount"]]
  for number in 0..one_of(edit rng, [0, 1, 2, 3, 5, 10, 40]) {
    kind = one_of(edit rng, ["invoice", "credit note", "payment"])
    rows.push([kind, "R{number}", "2026-03-01", one_of(edit rng, ["100", "1,250.00"])])
  }

  Sheet { rows }
}

fn Sheet.add_column(edit self, heading: Str, cells: [Text]) {
  @rows[0].push(heading)
  for at, cell in cells { @rows[at + 1].push(cell) }
}

fn Sheet.shuffle_columns(edit self, edit rng: Rng) {
  var order = List.filled_by(@rows[0].size, at => Size(at))
  rng.shuffle(edit order)
  @rows = @rows.map(row => order.map(column => row[column]))
}

// Returns each row's text. A cell is quoted if it has to be, and in some files others are too.
fn Sheet.row_texts(self, edit rng: Rng, separator: Str) -> List<Text> {
  quoted_in_4 = one_of(edit rng, [0, 0, 1, 4])
  @rows.map(row => {
    cells = row.map(cell => {
      needs_quotes = [separator, "\"", "\r", "\n"].any(special => cell.contains(special))
      if needs_quotes or rng.below(4) < quoted_in_4 { quoted(cell) } else { cell }
    })

    cells.join(separator)
  })
}

fn quoted(cell: Str) -> Text { "\"" + cell.replace("\"", "\"\"") + "\"" }

// What the sheet should be read as, from the plainest way to write its first four columns.
fn Sheet.meaning(self) -> Ledger {
  lines = @rows.map(row => row[..4].map(cell => quoted(cell)).join(","))
  parse_files([other_file, lines.join("\n")])
}

fn expect_loads(file: Str, meant: Ledger) { expect parse_files([other_file, file]) == meant }

test "all of a file's rows are read, or else it's refused for how its lines end" (seed: u32) {
  var rng = random.new(seed)
  var sheet = draw_sheet(edit rng)
  meant = sheet.meaning()
  for _ in 0..rng.below(3) {
    heading = one_of(edit rng, ["note", "", "Customer\nname"])
    sheet.add_column(heading, sheet.rows[1..].map(_ => one_of(edit rng, ["", "x"])))
  }

  if rng.below(2) == 0 { sheet.shuffle_columns(edit rng) }
  rows = sheet.row_texts(edit rng, one_of(edit rng, separators))
  start = one_of(edit rng, ["", "", "\u{feff}", "\r\n"])
  has_last_end = rows.size == 1 or rng.below(2) == 0
  for end in ["\n", "\r\n", "\r"] + unusual_ends {
    file = start + rows.join(end) + if has_last_end { end } else { "" }
    if end.ends_with("\n") {
      expect_loads(file, meant)
    } else {
      expect refusal([other_file, file]).contains("to end in LF or CRLF")
    }
  }
}

// Draws text that's thick with one separator, and may have the others, quotes and line breaks.
fn draw_text(edit rng: Rng, separator: Str, others: [Str]) -> Text {
  pieces: List<Str> = separators + ["\"", "\n", "\r\n", "\r", " ", "Leeds", "4"] + others
  var text = ""
  for _ in 0..rng.below(16) {
    text.add(if rng.below(2) == 0 { "x{separator}" } else { one_of(edit rng, pieces) })
  }

  text
}

// Adds up to three columns that should be ignored, and puts all of the columns in any order.
fn Sheet.add_clutter(edit self, edit rng: Rng) {
  for _ in 0..rng.below(4) {
    rival = one_of(edit rng, separators)
    heading = if rng.below(2) == 0 { "note" } else { draw_text(edit rng, rival, []) }
    false_headings = "\ntype,reference,date,amount\n".replace(",", rival)
    cells = @rows[1..].map(_ => draw_text(edit rng, rival, unusual_ends + [false_headings[..]]))
    @add_column(heading, cells)
  }

  @shuffle_columns(edit rng)
}

fn Sheet.file(self, edit rng: Rng, separator: Str) -> Text {
  end = one_of(edit rng, ["\n", "\r\n"])
  start = one_of(edit rng, ["", "\u{feff}"]) + one_of(edit rng, ["", "", end])
  start + @row_texts(edit rng, separator).join(end) + one_of(edit rng, ["", end])
}

test "a good file loads, whatever its ignored headings and cells hold" (seed: u32) {
  var rng = random.new(seed)
  var sheet = draw_sheet(edit rng)
  meant = sheet.meaning()
  sheet.add_clutter(edit rng)
  for separator in separators { expect_loads(sheet.file(edit rng, separator), meant) }
}

test "a good file loads even if another separator would find the four columns too" (seed: u32) {
  var rng = random.new(seed)
  var sheet = draw_sheet(edit rng)
  meant = sheet.meaning()
  heading = "x,type,reference,date,amount,y".replace(",", one_of(edit rng, separators))
  sheet.add_column(heading, sheet.rows[1..].map(_ => one_of(edit rng, ["", heading[..]])))
  sheet.add_clutter(edit rng)
  for separator in separators { expect_loads(sheet.file(edit rng, separator), meant) }
}

test "a missing column is named, whatever the ignored headings and cells hold" (seed: u32) {
  var rng = random.new(seed)
  var sheet = draw_sheet(edit rng)
  missing = replace(edit sheet.rows[0][rng.below(4)], "other")
  sheet.add_clutter(edit rng)
  for separator in separators {
    expect refusal([other_file, sheet.file(edit rng, separator)])
      == "the first line has to name a column \"{missing}\""
  }
}

// Returns a bad row to put in place of this one, and the message that it should get on this line.
fn spoiled(edit rng: Rng, row: Str, separator: Str, line: Int) -> (Text, Text) {
  wrong_count = "a row has a different number of cells than the header, on line {line}"
  match rng.below(4) {
    0 => (one_of(edit rng, ["March", " "]), wrong_count)
    1 => ("{row}{separator}x", wrong_count)
    2 => ("5\" pipe{separator}{row}", "an unquoted cell contains a quote, on line {line} ")
    else => (row.replace("2026-03-01", "2026-02-30"), "line {line}: the date has to be a real one")
  }
}

test "under good headings, the first bad row is reported with its line" (seed: u32) {
  var rng = random.new(seed)
  var sheet = draw_sheet(edit rng)
  sheet.rows.push(["invoice", "Z", "2026-03-01", "1,250.00"])
  sheet.add_clutter(edit rng)
  for separator in separators {
    var rows = sheet.row_texts(edit rng, separator)
    first_bad = 1 + rng.below(rows.size - 1)
    line = 1 + rows[..first_bad].sum(row => 1 + row.count("\n"))
    (row, message) = spoiled(edit rng, rows[first_bad], separator, line)
    rows[first_bad] = row
    for edit later in rows[first_bad + 1..] {
      if rng.below(4) == 0 { later = spoiled(edit rng, later, separator, 0).0 }
    }

    expect refusal([other_file, rows.join("\n")]).starts_with(message)
  }
}
