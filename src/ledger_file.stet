// Reads a ledger from one CSV file or more. A row that's in any doubt is refused, since a misread
// amount would make the search confidently wrong.
import csv
import printf
import time { Date }
import unicode
import ./file_error { Error, Problem }
import ./ledger { Discount, Document, Kind, Ledger, Money, Payment }
import ./look_alike { as_name, as_read }
import ./numbers { discount_amount, parse_money }

// The search adds and subtracts a few totals of this size, in 64 bits of cents.
const max_total: Money = 10_000_000_000_000_000

const required_columns: List<Text> = ["type", "reference", "date", "amount"]
const optional_columns: List<Text> = ["discount", "discount_by", "currency"]

const separators: List<csv.Separator> = [',', ';', '\t', '|']
const line_ends = ascii_set("\r\n")

// Some programs end their lines with these, but in CSV they're part of a cell.
const unusual_line_ends: List<Text> = ["\u{b}", "\u{c}", "\u{1e}", "\u{85}", "\u{2028}", "\u{2029}"]

type RowType = document(Kind) | payment

table row_type(word: Str) -> RowType? {
  "invoice"                                  => :document(:invoice)
  "credit note" or "credit_note" or "credit" => :document(:credit_note)
  "payment"                                  => :payment
  else                                       => none
}

// The rows so far, and what's needed to check the next against them.
pub type Rows {
  ledger: Ledger = Ledger { documents: [], payments: [] },
  references: Set<(Kind, Text)> = Set(),
  total: Money = 0,
  currency: Text? = none,
  file: FileStyle = FileStyle {},
}

// What the rows of the file that's being read have kept to so far.
type FileStyle { is_negative: Map<RowType, Bool> = Map(), first_currency: Text? = none }

pub fn Rows.new() -> Rows { Rows {} }

// If the file is refused, some of its rows may have been added.
pub fn Rows.add_file(edit self, text: Str) {
  if has_unusual_line_end(text) { fail Error.unusual_line_end }

  @add_rows(text, separator_of(text))
}

fn Rows.add_rows(edit self, text: Str, separator: csv.Separator) {
  @file = FileStyle {}
  @read_rows(text, separator) catch csv.ParseError(reason) { fail Error.not_csv(reason) }
}

// Returns the documents and the payments, each oldest first, and then in the order they were read.
pub fn Rows.into_ledger(take self) -> Ledger {
  var ledger = take @ledger
  if ledger.documents.is_empty() { fail Error.no_documents }
  if ledger.payments.is_empty() { fail Error.no_payments }

  ledger.documents.sort_by(document => document.date)
  ledger.payments.sort_by(payment => payment.date)
  ledger
}

// The headings as this separator divides them, or none if they aren't valid CSV that way.
fn headings_by(text: Str, separator: csv.Separator) -> List<Text>? {
  var reader = csv.reader(text, separator)
  has_row = reader.next() catch _ { return none }
  if has_row { reader.row } else { [] }
}

// Says whether there's one in the headings, which would then take in the rows after it. Next to a
// quote, it makes the headings unreadable. So this asks whether they'd differ with LF in its place.
fn has_unusual_line_end(text: Str) -> Bool {
  var with_lf: Text = text
  for end in unusual_line_ends { with_lf = with_lf.replace(end, "\n") }
  separators.any(separator => headings_by(text, separator) != headings_by(with_lf, separator))
}

// The separator by which the headings name the most required columns. `csv.guess_separator` goes by
// the rows too, so an address or a bad row can mislead it.
fn separator_of(text: Str) -> csv.Separator {
  likeliest = separators.sorted_by(separator => {
    headings = rough_headings(text, separator)
    (missing_columns(headings).size, -headings.size)
  })

  // The rows only have a say if several separators find all of the columns.
  rivals =
    likeliest.filter(separator => missing_columns(rough_headings(text, separator)).is_empty())
  if rivals.size < 2 { return likeliest[0] }
  rivals.max_by(separator => progress(text, separator)) else panic("there are several")
}

// Divides the headings, and drops their quotes. This gives an answer even if they aren't valid CSV,
// so that the reader can be given the right separator, and say what's really wrong with them.
fn rough_headings(text: Str, separator: csv.Separator) -> List<Text> {
  var headings: List<Text> = [""], is_quoted = false
  for char in text.trim_prefix("\u{feff}").trim_chars(line_ends).chars {
    match char {
      '"' => is_quoted = not is_quoted
      '\r' | '\n' if not is_quoted => break
      _ if char == Char(separator) and not is_quoted => headings.push("")
      else => headings[headings.size - 1].push_char(char)
    }
  }

  headings
}

// How far the file can be read with this separator: the line that stops it, and whether that line
// could at least be divided into its cells.
fn progress(text: Str, separator: csv.Separator) -> (Int, Bool) {
  var rows = Rows.new()
  rows.add_rows(text, separator) catch e {
    return match e {
      :not_csv(reason) => (reason.line, false)
      :bad_row(line, _) | :mixed_currencies(line, _, _) => (line, true)
      else => (1, true)
    }
  }

  (Int.max_value(), true)
}

// `csv.named_reader` would refuse a file in which two of the ignored columns have the same name.
fn Rows.read_rows(edit self, text: Str, separator: csv.Separator) {
  var reader = csv.reader(text, separator)
  names = column_names(if reader.next() { reader.row } else { [] })
  while reader.next() {
    if reader.row.size != names.size {
      fail csv.ParseError { line: reader.line, kind: :wrong_cell_count }
    }

    // A spreadsheet saves an empty row as a line of commas.
    if reader.row.all(each => each.is_blank()) { continue }

    var row = Map<Text, Text>()
    for at, name in names { row[name] = reader.row[at] }
    @add(row, reader.line) catch Problem(problem) { fail Error.bad_row(reader.line, problem) }
  }
}

fn missing_columns(headings: [Text]) -> List<Text> {
  names = headings.map(heading => as_name(heading))
  required_columns.filter(name => not names.has(name))
}

fn column_names(headings: [Text]) -> List<Text> {
  if missing_columns(headings).first() is some(name) { fail Error.missing_column(name) }

  names = headings.map(heading => as_name(heading))
  for name in required_columns + optional_columns {
    if names.count(each => each == name) > 1 { fail Error.repeated_column(name) }
  }

  // `discount_by` is read even by itself, and a date in it is then refused with its row.
  unread = names.find_where(name => name.contains("discount") and name != "discount_by")
  if not names.has("discount") and unread is some(at) { fail Error.unread_discounts(headings[at]) }

  names
}

// An optional column is read as blank if the file doesn't have it.
fn cell(row: Map<Text, Text>, column: Str) -> Text { unicode.trim(row.get(column) else "") }

fn Rows.add(edit self, row: Map<Text, Text>, line: Int) {
  type_of_row = row_type(as_read(cell(row, "type"))) else fail Problem.bad_type

  // This comes before the amount, since another currency's may be written or signed differently.
  // A file without the column says nothing about its currency, so it can go with any other.
  if row.has("currency") { @check_currency(cell(row, "currency"), line) }

  reference = cell(row, "reference")
  if as_read(reference).is_empty() { fail Problem.no_reference }
  if printf.replace_control_chars(reference) != reference { fail Problem.bad_reference }

  date = Date.parse(cell(row, "date")) else fail Problem.bad_date
  amount = @take_amount(type_of_row, cell(row, "amount"))
  discount = parse_discount(amount, cell(row, "discount"), cell(row, "discount_by"))
  if discount is not none and type_of_row != :document(:invoice) { fail Problem.misplaced_discount }

  match type_of_row {
    :payment => @ledger.payments.push(Payment { reference, date, amount })
    :document(kind) => {
      if not @references.add((kind, as_read(reference))) { fail Problem.repeated_reference }

      @ledger.documents.push(Document { kind, reference, date, amount, discount })
    }
  }
}

// A blank differs from a named currency, since exports often leave the home currency blank.
fn Rows.check_currency(edit self, currency: Str, line: Int) {
  if @file.first_currency is some(first) {
    if not is_same_currency(currency, first) { fail Error.mixed_currencies(line, currency, first) }
  } else if @currency is some(earlier) and not is_same_currency(currency, earlier) {
    fail Error.currency_of_another_file(line, currency, earlier)
  } else {
    @file.first_currency = currency
    @currency = currency
  }
}

fn is_same_currency(one: Str, other: Str) -> Bool { one == other or as_name(one) == as_name(other) }

// Returns the amount without its sign. Some statements show credit notes and payments as negative,
// and some don't, so either will do if the file keeps to it.
fn Rows.take_amount(edit self, type_of_row: RowType, text: Str) -> Money {
  written = parse_money(text) else fail Problem.bad_amount
  if written == 0 { fail Problem.zero_amount }
  if written < -max_total or written > max_total { fail Problem.too_large }

  is_negative = written < 0
  if is_negative and type_of_row == :document(:invoice) { fail Problem.negative_invoice }
  if @file.is_negative.get_or_insert(type_of_row, is_negative) != is_negative {
    fail Problem.mixed_signs
  }

  @total += written.abs()
  if @total > max_total { fail Problem.too_large }
  written.abs()
}

fn parse_discount(full: Money, text: Str, deadline_text: Str) -> Discount? {
  if text.is_empty() {
    if not deadline_text.is_empty() { fail Problem.deadline_alone }
    return none
  }

  amount = discount_amount(full, text) else fail Problem.bad_discount
  if amount < 0 or amount >= full { fail Problem.bad_discount }
  if amount == 0 { return none }

  deadline = Date.parse(deadline_text) else fail Problem.bad_deadline
  Discount { amount, deadline }
}
