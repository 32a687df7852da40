// Reads a ledger from one CSV file or more. A row that's in any doubt is refused, since a misread
// amount would make the search confidently wrong.
import csv
import printf
import time { Date }
import unicode
import ./columns
import ./dialect
import ./file_error { Error, Problem }
import ./ledger { Discount, Document, Kind, Ledger, Money, Payment }
import ./look_alike { as_name, as_read }
import ./numbers { discount_amount, parse_money }
import ./sheet { Sheet }

// The search adds and subtracts a few totals of this size, in 64 bits of cents.
const max_total: Money = 10_000_000_000_000_000

type RowType = document(Kind) | payment

table row_type(word: Str) -> RowType? {
  "invoice"                                  => :document(:invoice)
  "credit note" or "credit_note" or "credit" => :document(:credit_note)
  "payment"                                  => :payment
  else                                       => none
}

// The rows so far, and what's needed to check the next against them.
pub type Rows {
  ledger: Ledger = Ledger { documents: [], payments: [] },
  references: Set<(Kind, Text)> = Set(),
  total: Money = 0,
  currency: Text? = none,
  file: FileStyle = FileStyle {},
}

// What the rows of the file that's being read have kept to so far.
type FileStyle { is_negative: Map<RowType, Bool> = Map(), first_currency: Text? = none }

pub fn Rows.new() -> Rows { Rows {} }

// If the file is refused, some of its rows may have been added.
pub fn Rows.add_file(edit self, text: Str) {
  if dialect.has_unusual_line_end(text) { fail Error.unusual_line_end }

  @read_rows(text, separator_of(text))
}

// Returns the documents and the payments, each oldest first, and then in the order they were read.
pub fn Rows.into_ledger(take self) -> Ledger {
  var ledger = take @ledger
  if ledger.documents.is_empty() { fail Error.no_documents }
  if ledger.payments.is_empty() { fail Error.no_payments }

  ledger.documents.sort_by(document => document.date)
  ledger.payments.sort_by(payment => payment.date)
  ledger
}

// The rows only have a say if the headings leave several separators to choose from.
fn separator_of(text: Str) -> csv.Separator {
  likely = dialect.likely_separators(text)
  if likely is [only] { return only }
  likely.max_by(separator => progress(text, separator)) else panic("one is always likely")
}

// How far a file can be read: the line that stops it, and whether that line could at least be
// divided into its cells. More is further.
data Progress { line: Int, has_cells: Bool }

Progress is Ordered

fn progress(text: Str, separator: csv.Separator) -> Progress {
  var rows = Rows.new()
  rows.read_rows(text, separator) catch e {
    return match e {
      :not_csv(reason) => Progress { line: reason.line, has_cells: false }
      :bad_row(line, _) | :mixed_currencies(line, _, _) => Progress { line, has_cells: true }
      else => Progress { line: 1, has_cells: true }
    }
  }

  Progress { line: Int.max_value(), has_cells: true }
}

fn Rows.read_rows(edit self, text: Str, separator: csv.Separator) {
  var sheet = Sheet.open(text, separator)
  names = columns.checked_names(sheet.headings)
  @file = FileStyle {}
  while sheet.next_row() {
    var row = Map<Text, Text>()
    for at, name in names { row[name] = sheet.cells()[at] }
    @add(row, sheet.line()) catch Problem(problem) { fail Error.bad_row(sheet.line(), problem) }
  }
}

// An optional column is read as blank if the file doesn't have it.
fn cell(row: Map<Text, Text>, column: Str) -> Text { unicode.trim(row.get(column) else "") }

fn Rows.add(edit self, row: Map<Text, Text>, line: Int) {
  type_of_row = row_type(as_read(cell(row, "type"))) else fail Problem.bad_type

  // This comes before the amount, since another currency's may be written or signed differently.
  // A file without the column says nothing about its currency, so it can go with any other.
  if row.has("currency") { @check_currency(cell(row, "currency"), line) }

  reference = cell(row, "reference")
  if as_read(reference).is_empty() { fail Problem.no_reference }
  if printf.replace_control_chars(reference) != reference { fail Problem.bad_reference }

  date = Date.parse(cell(row, "date")) else fail Problem.bad_date
  amount = @take_amount(type_of_row, cell(row, "amount"))
  discount = parse_discount(amount, cell(row, "discount"), cell(row, "discount_by"))
  if discount is not none and type_of_row != :document(:invoice) { fail Problem.misplaced_discount }

  match type_of_row {
    :payment => @ledger.payments.push(Payment { reference, date, amount })
    :document(kind) => {
      if not @references.add((kind, as_read(reference))) { fail Problem.repeated_reference }

      @ledger.documents.push(Document { kind, reference, date, amount, discount })
    }
  }
}

// A blank differs from a named currency, since exports often leave the home currency blank.
fn Rows.check_currency(edit self, currency: Str, line: Int) {
  if @file.first_currency is some(first) {
    if not is_same_currency(currency, first) { fail Error.mixed_currencies(line, currency, first) }
  } else if @currency is some(earlier) and not is_same_currency(currency, earlier) {
    fail Error.currency_of_another_file(line, currency, earlier)
  } else {
    @file.first_currency = currency
    @currency = currency
  }
}

fn is_same_currency(one: Str, other: Str) -> Bool { one == other or as_name(one) == as_name(other) }

// Returns the amount without its sign. Some statements show credit notes and payments as negative,
// and some don't, so either will do if the file keeps to it.
fn Rows.take_amount(edit self, type_of_row: RowType, text: Str) -> Money {
  written = parse_money(text) else fail Problem.bad_amount
  if written == 0 { fail Problem.zero_amount }
  if written < -max_total or written > max_total { fail Problem.too_large }

  is_negative = written < 0
  if is_negative and type_of_row == :document(:invoice) { fail Problem.negative_invoice }
  if @file.is_negative.get_or_insert(type_of_row, is_negative) != is_negative {
    fail Problem.mixed_signs
  }

  @total += written.abs()
  if @total > max_total { fail Problem.too_large }
  written.abs()
}

fn parse_discount(full: Money, text: Str, deadline_text: Str) -> Discount? {
  if text.is_empty() {
    if not deadline_text.is_empty() { fail Problem.deadline_alone }
    return none
  }

  amount = discount_amount(full, text) else fail Problem.bad_discount
  if amount < 0 or amount >= full { fail Problem.bad_discount }
  if amount == 0 { return none }

  deadline = Date.parse(deadline_text) else fail Problem.bad_deadline
  Discount { amount, deadline }
}
