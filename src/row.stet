// Reads the values in one row of a file. Each fails with a Problem if its cell is in any doubt,
// since a misread amount would make the search confidently wrong.
import printf
import time { Date }
import unicode
import ./file_error { Problem }
import ./ledger { Discount, Kind, Money }
import ./look_alike { as_read }
import ./numbers { discount_amount, parse_money }

pub type Row { pub readonly line: Size, cells: Map<Text, Text> }

pub type RowType = document(Kind) | payment

pub fn Row.new(line: Size, column_names: [Text], cells: [Text]) -> Row {
  var row = Row { line, cells: Map() }
  for at, name in column_names { row.cells[name] = cells[at] }
  row
}

// An optional column is read as blank if the file doesn't have it.
fn Row.cell(self, column: Str) -> Text { unicode.trim(@cells.get(column) else "") }

table type_named(word: Str) -> RowType? {
  "invoice"                                  => :document(:invoice)
  "credit note" or "credit_note" or "credit" => :document(:credit_note)
  "payment"                                  => :payment
  else                                       => none
}

pub fn Row.row_type(self) -> RowType {
  type_named(as_read(@cell("type"))) else fail Problem.bad_type
}

// This is none if the file has no such column, which isn't the same as a blank.
pub fn Row.currency(self) -> Text? {
  if @cells.has("currency") { @cell("currency") } else { none }
}

pub fn Row.reference(self) -> Text {
  reference = @cell("reference")
  if as_read(reference).is_empty() { fail Problem.no_reference }
  if printf.replace_control_chars(reference) != reference { fail Problem.bad_reference }
  reference
}

pub fn Row.date(self) -> Date { Date.parse(@cell("date")) else fail Problem.bad_date }

// The amount, with the sign that it's written with.
pub fn Row.written_amount(self) -> Money {
  amount = parse_money(@cell("amount")) else fail Problem.bad_amount
  if amount == 0 { fail Problem.zero_amount }
  amount
}

pub fn Row.discount(self, full: Money) -> Discount? {
  (text, deadline_text) = (@cell("discount"), @cell("discount_by"))
  if text.is_empty() {
    if not deadline_text.is_empty() { fail Problem.deadline_alone }
    return none
  }

  amount = discount_amount(full, text) else fail Problem.bad_discount
  if amount < 0 or amount >= full { fail Problem.bad_discount }
  if amount == 0 { return none }

  deadline = Date.parse(deadline_text) else fail Problem.bad_deadline
  Discount { amount, deadline }
}
