// Short ways to write documents and payments in tests. Every date is a day of March 2026.
import time { Date }
import ./ledger { Discount, Document, Ledger, Money, Payment }
import ./ledger_builder { LedgerBuilder }
import ./ledger_file

// Enough memory for any search that a test expects to finish.
pub const plenty = 64 << 20

pub fn march(day: Int) -> Date { Date.of(2026, 3, day) else panic("March has no day {day}") }

pub fn invoice(reference: Str, amount: Money) -> Document {
  Document { kind: :invoice, reference, date: march(1), amount }
}

pub fn credit_note(reference: Str, amount: Money) -> Document {
  Document { kind: :credit_note, reference, date: march(1), amount }
}

pub fn with_discount(document: Document, amount: Money, deadline: Int) -> Document {
  Document { ..document, discount: Discount { amount, deadline: march(deadline) } }
}

pub fn payment_on_10th(amount: Money) -> Payment {
  Payment { reference: "PAY", date: march(10), amount }
}

pub fn payment_on_20th(amount: Money) -> Payment {
  Payment { ..payment_on_10th(amount), date: march(20) }
}

pub fn on_day(day: Int, document: Document) -> Document {
  Document { ..document, date: march(day) }
}

// Invoices A, B, C and so on, a day apart from the 1st.
pub fn daily_invoices(amounts: [Money]) -> List<Document> {
  List.filled_by(amounts.size, at => on_day(at + 1, invoice("{Char(u8('A' + at))}", amounts[at])))
}

// Reads a ledger from the text of each of its files.
pub fn parse_files(files: [Text]) -> Ledger {
  var builder = LedgerBuilder.new()
  for text in files { ledger_file.read_into(edit builder, text) }
  builder.finish()
}

// Returns the message that the files are refused with.
pub fn refusal(files: [Text]) -> Text {
  _ = parse_files(files) catch e { return e.message() }
  panic("the files weren't refused")
}
