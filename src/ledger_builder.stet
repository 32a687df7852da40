// Gathers rows into a ledger, and keeps the rules that hold between rows and between files.
import ./file_error { Error, Problem }
import ./ledger { Document, Kind, Ledger, Money, Payment }
import ./look_alike { as_name, as_read }
import ./row { Row, RowType }

// The search adds and subtracts a few totals of this size, in 64 bits of cents.
const max_total: Money = 10_000_000_000_000_000

// The rows so far, and what's needed to check the next against them.
pub type LedgerBuilder {
  ledger: Ledger = Ledger { documents: [], payments: [] },
  references: Set<(Kind, Text)> = Set(),
  total: Money = 0,
  currency: Text? = none,
  file: FileStyle = FileStyle {},
}

// What the rows of the file that's being read have kept to so far.
type FileStyle { is_negative: Map<RowType, Bool> = Map(), first_currency: Text? = none }

pub fn LedgerBuilder.new() -> LedgerBuilder { LedgerBuilder {} }

pub fn LedgerBuilder.start_file(edit self) { @file = FileStyle {} }

// A row with several faults is refused for the first that's checked here.
pub fn LedgerBuilder.add_row(edit self, row: Row) {
  row_type = row.row_type()

  // This comes before the amount, since another currency's may be written or signed differently.
  // A file without the column says nothing about its currency, so it can go with any other.
  if row.currency() is some(currency) { @keep_to_currency(currency, row.line) }

  reference = row.reference()
  date = row.date()
  written = row.written_amount()
  if not -max_total <= written <= max_total { fail Problem.too_large }
  @keep_to_sign(row_type, is_negative: written < 0)

  amount = written.abs()
  @total += amount
  if @total > max_total { fail Problem.too_large }

  discount = row.discount(amount)
  if discount is not none and row_type != :document(:invoice) { fail Problem.misplaced_discount }

  match row_type {
    :payment => @ledger.payments.push(Payment { reference, date, amount })
    :document(kind) => {
      if not @references.add((kind, as_read(reference))) { fail Problem.repeated_reference }
      @ledger.documents.push(Document { kind, reference, date, amount, discount })
    }
  }
}

// Returns the documents and the payments, each oldest first, and then in the order they were read.
pub fn LedgerBuilder.finish(take self) -> Ledger {
  var ledger = take @ledger
  if ledger.documents.is_empty() { fail Error.no_documents }
  if ledger.payments.is_empty() { fail Error.no_payments }

  ledger.documents.sort_by(document => document.date)
  ledger.payments.sort_by(payment => payment.date)
  ledger
}

// A blank differs from a named currency, since exports often leave the home currency blank.
fn LedgerBuilder.keep_to_currency(edit self, currency: Str, line: Int) {
  if @file.first_currency is some(first) {
    if not is_same_currency(currency, first) { fail Error.mixed_currencies(line, currency, first) }
  } else if @currency is some(earlier) and not is_same_currency(currency, earlier) {
    fail Error.currency_of_another_file(line, currency, earlier)
  } else {
    @file.first_currency = currency
    @currency = currency
  }
}

fn is_same_currency(one: Str, other: Str) -> Bool { one == other or as_name(one) == as_name(other) }

// Some statements show credit notes and payments as negative, and some don't, so either will do if
// the file keeps to it.
fn LedgerBuilder.keep_to_sign(edit self, row_type: RowType, is_negative: Bool) {
  if is_negative and row_type == :document(:invoice) { fail Problem.negative_invoice }
  if @file.is_negative.get_or_insert(row_type, is_negative) != is_negative {
    fail Problem.mixed_signs
  }
}
