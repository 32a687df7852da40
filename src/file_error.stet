// Why a ledger's files can be refused, and what the clerk is then told.
import csv
import ./look_alike { as_read }

pub table Problem    | message: Str {
  bad_type           | "the type has to be invoice, credit note or payment"
  no_reference       | "the reference is blank"
  bad_reference      | "the reference has a control character in it"
  repeated_reference | "that document is already listed, and mustn't be counted twice"
  bad_date           | "the date has to be a real one, written like 2026-03-31"
  bad_amount         | "the amount has to be written like 1234.50 or 1,234.50"
  zero_amount        | "the amount is zero"
  negative_invoice   | "an invoice can't be negative, so list it as a credit note"
  mixed_signs        | "the sign differs from earlier rows of this type, so it may be a reversal"
  too_large          | "the amounts are too large to add up"
  bad_discount       | "the discount has to be written like 2% or 12.50, and be below the amount"
  bad_deadline       | "a discount needs a discount_by date, written like 2026-03-31"
  deadline_alone     | "there's a discount_by date but no discount"
  misplaced_discount | "only an invoice can have a discount"
}

pub type Error =
  | not_csv(csv.ParseError)
  | unusual_line_end
  | missing_column(Text)
  | repeated_column(Text)
  | unread_discounts(heading: Text)
  | bad_row(line: Int, problem: Problem)
  | mixed_currencies(line: Int, found: Text, first: Text)
  | currency_of_another_file(line: Int, found: Text, earlier: Text)
  | no_documents
  | no_payments

pub fn Error.message(self) -> Text {
  match self {
    :not_csv(reason) => "{reason}"
    :unusual_line_end =>
      "line 1: there's an unusual line end in the headings, but lines have to end in LF or CRLF"
    :missing_column(name) => "the first line has to name a column \"{name}\""
    :repeated_column(name) => "the first line names two columns \"{name}\""
    :unread_discounts(heading) => "the column \"{heading}\" would be ignored. Discounts are read "
      + "from \"discount\" and \"discount_by\", and a percentage needs its % sign"
    :bad_row(line, problem) => "line {line}: {problem.message}"
    :mixed_currencies(line, found, first) => "line {line}: the currency is {currency_text(found)}, "
      + "but it's {currency_text(first)} on the first document or payment. A file can have only "
      + "one currency"
    :currency_of_another_file(line, found, earlier) =>
      "line {line}: the currency is {currency_text(found)}, but it's {currency_text(earlier)} in "
        + "an earlier file. The files can have only one currency between them"
    :no_documents => "there are no invoices or credit notes"
    :no_payments => "there are no payments"
  }
}

fn currency_text(currency: Str) -> Text {
  if as_read(currency).is_empty() { "blank" } else { "\"{currency}\"" }
}
