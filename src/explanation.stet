// The note that tells the supplier what a payment settled.
import printf
import unicode
import ./ledger { Document, Money, Payment, money_text }
import ./question { Question, Use, explains, share }

pub fn write(question: Question, uses: [Use], supplier: Str?) -> Text {
  proved require explains(question, uses)

  var rows: List<List<Text>> = [["Document", "Date", "Amount", "Discount", "Paid"]]
  var notes = "", total: Money = 0
  for at, use in uses {
    if use == :left_out { continue }
    document = question.items[at].document
    rows.push(row(document, use))
    total += share(document, use)
    if use == :discounted { notes.add(discount_note(document)) }
  }

  rows.push(["Total", "", "", "", money_text(total)])

  var text = ""
  if supplier is some(name) { text.add("To: {printf.replace_control_chars(name)}\n\n") }
  text.add("{opening(question.payment)}\n\n")
  text.add(unicode.format_table(rows, [:left, :left, :right, :right, :right]))
  if not notes.is_empty() {
    text.add("\nEarly payment discounts were taken within their terms:\n{notes}")
  }

  text.add("\nPlease apply the payment to these documents on our account.\n")
  text
}

fn opening(payment: Payment) -> Text {
  "Our payment {payment.reference} of {money_text(payment.amount)} on {payment.date} covered:"
}

fn row(document: Document, use: Use) -> List<Text> {
  (full, paid) = (document.signed_amount(), share(document, use))
  [
    "{document.kind.title} {document.reference}",
    "{document.date}",
    money_text(full),
    if use == :discounted { money_text(paid - full) } else { "" },
    money_text(paid),
  ]
}

fn discount_note(document: Document) -> Text {
  terms = document.discount else panic("a discounted invoice has terms")
  "  {document.reference}: {money_text(terms.amount)} off if paid by {terms.deadline}\n"
}
