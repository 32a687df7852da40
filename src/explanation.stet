// The note that tells the supplier what a payment settled.
import printf
import unicode
import ./ledger { Document, Money, Payment, money_text }
import ./question { Question, Use, explains, share }

const alignments: List<unicode.Align> = [:left, :left, :right, :right, :right]

pub fn write(question: Question, uses: [Use], supplier: Str?) -> Text {
  proved require explains(question, uses)
  claim result.contains(opening(question.payment))
  claim result.contains(unicode.format_table(table_rows(question, uses), alignments))

  var notes = ""
  for at, use in uses {
    if use == :discounted { notes.add(discount_note(question.items[at].document)) }
  }

  var text = ""
  if supplier is some(name) { text.add("To: {printf.replace_control_chars(name)}\n\n") }
  text.add("{opening(question.payment)}\n\n")
  text.add(unicode.format_table(table_rows(question, uses), alignments))
  if not notes.is_empty() {
    text.add("\nEarly payment discounts were taken within their terms:\n{notes}")
  }

  text.add("\nPlease apply the payment to these documents on our account.\n")
  text
}

fn opening(payment: Payment) -> Text {
  "Our payment {payment.reference} of {money_text(payment.amount)} on {payment.date} covered:"
}

fn table_rows(question: Question, uses: [Use]) -> List<List<Text>> {
  proved require uses.size == question.items.size

  // Between the titles and the total are the combination's documents, once each, and no others.
  spec used = range_list(0, uses.size).filter(at => uses[at] != :left_out)
  claim result.size == used.size + 2
  claim every line, at in used {
    result[line + 1] == row(question.items[at].document, uses[at])
  }

  claim if explains(question, uses) {
    result[result.size - 1].last() == money_text(question.payment.amount)
  }

  var rows: List<List<Text>> = [["Document", "Date", "Amount", "Discount", "Paid"]]
  var total: Money = 0
  for at, use in uses {
    if use == :left_out { continue }
    document = question.items[at].document
    rows.push(row(document, use))
    total += share(document, use)
  }

  rows.push(["Total", "", "", "", money_text(total)])
  rows
}

fn row(document: Document, use: Use) -> List<Text> {
  // A row names its document and what was paid on it, and shows no discount that wasn't taken.
  claim result.size == 5 and result[0].ends_with(document.reference)
  claim result[4] == money_text(share(document, use))
  claim use == :discounted or result[3].is_empty()

  // The supplier can check the other figures against the document.
  claim result[2] == money_text(share(document, :in_full))
  claim if use == :discounted and document.discount is some(terms) {
    result[3] == money_text(-terms.amount)
  }

  (full, paid) = (document.signed_amount(), share(document, use))
  [
    document.name(),
    "{document.date}",
    money_text(full),
    if use == :discounted { money_text(paid - full) } else { "" },
    money_text(paid),
  ]
}

fn discount_note(document: Document) -> Text {
  terms = document.discount else panic("a discounted invoice has terms")
  "  {document.reference}: {money_text(terms.amount)} off if paid by {terms.deadline}\n"
}
