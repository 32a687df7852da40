import ./ledger { Money }
import ./question { Mark, share }
import ./samples {
  credit_note, daily_invoices, invoice, march, on_day, payment_on_20th, with_discount,
}

// The pattern has a letter for each document: f if it's paid in full, d if it's discounted, - if
// it's left out and x if it's excluded. `mark` goes on those that are paid.
fn suggestion_for(documents: [Document], pattern: Str, mark: Mark) -> (Question, Suggestion) {
  var items = List<Item>(), uses = List<Use>(), total: Money = 0
  for at, document in documents {
    (use, given) = match pattern[at] {
      'f' => (Use.in_full, mark)
      'd' => (Use.discounted, mark)
      'x' => (Use.left_out, Mark.excluded)
      else => (Use.left_out, Mark.unmarked)
    }

    items.push(Item { document, mark: given })
    uses.push(use)
    total += share(document, use)
  }

  asked = Question { payment: payment_on_20th(total), items }
  (asked, Suggestion.of(asked, uses))
}

fn exceptions_of(documents: [Document], pattern: Str, mark: Mark = :unmarked) -> Text {
  (asked, found) = suggestion_for(documents, pattern, mark)
  found.exceptions.map(exception => exception.words(asked)).join("; ")
}

fn five_invoices() -> List<Document> { daily_invoices([100, 200, 300, 400, 500]) }

test "only an invoice inside the run is skipped, and not if it's excluded" {
  expect exceptions_of(five_invoices(), each("fff--", "--f--", "-fxf-")) == ""
  expect exceptions_of(five_invoices(), "-f-f-") == "skips C"
}

test "an invoice of the first or last day isn't skipped" {
  documents = [1, 1, 2, 3, 3].map(day => on_day(day, invoice("I{day}", 10)))
  expect exceptions_of(documents, "f-f-f") == "" and exceptions_of(documents, "f---f") == "skips I2"
}

test "invoices are scattered only if more are skipped than paid" {
  expect exceptions_of(five_invoices(), "f-x-f") == "skips B; skips D"
  expect exceptions_of(five_invoices(), "f---f")
    == "pays A as a scattered invoice; pays E as a scattered invoice"
}

test "a credit note is never skipped, and doesn't set the dates" {
  var documents = five_invoices()
  documents[0] = credit_note("N", 50)
  documents[3] = on_day(4, credit_note("K", 7))
  (_, found) = suggestion_for(documents, "f-f-f", :unmarked)
  expect found.exceptions.is_empty() and found.documents == 3
  expect (found.oldest, found.newest) == (march(3), march(5))
}

test "a discount is missed if it was earned, unless the invoice is pinned in full" {
  (earned, expired) =
    (with_discount(invoice("A", 100), 2, 20), with_discount(invoice("A", 100), 2, 19))
  expect exceptions_of([earned], "f", each(:unmarked, :pinned)) == "misses the discount on A"
  expect exceptions_of([earned], "f", :pinned_in_full) == ""
  expect exceptions_of([earned], "d") == "" and exceptions_of([expired], "f") == ""
}

test "a document is later from the day after the payment, unless it's pinned in any way" {
  documents = [on_day(20, invoice("A", 100)), on_day(21, credit_note("N", 5))]
  expect exceptions_of(documents, "ff") == "has credit note N, dated later than the payment"
  expect exceptions_of(documents, "f-") == ""

  late = on_day(21, with_discount(invoice("L", 100), 2, 31))
  expect exceptions_of([late], "f")
    == "misses the discount on L; has invoice L, dated later than the payment"
  expect exceptions_of([late], "d", each(:pinned, :pinned_discounted)) == ""
  expect exceptions_of([late], "f", :pinned_in_full) == ""
}
