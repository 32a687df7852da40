# What This Payment Covered

An old payment is on a supplier's statement, with no note of what it settled. This terminal program
finds the combinations of open invoices and credit notes that add up to it, allowing for early
payment discounts. It separates the documents that are in every combination, in some and in none.
Pin or exclude documents until you have the right combination, and print it for the supplier.

    stet build
    tmp/main examples/ledger.csv
    tmp/main examples/ledger.csv --supplier "Acme Ltd" > explanation.txt

To try it, press Enter to pick the first payment, which four combinations fit. Press `l` to exclude
what's dated after it, and `n` and `p` to pin one of two equal invoices. Enter then shows the
explanation, and Enter again prints it to standard output and quits.

## The file

One supplier's open documents and unexplained payments, as CSV in UTF-8:

    type,reference,date,amount,discount,discount_by
    invoice,INV-1,2026-03-01,100.00,2%,2026-03-11
    credit note,CN-1,2026-03-03,20.00,,
    payment,BACS 7,2026-03-10,78.00,,

A discount is a percentage or an amount, and `discount_by` is the last day that earns it. Those two
columns are optional. But a file with no `discount` column is refused if any heading other than
`discount_by` contains "discount", as "Discount %" does.

A `currency` column is optional too. Any other columns are ignored.

## What can catch you out

- **A percentage is rounded on each invoice,** never on their total. Two invoices of 100.25 with 2%
  off come to 196.48. If the payer took 2% off the total and paid 196.49, they don't fit.
- **A percentage needs its % sign.** A discount of 2 is 2.00 off, and 0.02 is two cents.
- **A file can have only one currency,** and nothing is converted. If a column is headed `currency`,
  a row that differs from the first is refused, and a blank differs from a named currency. A column
  such as "Currency code" or "Ccy" isn't seen, so rename it.
- **Discounts under a heading such as "Terms" aren't seen.** Those invoices are only tried in full,
  so move their terms to `discount` and `discount_by`. If the file has a `discount` column, even an
  empty one, a column such as "Discount %" isn't seen either.
- **Quitting without printing leaves a redirected file empty,** even if it held an earlier
  explanation.

## Keys

| Key | What it does |
|-|-|
| ↑ ↓ | Moves between documents |
| `p`, `x` | Pins or excludes the document. The same key takes the mark off |
| `d`, `f` | Pins an invoice with its discount taken, or as paid in full |
| `l` | Excludes the unmarked documents that are dated after the payment |
| `n` | Goes to the next document that's still in doubt |
| ← → | Shows another combination in the last column |
| `u`, `r` | Undoes a change to the marks, or clears them all |
| Enter | Shows the explanation for that combination, and then prints it |
| Esc, `q` | Goes back, or quits |

## When the search is cut short

Five dozen documents of up to 20,000 each, or three dozen of up to 100,000, take about a second.
With more or larger ones, the search may outgrow its tables. It then says so, lists every document
as "Not known" and offers no combination. Pin or exclude some documents, or raise `--memory` from
its 256 MB. The whole program can take two or three times that.

## What's proved

The proofs begin with the documents and payments as they were read, and take each row to be a
different document. They end with the labels, counts and text that are handed over to be drawn or
printed.

**The search,** for the current pins and exclusions:

- Every offered combination adds up to the payment to the cent, uses each document once at most,
  takes a discount only if the payment met its deadline, and respects the pins and exclusions.
- A finished search offers every combination that fits, once each. If more than 200 fit, it offers
  200 different ones.
- The count is right, whether it's none, exactly one, some other number or more than 200. The preview
  is told to warn just when another combination fits too.
- A document that's classed "in every combination" is in all that fit, and at least one fits. One
  that's "in some" is in one that fits and missing from another. One that's "in no combination" is in
  none. That includes the combinations that aren't offered.
- Every document is listed, and one that two fitting combinations disagree about is counted as in doubt.
- The documents and the count are classed "not known" if the search is cut short, and only then.

**The marks:**

- Pinning or excluding a document changes its mark as asked, and no other. `d` and `f` are refused
  just when the payment couldn't take a discount on it. Excluding later documents changes only the
  unmarked ones that are dated after the payment, and resetting clears every mark.
- Undo brings back the marks from before the last change. A command that changes no mark leaves
  nothing more to undo, and keeps the combination that's shown.
- No other command changes a mark, and none changes a document, a payment or another payment's
  marks. Each payment starts with no marks, and is searched against all of the ledger's documents.

**The explanation:**

- The preview's text is written from the combination that was chosen, and confirming it is the only
  way that any text is set aside to print.
- Its table has one row for each document in that combination, and none for any other. A row has the
  document's reference, its amount, what was paid on it, and its discount just if that was taken. The
  total is the payment.

## What's checked as it runs

The proofs are about calls that return. That no sum overflows, and that no position is outside its
list, is checked as the program runs. If such a check failed, that key would be undone with an error
on the screen.

## What's only tested

- That a search finishes when it has enough memory, and the order in which combinations are offered.
  The search is compared with trying everything, on up to 32 documents of up to 2,520 each.
- Reading the file, which includes rounding a percentage, and refusing a document that's listed
  twice, a second currency or discounts under another heading.
- Which command each key gives, where the cursor and the arrows go, and the drawing of the screens.
- How amounts are written, the explanation's layout, dates and notes on discount terms, the rest of
  its wording, and that the text which was set aside is what reaches standard output.

src/session.tests follows random ledgers of up to 60 documents, with percentages and deadlines, from
the file's text through random keys. After each key it compares the list or the preview with a plain
model, line by line, and at the end it compares the text to print.
