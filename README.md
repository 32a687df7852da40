# What This Payment Covered

An old payment is on a supplier's statement, with no note of what it settled. This terminal program
finds the combinations of open invoices and credit notes that add up to it, allowing for early
payment discounts. It separates the documents that are in every combination, in some and in none.
Pin or exclude documents until you have the right combination, and print it for the supplier.

    stet build
    tmp/main examples/ledger.csv
    tmp/main examples/ledger.csv --supplier "Acme Ltd" > explanation.txt

To try it, press Enter to pick the first payment, which four combinations fit. Press `l` to exclude
what's dated after it, and `n` and `p` to pin one of two equal invoices. Enter then shows the
explanation, and Enter again prints it to standard output and quits.

## The file

One supplier's open documents and unexplained payments, as CSV in UTF-8:

    type,reference,date,amount,discount,discount_by
    invoice,INV-1,2026-03-01,100.00,2%,2026-03-11
    credit note,CN-1,2026-03-03,20.00,,
    payment,BACS 7,2026-03-10,78.00,,

A discount is a percentage or an amount, and `discount_by` is the last day that earns it. Those two
columns are optional, and any others are ignored.

## Keys

| Key | What it does |
|-|-|
| ↑ ↓ | Moves between documents |
| `p`, `x` | Pins or excludes the document. The same key takes the mark off |
| `d`, `f` | Pins an invoice with its discount taken, or as paid in full |
| `l` | Excludes the unmarked documents that are dated after the payment |
| `n` | Goes to the next document that's still in doubt |
| ← → | Shows another combination in the last column |
| `u`, `r` | Undoes a change to the marks, or clears them all |
| Enter | Shows the explanation for that combination, and then prints it |
| Esc, `q` | Goes back, or quits |

## When the search is cut short

Five dozen documents of up to 20,000 each, or three dozen of up to 100,000, take about a second.
With more or larger ones, the search may outgrow its tables. It then says so, lists every document
as "Not known" and offers no combination. Pin or exclude some documents, or raise `--memory` from
its 256 MB. The whole program can take two or three times that.

## What's proved

For the documents and the payment as they were read, and the current pins and exclusions:

- Every offered combination adds up to the payment to the cent, uses each document once at most,
  takes a discount only if the payment met its deadline, and respects the pins and exclusions. An
  explanation is only ever written from such a combination.
- No combination that fits leaves out a document that's classed "in every combination", or has one
  that's classed "in no combination". That includes the combinations that aren't offered.
- If the search is cut short, every document is classed "not known".

## What's only tested

- That the combinations which fit are offered, in order and without repeats, and that a document is
  classed "in every" or "in some" only when it belongs there and a combination exists. The search is
  compared with one that tries everything, on up to ten documents.
- Reading the file, which includes rounding a percentage and refusing a document that's listed twice.
- The keys, the drawing of the screens, and the text of the explanation.
