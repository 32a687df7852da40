# What This Payment Covered

An old payment is on a supplier's statement, with no note of what it settled. This terminal program
helps a clerk find out. It finds the combinations of open invoices and credit notes that add up to
the payment, allowing for early payment discounts, and it shows which documents are in every
combination, in some and in none. You pin or exclude documents until you have the right
combination, and then print it for the supplier.

It's proved that every combination adds up to the cent, and that the three groups are right. Reading
your files and drawing the screen are only tested. The last three sections say more.

## An example

The file examples/march.csv has a supplier's open documents, and one payment to explain:

    type,reference,date,amount,discount,discount_by
    invoice,INV-1,2026-03-01,500.00,2%,2026-03-11
    invoice,INV-2,2026-03-02,30.00,,
    credit note,CN-1,2026-03-03,100.00,,
    invoice,INV-3,2026-03-05,75.00,,
    invoice,INV-4,2026-03-12,30.00,,
    payment,BACS 7,2026-03-10,420.00,,

Build the program and start it, from the project's folder:

    stet build
    tmp/main examples/march.csv --supplier "Acme Ltd" > tmp/explanation.txt

Press Enter to pick the payment. The screen then sorts the documents into three groups, and its last
column shows what the first combination pays on each:

    Payment of 420.00 on 2026-03-10, BACS 7
    2 combinations fit.
    ────────────────────────────────────────────────────────────────────────────────
                Document               Date         Amount               Paid in #1
    In every combination (2)
     > every    INV-1                 2026-03-01   500.00    10.00 off      490.00
       every    CN-1                  2026-03-03  -100.00                  -100.00
    In some combinations (2)
       some     INV-2                 2026-03-02    30.00                    30.00
       some     INV-4                 2026-03-12    30.00  dated later
    In no combination (1)
       none     INV-3                 2026-03-05    75.00

The payment could have covered either INV-2 or INV-4, but INV-4 is dated after it. Press `l` to
exclude it, which leaves exactly one combination. Press Enter to preview the explanation, and Enter
again to print it and quit. It goes to standard output, so tmp/explanation.txt now holds this:

    To: Acme Ltd

    Our payment BACS 7 of 420.00 on 2026-03-10 covered:

    Document          Date         Amount  Discount     Paid
    Invoice INV-1     2026-03-01   500.00    -10.00   490.00
    Invoice INV-2     2026-03-02    30.00              30.00
    Credit note CN-1  2026-03-03  -100.00            -100.00
    Total                                             420.00

    Early payment discounts were taken within their terms:
      INV-1: 10.00 off if paid by 2026-03-11

    Please apply the payment to these documents on our account.

You can also name several files. These three have the same rows between them, and without the `>`
the explanation is printed on the terminal:

    tmp/main examples/invoices.csv examples/credits.csv examples/payments.csv

## The files

The files hold one supplier's open documents and unexplained payments, as CSV in UTF-8. Each needs
the columns `type`, `reference`, `date` and `amount`. A row's type is `invoice`, `credit note` or
`payment`, and a date is written like 2026-03-31.

A `discount` is a percentage or an amount, and `discount_by` is the last day that earns it. Those
two columns are optional. But a file with no `discount` column is refused if any heading other than
`discount_by` contains "discount", as "Discount %" does.

A `currency` column is optional too. Any other columns are ignored.

The separator is a comma, a semicolon, a tab or a bar: whichever divides the headings so that they
name the four columns. A cell that holds that separator, a quote or a line break has to be quoted.

Lines have to end in LF or CRLF. A file whose lines end in a lone CR is refused, and so is one with
U+000B, U+000C, U+001E, U+0085, U+2028 or U+2029 in a heading. Those six do no harm in an ignored
cell of a later row. A file whose lines end in yet another character, such as U+001C, may pass as
only headings.

Name one file or several, to work on all of their documents and payments together:

- Each file has its own headings, order of columns and separator. One may write its credit notes or
  payments as negative, and another as positive.
- Any file may hold any type of row, or only its headings. Between them, they need at least one
  payment and one document.
- Documents and payments are listed oldest first. Those of one day go in the order in which you
  named their files, and then in the order of their rows.
- If a file can't be read or is refused, the program stops with exit code 1. If you named several,
  the message names the first bad one, and any line number is the line in that file.

## What can catch you out

- **A part payment can fit by chance,** even as "exactly one" combination. The program takes each
  document to be settled whole or not at all.
- **Void invoices, other suppliers' rows and refunds aren't recognized.** Take them out of the files
  first, or they may count as open documents and payments.
- **The references 00123 and 123 are two documents,** so an invoice can count twice if a spreadsheet
  has dropped its zeros in one file.
- **The type `credit` means a credit note,** even if your statement uses it for money received.
- **A percentage is rounded on each invoice,** never on their total. Two invoices of 100.25 with 2%
  off come to 196.48. If the payer took 2% off the total and paid 196.49, they don't fit.
- **A percentage needs its % sign.** A discount of 2 is 2.00 off, and 0.02 is two cents.
- **The files can have only one currency between them,** and nothing is converted. If a column is
  headed `currency`, a row that differs from the first is refused, and a blank differs from a named
  currency. A file without that column is taken to be in the same currency as the rest. A column
  such as "Currency code" or "Ccy" isn't seen, so rename it.
- **Exports mustn't overlap.** An invoice or a credit note that's in two files is refused in the
  second. A payment that's in two is listed twice.
- **Discounts under a heading such as "Terms" aren't seen.** Those invoices are only tried in full,
  so move their terms to `discount` and `discount_by`. If the file has a `discount` column, even an
  empty one, a column such as "Discount %" isn't seen either.
- **Quitting without printing has exit code 0,** just as printing does. It leaves a redirected file
  empty, even if that held an earlier explanation.

## Keys

| Key | What it does |
|-|-|
| ↑ ↓ | Moves between documents |
| `p`, `x` | Pins or excludes the document. The same key takes the mark off |
| `d`, `f` | Pins an invoice with its discount taken, or as paid in full |
| `l` | Excludes the unmarked documents that are dated after the payment |
| `n` | Goes to the next document that's still in doubt |
| ← → | Shows another combination in the last column |
| `u`, `r` | Undoes a change to the marks, or clears them all |
| Enter | Shows the explanation for that combination, and then prints it |
| `s` | Suggests the likely combinations |
| Esc, `q` | Goes back, or quits |

← and → offer 200 combinations at most. The oldest document on which two differ puts them in order:
paid in full comes first, then discounted, and then left out. You can print any of them, and the
preview warns you if others fit too.

## Suggestions

With a few dozen documents, hundreds of combinations may fit by chance. But a real payment is
usually a run of invoices with a few held back, or just two or three invoices. Press `s` to list the
combinations that look like that, under your pins and exclusions. They come from all that fit, and
have three exceptions at most. Each of these is one exception:

- **A skipped invoice** is left out, isn't excluded, and is dated strictly between the combination's
  oldest and newest invoices. If more are skipped than paid, the paid ones are counted instead, as
  **scattered**. A credit note is never skipped, and doesn't set those dates.
- **A missed discount** was earned, but the invoice is paid in full and isn't pinned with `f`.
- **A later document** is dated after the payment, and isn't pinned in any way.

Those with the fewest exceptions come first, then those with the fewest documents, and then the
order of ← → decides. At most 20 are listed, and the screen says if more qualify. ↑ ↓ selects one,
and its exceptions and documents are shown below the list, where PgUp and PgDn scroll them. Enter
shows its explanation, and Enter again prints it. Esc goes back, and looking changes none of your
marks.

To try it, start the program on a longer ledger:

    tmp/main examples/ledger.csv

Pick the first payment and press `s`. Two of its four combinations are suggested, each with three
scattered invoices. The second payment has exactly one combination, which isn't suggested.

**A suggestion is only a guess, and the true combination may not be suggested at all,** as when four
scattered invoices were paid. If you know that an invoice was held back, exclude it, and it's no
longer an exception.

## When the search is cut short

Five dozen documents of up to 20,000 each, or three dozen of up to 100,000, take about two seconds
at most, whatever their discounts and the payment. With more or larger ones, or a lower `--memory`,
the search may outgrow its tables. It then says so, lists every document as "Not known" and offers
no combination. Pin or exclude some documents, or raise `--memory` from its 512 MB. The whole
program can take two or three times that.

`s` still works then, and its preview warns that other combinations may fit. It takes under a second
for five dozen documents of up to 100,000, with up to eight credit notes and three invoices a day.
On a harder file, such as one with four dozen invoices on one day, the search for suggestions may be
cut short too, within about ten seconds. It then says so and lists nothing.

## What's proved

The proofs take the documents and payments as they were read, and each row as a different document.
Reading your files' rows correctly is only tested, and so are drawing and printing the answers.

**Loading is all or nothing.** Work begins only once every file that you named has been read and
accepted. If loading fails, there's a message and exit code 1, and no screen or explanation follows.

**The search** keeps these rules, for the current pins and exclusions:

- Every offered combination adds up to the payment to the cent, uses each document once at most,
  takes a discount only if the payment met its deadline, and respects the pins and exclusions.
- A finished search offers every combination that fits, once each. If more than 200 fit, it offers
  200 different ones.
- The count is right, whether it's none, exactly one, some other number or more than 200.
- After a finished search, the program knows whether any combination fits besides the one that you
  chose, even if you chose a suggestion. Showing the warning about that is only tested.
- A document that's "in every combination" is in all that fit, and at least one fits. One that's "in
  some" is in one that fits and missing from another. One that's "in no combination" is in none.
  That includes the combinations that aren't offered.
- Every document is listed. If two combinations that fit treat it differently, it's in doubt.
- The labels and the count are "not known" if the search is cut short, and only then.
- The default `--memory` is enough for any 60 documents of up to 20,000 each, and any 36 of up to
  100,000. Given that much, the search isn't cut short on them.

**The suggestions** keep these rules, unless their search says that it was cut short:

- Each one fits, by the same rules as an offered combination, and has three exceptions at most. Its
  list of exceptions, its number of documents and its two dates are right.
- Fewest exceptions come first, then fewest documents. In a tie, the oldest document on which two
  differ decides: paid in full comes first, then discounted, and then left out.
- No combination that fits with three exceptions or fewer is left off, unless 20 come before it.
  The list says that more qualify if one was left off, and only then.
- Those on the screen are for the current marks. Listing, selecting and previewing them changes no
  mark, label or count, nor what undo does or the combination that the arrows show.

**The marks** keep these rules:

- Pinning or excluding a document changes its mark as asked, and no other. `d` and `f` are refused
  if the payment couldn't take a discount on it, and only then.
- Excluding later documents changes only the unmarked ones that are dated after the payment.
  Resetting clears every mark.
- If one of those commands changes no mark, it doesn't count as a step to undo, and the same
  combination stays on the screen.
- Undo brings back the marks from before the last change.
- No other command changes a mark, and none changes a document, a payment or another payment's
  marks. Each payment starts with no marks, and is searched against every document that was read.

**The explanation** keeps these rules:

- The preview is of the combination or the suggestion that you chose. There's no explanation to
  print until you confirm a preview, and then it's that one.
- Its table has one row for each document in that combination, and none for any other. A row has the
  document's reference, its amount and what was paid on it. It shows a discount if one was taken,
  and only then. The total is the payment.

## What's checked as it runs

The proofs are about calls that return. That no sum overflows, and that no position is outside its
list, is checked as the program runs. If such a check failed, that key would be undone with an error
on the screen.

## What's only tested

- It's only tested that `--memory` is what the search is given, and that combinations are offered in
  the right order. The search is compared with trying everything, on up to 32 documents of up to
  2,520 each. Its time was measured by hand.
- It's only tested that the search for suggestions finishes in good time. Its memory is estimated,
  and was measured by hand. Its list is also compared with trying everything, on up to 24 documents.
- Reading the files is only tested. That includes finding each one's separator, putting their rows
  together in order, rounding a percentage, and refusing other line ends, a document that's listed
  twice, a second currency or discounts under another heading. It also includes which file and line
  a message names.
- The screens are only tested. That includes how they're drawn, which command each key gives, where
  the cursor and the arrows go, the words for each exception, and the warning that other
  combinations may fit.
- The explanation's layout, dates, notes on discount terms and other wording are only tested. So is
  how amounts are written, and that the text which you confirmed is what reaches standard output.

src/session.tests follows random ledgers of up to 60 documents, with percentages and deadlines, from
the text of up to five files through random keys. After each key it compares the list, the
suggestions or the preview with a plain model, line by line, and at the end it compares the text to
print. On dozens of documents, it asks for suggestions only if at most 200 combinations fit.
