# Reviews

## 2027-01-09, at 7adf8ef

Two bugs, both of which refuse a good file. I saw no wrong total, label or count, and no panic.

### Bugs

**1. A file is refused if a column that should be ignored has cells of several lines, with another
separator in them.** An address is enough:

    type;reference;date;amount;address
    invoice;A;2026-03-01;100.00;"Unit 4, Mill Road
    Leeds, LS1 4AB"
    payment;P;2026-03-20;100.00;"Unit 4, Mill Road
    Leeds, LS1 4AB"

- Right: it loads, and exactly one combination fits, as happens once each address is on one line.
  It's valid CSV, NOTES.md allows semicolons, and README.md says that other columns are ignored.
- Seen: exit code 1 and `covered: the first line has to name a column "type"`, though it does. The
  message gives the clerk nothing to mend.
- With that address on every row, files of 2, 3, 5 and 10 rows were refused, with semicolons, tabs
  or bars. Files of 1, 19 and 40 rows loaded. So an export can load one month and not the next.
- A comma file fails the same way. Named beside good files, this one stops the program:

      type,reference,date,amount,note
      credit note,N,2026-03-03,50,"Returned:
      bolts; 5
      nuts; 7
      washers; 9"

**2. A file is refused if its headings hold more commas than separators.** Name this one after
examples/ledger.csv:

    type;reference;date;amount;Street, town, county, postcode, country, phone
    invoice;Z;2026-03-01;5;Mill Road, Leeds

- Right: it loads, with invoice Z. Each file may have its own headings and separator, and other
  columns are ignored.
- Seen: exit code 1, the file's name, and `the first line has to name a column "type"`.
- A file of only the headings `amount;date;reference;type;a,b,c,d,e,f` is refused too, though
  README.md says that a file may have only its headings.

### For the owner to decide

Each of these was tried, and can give a misleading answer with no warning. All but the last two are
in README.md or NOTES.md.

- **A file with no `currency` column takes the others' currency.** This is NOTES.md's open question.
  An invoice of 100 under `currency` EUR is printed as settled by a payment of 100 in a second file,
  under `Currency code` USD.
- **One invoice that two exports write differently is two documents.** With 00123 in one file and
  123 in another, as when a spreadsheet drops the zeros, a payment of twice the amount prints both.
  This is likelier now that files come from several places.
- **Discounts in an unread column give a confident answer.** Invoice A of 100 has 2% off under
  `Terms`, or under `Discount %` beside an empty `discount`, and B is 98. For a payment of 98,
  "exactly one combination fits", and A is "in no combination".
- **A discount of 0.02 is two cents,** so a spreadsheet's unformatted 2% finds no combination. Nor
  does 2% taken off a total, as in 196.49 for two invoices of 100.25.
- **One invoice can explain two payments,** and is "in every combination" for both. A payment that's
  in two files is listed twice.
- **Two lone quotes swallow the rows between them.** In a hand-typed file, if A's and B's rows each
  end in a ditto mark, `"`, in a note column, B is lost and "exactly one combination fits" where two
  do. That's how CSV reads, and a spreadsheet would have quoted the marks.
- **A file that's cut short inside its last cell loads.** An amount of 14 with no line end is taken
  as it stands. A whole file needn't end in a line end either, so it can't be told for sure.

### What I tried

All on the built program.

- 300 random ledgers, dealt among up to four files with their own separators, column orders and
  signs, with tied dates and deadlines on either side of the payment. The counts, labels and printed
  rows matched a separate search that tries everything.
- 1,500 damaged or cut copies of examples/ledger.csv. Each loaded, or was refused with the same
  message, as in the build from before several files could be named.
- Odd amounts, percentages and dates, the largest total, byte-order marks, other encodings and line
  ends, and line numbers after blank lines and cells of several lines.
- Files that are missing, empty, folders, named twice, linked, oddly named or replaced while in use,
  two pasted into one, and two currencies with a file between them that has none.
- About 270 ledgers of up to 60 documents, most at the sizes that README.md promises, and 200 of
  them with pins and exclusions. Within those sizes, nothing was cut short, a search took 1.3 s at
  most and suggestions 0.4 s. Harder ones, of up to 10,000 documents, ended within about 2 s. Three
  of the heaviest used under 350 MB.
- Keys typed in one burst, a paste, a click, Ctrl-C, tiny and resized terminals, long and wide
  references, switching between payments, and printing to a full disk.
- With standard input piped or redirected, it stops with "can't use the terminal: the path or the
  operation is invalid". Nothing promises that this works, and `<(command)` does work as a file.

## 2027-01-09, second review, at 67ab097

Two more bugs, both small. I saw no wrong total, label or count, and no panic. The program hasn't
changed since the review above, so its two bugs are still open.

### Bugs

**3. The search is cut short on a ledger of the size that README.md says takes about a second.**
This is five dozen invoices of 15,000 to 20,000, each with 5% off:

    python3 -c '
    print("type,reference,date,amount,discount,discount_by")
    for i in range(60):
        print(f"invoice,I{i},2026-03-{1+i//3:02},{15000+i**3*7919%500000/100:.2f},5%,2026-03-31")
    print("payment,P,2026-03-25,500000.00,,")' > sixty.csv

- Right: `tmp/main sixty.csv` and Enter give "More than 200 combinations fit", with every invoice
  labeled. README.md says that "five dozen documents of up to 20,000 each" take about a second, and
  that it's "with more or larger ones" that the search may be cut short.
- Seen: "The search was cut short", "Not known (60)" and no combination.
- It's the same with 4% or 10% off. With 2% or 3%, or with `--memory 300`, it finishes in about a
  second. Of ten random ledgers of this kind, with 5% or 10% off, nine were cut short.

**4. A bad row can be blamed on the headings, with no line number.**

    type|reference|date|amount
    March
    invoice|A|2026-03-01|1,250.00
    payment|P|2026-03-20|1,250.00

- Right: `a row has a different number of cells than the header, on line 2`, as it says with
  semicolons or tabs, or if the amounts are written 1250.00. NOTES.md says that the first bad row
  stops the program with its line number.
- Seen: `the first line has to name a column "type"`, though it does. A line with only a space in
  place of `March` does the same, and then the clerk has nothing to see.
- This file gets that message too, where it should name line 3. Without the `;x`, it loads:

      type;reference;date;amount;Name, first
      invoice;A;2026-03-01;1,250.00;Ann
      payment;P;2026-03-20;1,250.00;Ann;x

- The message is that of bugs 1 and 2, but here no cell has several lines, and the headings have
  more separators than commas.

### For the owner to decide

Each of these was tried, and none is in the list above.

- **A part payment often gets a confident answer by chance.** NOTES.md rules out part payments, but
  no screen says so. I took 24 invoices of 100 to 2,500, and paid five of them and a sum on account.
  Of 60 such ledgers, 18 said "Exactly one combination fits", 27 had several, and only 15 had none.
- **Columns that say what's still owed are ignored, like any other.** An invoice with `status` void
  and `outstanding` 0, and one with another name under `supplier`, together gave "Exactly one
  combination fits".
- **A refund in a file of its own is taken for a payment.** As the only payment in its file, -100
  prints as "Our payment REFUND of 100.00 … covered".
- **The type `credit` is read as a credit note,** which no page says. If a statement uses that word
  for money received, it prints as "Credit note BACS 1".
- **The preview doesn't flag a later document.** If the only fit for a payment in March is an invoice
  of September, the list flags it, but the preview has no warning.
- **A soft hyphen makes one invoice into two.** INV-1 in one file, and the same with U+00AD for its
  hyphen in another, are both printed for a payment of twice the amount. NOTES.md says that neither
  invisible characters nor the kind of hyphen make a difference, and this is both.
- **A comma in a hand-typed amount can pass as the next cell.** Under `…,amount,note`, a row that ends
  in `1,250.00` with no note loads as an invoice of 1.00.
- **A file whose lines end in U+0085 can pass as only headings,** if its last column is an ignored
  one. Its invoice was left out, and "exactly one combination fits" where two do. Such files are rare.
- **Excluding a document helps a search less than deleting its row.** With 72 discounted invoices of
  up to 100,000, it was still cut short once 36 were excluded, though it finishes on a file of the
  other 36. So was 120 of up to 20,000, with 60 excluded. The screen only says to pin or exclude.
- **Quitting without printing gives exit code 0,** as well as emptying a redirected file, which
  README.md does mention. So `… > explanation.txt && send` would send an empty file.
- **Holding Enter prints the first combination,** straight past the warning that others fit.

### What I tried

All on the built program.

- 9,000 files with each separator, shuffled columns, quoting, blank rows, and quotes and separators
  in headings and one-line cells. All 4,106 good ones loaded. The rest had one bad row each, and 84
  of those didn't get its line number (bug 4).
- About 300 searches at the promised sizes, with amounts bunched near the limit and discounts of up
  to 10% (bug 3). Those that finished took 1.6 s at most.
- 500 ledgers at the size promised for suggestions, with equal, round and sorted amounts, large
  credit notes and payments that are a cent off. None was cut short, and `s` took 0.3 s at most.
- Up to 3,000 documents on one day, also with `--memory 1`. Suggestions gave up within 5 s. In long
  files, a search took 2.5 s for 20,000 invoices and 18 s for 50,000, far beyond the spec's few dozen.
- Ctrl-Z and `fg`, closing the terminal, keys with Ctrl, Alt or Shift, a quick double Esc, Home and
  End, other `TERM` and locale settings, and output that's piped, closed or joined with errors.
- Amounts in the billions, whose last column ends in "…" on 80 columns but is whole in the preview,
  long payment references, direction marks, and long or roundabout file names in messages.
