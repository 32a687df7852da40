# Reviews

## 2027-01-09, at 7adf8ef

Two bugs, both of which refuse a good file. I saw no wrong total, label or count, and no panic.

### Bugs

**1. A file is refused if a column that should be ignored has cells of several lines, with another
separator in them.** An address is enough:

    type;reference;date;amount;address
    invoice;A;2026-03-01;100.00;"Unit 4, Mill Road
    Leeds, LS1 4AB"
    payment;P;2026-03-20;100.00;"Unit 4, Mill Road
    Leeds, LS1 4AB"

- Right: it loads, and exactly one combination fits, as happens once each address is on one line.
  It's valid CSV, NOTES.md allows semicolons, and README.md says that other columns are ignored.
- Seen: exit code 1 and `covered: the first line has to name a column "type"`, though it does. The
  message gives the clerk nothing to mend.
- With that address on every row, files of 2, 3, 5 and 10 rows were refused, with semicolons, tabs
  or bars. Files of 1, 19 and 40 rows loaded. So an export can load one month and not the next.
- A comma file fails the same way. Named beside good files, this one stops the program:

      type,reference,date,amount,note
      credit note,N,2026-03-03,50,"Returned:
      bolts; 5
      nuts; 7
      washers; 9"

**2. A file is refused if its headings hold more commas than separators.** Name this one after
examples/ledger.csv:

    type;reference;date;amount;Street, town, county, postcode, country, phone
    invoice;Z;2026-03-01;5;Mill Road, Leeds

- Right: it loads, with invoice Z. Each file may have its own headings and separator, and other
  columns are ignored.
- Seen: exit code 1, the file's name, and `the first line has to name a column "type"`.
- A file of only the headings `amount;date;reference;type;a,b,c,d,e,f` is refused too, though
  README.md says that a file may have only its headings.

### For the owner to decide

Each of these was tried, and can give a misleading answer with no warning. All but the last two are
in README.md or NOTES.md.

- **A file with no `currency` column takes the others' currency.** This is NOTES.md's open question.
  An invoice of 100 under `currency` EUR is printed as settled by a payment of 100 in a second file,
  under `Currency code` USD.
- **One invoice that two exports write differently is two documents.** With 00123 in one file and
  123 in another, as when a spreadsheet drops the zeros, a payment of twice the amount prints both.
  This is likelier now that files come from several places.
- **Discounts in an unread column give a confident answer.** Invoice A of 100 has 2% off under
  `Terms`, or under `Discount %` beside an empty `discount`, and B is 98. For a payment of 98,
  "exactly one combination fits", and A is "in no combination".
- **A discount of 0.02 is two cents,** so a spreadsheet's unformatted 2% finds no combination. Nor
  does 2% taken off a total, as in 196.49 for two invoices of 100.25.
- **One invoice can explain two payments,** and is "in every combination" for both. A payment that's
  in two files is listed twice.
- **Two lone quotes swallow the rows between them.** In a hand-typed file, if A's and B's rows each
  end in a ditto mark, `"`, in a note column, B is lost and "exactly one combination fits" where two
  do. That's how CSV reads, and a spreadsheet would have quoted the marks.
- **A file that's cut short inside its last cell loads.** An amount of 14 with no line end is taken
  as it stands. A whole file needn't end in a line end either, so it can't be told for sure.

### What I tried

All on the built program.

- 300 random ledgers, dealt among up to four files with their own separators, column orders and
  signs, with tied dates and deadlines on either side of the payment. The counts, labels and printed
  rows matched a separate search that tries everything.
- 1,500 damaged or cut copies of examples/ledger.csv. Each loaded, or was refused with the same
  message, as in the build from before several files could be named.
- Odd amounts, percentages and dates, the largest total, byte-order marks, other encodings and line
  ends, and line numbers after blank lines and cells of several lines.
- Files that are missing, empty, folders, named twice, linked, oddly named or replaced while in use,
  two pasted into one, and two currencies with a file between them that has none.
- About 270 ledgers of up to 60 documents, most at the sizes that README.md promises, and 200 of
  them with pins and exclusions. Within those sizes, nothing was cut short, a search took 1.3 s at
  most and suggestions 0.4 s. Harder ones, of up to 10,000 documents, ended within about 2 s. Three
  of the heaviest used under 350 MB.
- Keys typed in one burst, a paste, a click, Ctrl-C, tiny and resized terminals, long and wide
  references, switching between payments, and printing to a full disk.
- With standard input piped or redirected, it stops with "can't use the terminal: the path or the
  operation is invalid". Nothing promises that this works, and `<(command)` does work as a file.
