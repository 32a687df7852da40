# Notes

## Rules that must always hold
1. Every combination that's offered, suggested or printed adds up to the payment, to the cent. It
   uses no invoice or credit note twice, even if two of my files list it. It takes a discount only
   if the payment met its deadline. It has what I pinned, and nothing that I excluded.
2. What's labeled "in every combination" or "in none" really is, and what's labeled "in some" is in
   some and not in all. If I'm told how many combinations fit, that's true. If the search is cut
   short, nothing is labeled certain or impossible.
3. The explanation that's printed is the combination or the suggestion that I chose. Its preview
   warns me unless it's known to be the only one that fits.
4. Pinning, excluding, undoing and resetting give the marks that I asked for. They leave the other
   marks, the documents and the payments alone.
5. The suggestions really are the likeliest. Nothing that qualifies is left off unless 20 come
   before it, or I'm told that the search for suggestions was cut short.
6. A suggestion is only a guess. Looking at one changes no mark, label or count, nor what undo does
   or the combination that the arrows show.
7. At the sizes that README.md promises, the search isn't cut short unless I lower the memory.
8. No file that I name is passed over. If one can't be used, I'm told, and I get no answer from the
   rest.
9. A file that has rows is never taken for one that has only headings, so long as its lines end in
   LF, CRLF, a lone CR or one of the six characters that README.md lists.
10. If my headings are good, what's in the rows never gets them blamed, and a good file always
    loads.
11. If a heading says "discount" and that file has no `discount` column, I'm never given an answer
    that ignores it. An empty `discount_by` column alone is fine.
12. Amounts that my files' `currency` columns put in different currencies are never added up or
    matched, whether they're in one file or in two.

## Other rules that a user would notice

### Reading the files
- The first bad row stops the program, with its line number. Files are read in the order in which
  they're named, so if two clash over a document, a currency or the total, the later is the bad one.
- An unusual line end in the headings is reported before anything else that's wrong with the file,
  and as on line 1, even if blank lines come first.
- If several separators would find the four columns, the one that reads furthest into the file is
  used. If none would, the message is for the one that finds the most.
- A row is skipped only if all of its cells are blank. One that has text in an ignored cell alone is
  a bad row.
- Two invoices, or two credit notes, can't share a reference, even in one file. A payment can be
  repeated there, and is then shown twice.
- Case, invisible characters, full-width letters, the kind of hyphen and the kind or length of a
  space make no difference to a reference, a heading, a type or a currency. INV-1, INV 1 and INV-01
  are different documents.
- An amount has a decimal point and two places at most, and may have commas between thousands,
  though not after a leading zero, as in 0,500. 1,250 is never 1.25, even between semicolons. An
  amount or a percentage that has a letter in it, such as 1e1%, is refused.
- An amount can't be zero. Within each file, credit notes, and payments, may be all negative or all
  positive, but not mixed.
- The amounts in all the files can total 10,000,000,000,000,000 at most, so that the sums are exact.
- Only an invoice can have a discount, and it's less than the invoice. A percentage is rounded to
  the nearest cent, and a half goes up. One that rounds to nothing is no discount.

### Searching
- An earned discount needn't have been taken, so the invoice is tried both in full and less its
  discount. The payment's date in the file decides whether it was earned.
- Documents that are dated after the payment are searched like the rest, and flagged.
- If no combination fits, every document is "in no combination", even one that's pinned.
- Each payment is explained by itself, so one invoice can be "in every combination" for two of them.
  Each keeps its own marks until the program ends. Nothing is saved, so take settled documents out
  of the files before you explain the next payment.
- In a suggestion, one invoice can be up to three exceptions: scattered, a missed discount and
  later.
- The search for suggestions is cut short rather than outgrow `--memory`.

### The screen
- A reference is never cut short. If it's too long for its column, the row's figures move down a
  line. On 80 columns, the figures fit if the amounts are below ten million.
