# Notes

## Open questions about the spec
- Should a heading that holds U+001C or U+001D be refused too? A few programs take those for line
  ends. For now only the six characters in README.md are refused, so a file whose lines all end in
  any other could still pass as one long line of headings, if its last column is ignored.

## Rules that must always hold
1. Every combination that I'm offered adds up to the payment, to the cent.
2. No invoice or credit note is used twice in a combination, even if two of my files list it.
3. A discount is only taken if the payment met its deadline.
4. What's labeled "in every combination" or "in none" really is.
5. If the search is cut short, nothing is labeled certain or impossible.
6. Every combination has what I pinned, and nothing that I excluded.
7. The explanation that's printed is the combination that I chose.
8. If I'm told how many combinations fit, or I'm not warned that others do, that's true. What's
   labeled "in some" is in some and not in all.
9. Pinning, excluding, undoing and resetting give the marks that I asked for. They leave the other
   marks, the documents and the payments alone.
10. If a heading says "discount" and that file has no `discount` column, I'm never given an answer
    that ignores it. An empty `discount_by` column alone is fine.
11. Amounts that my files' `currency` columns put in different currencies are never added up or
    matched, whether they're in one file or in two.
12. The suggestions really are the likeliest. Nothing that qualifies is left off unless 20 come
    before it, or I'm told that the search for suggestions was cut short.
13. A suggestion is only a guess. Looking at one changes no mark, label or count, nor what undo does
    or the combination that the arrows show.
14. Every rule about an offered or printed combination holds for a suggested one too.
15. No file that I name is passed over. If one can't be used, I'm told, and I get no answer from the
    rest.
16. With one file, every answer and message about it is as it was before several could be named,
    except where a rule below needs it to differ.
17. A file that has rows is never taken for one that has only headings.
18. If my headings are good, what's in the rows never gets them blamed, and a good file always loads.
19. At the sizes that README.md promises, the search isn't cut short unless I lower the memory.

## Other rules that a user would notice
- An earned discount needn't have been taken, so the invoice is tried both in full and less its
  discount. The payment's date in the file decides, and the deadline day is in time.
- Documents that are dated after the payment are searched like the rest, and flagged.
- There are no part payments. A document is settled whole or not at all.
- A percentage is rounded to the nearest cent on each invoice, never on their total, and a half goes
  up. One that rounds to nothing is no discount.
- A discount without a % sign is an amount, even 2 or 0.02. Only an invoice can have a discount, and
  it's less than the invoice.
- The first bad row stops the program, with its line number and exit code 1. Files are read in the
  order in which they're named, and if there are several, the message names the first bad one.
- If two files clash, over a document, a currency or the total, the one named later is the bad one.
- A payment that's listed twice, in one file or in two, is shown twice.
- Two invoices, or two credit notes, can't share a reference, even in different files. Case,
  invisible characters, full-width letters, the kind of hyphen and the kind or length of a space
  make no difference to that, or to a heading, a type or a currency. INV-1, INV 1 and INV-01 are
  different documents.
- An amount has a decimal point and two places at most, and may have commas between thousands,
  though not after a leading zero, as in 0,500. 1,250 is never 1.25, even between semicolons.
- An amount or a percentage that has a letter in it, such as 1e1%, is refused.
- An amount can't be zero. Within each file, credit notes, and payments, may be all negative or all
  positive, but not mixed.
- The amounts in all the files can total 10,000,000,000,000,000 at most, so that the sums are exact.
- Only a column headed `currency` is read as one. "Currency code" is ignored like any other.
- An unusual line end in the headings is reported before anything else that's wrong with the file,
  and as on line 1, even if blank lines come first.
- If several separators would find the four columns, the one that reads furthest into the file is
  used. If none would, the message is for the one that finds the most.
- A row is skipped only if all of its cells are blank. One that has text in an ignored cell alone is
  a bad row.
- Documents and payments are listed oldest first. Those of one day go in the order in which their
  files were named, and then in the order of their rows.
- A reference is never cut short on the screen. If it's too long for its column, the row's figures
  move down a line. On 80 columns, the figures fit if the amounts are below ten million.
- At most 200 combinations are offered. The oldest document on which two differ puts them in order:
  paid in full comes first, then discounted, and then left out.
- If no combination fits, every document is "in no combination", even one that's pinned.
- Any offered combination can be printed. If others fit too, the preview warns of that.
- Each payment is explained by itself, so one invoice can be "in every combination" for two of them.
  Each keeps its own marks until the program ends. Nothing is saved, so take settled documents out
  of the files before you explain the next payment.
- A combination qualifies as a suggestion if it fits under the current marks and has three exceptions
  at most, whether or not the arrows offer it. Each of these is one exception:
  - An invoice that's left out, isn't excluded, and is dated strictly between the combination's
    oldest and newest invoices. Credit notes are never skipped, and don't set those dates. If more
    invoices are skipped than paid, the paid ones are counted instead, as scattered.
  - An invoice that's paid in full though the payment earned its discount, unless `f` pinned it.
  - A document in the combination that's dated after the payment, unless it's pinned in any way.
- One invoice can be up to three exceptions: scattered, a missed discount and later.
- Suggestions with the fewest exceptions come first, then those with the fewest documents, and then
  the arrows' order decides. At most 20 are listed, and the screen says if more qualify.
- Suggestions work when the full search is cut short. Their preview then always warns that other
  combinations may fit.
- For 60 documents of up to 100,000 each, with at most eight credit notes and three invoices a day,
  suggestions take about two seconds at most. On a harder file, their search may be cut short rather
  than pass about ten seconds or outgrow `--memory`, and then nothing is listed.
