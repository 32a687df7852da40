# Notes

## Open questions about the spec
- **Must a discount be taken when it could be?** The spec says only when it can't be. So an invoice
  paid by its deadline is tried both ways, in full and less its discount.
- **Can a payment cover a document dated after it?** The spec doesn't rule that out, and prepayments
  happen. So such documents are searched like the rest. They are flagged, and one key excludes them.
- **Can an invoice be part paid?** Taken as no: a document is settled whole or not at all.
- **Which day counts for a deadline?** The payment's date in the file. The deadline day is in time.

## Rules that must always hold
1. Every combination that I'm offered adds up to the payment, to the cent.
2. No invoice or credit note is used twice in a combination.
3. A discount is only taken if the payment met its deadline.
4. What's labeled "in every combination" or "in none" really is.
5. If the search is cut short, nothing is labeled certain or impossible.
6. Every combination has what I pinned, and nothing that I excluded.
7. The explanation that's printed is the combination that I chose.
