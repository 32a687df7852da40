// A supplier's open documents, and the payments that nobody has explained.
import time { Date }

pub type Money = Decimal(2)

pub table Kind | title: Str {
  invoice      | "Invoice"
  credit_note  | "Credit note"
}

// What may be taken off an invoice that's paid on or before the deadline.
pub data Discount { amount: Money, deadline: Date } where amount > 0

// The amount is positive for a credit note too, as it is on the paper.
pub data Document {
  kind: Kind,
  reference: Text,
  date: Date,
  amount: Money,
  discount: Discount? = none,
}
  where amount > 0,
    if discount is some(terms) { kind == :invoice and terms.amount < amount } else { true }

pub data Payment { reference: Text, date: Date, amount: Money } where amount > 0

pub data Ledger { documents: List<Document>, payments: List<Payment> }

// As in "Credit note CN-1". The reference alone won't do, since an invoice may have the same one.
pub fn Document.name(self) -> Text { "{@kind.title} {@reference}" }

// The amount as it counts toward a payment, which is negative for a credit note.
pub fn Document.signed_amount(self) -> Money {
  match @kind {
    :invoice => @amount
    :credit_note => -@amount
  }
}

pub fn money_text(amount: Money) -> Text { amount.text().with_commas() }

expect money_text(-1234.5) == "-1,234.50"
