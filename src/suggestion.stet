// What makes one combination likelier than another. A real payment is usually a run of invoices
// with a few held back, or just two or three invoices, and each departure from that is an
// exception.
import time { Date }
import ./ledger { Document, Payment }
import ./question { Item, Question, Use, earned_discount, explains }

pub const max_exceptions = 3

pub type Reason = skipped | scattered | missed_discount | later

// `at` is the position of the document that it's about.
pub data Exception { reason: Reason, at: Size }

pub data Suggestion {
  uses: List<Use>,
  exceptions: List<Exception>,
  documents: Size,
  // The dates of its oldest and newest invoices.
  oldest: Date,
  newest: Date,
}

// A lower score is likelier.
pub data Score { exceptions: Size = 0, documents: Size = 0 }

Score is Ordered

pub fn Score.plus(self, other: Score) -> Score {
  Score { exceptions: @exceptions + other.exceptions, documents: @documents + other.documents }
}

pub fn Suggestion.score(self) -> Score {
  Score { exceptions: @exceptions.size, documents: @documents }
}

pub fn Suggestion.of(question: Question, uses: [Use]) -> Suggestion {
  items = question.items
  positions = List.filled_by(items.size, at => Size(at))
  invoices = positions.filter(at => items[at].document.kind == :invoice)
  paid = invoices.filter(at => uses[at] != :left_out)
  dates = paid.map(at => items[at].document.date)
  (some(oldest), some(newest)) = (dates.min(), dates.max()) else {
    panic("credit notes alone can't add up to a payment")
  }

  skipped = invoices.filter(at => {
    uses[at] == :left_out
      and items[at].mark != :excluded
      and oldest < items[at].document.date < newest
  })

  gaps = if skipped.size > paid.size {
    each_of(:scattered, paid)
  } else {
    each_of(:skipped, skipped)
  }

  missed = positions.filter(at => misses_discount(items[at], uses[at], question.payment))
  later = positions.filter(at => is_later(items[at], uses[at], question.payment))
  Suggestion {
    uses,
    exceptions: gaps + each_of(:missed_discount, missed) + each_of(:later, later),
    documents: uses.count(use => use != :left_out),
    oldest,
    newest,
  }
}

fn each_of(reason: Reason, positions: [Size]) -> List<Exception> {
  positions.map(at => Exception { reason, at })
}

pub fn misses_discount(item: Item, use: Use, payment: Payment) -> Bool {
  use == :in_full
    and item.mark != :pinned_in_full
    and earned_discount(item.document, payment) is not none
}

pub fn is_later(item: Item, use: Use, payment: Payment) -> Bool {
  use != :left_out and item.mark == :unmarked and item.document.date > payment.date
}

// A credit note can have the same reference as an invoice, but only as a later document can it be
// an exception.
pub fn Exception.words(self, question: Question) -> Text {
  Document { kind, reference, .. } = question.items[@at].document
  match @reason {
    :skipped => "skips {reference}"
    :scattered => "pays {reference} as a scattered invoice"
    :missed_discount => "misses the discount on {reference}"
    :later => "has {kind.title.lower_ascii()} {reference}, dated later than the payment"
  }
}
