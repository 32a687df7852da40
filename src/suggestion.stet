// What makes one combination likelier than another. A real payment is usually a run of invoices
// with a few held back, or just two or three invoices, and each departure from that is an
// exception.
import time { Date }
import ./ledger { Document, Payment }
import ./question { Item, Question, Use, earned_discount, explains }

pub const max_exceptions = 3

pub type Reason = skipped | scattered | missed_discount | later

// `at` is the position of the document that it's about.
pub data Exception { reason: Reason, at: Size }

pub data Suggestion {
  uses: List<Use>,
  exceptions: List<Exception>,
  documents: Size,
  // The dates of its oldest and newest invoices.
  oldest: Date,
  newest: Date,
}

// A lower score is likelier.
pub data Score { exceptions: Size = 0, documents: Size = 0 }

Score is Ordered

pub spec fn Score.is_at_most(self, exceptions: Int, documents: Int) -> Bool {
  @exceptions < exceptions or (@exceptions == exceptions and @documents <= documents)
}

pub fn Score.plus(self, other: Score) -> Score {
  Score { exceptions: @exceptions + other.exceptions, documents: @documents + other.documents }
}

pub fn Suggestion.score(self) -> Score {
  Score { exceptions: @exceptions.size, documents: @documents }
}

// The rules are stated here for claims, apart from the code below that has to follow them.

pub spec fn is_paid_invoice(question: Question, uses: [Use], at: Int) -> Bool {
  0 <= at < min(uses.size, question.items.size)
    and question.items[at].document.kind == :invoice
    and uses[at] != :left_out
}

pub spec fn pays_before(question: Question, uses: [Use], day: Date) -> Bool {
  any at, item in question.items {
    is_paid_invoice(question, uses, at) and item.document.date < day
  }
}

pub spec fn pays_on(question: Question, uses: [Use], day: Date) -> Bool {
  any at, item in question.items {
    is_paid_invoice(question, uses, at) and item.document.date == day
  }
}

pub spec fn pays_after(question: Question, uses: [Use], day: Date) -> Bool {
  any at, item in question.items {
    is_paid_invoice(question, uses, at) and item.document.date > day
  }
}

spec fn spans(question: Question, uses: [Use], oldest: Date, newest: Date) -> Bool {
  pays_on(question, uses, oldest)
    and not pays_before(question, uses, oldest)
    and pays_on(question, uses, newest)
    and not pays_after(question, uses, newest)
}

// Says whether the document has this reason to be an exception. Of the skipped and the scattered,
// only one kind is counted.
pub spec fn has_reason(question: Question, uses: [Use], at: Int, reason: Reason) -> Bool {
  if at < 0 or at >= uses.size or at >= question.items.size { return false }
  Item { document, mark } = question.items[at]
  match reason {
    :skipped => document.kind == :invoice
      and uses[at] == :left_out
      and mark != :excluded
      and pays_before(question, uses, document.date)
      and pays_after(question, uses, document.date)
    :scattered => is_paid_invoice(question, uses, at)
    :missed_discount => uses[at] == :in_full
      and mark != :pinned_in_full
      and document.discount is some(terms)
      and question.payment.date <= terms.deadline
    :later => uses[at] != :left_out
      and mark is :unmarked | :excluded
      and question.payment.date < document.date
  }
}

pub spec fn count_of(question: Question, uses: [Use], reason: Reason) -> Int {
  range_list(0, question.items.size).count(at => has_reason(question, uses, at, reason))
}

// Which of the two kinds is counted.
pub spec fn gap_reason(question: Question, uses: [Use]) -> Reason {
  skips_more = count_of(question, uses, :skipped) > count_of(question, uses, :scattered)
  if skips_more { :scattered } else { :skipped }
}

spec fn is_exception(question: Question, uses: [Use], at: Int, reason: Reason) -> Bool {
  has_reason(question, uses, at, reason)
    and (reason is :missed_discount | :later or reason == gap_reason(question, uses))
}

spec fn every_exception_is_in(question: Question, uses: [Use], exceptions: [Exception]) -> Bool {
  every at in 0..uses.size {
    every reason: Reason {
      if is_exception(question, uses, at, reason) {
        any each in exceptions { each.at == at and each.reason == reason }
      }
    }
  }
}

// All that decides a combination's place in the list.
pub spec data Rank { exceptions: Int, documents: Int, uses: [Use] }

pub spec fn rank_of(question: Question, uses: [Use]) -> Rank {
  exceptions = count_of(question, uses, gap_reason(question, uses))
    + count_of(question, uses, :missed_discount)
    + count_of(question, uses, :later)
  Rank { exceptions, documents: uses.count(use => use != :left_out), uses }
}

// The 3 is README.md's. It isn't `max_exceptions`, so that a slip in the code's constant can't
// change what's proved.
pub spec fn qualifies(question: Question, uses: [Use]) -> Bool {
  explains(question, uses) and rank_of(question, uses).exceptions <= 3
}

pub spec fn Suggestion.rank(self) -> Rank {
  Rank { exceptions: @exceptions.size, documents: @documents, uses: @uses }
}

// Says whether all that it says of its combination is true.
pub spec fn Suggestion.is_true_of(self, question: Question) -> Bool {
  @rank() == rank_of(question, @uses)
    and every_exception_is_in(question, @uses, @exceptions)
    and (every each in @exceptions { is_exception(question, @uses, each.at, each.reason) })
    and spans(question, @uses, @oldest, @newest)
}

pub fn Suggestion.of(question: Question, uses: [Use]) -> Suggestion {
  proved require explains(question, uses)
  claim result.uses == uses and result.is_true_of(question)

  (oldest, newest) = invoice_dates(question, uses)
  skipped = find(:skipped, question, uses, oldest, newest)
  scattered = find(:scattered, question, uses, oldest, newest)
  exceptions = (if skipped.size > scattered.size { scattered } else { skipped })
    + find(:missed_discount, question, uses, oldest, newest)
    + find(:later, question, uses, oldest, newest)
  Suggestion { uses, exceptions, documents: uses.count(use => use != :left_out), oldest, newest }
}

// The oldest and the newest of those that are paid.
fn invoice_dates(question: Question, uses: [Use]) -> (Date, Date) {
  proved require explains(question, uses)
  claim spans(question, uses, result.0, result.1)

  dates = List
    .filled_by(uses.size, at => Size(at))
    .filter(at => question.items[at].document.kind == :invoice and uses[at] != :left_out)
    .map(at => question.items[at].document.date)
  (some(oldest), some(newest)) = (dates.min(), dates.max()) else {
    panic("credit notes alone can't add up to a payment")
  }

  (oldest, newest)
}

fn find(
  reason: Reason,
  question: Question,
  uses: [Use],
  oldest: Date,
  newest: Date,
) -> List<Exception> {
  proved require explains(question, uses) and spans(question, uses, oldest, newest)
  claim result.size == count_of(question, uses, reason)
  claim every each in result {
    each.reason == reason and has_reason(question, uses, each.at, reason)
  }

  claim every at in 0..uses.size {
    if has_reason(question, uses, at, reason) {
      any each in result { each.at == at }
    }
  }

  var found = List<Exception>()
  for at, item in question.items {
    invariant found.size
      == range_list(0, at).count(each => has_reason(question, uses, each, reason))

    is_invoice = item.document.kind == :invoice
    applies = match reason {
      :skipped => is_invoice
        and uses[at] == :left_out
        and item.mark != :excluded
        and oldest < item.document.date < newest
      :scattered => is_invoice and uses[at] != :left_out
      :missed_discount => misses_discount(item, uses[at], question.payment)
      :later => is_later(item, uses[at], question.payment)
    }

    prove applies == has_reason(question, uses, at, reason)
    if applies { found.push(Exception { reason, at }) }
  }

  found
}

pub fn misses_discount(item: Item, use: Use, payment: Payment) -> Bool {
  use == :in_full
    and item.mark != :pinned_in_full
    and earned_discount(item.document, payment) is not none
}

pub fn is_later(item: Item, use: Use, payment: Payment) -> Bool {
  use != :left_out and item.mark == :unmarked and item.document.date > payment.date
}

// A credit note can have the same reference as an invoice, but only as a later document can it be
// an exception.
pub fn Exception.words(self, question: Question) -> Text {
  Document { kind, reference, .. } = question.items[@at].document
  match @reason {
    :skipped => "skips {reference}"
    :scattered => "pays {reference} as a scattered invoice"
    :missed_discount => "misses the discount on {reference}"
    :later => "has {kind.title.lower_ascii()} {reference}, dated later than the payment"
  }
}
