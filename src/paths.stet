// Terms and lemmas for proving that whatever the search keeps is part of a right combination. None
// of this runs.
import ./question { Question, Use, cents_before, cents_of, explains, is_allowed, is_possible }
import ./sum_set { SumSet }

// Says whether these are allowed uses of the first few documents, and add up to `total`.
pub spec fn is_start(question: Question, uses: [Use], total: Int) -> Bool {
  uses.size <= question.items.size
    and (every at in 0..uses.size { is_allowed(question.items[at], uses[at], question.payment) })
    and total == cents_before(question, uses, uses.size)
}

// Says whether the first `count` documents can add up to `total`.
pub spec fn is_reached(question: Question, count: Int, total: Int) -> Bool {
  if count <= 0 or count > question.items.size { return count == 0 and total == 0 }
  item = question.items[count - 1]
  any use: Use {
    is_allowed(item, use, question.payment)
      and is_reached(question, count - 1, total - cents_of(item.document, use))
  }
}

// Says whether the documents after the first `count` can take `total` to the payment.
pub spec fn leads_on(question: Question, count: Int, total: Int) -> Bool {
  decreases question.items.size - count

  if count < 0 or count >= question.items.size { return total == question.payment.amount.units }
  item = question.items[count]
  any use: Use {
    is_allowed(item, use, question.payment)
      and leads_on(question, count + 1, total + cents_of(item.document, use))
  }
}

pub spec fn all_reached(question: Question, count: Int, totals: SumSet) -> Bool {
  every total: Int {
    if totals.holds(total) { is_reached(question, count, total) }
  }
}

pub spec fn all_lead_on(question: Question, count: Int, totals: SumSet) -> Bool {
  every total: Int {
    if totals.holds(total) { leads_on(question, count, total) }
  }
}

// A total depends only on the uses that it counts.
pub proof fn same_start_same_total(question: Question, one: [Use], other: [Use], count: Int) {
  require 0 <= count <= min(one.size, other.size) and one[..count] == other[..count]
  claim cents_before(question, one, count) == cents_before(question, other, count)

  if count > 0 { same_start_same_total(question, one, other, count - 1) }
}

pub proof fn start_grows(question: Question, start: [Use], total: Int, use: Use) {
  require is_start(question, start, total) and start.size < question.items.size
  require is_allowed(question.items[start.size], use, question.payment)
  claim is_start(
    question,
    start + [use],
    total + cents_of(question.items[start.size].document, use),
  )
}

// A way to reach the total, if there is one.
spec fn start_for(question: Question, count: Int, total: Int) -> [Use] {
  claim if is_reached(question, count, total) {
    result.size == count and is_start(question, result, total)
  }

  if count <= 0 or count > question.items.size { return [] }
  item = question.items[count - 1]
  use = Use.all.first_where(each => {
    is_allowed(item, each, question.payment)
      and is_reached(question, count - 1, total - cents_of(item.document, each))
  }) else return []

  before = total - cents_of(item.document, use)
  start = start_for(question, count - 1, before)
  proof start_grows(question, start, before, use)
  start + [use]
}

// A right combination that has this start, if there is one.
pub spec fn completed(question: Question, start: [Use], total: Int) -> [Use] {
  claim if is_start(question, start, total) and leads_on(question, start.size, total) {
    explains(question, result) and start.is_prefix_of(result)
  }

  decreases question.items.size - start.size

  if start.size >= question.items.size or not is_start(question, start, total) { return start }
  item = question.items[start.size]
  use = Use.all.first_where(each => {
    is_allowed(item, each, question.payment)
      and leads_on(question, start.size + 1, total + cents_of(item.document, each))
  }) else return start

  proof start_grows(question, start, total, use)
  completed(question, start + [use], total + cents_of(item.document, use))
}

// A use that joins a total that's reached to one that leads on is part of a right combination.
pub proof fn halves_join(question: Question, at: Int, total: Int, use: Use) {
  require 0 <= at < question.items.size and is_allowed(question.items[at], use, question.payment)
  require is_reached(question, at, total - cents_of(question.items[at].document, use))
  require leads_on(question, at + 1, total)
  claim is_possible(question, at, use)

  spec before = total - cents_of(question.items[at].document, use)
  spec start = start_for(question, at, before)
  start_grows(question, start, before, use)
  spec whole = completed(question, start + [use], total)
  prove explains(question, whole) and whole[at] == use
}
