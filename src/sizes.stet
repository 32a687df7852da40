// Terms and lemmas for proving how large the search's layers can get, on a ledger of a size that
// README.md promises. None of this runs.
import ./paths { is_reached, leads_on }
import ./question { Question, cents_of }
import ./sum_set { SumSet }

// Discounts, marks and the payment can be anything.
pub spec fn is_promised(question: Question) -> Bool {
  (question.items.size <= 60 and every item in question.items { item.document.amount <= 20_000 })
    or (question.items.size <= 36
      and every item in question.items { item.document.amount <= 100_000 })
}

// The number of documents in the promise that covers a ledger of this length.
spec fn most_documents(question: Question) -> Int {
  if question.items.size <= 36 { 36 } else { 60 }
}

// How far apart, in cents, two totals of so many of the documents can be.
pub spec fn span(question: Question, documents: Int) -> Int {
  if question.items.size <= 36 { documents * 10_000_000 } else { documents * 2_000_000 }
}

// In how many ways so many documents can be used.
pub spec fn ways(documents: Int) -> Int {
  claim result >= 1

  if documents <= 0 { 1 } else { 3 * ways(documents - 1) }
}

// The most blocks that layer `count` can have. Near an end there are few ways to reach a total, and
// further in, the totals fill their whole range.
pub spec fn layer_limit(question: Question, count: Int) -> Int {
  from_end = min(count, most_documents(question) - count)
  max(0, min(2 * ways(from_end), span(question, from_end) / 64 + 2))
}

// The most that layers 1 to `count` can have between them.
pub spec fn layers_limit(question: Question, count: Int) -> Int {
  claim result >= 0

  if count <= 0 {
    0
  } else {
    layers_limit(question, count - 1) + layer_limit(question, count)
  }
}

// The layers of a promised search never take more than this.
pub const enough_bytes = 450 << 20

pub proof fn layers_fit(question: Question) {
  require is_promised(question)
  claim layers_limit(question, question.items.size - 1) <= enough_bytes / sum_set.bytes_per_block

  if question.items.size <= 36 {
    layers_limit_grows(question, question.items.size - 1, 35)
  } else {
    layers_limit_grows(question, question.items.size - 1, 59)
  }
}

pub proof fn layers_limit_grows(question: Question, count: Int, later: Int) {
  require count <= later
  claim layers_limit(question, count) <= layers_limit(question, later)
  decreases later - count

  if count < later { layers_limit_grows(question, count, later - 1) }
}

proof fn ways_grow(fewer: Int, more: Int) {
  require fewer <= more
  claim ways(fewer) <= ways(more)
  decreases more - fewer

  if fewer < more { ways_grow(fewer, more - 1) }
}

// Each total as it is, and with each of the offsets added.
spec fn tripled(totals: [Int], one: Int, other: Int) -> [Int] {
  claim result.size == 3 * totals.size

  totals + totals.map(total => total + one) + totals.map(total => total + other)
}

// Lists what the first `count` documents can add up to, once for each way to use them.
spec fn totals_reached(question: Question, count: Int) -> [Int] {
  claim result.size <= ways(count)

  if count <= 0 or count > question.items.size { return [0] }
  (before, document) = (totals_reached(question, count - 1), question.items[count - 1].document)
  tripled(before, cents_of(document, :in_full), cents_of(document, :discounted))
}

proof fn reached_is_listed(question: Question, count: Int, total: Int) {
  claim if is_reached(question, count, total) { totals_reached(question, count).has(total) }

  if 0 < count <= question.items.size and is_reached(question, count, total) {
    spec document = question.items[count - 1].document
    spec full = cents_of(document, :in_full)
    spec less = cents_of(document, :discounted)
    reached_is_listed(question, count - 1, total)
    reached_is_listed(question, count - 1, total - full)
    reached_is_listed(question, count - 1, total - less)
  }
}

// The same, for the totals that the documents after the first `count` can take to the payment.
spec fn totals_leading_on(question: Question, count: Int) -> [Int] {
  claim result.size <= ways(question.items.size - count)
  decreases question.items.size - count

  if count < 0 or count >= question.items.size { return [question.payment.amount.units] }
  (after, document) = (totals_leading_on(question, count + 1), question.items[count].document)
  tripled(after, -cents_of(document, :in_full), -cents_of(document, :discounted))
}

proof fn leading_on_is_listed(question: Question, count: Int, total: Int) {
  claim if leads_on(question, count, total) { totals_leading_on(question, count).has(total) }
  decreases question.items.size - count

  if 0 <= count < question.items.size and leads_on(question, count, total) {
    spec document = question.items[count].document
    spec full = cents_of(document, :in_full)
    spec less = cents_of(document, :discounted)
    leading_on_is_listed(question, count + 1, total)
    leading_on_is_listed(question, count + 1, total + full)
    leading_on_is_listed(question, count + 1, total + less)
  }
}

pub proof fn few_are_reached(question: Question, count: Int, totals: SumSet) {
  require every total: Int {
    if totals.holds(total) { is_reached(question, count, total) }
  }

  claim totals.block_count() <= ways(count)

  prove every total: Int {
    if totals.holds(total) { totals_reached(question, count).has(total) }
  } by {
    reached_is_listed(question, count, total)
  }

  sum_set.no_more_blocks_than_sums(totals, totals_reached(question, count))
}

pub proof fn few_lead_on(question: Question, count: Int, totals: SumSet) {
  require every total: Int {
    if totals.holds(total) { leads_on(question, count, total) }
  }

  claim totals.block_count() <= ways(question.items.size - count)

  prove every total: Int {
    if totals.holds(total) { totals_leading_on(question, count).has(total) }
  } by {
    leading_on_is_listed(question, count, total)
  }

  sum_set.no_more_blocks_than_sums(totals, totals_leading_on(question, count))
}

// A layer that's built from the smaller end has up to six blocks for each of that end's, and only
// keeps those that are within reach.
pub proof fn next_is_small(question: Question, front: Int, back: Int, next: Int, smaller: Int) {
  require is_promised(question) and 0 <= front < next < back <= question.items.size
  require smaller <= ways(front) and smaller <= ways(question.items.size - back)
  claim min(6 * smaller, span(question, min(next, question.items.size - next)) / 64 + 2)
    <= layer_limit(question, next)

  ways_grow(question.items.size - back + 1, most_documents(question) - next)
}
