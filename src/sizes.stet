// Terms and lemmas for proving how large the search's layers can get, on a ledger of a size that
// README.md promises. None of this runs.
import ./ledger { Money }
import ./paths { all_lead_on, all_reached, is_reached, leads_on }
import ./question { Question, cents_of }
import ./sum_set { SumSet, blocks_across }

// The two sizes that README.md promises.
pub table Promise | documents: Int | max_amount: Money {
  three_dozen     | 36             | 100_000
  five_dozen      | 60             | 20_000
}

// The promise that allows the largest amounts in a ledger of this length.
pub spec fn promise_for(question: Question) -> Promise {
  if question.items.size <= Promise.three_dozen.documents { :three_dozen } else { :five_dozen }
}

// Discounts, marks and the payment can be anything.
pub spec fn is_promised(question: Question) -> Bool {
  promise = promise_for(question)
  question.items.size <= promise.documents
    and every item in question.items { item.document.amount <= promise.max_amount }
}

// How far apart, in cents, two totals of so many of the documents can be.
pub spec fn Promise.span(self, documents: Int) -> Int { documents * @max_amount.units }

// A document is paid in full, discounted or left out.
pub const ways_per_document = 3

// In how many ways so many documents can be used.
spec fn ways(documents: Int) -> Int {
  claim result >= 1

  if documents <= 0 { 1 } else { ways_per_document * ways(documents - 1) }
}

// A layer is made of the one beside it, shifted once for each way to use a document. So it has at
// most this many blocks for each of that one's.
pub const max_growth = ways_per_document * sum_set.max_split

// The most blocks that the totals within reach can lie in, after `count` documents. Their range is
// set by the documents before that point or by those after it, whichever are fewer.
pub spec fn blocks_within_reach(question: Question, count: Int) -> Int {
  blocks_across(promise_for(question).span(min(count, question.items.size - count)))
}

// The most blocks that layer `count` can have. Near an end there are few ways to reach a total, so
// it's `max_growth` times the ways of the layer before. Further in, the totals fill their range.
spec fn Promise.most_in_layer(self, count: Int) -> Int {
  from_end = min(count, @documents - count)
  max(0, min(sum_set.max_split * ways(from_end), blocks_across(@span(from_end))))
}

// The most that layers 1 to `count` can have between them.
spec fn Promise.most_up_to(self, count: Int) -> Int {
  claim result >= 0

  if count <= 0 { 0 } else { @most_up_to(count - 1) + @most_in_layer(count) }
}

// The most that have been built, when only the layers between `front` and `back` are missing.
pub spec fn most_built(question: Question, front: Int, back: Int) -> Int {
  promise = promise_for(question)
  missing = promise.most_up_to(back - 1) - promise.most_up_to(front)
  promise.most_up_to(question.items.size - 1) - missing
}

// The layers of a promised search never take more than this.
pub const enough_bytes = 450 << 20

pub proof fn layers_fit(question: Question, front: Int, back: Int) {
  require front < back
  claim if is_promised(question) {
    most_built(question, front, back) <= enough_bytes / sum_set.bytes_per_block
  }

  spec promise = promise_for(question)
  most_up_to_grows(promise, front, back - 1)

  // A shorter ledger has only some of the layers that the promise allows for.
  if is_promised(question) {
    most_up_to_grows(promise, question.items.size - 1, promise.documents - 1)
  }

  // The prover adds up the limits of each promise in turn.
  prove promise.most_up_to(promise.documents - 1) <= enough_bytes / sum_set.bytes_per_block
}

proof fn most_up_to_grows(promise: Promise, count: Int, later: Int) {
  require count <= later
  claim promise.most_up_to(count) <= promise.most_up_to(later)
  decreases later - count

  if count < later { most_up_to_grows(promise, count, later - 1) }
}

proof fn ways_grow(fewer: Int, more: Int) {
  require fewer <= more
  claim ways(fewer) <= ways(more)
  decreases more - fewer

  if fewer < more { ways_grow(fewer, more - 1) }
}

// Each total as it is, and with each of the offsets added.
spec fn tripled(totals: [Int], one: Int, other: Int) -> [Int] {
  claim result.size == ways_per_document * totals.size

  totals + totals.map(total => total + one) + totals.map(total => total + other)
}

// Lists what the first `count` documents can add up to, once for each way to use them.
spec fn totals_reached(question: Question, count: Int) -> [Int] {
  claim result.size <= ways(count)

  if count <= 0 or count > question.items.size { return [0] }
  (before, document) = (totals_reached(question, count - 1), question.items[count - 1].document)
  tripled(before, cents_of(document, :in_full), cents_of(document, :discounted))
}

proof fn reached_is_listed(question: Question, count: Int, total: Int) {
  claim if is_reached(question, count, total) { totals_reached(question, count).has(total) }

  if 0 < count <= question.items.size and is_reached(question, count, total) {
    spec document = question.items[count - 1].document
    spec full = cents_of(document, :in_full)
    spec less = cents_of(document, :discounted)
    reached_is_listed(question, count - 1, total)
    reached_is_listed(question, count - 1, total - full)
    reached_is_listed(question, count - 1, total - less)
  }
}

// The same, for the totals that the documents after the first `count` can take to the payment.
spec fn totals_leading_on(question: Question, count: Int) -> [Int] {
  claim result.size <= ways(question.items.size - count)
  decreases question.items.size - count

  if count < 0 or count >= question.items.size { return [question.payment.amount.units] }
  (after, document) = (totals_leading_on(question, count + 1), question.items[count].document)
  tripled(after, -cents_of(document, :in_full), -cents_of(document, :discounted))
}

proof fn leading_on_is_listed(question: Question, count: Int, total: Int) {
  claim if leads_on(question, count, total) { totals_leading_on(question, count).has(total) }
  decreases question.items.size - count

  if 0 <= count < question.items.size and leads_on(question, count, total) {
    spec document = question.items[count].document
    spec full = cents_of(document, :in_full)
    spec less = cents_of(document, :discounted)
    leading_on_is_listed(question, count + 1, total)
    leading_on_is_listed(question, count + 1, total + full)
    leading_on_is_listed(question, count + 1, total + less)
  }
}

proof fn few_are_reached(question: Question, count: Int, totals: SumSet) {
  require all_reached(question, count, totals)
  claim totals.block_count() <= ways(count)

  prove every total: Int {
    if totals.holds(total) { totals_reached(question, count).has(total) }
  } by {
    reached_is_listed(question, count, total)
  }

  sum_set.no_more_blocks_than_sums(totals, totals_reached(question, count))
}

proof fn few_lead_on(question: Question, count: Int, totals: SumSet) {
  require all_lead_on(question, count, totals)
  claim totals.block_count() <= ways(question.items.size - count)

  prove every total: Int {
    if totals.holds(total) { totals_leading_on(question, count).has(total) }
  } by {
    leading_on_is_listed(question, count, total)
  }

  sum_set.no_more_blocks_than_sums(totals, totals_leading_on(question, count))
}

// Any layer in the gap keeps to its limit, if it grows from the smaller of the two layers around
// the gap, and keeps only the totals that are within reach.
pub proof fn next_is_small(question: Question, layers: [SumSet], front: Int, back: Int, next: Int) {
  require 0 <= front < next < back < layers.size and layers.size == question.items.size + 1
  require all_reached(question, front, layers[front]) and all_lead_on(question, back, layers[back])

  spec smaller = min(layers[front].block_count(), layers[back].block_count())
  claim if is_promised(question) {
    min(max_growth * smaller, blocks_within_reach(question, next))
      <= promise_for(question).most_in_layer(next)
  }

  few_are_reached(question, front, layers[front])
  few_lead_on(question, back, layers[back])
  if is_promised(question) {
    ways_grow(front + 1, next)
    ways_grow(question.items.size - back + 1, promise_for(question).documents - next)
  }
}
