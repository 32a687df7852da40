// Finds out how each document can be used, without listing every combination.
//
// A combination is a path of running totals, from 0 before the first document to the payment after
// the last. Layer n is the set of totals that a path can have after n documents. The layers are
// built from both ends until they meet, and then narrowed to the totals that lie on a whole path.
import ./question { Question, Use, cents_before, cents_of, explains, is_allowed, share }
import ./sum_set { SumSet }

// Each extra combination is only more for the clerk to page through, and no label depends on them.
pub const max_offered = 200

pub data Findings {
  // For each document, the ways in which some combination uses it.
  possible_uses: List<List<Use>>,
  // The first few combinations. Those that settle earlier documents come first.
  combinations: List<List<Use>>,
  has_more: Bool,
}

// A search that was cut short keeps nothing, so nothing can be concluded from it.
pub type Outcome = finished(Findings) | cut_short

pub type Standing = in_every | in_some | in_none | unknown

pub fn Outcome.standing(self, at: Size) -> Standing {
  :finished(findings) = self else return :unknown
  uses = findings.possible_uses[at]
  if uses.all(use => use == :left_out) { return :in_none }
  if uses.has(:left_out) { :in_some } else { :in_every }
}

// The search is cut short if its layers need more than `max_bytes`.
pub fn search(question: Question, max_bytes: Size) -> Outcome {
  layers = find_layers(question, max_bytes / sum_set.bytes_per_block) else return :cut_short

  var combinations = first_combinations(question, layers, max_offered + 1)
  has_more = combinations.size > max_offered
  combinations.truncate(max_offered)
  :finished(Findings { possible_uses: possible_uses(question, layers), combinations, has_more })
}

// What the document at this position can add to a running total.
fn steps(question: Question, at: Size) -> List<Int> {
  item = question.items[at]
  item.allowed_uses(question.payment).map(use => share(item.document, use).units)
}

fn spread(totals: SumSet, offsets: [Int]) -> SumSet {
  var reached = SumSet.empty()
  for offset in offsets { reached = reached.union(totals.shifted(offset)) }
  reached
}

// The totals that can follow these, once the document at this position is added.
fn forward(question: Question, at: Size, before: SumSet) -> SumSet {
  spread(before, steps(question, at))
}

// The totals that can lead to these, before the document at this position is added.
fn backward(question: Question, at: Size, after: SumSet) -> SumSet {
  spread(after, steps(question, at).map(step => -step))
}

data Bounds { low: Int, high: Int }

// For each count from 0 up, the least and the most that so many documents can add up to.
fn running_bounds(question: Question) -> List<Bounds> {
  var bounds: List<Bounds> = [Bounds { low: 0, high: 0 }]
  for at in 0..question.items.size {
    // If a document has no steps then there are no paths, and any bounds will do.
    choices = steps(question, at)
    (least, most) = (choices.min() else 0, choices.max() else 0)
    bounds.push(Bounds { low: bounds[at].low + least, high: bounds[at].high + most })
  }

  bounds
}

// Drops totals that the first `count` documents can't reach, or the rest can't take to the payment.
fn within_reach(question: Question, bounds: [Bounds], count: Size, totals: SumSet) -> SumSet {
  (so_far, all) = (bounds[count], bounds[question.items.size])
  target = question.payment.amount.units
  totals.near(
    max(so_far.low, target - (all.high - so_far.high)),
    min(so_far.high, target - (all.low - so_far.low)),
  )
}

// Returns none if the layers need more than `max_blocks`.
fn find_layers(question: Question, max_blocks: Size) -> List<SumSet>? {
  count = question.items.size
  bounds = running_bounds(question)
  var layers = List.filled(count + 1, SumSet.empty())
  layers[0] = SumSet.only(0)
  layers[count] = SumSet.only(question.payment.amount.units)

  // A layer can triple with each document, so the end that has fewer totals goes next.
  var front = 0, back = count, blocks = 0
  while front + 1 < back {
    if layers[front].block_count() <= layers[back].block_count() {
      reached = forward(question, front, layers[front])
      front += 1
      layers[front] = within_reach(question, bounds, front, reached)
      blocks += layers[front].block_count()
    } else {
      reached = backward(question, back - 1, layers[back])
      back -= 1
      layers[back] = within_reach(question, bounds, back, reached)
      blocks += layers[back].block_count()
    }

    if blocks > max_blocks { return none }
  }

  narrow(question, back, edit layers)
  layers
}

// The layers before `meeting` have totals that can be reached from 0, and the rest have totals that
// lead to the payment. This keeps those that do both.
fn narrow(question: Question, meeting: Size, edit layers: List<SumSet>) {
  for count in max(meeting, 1)..layers.size {
    layers[count] = layers[count].intersection(forward(question, count - 1, layers[count - 1]))
  }

  for count in reverse 0..meeting {
    layers[count] = layers[count].intersection(backward(question, count, layers[count + 1]))
  }
}

fn possible_uses(question: Question, layers: [SumSet]) -> List<List<Use>> {
  var possible = List<List<Use>>()
  for at, item in question.items {
    var uses = List<Use>()
    for use in item.allowed_uses(question.payment) {
      reached = layers[at].shifted(share(item.document, use).units)
      if not reached.intersection(layers[at + 1]).is_empty() { uses.push(use) }
    }

    possible.push(uses)
  }

  possible
}

// The start of a combination, and what it adds up to.
data Partial { uses: List<Use>, total: Int }

// Every total in a layer leads to the payment, so no partial combination is a dead end, and it's
// enough to keep the first `limit` of them at each step.
fn first_combinations(question: Question, layers: [SumSet], limit: Size) -> List<List<Use>> {
  var partials: List<Partial> = [Partial { uses: [], total: 0 }]
  for at in 0..question.items.size {
    partials = extended(question, at, partials, layers[at + 1])
    partials.truncate(limit)
  }

  target = question.payment.amount.units
  partials.filter(partial => partial.total == target).map(partial => partial.uses)
}

// Adds the document at this position to each partial combination, in each way that reaches `next`.
fn extended(question: Question, at: Size, partials: [Partial], next: SumSet) -> List<Partial> {
  item = question.items[at]
  allowed = item.allowed_uses(question.payment)
  var longer = List<Partial>()
  for partial in partials {
    for use in allowed {
      total = partial.total + share(item.document, use).units
      if next.has(total) { longer.push(Partial { uses: partial.uses + [use], total }) }
    }
  }

  longer
}
