// Finds out how each document can be used, without listing every combination.
//
// A combination is a path of running totals, from 0 before the first document to the payment after
// the last. Layer n is the set of totals that a path can have after n documents. The layers are
// built from both ends until they meet, and then narrowed to the totals that lie on a whole path.
import ./paths { all_lead_on, all_reached, is_start, leads_on }
import ./question {
  Question, Use, cents_before, cents_of, explains, is_allowed, is_possible, share,
}
import ./sizes { blocks_within_reach, is_promised, max_growth, promise_for, ways_per_document }
import ./sum_set { SumSet }

// Each extra combination is only more for the clerk to page through, and no label depends on them.
pub const max_offered = 200

pub data Findings {
  // For each document, the ways in which some combination uses it.
  possible_uses: List<List<Use>>,
  // The first few combinations. Those that settle earlier documents come first.
  combinations: List<List<Use>>,
  has_more: Bool,
}

// A search that was cut short keeps nothing, so nothing can be concluded from it.
pub type Outcome = finished(Findings) | cut_short

pub type Standing = in_every | in_some | in_none | unknown

// The offered combinations and the listed uses are just the right ones.
pub spec fn is_sound(question: Question, outcome: Outcome) -> Bool {
  :finished(findings) = outcome else return true
  (every uses in findings.combinations { explains(question, uses) })
    and has_no_repeats(findings.combinations)
    and findings.has_more == not has_every_answer(question, findings.combinations)
    and findings.combinations.size <= max_offered
    and (not findings.has_more or findings.combinations.size == max_offered)
    and lists_every_use(question, findings.possible_uses, question.items.size)
    and lists_only_possible(question, findings.possible_uses)
}

pub spec fn has_no_repeats(combinations: [List<Use>]) -> Bool {
  every later in 0..combinations.size {
    every earlier in 0..later { combinations[earlier] != combinations[later] }
  }
}

pub spec fn has_every_answer(question: Question, combinations: [List<Use>]) -> Bool {
  every uses: List<Use> {
    if explains(question, uses) { combinations.has(uses) }
  }
}

pub spec fn lists_only_possible(question: Question, possible: [List<Use>]) -> Bool {
  every at in 0..possible.size {
    every use in possible[at] { is_possible(question, at, use) }
  }
}

pub spec fn lists_every_use(question: Question, possible: [List<Use>], count: Int) -> Bool {
  possible.size == count and every uses: List<Use> {
    if explains(question, uses) {
      every at in 0..min(count, uses.size) { possible[at].has(uses[at]) }
    }
  }
}

pub fn Outcome.standing(self, at: Size) -> Standing {
  :finished(findings) = self else return :unknown
  uses = findings.possible_uses[at]
  if uses.all(use => use == :left_out) { return :in_none }
  if uses.has(:left_out) { :in_some } else { :in_every }
}

// The search is cut short if its layers need more than `max_bytes`.
pub fn search(question: Question, max_bytes: Size) -> Outcome {
  claim is_sound(question, result)
  claim if is_promised(question) and max_bytes >= sizes.enough_bytes { result is :finished(_) }

  layers = find_layers(question, max_bytes) else return :cut_short

  var combinations = first_combinations(question, layers, max_offered + 1)
  has_more = combinations.size > max_offered
  combinations.truncate(max_offered)
  :finished(Findings { possible_uses: possible_uses(question, layers), combinations, has_more })
}

// Says whether the set has the total that each right combination has after `count` documents.
spec fn covers(question: Question, count: Int, totals: SumSet) -> Bool {
  every uses: List<Use> {
    if explains(question, uses) {
      total = cents_before(question, uses, count)
      Int.min_value() <= total <= Int.max_value() and totals.holds(total)
    }
  }
}

spec fn all_cover(question: Question, layers: [SumSet]) -> Bool {
  layers.size == question.items.size + 1
    and every count in 0..layers.size { covers(question, count, layers[count]) }
}

// The layers have no total that's off every path. Nothing follows the last layer, so it needn't be
// reached.
spec fn are_narrow(question: Question, layers: [SumSet]) -> Bool {
  (every count in 0..layers.size - 1 { all_reached(question, count, layers[count]) })
    and every count in 0..layers.size { all_lead_on(question, count, layers[count]) }
}

spec fn totals_fit(question: Question) -> Bool {
  every uses: List<Use> {
    if explains(question, uses) {
      every count in 0..=uses.size {
        Int.min_value() <= cents_before(question, uses, count) <= Int.max_value()
      }
    }
  }
}

// What the document at this position can add to a running total.
fn steps(question: Question, at: Size) -> List<Int> {
  require at < question.items.size
  claim every uses: List<Use> {
    if explains(question, uses) {
      result.has(cents_before(question, uses, at + 1) - cents_before(question, uses, at))
    }
  }

  claim every step in result {
    any use: Use {
      is_allowed(question.items[at], use, question.payment)
        and step == cents_of(question.items[at].document, use)
    }
  }

  claim result.size <= ways_per_document

  item = question.items[at]
  item.allowed_uses(question.payment).map(use => share(item.document, use).units)
}

fn spread(totals: SumSet, offsets: [Int]) -> SumSet {
  claim every sum: Int {
    every offset in offsets {
      if totals.holds(sum - offset) { result.holds(sum) }
    }
  }

  claim every sum: Int {
    if result.holds(sum) {
      any offset in offsets { totals.holds(sum - offset) }
    }
  }

  claim if offsets.size <= ways_per_document {
    result.block_count() <= max_growth * totals.block_count()
  }

  var reached = SumSet.empty()
  for done, offset in offsets {
    invariant reached.block_count() <= sum_set.max_split * done * totals.block_count()

    reached = reached.union(totals.shifted(offset))
  }

  reached
}

// The totals that can follow these, once the document at this position is added.
fn forward(question: Question, at: Size, before: SumSet) -> SumSet {
  proved require totals_fit(question) and covers(question, at, before)
  claim covers(question, at + 1, result)
  claim if all_reached(question, at, before) { all_reached(question, at + 1, result) }
  claim result.block_count() <= max_growth * before.block_count()

  spread(before, steps(question, at))
}

// The totals that can lead to these, before the document at this position is added.
fn backward(question: Question, at: Size, after: SumSet) -> SumSet {
  proved require totals_fit(question) and covers(question, at + 1, after)
  claim covers(question, at, result)
  claim if all_lead_on(question, at + 1, after) { all_lead_on(question, at, result) }
  claim result.block_count() <= max_growth * after.block_count()

  spread(after, steps(question, at).map(step => -step))
}

data Bounds { low: Int, high: Int }

// What a right combination adds between any two of these counts is within what the bounds add.
spec fn are_bounds(question: Question, bounds: [Bounds]) -> Bool {
  0 < bounds.size and bounds[0] == Bounds { low: 0, high: 0 } and every uses: List<Use> {
    if explains(question, uses) {
      every to in 0..bounds.size {
        every from in 0..=to {
          added = cents_before(question, uses, to) - cents_before(question, uses, from)
          bounds[to].low - bounds[from].low <= added <= bounds[to].high - bounds[from].high
        }
      }
    }
  }
}

// The bounds widen no faster than they can on a ledger of a promised size.
spec fn are_close(question: Question, bounds: [Bounds]) -> Bool {
  every to in 0..bounds.size {
    every from in 0..=to {
      (bounds[to].high - bounds[from].high) - (bounds[to].low - bounds[from].low)
        <= promise_for(question).span(to - from)
    }
  }
}

// For each count from 0 up, the least and the most that so many documents can add up to.
fn running_bounds(question: Question) -> List<Bounds> {
  claim result.size == question.items.size + 1 and are_bounds(question, result)
  claim totals_fit(question)
  claim if is_promised(question) { are_close(question, result) }

  var bounds: List<Bounds> = [Bounds { low: 0, high: 0 }]
  for at in 0..question.items.size {
    // If a document has no steps then there are no paths, and any bounds will do.
    choices = steps(question, at)
    (least, most) = (choices.min() else 0, choices.max() else 0)
    bounds.push(Bounds { low: bounds[at].low + least, high: bounds[at].high + most })
  }

  bounds
}

// Drops totals that the first `count` documents can't reach, or the rest can't take to the payment.
fn within_reach(question: Question, bounds: [Bounds], count: Size, totals: SumSet) -> SumSet {
  proved require bounds.size == question.items.size + 1 and are_bounds(question, bounds)
  proved require covers(question, count, totals)
  claim covers(question, count, result)
  claim every total: Int {
    if result.holds(total) { totals.holds(total) }
  }

  claim result.block_count() <= totals.block_count()
  claim if are_close(question, bounds) {
    result.block_count() <= blocks_within_reach(question, count)
  }

  (so_far, all) = (bounds[count], bounds[question.items.size])
  target = question.payment.amount.units
  totals.near(
    max(so_far.low, target - (all.high - so_far.high)),
    min(so_far.high, target - (all.low - so_far.low)),
  )
}

// Says whether the layers up to `front` have been built from 0, and those from `back` on have been
// built from the payment.
spec fn are_built(question: Question, layers: [SumSet], front: Int, back: Int) -> Bool {
  count = question.items.size
  layers.size == count + 1 and every at in 0..=count {
    (front < at < back or covers(question, at, layers[at]))
      and (at > front or at == count or all_reached(question, at, layers[at]))
      and (at < back or all_lead_on(question, at, layers[at]))
  }
}

// Returns none if the layers need more than `max_bytes`.
fn find_layers(question: Question, max_bytes: Size) -> List<SumSet>? {
  claim if result is some(found) { all_cover(question, found) and are_narrow(question, found) }
  claim if is_promised(question) and max_bytes >= sizes.enough_bytes { result is not none }

  count = question.items.size
  bounds = running_bounds(question)
  var layers = List.filled(count + 1, SumSet.empty())
  layers[0] = SumSet.only(0)
  layers[count] = SumSet.only(question.payment.amount.units)

  var front = 0, back = count, blocks = 0
  while front + 1 < back {
    invariant are_built(question, layers, front, back)
    invariant if is_promised(question) { blocks <= sizes.most_built(question, front, back) }

    // A layer can triple with each document, so the end that has fewer totals goes next.
    is_forward = layers[front].block_count() <= layers[back].block_count()
    (next, reached) = if is_forward {
      (front + 1, forward(question, front, layers[front]))
    } else {
      (back - 1, backward(question, back - 1, layers[back]))
    }

    proof sizes.next_is_small(question, layers, front, back, next)
    layers[next] = within_reach(question, bounds, next, reached)
    blocks += layers[next].block_count()
    if is_forward { front = next } else { back = next }

    proof sizes.layers_fit(question, front, back)
    if blocks > max_bytes / sum_set.bytes_per_block { return none }
  }

  narrow(question, back, edit layers)
  layers
}

// The layers before `meeting` have totals that can be reached from 0, and the rest have totals that
// lead to the payment. This keeps those that do both.
fn narrow(question: Question, meeting: Size, edit layers: List<SumSet>) {
  proved require totals_fit(question) and all_cover(question, layers)
  proved require meeting < layers.size and (meeting > 0 or layers.size == 1)
  proved require every at in 0..meeting { all_reached(question, at, layers[at]) }
  proved require every at in meeting..layers.size { all_lead_on(question, at, layers[at]) }
  claim all_cover(question, layers) and are_narrow(question, layers)

  for count in max(meeting, 1)..layers.size {
    invariant all_cover(question, layers)
    invariant every at in 0..min(count, layers.size - 1) { all_reached(question, at, layers[at]) }

    layers[count] = layers[count].intersection(forward(question, count - 1, layers[count - 1]))
  }

  for count in reverse 0..meeting {
    invariant every at in count..layers.size { all_lead_on(question, at, layers[at]) }

    layers[count] = layers[count].intersection(backward(question, count, layers[count + 1]))
  }
}

fn possible_uses(question: Question, layers: [SumSet]) -> List<List<Use>> {
  proved require all_cover(question, layers) and are_narrow(question, layers)
  claim lists_every_use(question, result, question.items.size)
  claim lists_only_possible(question, result)

  var possible = List<List<Use>>()
  for at in 0..question.items.size {
    possible.push(uses_between(question, at, layers[at], layers[at + 1]))
  }

  possible
}

// The uses of the document at this position that lead from a total before it to one after it.
fn uses_between(question: Question, at: Size, before: SumSet, after: SumSet) -> List<Use> {
  require at < question.items.size
  proved require covers(question, at, before) and covers(question, at + 1, after)
  proved require all_reached(question, at, before) and all_lead_on(question, at + 1, after)
  claim every uses: List<Use> {
    if explains(question, uses) { result.has(uses[at]) }
  }

  claim every use in result { is_possible(question, at, use) }

  item = question.items[at]
  prove every use: Use {
    every total: Int {
      if is_allowed(item, use, question.payment)
          and before.holds(total - cents_of(item.document, use))
          and after.holds(total) {
        is_possible(question, at, use)
      }
    }
  } by {
    paths.halves_join(question, at, total, use)
  }

  item.allowed_uses(question.payment)
    .filter(use => is_step(before, share(item.document, use).units, after))
}

fn is_step(before: SumSet, offset: Int, after: SumSet) -> Bool {
  claim every sum: Int {
    if before.holds(sum - offset) and after.holds(sum) { result }
  }

  claim if result {
    any sum: Int { before.holds(sum - offset) and after.holds(sum) }
  }

  not before.shifted(offset).intersection(after).is_empty()
}

// The start of a combination, and what it adds up to.
data Start { uses: List<Use>, total: Int }

// Says whether these are different starts, each for `count` documents.
spec fn are_starts(question: Question, count: Int, starts: [Start]) -> Bool {
  (every start in starts {
    start.uses.size == count and is_start(question, start.uses, start.total)
  })
    and every later in 0..starts.size {
      every earlier in 0..later { starts[earlier].uses != starts[later].uses }
    }
}

spec fn has_start_of(starts: [Start], count: Int, uses: [Use]) -> Bool {
  0 <= count <= uses.size and any start in starts { start.uses == uses[..count] }
}

spec fn has_every_start(question: Question, count: Int, starts: [Start]) -> Bool {
  every uses: List<Use> {
    if explains(question, uses) { has_start_of(starts, count, uses) }
  }
}

spec fn has_no_dead_end(question: Question, count: Int, starts: [Start]) -> Bool {
  every start in starts { leads_on(question, count, start.total) }
}

// Every total in a layer leads to the payment, so no start is a dead end, and it's enough to keep
// the first `limit` of them at each step.
fn first_combinations(question: Question, layers: [SumSet], limit: Size) -> List<List<Use>> {
  proved require all_cover(question, layers) and are_narrow(question, layers) and limit > 1
  claim every uses in result { explains(question, uses) }
  claim has_no_repeats(result)
  claim result.size >= limit or has_every_answer(question, result)

  var starts: List<Start> = [Start { uses: [], total: 0 }]
  for at in 0..question.items.size {
    invariant are_starts(question, at, starts)
    invariant if at == 0 { starts.size == 1 } else { has_no_dead_end(question, at, starts) }
    invariant starts.size >= limit or has_every_start(question, at, starts)

    starts = extended(question, at, starts, layers[at + 1])
    starts.truncate(limit)
  }

  target = question.payment.amount.units
  starts.filter(start => start.total == target).map(start => start.uses)
}

// Adds the document at this position to each start, in each way that reaches `next`.
fn extended(question: Question, at: Size, starts: [Start], next: SumSet) -> List<Start> {
  proved require are_starts(question, at, starts)
  proved require covers(question, at + 1, next) and all_lead_on(question, at + 1, next)
  claim are_starts(question, at + 1, result) and has_no_dead_end(question, at + 1, result)
  claim if has_no_dead_end(question, at, starts) { result.size >= starts.size }
  claim if has_every_start(question, at, starts) { has_every_start(question, at + 1, result) }

  var longer = List<Start>()
  for done, start in starts {
    // Each start has a branch, so a list that was once cut at the limit never falls below it.
    invariant if has_no_dead_end(question, at, starts) { longer.size >= done }
    invariant every each in longer { has_start_of(starts[..done], at, each.uses) }
    invariant every uses: List<Use> {
      if explains(question, uses) and has_start_of(starts[..done], at, uses) {
        has_start_of(longer, at + 1, uses)
      }
    }

    longer.append(branches(question, at, start, next))
  }

  longer
}

// The same, for one start.
fn branches(question: Question, at: Size, start: Start, next: SumSet) -> List<Start> {
  require at < question.items.size
  proved require start.uses.size == at and is_start(question, start.uses, start.total)
  proved require covers(question, at + 1, next) and all_lead_on(question, at + 1, next)
  claim are_starts(question, at + 1, result) and has_no_dead_end(question, at + 1, result)
  claim every each in result { each.uses[..at] == start.uses }
  claim if leads_on(question, at, start.total) { result.size > 0 }
  claim every uses: List<Use> {
    if explains(question, uses) and uses[..at] == start.uses { has_start_of(result, at + 1, uses) }
  }

  item = question.items[at]
  prove every uses: List<Use> {
    if explains(question, uses) and uses[..at] == start.uses {
      next.holds(start.total + cents_of(item.document, uses[at]))
        and uses[..at + 1] == start.uses + [uses[at]]
    }
  } by {
    paths.same_start_same_total(question, uses, start.uses, at)
  }

  allowed = item.allowed_uses(question.payment)
  var longer = List<Start>()
  for done, use in allowed {
    invariant are_starts(question, at + 1, longer) and has_no_dead_end(question, at + 1, longer)
    invariant every each in longer {
      each.uses[..at] == start.uses and allowed[..done].has(each.uses[at])
    }

    invariant every tried in allowed[..done] {
      if next.holds(start.total + cents_of(item.document, tried)) {
        any each in longer { each.uses == start.uses + [tried] }
      }
    }

    proof paths.start_grows(question, start.uses, start.total, use)
    total = start.total + share(item.document, use).units
    if next.has(total) { longer.push(Start { uses: start.uses + [use], total }) }
  }

  spec whole = paths.completed(question, start.uses, start.total)
  prove if leads_on(question, at, start.total) {
    explains(question, whole) and whole[..at] == start.uses
  }

  longer
}
