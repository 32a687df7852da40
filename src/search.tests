import random
import ./ledger { Document, Money }
import ./question { Item, Mark }
import ./samples { credit_note, invoice, payment_on_10th, plenty, with_discount }

fn findings_for(question: Question) -> Findings {
  :finished(findings) = search(question, plenty) else panic("the search was cut short")
  findings
}

fn standings(amount: Money, documents: [Document]) -> List<Standing> {
  outcome = search(Question.new(payment_on_10th(amount), documents), plenty)
  List.filled_by(documents.size, at => outcome.standing(at))
}

test "documents are in every combination, in some or in none" {
  documents = [invoice("A", 500), invoice("B", 30), invoice("C", 30), invoice("D", 7)]
  expect standings(530, documents) == [:in_every, :in_some, :in_some, :in_none]
}

test "a cent too much or too little matches nothing, and no invoice counts twice" {
  expect standings(each(99.99, 100.01, 200), [invoice("A", 100)]) == [:in_none]
  expect findings_for(Question.new(payment_on_10th(5), [])).combinations.is_empty()
}

test "a credit note lets in an invoice that's larger than the payment" {
  expect standings(80, [credit_note("C", 20), invoice("A", 100)]) == [:in_every, :in_every]
}

test "a discount explains a payment only if that was in time" {
  expect standings(98, [with_discount(invoice("A", 100), 2, 10)]) == [:in_every]
  expect standings(100, [with_discount(invoice("A", 100), 2, 10)]) == [:in_every]
  expect standings(98, [with_discount(invoice("A", 100), 2, 9)]) == [:in_none]
}

test "labels take in the combinations that aren't offered" {
  documents = List.filled_by(40, at => invoice("{at}", 10))
  findings = findings_for(Question.new(payment_on_10th(200), documents))
  expect findings.has_more and findings.combinations.size == max_offered
  expect findings.combinations.all(uses => uses[0] == :in_full)
  expect standings(200, documents).all(standing => standing == :in_some)
}

test "there are more only past the last that's offered" {
  count = each(max_offered, max_offered + 1)
  documents = List.filled_by(count, at => invoice("{at}", 10))
  expect findings_for(Question.new(payment_on_10th(10), documents)).has_more == (count > 200)
}

test "a search that's cut short labels nothing, not even what's pinned or plainly too large" {
  documents = [invoice("A", 1), invoice("B", 2), invoice("C", 4), invoice("D", 900)]
  var question = Question.new(payment_on_10th(5), documents)
  question.items[0].mark = :pinned
  outcome = search(question, 0)
  expect outcome is :cut_short and outcome.standing(each(0..4)) == :unknown
}

test "among three dozen large invoices, the few that were paid are found" {
  var rng = random.new(1)
  documents = List.filled_by(36, at => invoice("{at}", Money.units(1 + rng.below(1 << 45))))
  paid = [3, 4, 11, 20, 21, 29, 35]
  found = standings(paid.sum(at => documents[at].amount), documents)
  for at, standing in found {
    expect standing == if paid.has(at) { :in_every } else { :in_none }
  }
}

// The model, which tries every combination and uses nothing of the search or of its rules.

type Shape = plain | credit | discount_in_time | discount_on_the_day | discount_missed
type Size6 = Int where 1 <= it <= 6
type Scale = Int where 1 <= it <= 200

// `was` is how the planted combination uses it, so that most payments have an answer.
data Sample { shape: Shape, size: Size6, mark: Mark?, was: Use }

fn Sample.item(self, scale: Int) -> Item {
  (amount, off) = (Money.units(@size * scale + 1), Money.units(scale))
  document = match @shape {
    :plain => invoice("I", amount)
    :credit => credit_note("C", amount)
    :discount_in_time => with_discount(invoice("I", amount), off, 11)
    :discount_on_the_day => with_discount(invoice("I", amount), off, 10)
    :discount_missed => with_discount(invoice("I", amount), off, 9)
  }

  Item { document, mark: @mark else :unmarked }
}

fn Sample.cents(self, use: Use, scale: Int) -> Int {
  full = @size * scale + 1
  match use {
    :left_out => 0
    :in_full => if @shape == :credit { -full } else { full }
    :discounted => full - scale
  }
}

fn Sample.can_be(self, use: Use) -> Bool {
  if use == :discounted and @shape is :plain | :credit | :discount_missed { return false }
  if @mark == :pinned and use == :left_out { return false }
  if @mark == :pinned_in_full and use != :in_full { return false }
  if @mark == :pinned_discounted and use != :discounted { return false }
  @mark != :excluded or use == :left_out
}

fn every_answer(samples: [Sample], scale: Int, cents: Int) -> List<List<Use>> {
  var answers = List<List<Use>>()
  if samples.is_empty() {
    if cents == 0 { answers.push([]) }
    return answers
  }

  for use in [Use.in_full, Use.discounted, Use.left_out] {
    if not samples[0].can_be(use) { continue }
    for rest in every_answer(samples[1..], scale, cents - samples[0].cents(use, scale)) {
      answers.push([use] + rest)
    }
  }

  answers
}

fn expect_same_as_model(samples: [Sample], scale: Int, max_bytes: Size) {
  cents = max(samples.sum(sample => sample.cents(sample.was, scale)), 1)
  items = samples.map(sample => sample.item(scale))
  outcome = search(Question { payment: payment_on_10th(Money.units(cents)), items }, max_bytes)
  :finished(findings) = outcome else {
    expect max_bytes < plenty
    return
  }

  expect_findings(findings, every_answer(samples, scale, cents), samples.size)
}

fn expect_findings(findings: Findings, answers: [List<Use>], count: Size) {
  outcome: Outcome = :finished(findings)
  expect findings.combinations == answers.first_items(200)
  expect findings.has_more == (answers.size > 200)
  for at in 0..count {
    expect findings.possible_uses[at] == Use.all.filter(use => answers.any(uses => uses[at] == use))

    times = answers.count(uses => uses[at] != :left_out)
    expect outcome.standing(at)
      == if times == 0 { :in_none } else if times == answers.size { :in_every } else { :in_some }
  }
}

test "the search agrees with trying everything" (samples: List<Sample>, scale: Scale, room: u16) {
  expect_same_as_model(samples.first_items(8), scale, plenty)
  expect_same_as_model(samples.first_items(8), scale, room % 1024)
}

// Generated marks usually leave no answer at all, so these have few.
test "it agrees on ten documents that have many combinations" {
  var rng = random.new(each(0..150))
  samples = List.filled_by(10, _ => Sample {
    shape: Shape.all[rng.below(5)],
    size: 1 + rng.below(6),
    mark: if rng.below(10) == 0 { Mark.all[rng.below(5)] } else { none },
    was: if rng.below(2) == 0 { :in_full } else { :left_out },
  })

  expect_same_as_model(samples, 1 + rng.below(200), plenty)
}

test "the largest amounts that a file may hold don't overflow" {
  large: Money = 3_000_000_000_000_000
  documents = [credit_note("C", large), invoice("A", large * 2), invoice("B", 0.01)]
  expect standings(large, documents) == [:in_every, :in_every, :in_none]
  expect standings(0.01, documents) == [:in_none, :in_none, :in_every]
}

// Every way to use these documents, in the order that they're offered, with its total.
fn every_total(documents: [Document]) -> List<(List<Use>, Int)> {
  var totals: List<(List<Use>, Int)> = [([], 0)]
  for document in documents {
    full = document.amount.units * if document.kind == :credit_note { -1 } else { 1 }
    var parts: List<(Use, Int)> = [(:in_full, full), (:left_out, 0)]
    if document.discount is some(terms) and terms.deadline.day >= 10 {
      parts.insert(1, (:discounted, full - terms.amount.units))
    }

    totals =
      totals.flat_map(((uses, total)) => parts.map(((use, part)) => (uses + [use], total + part)))
  }

  totals
}

// Trying everything in each half, and pairing the halves, reaches ledgers of a real size.
test "it agrees on two or three dozen documents with everyday amounts" {
  set_time_limit(120s)
  (count, paid_in_10) = (each(24, 28, 32), each(1, 2, 5))
  var rng = random.new(count + paid_in_10)
  documents = List.filled_by(count, at => {
    amount = Money.units(2000 + rng.below(250_000))
    match at % 8 {
      3 => with_discount(invoice("{at}", amount), Money.units(amount.units / 50), 9 + rng.below(3))
      7 => credit_note("{at}", Money.units(amount.units / 10))
      else => invoice("{at}", amount)
    }
  })

  var cents = documents[0].amount.units
  for document in documents[1..] {
    if document.kind == :invoice and rng.below(10) < paid_in_10 { cents += document.amount.units }
  }

  ends = every_total(documents[count / 2..]).group_by(((_, total)) => total)
  var answers = List<List<Use>>()
  for (start, total) in every_total(documents[..count / 2]) {
    if ends.get(cents - total) is some(fitting) {
      for (end, _) in fitting { answers.push(start + end) }
    }
  }

  findings = findings_for(Question.new(payment_on_10th(Money.units(cents)), documents))
  expect not answers.is_empty()
  expect_findings(findings, answers, count)
}
