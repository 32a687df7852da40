import random { Rng }
import ./drawn { one_of }
import ./ledger { Document, Money }
import ./question { Item, Mark }
import ./samples { credit_note, invoice, on_day, payment_on_20th, plenty, with_discount }

// The model is written from README.md. It tries every combination, and uses none of the program's
// rules.

fn has_earned(document: Document) -> Bool {
  document.discount is some(terms) and terms.deadline.day >= 20
}

fn ways_to_pay(item: Item) -> List<(Use, Int)> {
  Item { document, mark } = item
  full = document.amount.units * if document.kind == :invoice { 1 } else { -1 }
  var ways = List<(Use, Int)>()
  if mark is :unmarked | :pinned | :pinned_in_full { ways.push((:in_full, full)) }
  if mark is :unmarked | :pinned | :pinned_discounted and has_earned(document) {
    ways.push((:discounted, full - (document.discount?.amount else 0).units))
  }

  if mark is :unmarked | :excluded { ways.push((:left_out, 0)) }
  ways
}

// These are in the arrows' order.
fn every_total(items: [Item]) -> List<(List<Use>, Int)> {
  var totals: List<(List<Use>, Int)> = [([], 0)]
  for item in items {
    ways = ways_to_pay(item)
    totals =
      totals.flat_map(((uses, total)) => ways.map(((use, part)) => (uses + [use], total + part)))
  }

  totals
}

fn every_fit(asked: Question) -> List<List<Use>> {
  half = asked.items.size / 2
  ends = every_total(asked.items[half..]).group_by(((_, total)) => total)
  var fits = List<List<Use>>()
  for (start, total) in every_total(asked.items[..half]) {
    if ends.get(asked.payment.amount.units - total) is some(fitting) {
      for (end, _) in fitting { fits.push(start + end) }
    }
  }

  fits
}

// The number of exceptions, and then of documents.
fn model_score(items: [Item], uses: [Use]) -> (Int, Int) {
  var paid_days = List<Int>(), unpaid_days = List<Int>(), others = 0
  for at, item in items {
    (day, is_invoice) = (Int(item.document.date.day), item.document.kind == :invoice)
    if uses[at] == :left_out {
      if is_invoice and item.mark != :excluded { unpaid_days.push(day) }
      continue
    }

    if is_invoice { paid_days.push(day) }
    if uses[at] == :in_full and has_earned(item.document) and item.mark != :pinned_in_full {
      others += 1
    }

    if day > 20 and item.mark is not :pinned | :pinned_in_full | :pinned_discounted { others += 1 }
  }

  skipped =
    unpaid_days.count(day => paid_days.any(it => it < day) and paid_days.any(it => it > day))
  (min(skipped, paid_days.size) + others, uses.count(use => use != :left_out))
}

fn expect_same_as_model(asked: Question, found: Likeliest) {
  ranked = every_fit(asked)
    .map(uses => (model_score(asked.items, uses), uses))
    .filter(((score, _)) => score.0 <= 3)
    .sorted_by(((score, _)) => score)
  expect found.listed.map(it => ((Int(it.exceptions.size), Int(it.documents)), it.uses))
    == ranked.first_items(20)
  expect found.has_more == (ranked.size > 20)
}

// The documents are in any order. The payment is for most of a run, or else for any of them.
fn draw_question(edit rng: Rng, count: Size) -> Question {
  (days, sizes) = (one_of(edit rng, [1, 3, 6, 12, 24]), one_of(edit rng, [2, 5, 30, 100_000]))
  (first, last) = (24 - rng.below(days + 1), 24 - rng.below(days))
  (discounts_in_4, paid_in_10) = (rng.below(4), one_of(edit rng, [3, 8, 10]))
  var items = List<Item>(), cents = 0
  for at in 0..count {
    (day, amount) = (24 - rng.below(days), Money.units(4 * (1 + rng.below(sizes))))
    document = if rng.below(5) == 0 {
      credit_note("C{at}", amount)
    } else if rng.below(4) < discounts_in_4 {
      with_discount(invoice("I{at}", amount), Money.units(1 + rng.below(2)), 19 + rng.below(3))
    } else {
      invoice("I{at}", amount)
    }

    mark = if rng.below(8) == 0 { one_of(edit rng, Mark.all) } else { Mark.unmarked }
    item = Item { document: on_day(max(day - one_of(edit rng, [3, 3, 3, 4]), 1), document), mark }
    is_paid = min(first, last) <= day <= max(first, last) and rng.below(10) < paid_in_10
    ways =
      ways_to_pay(item).filter(((use, _)) => is_paid == (use != :left_out) or mark != :unmarked)
    if not ways.is_empty() { cents += one_of(edit rng, ways).1 }
    items.push(item)
  }

  Question { payment: payment_on_20th(Money.units(max(cents, 4))), items }
}

fn likeliest(asked: Question, max_bytes: Size = plenty) -> Likeliest {
  :found(found) = suggest(asked, max_bytes) else panic("the search was cut short")
  found
}

test "the suggestions agree with trying everything" (seed: u32) {
  set_time_limit(120s)
  var rng = random.new(seed)
  asked = draw_question(edit rng, rng.below(14))
  expect_same_as_model(asked, likeliest(asked))
}

test "they agree with any room for the tables, even none" (seed: u32) {
  set_time_limit(120s)
  var rng = random.new(seed)
  asked = draw_question(edit rng, 1 + rng.below(12))
  needed = working_bytes(asked.items.size)
  room = rng.below(one_of(edit rng, [1, 5000, 50_000, 500_000]))
  expect_same_as_model(asked, likeliest(asked, needed + room))
  expect suggest(asked, needed - 1) is :cut_short
}

// If the drawing stopped reaching one of these, the tests above would pass without trying it.
test "drawn questions meet every kind of exception, and full and empty lists" {
  set_time_limit(120s)
  var seen = Set<Text>()
  for seed in 0..200 {
    var rng = random.new(seed)
    asked = draw_question(edit rng, 12)
    found = likeliest(asked)
    expect_same_as_model(asked, found)
    if found.has_more { seen.add("more") }
    if found.listed.is_empty() and not every_fit(asked).is_empty() { seen.add("none qualifies") }
    for each in found.listed { seen.extend(each.exceptions.map(it => "{it.reason.name}")) }
  }

  expect seen.keys().sorted()
    == ["later", "missed_discount", "more", "none qualifies", "scattered", "skipped"]
}

test "a search that runs out of steps lists nothing, and any other is right" (
  seed: u32,
  steps: u8,
) {
  var rng = random.new(seed)
  asked = draw_question(edit rng, 8)
  expect suggest(asked, plenty, max_steps: 0) is :cut_short
  if suggest(asked, plenty, max_steps: 4 * Int(steps)) is :found(found) {
    expect_same_as_model(asked, found)
  }
}

// Trying everything in each half reaches runs that are long enough for the tables to overflow.
test "they agree on two dozen documents with everyday amounts" {
  set_time_limit(120s)
  var rng = random.new(each(0..12))
  documents = List.filled_by(24, at => {
    amount = Money.units(2000 + rng.below(20_000))
    document = match at % 6 {
      1 => with_discount(invoice("{at}", amount), Money.units(amount.units / 50), 20)
      3 => credit_note("{at}", Money.units(amount.units / 10))
      else => invoice("{at}", amount)
    }

    on_day(14 + at / 3, document)
  })

  paid = documents[rng.below(8)..20].sum(it => it.signed_amount() - (it.discount?.amount else 0))
  asked = Question.new(payment_on_20th(paid), documents)
  found = likeliest(asked, 1 << (17 + rng.below(8)))
  expect found.listed.size > 1
  expect_same_as_model(asked, found)
}

// With this much memory the tables can reach their largest, as they can with the default --memory.
const full_table_bytes = 256 << 20

// Eight credit notes, and 52 invoices that have earned their discounts, three to a day.
fn five_dozen(
  paid: Money,
  invoice_at: fn(Int) -> (Money, Money),
  credit_at: fn(Int) -> Money,
) -> Question {
  invoices = List.filled_by(52, at => {
    (amount, off) = invoice_at(at)
    on_day(1 + at / 3, with_discount(invoice("I{at}", amount), off, 20))
  })

  credit_notes = List.filled_by(8, at => on_day(2 + 2 * at, credit_note("C{at}", credit_at(at))))
  Question.new(payment_on_20th(paid), (invoices + credit_notes).sorted_by(it => it.date))
}

test "five dozen documents take a tenth of the steps, even if nothing fits to narrow the search" {
  set_time_limit(120s)
  var rng = random.new(1)
  amounts = List.filled_by(60, _ => Money.units(100 * (1 + rng.below(100_000))))
  asked = five_dozen(
    1_234_567.89,
    at => (amounts[at], Money.units(amounts[at].units / 50)),
    at => amounts[52 + at],
  )
  expect suggest(asked, full_table_bytes, default_max_steps / 10)
    == :found(Likeliest { listed: [], has_more: false })
}

test "millions of ties don't slow it down" {
  // Any 38 invoices fit, with three discounts missed and any four credit notes.
  asked = five_dozen(380_002.96, _ => (10_001, 1), _ => 0.01)
  :found(found) =
    suggest(asked, full_table_bytes, max_steps: 100_000) else panic("it was cut short")
  expect found.has_more
    and found.listed.all(it => it.score() == Score { exceptions: 3, documents: 42 })
}

test "two invoices are found among five dozen of one day" {
  set_time_limit(120s)
  var rng = random.new(1)
  documents =
    List.filled_by(60, at => invoice("I{at}", Money.units(1_000_000 + rng.below(9_000_000))))
  asked = Question.new(payment_on_20th(documents[7].amount + documents[40].amount), documents)
  found = likeliest(asked, full_table_bytes)
  expect found.listed[0].documents == 2 and found.listed[0].uses[7] == :in_full
}
