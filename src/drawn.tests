// Draws ledgers at random, and writes them as a clerk's files might be. The tests check the
// program against what's here, so this uses none of the program's code.
import random { Rng }

// A day is a position in this list. There are few, so that deadlines often fall on a payment's day.
pub const days: List<Text> = [
  "2025-12-30", "2025-12-31", "2026-01-01", "2026-01-02", "2026-02-01", "2028-02-29", "9999-12-31",
]

// A percentage is in thousandths of a percent.
pub type Terms = net | percent(Int) | cents(Int)

pub data Paper {
  is_credit: Bool,
  reference: Text,
  day: Size,
  cents: Int,
  terms: Terms,
  deadline: Size,
}

pub data Remittance { reference: Text, day: Size, cents: Int }

// The lists are oldest first, then by file and then by row. A file's rows are in any order.
pub data Drawn { papers: List<Paper>, payments: List<Remittance>, files: List<Text> }

// `few` is up to eight documents of any size. `dozens` is up to 60, priced in multiples of one
// amount, so that a plain model can keep all of their sums.
pub type Scale = few | dozens

pub fn Paper.discount(self) -> Int {
  match @terms {
    :net => 0
    :percent(rate) => (@cents * rate + 50_000) / 100_000
    :cents(off) => off
  }
}

pub fn Paper.is_earned_on(self, day: Size) -> Bool { @discount() > 0 and day <= @deadline }

pub fn Paper.signed_cents(self) -> Int {
  if @is_credit { -@cents } else { @cents }
}

pub fn cents_text(cents: Int) -> Text {
  sign = if cents < 0 { "-" } else { "" }
  "{sign}{(cents.abs() / 100).with_commas()}.{(cents.abs() % 100).zero_pad(2)}"
}

pub fn one_of<T: Copy>(edit rng: Rng, choices: [T]) -> T { choices[rng.below(choices.size)] }

pub fn draw(edit rng: Rng, scale: Scale) -> Drawn {
  unit = 1 + rng.below(one_of(edit rng, [3, 100, 50_000, 1_000_000_000]))
  papers = match scale {
    :few => List.filled_by(1 + rng.below(8), at => {
      // A multiple of 25 cents often has a percentage that ends in half a cent.
      cents = if rng.below(4) == 0 {
        1 + rng.below(100 * unit)
      } else {
        25 * unit * (1 + rng.below(3))
      }

      rate = one_of(edit rng, [1000, 1125, 2000, 2500, 33_333])
      terms = one_of(edit rng, [Terms.net, :percent(rate), :percent(2000), :cents(cents / 3)])
      draw_paper(edit rng, at, cents, terms)
    })
    :dozens => List.filled_by(24 + rng.below(37), at => {
      cents = 10 * unit * (1 + rng.below(6))
      terms = one_of(edit rng, [Terms.net, :net, :percent(10_000), :cents(unit)])
      draw_paper(edit rng, at, cents, terms)
    })
  }

  payments = List.filled_by(1 + rng.below(3), at => draw_payment(edit rng, at, papers))
  count = one_of(edit rng, [1, 1, 2, 3, 5])
  (paper_piles, payment_piles) = (deal(edit rng, papers, count), deal(edit rng, payments, count))
  Drawn {
    files: List.filled_by(count, at => file_text(edit rng, paper_piles[at], payment_piles[at])),
    papers: paper_piles.flat_map(pile => pile).sorted_by(paper => paper.day),
    payments: payment_piles.flat_map(pile => pile).sorted_by(payment => payment.day),
  }
}

// Deals the rows out among `count` files, some of which may get none.
fn deal<T: Copy>(edit rng: Rng, rows: [T], count: Size) -> List<List<T>> {
  var piles = List.filled(count, List<T>())
  for row in rows { piles[rng.below(count)].push(row) }
  piles
}

fn draw_paper(edit rng: Rng, number: Int, cents: Int, terms: Terms) -> Paper {
  is_credit = rng.below(5) == 0
  Paper {
    is_credit,
    reference: "D-{number}",
    day: rng.below(days.size),
    cents,
    terms: if is_credit { :net } else { terms },
    deadline: rng.below(days.size),
  }
}

// Most payments really are for some of the documents. A few take a discount late, or are a cent
// out.
fn draw_payment(edit rng: Rng, number: Int, papers: [Paper]) -> Remittance {
  day = rng.below(days.size)
  paid_in_20 = if papers.size > 8 { one_of(edit rng, [2, 10, 20]) } else { 12 }
  var cents = if rng.below(10) == 0 { 1 } else { 0 }
  for paper in papers {
    if rng.below(20) >= paid_in_20 or (paper.is_credit and paid_in_20 == 20) { continue }
    cents += paper.signed_cents()
    if rng.below(if paper.is_earned_on(day) { 2 } else { 10 }) == 0 { cents -= paper.discount() }
  }

  Remittance { reference: "PAY-{number}", day, cents: max(cents, 1) }
}

fn file_text(edit rng: Rng, papers: [Paper], payments: [Remittance]) -> Text {
  (credit_sign, payment_sign) = (one_of(edit rng, [1, -1]), one_of(edit rng, [1, -1]))
  var rows: List<List<Text>> = [["type", "reference", "date", "amount", "discount", "discount_by"]]
  for paper in papers {
    rows.push([
      if paper.is_credit { "Credit note" } else { "invoice" },
      paper.reference,
      days[paper.day],
      amount_cell(edit rng, paper.cents * if paper.is_credit { credit_sign } else { 1 }),
      match paper.terms {
        :net => ""
        :percent(rate) => "{rate / 1000}.{(rate % 1000).zero_pad(3)}".without_trailing_zeros() + "%"
        :cents(off) => amount_cell(edit rng, off)
      },
      if paper.terms is :net { "" } else { days[paper.deadline] },
    ])
  }

  for payment in payments {
    amount = amount_cell(edit rng, payment.cents * payment_sign)
    rows.push(["payment", payment.reference, days[payment.day], amount, "", ""])
  }

  // An export has other columns too, which make no difference.
  other_headings: List<Text> = ["Note", "note", "", " ", "Amount due"]
  other_cells: List<Text> = ["", "7.50", "payment", `"a;b,c|d"`]
  for _ in 0..rng.below(4) {
    rows[0].push(one_of(edit rng, other_headings))
    for edit row in rows[1..] { row.push(one_of(edit rng, other_cells)) }
  }

  var columns = List.filled_by(rows[0].size, at => Size(at))
  rng.shuffle(edit columns)
  separator = one_of(edit rng, [",", ";", "\t", "|"])
  lines = rows.map(row => columns.map(column => row[column]).join(separator))
  lines.join(one_of(edit rng, ["\n", "\r\n"]))
}

fn amount_cell(edit rng: Rng, cents: Int) -> Text {
  plain = cents_text(cents).replace(",", "")
  match rng.below(3) {
    0 => "\"{cents_text(cents)}\""
    1 => plain.without_trailing_zeros()
    else => plain
  }
}
