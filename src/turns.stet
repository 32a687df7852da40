// Lays out the search for suggestions as one turn for each document, so that a combination's score
// can be added up as it's built.
//
// Whether an invoice is skipped depends on the rest of the combination. So the invoices take their
// turns by date, and on each new day the search guesses which phase of the run that day is in. A
// wrong guess can only make a combination score worse than it should.
import ./question { Item, Question, Use, share }
import ./ledger { Payment }
import ./suggestion { Score, is_later, misses_discount }

// A combination whose invoices are counted as scattered stays in that phase throughout.
pub type Phase = before | first_day | inside | last_day | after | scattered

// One way to take a turn: what it adds to the total and the score, and the phase that it leads to.
pub data Move { use: Use, cents: Int, score: Score, phase: Phase }

// `at` is the document's position. `moves` has a list for each phase that the last turn may end in.
pub data Turn { at: Size, moves: List<List<Move>> }

// The credit notes go first. They're free to mix with any run, so the invoices' totals would be
// many times as numerous if they came in between.
pub fn plan(question: Question) -> List<Turn> {
  items = question.items
  order = List
    .filled_by(items.size, at => Size(at))
    .sorted_by(at => (items[at].document.kind == :invoice, items[at].document.date))

  List.filled_by(order.size, done => {
    item = items[order[done]]
    is_new_day = item.document.kind == :invoice
      and (done == 0
        or items[order[done - 1]].document.kind != :invoice
        or items[order[done - 1]].document.date != item.document.date)
    moves = Phase.all.map(last => moves_after(last, is_new_day, item, question.payment))
    Turn { at: order[done], moves }
  })
}

table Phase.can_precede(self, next_day: Phase) -> Bool {
  :before             | :before or :first_day          => true
  :first_day          | :inside or :last_day or :after => true
  :inside             | :inside or :last_day           => true
  :last_day or :after | :after                         => true
  :scattered          | :scattered                     => true
  _                   | _                              => false
}

fn moves_after(last: Phase, is_new_day: Bool, item: Item, payment: Payment) -> List<Move> {
  var moves = List<Move>()
  for phase in Phase.all {
    if not (if is_new_day { last.can_precede(phase) } else { phase == last }) { continue }
    for use in item.allowed_uses(payment) {
      if item.document.kind == :invoice and use != :left_out and phase is :before | :after {
        continue
      }

      score = score_of(item, use, phase, payment)
      moves.push(Move { use, cents: share(item.document, use).units, score, phase })
    }
  }

  moves
}

fn score_of(item: Item, use: Use, phase: Phase, payment: Payment) -> Score {
  is_gap = item.document.kind == :invoice
    and if use == :left_out {
      phase == :inside and item.mark != :excluded
    } else {
      phase == :scattered
    }

  exceptions =
    Int(is_gap) + Int(misses_discount(item, use, payment)) + Int(is_later(item, use, payment))
  Score { exceptions, documents: Int(use != :left_out) }
}
