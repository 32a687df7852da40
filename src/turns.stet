// Lays out the search for suggestions as one turn for each document, so that a combination's score
// can be added up as it's built.
//
// Whether an invoice is skipped depends on the rest of the combination. So the invoices take their
// turns by date, and on each new day the search guesses which phase of the run that day is in. A
// wrong guess can only make a combination score worse than it should.
import ./question { Item, Question, Use, cents_of, explains, is_allowed, share }
import ./ledger { Payment }
import ./runs { exceptions_at, phase_of }
import ./suggestion { Score, gap_reason, is_later, misses_discount, rank_of }

// A combination whose invoices are counted as scattered stays in that phase throughout.
pub type Phase = before | first_day | inside | last_day | after | scattered

// One way to take a turn: what it adds to the total and the score, and the phase that it leads to.
pub data Move { use: Use, cents: Int, score: Score, phase: Phase }

// `at` is the document's position. `moves` has a list for each phase that the last turn may end in.
pub data Turn { at: Size, moves: List<List<Move>> }

// What some turns add to a combination.
pub spec data Sums { cents: Int, exceptions: Int, documents: Int }

pub spec fn Sums.less(self, move: Move) -> Sums {
  Sums {
    cents: @cents - move.cents,
    exceptions: @exceptions - move.score.exceptions,
    documents: @documents - move.score.documents,
  }
}

// Says whether the turns after the first `done` can follow these uses, and add just these sums.
pub spec fn can_end(plan: [Turn], done: Int, phase: Phase, uses: [Use], sums: Sums) -> Bool {
  claim if result { sums.exceptions >= 0 and sums.documents >= 0 }
  decreases plan.size - done

  if done < 0 or done >= plan.size {
    return sums == Sums { cents: 0, exceptions: 0, documents: 0 }
  }

  turn = plan[done]
  Int(phase) < turn.moves.size and any move in turn.moves[Int(phase)] {
    uses.get(turn.at) == move.use and can_end(plan, done + 1, move.phase, uses, sums.less(move))
  }
}

pub spec fn is_undecided(plan: [Turn], done: Int, at: Int) -> Bool {
  any turn in max(done, 0)..plan.size { plan[turn].at == at }
}

pub spec fn first_phase(question: Question, uses: [Use]) -> Phase {
  if gap_reason(question, uses) == :scattered { :scattered } else { :before }
}

pub spec fn whole_sums(question: Question, uses: [Use]) -> Sums {
  rank = rank_of(question, uses)
  Sums {
    cents: question.payment.amount.units,
    exceptions: rank.exceptions,
    documents: rank.documents,
  }
}

// The credit notes go first. They're free to mix with any run, so the invoices' totals would be
// many times as numerous if they came in between.
pub fn plan(question: Question) -> List<Turn> {
  claim result.size == question.items.size
  claim every at in 0..question.items.size { is_undecided(result, 0, at) }

  // Every combination that fits can be built with the score that it deserves.
  claim every uses: List<Use> {
    if explains(question, uses) {
      can_end(result, 0, first_phase(question, uses), uses, whole_sums(question, uses))
    }
  }

  order = turn_order(question)
  var turns = List<Turn>()
  for done in 0..order.size {
    invariant turns.size == done and every each in 0..done {
      turns[each].at == order[each] and runs.has_right_moves(question, order, each, turns[each])
    }

    turns.push(turn(question, order, done))
  }

  prove every uses: List<Use> {
    if explains(question, uses) {
      can_end(turns, 0, first_phase(question, uses), uses, whole_sums(question, uses))
    }
  } by {
    runs.right_moves_end(question, order, turns, uses, 0)
    runs.sums_are_whole(question, order, uses)
  }

  turns
}

fn turn_order(question: Question) -> List<Size> {
  claim runs.is_turn_order(question, result)

  items = question.items
  List
    .filled_by(items.size, at => Size(at))
    .sorted_by(at => (items[at].document.kind == :invoice, items[at].document.date))
}

fn turn(question: Question, order: [Size], done: Size) -> Turn {
  proved require runs.is_turn_order(question, order) and done < order.size
  claim result.at == order[done] and runs.has_right_moves(question, order, done, result)

  item = question.items[order[done]]
  is_new_day = item.document.kind == :invoice
    and (done == 0
      or question.items[order[done - 1]].document.kind != :invoice
      or question.items[order[done - 1]].document.date != item.document.date)
  prove every uses: List<Use> {
    if explains(question, uses) {
      (last, phase) =
        (runs.phase_after(question, order, uses, done), phase_of(question, uses, order[done]))
      (if is_new_day { last.can_precede(phase) } else { phase == last })
    }
  } by {
    runs.phases_follow(question, order, uses, done)
  }

  moves = Phase.all.map(last => moves_after(last, is_new_day, item, question.payment))
  Turn { at: order[done], moves }
}

pub table Phase.can_precede(self, next_day: Phase) -> Bool {
  :before             | :before or :first_day          => true
  :first_day          | :inside or :last_day or :after => true
  :inside             | :inside or :last_day           => true
  :last_day or :after | :after                         => true
  :scattered          | :scattered                     => true
  _                   | _                              => false
}

fn moves_after(last: Phase, is_new_day: Bool, item: Item, payment: Payment) -> List<Move> {
  claim every phase: Phase {
    every use: Use {
      if (if is_new_day { last.can_precede(phase) } else { phase == last })
          and is_allowed(item, use, payment)
          and not (item.document.kind == :invoice
            and use != :left_out
            and phase is :before | :after) {
        any move in result {
          move.use == use
            and move.phase == phase
            and move.cents == cents_of(item.document, use)
            and move.score == score_of(item, use, phase, payment)
        }
      }
    }
  }

  var moves = List<Move>()
  for phase in Phase.all {
    if not (if is_new_day { last.can_precede(phase) } else { phase == last }) { continue }
    for use in item.allowed_uses(payment) {
      if item.document.kind == :invoice and use != :left_out and phase is :before | :after {
        continue
      }

      score = score_of(item, use, phase, payment)
      moves.push(Move { use, cents: share(item.document, use).units, score, phase })
    }
  }

  moves
}

fn score_of(item: Item, use: Use, phase: Phase, payment: Payment) -> Score {
  is_gap = item.document.kind == :invoice
    and if use == :left_out {
      phase == :inside and item.mark != :excluded
    } else {
      phase == :scattered
    }

  exceptions =
    Int(is_gap) + Int(misses_discount(item, use, payment)) + Int(is_later(item, use, payment))
  Score { exceptions, documents: Int(use != :left_out) }
}
