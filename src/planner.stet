// Puts the documents' turns in order, and works out the moves that each turn allows.
import ./ledger { Payment }
import ./question { Item, Question, Use, cents_of, explains, is_allowed, share }
import ./runs { first_phase, phase_of, whole_sums }
import ./suggestion { Score, is_later, misses_discount }
import ./turns { Move, Phase, Turn, can_end, is_undecided }

// The credit notes go first. They're free to mix with any run, so the invoices' totals would be
// many times as numerous if they came in between.
pub fn plan(question: Question) -> List<Turn> {
  claim result.size == question.items.size
  claim every at in 0..question.items.size { is_undecided(result, 0, at) }

  // Every combination that fits can be built with the score that it deserves.
  claim every uses: List<Use> {
    if explains(question, uses) {
      can_end(result, 0, first_phase(question, uses), uses, whole_sums(question, uses))
    }
  }

  order = turn_order(question)
  var turns = List<Turn>()
  for done in 0..order.size {
    invariant turns.size == done and every each in 0..done {
      turns[each].at == order[each] and runs.has_right_moves(question, order, each, turns[each])
    }

    turns.push(turn(question, order, done))
  }

  prove every uses: List<Use> {
    if explains(question, uses) {
      can_end(turns, 0, first_phase(question, uses), uses, whole_sums(question, uses))
    }
  } by {
    runs.right_moves_end(question, order, turns, uses, 0)
    runs.sums_are_whole(question, order, uses)
  }

  turns
}

fn turn_order(question: Question) -> List<Size> {
  claim runs.is_turn_order(question, result)

  items = question.items
  List
    .filled_by(items.size, at => Size(at))
    .sorted_by(at => (items[at].document.kind == :invoice, items[at].document.date))
}

fn turn(question: Question, order: [Size], done: Size) -> Turn {
  proved require runs.is_turn_order(question, order) and done < order.size
  claim result.at == order[done] and runs.has_right_moves(question, order, done, result)

  item = question.items[order[done]]
  is_new_day = item.document.kind == :invoice
    and (done == 0
      or question.items[order[done - 1]].document.kind != :invoice
      or question.items[order[done - 1]].document.date != item.document.date)
  prove every uses: List<Use> {
    if explains(question, uses) {
      (last, phase) =
        (runs.phase_after(question, order, uses, done), phase_of(question, uses, order[done]))
      (if is_new_day { last.can_precede(phase) } else { phase == last })
    }
  } by {
    runs.phases_follow(question, order, uses, done)
  }

  moves = Phase.all.map(last => moves_after(last, is_new_day, item, question.payment))
  Turn { at: order[done], moves }
}

fn moves_after(last: Phase, is_new_day: Bool, item: Item, payment: Payment) -> List<Move> {
  claim every phase: Phase {
    every use: Use {
      if (if is_new_day { last.can_precede(phase) } else { phase == last })
          and is_allowed(item, use, payment)
          and not (item.document.kind == :invoice
            and use != :left_out
            and phase is :before | :after) {
        any move in result {
          move.use == use
            and move.phase == phase
            and move.cents == cents_of(item.document, use)
            and move.score == score_of(item, use, phase, payment)
        }
      }
    }
  }

  var moves = List<Move>()
  for phase in Phase.all {
    if not (if is_new_day { last.can_precede(phase) } else { phase == last }) { continue }
    for use in item.allowed_uses(payment) {
      if item.document.kind == :invoice and use != :left_out and phase is :before | :after {
        continue
      }

      score = score_of(item, use, phase, payment)
      moves.push(Move { use, cents: share(item.document, use).units, score, phase })
    }
  }

  moves
}

fn score_of(item: Item, use: Use, phase: Phase, payment: Payment) -> Score {
  is_gap = item.document.kind == :invoice
    and if use == :left_out {
      phase == :inside and item.mark != :excluded
    } else {
      phase == :scattered
    }

  exceptions =
    Int(is_gap) + Int(misses_discount(item, use, payment)) + Int(is_later(item, use, payment))
  Score { exceptions, documents: Int(use != :left_out) }
}
