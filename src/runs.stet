// Terms and lemmas for proving that the planner's turns can build every combination with its true
// score. None of this runs.
import ./ledger { Document }
import ./question { Question, Use, cents_before, cents_of, explains }
import ./suggestion {
  Reason, count_of, gap_reason, has_reason, pays_after, pays_before, pays_on, rank_of,
}
import ./turns { Move, Phase, Sums, Turn, can_end }

// Says whether each document has one turn, with the credit notes first and then the invoices by
// date.
pub spec fn is_turn_order(question: Question, order: [Size]) -> Bool {
  order.size == question.items.size
    and is_permutation(order, range_list(0, order.size))
    and (every at in order { at < order.size })
    and (every at in 0..order.size { order.has(at) })
    and every later in 0..order.size {
      every earlier in 0..later {
        may_precede(question.items[order[earlier]].document, question.items[order[later]].document)
      }
    }
}

spec fn may_precede(one: Document, other: Document) -> Bool {
  one.kind == :credit_note or (other.kind == :invoice and one.date <= other.date)
}

pub spec fn first_phase(question: Question, uses: [Use]) -> Phase {
  if gap_reason(question, uses) == :scattered { :scattered } else { :before }
}

pub spec fn whole_sums(question: Question, uses: [Use]) -> Sums {
  rank = rank_of(question, uses)
  Sums {
    cents: question.payment.amount.units,
    exceptions: rank.exceptions,
    documents: rank.documents,
  }
}

// The right guess for the document at this position.
pub spec fn phase_of(question: Question, uses: [Use], at: Int) -> Phase {
  first = first_phase(question, uses)
  if first == :scattered or at < 0 or at >= question.items.size { return first }

  Document { kind, date, .. } = question.items[at].document
  if kind == :credit_note { return first }
  if not pays_before(question, uses, date) {
    return if pays_on(question, uses, date) { :first_day } else { :before }
  }

  if pays_after(question, uses, date) { return :inside }
  if pays_on(question, uses, date) { :last_day } else { :after }
}

pub spec fn phase_after(question: Question, order: [Size], uses: [Use], done: Int) -> Phase {
  if done <= 0 or done > order.size { return first_phase(question, uses) }
  phase_of(question, uses, order[done - 1])
}

spec fn exceptions_at(question: Question, uses: [Use], at: Int) -> Int {
  Int(has_reason(question, uses, at, gap_reason(question, uses)))
    + Int(has_reason(question, uses, at, :missed_discount))
    + Int(has_reason(question, uses, at, :later))
}

spec fn cents_at(question: Question, uses: [Use], at: Int) -> Int {
  if at < 0 or at >= uses.size or at >= question.items.size { return 0 }
  cents_of(question.items[at].document, uses[at])
}

spec fn documents_at(uses: [Use], at: Int) -> Int {
  Int(0 <= at < uses.size and uses[at] != :left_out)
}

pub spec fn is_right_move(question: Question, uses: [Use], at: Int, move: Move) -> Bool {
  uses.get(at) == move.use
    and move.phase == phase_of(question, uses, at)
    and move.cents == cents_at(question, uses, at)
    and move.score.exceptions == exceptions_at(question, uses, at)
    and move.score.documents == documents_at(uses, at)
}

// Says whether the turn has the right move for each combination that fits.
pub spec fn has_right_moves(question: Question, order: [Size], done: Int, turn: Turn) -> Bool {
  turn.moves.size == Phase.all.size and every uses: List<Use> {
    if explains(question, uses) {
      any move in turn.moves[Int(phase_after(question, order, uses, done))] {
        is_right_move(question, uses, turn.at, move)
      }
    }
  }
}

spec fn sums_of(question: Question, uses: [Use], positions: [Size]) -> Sums {
  Sums {
    cents: positions.sum(at => cents_at(question, uses, at)),
    exceptions: positions.sum(at => exceptions_at(question, uses, at)),
    documents: positions.sum(at => documents_at(uses, at)),
  }
}

// No invoice is dated between those of two turns in a row, so no phase is passed over.
pub proof fn phases_follow(question: Question, order: [Size], uses: [Use], done: Int) {
  require is_turn_order(question, order) and 0 <= done < order.size and uses.size == order.size

  spec document = question.items[order[done]].document
  spec last = phase_after(question, order, uses, done)
  spec phase = phase_of(question, uses, order[done])
  claim if document.kind == :invoice
      and (done == 0
        or question.items[order[done - 1]].document.kind != :invoice
        or question.items[order[done - 1]].document.date != document.date) {
    last.can_precede(phase)
  } else {
    phase == last
  }

  prove every item in question.items {
    if item.document.kind == :invoice
        and item.document.date < document.date
        and document.kind == :invoice {
      done > 0
        and question.items[order[done - 1]].document.kind == :invoice
        and item.document.date <= question.items[order[done - 1]].document.date
    }
  }
}

pub proof fn right_moves_end(
  question: Question,
  order: [Size],
  plan: [Turn],
  uses: List<Use>,
  done: Int,
) {
  require explains(question, uses) and plan.size == order.size and 0 <= done <= plan.size
  require every each in 0..plan.size {
    plan[each].at == order[each] and has_right_moves(question, order, each, plan[each])
  }

  claim can_end(
    plan,
    done,
    phase_after(question, order, uses, done),
    uses,
    sums_of(question, uses, order[done..]),
  )
  decreases plan.size - done

  if done < plan.size { right_moves_end(question, order, plan, uses, done + 1) }
}

pub proof fn sums_are_whole(question: Question, order: [Size], uses: [Use]) {
  require explains(question, uses) and is_turn_order(question, order)
  claim sums_of(question, uses, order) == whole_sums(question, uses)

  spec all = range_list(0, order.size)
  permutation_sum(order, all, at => cents_at(question, uses, at))
  permutation_sum(order, all, at => exceptions_at(question, uses, at))
  permutation_sum(order, all, at => documents_at(uses, at))
  sums_so_far(question, uses, order.size)
}

proof fn sums_so_far(question: Question, uses: [Use], count: Int) {
  require 0 <= count <= uses.size and uses.size == question.items.size

  spec all = range_list(0, count)
  claim all.sum(at => cents_at(question, uses, at)) == cents_before(question, uses, count)
  claim all.sum(at => documents_at(uses, at)) == uses[..count].count(use => use != :left_out)
  claim all.sum(at => exceptions_at(question, uses, at))
    == all.count(at => has_reason(question, uses, at, gap_reason(question, uses)))
      + all.count(at => has_reason(question, uses, at, :missed_discount))
      + all.count(at => has_reason(question, uses, at, :later))

  if count > 0 { sums_so_far(question, uses, count - 1) }
}
