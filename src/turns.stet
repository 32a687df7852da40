// The search for suggestions gives each document one turn, so that a combination's score can be
// added up as it's built. This says what a turn is, and planner.stet lays them out.
//
// Whether an invoice is skipped depends on the rest of the combination. So the invoices take their
// turns by date, and on each new day the search guesses which phase of the run that day is in. A
// wrong guess can only make a combination score worse than it should.
import ./question { Use }
import ./suggestion { Score }

// A combination whose invoices are counted as scattered stays in that phase throughout.
pub type Phase = before | first_day | inside | last_day | after | scattered

pub table Phase.can_precede(self, next_day: Phase) -> Bool {
  :before             | :before or :first_day          => true
  :first_day          | :inside or :last_day or :after => true
  :inside             | :inside or :last_day           => true
  :last_day or :after | :after                         => true
  :scattered          | :scattered                     => true
  _                   | _                              => false
}

// One way to take a turn: what it adds to the total and the score, and the phase that it leads to.
pub data Move { use: Use, cents: Int, score: Score, phase: Phase }

// `at` is the document's position. `moves` has a list for each phase that the last turn may end in.
pub data Turn { at: Size, moves: List<List<Move>> }

// What some turns add to a combination.
pub spec data Sums { cents: Int, exceptions: Int, documents: Int }

pub spec fn Sums.less(self, move: Move) -> Sums {
  Sums {
    cents: @cents - move.cents,
    exceptions: @exceptions - move.score.exceptions,
    documents: @documents - move.score.documents,
  }
}

// Says whether the turns after the first `done` can follow these uses, and add just these sums.
pub spec fn can_end(plan: [Turn], done: Int, phase: Phase, uses: [Use], sums: Sums) -> Bool {
  claim if result { sums.exceptions >= 0 and sums.documents >= 0 }
  decreases plan.size - done

  if done < 0 or done >= plan.size {
    return sums == Sums { cents: 0, exceptions: 0, documents: 0 }
  }

  turn = plan[done]
  Int(phase) < turn.moves.size and any move in turn.moves[Int(phase)] {
    uses.get(turn.at) == move.use and can_end(plan, done + 1, move.phase, uses, sums.less(move))
  }
}

pub spec fn is_undecided(plan: [Turn], done: Int, at: Int) -> Bool {
  any turn in max(done, 0)..plan.size { plan[turn].at == at }
}
