// Finds the likeliest combinations among all that fit, without needing the full search.
//
// It builds combinations a turn at a time, depth first, and drops each start that can no longer
// make the shortlist.
import ./endings { Endings, allow_all }
import ./planner
import ./question { Question, Use }
import ./shortlist { Likeliest, Shortlist }
import ./suggestion { Rank, Score, Suggestion, max_exceptions, qualifies, rank_of }
import ./turns { Move, Phase, Sums, Turn, can_end, is_undecided }

// A search that was cut short lists nothing, since it may not have reached the likeliest.
pub type Suggestions = found(Likeliest) | cut_short

pub spec fn Suggestions.are_right_for(self, question: Question) -> Bool {
  :found(likeliest) = self else return true
  likeliest.is_right_for(question)
}

pub fn Suggestions.combination(self, at: Size) -> List<Use>? {
  :found(likeliest) = self else return none
  (try likeliest.listed.get(at)).uses
}

// Work is counted and not timed, so that a file gets the same answer on any machine. This many
// steps take two to six seconds.
const default_max_steps = 60_000_000

// Each start copies and compares a whole combination, so in a long file it counts as several steps.
const documents_per_step = 256

// The first `done` turns of a combination. The other documents stand as paid in full, which is as
// early in the arrows' order as the combination could come.
data Start { uses: List<Use>, done: Size = 0, phase: Phase, owed: Int, score: Score = Score {} }

// What the remaining turns have to add, for the start to become a combination of this rank.
spec fn Start.still_to_add(self, rank: Rank) -> Sums {
  Sums {
    cents: @owed,
    exceptions: rank.exceptions - @score.exceptions,
    documents: rank.documents - @score.documents,
  }
}

// Says whether the start can be finished as a combination of this rank.
spec fn Start.leads_to(self, plan: [Turn], rank: Rank) -> Bool {
  can_end(plan, @done, @phase, rank.uses, @still_to_add(rank))
    and @uses.size == rank.uses.size
    and every at in 0..@uses.size {
      @uses[at] == rank.uses[at] or (@uses[at] == :in_full and is_undecided(plan, @done, at))
    }
}

// The same, with this as the next move.
spec fn Start.leads_by(self, move: Move, plan: [Turn], rank: Rank) -> Bool {
  @leads_to(plan, rank)
    and @done < plan.size
    and rank.uses.get(plan[@done].at) == move.use
    and can_end(plan, @done + 1, move.phase, rank.uses, @still_to_add(rank).less(move))
}

// Says whether a combination of this rank has been dealt with, or will be.
spec fn is_in_hand(plan: [Turn], best: Shortlist, starts: [Start], rank: Rank) -> Bool {
  best.accounts_for(rank) or any start in starts { start.leads_to(plan, rank) }
}

// The search is cut short if it needs more than `max_bytes` even with empty tables, or too many
// steps.
pub fn suggest(
  question: Question,
  max_bytes: Size,
  max_steps: Size = default_max_steps,
) -> Suggestions {
  claim result.are_right_for(question)

  table_bytes = Size.of(max_bytes - working_bytes(question.items.size)) else return :cut_short
  plan = planner.plan(question)
  tables = endings.tabulate(plan, table_bytes)
  undecided = List.filled(plan.size, Use.in_full)
  var starts: List<Start> = [
    Start { uses: undecided, phase: :before, owed: question.payment.amount.units },
    Start { uses: undecided, phase: :scattered, owed: question.payment.amount.units },
  ]

  var best = Shortlist.new(), steps = 0
  while starts.pop() is some(start) {
    invariant best.is_true_of(question) and every each in starts { each.uses.size == plan.size }
    invariant every uses: List<Use> {
      if qualifies(question, uses) { is_in_hand(plan, best, starts, rank_of(question, uses)) }
    }

    steps += 1 + plan.size / documents_per_step
    if steps > max_steps { return :cut_short }

    if start.done < plan.size {
      start.branch(plan, tables[start.done + 1], best, edit starts)
    } else {
      steps += plan.size
      if question.is_explained_by(start.uses) { best.add(Suggestion.of(question, start.uses)) }
    }
  }

  :found(best.likeliest())
}

// Takes the next turn in each way that may still make the shortlist. The first in the arrows' order
// is pushed last, since it's the one that wins a tie.
fn Start.branch(self, plan: [Turn], next: [Endings], best: Shortlist, edit starts: List<Start>) {
  proved require @done < plan.size
    and allow_all(next, plan, @done + 1)
    and best.has_width(@uses.size)
  claim (old starts).is_prefix_of(starts)
  claim every at in (old starts).size..starts.size { starts[at].uses.size == @uses.size }
  claim every rank: Rank {
    if rank.exceptions <= max_exceptions and @leads_to(plan, rank) {
      is_in_hand(plan, best, starts, rank)
    }
  }

  turn = plan[@done]
  moves = turn.moves[Int(@phase)]
  var longer = Start { ..self, done: @done + 1 }
  for tried, move in reverse moves {
    invariant every rank: Rank {
      every each in tried..moves.size {
        if rank.exceptions <= max_exceptions and @leads_by(moves[each], plan, rank) {
          is_in_hand(plan, best, starts, rank)
        }
      }
    }

    longer.uses[turn.at] = move.use
    longer.phase = move.phase
    longer.owed = @owed - move.cents
    longer.score = @score.plus(move.score)

    if longer.is_hopeful(plan, next, best) { starts.push(longer) }
  }
}

fn Start.is_hopeful(self, plan: [Turn], tables: [Endings], best: Shortlist) -> Bool {
  proved require allow_all(tables, plan, @done) and best.has_width(@uses.size)
  claim result or every rank: Rank {
    if rank.exceptions <= max_exceptions and @leads_to(plan, rank) { best.accounts_for(rank) }
  }

  best.has_room_for(@score.plus(tables[Int(@phase)].least_score(@owed)), @uses)
}

// A turn has up to seven moves from one phase, and the search goes straight on with one of them.
const starts_left_per_turn = 6

// This is a rough allowance for a turn's two dozen moves, its tables while they're empty, and the
// starts that it leaves waiting, apart from their uses.
const bytes_per_turn = 3000

// What the search needs besides the totals in its tables. A start has a byte for each use.
fn working_bytes(count: Size) -> Int { count * (bytes_per_turn + starts_left_per_turn * count) }
