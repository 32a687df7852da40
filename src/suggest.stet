// Finds the likeliest combinations among all that fit, without needing the full search.
//
// It builds combinations a turn at a time, depth first, and drops each start that can no longer
// make the shortlist.
import ./endings
import ./question { Question, Use }
import ./shortlist { Likeliest, Shortlist }
import ./suggestion { Score, Suggestion }
import ./turns { Phase }

// A search that was cut short lists nothing, since it may not have reached the likeliest.
pub type Suggestions = found(Likeliest) | cut_short

pub fn Suggestions.combination(self, at: Size) -> List<Use>? {
  :found(likeliest) = self else return none
  (try likeliest.listed.get(at)).uses
}

// Work is counted and not timed, so that a file gets the same answer on any machine. This many
// steps take two to six seconds.
const default_max_steps = 60_000_000

// Each start copies and compares a whole combination, so in a long file it counts as several steps.
const documents_per_step = 256

// The first `done` turns of a combination. The other documents stand as paid in full, which is as
// early in the arrows' order as the combination could come.
data Start { uses: List<Use>, done: Size = 0, phase: Phase, owed: Int, score: Score = Score {} }

pub fn suggest(
  question: Question,
  max_bytes: Size,
  max_steps: Size = default_max_steps,
) -> Suggestions {
  table_bytes = Size.of(max_bytes - working_bytes(question.items.size)) else return :cut_short
  plan = turns.plan(question)
  tables = endings.tabulate(plan, table_bytes)
  undecided = List.filled(plan.size, Use.in_full)
  var starts: List<Start> = [
    Start { uses: undecided, phase: :before, owed: question.payment.amount.units },
    Start { uses: undecided, phase: :scattered, owed: question.payment.amount.units },
  ]

  var best = Shortlist.new(), steps = 0
  while starts.pop() is some(start) {
    steps += 1 + plan.size / documents_per_step
    if steps > max_steps { return :cut_short }

    if start.done == plan.size {
      steps += plan.size
      if start.owed == 0 { best.add(Suggestion.of(question, start.uses)) }
      continue
    }

    turn = plan[start.done]
    var uses = copy start.uses
    for move in reverse turn.moves[Int(start.phase)] {
      uses[turn.at] = move.use
      (owed, score) = (start.owed - move.cents, start.score.plus(move.score))
      rest = tables[start.done + 1][Int(move.phase)].least_score(owed)
      if best.has_room_for(score.plus(rest), uses) {
        starts.push(Start { uses, done: start.done + 1, phase: move.phase, owed, score })
      }
    }
  }

  :found(best.likeliest())
}

// What the search needs besides its tables. Each turn has its moves, and may leave six starts
// waiting.
fn working_bytes(count: Size) -> Int { count * (3000 + 6 * count) }
