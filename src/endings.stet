// Tables of how a combination can end. They let the search for suggestions drop a start as soon as
// it's hopeless, and not only once it has been finished in every way.
import ./suggestion { Score, max_exceptions }
import ./turns { Move, Phase, Turn }

// For each total that the remaining turns can add up to, the best score that they can do it with.
// It only covers the endings that have fewer than `known` exceptions, which keeps it small.
// No ending at all adds up to less than `low` or more than `high`.
pub type Endings { best: Map<Int, Score>, known: Size, low: Int = 0, high: Int = 0 }

// This allows for a Map's index and spare room.
const bytes_per_total = 80

// Larger tables take longer to build than they save.
const max_totals = 3_000_000

// No ending that adds up to `owed` has a lower score than this.
pub fn Endings.least_score(self, owed: Int) -> Score {
  if owed < @low or owed > @high { return Score { exceptions: max_exceptions + 1 } }
  @best.get(owed) else Score { exceptions: @known }
}

// For each number of turns that are done, a table for each phase. With less memory, they know less.
pub fn tabulate(plan: [Turn], max_bytes: Size) -> List<List<Endings>> {
  finished = Endings { best: Map.of_pairs([(0, Score {})]), known: max_exceptions + 1 }
  var tables = List.filled(plan.size + 1, List.filled(Phase.all.size, finished))
  var room = min(max_bytes / bytes_per_total, max_totals)
  for done in reverse 0..plan.size {
    // A turn gets an even share of what's left. Its later phases are served first, since few starts
    // are in the early ones.
    var share = room / (done + 1)
    for phase in reverse 0..Phase.all.size {
      endings = Endings.after(plan[done].moves[phase], tables[done + 1], share)
      share -= endings.best.size
      room -= endings.best.size
      tables[done][phase] = endings
    }
  }

  tables
}

// The endings that begin with one of these moves. `next` has the following turn's tables.
fn Endings.after(moves: [Move], next: [Endings], max_size: Int) -> Endings {
  var endings = Endings { best: Map(), known: max_exceptions + 1 }
  for move in moves {
    rest = next[Int(move.phase)]
    endings.forget_from(move.score.exceptions + rest.known)
    endings.low = min(endings.low, move.cents + rest.low)
    endings.high = max(endings.high, move.cents + rest.high)
  }

  for move in moves {
    for total, rest in next[Int(move.phase)].best {
      endings.add(move.cents + total, move.score.plus(rest))
      while endings.best.size > max_size { endings.forget_from(endings.known - 1) }
    }
  }

  endings
}

fn Endings.add(edit self, total: Int, score: Score) {
  if score.exceptions >= @known { return }
  edit best = @best.get_or_insert(total, score)
  best = min(best, score)
}

// Drops the endings that have this many exceptions or more.
fn Endings.forget_from(edit self, exceptions: Size) {
  if exceptions >= @known { return }
  @known = exceptions
  @best.retain((_, score) => score.exceptions < exceptions)
  @best.shrink_to_fit()
}
