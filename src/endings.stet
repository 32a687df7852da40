// Tables of how a combination can end. They let the search for suggestions drop a start as soon as
// it's hopeless, and not only once it has been finished in every way.
import ./question { Use }
import ./suggestion { Score, max_exceptions }
import ./turns { Move, Phase, Sums, Turn, can_end }

// For each total that the remaining turns can add up to, the best score that they can do it with.
// It only covers the endings that have fewer than `known` exceptions, which keeps it small.
// No ending at all adds up to less than `low` or more than `high`.
pub type Endings { best: Map<Int, Score>, known: Size, low: Int = 0, high: Int = 0 }
  claim every _, score in @best { score.exceptions < @known }

// Says whether the table leaves room for an ending with these sums.
pub spec fn Endings.allows(self, sums: Sums) -> Bool {
  @low <= sums.cents <= @high and @has_score_for(sums)
}

spec fn Endings.has_score_for(self, sums: Sums) -> Bool {
  sums.documents >= 0
    and Int.min_value() <= sums.cents <= Int.max_value()
    and (sums.exceptions >= @known
      or (@best.get(sums.cents) is some(score)
        and score.is_at_most(sums.exceptions, sums.documents)))
}

// Says whether these tables allow every ending of the turns after the first `done`.
pub spec fn allow_all(tables: [Endings], plan: [Turn], done: Int) -> Bool {
  tables.size == Phase.all.size and every phase: Phase {
    every uses: List<Use> {
      every sums: Sums {
        if can_end(plan, done, phase, uses, sums) { tables[Int(phase)].allows(sums) }
      }
    }
  }
}

// This allows for a Map's index and spare room.
const bytes_per_total = 80

// Larger tables take longer to build than they save.
const max_totals = 3_000_000

// No ending that adds up to `owed` has a lower score than this.
pub fn Endings.least_score(self, owed: Int) -> Score {
  claim every sums: Sums {
    if @allows(sums) and sums.cents == owed { result.is_at_most(sums.exceptions, sums.documents) }
  }

  if owed < @low or owed > @high { return Score { exceptions: max_exceptions + 1 } }
  @best.get(owed) else Score { exceptions: @known }
}

// For each number of turns that are done, a table for each phase. With less memory, they know less.
pub fn tabulate(plan: [Turn], max_bytes: Size) -> List<List<Endings>> {
  claim result.size == plan.size + 1
  claim every done in 0..=plan.size { allow_all(result[done], plan, done) }

  finished = Endings { best: Map.of_pairs([(0, Score {})]), known: max_exceptions + 1 }
  var tables = List.filled(plan.size + 1, List<Endings>())
  tables[plan.size] = List.filled(Phase.all.size, finished)

  // Each turn gets an even share of the room that's left.
  var room = min(max_bytes / bytes_per_total, max_totals)
  for done in reverse 0..plan.size {
    invariant every later in done..=plan.size { allow_all(tables[later], plan, later) }

    tables[done] = tables_for(plan, done, tables[done + 1], room / (done + 1))
    room -= tables[done].sum(endings => endings.best.size)
  }

  tables
}

// The later phases have first call on the room, since few starts are in the early ones.
fn tables_for(plan: [Turn], done: Size, next: [Endings], max_size: Int) -> List<Endings> {
  proved require done < plan.size and allow_all(next, plan, done + 1)
  claim allow_all(result, plan, done)

  var tables = List.filled(Phase.all.size, Endings { best: Map(), known: 0 }), room = max_size
  for phase in reverse 0..Phase.all.size {
    invariant every later in phase..Phase.all.size {
      later < plan[done].moves.size and tables[later].allows_after(plan[done].moves[later], next)
    }

    tables[phase] = Endings.after(plan[done].moves[phase], next, room)
    room -= tables[phase].best.size
  }

  tables
}

spec fn Endings.allows_after(self, moves: [Move], next: [Endings]) -> Bool {
  next.size == Phase.all.size and every move in moves {
    every sums: Sums {
      if next[Int(move.phase)].allows(sums.less(move)) { @allows(sums) }
    }
  }
}

// The endings that begin with one of these moves. `next` has the following turn's tables.
fn Endings.after(moves: [Move], next: [Endings], max_size: Int) -> Endings {
  proved require next.size == Phase.all.size
  claim result.allows_after(moves, next)

  var endings = Endings { best: Map(), known: max_exceptions + 1 }

  // This saves adding what would only be dropped.
  for move in moves {
    endings.forget_from(move.score.exceptions + next[Int(move.phase)].known)
  }

  for done, move in moves {
    invariant endings.allows_after(moves[..done], next)

    endings.add_all(move, next[Int(move.phase)], max_size)
  }

  endings
}

// Adds the endings that begin with this move, and go on as one of `rest`.
fn Endings.add_all(edit self, move: Move, rest: Endings, max_size: Int) {
  claim every sums: Sums {
    if (old self).allows(sums) or rest.allows(sums.less(move)) { @allows(sums) }
  }

  @low = min(@low, move.cents + rest.low)
  @high = max(@high, move.cents + rest.high)
  @forget_from(move.score.exceptions + rest.known)
  spec before = self
  for total, score in rest.best {
    invariant every sums: Sums {
      if before.has_score_for(sums) { @has_score_for(sums) }
    }

    invariant every sums: Sums {
      if rest.allows(sums.less(move)) and not _rest.has(sums.cents - move.cents) {
        @has_score_for(sums)
      }
    }

    @add(move.cents + total, move.score.plus(score))
    @shrink_to(max_size)
  }
}

spec fn Endings.is_looser_than(self, before: Endings) -> Bool {
  @low == before.low and @high == before.high and @known <= before.known and every sums: Sums {
    if before.has_score_for(sums) { @has_score_for(sums) }
  }
}

fn Endings.add(edit self, total: Int, score: Score) {
  claim @is_looser_than(old self)
  claim every sums: Sums {
    if sums.cents == total
        and sums.documents >= 0
        and score.is_at_most(sums.exceptions, sums.documents) {
      @has_score_for(sums)
    }
  }

  if score.exceptions >= @known { return }
  edit best = @best.get_or_insert(total, score)
  best = min(best, score)
}

fn Endings.shrink_to(edit self, max_size: Int) {
  claim @is_looser_than(old self)

  while @best.size > max_size { @forget_from(@known - 1) }
}

// Drops the endings that have this many exceptions or more.
fn Endings.forget_from(edit self, exceptions: Size) {
  claim @is_looser_than(old self) and @known <= exceptions

  if exceptions >= @known { return }
  @known = exceptions
  @best.retain((_, score) => score.exceptions < exceptions)
  @best.shrink_to_fit()
}
