// Keeps the likeliest of the combinations that it's given, whatever order they come in.
import ./question { Question, Use, explains }
import ./suggestion { Rank, Score, Suggestion, max_exceptions, qualifies, rank_of }

pub const max_listed = 20

// `has_more` says whether others qualify too.
pub data Likeliest { listed: List<Suggestion>, has_more: Bool }

// Says whether these are just the ones to list, in order, and `has_more` is right. The 20 is
// README.md's. It isn't `max_listed`, so that a slip in the code's constant can't change what's
// proved.
pub spec fn Likeliest.is_right_for(self, question: Question) -> Bool {
  @listed.size <= 20
    and is_in_order(@listed)
    and (every each in @listed { qualifies(question, each.uses) and each.is_true_of(question) })
    and (every uses: List<Use> {
      if qualifies(question, uses) and not @lists(uses) {
        @has_more
          and @listed.size == 20
          and every each in @listed { is_likelier(each.rank(), rank_of(question, uses)) }
      }
    })
    and (not @has_more or any uses: List<Use> { qualifies(question, uses) and not @lists(uses) })
}

pub spec fn Likeliest.lists(self, uses: [Use]) -> Bool {
  any each in @listed { each.uses == uses }
}

// It keeps one more than is listed, to know whether more qualify.
pub type Shortlist { pub readonly kept: List<Suggestion> = [] }
  claim @kept.size <= max_listed + 1 and is_in_order(@kept)
  claim every each in @kept { each.exceptions.size <= max_exceptions }

// Fewest exceptions come first, then fewest documents, and then the arrows' order.
pub spec fn is_likelier(one: Rank, other: Rank) -> Bool {
  if one.exceptions != other.exceptions { return one.exceptions < other.exceptions }
  if one.documents != other.documents { return one.documents < other.documents }
  is_offered_before(one.uses, other.uses)
}

spec fn is_offered_before(one: [Use], other: [Use]) -> Bool {
  any at in 0..min(one.size, other.size) {
    Int(one[at]) < Int(other[at]) and every earlier in 0..at { one[earlier] == other[earlier] }
  }
}

pub spec fn is_in_order(suggestions: [Suggestion]) -> Bool {
  every later in 0..suggestions.size {
    every earlier in 0..later {
      is_likelier(suggestions[earlier].rank(), suggestions[later].rank())
    }
  }
}

// Says whether a combination of this rank is kept, or is rightly left off.
pub spec fn Shortlist.accounts_for(self, rank: Rank) -> Bool {
  (any each in @kept { each.rank() == rank })
    or (@kept.size > max_listed and is_likelier(@kept[max_listed].rank(), rank))
}

// Says whether a combination of this rank is at best as likely as this score and these uses.
pub spec fn is_at_best(rank: Rank, score: Score, uses: [Use]) -> Bool {
  score.is_at_most(rank.exceptions, rank.documents)
    and uses.size == rank.uses.size
    and every at in 0..uses.size { Int(uses[at]) <= Int(rank.uses[at]) }
}

pub spec fn Shortlist.has_width(self, count: Int) -> Bool {
  every each in @kept { each.uses.size == count }
}

pub spec fn Shortlist.is_true_of(self, question: Question) -> Bool {
  every each in @kept { explains(question, each.uses) and each.is_true_of(question) }
}

pub spec fn Shortlist.accounts_for_all(self, question: Question) -> Bool {
  every uses: List<Use> {
    if qualifies(question, uses) { @accounts_for(rank_of(question, uses)) }
  }
}

pub fn Shortlist.new() -> Shortlist {
  claim result.kept.is_empty()

  Shortlist {}
}

// Says whether a combination with this score and these uses is likely enough to keep.
pub fn Shortlist.has_room_for(self, score: Score, uses: [Use]) -> Bool {
  proved require @has_width(uses.size)
  claim result or every rank: Rank {
    if rank.exceptions <= max_exceptions and is_at_best(rank, score, uses) { @accounts_for(rank) }
  }

  score.exceptions <= max_exceptions
    and (@kept.size <= max_listed or comes_before(score, uses, @kept[max_listed]))
}

pub fn Shortlist.add(edit self, take new: Suggestion) {
  proved require @has_width(new.uses.size)
  claim every each in @kept { each == old new or (old @kept).has(each) }
  claim (old new).exceptions.size > max_exceptions or @accounts_for((old new).rank())
  claim every rank: Rank {
    if (old self).accounts_for(rank) { @accounts_for(rank) }
  }

  is_kept = @kept.any(each => each.score() == new.score() and each.uses == new.uses)
  if is_kept or not @has_room_for(new.score(), new.uses) { return }

  at = @kept.find_where(each => comes_before(new.score(), new.uses, each)) else @kept.size
  @kept.insert(at, new)
  @kept.truncate(max_listed + 1)
}

pub fn Shortlist.likeliest(self) -> Likeliest {
  claim every question: Question {
    if @is_true_of(question) and @accounts_for_all(question) { result.is_right_for(question) }
  }

  Likeliest { listed: copy @kept.first_items(max_listed), has_more: @kept.size > max_listed }
}

// A tie goes by the arrows' order.
fn comes_before(score: Score, uses: [Use], other: Suggestion) -> Bool {
  proved require uses.size == other.uses.size
  spec rank = Rank { exceptions: score.exceptions, documents: score.documents, uses }
  claim result == is_likelier(rank, other.rank())
  claim result or rank == other.rank() or is_likelier(other.rank(), rank)

  if score != other.score() { return score < other.score() }
  for at, use in uses {
    if use != other.uses[at] { return Int(use) < Int(other.uses[at]) }
  }

  false
}

proof fn likelier_is_transitive(first: Rank, second: Rank, third: Rank) {
  about is_likelier(first, second), is_likelier(second, third)
  claim if is_likelier(first, second) and is_likelier(second, third) { is_likelier(first, third) }
}
