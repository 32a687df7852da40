// Keeps the likeliest of the combinations that it's given, whatever order they come in.
import ./question { Use }
import ./suggestion { Score, Suggestion, max_exceptions }

pub const max_listed = 20

// `has_more` says whether others qualify too.
pub data Likeliest { listed: List<Suggestion>, has_more: Bool }

// It keeps one more than is listed, to know whether more qualify.
pub type Shortlist { kept: List<Suggestion> = [] }

pub fn Shortlist.new() -> Shortlist { Shortlist {} }

// Says whether a combination with this score and these uses is likely enough to keep.
pub fn Shortlist.has_room_for(self, score: Score, uses: [Use]) -> Bool {
  score.exceptions <= max_exceptions
    and (@kept.size <= max_listed or comes_before(score, uses, @kept[max_listed]))
}

pub fn Shortlist.add(edit self, take new: Suggestion) {
  if not @has_room_for(new.score(), new.uses) or @kept.any(each => each.uses == new.uses) { return }

  at = @kept.find_where(each => comes_before(new.score(), new.uses, each)) else @kept.size
  @kept.insert(at, new)
  @kept.truncate(max_listed + 1)
}

pub fn Shortlist.likeliest(self) -> Likeliest {
  Likeliest { listed: copy @kept.first_items(max_listed), has_more: @kept.size > max_listed }
}

// A tie goes by the arrows' order.
fn comes_before(score: Score, uses: [Use], other: Suggestion) -> Bool {
  if score != other.score() { return score < other.score() }
  for at, use in uses {
    if use != other.uses[at] { return Int(use) < Int(other.uses[at]) }
  }

  false
}
