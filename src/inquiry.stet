// The work on one payment: what the clerk has said about it, and what follows from that.
import ./question { Question, Use }
import ./search { Outcome }

pub type Inquiry {
  pub readonly question: Question,
  pub readonly outcome: Outcome,
  // The position of the combination that's on the screen, among those that are offered.
  pub readonly shown: Size = 0,
  max_bytes: Size,
}

pub fn Inquiry.new(question: Question, max_bytes: Size) -> Inquiry {
  Inquiry { question, outcome: search.search(question, max_bytes), max_bytes }
}

pub fn Inquiry.combination(self) -> List<Use>? {
  :finished(findings) = @outcome else return none
  try findings.combinations.get(@shown)
}

// Moves through the offered combinations, going round from the last to the first.
pub fn Inquiry.page(edit self, step: Int) {
  if @outcome is :finished(findings) and not findings.combinations.is_empty() {
    @shown = (@shown + step).floor_mod(findings.combinations.size)
  }
}

// The documents' positions, with those that are in every combination first and those in none last.
pub fn Inquiry.grouped(self) -> List<Size> {
  List.filled_by(@question.items.size, at => Size(at)).sorted_by(at => Int(@outcome.standing(at)))
}
