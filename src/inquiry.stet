// The work on one payment: what the clerk has said about it, and what follows from that.
import ./explanation
import ./question { Mark, Question, Use, explains, is_possible }
import ./search { Outcome, Standing, is_sound }

pub type Inquiry {
  pub readonly question: Question,
  pub readonly outcome: Outcome,
  // The position of the combination that's on the screen, among those that are offered.
  pub readonly shown: Size = 0,
  max_bytes: Size,
  // The marks as they were before each change, for undoing it.
  history: List<List<Mark>> = [],
}
  // The outcome is never left over from earlier marks.
  claim is_sound(@question, @outcome)

pub fn Inquiry.new(question: Question, max_bytes: Size) -> Inquiry {
  Inquiry { question, outcome: search.search(question, max_bytes), max_bytes }
}

pub fn Inquiry.marks(self) -> List<Mark> { @question.items.map(item => item.mark) }

// Gives the document this mark, or takes the mark off if it has it already.
pub fn Inquiry.toggle(edit self, at: Size, mark: Mark) {
  var marks = @marks()
  marks[at] = if marks[at] == mark { :unmarked } else { mark }
  @change_marks(marks)
}

// Excludes the documents that are dated after the payment, apart from any that are pinned. Returns
// false if that changes nothing.
pub fn Inquiry.exclude_later(edit self) -> Bool {
  marks = @question.items.map(item => {
    is_later = item.document.date > @question.payment.date
    if is_later and item.mark == :unmarked { Mark.excluded } else { item.mark }
  })

  is_new = marks != @marks()
  @change_marks(marks)
  is_new
}

pub fn Inquiry.clear_marks(edit self) {
  @change_marks(List.filled(@question.items.size, Mark.unmarked))
}

// Returns false if there's nothing to undo.
pub fn Inquiry.undo(edit self) -> Bool {
  marks = @history.pop() else return false
  @search_with(marks)
  true
}

fn Inquiry.change_marks(edit self, marks: [Mark]) {
  if marks == @marks() { return }
  @history.push(@marks())
  @search_with(marks)
}

fn Inquiry.search_with(edit self, marks: [Mark]) {
  for at, mark in marks { @question.items[at].mark = mark }
  @outcome = search.search(@question, @max_bytes)
  @shown = 0
}

pub fn Inquiry.standing(self, at: Size) -> Standing {
  require at < @question.items.size
  claim every uses: List<Use> {
    if explains(@question, uses) {
      (result != :in_every or uses[at] != :left_out)
        and (result != :in_none or uses[at] == :left_out)
    }
  }

  // A document that's "in every" or "in some" is in one that fits, and "in some" isn't in all.
  claim if result is :in_every | :in_some {
    is_possible(@question, at, :in_full) or is_possible(@question, at, :discounted)
  }

  claim if result == :in_some { is_possible(@question, at, :left_out) }
  claim (result == :unknown) == (@outcome is :cut_short)

  @outcome.standing(at)
}

// The combination that's on the screen.
pub fn Inquiry.combination(self) -> List<Use>? {
  claim if result is some(uses) { explains(@question, uses) }

  :finished(findings) = @outcome else return none
  try findings.combinations.get(@shown)
}

// The note to the supplier, for the combination that's on the screen.
pub fn Inquiry.explain(self, supplier: Str?) -> Text? {
  explanation.write(@question, try @combination(), supplier)
}

pub fn Inquiry.has_several(self) -> Bool {
  @outcome is :finished(findings) and findings.combinations.size > 1
}

// Moves through the offered combinations, going round from the last to the first.
pub fn Inquiry.page(edit self, step: Int) {
  if @outcome is :finished(findings) and not findings.combinations.is_empty() {
    @shown = (@shown + step).floor_mod(findings.combinations.size)
  }
}

// The documents' positions, with those that are in every combination first and those in none last.
pub fn Inquiry.grouped(self) -> List<Size> { @positions().sorted_by(at => Int(@standing(at))) }

// The positions of the documents that still need a decision, in the ledger's order. An invoice may
// be in every combination, and be discounted in only some.
pub fn Inquiry.in_doubt(self) -> List<Size> {
  @positions().filter(at => match @outcome {
    :finished(findings) => findings.possible_uses[at].size > 1
    :cut_short => @question.items[at].allowed_uses(@question.payment).size > 1
  })
}

fn Inquiry.positions(self) -> List<Size> { List.filled_by(@question.items.size, at => Size(at)) }
