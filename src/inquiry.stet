// The work on one payment: what the clerk has said about it, and what follows from that.
import ./explanation
import ./question { Mark, Question, Use, explains, is_possible }
import ./search { Outcome, Standing, has_every_answer, has_no_repeats, is_sound }
import ./suggest { Suggestions }

pub type Inquiry {
  pub readonly question: Question,
  pub readonly outcome: Outcome,
  // The position of the combination that's on the screen, among those that are offered.
  pub readonly shown: Size = 0,
  max_bytes: Size,
  // The marks as they were before each change, for undoing it.
  pub readonly history: List<List<Mark>> = [],
}
  // The outcome is never left over from earlier marks.
  claim is_sound(@question, @outcome)
  claim @shown == 0 or (@outcome is :finished(findings) and @shown < findings.combinations.size)
  claim every marks in @history { marks.size == @question.items.size }
  // Nothing that the clerk does changes the payment or a document.
  claim every method {
    @question.is_about(old @question.payment, old @question.documents())
  }

// How many combinations fit.
pub type FitCount = exactly(Size) | more_than(Size) | unknown

// Whether any combination fits besides the one that the clerk chose.
pub type Others = fit | none_fit | may_fit

pub fn Inquiry.new(question: Question, max_bytes: Size) -> Inquiry {
  claim result.question == question and result.history.is_empty() and result.shown == 0

  Inquiry { question, outcome: search.search(question, max_bytes), max_bytes }
}

pub fn Inquiry.marks(self) -> List<Mark> { @question.items.map(item => item.mark) }

// Says whether these are now the marks, as one change that can be undone. If they were the marks
// already, then nothing has changed, not even the combination on the screen.
pub spec fn Inquiry.is_marked_from(self, before: Inquiry, marks: [Mark]) -> Bool {
  if marks == before.stored_marks() { return self == before }
  @stored_marks() == marks and @history == before.history + [before.stored_marks()]
}

// Says whether the last change has been taken back, or nothing has changed if there was none.
pub spec fn Inquiry.is_undone_from(self, before: Inquiry) -> Bool {
  if before.history.is_empty() { return self == before }
  @history + [@stored_marks()] == before.history
}

pub spec fn Inquiry.stored_marks(self) -> [Mark] { @question.items.map(item => item.mark) }

// The marks that each of the clerk's commands asks for.

pub spec fn Inquiry.toggled(self, at: Int, mark: Mark) -> [Mark] {
  marks = @stored_marks()
  had = marks.get(at) else return marks
  marks.with_item_at(at, if had == mark { :unmarked } else { mark })
}

pub spec fn Inquiry.later_excluded(self) -> [Mark] {
  @question.items.map(item => match item.mark {
    :unmarked if @question.payment.date < item.document.date => Mark.excluded
    else => item.mark
  })
}

pub spec fn Inquiry.cleared(self) -> [Mark] { @question.items.map(_ => Mark.unmarked) }

// Gives the document this mark, or takes the mark off if it has it already.
pub fn Inquiry.toggle(edit self, at: Size, mark: Mark) {
  claim @is_marked_from(old self, (old self).toggled(at, mark))

  var marks = @marks()
  marks[at] = if marks[at] == mark { :unmarked } else { mark }
  @change_marks(marks)
}

// Excludes the documents that are dated after the payment, apart from any that are pinned. Returns
// false if that changes nothing.
pub fn Inquiry.exclude_later(edit self) -> Bool {
  claim @is_marked_from(old self, (old self).later_excluded())
  claim result == (@stored_marks() != old @stored_marks())

  marks = @question.items.map(item => {
    is_later = item.document.date > @question.payment.date
    if is_later and item.mark == :unmarked { Mark.excluded } else { item.mark }
  })

  is_new = marks != @marks()
  @change_marks(marks)
  is_new
}

pub fn Inquiry.clear_marks(edit self) {
  claim @is_marked_from(old self, (old self).cleared())

  @change_marks(List.filled(@question.items.size, Mark.unmarked))
}

// Returns false if there's nothing to undo.
pub fn Inquiry.undo(edit self) -> Bool {
  claim @is_undone_from(old self)
  claim result == not (old @history).is_empty()

  marks = @history.pop() else return false
  @search_with(marks)
  true
}

// Undoing a change brings back the marks from before it, and what could be undone then.
pub proof fn undo_restores(before: Inquiry, changed: Inquiry, undone: Inquiry, marks: [Mark]) {
  require marks != before.stored_marks()
  require changed.is_marked_from(before, marks) and undone.is_undone_from(changed)
  claim undone.stored_marks() == before.stored_marks() and undone.history == before.history
}

fn Inquiry.change_marks(edit self, marks: [Mark]) {
  proved require marks.size == @question.items.size
  claim @is_marked_from(old self, marks)

  if marks == @marks() { return }
  @history.push(@marks())
  @search_with(marks)
}

fn Inquiry.search_with(edit self, marks: [Mark]) {
  proved require marks.size == @question.items.size
  claim @stored_marks() == marks and @history == old @history

  for at, mark in marks { @question.items[at].mark = mark }
  @outcome = search.search(@question, @max_bytes)
  @shown = 0
}

pub fn Inquiry.standing(self, at: Size) -> Standing {
  require at < @question.items.size
  claim every uses: List<Use> {
    if explains(@question, uses) {
      (result != :in_every or uses[at] != :left_out)
        and (result != :in_none or uses[at] == :left_out)
    }
  }

  // A document that's "in every" or "in some" is in one that fits, and "in some" isn't in all.
  claim if result is :in_every | :in_some {
    is_possible(@question, at, :in_full) or is_possible(@question, at, :discounted)
  }

  claim if result == :in_some { is_possible(@question, at, :left_out) }
  claim (result == :unknown) == (@outcome is :cut_short)

  @outcome.standing(at)
}

// The combination that's on the screen.
pub fn Inquiry.combination(self) -> List<Use>? {
  claim if result is some(uses) { explains(@question, uses) }

  // After a finished search there is one, unless none fits.
  claim if result is none and @outcome is :finished(_) {
    every uses: List<Use> { not explains(@question, uses) }
  }

  :finished(findings) = @outcome else return none
  try findings.combinations.get(@shown)
}

// The note to the supplier, for the combination that's on the screen.
pub fn Inquiry.explain(self, supplier: Str?) -> Text? {
  claim if @combination() is some(uses) {
    result == explanation.write(@question, uses, supplier)
  } else {
    result is none
  }

  explanation.write(@question, try @combination(), supplier)
}

pub fn Inquiry.fit_count(self) -> FitCount {
  claim match result {
    :exactly(count) => any all: List<List<Use>> {
      are_different_answers(@question, all, count) and has_every_answer(@question, all)
    }
    :more_than(count) => any few: List<List<Use>> {
      are_different_answers(@question, few, count) and not has_every_answer(@question, few)
    }
    :unknown => @outcome is :cut_short
  }

  claim if @outcome is :cut_short { result == :unknown }

  // The clerk is never told that nothing fits, or that only this does, while something else does.
  claim every uses: List<Use> {
    if explains(@question, uses) {
      result != :exactly(0) and (result != :exactly(1) or @combination() == uses)
    }
  }

  :finished(findings) = @outcome else return :unknown
  offered = findings.combinations.size
  if findings.has_more { :more_than(offered) } else { :exactly(offered) }
}

pub spec fn are_different_answers(question: Question, answers: [List<Use>], count: Int) -> Bool {
  answers.size == count
    and has_no_repeats(answers)
    and every uses in answers { explains(question, uses) }
}

// Decides the preview's warning.
pub fn Inquiry.others(self) -> Others {
  claim (result == :may_fit) == (@outcome is :cut_short)

  // The chosen combination may be a suggestion, which the arrows needn't offer.
  claim every chosen: List<Use> {
    if explains(@question, chosen) and @outcome is :finished(_) {
      (result == :fit) == any other: List<Use> { explains(@question, other) and other != chosen }
    }
  }

  :finished(findings) = @outcome else return :may_fit
  if findings.combinations.size > 1 { :fit } else { :none_fit }
}

pub fn Inquiry.suggestions(self) -> Suggestions {
  claim result.are_right_for(@question)

  suggest.suggest(@question, @max_bytes)
}

// Moves through the offered combinations, going round from the last to the first.
pub fn Inquiry.page(edit self, step: Int) {
  claim @question == old @question and @history == old @history and @outcome == old @outcome

  if @outcome is :finished(findings) and not findings.combinations.is_empty() {
    @shown = (@shown + step).floor_mod(findings.combinations.size)
  }
}

// The documents' positions, with those that are in every combination first and those in none last.
pub fn Inquiry.grouped(self) -> List<Size> {
  claim result.size == @question.items.size
  claim every at in 0..@question.items.size { result.has(at) }

  @positions().sorted_by(at => Int(@standing(at)))
}

// The positions of the documents that still need a decision, in the ledger's order. An invoice may
// be in every combination, and be discounted in only some.
pub fn Inquiry.in_doubt(self) -> List<Size> {
  // No document that two right combinations disagree about is passed over.
  claim every one: List<Use> {
    every other: List<Use> {
      if explains(@question, one) and explains(@question, other) {
        every at in 0..@question.items.size { one[at] == other[at] or result.has(at) }
      }
    }
  }

  @positions().filter(at => match @outcome {
    :finished(findings) => findings.possible_uses[at].size > 1
    :cut_short => @question.items[at].allowed_uses(@question.payment).size > 1
  })
}

fn Inquiry.positions(self) -> List<Size> { List.filled_by(@question.items.size, at => Size(at)) }
