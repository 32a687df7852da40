// The state of the interface. This module knows nothing about keys or drawing.
import ./explanation
import ./inquiry { Inquiry }
import ./ledger { Ledger }
import ./question { Mark, Question, earned_discount, explains }
import ./suggest { Suggestions }

pub type Screen = payments | documents | preview(Text) | suggestions | suggestion_preview(Text)

// Only this module changes an App, so that its claims hold whatever the view does.
pub type App {
  pub readonly ledger: Ledger,
  max_bytes: Size,
  pub readonly supplier: Text?,
  pub readonly screen: Screen = :payments,
  // Positions in the ledger. The cursor stays on its document when the list is regrouped.
  pub readonly payment: Size = 0,
  pub readonly document: Size = 0,
  // By payment, so that the work on one is still there after a look at another.
  pub readonly inquiries: Map<Size, Inquiry> = Map(),
  // What `suggest` last found, or none before it has run, and the position of the selected one.
  pub readonly suggestions: Suggestions? = none,
  pub readonly suggestion: Size = 0,
  // Why the last key did nothing, or empty.
  pub notice: Text = "",
  // The explanation to print once the screen has been left.
  pub readonly to_print: Text? = none,
}
  // Each search is about its own payment and all of the ledger's documents, as they were loaded.
  claim every at, inquiry in @inquiries {
    @ledger.payments.get(at) is some(payment)
      and inquiry.question.is_about(payment, @ledger.documents)
  }
  claim every method { @ledger == old @ledger and @supplier == old @supplier }
  claim every method except [select_payment] { @payment == old @payment }
  // The work on one payment never touches another's.
  claim every method {
    every other: Size {
      other == old @payment or @inquiries.get(other) == (old @inquiries).get(other)
    }
  }
  // Only these commands change the marks, or the combination that's on the screen.
  claim every method except [mark, exclude_later, clear_marks, undo, page] {
    every at, inquiry in old @inquiries { @inquiries.get(at) == inquiry }
  }
  claim @screen is :payments or @inquiries.has(@payment)
  // The preview is never left over from another combination, other marks or another payment.
  claim if @screen is :preview(text) {
    @inquiries.get(@payment) is some(inquiry) and inquiry.explain(@supplier) == text
  }
  // Nor are the suggestions, and their preview is of the one that's selected.
  claim if @screen is :suggestions | :suggestion_preview(_) {
    @inquiries.get(@payment) is some(inquiry)
      and @suggestions is some(suggestions)
      and suggestions.are_right_for(inquiry.question)
  }
  claim if @screen is :suggestion_preview(text) {
    @inquiries.get(@payment) is some(inquiry)
      and @suggestions?.combination(@suggestion) is some(uses)
      and explains(inquiry.question, uses)
      and explanation.write(inquiry.question, uses, @supplier) == text
  }
  claim every method except [confirm] { @to_print == old @to_print }

pub fn App.new(ledger: Ledger, max_bytes: Size, supplier: Text? = none) -> App {
  claim result.ledger == ledger and result.supplier == supplier and result.inquiries.is_empty()
  claim result.to_print is none

  App { ledger, max_bytes, supplier }
}

pub fn App.select_payment(edit self, at: Size) {
  proved require @screen is :payments
  claim @payment == at

  @payment = at
}

pub fn App.select_document(edit self, at: Size) { @document = at }

pub fn App.go_back(edit self) {
  @screen = match @screen {
    :suggestion_preview(_) => :suggestions
    :preview(_) | :suggestions => :documents
    :documents | :payments => :payments
  }
}

pub fn App.open_payment(edit self) {
  claim (old @inquiries).has(@payment)
    or every mark in @inquiry().stored_marks() { mark == :unmarked }

  if not @inquiries.has(@payment) {
    question = Question.new(@ledger.payments[@payment], @ledger.documents)
    @inquiries[@payment] = Inquiry.new(question, @max_bytes)
  }

  @document = @inquiry().grouped()[0]
  @screen = :documents
}

pub fn App.inquiry(self) -> read Inquiry { opened(@inquiries, @payment) }

fn opened(inquiries: Map<Size, Inquiry>, payment: Size) -> edit Inquiry {
  inquiries.get(payment) else panic("the payment hasn't been opened")
}

// Toggles a mark on the document under the cursor.
pub fn App.mark(edit self, mark: Mark) {
  proved require @screen is :documents

  // It's refused only if it's about a discount that the payment couldn't take.
  spec was_in_time = (old @ledger).documents.get(old @document)?.discount is some(terms)
    and (old @ledger).payments.get(old @payment) is some(paid)
    and paid.date <= terms.deadline
  claim if mark is :pinned_discounted | :pinned_in_full and not was_in_time {
    @inquiry() == old @inquiry() and not @notice.is_empty()
  } else {
    @inquiry().is_marked_from(old @inquiry(), (old @inquiry()).toggled(old @document, mark))
  }

  discount = earned_discount(@ledger.documents[@document], @ledger.payments[@payment])
  if mark is :pinned_discounted | :pinned_in_full and discount is none {
    @notice = "This payment couldn't take a discount on that document. Pin it with p."
    return
  }

  opened(edit @inquiries, @payment).toggle(@document, mark)
}

pub fn App.exclude_later(edit self) {
  proved require @screen is :documents
  claim @inquiry().is_marked_from(old @inquiry(), (old @inquiry()).later_excluded())

  if not opened(edit @inquiries, @payment).exclude_later() {
    @notice = "No unmarked document is dated after the payment."
  }
}

pub fn App.clear_marks(edit self) {
  proved require @screen is :documents
  claim @inquiry().is_marked_from(old @inquiry(), (old @inquiry()).cleared())

  opened(edit @inquiries, @payment).clear_marks()
}

pub fn App.undo(edit self) {
  proved require @screen is :documents
  claim @inquiry().is_undone_from(old @inquiry())

  if not opened(edit @inquiries, @payment).undo() { @notice = "There's nothing to undo." }
}

pub fn App.page(edit self, step: Int) {
  proved require @screen is :documents
  claim @inquiry().question == old @inquiry().question
    and @inquiry().history == old @inquiry().history

  opened(edit @inquiries, @payment).page(step)
}

// Moves the cursor to the next document that the combinations disagree about.
pub fn App.next_in_doubt(edit self) {
  in_doubt = @inquiry().in_doubt()
  next = in_doubt.first_where(at => at > @document) else in_doubt.first()
  if next is some(at) { @document = at } else { @notice = "No document is in doubt." }
}

// Shows the explanation for the combination that's on the screen.
pub fn App.preview(edit self) {
  proved require @screen is :documents
  claim (@screen is :preview(_)) == (@inquiry().combination() is not none)

  if @inquiry().explain(@supplier) is some(text) {
    @screen = :preview(text)
  } else {
    @notice = "There's no combination to print."
  }
}

pub fn App.suggest(edit self) {
  proved require @screen is :documents
  claim @screen is :suggestions and @suggestion == 0 and @document == old @document

  @suggestions = @inquiry().suggestions()
  @suggestion = 0
  @screen = :suggestions
}

pub fn App.select_suggestion(edit self, at: Size) {
  proved require @screen is :suggestions
  claim identical(self, App { ..old self, suggestion: at })

  @suggestion = at
}

// Shows the explanation for the selected suggestion, if there is one.
pub fn App.preview_suggestion(edit self) {
  proved require @screen is :suggestions
  claim @suggestions == old @suggestions and @suggestion == old @suggestion
  claim (@screen is :suggestion_preview(_)) == (@suggestions?.combination(@suggestion) is not none)

  if @suggestions?.combination(@suggestion) is some(uses) {
    @screen = :suggestion_preview(explanation.write(@inquiry().question, uses, @supplier))
  }
}

// Has the explanation that's on the screen printed.
pub fn App.confirm(edit self) {
  proved require @screen is :preview(_) | :suggestion_preview(_)
  claim @screen == old @screen
  claim if @screen is :preview(_) {
    @inquiry().combination() is some(uses)
      and @to_print == explanation.write(@inquiry().question, uses, @supplier)
  } else {
    @suggestions?.combination(@suggestion) is some(uses)
      and @to_print == explanation.write(@inquiry().question, uses, @supplier)
  }

  if @screen is :preview(text) | :suggestion_preview(text) { @to_print = text }
}
