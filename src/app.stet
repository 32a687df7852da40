// The state of the interface. This module knows nothing about keys or drawing.
import ./inquiry { Inquiry }
import ./ledger { Ledger }
import ./question { Mark, Question, earned_discount }

pub type Screen = payments | documents | preview(Text)

pub data App {
  ledger: Ledger,
  max_bytes: Size,
  supplier: Text? = none,
  screen: Screen = :payments,
  // Positions in the ledger. The cursor stays on its document when the list is regrouped.
  payment: Size = 0,
  document: Size = 0,
  // By payment, so that the work on one is still there after a look at another.
  inquiries: Map<Size, Inquiry> = Map(),
  // Why the last key did nothing, or empty.
  notice: Text = "",
  // The explanation to print once the screen has been left.
  to_print: Text? = none,
}

pub fn App.open_payment(edit self) {
  if not @inquiries.has(@payment) {
    question = Question.new(@ledger.payments[@payment], @ledger.documents)
    @inquiries[@payment] = Inquiry.new(question, @max_bytes)
  }

  @document = @inquiry().grouped()[0]
  @screen = :documents
}

pub fn App.inquiry(self) -> edit Inquiry {
  @inquiries.get(@payment) else panic("the payment hasn't been opened")
}

// Toggles a mark on the document under the cursor.
pub fn App.mark(edit self, mark: Mark) {
  discount = earned_discount(@ledger.documents[@document], @ledger.payments[@payment])
  if mark is :pinned_discounted | :pinned_in_full and discount is none {
    @notice = "This payment couldn't take a discount on that document. Pin it with p."
    return
  }

  @inquiry().toggle(@document, mark)
}

pub fn App.exclude_later(edit self) {
  if not @inquiry().exclude_later() { @notice = "No unmarked document is dated after the payment." }
}

pub fn App.undo(edit self) {
  if not @inquiry().undo() { @notice = "There's nothing to undo." }
}

// Moves the cursor to the next document that the combinations disagree about.
pub fn App.next_in_doubt(edit self) {
  in_doubt = @inquiry().in_doubt()
  next = in_doubt.first_where(at => at > @document) else in_doubt.first()
  if next is some(at) { @document = at } else { @notice = "No document is in doubt." }
}

// Shows the explanation for the combination that's on the screen.
pub fn App.preview(edit self) {
  if @inquiry().explain(@supplier) is some(text) {
    @screen = :preview(text)
  } else {
    @notice = "There's no combination to print."
  }
}
