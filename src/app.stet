// The state of the interface. This module knows nothing about keys or drawing.
import ./inquiry { Inquiry }
import ./ledger { Ledger }
import ./question { Question }

pub type Screen = payments | documents

pub data App {
  ledger: Ledger,
  max_bytes: Size,
  screen: Screen = :payments,
  // Positions in the ledger. The cursor stays on its document when the list is regrouped.
  payment: Size = 0,
  document: Size = 0,
  // By payment, so that the work on one is still there after a look at another.
  inquiries: Map<Size, Inquiry> = Map(),
}

pub fn App.open_payment(edit self) {
  if not @inquiries.has(@payment) {
    question = Question.new(@ledger.payments[@payment], @ledger.documents)
    @inquiries[@payment] = Inquiry.new(question, @max_bytes)
  }

  @document = @inquiry().grouped()[0]
  @screen = :documents
}

pub fn App.inquiry(self) -> edit Inquiry {
  @inquiries.get(@payment) else panic("the payment hasn't been opened")
}
