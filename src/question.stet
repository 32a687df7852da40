// What it means for a combination of documents to explain a payment. A combination is a list with
// one Use for each document, so it can't hold a document twice.
import ./ledger { Document, Money, Payment }

pub type Use = in_full | discounted | left_out

// What the clerk knows about a document.
pub type Mark = unmarked | pinned | pinned_in_full | pinned_discounted | excluded

pub data Item { document: Document, mark: Mark = :unmarked }

// Which combinations of these items add up to this payment?
pub data Question { payment: Payment, items: List<Item> }

// The rules are stated here for claims, apart from the code below that has to follow them.

// Says whether the uses are a right answer to the question.
pub spec fn explains(question: Question, uses: [Use]) -> Bool {
  uses.size == question.items.size
    and (every at in 0..uses.size { is_allowed(question.items[at], uses[at], question.payment) })
    and cents_before(question, uses, uses.size) == question.payment.amount.units
}

// Says whether some right answer uses the document at this position in this way.
pub spec fn is_possible(question: Question, at: Int, use: Use) -> Bool {
  0 <= at < question.items.size
    and any uses: List<Use> { explains(question, uses) and uses[at] == use }
}

pub spec fn is_allowed(item: Item, use: Use, payment: Payment) -> Bool {
  was_in_time = item.document.discount is some(terms) and payment.date <= terms.deadline
  (use != :discounted or was_in_time) and match item.mark {
    :unmarked => true
    :pinned => use != :left_out
    :pinned_in_full => use == :in_full
    :pinned_discounted => use == :discounted
    :excluded => use == :left_out
  }
}

pub spec fn cents_of(document: Document, use: Use) -> Int {
  if use == :left_out { return 0 }
  if document.kind == :credit_note { return -document.amount.units }
  if use == :discounted and document.discount is some(terms) {
    return document.amount.units - terms.amount.units
  }

  document.amount.units
}

// What the first `count` documents add up to.
pub spec fn cents_before(question: Question, uses: [Use], count: Int) -> Int {
  if count <= 0 or count > uses.size or count > question.items.size { return 0 }
  cents_before(question, uses, count - 1)
    + cents_of(question.items[count - 1].document, uses[count - 1])
}

// Says whether the question is about just these, whatever its marks are.
pub spec fn Question.is_about(self, payment: Payment, documents: [Document]) -> Bool {
  @payment == payment and @documents() == documents
}

pub spec fn Question.documents(self) -> [Document] { @items.map(item => item.document) }

pub fn Question.new(payment: Payment, documents: [Document]) -> Question {
  claim result.is_about(payment, documents)
  claim every item in result.items { item.mark == :unmarked }

  Question { payment, items: documents.map(document => Item { document }) }
}

// The discount that this payment could have taken on the document, if any.
pub fn earned_discount(document: Document, payment: Payment) -> Money? {
  terms = try document.discount
  if payment.date > terms.deadline { none } else { terms.amount }
}

table Mark.permits(self, use: Use) -> Bool {
  :unmarked                     | _           => true
  :pinned or :pinned_in_full    | :in_full    => true
  :pinned or :pinned_discounted | :discounted => true
  :excluded                     | :left_out   => true
  _                             | _           => false
}

// The ways in which a combination may use the item.
pub fn Item.allowed_uses(self, payment: Payment) -> List<Use> {
  claim every use: Use { result.has(use) == is_allowed(self, use, payment) }
  claim every later in 0..result.size {
    every earlier in 0..later { result[earlier] != result[later] }
  }

  can_discount = earned_discount(@document, payment) is not none
  Use.all.filter(use => @mark.permits(use) and (use != :discounted or can_discount))
}

// How much of the payment goes to a document that's used in this way.
pub fn share(document: Document, use: Use) -> Money {
  claim result.units == cents_of(document, use)

  // No invoice is overpaid or turned into a credit, and no credit note is charged for.
  claim if document.kind == :invoice { 0 <= result <= document.amount } else { result <= 0 }

  match use {
    :in_full => document.signed_amount()
    :discounted => document.signed_amount() - (document.discount?.amount else 0)
    :left_out => 0
  }
}

pub fn Question.is_explained_by(self, uses: [Use]) -> Bool {
  proved require uses.size == @items.size
  claim result == explains(self, uses)

  var total: Money = 0
  for at, item in @items {
    invariant total.units == cents_before(self, uses, at)

    if not item.allowed_uses(@payment).has(uses[at]) { return false }
    total += share(item.document, uses[at])
  }

  total == @payment.amount
}
