// The list of documents, under a heading for each standing.
import extra/term_ui as ui
import extra/tui { Style }
import ./inquiry { Inquiry }
import ./ledger { Document, Payment, money_text }
import ./question { Mark, earned_discount, share }
import ./search { Standing }

table heading(standing: Standing) -> (Str, tui.Color) {
  :in_every => ("In every combination", :green)
  :in_some  => ("In some combinations", :yellow)
  :in_none  => ("In no combination", :red)
  :unknown  => ("Not known", :cyan)
}

table mark_text(mark: Mark) -> Str {
  :unmarked          => ""
  :pinned            => "pinned"
  :pinned_in_full    => "pin full"
  :pinned_discounted => "pin disc"
  :excluded          => "excluded"
}

data Cells {
  cursor: Text = "",
  mark: Text = "",
  reference: Text,
  date: Text,
  amount: Text,
  note: Text,
  share: Text,
}

// Takes the position in the ledger of the document under the cursor, and returns its new value.
pub fn show(inquiry: Inquiry, cursor: Size) -> Size {
  order = inquiry.grouped()
  standings = order.map(at => inquiry.outcome.standing(at))
  combination = inquiry.combination()
  rows = order.map(at => {
    document = inquiry.question.items[at].document
    Cells {
      cursor: if at == cursor { ">" } else { "" },
      mark: mark_text(inquiry.question.items[at].mark),
      reference: document.reference,
      date: "{document.date}",
      amount: money_text(document.signed_amount()),
      note: note(document, inquiry.question.payment),
      share: if combination is some(uses) and uses[at] != :left_out {
        money_text(share(document, uses[at]))
      } else {
        ""
      },
    }
  })

  titles = Cells {
    reference: "Document",
    date: "Date",
    amount: "Amount",
    note: "",
    share: if combination is none { "" } else { "Paid in #{inquiry.shown + 1}" },
  }

  widths = Widths.of(rows + [titles])
  draw_row(titles, widths, Style { dim: true })
  selected = order.find(cursor) else panic("every document is listed")
  order[
    ui.list("documents", rows.size, selected, row => {
      if row == 0 or standings[row] != standings[row - 1] {
        (title, color) = heading(standings[row])
        count = standings.count(each => each == standings[row])
        ui.label("{title} ({count})", Style { color, bold: true })
      }

      style = Style {
        reverse: row == selected,
        dim: row != selected and standings[row] == :in_none,
      }

      draw_row(rows[row], widths, style)
    })
  ]
}

fn note(document: Document, payment: Payment) -> Text {
  if document.date > payment.date { return "dated later" }
  terms = document.discount else return ""
  is_earned = earned_discount(document, payment) is not none
  "{money_text(terms.amount)} off{if is_earned { "" } else { ", missed" }}"
}

// The columns that have figures are as wide as they need to be, and the reference takes the rest.
data Widths { amount: Size, note: Size, share: Size }

fn Widths.of(rows: [Cells]) -> Widths {
  var widths = Widths { amount: 0, note: 0, share: 0 }
  for cells in rows {
    widths.amount = max(widths.amount, cells.amount.size)
    widths.note = max(widths.note, cells.note.size)
    widths.share = max(widths.share, cells.share.size)
  }

  Widths { ..widths, share: max(widths.share, widths.amount) }
}

fn draw_row(cells: Cells, widths: Widths, style: Style) {
  ui.row(gap: 1, style: style, () => {
    ui.label(cells.cursor, style, width: :fixed(1))
    ui.label(cells.mark, Style { ..style, bold: true }, width: :fixed(8))
    ui.label(cells.reference, style, width: :fill)
    ui.label(cells.date, style, width: :fixed(10))
    ui.label(cells.amount, style, :right, :fixed(widths.amount + 1))
    ui.label(cells.note, style, :right, :fixed(widths.note + 1))
    ui.label(cells.share, style, :right, :fixed(widths.share + 1))
  })
}
