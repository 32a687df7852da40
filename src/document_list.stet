// The list of documents, under a heading for each standing.
import unicode
import extra/term_ui as ui
import extra/tui { Style }
import ./inquiry { Inquiry }
import ./ledger { Document, Payment, money_text }
import ./question { Item, Mark, earned_discount, share }
import ./search { Standing }

table heading(standing: Standing) -> (Str, tui.Color) {
  :in_every => ("In every combination", :green)
  :in_some  => ("In some combinations", :yellow)
  :in_none  => ("In no combination", :red)
  :unknown  => ("Not known", :cyan)
}

// An unmarked row repeats its standing, since the heading may have scrolled out of sight.
table status(mark: Mark, standing: Standing) -> Str {
  :pinned            | _         => "pinned"
  :pinned_in_full    | _         => "pin full"
  :pinned_discounted | _         => "pin disc"
  :excluded          | _         => "excluded"
  :unmarked          | :in_every => "every"
  :unmarked          | :in_some  => "some"
  :unmarked          | :in_none  => "none"
  :unmarked          | :unknown  => "?"
}

data Cells {
  cursor: Text = "",
  status: Text = "",
  is_marked: Bool = false,
  reference: Text,
  date: Text,
  amount: Text,
  note: Text,
  share: Text,
}

// Takes the position in the ledger of the document under the cursor, and returns its new value.
pub fn show(inquiry: Inquiry, cursor: Size) -> Size {
  order = inquiry.grouped()
  standings = order.map(at => inquiry.standing(at))
  combination = inquiry.combination()
  rows = order.map(at => {
    Item { document, mark } = inquiry.question.items[at]
    Cells {
      cursor: if at == cursor { ">" } else { "" },
      status: status(mark, inquiry.standing(at)),
      is_marked: mark != :unmarked,
      reference: document.reference,
      date: "{document.date}",
      amount: money_text(document.signed_amount()),
      note: note(document, inquiry.question.payment),
      share: if combination is some(uses) and uses[at] != :left_out {
        money_text(share(document, uses[at]))
      } else {
        ""
      },
    }
  })

  titles = Cells {
    reference: "Document",
    date: "Date",
    amount: "Amount",
    note: "",
    share: if combination is none { "" } else { "Paid in #{inquiry.shown + 1}" },
  }

  widths = Widths.of(rows + [titles])
  draw_row(titles, widths, Style { dim: true })
  selected = order.find(cursor) else panic("every document is listed")
  order[
    ui.list("documents", rows.size, selected, row => {
      if row == 0 or standings[row] != standings[row - 1] {
        (title, color) = heading(standings[row])
        count = standings.count(each => each == standings[row])
        ui.label("{title} ({count})", Style { color, bold: true })
      }

      style = Style {
        reverse: row == selected,
        dim: row != selected and standings[row] == :in_none,
      }

      draw_row(rows[row], widths, style)
    })
  ]
}

fn note(document: Document, payment: Payment) -> Text {
  is_later = document.date > payment.date
  terms = document.discount else return if is_later { "dated later" } else { "" }
  later = if is_later { "later, " } else { "" }
  missed = if earned_discount(document, payment) is none { ", missed" } else { "" }
  "{later}{money_text(terms.amount)} off{missed}"
}

const cursor_width = 1
const status_width = 8
const date_width = 10

// The columns that have figures are as wide as they need to be, and the reference takes the rest.
data Widths { amount: Size, note: Size, share: Size }

fn Widths.of(rows: [Cells]) -> Widths {
  var widths = Widths { amount: 0, note: 0, share: 0 }
  for cells in rows {
    widths.amount = max(widths.amount, cells.amount.size)
    widths.note = max(widths.note, cells.note.size)
    widths.share = max(widths.share, cells.share.size)
  }

  Widths { ..widths, share: max(widths.share, widths.amount) }
}

// What the reference has left, after the other columns, the gaps between them and the padding.
fn Widths.reference(self, columns: Size) -> Int {
  fixed = [cursor_width, status_width, date_width, @amount + 1, @note + 1, @share + 1]
  columns - fixed.sum() - fixed.size - 2
}

// A reference that's too long for its column isn't cut, since references often differ only at the
// end. The figures move down a line instead.
fn draw_row(cells: Cells, widths: Widths, style: Style) {
  ui.with_size(height: :fit, (columns, _) => {
    is_one_line = unicode.display_width(cells.reference) <= widths.reference(columns)
    ui.row(gap: 1, padding: (1, 0), style: style, () => {
      draw_name(cells, style)
      if is_one_line { draw_figures(cells, widths, style) }
    })

    if not is_one_line {
      ui.row(gap: 1, padding: (1, 0), style: style, () => {
        ui.spacer()
        draw_figures(cells, widths, style)
      })
    }
  })
}

fn draw_name(cells: Cells, style: Style) {
  ui.label(cells.cursor, style, width: :fixed(cursor_width))
  ui.label(
    cells.status,
    Style { ..style, bold: cells.is_marked, dim: not cells.is_marked },
    width: :fixed(status_width),
  )
  ui.text(cells.reference, style, width: :fill)
}

fn draw_figures(cells: Cells, widths: Widths, style: Style) {
  ui.label(cells.date, style, width: :fixed(date_width))
  ui.label(cells.amount, style, :right, :fixed(widths.amount + 1))
  ui.label(cells.note, style, :right, :fixed(widths.note + 1))
  ui.label(cells.share, style, :right, :fixed(widths.share + 1))
}
