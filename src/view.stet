// What the screens show, and what each key does.
import unicode
import extra/term_ui as ui
import extra/tui { Style }
import ./app { App }
import ./document_list
import ./inquiry { Inquiry }
import ./ledger { Payment, money_text }

// A list's item may begin with a heading, so the rows highlight themselves.
pub const theme = ui.Theme { selection: Style {}, inactive_selection: Style {} }

const bold = Style { bold: true }
const warning = Style { color: :yellow, bold: true }

// This runs again after every key, so change the state only inside a handler.
pub fn show(edit app: App) {
  match app.screen {
    :payments => payments_screen(edit app)
    :documents => documents_screen(edit app)
  }

  if ui.is_pressed(:char('q'), help: "quit") { ui.quit() }
  ui.key_help()
}

fn payments_screen(edit app: App) {
  documents = app.ledger.documents
  invoices = documents.count(document => document.kind == :invoice).with_noun("invoice", "invoices")
  credit_notes = documents
    .count(document => document.kind == :credit_note)
    .with_noun("credit note", "credit notes")
  discounts = documents.count(document => document.discount is not none)
  ui.label("Which payment needs explaining?", style: bold)
  ui.text("Open: {invoices} ({discounts} with discount terms) and {credit_notes}.")
  ui.separator()

  rows: List<List<Text>> =
    app.ledger.payments.map(each => ["{each.date}", money_text(each.amount), each.reference])
  lines = unicode.format_table(rows, [:left, :right]).lines()
  cursor = app.payment
  app.payment = ui.list("payments", lines.size, cursor, at => {
    ui.label("{if at == cursor { ">" } else { " " }} {lines[at]}", Style { reverse: at == cursor })
  })

  ui.separator()

  if ui.is_pressed(:enter, help: "pick") { app.open_payment() }
}

fn documents_screen(edit app: App) {
  ui.label(heading(app.inquiry().question.payment), style: bold)
  summary(app.inquiry())
  ui.separator()
  app.document = document_list.show(app.inquiry(), app.document)
  ui.separator()

  if ui.is_pressed(:left) { app.inquiry().page(-1) }
  if ui.is_pressed(:right, help: "next combination") { app.inquiry().page(1) }
  if ui.is_pressed(:escape, help: "back") { app.screen = :payments }
}

fn heading(payment: Payment) -> Text {
  "Payment of {money_text(payment.amount)} on {payment.date}, {payment.reference}"
}

fn summary(inquiry: Inquiry) {
  :finished(findings) = inquiry.outcome
    else return ui.text("The search was cut short: there are too many possibilities.", warning)

  count = findings.combinations.size
  match count {
    0 => ui.text("No combination of these documents adds up to the payment.", warning)
    1 => ui.text("Exactly one combination fits.", Style { color: :green, bold: true })
    _ if findings.has_more =>
      ui.text("More than {count} combinations fit. The groups cover them all.")
    else => ui.text("{count} combinations fit.")
  }
}
