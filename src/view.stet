// What the screens show, and what each key does.
import unicode
import extra/term_ui as ui
import extra/tui { Style }
import ./app { App }
import ./document_list
import ./inquiry { FitCount, Inquiry }
import ./ledger { Document, Payment, money_text }
import ./suggestion_list

// A list's item may begin with a heading, so the rows highlight themselves.
pub const theme = ui.Theme { selection: Style {}, inactive_selection: Style {} }

const bold = Style { bold: true }
const warning = Style { color: :yellow, bold: true }

// This runs again after every key, so change the state only inside a handler.
pub fn show(edit app: App) {
  ui.intercept_keys(event => {
    if event is :key(_, _) { app.notice.clear() }
    false
  })

  match app.screen {
    :payments => payments_screen(edit app)
    :documents => documents_screen(edit app)
    :preview(text) | :suggestion_preview(text) => preview_screen(edit app, text)
    :suggestions => suggestions_screen(edit app)
  }

  if ui.is_pressed(:char('q')) { ui.quit() }
}

fn payments_screen(edit app: App) {
  proved require app.screen is :payments

  documents = app.ledger.documents
  invoices = documents.count(document => document.kind == :invoice).with_noun("invoice", "invoices")
  credit_notes = documents
    .count(document => document.kind == :credit_note)
    .with_noun("credit note", "credit notes")
  discounts = documents.count(document => document.discount is not none)
  ui.label("Which payment needs explaining?", style: bold)
  ui.text("Open: {invoices} ({discounts} with discount terms) and {credit_notes}.")
  ui.separator()

  rows: List<List<Text>> =
    app.ledger.payments.map(each => ["{each.date}", money_text(each.amount), each.reference])
  lines = unicode.format_table(rows, [:left, :right]).lines()
  cursor = app.payment
  selected = ui.list("payments", lines.size, cursor, at => {
    ui.text("{if at == cursor { ">" } else { " " }} {lines[at]}", Style { reverse: at == cursor })
  })

  app.select_payment(selected)
  ui.separator()

  key_line([("↑↓", "move"), ("Enter", "pick"), ("q", "quit")])
  if ui.is_pressed(:enter) { app.open_payment() }
}

fn documents_screen(edit app: App) {
  proved require app.screen is :documents

  ui.text(heading(app.inquiry().question.payment), style: bold)
  summary(app.inquiry())
  ui.separator()
  app.select_document(document_list.show(app.inquiry(), app.document))
  ui.separator()

  if app.notice.is_empty() {
    ui.text(details(app.ledger.documents[app.document]))
  } else {
    ui.text(app.notice, warning)
  }

  document_keys(edit app)
}

fn document_keys(edit app: App) {
  proved require app.screen is :documents

  key_line([
    ("p", "pin"),
    ("x", "exclude"),
    ("d", "pin discounted"),
    ("f", "pin in full"),
    ("l", "exclude later"),
    ("s", "suggest"),
  ])
  key_line([
    ("←→", "combination"),
    ("n", "next doubt"),
    ("u", "undo"),
    ("r", "reset"),
    ("Enter", "explain"),
    ("Esc", "back"),
    ("q", "quit"),
  ])

  if ui.is_pressed(:char('p')) { app.mark(:pinned) }
  if ui.is_pressed(:char('x')) { app.mark(:excluded) }
  if ui.is_pressed(:char('d')) { app.mark(:pinned_discounted) }
  if ui.is_pressed(:char('f')) { app.mark(:pinned_in_full) }
  if ui.is_pressed(:char('l')) { app.exclude_later() }
  if ui.is_pressed(:char('n')) { app.next_in_doubt() }
  if ui.is_pressed(:char('u')) { app.undo() }
  if ui.is_pressed(:char('r')) { app.clear_marks() }
  if ui.is_pressed(:left) { app.page(-1) }
  if ui.is_pressed(:right) { app.page(1) }
  if ui.is_pressed(:enter) { app.preview() } else if ui.is_pressed(:char('s')) { app.suggest() }
  if ui.is_pressed(:escape) { app.go_back() }
}

fn suggestions_screen(edit app: App) {
  proved require app.screen is :suggestions

  ui.text(heading(app.inquiry().question.payment), style: bold)
  ui.text("Suggestions are only likely. {fits_in_all(app.inquiry().fit_count())}")
  ui.separator()
  suggestions = app.suggestions else panic("this screen only opens after their search")
  match suggestions {
    :cut_short =>
      no_suggestions("The search for suggestions was cut short. Pin or exclude some documents.")
    :found(likeliest) if likeliest.listed.is_empty() =>
      no_suggestions("There's nothing to suggest, as a suggestion has three exceptions at most.")
    :found(likeliest) => {
      app.select_suggestion(suggestion_list.show(app.inquiry().question, likeliest, app.suggestion))
      ui.separator()
      key_line([
        ("↑↓", "select"),
        ("PgUp PgDn", "scroll details"),
        ("Enter", "explain"),
        ("Esc", "back"),
        ("q", "quit"),
      ])
    }
  }

  if ui.is_pressed(:enter) { app.preview_suggestion() }
  if ui.is_pressed(:escape) { app.go_back() }
}

fn no_suggestions(reason: Str) {
  ui.text(reason, warning)
  ui.spacer()
  ui.separator()
  key_line([("Esc", "back"), ("q", "quit")])
}

fn fits_in_all(count: FitCount) -> Text {
  match count {
    :unknown => "It isn't known how many combinations fit."
    :exactly(0) => "No combination fits."
    :exactly(1) => "Exactly one combination fits."
    :exactly(several) => "{several} combinations fit in all."
    :more_than(several) => "More than {several} combinations fit in all."
  }
}

fn preview_screen(edit app: App, text: Str) {
  proved require app.screen is :preview(stored) | :suggestion_preview(stored) and stored == text

  ui.label("Explanation for the supplier", style: bold)
  match app.inquiry().others() {
    :fit =>
      ui.text("Other combinations fit too. Check that this is the one that was paid.", warning)
    :may_fit =>
      ui.text("Other combinations may fit too. Check that this is the one that was paid.", warning)
    :none_fit => {}
  }

  ui.separator()
  ui.scroll("explanation", () => ui.text(text))
  ui.separator()

  key_line([("Enter", "print and quit"), ("↑↓", "scroll"), ("Esc", "back"), ("q", "quit")])
  if ui.is_pressed(:enter) {
    app.confirm()
    ui.quit()
  }

  if ui.is_pressed(:escape) { app.go_back() }
}

fn heading(payment: Payment) -> Text {
  "Payment of {money_text(payment.amount)} on {payment.date}, {payment.reference}"
}

// The list has no room for a deadline.
fn details(document: Document) -> Text {
  terms = document.discount else return document.name()
  "{document.name()}, with {money_text(terms.amount)} off if paid by {terms.deadline}"
}

fn summary(inquiry: Inquiry) {
  match inquiry.fit_count() {
    :unknown =>
      ui.text("The search was cut short. Pin or exclude some documents to finish it.", warning)
    :exactly(0) if inquiry.marks().any(mark => mark != :unmarked) =>
      ui.text("No combination fits with these pins and exclusions.", warning)
    :exactly(0) => ui.text("No combination of these documents adds up to the payment.", warning)
    :exactly(1) => ui.text("Exactly one combination fits.", Style { color: :green, bold: true })
    :exactly(count) => ui.text("{count} combinations fit.")
    :more_than(count) => ui.text("More than {count} combinations fit. The groups cover them all.")
  }
}

// `ui.key_help` would break a line between a key and what it does.
fn key_line(keys: [(Str, Str)]) {
  var runs = List<tui.Run>()
  for (key, action) in keys {
    runs.push(tui.Run { text: if runs.is_empty() { key } else { "  {key}" }, style: bold })
    runs.push(tui.Run { text: " {action}", style: Style { dim: true } })
  }

  ui.styled_text(runs)
}
