// The list of suggestions, and below it the selected one's exceptions and documents.
import unicode
import extra/term_ui as ui
import extra/tui { Style }
import ./ledger { money_text }
import ./question { Question, share }
import ./shortlist { Likeliest }
import ./suggestion { Suggestion }

const dim = Style { dim: true }

// Takes the position of the selected suggestion, and returns its new value.
pub fn show(question: Question, likeliest: Likeliest, cursor: Size) -> Size {
  listed = likeliest.listed
  var selected = cursor

  // The details have the focus, so that the other keys for scrolling go to them.
  ui.intercept_keys(event => {
    match event {
      :key(:up, _) => selected = max(selected - 1, 0)
      :key(:down, _) => selected = min(selected + 1, listed.size - 1)
      else => return false
    }

    true
  })

  more = if likeliest.has_more { ", and more qualify" } else { "" }
  ui.label("Suggestion {selected + 1} of {listed.size}{more}")
  highlighted = selected
  lines = listed.map(each => line(each))
  ui.with_size((_, rows) => {
    height: ui.Length = :fixed(min(listed.size, max(rows / 3, 1)))
    selected = ui.list(
      "suggestions",
      lines.size,
      highlighted,
      takes_focus: false,
      height: height,
      at => {
        is_selected = at == highlighted
        ui.label("{if is_selected { ">" } else { " " }} {lines[at]}", Style {
          reverse: is_selected,
        })
      },
    )

    ui.separator()
    ui.scroll("details of {highlighted}", () => details(question, listed[highlighted]))
  })

  selected
}

fn line(suggestion: Suggestion) -> Text {
  exceptions = suggestion.exceptions.size.with_noun("exception", "exceptions")
  documents = suggestion.documents.with_noun("document", "documents")
  "{exceptions.pad_end(12)}  {documents.pad_end(12)}  invoices of {suggestion.oldest} to {suggestion.newest}"
}

// The reference comes last, so that a long one wraps without moving the figures.
fn details(question: Question, suggestion: Suggestion) {
  for exception in suggestion.exceptions {
    ui.text("Exception: {exception.words(question)}", Style { color: :yellow })
  }

  var rows: List<List<Text>> = [["Date", "Paid", "Document"]]
  for at, use in suggestion.uses {
    if use == :left_out { continue }
    document = question.items[at].document
    rows.push(["{document.date}", money_text(share(document, use)), document.name()])
  }

  for at, row in unicode.format_table(rows, [:left, :right]).lines() {
    ui.text(row, if at == 0 { dim } else { Style {} })
  }
}
