// The suggestions' screen, on 80 columns by 24 rows.
import random
import time { Date }
import ./app { App }
import ./ledger { Document, Ledger, Money }
import ./samples {
  credit_note, daily_invoices, invoice, march, on_day, payment_on_20th, with_discount,
}
import ./view

const up = "\x1b[A"
const down = "\x1b[B"
const page_down = "\x1b[6~"
const escape = "\x1b"

type Terminal { app: App, session: ui.Session }

// Starts on the documents' screen.
fn Terminal.new(paid: Money, documents: [Document], max_bytes: Size = 256 << 20) -> Terminal {
  app = App.new(Ledger { documents, payments: [payment_on_20th(paid)] }, max_bytes)
  var terminal = Terminal { app, session: ui.Session.new((80, 24), view.theme) }
  _ = terminal.press("\r")
  terminal
}

// Returns the screen with no scroll bars, and with its runs of spaces made single.
fn Terminal.press(edit self, keys: Str) -> Text {
  @session.send_keys(keys)
  frame = @session.render((edit provider) => with ui.View = edit provider { view.show(edit @app) })
  frame.text().replace("┃", "").lines().map(line => line.words().list().join(" ")).join("\n")
}

// Reads the list from the screen, as each line's exceptions and references, and then goes back.
fn Terminal.suggested(edit self) -> List<Text> {
  var screen = @press("s"), found = List<Text>()
  while screen.contains("Suggestion {found.size + 1} of") {
    selected =
      screen.lines().first_where(it => it.starts_with("> ")) else panic("there's no cursor")
    references =
      screen.lines().filter(it => it.starts_with("2026-")).map(it => it.cut_last(' ').1 else "")
    found.push("{selected[2..3]}: {references.join(" ")}")
    screen = @press(down)
  }

  _ = @press(escape)
  found
}

fn five_invoices() -> Terminal { Terminal.new(600, daily_invoices([100, 200, 300, 400, 500])) }

test "a run comes first, then one with a skip, and then scattered invoices" {
  var terminal = five_invoices()
  expect terminal.press("").contains("s suggest")
  expect terminal.suggested() == ["0: A B C", "1: B D", "2: A E"]

  screen = terminal.press("s" + down)
  expect screen.contains("Suggestions are only likely. 3 combinations fit in all.")
  expect screen.contains("""
    Suggestion 2 of 3
    0 exceptions 3 documents invoices of 2026-03-01 to 2026-03-03
    > 1 exception 2 documents invoices of 2026-03-02 to 2026-03-04
    2 exceptions 2 documents invoices of 2026-03-01 to 2026-03-05
    """)
  expect screen.contains("""
    Exception: skips C
    Date Paid Document
    2026-03-02 200.00 Invoice B
    2026-03-04 400.00 Invoice D
    """)
  expect terminal.press(down).contains("""
    Exception: pays A as a scattered invoice
    Exception: pays E as a scattered invoice
    """)
}

// The references in the explanation that has been set aside to print.
fn Terminal.printed(self) -> Text {
  rows = (@app.to_print else "").lines().filter_map(line => line.strip_prefix("Invoice "))
  rows.map(row => row.cut(' ').0).join(" ")
}

test "Enter previews the selected suggestion with a warning, and Enter again prints it" {
  var terminal = five_invoices()
  preview = terminal.press("s" + down + "\r")
  expect preview.contains("Other combinations fit too") and terminal.app.to_print is none
  expect preview.contains(
    "Invoice B 2026-03-02 200.00 200.00\nInvoice D 2026-03-04 400.00 400.00\nTotal"
  )

  _ = terminal.press("\r")
  expect terminal.session.has_quit() and terminal.printed() == "B D"
}

test "Esc goes back a screen at a time, and looking has changed nothing" {
  var terminal = five_invoices()
  documents = terminal.press(each("", down + "\x1b[C\x1b[C"))
  list = terminal.press("s" + down)
  _ = terminal.press("\r")
  expect terminal.press(escape) == list and terminal.press(escape) == documents
  expect documents.contains("3 combinations fit.")
    and documents.contains("In some combinations (5)")
  expect terminal.press("u").contains("There's nothing to undo.")
}

test "q quits from the list and from its preview, and prints nothing" {
  var terminal = five_invoices()
  _ = terminal.press(each("sq", "s\rq"))
  expect terminal.session.has_quit() and terminal.app.to_print is none
}

test "the preview warns of another combination even if that isn't suggested" {
  // A, C, E, G and I fit too, but they skip four.
  var terminal = Terminal.new(341, daily_invoices([1, 2, 4, 8, 16, 32, 64, 128, 256, 341]))
  expect terminal.suggested() == ["0: J"]
    and terminal.press("s\r").contains("Other combinations fit too")
}

test "the selection stops at each end, and starts from the first each time" {
  var terminal = five_invoices()
  expect terminal.press("s" + up + page_down).contains("Suggestion 1 of 3")
  expect terminal.press(down.repeat(4) + up).contains("Suggestion 2 of 3")
  _ = terminal.press(escape)
  expect terminal.press("s").contains("Suggestion 1 of 3")
}

test "suggestions follow the marks" {
  var terminal = five_invoices()
  _ = terminal.press(down + down + "x")
  expect terminal.suggested() == ["0: B D", "2: A E"]
  expect terminal.press("s" + down).contains("Exception: skips B\nException: skips D\n")

  terminal = five_invoices()
  _ = terminal.press(down.repeat(4) + "p")
  expect terminal.suggested() == ["2: A E"]

  preview = terminal.press("s\r")
  expect preview.contains("Total 600.00") and not preview.contains("Other combinations")
}

test "a missed discount is an exception until the invoice is pinned in full" {
  documents = [
    with_discount(invoice("A", 100), 2, 20),
    on_day(2, with_discount(invoice("B", 200), 4, 20)),
    on_day(3, with_discount(invoice("C", 298), 5.96, 19)),
  ]

  var terminal = Terminal.new(298, documents)
  expect terminal.suggested() == ["0: C", "1: A B"]
  expect terminal.press("s" + down).contains("""
    Exception: misses the discount on B
    Date Paid Document
    2026-03-01 98.00 Invoice A
    2026-03-02 200.00 Invoice B
    """)

  _ = terminal.press(escape)
  _ = terminal.press(down + "p")
  expect terminal.suggested() == ["1: A B"]
  _ = terminal.press("f")
  expect terminal.suggested() == ["0: A B"]
}

test "credit notes don't set the dates, and a later invoice is an exception until it's pinned" {
  documents = [
    credit_note("N", 50),
    on_day(2, invoice("A", 100)),
    on_day(3, credit_note("K", 7)),
    on_day(4, invoice("B", 250)),
    on_day(25, invoice("L", 300)),
  ]

  var terminal = Terminal.new(300, documents)
  expect terminal.suggested() == ["0: N A B", "1: L"]

  screen = terminal.press("s" + down)
  expect screen.contains("0 exceptions 3 documents invoices of 2026-03-02 to 2026-03-04")
  expect screen.contains("Exception: has invoice L, dated later than the payment")

  _ = terminal.press(escape)
  expect terminal.press(down.repeat(3) + "p").contains("> pinned L ")
  expect terminal.suggested() == ["0: L"]
}

test "invoices of the first and last days are free to leave out" {
  var documents = daily_invoices([100, 100, 100, 100, 200])
  for at, day in [1, 1, 2, 2, 3] { documents[at].date = march(day) }
  var terminal = Terminal.new(200, documents)
  expect terminal.suggested()
    == ["0: E", "0: A B", "0: A C", "0: A D", "0: B C", "0: B D", "0: C D"]
}

test "twenty are listed, and it says if more qualify" {
  var terminal =
    Terminal.new(300, daily_invoices(List.filled(7, Money(100))).map(it => on_day(1, it)))
  found = terminal.suggested()
  expect found.size == 20 and found[0] == "0: A B C" and found[19] == "0: B D E"

  screen = terminal.press("s")
  expect screen.contains("35 combinations fit in all")
    and screen.contains("of 20, and more qualify")
}

test "if none qualifies, it still says how many fit" {
  var terminal = Terminal.new(341, daily_invoices([1, 2, 4, 8, 16, 32, 64, 128, 256]))
  screen = terminal.press("s")
  expect screen.contains("There's nothing to suggest")
    and screen.contains("Exactly one combination fits")
  expect terminal.press("\r" + down + "\r") == screen

  _ = terminal.press(escape)
  expect terminal.press(down.repeat(5) + "x").contains("> excluded B ")
  expect terminal.suggested() == ["3: A C E G I"]
}

test "they come from all that fit, and not only from those that the arrows offer" {
  var terminal =
    Terminal.new(10, List.filled_by(20, at => invoice("I{at}", 2)) + [invoice("Z", 10)])
  expect terminal.suggested()[0] == "0: Z"
  expect terminal.press("s").contains("More than 200 combinations fit in all.")
}

// The full search is cut short. The payment is for I11 to I35, without I20.
fn sixty_invoices() -> Terminal {
  var documents = List<Document>(), cents = 1
  for number in 1..=60 {
    cents = cents * 48271 % 9_999_991
    (month, day) = if number <= 31 {
      (1, number)
    } else if number <= 59 {
      (2, number - 31)
    } else {
      (3, 1)
    }

    date = Date.of(2026, month, day) else panic("there's no such day")
    documents.push(Document { ..invoice("I{number}", Money.units(cents)), date })
  }

  Terminal.new(1_125_542.24, documents)
}

test "suggestions work when the full search is cut short" {
  set_time_limit(120s)
  var terminal = sixty_invoices()
  before = terminal.press("")
  screen = terminal.press("s")
  expect screen.contains("It isn't known how many combinations fit.")
    and screen.contains("skips I20")
  expect screen.contains("1 of 1\n> 1 exception 24 documents invoices of 2026-01-11 to 2026-02-04")
  expect terminal.press("\r").contains("Other combinations may fit too")
  expect terminal.press(escape) == screen
  expect terminal.press(escape) == before and before.contains("Not known (60)")

  _ = terminal.press("s\r\r")
  paid = List.filled_by(25, at => at + 11).filter(number => number != 20)
  expect terminal.printed() == paid.map(number => "I{number}").join(" ")
}

test "if their own search is cut short, it says so and lists nothing" {
  var terminal = Terminal.new(600, daily_invoices([100, 200, 300, 400, 500]), max_bytes: 0)
  screen = terminal.press("s")
  expect screen.contains("The search for suggestions was cut short")
  expect not screen.contains("exception") and terminal.press("\r") == screen
}

test "every exception and document can be reached, however long they are" (seed: u32) {
  var rng = random.new(seed)
  documents = List.filled_by(3 + rng.below(70), at => {
    document = invoice("I{at}-{"0".repeat(rng.below(3) * rng.below(60))}-{at}", 9_999_999)
    if at < 3 { with_discount(document, 1, 20) } else { document }
  })

  var terminal = Terminal.new(documents.sum(it => it.amount), documents)
  var pages: List<Text> = [terminal.press("s")]
  while pages.size < 2 or pages[pages.size - 1] != pages[pages.size - 2] {
    pages.push(terminal.press(page_down))
  }

  // Each page repeats the last row of the one before, and the last page may repeat more.
  var rows = List<Text>()
  for page in pages {
    details = page.split_text("─".repeat(80)).list()[2].trim().lines().map(it => Text(it))
    repeated =
      List.filled_by(details.size + 1, n => n).last_where(n => details[..n] == rows.last_items(n))
    rows.extend(details[(repeated else 0)..])
  }

  wanted = documents[..3].map(it => "Exception: misses the discount on {it.reference}")
    + ["Date Paid Document"]
    + documents.map(it => "2026-03-01 9,999,999.00 Invoice {it.reference}")
  expect rows.join("").replace(" ", "") == wanted.join("").replace(" ", "")
}
