// The suggestions' screen, on 80 columns by 24 rows.
import random
import time { Date }
import ./app { App }
import ./ledger { Document, Ledger, Money }
import ./samples {
  credit_note, daily_invoices, invoice, march, on_day, payment_on_20th, plenty, with_discount,
}
import ./screens { Driver, down, enter, escape, page_down, right, up, without_scroll_bars }

// Starts on the documents' screen.
fn opened(paid: Money, documents: [Document], max_bytes: Size = plenty) -> Driver {
  app = App.new(Ledger { documents, payments: [payment_on_20th(paid)] }, max_bytes)
  var driver = Driver.new(app)
  _ = driver.press(enter)
  driver
}

// Reads the list from the screen, as each line's exceptions and references, and then goes back.
fn Driver.suggested(edit self) -> List<Text> {
  var screen = without_scroll_bars(@press("s")), found = List<Text>()
  while screen.contains("Suggestion {found.size + 1} of") {
    selected =
      screen.lines().first_where(it => it.starts_with("> ")) else panic("there's no cursor")
    references =
      screen.lines().filter(it => it.starts_with("2026-")).map(it => it.cut_last(' ').1 else "")
    found.push("{selected[2..3]}: {references.join(" ")}")
    screen = without_scroll_bars(@press(down))
  }

  _ = @press(escape)
  found
}

fn five_invoices() -> Driver { opened(600, daily_invoices([100, 200, 300, 400, 500])) }

test "a run comes first, then one with a skip, and then scattered invoices" {
  var driver = five_invoices()
  expect driver.press("").contains("s suggest")
  expect driver.suggested() == ["0: A B C", "1: B D", "2: A E"]

  screen = driver.press("s" + down)
  expect screen.contains("Suggestions are only likely. 3 combinations fit in all.")
  expect screen.contains("""
    Suggestion 2 of 3
    0 exceptions 3 documents invoices of 2026-03-01 to 2026-03-03
    > 1 exception 2 documents invoices of 2026-03-02 to 2026-03-04
    2 exceptions 2 documents invoices of 2026-03-01 to 2026-03-05
    """)
  expect screen.contains("""
    Exception: skips C
    Date Paid Document
    2026-03-02 200.00 Invoice B
    2026-03-04 400.00 Invoice D
    """)
  expect driver.press(down).contains("""
    Exception: pays A as a scattered invoice
    Exception: pays E as a scattered invoice
    """)
}

// The references in the explanation that has been set aside to print.
fn Driver.printed(self) -> Text {
  rows = (@app.to_print else "").lines().filter_map(line => line.strip_prefix("Invoice "))
  rows.map(row => row.cut(' ').0).join(" ")
}

test "Enter previews the selected suggestion with a warning, and Enter again prints it" {
  var driver = five_invoices()
  preview = driver.press("s" + down + enter)
  expect preview.contains("Other combinations fit too") and driver.app.to_print is none
  expect preview.contains(
    "Invoice B 2026-03-02 200.00 200.00\nInvoice D 2026-03-04 400.00 400.00\nTotal"
  )

  _ = driver.press(enter)
  expect driver.session.has_quit() and driver.printed() == "B D"
}

test "Esc goes back a screen at a time, and looking has changed nothing" {
  var driver = five_invoices()
  documents = driver.press(each("", down + right + right))
  list = driver.press("s" + down)
  _ = driver.press(enter)
  expect driver.press(escape) == list and driver.press(escape) == documents
  expect documents.contains("3 combinations fit.")
    and documents.contains("In some combinations (5)")
  expect driver.press("u").contains("There's nothing to undo.")
}

test "q quits from the list and from its preview, and prints nothing" {
  var driver = five_invoices()
  _ = driver.press(each("sq", "s{enter}q"))
  expect driver.session.has_quit() and driver.app.to_print is none
}

test "the preview warns of another combination even if that isn't suggested" {
  // A, C, E, G and I fit too, but they skip four.
  var driver = opened(341, daily_invoices([1, 2, 4, 8, 16, 32, 64, 128, 256, 341]))
  expect driver.suggested() == ["0: J"]
    and driver.press("s{enter}").contains("Other combinations fit too")
}

test "the selection stops at each end, and starts from the first each time" {
  var driver = five_invoices()
  expect driver.press("s" + up + page_down).contains("Suggestion 1 of 3")
  expect driver.press(down.repeat(4) + up).contains("Suggestion 2 of 3")
  _ = driver.press(escape)
  expect driver.press("s").contains("Suggestion 1 of 3")
}

test "suggestions follow the marks" {
  var driver = five_invoices()
  _ = driver.press(down + down + "x")
  expect driver.suggested() == ["0: B D", "2: A E"]
  expect driver.press("s" + down).contains("Exception: skips B\nException: skips D\n")

  driver = five_invoices()
  _ = driver.press(down.repeat(4) + "p")
  expect driver.suggested() == ["2: A E"]

  preview = driver.press("s{enter}")
  expect preview.contains("Total 600.00") and not preview.contains("Other combinations")
}

test "a missed discount is an exception until the invoice is pinned in full" {
  documents = [
    with_discount(invoice("A", 100), 2, 20),
    on_day(2, with_discount(invoice("B", 200), 4, 20)),
    on_day(3, with_discount(invoice("C", 298), 5.96, 19)),
  ]

  var driver = opened(298, documents)
  expect driver.suggested() == ["0: C", "1: A B"]
  expect driver.press("s" + down).contains("""
    Exception: misses the discount on B
    Date Paid Document
    2026-03-01 98.00 Invoice A
    2026-03-02 200.00 Invoice B
    """)

  _ = driver.press(escape)
  _ = driver.press(down + "p")
  expect driver.suggested() == ["1: A B"]
  _ = driver.press("f")
  expect driver.suggested() == ["0: A B"]
}

test "credit notes don't set the dates, and a later invoice is an exception until it's pinned" {
  documents = [
    credit_note("N", 50),
    on_day(2, invoice("A", 100)),
    on_day(3, credit_note("K", 7)),
    on_day(4, invoice("B", 250)),
    on_day(25, invoice("L", 300)),
  ]

  var driver = opened(300, documents)
  expect driver.suggested() == ["0: N A B", "1: L"]

  screen = driver.press("s" + down)
  expect screen.contains("0 exceptions 3 documents invoices of 2026-03-02 to 2026-03-04")
  expect screen.contains("Exception: has invoice L, dated later than the payment")

  _ = driver.press(escape)
  expect driver.press(down.repeat(3) + "p").contains("> pinned L ")
  expect driver.suggested() == ["0: L"]
}

test "invoices of the first and last days are free to leave out" {
  var documents = daily_invoices([100, 100, 100, 100, 200])
  for at, day in [1, 1, 2, 2, 3] { documents[at].date = march(day) }
  var driver = opened(200, documents)
  expect driver.suggested() == ["0: E", "0: A B", "0: A C", "0: A D", "0: B C", "0: B D", "0: C D"]
}

test "twenty are listed, and it says if more qualify" {
  var driver = opened(300, daily_invoices(List.filled(7, Money(100))).map(it => on_day(1, it)))
  found = driver.suggested()
  expect found.size == 20 and found[0] == "0: A B C" and found[19] == "0: B D E"

  screen = driver.press("s")
  expect screen.contains("35 combinations fit in all")
    and screen.contains("of 20, and more qualify")
}

test "if none qualifies, it still says how many fit" {
  var driver = opened(341, daily_invoices([1, 2, 4, 8, 16, 32, 64, 128, 256]))
  screen = driver.press("s")
  expect screen.contains("There's nothing to suggest")
    and screen.contains("Exactly one combination fits")
  expect driver.press(enter + down + enter) == screen

  _ = driver.press(escape)
  expect driver.press(down.repeat(5) + "x").contains("> excluded B ")
  expect driver.suggested() == ["3: A C E G I"]
}

test "they come from all that fit, and not only from those that the arrows offer" {
  var driver = opened(10, List.filled_by(20, at => invoice("I{at}", 2)) + [invoice("Z", 10)])
  expect driver.suggested()[0] == "0: Z"
  expect driver.press("s").contains("More than 200 combinations fit in all.")
}

// The full search is cut short. The payment is for I11 to I35, without I20.
fn sixty_invoices() -> Driver {
  var documents = List<Document>(), cents = 1
  for number in 1..=60 {
    cents = cents * 48271 % 9_999_991
    (month, day) = if number <= 31 {
      (1, number)
    } else if number <= 59 {
      (2, number - 31)
    } else {
      (3, 1)
    }

    date = Date.of(2026, month, day) else panic("there's no such day")
    documents.push(Document { ..invoice("I{number}", Money.units(cents)), date })
  }

  opened(1_125_542.24, documents)
}

test "suggestions work when the full search is cut short" {
  set_time_limit(120s)
  var driver = sixty_invoices()
  before = driver.press("")
  screen = driver.press("s")
  expect screen.contains("It isn't known how many combinations fit.")
    and screen.contains("skips I20")
  expect screen.contains("1 of 1\n> 1 exception 24 documents invoices of 2026-01-11 to 2026-02-04")
  expect driver.press(enter).contains("Other combinations may fit too")
  expect driver.press(escape) == screen
  expect driver.press(escape) == before and before.contains("Not known (60)")

  _ = driver.press("s{enter}{enter}")
  paid = List.filled_by(25, at => at + 11).filter(number => number != 20)
  expect driver.printed() == paid.map(number => "I{number}").join(" ")
}

test "if their own search is cut short, it says so and lists nothing" {
  var driver = opened(600, daily_invoices([100, 200, 300, 400, 500]), max_bytes: 0)
  screen = driver.press("s")
  expect screen.contains("The search for suggestions was cut short")
  expect not screen.contains("exception") and driver.press(enter) == screen
}

test "every exception and document can be reached, however long they are" (seed: u32) {
  var rng = random.new(seed)
  documents = List.filled_by(3 + rng.below(70), at => {
    document = invoice("I{at}-{"0".repeat(rng.below(3) * rng.below(60))}-{at}", 9_999_999)
    if at < 3 { with_discount(document, 1, 20) } else { document }
  })

  var driver = opened(documents.sum(it => it.amount), documents)
  var pages: List<Text> = [driver.press("s")]
  while pages.size < 2 or pages[pages.size - 1] != pages[pages.size - 2] {
    pages.push(driver.press(page_down))
  }

  // Each page repeats the last row of the one before, and the last page may repeat more.
  var rows = List<Text>()
  for page in pages {
    panes = without_scroll_bars(page).split_text("─".repeat(80)).map(it => Text(it))
    details = panes[2].trim().lines().map(it => Text(it))
    repeated =
      List.filled_by(details.size + 1, n => n).last_where(n => details[..n] == rows.last_items(n))
    rows.extend(details[(repeated else 0)..])
  }

  wanted = documents[..3].map(it => "Exception: misses the discount on {it.reference}")
    + ["Date Paid Document"]
    + documents.map(it => "2026-03-01 9,999,999.00 Invoice {it.reference}")
  expect rows.join("").replace(" ", "") == wanted.join("").replace(" ", "")
}
