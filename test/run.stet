// Types into the built program, PROGRAM, on a terminal of its own, with ledgers of five dozen
// documents. Whole screens are tested with a ui.Session, in src/view.tests.
import exec
import io
import net
import random
import settings
import tasks
import extra/tui

type Money = Decimal(2)

// This leaves room for the whole of an explanation.
const terminal_rows = 100

// Saves a ledger whose payment is for every other document, and returns the payment's amount.
fn save_ledger(max_cents: Int) -> Money {
  var rng = random.new(7), paid: Money = 0
  var text = "type,reference,date,amount,discount,discount_by\n"
  for number in 0..60 {
    amount = Money.units(100 + rng.below(max_cents))
    is_credit = number % 9 == 8
    kind = if is_credit { "credit note" } else { "invoice" }
    terms = if number % 3 == 0 { "2%,2026-03-10" } else { "," }
    text.add("{kind},D-{number},2026-03-01,{amount},{terms}\n")
    if number % 2 == 0 {
      paid += if is_credit { -amount } else { amount }
    }
  }

  io.save("ledger.csv", "{text}payment,BACS 7,2026-03-10,{paid},,\n")
  paid
}

// Saves the hardest kind of ledger whose suggestions have to be quick: eight credit notes, and 52
// invoices of up to 100,000 that have earned their discounts, three to a day. The payment is for a
// run of 36 of them.
fn save_runs() -> Money {
  var rng = random.new(7), paid: Money = 0
  var text = "type,reference,date,amount,discount,discount_by\n"
  for number in 0..52 {
    cents = 100 + rng.below(9_999_900)
    (amount, off, day) = (Money.units(cents), Money.units(cents / 50), 1 + number / 3)
    text.add("invoice,D-{number},2026-03-{day.zero_pad(2)},{amount},{off},2026-03-20\n")
    if 6 <= number < 42 { paid += amount - off }
  }

  for number in 0..8 {
    text.add("credit note,C-{number},2026-03-1{number},{Money.units(1 + rng.below(1_000_000))},,\n")
  }

  io.save("ledger.csv", "{text}payment,BACS 7,2026-03-20,{paid},,\n")
  paid
}

// Saves 60 invoices of 15,000 to 20,000 that have all earned this discount.
fn save_discounted(percent: Int) {
  var text = "type,reference,date,amount,discount,discount_by\n"
  for number in 0..60 {
    amount = Money.units(1_500_000 + number * number * number * 7919 % 500_000)
    text.add("invoice,I{number},2026-03-01,{amount},{percent}%,2026-03-31\n")
  }

  io.save("ledger.csv", "{text}payment,BACS 7,2026-03-25,500000.00,,\n")
}

// Saves the kind of ledger that needs the largest tables. Every invoice is near the limit and has
// earned a discount of any size, and the payment is for half of their total.
fn save_hardest(count: Int, max_cents: Int) {
  var rng = random.new(7), text = "type,reference,date,amount,discount,discount_by\n"
  for number in 0..count {
    cents = max_cents - rng.below(max_cents / 100)
    (amount, off) = (Money.units(cents), Money.units(1 + rng.below(cents - 1)))
    text.add("invoice,I{number},2026-03-01,{amount},{off},2026-03-31\n")
  }

  io.save("ledger.csv", "{text}payment,BACS 7,2026-03-25,{Money.units(count * max_cents / 2)},,\n")
}

// Saves each row of the ledger in a file of its own, and returns their names.
fn split_ledger() -> List<Text> {
  lines = io.read_text("ledger.csv").lines().map(line => "{line}\n")
  var names = List<Text>()
  for at, row in lines[1..] {
    name = "row{at}.csv"
    io.save("./{name}", lines[0] + row)
    names.push(name)
  }

  names
}

// Plays the program's output on `screen`, which is a terminal emulator, until that shows `text`.
fn wait_for(terminal: net.Conn, edit screen: tui.Pane, text: Str) {
  while not screen.frame(0).text().contains(text) {
    output = tasks.limit_waits(30s, () => terminal.next()) catch _ { none }
    _ = screen.push(output else panic("it didn't show {text}, but {screen.frame(0).text()}"))
  }
}

// Types each step's keys and waits for its text, and then types `last`, which has to end the
// program. Returns what's left on the terminal.
fn play(steps: [(Str, Str)], last: Str, files: [Text] = ["ledger.csv"]) -> Text {
  program = settings.program("PROGRAM") else panic("PROGRAM isn't set")
  options = exec.Start {
    input: :terminal,
    output: :terminal,
    rows: terminal_rows,
    columns: 80,
    input_permit: exec.any_input(),
  }

  command: Command = "{program} {exec.any_argument(files)}"
  :started(child) = exec.start(command, options) else panic("it didn't start")
  terminal = Exec.stream(child, :input) else panic("it has no terminal")
  var screen = tui.Pane.new(80, terminal_rows, 0)
  wait_for(terminal, edit screen, "BACS 7")
  for (keys, text) in steps {
    terminal.add(keys.bytes)
    wait_for(terminal, edit screen, text)
  }

  // Read to the end, since it can't end while the terminal's buffer is full.
  terminal.add(last.bytes)
  while tasks.limit_waits(30s, () => terminal.next()) is some(output) { _ = screen.push(output) }
  if not exec.wait_for_end(child) is :exited(0) { panic("it didn't end cleanly") }
  screen.frame(0).text()
}

// Adds up the explanation's last column, as the supplier would, and refuses a repeated document.
fn sum_of_rows(printed: Str) -> Money {
  var seen = Set<Text>(), total: Money = 0
  for line in printed.lines() {
    row = line.strip_prefix("Invoice ") else line.strip_prefix("Credit note ") else continue
    cells = row.words().list()
    if not seen.add(cells[0]) { panic("{cells[0]} is printed twice") }
    total += Money.read(cells[cells.size - 1].replace(",", "")) else panic("no amount in {line}")
  }

  total
}

fn main() {
  paid = save_ledger(500_000).text().with_commas()
  steps: List<(Str, Str)> = [
    ("\r", "More than 200"),
    ("p", "In every combination (1)"),
    ("\r", "Other combinations"),
  ]
  printed = play(steps, "\r")
  if not printed.lines().any(line => line.words().list() == ["Total", paid]) {
    panic("it didn't print a total of {paid}, but {printed}")
  }

  if sum_of_rows(printed).text().with_commas() != paid {
    panic("its rows don't add up to {paid}: {printed}")
  }

  from_many = play(steps, "\r", split_ledger())
  if from_many != printed { panic("with a file for each row, it printed {from_many}") }

  for percent in [4, 5, 10] {
    save_discounted(percent)
    _ = play([("\r", "More than 200"), ("", "In some combinations (60)")], "q")
  }

  for (count, max_cents) in [(60, 2_000_000), (36, 10_000_000)] {
    save_hardest(count, max_cents)
    _ = play([("\r", "More than 200"), ("", "In some combinations ({count})")], "q")
  }

  _ = save_ledger(1_000_000_000_000)
  _ = play([("\r", "Not known (60)"), ("\r", "There's no combination to print")], "q")

  // With all of those on one day, the search for suggestions has to give up too.
  _ = play([("\r", "Not known (60)"), ("s", "The search for suggestions was cut short")], "q")

  run = save_runs()
  suggested = play(
    [("\r", "Not known (60)"), ("s", "> 0 exceptions"), ("\r", "Other combinations may fit")],
    "\r",
  )
  if sum_of_rows(suggested) != run { panic("its rows don't add up to {run}: {suggested}") }
}
