// The screens of payments and documents, and the preview.
import random { Rng }
import ./drawn { one_of }
import ./ledger { Ledger, Money }
import ./samples { credit_note, invoice, march, payment_on_10th, plenty, with_discount }
import ./screens {
  Driver, down, end, enter, escape, home, left, page_down, page_up, right, up, without_scroll_bars,
}

// The first payment is A less its discount and the credit note, with either B or C.
fn sample_ledger() -> Ledger {
  documents = [
    invoice("B", 30),
    with_discount(invoice("A", 500), 10, 10),
    with_discount(invoice("D", 7), 1, 9),
    Document { ..invoice("C", 30), date: march(11) },
    credit_note("CN", 100),
  ]

  Ledger { documents, payments: [payment_on_10th(420), payment_on_10th(1)] }
}

fn sample_app(max_bytes: Size = plenty) -> App { App.new(sample_ledger(), max_bytes) }

fn screen_after(groups: [Str]) -> Text {
  var driver = Driver.new(sample_app())
  driver.press_each(groups)
}

test "the first screen lists the payments" {
  screen = screen_after([])
  expect screen.contains("4 invoices (2 with discount terms) and 1 credit note.")
  expect screen.contains("> 2026-03-10 420.00 PAY\n2026-03-10 1.00 PAY")
}

test "picking a payment separates the documents" {
  screen = screen_after([enter])
  expect screen.contains("2 combinations fit.")
  expect screen.contains("""
    In every combination (2)
    > every A 2026-03-01 500.00 10.00 off 490.00
    every CN 2026-03-01 -100.00 -100.00
    In some combinations (2)
    some B 2026-03-01 30.00 30.00
    some C 2026-03-11 30.00 dated later
    In no combination (1)
    none D 2026-03-01 7.00 1.00 off, missed
    """)
}

test "the arrows page through the combinations, and go round" {
  second = screen_after([enter, each(left, right)])
  expect second.contains("Paid in #2") and second.contains("30.00 dated later 30.00")
  expect screen_after([enter, right, right]).contains("Paid in #1")
}

test "it says so if nothing adds up" {
  screen = screen_after([enter, escape, down, enter, right])
  expect screen.contains("No combination of these") and screen.contains("In no combination (5)")
}

test "after a search that's cut short, nothing is labeled" {
  var driver = Driver.new(sample_app(max_bytes: 0))
  screen = driver.press_each([enter])
  expect screen.contains("cut short") and screen.contains("Not known (5)")
  expect not screen.contains("In every") and not screen.contains("In no")
  expect not screen.contains("every") and not screen.contains("none")
}

test "pinning a document narrows the rest, and the cursor goes with it" {
  screen = screen_after([enter, "np"])
  expect screen.contains("Exactly one combination fits.") and screen.contains("> pinned C ")
  expect screen.contains("In every combination (3)") and screen.contains("In no combination (2)")
}

test "excluding a document narrows the rest" {
  screen = screen_after([enter, each("nx", "l")])
  expect screen.contains("In every combination (3)\nevery B ") and screen.contains("excluded C ")
}

test "a mark comes off by its own key, by undo and by reset" {
  screen = screen_after([enter, "nx", each("x", "u", "r", "pruuu", "nprruuu")])
  expect screen.contains("2 combinations fit.") and not screen.contains("excluded")
}

test "marks that can't all hold are blamed" {
  expect screen_after([enter, each("x", "f")]).contains("No combination fits with these pins")
}

test "excluding later documents leaves a pinned one alone" {
  screen = screen_after([enter, "npl"])
  expect screen.contains("pinned C ") and screen.contains("No unmarked document is dated after")
}

test "a missed discount can't be pinned, and the notice lasts for one key" {
  keys: List<Str> = [enter, down, down, down, down, "d"]
  screen = screen_after(keys)
  expect screen.contains("couldn't take a discount") and screen.contains("> none D ")
  expect not screen_after(keys + [right]).contains("couldn't take a discount")
}

test "d and f say which of two invoices had its discount taken" {
  documents = [with_discount(invoice("A", 50), 1, 10), with_discount(invoice("B", 70), 1, 10)]
  var driver = Driver.new(App.new(Ledger { documents, payments: [payment_on_10th(119)] }, plenty))
  (keys, uses) = each(("nd", "in_full discounted"), ("nf", "discounted in_full"))
  expect driver.press_each([enter, keys]).contains("Exactly one combination")
  expect driver.app.inquiry().combination() is some([a, b]) and "{a.name} {b.name}" == uses
}

test "each payment keeps its own marks" {
  expect not screen_after([enter, "np", escape, down, enter]).contains("pinned")
  expect screen_after([enter, "np", escape, enter]).contains("pinned C ")
}

test "marks let a search finish that was cut short" {
  documents = List.filled_by(12, at => invoice("I{at}", ledger.Money(10_000 + (1 << at))))
  var driver = Driver.new(App.new(Ledger { documents, payments: [payment_on_10th(62_000)] }, 800))
  expect driver.press_each([enter]).contains("cut short")
  expect driver.press_each(["xnxnxnx"]).contains("Exactly one combination")
}

test "what's printed is the combination on the screen, after a warning that others fit" {
  var driver = Driver.new(sample_app())
  expect driver.press_each([enter, right, enter]).contains("Other combinations fit too")
  expect driver.app.to_print is none

  _ = driver.press_each([enter])
  expect driver.app.to_print is some(text)
    and text.contains("Invoice C")
    and not text.contains("Invoice B")
}

test "there's no warning for the only combination, and Esc goes back" {
  screen = screen_after([enter, "np{enter}"])
  expect screen.contains("Total 420.00") and not screen.contains("Other combinations")
  expect screen_after([enter, "np{enter}", escape]).contains("> pinned C ")
}

test "nothing can be printed without a combination" {
  var driver = Driver.new(sample_app(max_bytes: each(0, plenty)))
  expect driver.press_each([enter, "x{enter}{enter}"]).contains("There's no combination to print.")
  expect driver.app.to_print is none
}

test "after any keys, an explanation adds up" (choices: List<u8>, columns: u8, rows: u8) {
  keys = ["p", "x", "d", "f", "l", "n", "u", "r", enter, enter, down, left, right, escape]
  var driver = Driver.new(sample_app(), 1 + columns % 100, 1 + rows % 30)
  for choice in choices.first_items(40) {
    _ = driver.press(keys[choice % keys.size])
    if driver.app.screen is :preview(text) {
      expect text.lines().any(line => line.words().list() == ["Total", "420.00"])
    }
  }
}

test "an invoice that's dated later still shows its discount" {
  var changed = sample_ledger()
  changed.documents[3] = with_discount(changed.documents[3], 3, 20)
  var driver = Driver.new(App.new(changed, plenty))
  expect driver.press_each([enter]).contains("C 2026-03-11 30.00 later, 3.00 off")
}

test "an invoice that's dated later is flagged even if its discount was missed" {
  var changed = sample_ledger()
  changed.documents[3] = with_discount(changed.documents[3], 3, 9)
  var driver = Driver.new(App.new(changed, plenty))
  expect driver.press_each([enter]).contains("C 2026-03-11 30.00 later, 3.00 off, missed")
}

test "the document under the cursor is spelled out below the list" {
  expect screen_after([enter]).contains("Invoice A, with 10.00 off if paid by 2026-03-10\n")
  expect screen_after([enter, down]).contains("Credit note CN\n")
}

test "references that differ only at the end can be told apart on 80 columns" {
  documents = [
    with_discount(invoice("INV-2026-001000", 12_000), 240, 5),
    with_discount(invoice("INV-2026-001001", 12_000), 240, 5),
  ]

  var driver =
    Driver.new(App.new(Ledger { documents, payments: [payment_on_10th(12_000)] }, plenty))
  screen = driver.press_each([enter])
  expect screen.contains("> some INV-2026-001000") and screen.contains("some INV-2026-001001")
}

fn draw_reference(edit rng: Rng) -> Text {
  size = rng.below(one_of(edit rng, [12, 30, 120]))
  pieces: List<Str> = ["0", "1", "A", "-", "/", " 2", "é", "請"]
  "R" + List.filled_by(size, _ => one_of(edit rng, pieces)).join("")
}

// The amounts are below ten million, and the payment is for the first invoice.
fn draw_ledger(edit rng: Rng) -> Ledger {
  documents = List.filled_by(1 + rng.below(6), at => {
    cents = 2 + rng.below(one_of(edit rng, [1000, 1_000_000, 999_999_998]))
    (reference, amount) = (draw_reference(edit rng), Money.units(cents))
    document = match rng.below(3) {
      0 if at > 0 => credit_note(reference, amount)
      1 => invoice(reference, amount)
      else => {
        off = Money.units(1 + rng.below(cents - 1))
        with_discount(invoice(reference, amount), off, 9 + rng.below(2))
      }
    }

    Document { ..document, date: march(10 + rng.below(2)) }
  })

  payment = Payment { ..payment_on_10th(documents[0].amount), reference: draw_reference(edit rng) }
  Ledger { documents, payments: [payment] }
}

// What a tall terminal shows after these keys, apart from spaces, line breaks and rules.
fn characters_shown(loaded: Ledger, keys: Str, columns: Size) -> Text {
  var driver = Driver.new(App.new(loaded, plenty), columns, 70)
  driver.press(keys).replace("─", "").words().list().join("")
}

test "80 columns or more show all that the widest terminal does" (seed: u32) {
  var rng = random.new(seed)
  (loaded, columns) = (draw_ledger(edit rng), 80 + rng.below(one_of(edit rng, [1, 60])))
  keys = each("", enter, "{enter}{enter}")
  whole = characters_shown(loaded, keys, 400)
  expect characters_shown(loaded, keys, columns) == whole and not whole.contains("…")
}

test "the whole row under the cursor stays in view, however tall the rows are" (choices: List<u8>) {
  documents =
    List.filled_by(30, at => { invoice("I{at}{"-0".repeat(at % 4 * 15)}", Money(100 + at)) })

  var driver = Driver.new(App.new(Ledger { documents, payments: [payment_on_10th(215)] }, plenty))
  keys = ["p", "x", "n", "u", down, down, up, home, end, page_up, page_down]
  _ = driver.press(enter)
  for choice in choices.first_items(20) {
    screen = without_scroll_bars(driver.press(keys[choice % keys.size]))
    (_, some(from_cursor)) = screen.cut('>') else panic("there's no cursor")
    selected = documents[driver.app.document]
    shown = from_cursor.words().list()[1..].join("")
    expect shown.starts_with("{selected.reference}{selected.date}{selected.amount}")
  }
}
