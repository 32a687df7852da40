import random { Rng }
import unicode
import ./drawn { days, one_of }
import ./ledger { Ledger, Money }
import ./samples { parse_files, refusal }

const header = "type,reference,date,amount,discount,discount_by\n"
const a_payment = "payment,P,2026-03-10,5,,\n"

fn parse(text: Str) -> Ledger { parse_files([text]) }

fn with_rows(rows: Str) -> Ledger { parse("{header}{rows}\n{a_payment}") }

fn amount_of(text: Str) -> Money {
  with_rows("invoice,A,2026-03-01,{text},,").documents[0].amount
}

fn discount_of(amount: Str, discount: Str) -> Money? {
  with_rows("invoice,A,2026-03-01,{amount},{discount},2026-03-11").documents[0].discount?.amount
}

test "documents and payments are read, oldest first" {
  read = with_rows("""
    Credit Note,C,2026-03-05,-20,,
    ,,,,,
    payment,Q,2026-04-01,7.5,,
    invoice, A ,2026-03-01,100.00,2%,2026-03-11
    """)
  expect read.documents.map(each => "{each.reference} {each.date} {each.signed_amount()}")
    == ["A 2026-03-01 100.00", "C 2026-03-05 -20.00"]
  expect read.documents[0].discount is some(terms) and "{terms.deadline}" == "2026-03-11"
  expect read.payments.map(each => "{each.reference} {each.amount}") == ["P 5.00", "Q 7.50"]
}

test "columns are found by name, and others are ignored" {
  read = parse(
    "\u{feff}Amount;Note;Date;Reference;Type\r\n1.5;x;2026-03-01;A;invoice\r\n"
      + "-2;;2026-03-02;P;payment\r\n"
  )
  expect read.documents[0].amount == 1.5 and read.payments[0].amount == 2
}

test "two columns that are ignored may have the same name" {
  others = each("Note,Note", "Note,note", " , ")
  read = parse("type,reference,date,amount,{others}\ninvoice,A,2026-03-01,5,x,y\n{a_payment}")
  expect read.documents[0].amount == 5
}

test "a column that's read can't be there twice" {
  name = each("type", "reference", "date", "amount", "discount", "discount_by")
  expect parse("{name.upper_ascii()},{header}") fails :repeated_column(found) and found == name
}

test "a row needs one cell for each column" {
  row = each("invoice,A,2026-03-01,5,", "invoice,A,2026-03-01,5,,,")
  expect with_rows("\n{row}") fails :not_csv(csv.ParseError { line: 3, kind: :wrong_cell_count })
}

test "commas may separate thousands" {
  expect amount_of(`"1,234,567.5"`) == 1_234_567.5
  expect amount_of(`"1,234"`) == 1234
}

test "a comma is never a decimal point, even between semicolons" {
  read = parse("type;reference;date;amount\ninvoice;A;2026-03-01;1,250\npayment;P;2026-03-10;5")
  expect read.documents[0].amount == 1250
}

test "an amount that's in doubt is refused" {
  text = each(
    "",
    `"0,500"`,
    `"-0,500"`,
    `"012,500"`,
    `"12,50"`,
    `"1.234,50"`,
    "1.005",
    "1.500",
    "1e3",
    "$5",
    "(5)",
    "5-",
    "--5",
  )
  expect amount_of(text) fails :bad_row(2, :bad_amount)
}

test "a percentage is rounded to the nearest cent, and a half goes up" {
  expect discount_of("100.25", "2%") == 2.01
  expect discount_of("100.24", "2 %") == 2
  expect discount_of("1000", "1.125%") == 11.25
  expect discount_of("100", "1.75") == 1.75
  expect discount_of("0.10", "2%") is none
}

test "a bad row is refused with its line" {
  (row, problem) = each(
    ("quote,B,2026-03-01,5,,", Problem.bad_type),
    ("invoice, ,2026-03-01,5,,", Problem.no_reference),
    ("invoice,B\x1b[2J,2026-03-01,5,,", Problem.bad_reference),
    ("invoice, a,2026-03-02,6,,", Problem.repeated_reference),
    ("invoice,B,2026-02-30,5,,", Problem.bad_date),
    ("invoice,B,2026-03-01,0.00,,", Problem.zero_amount),
    ("invoice,B,2026-03-01,-5,,", Problem.negative_invoice),
    ("credit,D,2026-03-01,-5,,", Problem.mixed_signs),
    ("invoice,B,2026-03-01,10000000000000000,,", Problem.too_large),
    ("payment,B,2026-03-01,-92233720368547758.08,,", Problem.too_large),
    ("invoice,B,2026-03-01,5,100%,2026-03-11", Problem.bad_discount),
    ("invoice,B,2026-03-01,5,-0.01%,2026-03-11", Problem.bad_discount),
    ("invoice,B,2026-03-01,5,5,2026-03-11", Problem.bad_discount),
    ("invoice,B,2026-03-01,5,2%,", Problem.bad_deadline),
    ("invoice,B,2026-03-01,5,,2026-03-11", Problem.deadline_alone),
    ("credit,D,2026-03-01,5,2%,2026-03-11", Problem.misplaced_discount),
  )

  // An invoice and a credit note may share a number.
  earlier = "invoice,A,2026-03-01,5,,\ncredit,A,2026-03-01,5,,\n"
  expect with_rows(earlier + row) fails :bad_row(4, found) and found == problem
}

test "an invoice that's pasted in again is refused, though its spaces or hyphens differ" {
  again = each("INV-1\u{a0}A", "INV-1  A", "INV-1 A\u{200b}", "INV\u{2011}1 A")
  rows = "invoice,INV-1 A,2026-03-01,2.50,,\ninvoice,{again},2026-03-01,2.50,,"
  expect with_rows(rows) fails :bad_row(3, :repeated_reference)
}

test "INV-1 and INV-01 are different documents" {
  rows = "invoice,INV-1,2026-03-01,5,,\ninvoice,INV-01,2026-03-01,5,,"
  expect with_rows(rows).documents.size == 2
}

test "a reference with nothing to see is blank" {
  expect with_rows("invoice,\u{200b},2026-03-01,5,,") fails :bad_row(2, :no_reference)
}

test "discounts aren't lost if their headings have no-break spaces" {
  headings = "type,reference,date,amount,discount\u{a0},discount\u{a0}by\n"
  read = parse("{headings}invoice,A,2026-03-01,6,1,2026-03-11\n{a_payment}")
  expect read.documents[0].discount?.amount == 1
}

test "a discount_by column alone has to be empty" {
  start = "type,reference,date,amount,Discount by\npayment,P,2026-03-10,5,\ninvoice,A,2026-03-01,5,"
  expect parse(start).documents.size == 1
  expect parse(start + "2026-03-11") fails :bad_row(3, :deadline_alone)
}

test "a second currency is named, whatever else is wrong with its document" {
  start = "type,reference,date,amount,currency\ninvoice,A,2026-03-01,5,GBP\n"
  rest = each("A,2026-03-01,5", `B,2026-03-01,"1.234,50"`)
  expect parse("{start}invoice,{rest},EUR") fails :mixed_currencies(3, "EUR", "GBP")

  // A row of totals isn't a document or a payment.
  expect parse("{start}total,,,5,") fails :bad_row(3, :bad_type)
}

test "a file needs its columns, a document and a payment" {
  expect parse("") fails :missing_column("type")
  expect parse("type,reference,date\n") fails :missing_column("amount")
  expect parse(header + a_payment) fails :no_documents
  expect parse(header + "invoice,A,2026-03-01,5,,") fails :no_payments
  expect with_rows("invoice,A,2026-03-01,1,234.50,,") fails :not_csv(_)
}

test "no amount or discount causes a panic" (amount: Text, discount: Text) {
  _ = with_rows("invoice,A,2026-03-01,{amount},{discount},2026-03-11") catch _ { return }
}

test "a drawn file is read as it was meant" (seed: u32, scale: drawn.Scale) {
  var rng = random.new(seed)
  meant = drawn.draw(edit rng, scale)
  read = parse_files(meant.files)
  expect read.payments.map(each => "{each.reference} {each.date} {each.amount.units}")
    == meant.payments.map(each => "{each.reference} {days[each.day]} {each.cents}")
  expect read.documents.size == meant.papers.size
  for at, paper in meant.papers {
    document = read.documents[at]
    expect document.reference == paper.reference and "{document.date}" == days[paper.day]
    expect document.signed_amount().units == paper.signed_cents()
    expect (document.discount?.amount else 0).units == paper.discount()
    if document.discount is some(terms) { expect "{terms.deadline}" == days[paper.deadline] }
  }
}

// Draws a character that has this Unicode property. Direction marks are left out, since a reference
// that has one is refused whatever else it has.
fn draw_char(edit rng: Rng, property: Str) -> Char {
  ranges = unicode.property_ranges(property) else panic("Unicode has no {property}")
  loop {
    at = 2 * rng.below(ranges.size / 2)
    code = ranges[at] + rng.below(ranges[at + 1] - ranges[at] + 1)
    if Char.of(u32(code)) is some(char) and not char.is_unsafe_to_print() { return char }
  }
}

// Writes ASCII text in one of the other ways that a person would read as the same.
fn retyped(edit rng: Rng, text: Str) -> Text {
  var again = ""
  for char in " {text} ".chars {
    if rng.below(4) == 0 {
      again.push_char(draw_char(edit rng, "Default_Ignorable_Code_Point"))
    }

    match char {
      ' ' => for _ in 0..=rng.below(2) { again.push_char(draw_char(edit rng, "Space_Separator")) }
      '-' if rng.below(4) == 0 => again.push_char('\u{2212}')  // the minus sign
      '-' => again.push_char(draw_char(edit rng, "Dash_Punctuation"))
      else => {
        full_width = Char.of(u32(Int(char) + 0xfee0)) else panic("ASCII has full-width forms")
        again.push_char(one_of(edit rng, [char, unicode.upper_char(char), full_width]))
      }
    }
  }

  again
}

test "two invoices load just if a person can tell their references apart" (seed: u32) {
  var rng = random.new(seed)
  references: List<Str> = ["a", "a1", "a 1", "a-1", "a - 1", "a/1", "a01", "a11", "a1 1", "a 11"]
  first = one_of(edit rng, references)
  second = if rng.below(2) == 0 { first } else { one_of(edit rng, references) }
  rows = "invoice,{retyped(edit rng, first)},2026-03-01,5,,\n"
    + "invoice,{retyped(edit rng, second)},2026-03-02,6,,"
  if first == second {
    expect with_rows(rows) fails :bad_row(3, :repeated_reference)
  } else {
    expect with_rows(rows).documents.size == 2
  }
}

test "headings and types mean what a person would read them as" (seed: u32) {
  var rng = random.new(seed)
  headings: List<Str> = ["type", "reference", "date", "amount", "discount", "discount by"]
  rows: List<(Str, Str)> = [
    ("invoice", "A,2026-03-01,6,1,2026-03-11"),
    ("credit note", "B,2026-03-01,2,,"),
    ("payment", "P,2026-03-10,3,,"),
  ]

  var plain: Text = header
  var again = headings.map(name => retyped(edit rng, name)).join(",") + "\n"
  for (kind, rest) in rows {
    plain.add("{kind},{rest}\n")
    again.add("{retyped(edit rng, kind)},{rest}\n")
  }

  expect parse(again) == parse(plain)
}

// What a heading means to the person who wrote it.
type Meaning = required | discount | deadline | about_discounts | unrelated

// Returns headings in any order, retyped in any way, each with its meaning and an invoice's cell.
fn draw_columns(edit rng: Rng) -> List<(Text, Meaning, Text)> {
  var columns: List<(Text, Meaning, Text)> = [
    ("type", :required, "invoice"),
    ("reference", :required, "A"),
    ("date", :required, "2026-03-01"),
    ("amount", :required, "500"),
  ]

  if rng.below(3) == 0 {
    columns.extend([("discount", :discount, "2%"), ("discount by", :deadline, "2026-03-11")])
  } else if rng.below(2) == 0 {
    columns.push((one_of(edit rng, ["discount by", "discount_by"]), :deadline, ""))
  }

  starts: List<Str> = ["", "", "early ", "cash", "2% ", "no-"]
  ends: List<Str> = ["", " %", "s", "_date", "-by", "by", " by date"]
  unrelated: List<Str> = ["", "terms", "disc", "count", "dis count", "pay by"]
  for _ in 0..rng.below(4) {
    heading = "{one_of(edit rng, starts)}discount{one_of(edit rng, ends)}"
    value = one_of(edit rng, ["", "3%", "no"])
    if heading != "discount" and rng.below(2) == 0 {
      columns.push((heading, :about_discounts, value))
    } else {
      columns.push((one_of(edit rng, unrelated), :unrelated, value))
    }
  }

  rng.shuffle(edit columns)
  columns.map(((heading, meaning, value)) => (retyped(edit rng, heading), meaning, value))
}

test "a file that speaks of discounts loads just if it has a column to read them from" (seed: u32) {
  var rng = random.new(seed)
  columns = draw_columns(edit rng)
  invoice = columns.map(column => column.2).join(",")
  payment = invoice.replace("invoice", "payment").replace("2%", "").replace("2026-03-11", "")
  file = [columns.map(column => column.0).join(","), invoice, payment].join("\n")
  if columns.any(column => column.1 == :discount) {
    expect parse(file).documents[0].discount?.amount == 10
  } else if columns.first_where(column => column.1 == :about_discounts) is some((heading, _, _)) {
    expect refusal([file]).contains("\"{heading}\"")
  } else {
    expect parse(file).documents[0].discount is none
  }
}

// Writes the currency in one of the ways that would be the same heading.
fn retyped_currency(edit rng: Rng, currency: Str) -> Text {
  if not currency.is_ascii() { return currency }
  retyped(edit rng, currency.replace(" ", one_of(edit rng, [" ", "_"])))
}

test "a file loads just if it's all in one currency, and then as if it had none" (seed: u32) {
  var rng = random.new(seed)
  currencies: List<Str> = ["", "gbp", "gbp 2", "eur", "$", "us$", "us dollar", "£", "€"]
  usual = one_of(edit rng, currencies)
  var kinds: List<Str> = ["invoice", "payment"]
  for _ in 0..rng.below(5) {
    kinds.push(one_of(edit rng, ["invoice", "credit", "payment"]))
  }

  rng.shuffle(edit kinds)

  var without = "type,reference,date,amount\n"
  var lines: List<Text> = ["type,{retyped(edit rng, "currency")},reference,date,amount"]
  var rows = List<(Size, Str, Text)>()  // the line, the currency and how it's written
  for number, kind in kinds {
    if rng.below(4) == 0 { lines.push(one_of(edit rng, ["", ",,,,"])) }
    currency = if rng.below(6) == 0 { one_of(edit rng, currencies) } else { usual }
    written = retyped_currency(edit rng, currency)
    rest = "R{number},{one_of(edit rng, days)},5"
    without.add("{kind},{rest}\n")
    lines.push("{kind},{written},{rest}")
    rows.push((lines.size, currency, written))
  }

  file = lines.join("\n")
  if rows.first_where(row => row.1 != rows[0].1) is some(odd) {
    expect refusal([file]).starts_with("line {odd.0}: the currency")
    for (_, currency, written) in [rows[0], odd] {
      shown = if currency.is_empty() { "blank" } else { "\"{unicode.trim(written)}\"" }
      expect refusal([file]).contains(shown)
    }
  } else {
    expect parse(file) == parse(without)
  }
}

// What a clerk would read the text as, in thousandths: a sign, and digits around at most one point.
fn thousandths(text: Str) -> Int? {
  unsigned = text.strip_prefix("-") else text.trim_prefix("+")
  (whole, fraction) = unsigned.cut('.')
  places = fraction else ""
  digits = try (whole + places).parse_digits(10)
  digits * Int(10).pow(3 - places.size) * if text.starts_with("-") { -1 } else { 1 }
}

test "every short number is read as its plain digits, or else refused" {
  pieces: List<Str> = ["", "0", "1", ".", "-", "+", "e", "E", "x"]
  start = each(pieces) + each(pieces)
  for text in pieces.flat_map(third => pieces.map(fourth => start + third + fourth)) {
    if text.is_empty() { continue }
    amount = amount_of(text).units catch _ { none }
    off = (discount_of("10000", text) else 0).units catch _ { none }
    percent_off = (discount_of("10000", "{text}%") else 0).units catch _ { none }
    if thousandths(text) is some(meant) and meant >= 0 {
      is_money = (text.cut('.').1 else "").size <= 2
      expect amount == if is_money and meant > 0 { meant / 10 } else { none }
      expect off == if is_money { meant / 10 } else { none }

      // A thousandth of a percent of 10,000 is ten cents.
      expect percent_off == if meant < 100_000 { 10 * meant } else { none }
    } else {
      expect (text, amount, off, percent_off) is (_, none, none, none)
    }
  }
}

test "each file has its own signs, and has to keep to them" {
  negative = "{header}credit,C,2026-03-01,-1,,\npayment,Q,2026-03-11,-2,,\n"
  positive = "{header}credit,D,2026-03-02,3,,\n{a_payment}"
  read = parse_files(each([negative, positive], [positive, negative]))
  expect read.documents.map(it => "{it.reference} {it.signed_amount()}") == ["C -1.00", "D -3.00"]
  expect read.payments.map(it => "{it.reference} {it.amount}") == ["P 5.00", "Q 2.00"]

  reversal = each("credit,E,2026-03-03,-4,,", "payment,R,2026-03-12,-4,,")
  expect parse_files([negative, positive + reversal]) fails :bad_row(4, :mixed_signs)
}

test "a file may have only its headings, whatever its separator is" {
  empty = header.trim().replace(",", each(",", ";", "\t", "|")) + each("", "\n", "\r\n\r\n")
  full = "{header}invoice,A,2026-03-01,5,,\n{a_payment}"
  expect parse_files([empty, full, empty]) == parse(full)
}

test "a document is refused if any earlier file has it" {
  first = "{header}{a_payment}invoice,INV-1,2026-03-01,2.50,,"
  again =
    "{header}invoice,{each("INV-1", "inv\u{2011}1")},{each("2026-03-01,2.50", "2026-03-02,9")},,"
  expect parse_files([first, header, again]) fails :bad_row(2, :repeated_reference)

  // An invoice and a credit note may share a number.
  expect parse_files([first, again.replace("invoice", "credit")]).documents.size == 2
}

test "the limit on the total is for all of the files" {
  first = "{header}{a_payment}invoice,A,2026-03-01,5000000000000000,,"
  second = "{header}invoice,B,2026-03-01,4999999999999995"
  expect parse_files([first, "{second}.00,,"]).documents.size == 2
  expect parse_files([first, "{second}.01,,"]) fails :bad_row(2, :too_large)
}

test "one file's discount column doesn't excuse another's unread discounts" {
  unread = "type,reference,date,amount,Discount %\ninvoice,A,2026-03-01,5,2"
  expect parse_files([header + a_payment, unread]) fails :unread_discounts("Discount %")
}

// A file with one invoice and one payment. It has no currency column if `currency` is none.
fn file_in(currency: Str?, reference: Str) -> Text {
  (heading, value) = (if currency is none { "note" } else { "currency" }, currency else "EUR")
  """
    type,reference,date,amount,{heading}
    invoice,{reference},2026-03-01,5,{value}
    payment,{reference},2026-03-10,5,{value}
    """
}

test "files load just if those that have a currency column agree" {
  choices: List<Str?> = [none, "", "GBP", "gbp", "EUR"]
  (first, second, third) = (each(choices), each(choices), each(choices))
  files: List<Text> = [file_in(first, "A"), file_in(second, "B"), file_in(third, "C")]
  stated = [first, second, third].filter_map(currency => currency?.upper_ascii())
  if stated.first_where(currency => currency != stated[0]) is some(odd) {
    expect parse_files(files) fails :currency_of_another_file(2, found, earlier)
      and found.upper_ascii() == odd
      and earlier.upper_ascii() == stated[0]
  } else {
    expect parse_files(files).documents.size == 3
  }
}

test "a later file has to keep to its currency too" {
  mixed = "{file_in("gbp", "B")}\ncredit,C,2026-03-01,5,EUR"
  expect parse_files([file_in("GBP", "A"), mixed]) fails :mixed_currencies(4, "EUR", "gbp")
}

test "a quote that's wrong in a heading is reported as that, and on its line" {
  (heading, kind) = each(
    (`"note`, csv.ErrorKind.unclosed_quote),
    (`"note"s`, csv.ErrorKind.text_after_quote),
    (`5" pipe`, csv.ErrorKind.bare_quote),
    (`a,b,c,d,e,"f"`, csv.ErrorKind.bare_quote),
  )
  file = "\n\"type\";reference;date;amount;{heading}\ninvoice;A;2026-03-01;5;x\u{2028}y"
  expect parse(each(file, file.replace(`"type"`, "type"))) fails :not_csv(reason)
    and reason == csv.ParseError { line: 2, kind }
}

test "the first missing column is named, and one inside a quoted heading doesn't count" {
  (headings, missing) = each(
    (`type;reference;date;"x,type,reference,date,amount,y"`, "amount"),
    ("type|reference|a,b,c,d", "date"),
    (`"Kind";"Number"`, "type"),
  )
  expect parse(headings) fails :missing_column(name) and name == missing
}

test "if two separators find the columns, the one that reads further says what's wrong" {
  headings = "type;reference;date;amount;x,type,reference,date,amount,y\n"
  (good, bad) = each(
    ("invoice;A;2026-03-01;5;\n", "invoice;B;2026-03-01;lots;"),
    (",invoice,A,2026-03-01,5,\n", ",invoice,B,2026-03-01,lots,"),
  )
  expect parse(headings + bad) fails :bad_row(2, :bad_amount)
  expect parse(headings + good + bad) fails :bad_row(3, :bad_amount)
  expect parse(headings + good + "March") fails :not_csv(csv.ParseError { line: 3, .. })
}
