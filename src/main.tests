// These tests run the real main on a fake terminal. Time is simulated, so waiting takes no time.
import random
import sockets { FakeSignals }
import system { FakeDisk, FakeEnv, FakeLog, FakeStdin, FakeStdout }
import unix { FakeTerminal }
import extra/tui
import ./ledger { Money }

const ledger_text = """
  type,reference,date,amount,discount,discount_by
  invoice,INV-1,2026-03-01,100.00,2%,2026-03-11
  invoice,INV-2,2026-03-02,55.00,,
  credit note,CN-1,2026-03-03,20.00,,
  payment,BACS 7,2026-03-10,78.00,,
  """

fn disk_with_ledger() -> FakeDisk {
  var disk = FakeDisk.new()
  disk.files["ledger.csv"] = copy ledger_text.bytes
  disk
}

with Env = FakeEnv { vars: Map(), arguments: ["ledger.csv"] },
  Fs, Disk = disk_with_ledger(),
  Log = FakeLog.new(),
  Signals = FakeSignals.new(),
  Stdin = FakeStdin { input: [], stays_open: true },
  Stdout, Console = FakeStdout.new(),
  Terminal = FakeTerminal.new()

test "q quits, and the terminal is put back" {
  // If the q were lost, the program would rightly keep running.
  run_as_written()
  Stdin.after(1s, "\r")
  Stdin.after(2s, "q")
  expect main() == 0 and Terminal.mode is :normal
  expect Stdout.out.contains("Exactly one combination")
}

test "Ctrl-C isn't a success" {
  run_as_written()
  Stdin.after(1s, "\x03")
  expect main() == 130
}

test "the terminal is put back after SIGTERM" {
  run_as_written()  // If the signal were lost, the program would rightly keep running.
  Signals.after(1s, :term)
  _ = main()
  expect Terminal.mode is :normal and Signals.exit_signal == :term
}

test "it says so if there's no terminal" {
  Terminal.attached = false
  expect main() == 1 and Log.lines.any(line => line.contains("can't use the terminal"))
}

test "it names the line of a bad row" {
  run_as_written()
  Fs.files["ledger.csv"] = copy ledger_text.replace("55.00", "lots").bytes
  expect main() == 1 and Log.lines.any(line => line.contains("covered: line 3: the amount"))
}

test "it says so if the file is missing" {
  run_as_written()
  Fs.files.clear()
  expect main() == 1 and Log.lines.any(line => line.contains("no such file"))
}

test "the explanation is printed after the screen is left" {
  run_as_written()
  Env.arguments.extend(["--supplier", "Acme"])
  Stdin.after(1s, "\r\r\r")
  expect main() == 0 and Terminal.mode is :normal

  (_, some(printed)) = Stdout.out.cut_bytes("\x1b[?1049l") else panic("the screen wasn't left")
  expect printed.contains("To: Acme\n\nOur payment BACS 7 of 78.00 on 2026-03-10 covered:\n")
}

const only_third_invoice = """
  Our payment BACS 7 of 78.00 on 2026-03-10 covered:

  Document       Date        Amount  Discount   Paid
  Invoice INV-3  2026-03-04   78.00            78.00
  Total                                        78.00

  Please apply the payment to these documents on our account.

  """

test "all that's printed is the combination that was confirmed" {
  run_as_written()
  Fs.files["ledger.csv"] = copy "{ledger_text}\ninvoice,INV-3,2026-03-04,78.00,,".bytes

  // Look at the first explanation, go back, and confirm the second. Keys that are typed ahead of
  // the program's end don't change that.
  Stdin.after(1s, "\r\r")
  Stdin.after(2s, "\x1b")
  Stdin.after(3s, "\x1b[C\r\r" + each("", "\x1b[27u\x1b[C\r\r"))
  expect main() == 0

  (_, some(printed)) = Stdout.out.cut_bytes("\x1b[?1049l") else panic("the screen wasn't left")
  expect printed.utf8() == only_third_invoice
}

test "a suggestion is printed in the same words" {
  run_as_written()
  Fs.files["ledger.csv"] = copy "{ledger_text}\ninvoice,INV-3,2026-03-04,78.00,,".bytes

  // The arrows show INV-1 and the credit note, but INV-3 alone is likelier.
  Stdin.after(1s, "\rs\r\r")
  expect main() == 0 and Stdout.out.cut_bytes("\x1b[?1049l").1?.utf8() == only_third_invoice
}

test "quitting from the preview prints nothing" {
  run_as_written()
  Stdin.after(1s, "\r\rq")
  expect main() == 0 and not Stdout.out.contains("on our account.\n")
}

test "--memory decides whether a large search is cut short" {
  run_as_written()
  var rng = random.new(1), text = "type,reference,date,amount\npayment,P,2026-03-10,8000000000.01\n"
  for number in 0..32 {
    text.add("invoice,I{number},2026-03-01,{1 + rng.below(1_000_000_000)}\n")
  }

  Fs.files["ledger.csv"] = text.into_bytes()

  (megabytes, summary) = each(("1", "The search was cut short"), ("16", "No combination of these"))
  Env.arguments.extend(["--memory", megabytes])
  Stdin.after(1s, "\r")
  Stdin.after(2s, "q")
  expect main() == 0 and Stdout.out.contains(summary)
}

// Runs the program on this file, picks the first payment and quits. Returns the exit code.
fn run_on(file: Str) -> u8 {
  run_as_written()
  Fs.files["ledger.csv"] = copy file.bytes
  Stdin.after(1s, "\r")
  Stdin.after(2s, "q")
  main()
}

// Returns the list for the file's first payment.
fn list_for(file: Str) -> Text {
  expect run_on(file) == 0 and Log.lines.is_empty()
  last_screen()
}

// What was on the screen when the program ended, with its runs of spaces made single.
fn last_screen() -> Text {
  var pane = tui.Pane.new(80, 24, 0)
  _ = pane.push(Stdout.out.cut_bytes("\x1b[?1049l").0)
  pane.frame(0).text().lines().map(line => line.words().list().join(" ")).join("\n")
}

// With 2% off A, the payment could be for either invoice.
fn discount_file(headings: Str, discount: Str) -> Text {
  """
    type,reference,date,amount,{headings}
    invoice,A,2026-03-01,500.00,{discount},2026-03-11
    invoice,B,2026-03-02,490.00,,
    payment,P,2026-03-10,490.00,,
    """
}

const either_invoice = """
  In some combinations (2)
  > some A 2026-03-01 500.00 10.00 off 490.00
  some B 2026-03-02 490.00
  """

test "a discount with a % sign is a percentage" {
  list = list_for(discount_file("Discount,Discount by", each("2%", "2.0%", "2 %")))
  expect list.contains("2 combinations fit.") and list.contains(either_invoice)
}

test "a discount without a % sign is an amount" {
  list = list_for(discount_file("Discount,Discount by", "2"))
  expect list.contains("Exactly one combination") and list.contains("""
    In every combination (1)
    > every B 2026-03-02 490.00 490.00
    In no combination (1)
    none A 2026-03-01 500.00 2.00 off
    """)
}

test "a percentage is rounded on each invoice, and never on their total" {
  invoices = """
    type,reference,date,amount,discount,discount_by
    invoice,A,2026-03-01,100.25,2%,2026-03-11
    invoice,B,2026-03-02,100.25,2%,2026-03-11
    """
  paid = each("196.48", "196.49")
  list = list_for("{invoices}\npayment,P,2026-03-11,{paid},,")
  if paid == "196.49" {
    expect list.contains("No combination of these") and list.contains("In no combination (2)")
  } else {
    expect list.contains("Exactly one combination") and list.contains("""
      In every combination (2)
      > every A 2026-03-01 100.25 2.01 off 98.24
      every B 2026-03-02 100.25 2.01 off 98.24
      """)
  }
}

// Returns the message that the file is refused with, which has to be all that's printed.
fn refusal_of(file: Str) -> Text {
  expect run_on(file) == 1 and Stdout.out.is_empty() and Log.lines.size == 1
  Log.lines[0]
}

test "discounts under other headings are refused, and the first of those is named" {
  (first, second) = each(("Discount %", "Discount date"), ("Early DISCOUNT", "Pay by"))
  expect refusal_of(discount_file("{first},{second}", "2%"))
    == "covered: the column \"{first}\" would be ignored. Discounts are read from \"discount\" and "
      + "\"discount_by\", and a percentage needs its % sign"
}

test "beside a discount column, another heading may say discount" {
  lines = discount_file("Discount,Discount by", "2%").lines()
  list = list_for("{lines[0]},Discount taken\n" + lines[1..].map(line => "{line},no").join("\n"))
  expect list.contains("2 combinations fit.") and list.contains(either_invoice)
}

// The invoices add up to the payment, if their currencies are ignored.
fn currency_file(first: Str, second: Str, paid: Str, headings: Str = "Currency") -> Text {
  """
    type,reference,date,amount,{headings}
    invoice,A,2026-03-01,100.00,{first}
    invoice,B,2026-03-02,50.00,{second}
    payment,P,2026-03-10,150.00,{paid}
    """
}

test "a second currency is refused, with its line and both values" {
  (file, message) = each(
    (currency_file("EUR", "GBP", "GBP"), `line 3: the currency is "GBP", but it's "EUR"`),
    (currency_file("GBP", "GBP", ""), `line 4: the currency is blank, but it's "GBP"`),
    (currency_file(" ", " gbp", "GBP"), `line 3: the currency is "gbp", but it's blank`),
  )
  expect refusal_of(file)
    == "covered: {message} on the first document or payment. A file can have only one currency"
}

test "a file in one currency is explained" {
  list = list_for(
    each(
      currency_file("GBP", "gbp", " GBP "),
      currency_file("", "", ""),
      currency_file("GBP", "GBP", "GBP", headings: "Currency\n,,,,"),
    )
  )
  expect list.contains("Exactly one combination") and list.contains("""
    In every combination (2)
    > every A 2026-03-01 100.00 100.00
    every B 2026-03-02 50.00 50.00
    """)
}

test "two currency columns are refused" {
  file = currency_file("GBP,GBP", "GBP,GBP", "GBP,GBP", headings: "Currency,currency")
  expect refusal_of(file) == `covered: the first line names two columns "currency"`
}

test "a percentage with a letter in it is refused" {
  expect refusal_of(discount_file("Discount,Discount by", each("1e1%", "2E0%", "20e-1%")))
    == "covered: line 2: the discount has to be written like 2% or 12.50, and be below the amount"
}

const plain_headings = "type,reference,date,amount\n"

const invoices_text = """
  type,reference,date,amount,discount,discount_by
  invoice,A,2026-03-01,100,,
  invoice,B,2026-03-02,200,2%,2026-03-20
  """

const three_files = "invoices.csv credits.csv payments.csv"

fn save(name: Str, text: Str) { Fs.files[name] = copy text.bytes }

fn save_three_files() {
  save("invoices.csv", invoices_text)
  save("credits.csv", "{plain_headings}credit note,N,2026-03-03,50")
  save("payments.csv", "{plain_headings}payment,P,2026-03-20,246")
}

// Types the keys, and then quits if they haven't ended the program. Returns the exit code.
fn run_with(arguments: Str, keys: Str) -> u8 {
  run_as_written()
  Env.arguments = arguments.split(' ').filter(word => not word.is_empty()).map(word => "{word}")
  Stdin.after(1s, keys)
  Stdin.after(2s, "q")
  main()
}

fn screen_after(arguments: Str, keys: Str) -> Text {
  expect run_with(arguments, keys) == 0 and Log.lines.is_empty()
  last_screen()
}

// Returns the explanation for the first payment's first combination.
fn printed_for(arguments: Str) -> Text {
  expect run_with(arguments, "\r\r\r") == 0 and Log.lines.is_empty()
  Stdout.out.cut_bytes("\x1b[?1049l").1?.utf8() else panic("the screen wasn't left")
}

// Returns the message that the files are refused with, which has to be all that's printed.
fn refusal_for(arguments: Str) -> Text {
  expect run_with(arguments, "\r\r\r") == 1 and Stdout.out.is_empty() and Log.lines.size == 1
  Log.lines[0]
}

const from_three_files = """
  Our payment P of 246.00 on 2026-03-20 covered:

  Document       Date        Amount  Discount    Paid
  Invoice A      2026-03-01  100.00            100.00
  Invoice B      2026-03-02  200.00     -4.00  196.00
  Credit note N  2026-03-03  -50.00            -50.00
  Total                                        246.00

  Early payment discounts were taken within their terms:
    B: 4.00 off if paid by 2026-03-20

  Please apply the payment to these documents on our account.

  """

test "the documents of all the files are counted and searched together" {
  save_three_files()
  (keys, line) = each(
    ("", "Open: 2 invoices (1 with discount terms) and 1 credit note."),
    ("\r", "Exactly one combination fits."),
  )
  expect screen_after(three_files, keys).lines().has(line)
}

test "the same is printed with the files in reverse, or beside one that has only its headings" {
  save_three_files()
  save("headings.csv", plain_headings)
  arguments =
    each(three_files, "payments.csv credits.csv invoices.csv", "{three_files} headings.csv")
  expect printed_for(arguments) == from_three_files
}

test "options may come between the files" {
  save_three_files()
  expect printed_for("invoices.csv --supplier Acme credits.csv --memory 16 payments.csv")
    == "To: Acme\n\n{from_three_files}"
}

test "each file has its own columns, separator and signs" {
  save_three_files()
  save("credits.csv", "amount;date;reference;type\n-50;2026-03-03;N;credit note")
  save("more.csv", "{plain_headings}credit note,K,2026-03-04,7")
  if each(true, false) {
    expect printed_for("{three_files} more.csv") == from_three_files
  } else {
    list = screen_after("{three_files} more.csv", "\r")
    expect list.contains("In no combination (1)\nnone K 2026-03-04 -7.00\n")
  }
}

// Saves two files whose days overlap. For either order of their names, returns that, the order of
// the payments and of the invoices, and the keys that pick payment P.
fn save_tied_files() -> (Str, Str, List<Str>, Str) {
  save("a.csv", "{plain_headings}invoice,X,2026-03-02,100\npayment,P,2026-03-20,100")
  save(
    "b.csv",
    "{plain_headings}invoice,Y,2026-03-02,100\ninvoice,W,2026-03-01,100\npayment,Q,2026-03-20,200",
  )
  if each(true, false) { return ("a.csv b.csv", "P Q", ["W", "X", "Y"], "\r") }
  ("b.csv a.csv", "Q P", ["W", "Y", "X"], "\x1b[B\r")
}

test "payments of one day go in the order of their files" {
  (arguments, payments, _, _) = save_tied_files()
  rows = screen_after(arguments, "").lines().filter(line => line.contains("2026-03-20"))
  expect rows.map(row => row.last_bytes(1)).join(" ") == payments
}

test "so do the documents, and the arrows follow them" {
  (arguments, _, invoices, pick) = save_tied_files()
  page = each(0..3)
  list = screen_after(arguments, pick + "\x1b[C".repeat(page))
  rows = list.lines().filter_map(line => line.trim_prefix("> ").strip_prefix("some "))
  expect list.contains("3 combinations fit.") and rows.map(row => row.first_bytes(1)) == invoices
  expect rows.filter(row => row.ends_with("100.00 100.00")) == [rows[page]]
}

test "the suggestions follow them too" {
  (arguments, _, invoices, pick) = save_tied_files()
  at = each(0..3)
  screen = screen_after(arguments, "{pick}s" + "\x1b[B".repeat(at))
  expect screen.contains("Suggestion {at + 1} of 3\n")
  expect screen.contains("100.00 Invoice {invoices[at]}\n")
}

test "between them, the files need a payment and a document" {
  save_three_files()
  save("headings.csv", plain_headings)
  (arguments, message) = each(
    ("invoices.csv credits.csv", "there are no payments"),
    ("payments.csv headings.csv", "there are no invoices or credit notes"),
  )
  expect refusal_for(arguments) == "covered: {message}"
}

test "the first bad file is named, with its own line" {
  save_three_files()
  save("invoices.csv", invoices_text.replace(",200,", ",2x0,"))
  save("payments.csv", "{plain_headings}payment,P,2026-02-30,246")
  bad_amount = "invoices.csv: line 3: the amount has to be written like 1234.50 or 1,234.50"
  bad_date = "payments.csv: line 2: the date has to be a real one, written like 2026-03-31"
  (arguments, message) = each(
    ("credits.csv invoices.csv payments.csv", bad_amount),
    ("payments.csv invoices.csv credits.csv", bad_date),
    ("invoices.csv missing.csv", bad_amount),
    ("missing.csv invoices.csv", "missing.csv: no such file or folder"),
  )
  expect refusal_for(arguments) == "covered: {message}"
}

test "a file that can't be used is named as it was typed, though the rest would give an answer" {
  save_three_files()
  name = each("more.csv", `März\"3".csv`)
  (contents, reason): (List<u8>?, Str) = each(
    (none, "no such file or folder"),
    ([], `the first line has to name a column "type"`),
    ([0xff], "it isn't UTF-8 text"),
    (copy "{plain_headings}\"".bytes, "a quote isn't closed, on line 2"),
  )
  if contents is some(bytes) { Fs.files[name] = bytes }
  expect refusal_for(each("{three_files} {name}", "{name} {three_files}"))
    == "covered: {name}: {reason}"
}

test "a file of documents that's named twice is refused" {
  save_three_files()
  expect refusal_for("{three_files} credits.csv")
    == "covered: credits.csv: line 2: that document is already listed, and mustn't be counted twice"
}

test "a file in another currency is refused, with its line and both values" {
  save("a.csv", "type,reference,date,amount,currency\ninvoice,A,2026-03-01,5,GBP")
  save("b.csv", "type,reference,date,amount,currency\npayment,P,2026-03-20,5,EUR")
  expect refusal_for("a.csv b.csv")
    == `covered: b.csv: line 2: the currency is "EUR", but it's "GBP" in an earlier file. `
      + "The files can have only one currency between them"
}

test "a single file that's missing is still named in quotes" {
  expect refusal_for("missing.csv") == `covered: "missing.csv": no such file or folder`
}

test "naming no file is a usage error" {
  expect run_with(each("", "--supplier Acme"), "") == 2 and Stdout.out.is_empty()
}

const good_text = "{plain_headings}invoice,A,2026-03-01,100\npayment,P,2026-03-20,100\n"

// Saves good.csv, and a file with a second invoice that the payment could be for.
fn save_second_invoice(line_end: Str) {
  save("good.csv", good_text)
  save("b.csv", "type,reference,date,amount,note{line_end}invoice,B,2026-03-02,100,{line_end}")
}

test "a file whose lines end in another way is refused, and not taken for its headings" {
  save_second_invoice(each("\u{b}", "\u{c}", "\u{1e}", "\u{85}", "\u{2028}", "\u{2029}"))
  (arguments, name) = each(("good.csv b.csv", "b.csv: "), ("b.csv", ""))
  expect refusal_for(arguments)
    == "covered: {name}line 1: there's an unusual line end in the headings, but lines have to end "
      + "in LF or CRLF"
}

test "with LF or CRLF, that file's invoice is searched" {
  save_second_invoice(each("\n", "\r\n"))
  list = screen_after("good.csv b.csv", "\r")
  expect list.contains("2 combinations fit.") and list.contains("In some combinations (2)")
}

test "a quoted heading may have two lines, and an ignored cell may have any line end" {
  list = list_for("""
    type,reference,date,amount,"Customer
    name"
    invoice,A,2026-03-01,100,x\u{2028}y
    payment,P,2026-03-20,100,
    """)
  expect list.contains("Exactly one combination")
}

test "addresses of two lines make no difference, however many rows have one" {
  address = "\"Unit 4, Mill Road\nLeeds, LS1 4AB\""
  var file = """
    type;reference;date;amount;address
    invoice;A;2026-03-01;100.00;{address}
    payment;P;2026-03-20;100.00;{address}
    """
  for number in 0..each(0, 1, 3, 8, 38) {
    file.add("\ninvoice;I{number};2026-03-01;500.00;{address}")
  }

  list = list_for(file.replace(";", each(";", "\t", "|")))
  expect list.contains("Exactly one combination")
  expect list.contains("In every combination (1)") and list.contains("> every A ")
}

// Returns the list for good.csv's payment, with this file named after it.
fn list_beside_good(file: Str) -> Text {
  save("good.csv", good_text)
  save("z.csv", file)
  screen_after("good.csv z.csv", "\r")
}

test "nor do semicolons in a note of several lines" {
  list = list_beside_good("""
    type,reference,date,amount,note
    credit note,N,2026-03-03,50,"Returned:
    bolts; 5
    nuts; 7
    washers; 9"
    """)
  expect list.contains("Exactly one combination")
  expect list.contains("In no combination (1)\nnone N ")
}

test "a heading may have more commas than the file has separators" {
  list = list_beside_good("""
    type;reference;date;amount;Street, town, county, postcode, country, phone
    invoice;Z;2026-03-01;5;Mill Road, Leeds
    """)
  expect list.contains("Exactly one combination")
  expect list.contains("In no combination (1)\nnone Z ")
}

test "so it may in a file that has only its headings" {
  file = each(
    "amount;date;reference;type;a,b,c,d,e,f",
    `type;reference;date;amount;"name, town, country, a, b, c"`,
  )
  expect list_beside_good(file).contains("Exactly one combination")
}

test "the column that's missing from such a file is the one that's named" {
  save("good.csv", good_text)
  save("z.csv", "type;reference;date;a,b,c,d,e,f")
  expect refusal_for("good.csv z.csv")
    == `covered: z.csv: the first line has to name a column "amount"`
}

test "a stray line under good headings is reported with its line" {
  file = """
    type|reference|date|amount
    {each("March", " ")}
    invoice|A|2026-03-01|1,250.00
    payment|P|2026-03-20|1,250.00
    """
  expect refusal_of(file)
    == "covered: a row has a different number of cells than the header, on line 2"
}

test "so is a cell too many, under a heading that has a comma" {
  file = """
    type;reference;date;amount;Name, first
    invoice;A;2026-03-01;1,250.00;Ann
    payment;P;2026-03-20;1,250.00;Ann
    """
  if each(true, false) {
    expect list_for(file).contains("Exactly one combination")
  } else {
    expect refusal_of("{file};x")
      == "covered: a row has a different number of cells than the header, on line 3"
  }
}

// test/run.stet searches this ledger with no options.
test "a low --memory is kept, even on a ledger of a promised size" {
  var text = "type,reference,date,amount,discount,discount_by\npayment,P,2026-03-25,500000.00,,"
  percent = each(4, 5, 10)
  for number in 0..60 {
    amount = Money.units(1_500_000 + number * number * number * 7919 % 500_000)
    text.add("\ninvoice,I{number},2026-03-01,{amount},{percent}%,2026-03-31")
  }

  save("ledger.csv", text)
  list = screen_after("ledger.csv --memory 1", "\r")
  expect list.contains("The search was cut short") and list.contains("Not known (60)")
}

test "a payment that's in two files is listed twice, and each keeps its own marks" {
  save("good.csv", good_text)
  save("p.csv", "{plain_headings}payment,P,2026-03-20,100")
  (keys, lines) = each(
    ("", "> 2026-03-20 100.00 P\n2026-03-20 100.00 P\n"),
    ("\rx", "In no combination (1)\n> excluded A "),
    ("\rx\x1b[27u\x1b[B\r", "Exactly one combination fits."),
    ("\rx\x1b[27u\x1b[B\r", "In every combination (1)\n> every A "),
  )
  expect screen_after("good.csv p.csv", keys).contains(lines)
}

// Its third line is blank, apart from the note.
fn noted_file(note: Str) -> Text {
  """
    type,reference,date,amount,note
    invoice,A,2026-03-01,100,
    ,,,,{note}
    payment,P,2026-03-20,100,
    """
}

test "a row that has text in an ignored cell alone is refused" {
  expect refusal_of(noted_file("checked"))
    == "covered: line 3: the type has to be invoice, credit note or payment"
}

test "a row whose cells are all blank is skipped" {
  expect list_for(noted_file("")).contains("Exactly one combination fits.")
}

test "an unusual line end is reported on line 1, and before a missing column" {
  expect refusal_of("\n\ntype,reference,date,no\u{2028}te")
    == "covered: line 1: there's an unusual line end in the headings, but lines have to end in LF "
      + "or CRLF"
}

// Saves an invoice in EUR, and a payment that has USD under this heading.
fn save_two_currencies(heading: Str) {
  save("a.csv", "type,reference,date,amount,currency\ninvoice,A,2026-03-01,100,EUR")
  save("b.csv", "type,reference,date,amount,{heading}\npayment,P,2026-03-20,100,USD")
}

test "a column headed Currency code isn't read as a currency" {
  save_two_currencies("Currency code")
  expect screen_after("a.csv b.csv", "\r").contains("Exactly one combination fits.")
}

test "a column headed Currency is held to an earlier file's currency" {
  save_two_currencies("Currency")
  expect refusal_for("a.csv b.csv")
    == `covered: b.csv: line 2: the currency is "USD", but it's "EUR" in an earlier file. `
      + "The files can have only one currency between them"
}

test "an exception tells a later credit note from the invoice that has its reference" {
  save(
    "ledger.csv",
    """
      type,reference,date,amount
      invoice,7,2026-03-01,100
      CREDIT_NOTE,7,2026-03-25,30
      payment,P,2026-03-20,70
      """,
  )
  screen = screen_after("ledger.csv", "\rs")
  expect screen.contains("1 of 1\n> 1 exception 2 documents invoices of 2026-03-01 to 2026-03-01\n")
  expect screen.contains("Exception: has credit note 7, dated later than the payment\n")
}

// Only A and E fit. A is scattered, and E is scattered, a missed discount and later.
const four_exceptions = """
  type,reference,date,amount,discount,discount_by
  invoice,A,2026-03-01,100,,
  invoice,B,2026-03-02,1000,,
  invoice,C,2026-03-03,1000,,
  invoice,D,2026-03-04,1000,,
  invoice,E,2026-03-25,200,2%,2026-03-31
  payment,P,2026-03-20,300,,
  """

test "one invoice can be three exceptions, and leave nothing to suggest" {
  save("ledger.csv", four_exceptions)
  screen = screen_after("ledger.csv", "\rs")
  expect screen.contains("Exactly one combination fits.")
  expect screen.contains("There's nothing to suggest")
}

test "pinning that takes away an invoice's exceptions brings a suggestion" {
  save("ledger.csv", four_exceptions)
  (pin, count) = each(("p", 3), ("f", 2))
  screen = screen_after("ledger.csv", "\r\x1b[B{pin}s")
  expect screen.contains("1 of 1\n> {count} exceptions 2 documents")
  expect screen.contains("2026-03-01 100.00 Invoice A\n2026-03-25 200.00 Invoice E\n")
}

test "a line break in the supplier's name doesn't start a new line" {
  save("good.csv", good_text)
  expect printed_for("good.csv --supplier Acme\nLtd")
    .starts_with("To: Acme\u{fffd}Ltd\n\nOur payment P of 100.00 on 2026-03-20 covered:\n")
}

test "--memory 0 is a usage error" {
  save("good.csv", good_text)
  expect run_with("good.csv --memory 0", "") == 2 and Stdout.out.is_empty()
  expect Log.lines == ["covered: --memory must be 1 to 1073741824 (see --help)"]
}
