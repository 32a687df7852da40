// These tests run the real main on a fake terminal. Time is simulated, so waiting takes no time.
import random
import sockets { FakeSignals }
import system { FakeDisk, FakeEnv, FakeLog, FakeStdin, FakeStdout }
import unix { FakeTerminal }
import extra/tui
import ./ledger { Money }
import ./screens { down, enter, escape, right, squeezed }

const ledger_text = """
  type,reference,date,amount,discount,discount_by
  invoice,INV-1,2026-03-01,100.00,2%,2026-03-11
  invoice,INV-2,2026-03-02,55.00,,
  credit note,CN-1,2026-03-03,20.00,,
  payment,BACS 7,2026-03-10,78.00,,
  """

fn disk_with_ledger() -> FakeDisk {
  var disk = FakeDisk.new()
  disk.files["ledger.csv"] = copy ledger_text.bytes
  disk
}

with Env = FakeEnv { vars: Map(), arguments: ["ledger.csv"] },
  Fs, Disk = disk_with_ledger(),
  Log = FakeLog.new(),
  Signals = FakeSignals.new(),
  Stdin = FakeStdin { input: [], stays_open: true },
  Stdout, Console = FakeStdout.new(),
  Terminal = FakeTerminal.new()

const ctrl_c = "\x03"

// A plain Esc would be read as Alt if another key came with it.
const unambiguous_escape = "\x1b[27u"

// The program sends this to leave its own screen, and go back to the shell's.
const leave_screen = "\x1b[?1049l"

fn save(name: Str, text: Str) { Fs.files[name] = copy text.bytes }

// Types the keys, and then quits if they haven't ended the program. Returns the exit code.
fn run_with(arguments: Str, keys: Str) -> u8 {
  run_as_written()  // If the q were lost, the program would rightly keep running.
  Env.arguments = arguments.split(' ').filter(word => not word.is_empty()).map(word => "{word}")
  Stdin.after(1s, keys)
  Stdin.after(2s, "q")
  main()
}

// Returns what's on the screen after these keys.
fn screen_after(arguments: Str, keys: Str) -> Text {
  expect run_with(arguments, keys) == 0 and Log.lines.is_empty()
  var pane = tui.Pane.new(80, 24, 0)
  _ = pane.push(Stdout.out.cut_bytes(leave_screen).0)
  squeezed(pane.frame(0).text())
}

// What the program printed once it had left its screen.
fn printed() -> Text {
  Stdout.out.cut_bytes(leave_screen).1?.utf8() else panic("the screen wasn't left")
}

// Returns the explanation for the first payment's first combination.
fn printed_for(arguments: Str) -> Text {
  expect run_with(arguments, enter.repeat(3)) == 0 and Log.lines.is_empty()
  printed()
}

// Returns the message that the files are refused with, which has to be all that's printed.
fn refusal_for(arguments: Str) -> Text {
  expect run_with(arguments, enter.repeat(3)) == 1 and Stdout.out.is_empty() and Log.lines.size == 1
  Log.lines[0]
}

// Files that several groups of tests use.

const plain_headings = "type,reference,date,amount\n"

const good_text = "{plain_headings}invoice,A,2026-03-01,100\npayment,P,2026-03-20,100\n"

const invoices_text = """
  type,reference,date,amount,discount,discount_by
  invoice,A,2026-03-01,100,,
  invoice,B,2026-03-02,200,2%,2026-03-20
  """

const three_files = "invoices.csv credits.csv payments.csv"

fn save_three_files() {
  save("invoices.csv", invoices_text)
  save("credits.csv", "{plain_headings}credit note,N,2026-03-03,50")
  save("payments.csv", "{plain_headings}payment,P,2026-03-20,246")
}

const from_three_files = """
  Our payment P of 246.00 on 2026-03-20 covered:

  Document       Date        Amount  Discount    Paid
  Invoice A      2026-03-01  100.00            100.00
  Invoice B      2026-03-02  200.00     -4.00  196.00
  Credit note N  2026-03-03  -50.00            -50.00
  Total                                        246.00

  Early payment discounts were taken within their terms:
    B: 4.00 off if paid by 2026-03-20

  Please apply the payment to these documents on our account.

  """

// The terminal.

test "q quits, and the terminal is put back" {
  expect run_with("ledger.csv", enter) == 0 and Terminal.mode is :normal
  expect Stdout.out.contains("Exactly one combination")
}

test "Ctrl-C isn't a success" {
  run_as_written()
  Stdin.after(1s, ctrl_c)
  expect main() == 130
}

test "the terminal is put back after SIGTERM" {
  run_as_written()  // If the signal were lost, the program would rightly keep running.
  Signals.after(1s, :term)
  _ = main()
  expect Terminal.mode is :normal and Signals.exit_signal == :term
}

test "the program says so if there's no terminal" {
  Terminal.attached = false
  expect main() == 1 and Log.lines.any(line => line.contains("can't use the terminal"))
}

// The command line.

test "naming no file is a usage error" {
  expect run_with(each("", "--supplier Acme"), "") == 2 and Stdout.out.is_empty()
}

test "options may come between the files" {
  save_three_files()
  expect printed_for("invoices.csv --supplier Acme credits.csv --memory 16 payments.csv")
    == "To: Acme\n\n{from_three_files}"
}

test "--memory 0 is a usage error" {
  save("good.csv", good_text)
  expect run_with("good.csv --memory 0", "") == 2 and Stdout.out.is_empty()
  expect Log.lines == ["covered: --memory must be 1 to 1073741824 (see --help)"]
}

test "--memory decides whether a large search is cut short" {
  var rng = random.new(1), text = "type,reference,date,amount\npayment,P,2026-03-10,8000000000.01\n"
  for number in 0..32 {
    text.add("invoice,I{number},2026-03-01,{1 + rng.below(1_000_000_000)}\n")
  }

  save("ledger.csv", text)

  (megabytes, summary) = each(("1", "The search was cut short"), ("16", "No combination of these"))
  expect screen_after("ledger.csv --memory {megabytes}", enter).contains(summary)
}

// test/run.stet searches this ledger with no options.
test "a low --memory is kept, even on a ledger of a promised size" {
  var text = "type,reference,date,amount,discount,discount_by\npayment,P,2026-03-25,500000.00,,"
  percent = each(4, 5, 10)
  for number in 0..60 {
    amount = Money.units(1_500_000 + number * number * number * 7919 % 500_000)
    text.add("\ninvoice,I{number},2026-03-01,{amount},{percent}%,2026-03-31")
  }

  save("ledger.csv", text)
  list = screen_after("ledger.csv --memory 1", enter)
  expect list.contains("The search was cut short") and list.contains("Not known (60)")
}

// Printing.

test "the explanation is printed after the screen is left" {
  run_as_written()
  Env.arguments.extend(["--supplier", "Acme"])
  Stdin.after(1s, enter.repeat(3))
  expect main() == 0 and Terminal.mode is :normal
  expect printed().contains("To: Acme\n\nOur payment BACS 7 of 78.00 on 2026-03-10 covered:\n")
}

const only_third_invoice = """
  Our payment BACS 7 of 78.00 on 2026-03-10 covered:

  Document       Date        Amount  Discount   Paid
  Invoice INV-3  2026-03-04   78.00            78.00
  Total                                        78.00

  Please apply the payment to these documents on our account.

  """

test "all that's printed is the combination that was confirmed" {
  run_as_written()
  save("ledger.csv", "{ledger_text}\ninvoice,INV-3,2026-03-04,78.00,,")

  // Look at the first explanation, go back, and confirm the second. Keys that are typed ahead of
  // the program's end don't change that.
  Stdin.after(1s, enter + enter)
  Stdin.after(2s, escape)
  confirm_next = right + enter + enter
  Stdin.after(3s, confirm_next + each("", "{unambiguous_escape}{confirm_next}"))
  expect main() == 0 and printed() == only_third_invoice
}

test "a suggestion is printed in the same words as an offered combination" {
  run_as_written()
  save("ledger.csv", "{ledger_text}\ninvoice,INV-3,2026-03-04,78.00,,")

  // The arrows show INV-1 and the credit note, but INV-3 alone is likelier.
  Stdin.after(1s, "{enter}s{enter}{enter}")
  expect main() == 0 and printed() == only_third_invoice
}

test "quitting from the preview prints nothing" {
  run_as_written()
  Stdin.after(1s, "{enter}{enter}q")
  expect main() == 0 and not Stdout.out.contains("on our account.\n")
}

test "a line break in the supplier's name doesn't start a new line" {
  save("good.csv", good_text)
  expect printed_for("good.csv --supplier Acme\nLtd")
    .starts_with("To: Acme\u{fffd}Ltd\n\nOur payment P of 100.00 on 2026-03-20 covered:\n")
}

const examples = embed "../examples/"

test "the example in README.md prints what it shows, from one file or from three" {
  for (name, bytes) in examples { Fs.files[name] = copy bytes }
  expect run_with(each("march.csv", three_files), "{enter}l{enter}{enter}") == 0
  expect printed() == """
    Our payment BACS 7 of 420.00 on 2026-03-10 covered:

    Document          Date         Amount  Discount     Paid
    Invoice INV-1     2026-03-01   500.00    -10.00   490.00
    Invoice INV-2     2026-03-02    30.00              30.00
    Credit note CN-1  2026-03-03  -100.00            -100.00
    Total                                             420.00

    Early payment discounts were taken within their terms:
      INV-1: 10.00 off if paid by 2026-03-11

    Please apply the payment to these documents on our account.

    """
}

// Files and rows that can't be used.

test "the program says so if its file is missing" {
  Fs.files.clear()
  expect refusal_for("ledger.csv").contains("no such file")
}

test "a missing file is named in quotes if it's the only one" {
  expect refusal_for("missing.csv") == `covered: "missing.csv": no such file or folder`
}

test "a file that can't be used is named as it was typed, though the rest would give an answer" {
  save_three_files()
  name = each("more.csv", `März\"3".csv`)
  (contents, reason): (List<u8>?, Str) = each(
    (none, "no such file or folder"),
    ([], `the first line has to name a column "type"`),
    ([0xff], "it isn't UTF-8 text"),
    (copy "{plain_headings}\"".bytes, "a quote isn't closed, on line 2"),
  )
  if contents is some(bytes) { Fs.files[name] = bytes }
  expect refusal_for(each("{three_files} {name}", "{name} {three_files}"))
    == "covered: {name}: {reason}"
}

test "a bad row is reported with its line" {
  save("ledger.csv", ledger_text.replace("55.00", "lots"))
  expect refusal_for("ledger.csv").starts_with("covered: line 3: the amount")
}

test "the first bad file is named, with its own line" {
  save_three_files()
  save("invoices.csv", invoices_text.replace(",200,", ",2x0,"))
  save("payments.csv", "{plain_headings}payment,P,2026-02-30,246")
  bad_amount = "invoices.csv: line 3: the amount has to be written like 1234.50 or 1,234.50"
  bad_date = "payments.csv: line 2: the date has to be a real one, written like 2026-03-31"
  (arguments, message) = each(
    ("credits.csv invoices.csv payments.csv", bad_amount),
    ("payments.csv invoices.csv credits.csv", bad_date),
    ("invoices.csv missing.csv", bad_amount),
    ("missing.csv invoices.csv", "missing.csv: no such file or folder"),
  )
  expect refusal_for(arguments) == "covered: {message}"
}

// Its third line is blank, apart from the note.
fn noted_file(note: Str) -> Text {
  """
    type,reference,date,amount,note
    invoice,A,2026-03-01,100,
    ,,,,{note}
    payment,P,2026-03-20,100,
    """
}

test "a row that has text in an ignored cell alone is refused" {
  save("ledger.csv", noted_file("checked"))
  expect refusal_for("ledger.csv")
    == "covered: line 3: the type has to be invoice, credit note or payment"
}

test "a row whose cells are all blank is skipped" {
  save("ledger.csv", noted_file(""))
  expect screen_after("ledger.csv", enter).contains("Exactly one combination fits.")
}

// Separators.

test "addresses of two lines don't change the separator, however many rows have one" {
  address = "\"Unit 4, Mill Road\nLeeds, LS1 4AB\""
  var file = """
    type;reference;date;amount;address
    invoice;A;2026-03-01;100.00;{address}
    payment;P;2026-03-20;100.00;{address}
    """
  for number in 0..each(0, 1, 3, 8, 38) {
    file.add("\ninvoice;I{number};2026-03-01;500.00;{address}")
  }

  save("ledger.csv", file.replace(";", each(";", "\t", "|")))
  list = screen_after("ledger.csv", enter)
  expect list.contains("Exactly one combination")
  expect list.contains("In every combination (1)") and list.contains("> every A ")
}

test "semicolons in a note of several lines don't change the separator" {
  save("good.csv", good_text)
  file = """
    type,reference,date,amount,note
    credit note,N,2026-03-03,50,"Returned:
    bolts; 5
    nuts; 7
    washers; 9"
    """
  save("z.csv", file)
  list = screen_after("good.csv z.csv", enter)
  expect list.contains("Exactly one combination")
  expect list.contains("In no combination (1)\nnone N ")
}

test "a heading may have more commas than the file has separators" {
  save("good.csv", good_text)
  file = """
    type;reference;date;amount;Street, town, county, postcode, country, phone
    invoice;Z;2026-03-01;5;Mill Road, Leeds
    """
  save("z.csv", file)
  list = screen_after("good.csv z.csv", enter)
  expect list.contains("Exactly one combination")
  expect list.contains("In no combination (1)\nnone Z ")
}

test "a heading may be full of commas in a file that has only its headings" {
  file = each(
    "amount;date;reference;type;a,b,c,d,e,f",
    `type;reference;date;amount;"name, town, country, a, b, c"`,
  )
  save("good.csv", good_text)
  save("z.csv", file)
  expect screen_after("good.csv z.csv", enter).contains("Exactly one combination")
}

test "the right column is named as missing, beside a heading that's full of commas" {
  save("good.csv", good_text)
  save("z.csv", "type;reference;date;a,b,c,d,e,f")
  expect refusal_for("good.csv z.csv")
    == `covered: z.csv: the first line has to name a column "amount"`
}

test "a stray line under good headings is reported with its line" {
  file = """
    type|reference|date|amount
    {each("March", " ")}
    invoice|A|2026-03-01|1,250.00
    payment|P|2026-03-20|1,250.00
    """
  save("ledger.csv", file)
  expect refusal_for("ledger.csv")
    == "covered: a row has a different number of cells than the header, on line 2"
}

const comma_in_heading = """
  type;reference;date;amount;Name, first
  invoice;A;2026-03-01;1,250.00;Ann
  payment;P;2026-03-20;1,250.00;Ann
  """

test "a file with semicolons loads, though a heading and each row have a comma" {
  save("ledger.csv", comma_in_heading)
  expect screen_after("ledger.csv", enter).contains("Exactly one combination")
}

test "a cell too many is reported with its line, under a heading that has a comma" {
  save("ledger.csv", "{comma_in_heading};x")
  expect refusal_for("ledger.csv")
    == "covered: a row has a different number of cells than the header, on line 3"
}

// Line ends.

// Saves good.csv, and a file with a second invoice that the payment could be for.
fn save_second_invoice(line_end: Str) {
  save("good.csv", good_text)
  save("b.csv", "type,reference,date,amount,note{line_end}invoice,B,2026-03-02,100,{line_end}")
}

test "a file with unusual line ends is refused, and not taken for its headings" {
  save_second_invoice(each("\u{b}", "\u{c}", "\u{1e}", "\u{85}", "\u{2028}", "\u{2029}"))
  (arguments, name) = each(("good.csv b.csv", "b.csv: "), ("b.csv", ""))
  expect refusal_for(arguments)
    == "covered: {name}line 1: there's an unusual line end in the headings, but lines have to end "
      + "in LF or CRLF"
}

test "a second file's invoice is searched, whether its lines end in LF or CRLF" {
  save_second_invoice(each("\n", "\r\n"))
  list = screen_after("good.csv b.csv", enter)
  expect list.contains("2 combinations fit.") and list.contains("In some combinations (2)")
}

test "an unusual line end is reported on line 1, and before a missing column" {
  save("ledger.csv", "\n\ntype,reference,date,no\u{2028}te")
  expect refusal_for("ledger.csv")
    == "covered: line 1: there's an unusual line end in the headings, but lines have to end in LF "
      + "or CRLF"
}

test "a quoted heading may have two lines, and an ignored cell may have any line end" {
  file = """
    type,reference,date,amount,"Customer
    name"
    invoice,A,2026-03-01,100,x\u{2028}y
    payment,P,2026-03-20,100,
    """
  save("ledger.csv", file)
  list = screen_after("ledger.csv", enter)
  expect list.contains("Exactly one combination")
}

// Discounts.

// With 2% off A, the payment could be for either invoice.
fn discount_file(headings: Str, discount: Str) -> Text {
  """
    type,reference,date,amount,{headings}
    invoice,A,2026-03-01,500.00,{discount},2026-03-11
    invoice,B,2026-03-02,490.00,,
    payment,P,2026-03-10,490.00,,
    """
}

const either_invoice = """
  In some combinations (2)
  > some A 2026-03-01 500.00 10.00 off 490.00
  some B 2026-03-02 490.00
  """

test "a discount with a % sign is a percentage" {
  save("ledger.csv", discount_file("Discount,Discount by", each("2%", "2.0%", "2 %")))
  list = screen_after("ledger.csv", enter)
  expect list.contains("2 combinations fit.") and list.contains(either_invoice)
}

test "a discount without a % sign is an amount" {
  save("ledger.csv", discount_file("Discount,Discount by", "2"))
  list = screen_after("ledger.csv", enter)
  expect list.contains("Exactly one combination") and list.contains("""
    In every combination (1)
    > every B 2026-03-02 490.00 490.00
    In no combination (1)
    none A 2026-03-01 500.00 2.00 off
    """)
}

const two_discounted_invoices = """
  type,reference,date,amount,discount,discount_by
  invoice,A,2026-03-01,100.25,2%,2026-03-11
  invoice,B,2026-03-02,100.25,2%,2026-03-11
  """

test "a percentage is rounded on each invoice" {
  save("ledger.csv", "{two_discounted_invoices}\npayment,P,2026-03-11,196.48,,")
  list = screen_after("ledger.csv", enter)
  expect list.contains("Exactly one combination") and list.contains("""
    In every combination (2)
    > every A 2026-03-01 100.25 2.01 off 98.24
    every B 2026-03-02 100.25 2.01 off 98.24
    """)
}

test "a percentage is never rounded on the invoices' total" {
  save("ledger.csv", "{two_discounted_invoices}\npayment,P,2026-03-11,196.49,,")
  list = screen_after("ledger.csv", enter)
  expect list.contains("No combination of these") and list.contains("In no combination (2)")
}

test "a percentage with a letter in it is refused" {
  save("ledger.csv", discount_file("Discount,Discount by", each("1e1%", "2E0%", "20e-1%")))
  expect refusal_for("ledger.csv")
    == "covered: line 2: the discount has to be written like 2% or 12.50, and be below the amount"
}

test "discounts under other headings are refused, and the first of those is named" {
  (first, second) = each(("Discount %", "Discount date"), ("Early DISCOUNT", "Pay by"))
  save("ledger.csv", discount_file("{first},{second}", "2%"))
  expect refusal_for("ledger.csv")
    == "covered: the column \"{first}\" would be ignored. Discounts are read from \"discount\" and "
      + "\"discount_by\", and a percentage needs its % sign"
}

test "beside a discount column, another heading may say discount" {
  lines = discount_file("Discount,Discount by", "2%").lines()
  save("ledger.csv", "{lines[0]},Discount taken\n" + lines[1..].map(line => "{line},no").join("\n"))
  list = screen_after("ledger.csv", enter)
  expect list.contains("2 combinations fit.") and list.contains(either_invoice)
}

// Currencies.

// The invoices add up to the payment, if their currencies are ignored.
fn currency_file(first: Str, second: Str, paid: Str, headings: Str = "Currency") -> Text {
  """
    type,reference,date,amount,{headings}
    invoice,A,2026-03-01,100.00,{first}
    invoice,B,2026-03-02,50.00,{second}
    payment,P,2026-03-10,150.00,{paid}
    """
}

test "a file in one currency is explained" {
  file = each(
    currency_file("GBP", "gbp", " GBP "),
    currency_file("", "", ""),
    currency_file("GBP", "GBP", "GBP", headings: "Currency\n,,,,"),
  )
  save("ledger.csv", file)
  list = screen_after("ledger.csv", enter)
  expect list.contains("Exactly one combination") and list.contains("""
    In every combination (2)
    > every A 2026-03-01 100.00 100.00
    every B 2026-03-02 50.00 50.00
    """)
}

test "a second currency is refused, with its line and both values" {
  (file, message) = each(
    (currency_file("EUR", "GBP", "GBP"), `line 3: the currency is "GBP", but it's "EUR"`),
    (currency_file("GBP", "GBP", ""), `line 4: the currency is blank, but it's "GBP"`),
    (currency_file(" ", " gbp", "GBP"), `line 3: the currency is "gbp", but it's blank`),
  )
  save("ledger.csv", file)
  expect refusal_for("ledger.csv")
    == "covered: {message} on the first document or payment. A file can have only one currency"
}

test "two currency columns are refused" {
  file = currency_file("GBP,GBP", "GBP,GBP", "GBP,GBP", headings: "Currency,currency")
  save("ledger.csv", file)
  expect refusal_for("ledger.csv") == `covered: the first line names two columns "currency"`
}

test "a file in another currency is refused, with its line and both values" {
  save("a.csv", "type,reference,date,amount,currency\ninvoice,A,2026-03-01,5,GBP")
  save("b.csv", "type,reference,date,amount,currency\npayment,P,2026-03-20,5,EUR")
  expect refusal_for("a.csv b.csv")
    == `covered: b.csv: line 2: the currency is "EUR", but it's "GBP" in an earlier file. `
      + "The files can have only one currency between them"
}

// Saves an invoice in EUR, and a payment that has USD under this heading.
fn save_two_currencies(heading: Str) {
  save("a.csv", "type,reference,date,amount,currency\ninvoice,A,2026-03-01,100,EUR")
  save("b.csv", "type,reference,date,amount,{heading}\npayment,P,2026-03-20,100,USD")
}

test "a column headed Currency code isn't read as a currency" {
  save_two_currencies("Currency code")
  expect screen_after("a.csv b.csv", enter).contains("Exactly one combination fits.")
}

test "a column headed Currency is held to an earlier file's currency" {
  save_two_currencies("Currency")
  expect refusal_for("a.csv b.csv")
    == `covered: b.csv: line 2: the currency is "USD", but it's "EUR" in an earlier file. `
      + "The files can have only one currency between them"
}

// Several files.

test "the documents of all the files are counted together" {
  save_three_files()
  expect screen_after(three_files, "")
    .lines()
    .has("Open: 2 invoices (1 with discount terms) and 1 credit note.")
}

test "the documents of all the files are searched together" {
  save_three_files()
  expect screen_after(three_files, enter).lines().has("Exactly one combination fits.")
}

test "three files give the same explanation in reverse, or beside one of only headings" {
  save_three_files()
  save("headings.csv", plain_headings)
  arguments =
    each(three_files, "payments.csv credits.csv invoices.csv", "{three_files} headings.csv")
  expect printed_for(arguments) == from_three_files
}

// Saves the three files with N written another way, and more.csv with a positive credit note.
fn save_unlike_files() {
  save_three_files()
  save("credits.csv", "amount;date;reference;type\n-50;2026-03-03;N;credit note")
  save("more.csv", "{plain_headings}credit note,K,2026-03-04,7")
}

test "each file has its own columns, separator and signs" {
  save_unlike_files()
  expect printed_for("{three_files} more.csv") == from_three_files
}

test "a positive credit note is still a credit after a file that has negative ones" {
  save_unlike_files()
  list = screen_after("{three_files} more.csv", enter)
  expect list.contains("In no combination (1)\nnone K 2026-03-04 -7.00\n")
}

test "between them, the files need a payment and a document" {
  save_three_files()
  save("headings.csv", plain_headings)
  (arguments, message) = each(
    ("invoices.csv credits.csv", "there are no payments"),
    ("payments.csv headings.csv", "there are no invoices or credit notes"),
  )
  expect refusal_for(arguments) == "covered: {message}"
}

test "a file of documents that's named twice is refused" {
  save_three_files()
  expect refusal_for("{three_files} credits.csv")
    == "covered: credits.csv: line 2: that document is already listed, and mustn't be counted twice"
}

fn save_payment_twice() {
  save("good.csv", good_text)
  save("p.csv", "{plain_headings}payment,P,2026-03-20,100")
}

test "a payment that's in two files is listed twice" {
  save_payment_twice()
  expect screen_after("good.csv p.csv", "").contains("> 2026-03-20 100.00 P\n2026-03-20 100.00 P\n")
}

test "one listing of a repeated payment can be marked" {
  save_payment_twice()
  expect screen_after("good.csv p.csv", "{enter}x").contains("In no combination (1)\n> excluded A ")
}

test "marking one listing of a repeated payment leaves the other unmarked" {
  save_payment_twice()
  list = screen_after("good.csv p.csv", "{enter}x{unambiguous_escape}{down}{enter}")
  expect list.contains("Exactly one combination fits.")
  expect list.contains("In every combination (1)\n> every A ")
}

// Saves two files whose days overlap.
fn save_tied_files() {
  save("a.csv", "{plain_headings}invoice,X,2026-03-02,100\npayment,P,2026-03-20,100")
  save(
    "b.csv",
    "{plain_headings}invoice,Y,2026-03-02,100\ninvoice,W,2026-03-01,100\npayment,Q,2026-03-20,200",
  )
}

// An order in which to name those files, the order that their invoices then have, and the keys that
// pick payment P.
data Naming { arguments: Text, invoices: List<Text>, pick: Text }

const namings: List<Naming> = [
  Naming { arguments: "a.csv b.csv", invoices: ["W", "X", "Y"], pick: enter },
  Naming { arguments: "b.csv a.csv", invoices: ["W", "Y", "X"], pick: down + enter },
]

test "payments of one day go in the order of their files" {
  save_tied_files()
  (arguments, payments) = each(("a.csv b.csv", "P Q"), ("b.csv a.csv", "Q P"))
  rows = screen_after(arguments, "").lines().filter(line => line.contains("2026-03-20"))
  expect rows.map(row => row.last_bytes(1)).join(" ") == payments
}

test "documents of one day go in the order of their files, in the list and for the arrows" {
  save_tied_files()
  Naming { arguments, invoices, pick } = each(namings)
  page = each(0..3)
  list = screen_after(arguments, pick + right.repeat(page))
  rows = list.lines().filter_map(line => line.trim_prefix("> ").strip_prefix("some "))
  expect list.contains("3 combinations fit.")
    and rows.map(row => Text(row.first_bytes(1))) == invoices
  expect rows.filter(row => row.ends_with("100.00 100.00")) == [rows[page]]
}

test "suggestions that tie go in the order of their documents' files" {
  save_tied_files()
  Naming { arguments, invoices, pick } = each(namings)
  at = each(0..3)
  screen = screen_after(arguments, "{pick}s" + down.repeat(at))
  expect screen.contains("Suggestion {at + 1} of 3\n")
  expect screen.contains("100.00 Invoice {invoices[at]}\n")
}

// Suggestions.

test "an exception tells a later credit note from the invoice that has its reference" {
  file = """
    type,reference,date,amount
    invoice,7,2026-03-01,100
    CREDIT_NOTE,7,2026-03-25,30
    payment,P,2026-03-20,70
    """
  save("ledger.csv", file)
  screen = screen_after("ledger.csv", "{enter}s")
  expect screen.contains("1 of 1\n> 1 exception 2 documents invoices of 2026-03-01 to 2026-03-01\n")
  expect screen.contains("Exception: has credit note 7, dated later than the payment\n")
}

// Only A and E fit. A is scattered, and E is scattered, a missed discount and later.
const four_exceptions = """
  type,reference,date,amount,discount,discount_by
  invoice,A,2026-03-01,100,,
  invoice,B,2026-03-02,1000,,
  invoice,C,2026-03-03,1000,,
  invoice,D,2026-03-04,1000,,
  invoice,E,2026-03-25,200,2%,2026-03-31
  payment,P,2026-03-20,300,,
  """

test "one invoice can be three exceptions, and leave nothing to suggest" {
  save("ledger.csv", four_exceptions)
  screen = screen_after("ledger.csv", "{enter}s")
  expect screen.contains("Exactly one combination fits.")
  expect screen.contains("There's nothing to suggest")
}

test "pinning a later invoice takes away exceptions, until its combination is suggested" {
  save("ledger.csv", four_exceptions)
  (pin, count) = each(("p", 3), ("f", 2))
  screen = screen_after("ledger.csv", "{enter}{down}{pin}s")
  expect screen.contains("1 of 1\n> {count} exceptions 2 documents")
  expect screen.contains("2026-03-01 100.00 Invoice A\n2026-03-25 200.00 Invoice E\n")
}
