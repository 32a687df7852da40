// Reads amounts and percentages. One that could be read in two ways isn't read at all.
import ./ledger { Money }

type Percent = Decimal(4)

// A Decimal's own `read` allows an exponent. But 1e1 is a slip, and 1E+11 is what a spreadsheet
// writes once it has dropped some digits.
fn parse_number<D: Decimal>(text: Str) -> D? {
  if text.bytes.any(byte => byte.is_letter()) { none } else { D.read(text) }
}

// 12,50 isn't 1250, 0,500 isn't 500, and 1.500 may mean 1500.
pub fn parse_money(text: Str) -> Money? {
  if text.cut('.') is (_, some(decimals)) and decimals.size > 2 { return none }
  plain = text.replace(",", "")
  if text != plain and text != plain.with_commas() { return none }
  if text != plain and text.trim_prefix("-").trim_prefix("+").starts_with("0") { return none }
  parse_number<Money>(plain)
}

// What a discount such as 2% or 12.50 takes off the full amount.
pub fn discount_amount(full: Money, text: Str) -> Money? {
  digits = text.strip_suffix("%") else return parse_money(text)
  percent = try parse_number<Percent>(digits.trim())
  if percent < 0 { return none }
  full.mul_div_decimal(percent, Percent(100), :half_up)
}
