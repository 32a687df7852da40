// Checks a file's headings, and says which column each one names.
import ./file_error { Error }
import ./look_alike { as_name }

const required: List<Text> = ["type", "reference", "date", "amount"]
const optional: List<Text> = ["discount", "discount_by", "currency"]

// The required columns that none of the headings names.
pub fn missing(headings: [Text]) -> List<Text> {
  names = headings.map(heading => as_name(heading))
  required.filter(name => not names.has(name))
}

// Returns each column's name, or refuses the headings.
pub fn checked_names(headings: [Text]) -> List<Text> {
  if missing(headings).first() is some(name) { fail Error.missing_column(name) }

  names = headings.map(heading => as_name(heading))
  for name in required + optional {
    if names.count(each => each == name) > 1 { fail Error.repeated_column(name) }
  }

  // `discount_by` is read even by itself, and a date in it is then refused with its row.
  unread = names.find_where(name => name.contains("discount") and name != "discount_by")
  if not names.has("discount") and unread is some(at) { fail Error.unread_discounts(headings[at]) }

  names
}
