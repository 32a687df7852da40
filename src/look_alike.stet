// Gives texts that look alike to a person one spelling, so that they can be compared.
import unicode

const minus_sign: Char = '\u{2212}'

// The text as a person would read it. Pasting from a PDF or a web page brings in invisible
// characters, and other kinds of space and hyphen.
pub fn as_read(text: Str) -> Text {
  var visible = ""
  for char in unicode.nfkc(text).chars {
    if unicode.is_default_ignorable(char) { continue }
    is_dash = unicode.category(char) == :dash_punctuation or char == minus_sign
    visible.push_char(if is_dash { '-' } else { char })
  }

  unicode.name_key(unicode.words(visible).join(" "))
}

// The same for a heading or a currency, in which an underscore counts as a space.
pub fn as_name(text: Str) -> Text { as_read(text).replace(" ", "_") }
