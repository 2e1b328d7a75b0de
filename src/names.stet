// What a name of a person or a place may be, and which spellings count as the same.
import unicode

pub type Name = Text
  where it.size <= 500 and not unicode.trim(it).is_empty(),
    "must have 1 to 500 bytes, and not be blank"

// Two names have the same key if they differ only in case, spacing or how an accent was typed.
// Since languages pair them differently, i, I, ı and İ are one letter.
pub fn key(name: Str) -> Text {
  folded = unicode.name_key(unicode.words(name).join(" "))
  if folded.is_ascii() { folded } else { with_plain_i(folded) }
}

const dot_above = '\u{307}'

// Folding leaves ı as it is, and makes İ an i with a dot above, which may follow another accent.
fn with_plain_i(folded: Str) -> Text {
  var plain = "", is_on_i = false
  for c in unicode.nfd(folded).replace("ı", "i").chars {
    if unicode.category(c) is not :nonspacing_mark { is_on_i = c == 'i' }
    if not (is_on_i and c == dot_above) { plain.push_char(c) }
  }

  unicode.nfc(plain)
}

expect key(" 1  Älv Road") == key("1 älv road")
expect key("1 Älv Road") != key("1 Alv Road")
