// Names that clerks type, of people and of places.
import unicode

pub type Name = Text
  where it.size <= 500 and not unicode.trim(it).is_empty(),
    "must have 1 to 500 bytes, and not be blank"

// Two names have the same key if they differ only in case, spacing or how an accent was typed.
pub fn key(name: Str) -> Text { unicode.name_key(unicode.words(name).join(" ")) }

expect key(" 1  Älv Road") == key("1 älv road")
expect key("1 Älv Road") != key("1 Alv Road")
