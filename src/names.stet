// The texts that callers may store.
import unicode

// Filters and imports match names exactly, so a stray space would hide files from them.
pub type Name = Text
  where 1 <= it.char_count() <= 200 and unicode.trim(it) == it,
    "must have 1 to 200 characters, with no space at either end"

pub type Description = Text where 1 <= it.char_count() <= 2000
