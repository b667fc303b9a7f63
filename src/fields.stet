// The kinds of field that several requests share, each with its limits.
import unicode

pub type Name = Text
  where 1 <= it.char_count() <= 100 and it == unicode.trim(it),
    "must be 1 to 100 characters, with no space at either end"
