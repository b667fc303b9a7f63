// The kinds of field that several requests share, each with its limits.
import error
import json { Json }
import sql { Row }
import time { Date }
import unicode
import server/owned

pub type Name = Text
  where 1 <= it.char_count() <= 100 and it == unicode.trim(it),
    "must be 1 to 100 characters, with no space at either end"

// The number on a piece of paper, such as a slip or a receipt. The database compares these without
// their case, and they have no spaces. Hyphens and slashes count, so A-1 isn't A1.
pub type Reference = Text
  where 1 <= it.size <= 60 and it.bytes.all(is_in_reference),
    "must be 1 to 60 letters, digits, hyphens or slashes"

fn is_in_reference(byte: u8) -> Bool { byte.is_letter() or byte.is_digit() or byte is '-' | '/' }

pub type Material = pet | hdpe | pvc | ldpe | pp | ps
pub Material is Json
pub Material is Row

// Up to a million tonnes.
pub type Grams = Int where 0 <= it <= 1_000_000_000_000

pub type Day = Date where it.year >= 2000, "must be a date in 2000 or later"

pub type Reason = Text
  where it.char_count() <= 1000 and not unicode.trim(it).is_empty(), "must be 1 to 1000 characters"

// A list's `after` and `limit`, from the query string.
pub type Paging = owned.Wanted<100>

// Returns a 400 that names the field at fault.
pub fn invalid(field: Str, reason: error.Sentence) -> error.Error {
  error.with_field(error.bad_request(reason), field)
}
