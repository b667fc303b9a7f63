// The kinds of field that several requests share, each with its limits.
import error
import unicode
import server/owned

pub type Name = Text
  where 1 <= it.char_count() <= 100 and it == unicode.trim(it),
    "must be 1 to 100 characters, with no space at either end"

// A list's `after` and `limit`, from the query string.
pub type Paging = owned.Wanted<100>

// Returns a 400 that names the field at fault.
pub fn invalid(field: Str, reason: error.Sentence) -> error.Error {
  error.with_field(error.bad_request(reason), field)
}
