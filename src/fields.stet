// The kinds of input that several routes take.
import error
import json
import unicode
import server/http
import server/owned

pub type Name = Text
  where not it.is_blank() and it.char_count() <= 200, "must have 1 to 200 characters"

// Case, spaces at either end and the way that an accent was typed don't make a name different.
pub fn is_taken(name: Name, names: [Text]) -> Bool {
  key = unicode.name_key(name)
  names.any(other => unicode.name_key(other) == key)
}

pub type Remark = Text
  where not it.is_blank() and it.char_count() <= 2000, "must have 1 to 2000 characters"

// A location or a category. Grants and expenses are matched by these, so each has one spelling.
pub type Code = Text where is_code(it), "must be 1 to 64 lower-case letters, digits or hyphens"

fn is_code(text: Str) -> Bool {
  1 <= text.size <= 64 and text.bytes.all(c => c is 'a'..='z' | '0'..='9' | '-')
}

// A list's `after` and `limit`, from the query string.
pub type Paging = owned.Wanted<200>

// No write reads its query string, so this fails with 400 if there's anything in it.
pub fn check_no_query(request: http.Request) {
  (_, query) = request.target().cut('?')
  error.check(query is none or query == "", "A write takes nothing in its query string.")
}

// The input of a write that takes no body. Without it, the library would ignore one.
pub type NoBody {}

data EmptyObject is json.Json {}

pub NoBody is http.Input {
  source = :body

  fn read(request: http.Request, _name: Str) -> NoBody {
    bytes = request.any_sent().body()
    if not bytes.is_empty() {
      _ = json.decode_strict<EmptyObject>(bytes) catch _ {
        fail error.bad_request("This request takes no body.")
      }
    }

    NoBody {}
  }
}
