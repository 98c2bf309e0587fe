// The ids and the short texts that administrators choose.
import error

const code_characters =
  ascii_set_where(c => c is 'a'..='z' | 'A'..='Z' | '0'..='9' | '-' | '_' | ':')

// The id of a badge, a zone or a schedule. It needs no escapes in a URL, and its case matters.
pub type Code = Text where 1 <= it.size <= 64 and it.bytes.all(byte => code_characters.has(byte))

// For the id in a PUT's path, where the router's 404 wouldn't say what's wrong.
pub fn checked_code(id: Str) -> Code {
  error.check_field("id", Code.of(id), "must be 1 to 64 letters, digits, '-', '_' or ':'")
}

pub type Label = Text where 1 <= it.char_count() <= 200
