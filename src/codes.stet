// The ids that administrators choose for badges, zones and schedules.
import error

const code_characters =
  ascii_set_where(c => c is 'a'..='z' | 'A'..='Z' | '0'..='9' | '-' | '_' | ':')

// A code needs no escapes in a URL. Two are the same only if their case is too.
pub type Code = Text where 1 <= it.size <= 64 and it.bytes.all(byte => code_characters.has(byte))

// For the id in a PUT's path, where the router's 404 wouldn't say what's wrong.
pub fn checked(id: Str) -> Code {
  error.check_field("id", Code.of(id), "must be 1 to 64 letters, digits, '-', '_' or ':'")
}
