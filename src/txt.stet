// A TXT record's text, and the quoted strings that a zone file has for it (RFC 1035, section 5.1).

pub const max_size = 4000
const string_size = 255

pub fn is_printable(byte: u8) -> Bool { byte is ' '..='~' }

pub type Txt = Text where 1 <= it.size <= max_size and it.bytes.all(byte => is_printable(byte))

// A string's size is counted before escaping, so no string ends in the middle of an escape.
pub fn strings(text: Txt) -> Text {
  var written = "\""
  for at, byte in text.bytes {
    if at > 0 and at % string_size == 0 { written.add(`" "`) }
    if byte is '"' | '\\' { written.push('\\') }
    written.push(byte)
  }

  written.push('"')
  written
}
