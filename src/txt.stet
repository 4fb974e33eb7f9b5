// A TXT record's text, and the quoted strings that a zone file has for it (RFC 1035, section 5.1).

pub const max_size = 4000
const string_size = 255

pub fn is_printable(byte: u8) -> Bool { byte is ' '..='~' }

pub type Txt = Text where 1 <= it.size <= max_size and it.bytes.all(byte => is_printable(byte))

spec type Place = before_string | in_string | in_escape | after_string | broken

// How far a name server has got in reading a record's strings. `text` is all of them, unescaped and
// joined, and `size` is the last one's.
spec data Reading { place: Place, text: List<u8>, size: Int }

// It's stricter than a name server. Anything that could start a comment or another record breaks
// it, as does a string that's empty, too long, or short and not the last.
spec fn read_byte(before: Reading, byte: u8) -> Reading {
  is_mark = byte == '"' or byte == '\\'
  kept = Reading { place: :in_string, text: before.text + [byte], size: before.size + 1 }
  match before.place {
    :before_string if byte == '"' => Reading { ..before, place: :in_string, size: 0 }
    :in_string if byte == '"' and 1 <= before.size <= 255 => Reading {
      ..before,
      place: :after_string,
    }
    :in_string if byte == '\\' => Reading { ..before, place: :in_escape }
    :in_string if not is_mark and 32 <= byte <= 126 => kept
    :in_escape if is_mark => kept
    :after_string if byte == ' ' and before.size == 255 => Reading {
      ..before,
      place: :before_string,
    }
    else => Reading { ..before, place: :broken }
  }
}

spec fn read_strings(written: [u8]) -> Reading {
  last = written.last() else return Reading { place: :before_string, text: [], size: 0 }
  read_byte(read_strings(written[..written.size - 1]), last)
}

// A string's size is counted before escaping, so no string ends in the middle of an escape.
pub fn strings(text: Txt) -> Text {
  claim read_strings(result).place is :after_string and read_strings(result).text == text.bytes

  var written = "\""
  for at, byte in text.bytes {
    invariant read_strings(written) == Reading {
      place: :in_string,
      text: text.bytes[..at],
      size: if at == 0 { 0 } else { (at - 1) % string_size + 1 },
    }

    if at > 0 and at % string_size == 0 { written.add(`" "`) }
    if byte is '"' | '\\' { written.push('\\') }
    written.push(byte)
  }

  written.push('"')
  written
}
