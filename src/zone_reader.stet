// Reads a zone's file as a name server does (RFC 1035, section 5.1), to find its serial.

const separators = ascii_set(" \t\r\n;()\"")

// Returns where the word or the quoted string that starts here ends. Neither outlasts its line.
fn end_of_word(text: [u8], start: Int) -> Int {
  is_quoted = text[start] == '"'
  var at = if is_quoted { start + 1 } else { start }
  while text.get(at) is some(byte) and byte != '\n' {
    if is_quoted and byte == '"' { return at + 1 }
    if not is_quoted and separators.has(byte) { break }
    at += if byte == '\\' and text.get(at + 1) is some(next) and next != '\n' { 2 } else { 1 }
  }

  at
}

// A record or a directive, which is one line unless parentheses continue it. One that's indented
// has no name of its own.
data Entry { is_indented: Bool, words: List<[u8]>, is_closed: Bool }

// Reads the entry that starts here, less its comments, and moves past it.
fn read_entry(text: [u8], edit at: Int) -> Entry {
  is_indented = text[at] is ' ' | '\t'
  var words = List<[u8]>(), depth = 0
  while text.get(at) is some(byte) {
    start = at
    at += 1
    match byte {
      '\n' if depth <= 0 => break
      '\n' | '\r' | ' ' | '\t' => {}
      ';' => at += text[at..].find_or_end('\n')
      '(' => depth += 1
      ')' => depth -= 1
      else => {
        at = end_of_word(text, start)
        words.push(text[start..at])
      }
    }
  }

  Entry { is_indented, words, is_closed: depth == 0 }
}

// Reads the next entry that isn't blank or a directive, and moves past it.
fn read_record(text: [u8], edit at: Int) -> Entry? {
  while at < text.size {
    entry = read_entry(text, edit at)
    if entry.words.first() is some(word) and not word.starts_with("$") { return entry }
  }

  none
}

// Returns what follows the record's type, if that's SOA. A TTL and a class may come before it.
fn Entry.authority_fields(self) -> [[u8]]? {
  for at in (if @is_indented { 0 } else { 1 })..@words.size {
    word = @words[at]
    if word.equals_no_case_ascii("SOA") or word.equals_no_case_ascii("TYPE6") {
      return @words[at + 1..]
    }

    if not word[0].is_digit() and not word.equals_no_case_ascii("IN") { break }
  }

  none
}

// Returns the third field of the file's one SOA record.
fn zone_serial(text: [u8]) -> [u8]? {
  var at = 0, serial: [u8]? = none
  while read_record(text, edit at) is some(record) {
    fields = record.authority_fields() else continue

    // If a line were missing or doubled, a timer or an old serial could be the third field.
    [_, _, third, _, _, _, _] = fields else return none
    if serial is not none or not record.is_closed { return none }
    serial = third
  }

  serial
}

// Returns the one word that's kept of a retired zone, if the file has no other record.
fn retired_serial(text: [u8]) -> [u8]? {
  var at = 0
  record = try read_record(text, edit at)
  [word] = record.words[..] else return none
  if read_record(text, edit at) is not none { return none }

  // A build writes more after the serial. If the file ends with it, digits may have been cut off.
  if text.ends_with(word) { none } else { word }
}

// Returns the serial in a zone's file or a retired zone's, or none if there's any doubt of it.
pub fn serial_in(text: Str) -> u32? {
  word = try (zone_serial(text) else retired_serial(text))
  u32.of(try word.to_u64())
}
