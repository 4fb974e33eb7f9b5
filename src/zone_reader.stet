// Reads a zone's file as a name server does (RFC 1035, section 5.1), to find its serial.

const separators = ascii_set(" \t\r\n;()\"")

// Returns where the word or the quoted string that starts here ends. Neither outlasts its line.
fn end_of_word(text: [u8], start: Int) -> Int {
  is_quoted = text[start] == '"'
  var at = if is_quoted { start + 1 } else { start }
  while text.get(at) is some(byte) and byte != '\n' {
    if is_quoted and byte == '"' { return at + 1 }
    if not is_quoted and separators.has(byte) { break }
    at += if byte == '\\' and text.get(at + 1) is some(next) and next != '\n' { 2 } else { 1 }
  }

  at
}

// A record or a directive, which is one line unless parentheses continue it. One that's indented
// has no name of its own.
data Entry { is_indented: Bool, words: List<[u8]>, is_closed: Bool }

// Reads the entry that starts here, less its comments, and moves past it.
fn read_entry(text: [u8], edit at: Int) -> Entry {
  is_indented = text[at] is ' ' | '\t'
  var words = List<[u8]>(), depth = 0
  while text.get(at) is some(byte) {
    start = at
    at += 1
    match byte {
      '\n' if depth <= 0 => break
      '\n' | '\r' | ' ' | '\t' => {}
      ';' => at += text[at..].find_or_end('\n')
      '(' => depth += 1
      ')' => depth -= 1
      else => {
        at = end_of_word(text, start)
        words.push(text[start..at])
      }
    }
  }

  Entry { is_indented, words, is_closed: depth == 0 }
}

// Returns what follows the record's type, if that's SOA. A TTL and a class may come before it.
fn Entry.authority_fields(self) -> [[u8]]? {
  for at in (if @is_indented { 0 } else { 1 })..@words.size {
    word = @words[at]
    if word.equals_no_case_ascii("SOA") or word.equals_no_case_ascii("TYPE6") {
      return @words[at + 1..]
    }

    if not word[0].is_digit() and not word.equals_no_case_ascii("IN") { break }
  }

  none
}

// Returns the serial of the file's one SOA record, or the lone number that's kept of a retired
// zone. Returns none if there's any doubt of it.
pub fn serial_in(text: Str) -> u32? {
  var at = 0, records = 0, serial: [u8]? = none, lone: [u8]? = none
  while at < text.size {
    entry = read_entry(text, edit at)
    if entry.words.is_empty() or entry.words[0].starts_with("$") { continue }
    records += 1
    if entry.words[..] is [word] and not text.bytes.ends_with(word) { lone = word }
    fields = entry.authority_fields() else continue

    // If a line were missing or doubled, a timer or an old serial could be the third field.
    [_, _, third, _, _, _, _] = fields else return none
    if serial is not none or not entry.is_closed { return none }
    serial = third
  }

  digits = try if records == 1 { serial else lone } else { serial }
  u32.of(try digits.to_u64())
}
