// The hardware address of a network card.

pub type Mac { bytes: List<u8> }

pub Mac is Shown {
  fn text(self) -> Text { @hex(":") }
}

pub fn Mac.hex(self, separator: Str) -> Text { @bytes.map(byte => byte.hex(2)).join(separator) }

// Reads six pairs of hex digits, with colons or hyphens between them. No card has a group address,
// whose first byte is odd, or one that's all zeros.
pub fn parse(text: Str) -> Mac? {
  var bytes = List<u8>()
  for pair in text.split(if text.has(':') { ':' } else { '-' }) {
    if pair.size != 2 { return none }
    bytes.push(u8(try pair.parse_digits(16)))
  }

  if bytes.size != 6 or bytes[0] % 2 == 1 or bytes.all(byte => byte == 0) { return none }
  Mac { bytes }
}

test "a hardware address has one spelling" {
  expect parse("00-1B-21-0A-0B-0C") is some(card) and "{card}" == "00:1b:21:0a:0b:0c"
}

test "what no card can have is refused" {
  expect parse(
    each("", "00:1b:21:0a:0b", "00:1b:21:0a:0b:0c:0d", "0:1b:21:0a:0b:0c", "00:1b:21:0a:0b:0g")
  ) is none
  expect parse(each("00:00:00:00:00:00", "01:00:5e:00:00:01", "ff:ff:ff:ff:ff:ff")) is none
}
