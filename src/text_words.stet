// Finds the names and addresses that a text mentions. Other spellings of them aren't found.
import addr { Addr }
import ./names { Name }

const separators = ascii_set_where(c => c is not 'a'..='z' | '0'..='9' | '-' | '_' | '.')
const longest_ip6 = "ffff:ffff:ffff:ffff:ffff:ffff:255.255.255.255"

fn words(text: Str) -> List<Text> {
  text.lower_ascii().split_in(separators).filter_map(run => {
    word = run.trim_chars(".")
    if word.is_empty() { none } else { copy word }
  })
}

// Every word counts, since even an invalid name such as a..vault.example.edu can spell one out.
pub fn names_in(text: Str) -> List<Name> { words(text).map(word => names.split(word)) }

// Returns the longest IPv6 address that the text starts with.
fn leading_ip6(text: Str) -> Addr? {
  for size in reverse 1..=min(text.size, longest_ip6.size) {
    if addr.parse(text.bytes[..size]) is some(address) and address is :v6(_, _) { return address }
  }

  none
}

// Returns each word that's an address, and the address after each ip6:, as SPF writes them.
pub fn addresses_in(text: Str) -> List<Addr> {
  marked = text.lower_ascii().split_text("ip6:")[1..].filter_map(rest => leading_ip6(rest))
  words(text).filter_map(word => addr.parse(word)) + marked.map(address => address.unmapped())
}
