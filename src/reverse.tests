fn zones_of(text: Str) -> List<Text> {
  zone_names(addr.parse_net(text) else panic("not a network")).map(name => "{name}")
}

test "a network that ends between labels has one zone" {
  expect zones_of("10.0.0.0/8") == ["10.in-addr.arpa"]
  expect zones_of("192.0.2.0/24") == ["2.0.192.in-addr.arpa"]
  expect zones_of("2001:db8::/32") == ["8.b.d.0.1.0.0.2.ip6.arpa"]
  expect zones_of("0.0.0.0/0") == ["in-addr.arpa"]
}

test "a network that ends inside a label has several" {
  expect zones_of("10.1.254.0/23") == ["254.1.10.in-addr.arpa", "255.1.10.in-addr.arpa"]
  expect zones_of("fc00::/7") == ["c.f.ip6.arpa", "d.f.ip6.arpa"]
  expect zones_of("172.16.0.0/12").size == 16
}

test "a network smaller than a /24 is a block" {
  expect zones_of("192.0.2.128/25") == ["128-25.2.0.192.in-addr.arpa"]
  expect zones_of("192.0.2.7/32") == ["7-32.2.0.192.in-addr.arpa"]
}

// The proofs take the spelling of reverse names as given, so the tests below check it by
// arithmetic.

fn flipped(address: Addr, bit: Int) -> Addr {
  var bytes = address.bytes()
  bytes[bit / 8] ^= u8(128 >> (bit % 8))
  addr.from_bytes(bytes) else panic("it has the same length")
}

test "a network's zones cover its addresses, and no others" (address: Addr, pick: u8) {
  bits = address.bytes().size * 8
  for length in 0..=bits {
    network = Net.new(address, length) else panic("the length fits")
    zones = Map.of(zone_names(network), name => (name, length))
    expect [network.first, address, network.last()].all(member => is_covered(zones, member))
    for bit in [0, max(length - 1, 0), min(length, bits - 1), Int(pick) % bits] {
      expect is_covered(zones, flipped(address, bit)) == (bit >= length)
    }
  }
}

test "an IPv4 address's reverse name spells it, in a block or not" (number: u32) {
  address = Addr.v4(number)
  [a, b, c, d] = number.be_bytes()
  expect "{pointer_name(Map<Name, Int>(), address)}" == "{d}.{c}.{b}.{a}.in-addr.arpa"
  var zones = Map<Name, Int>()
  for length in 25..=32 {
    network = Net.new(address, length) else panic("the length fits")
    zones[zone_names(network)[0]] = length
    expect "{pointer_name(zones, address)}"
      == "{d}.{network.first.bytes()[3]}-{length}.{c}.{b}.{a}.in-addr.arpa"
  }
}

test "an IPv6 address's reverse name spells it" (high: u64, low: u64) {
  labels = name_of(:v6(high, low)).labels
  expect labels.size == 34 and labels[..2] == ["arpa", "ip6"]
  expect labels[2..].join("") == high.hex(16) + low.hex(16)
}
