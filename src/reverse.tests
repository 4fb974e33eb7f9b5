fn zones_of(text: Str) -> List<Text> {
  zone_names(addr.parse_net(text) else panic("not a network")).map(name => "{name}")
}

test "a network that ends between labels has one zone" {
  expect zones_of("10.0.0.0/8") == ["10.in-addr.arpa"]
  expect zones_of("192.0.2.0/24") == ["2.0.192.in-addr.arpa"]
  expect zones_of("2001:db8::/32") == ["8.b.d.0.1.0.0.2.ip6.arpa"]
  expect zones_of("0.0.0.0/0") == ["in-addr.arpa"]
}

test "a network that ends inside a label has several" {
  expect zones_of("10.1.254.0/23") == ["254.1.10.in-addr.arpa", "255.1.10.in-addr.arpa"]
  expect zones_of("fc00::/7") == ["c.f.ip6.arpa", "d.f.ip6.arpa"]
  expect zones_of("172.16.0.0/12").size == 16
}

test "a network smaller than a /24 is a block" {
  expect zones_of("192.0.2.128/25") == ["128-25.2.0.192.in-addr.arpa"]
  expect zones_of("192.0.2.7/32") == ["7-32.2.0.192.in-addr.arpa"]
}
