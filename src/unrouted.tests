fn address(text: Str) -> Addr { addr.parse(text) else panic("not an address") }

test "each range is unrouted from its first address to its last, and no further" {
  (first, last) = each(
    ("10.0.0.0", "10.255.255.255"),
    ("172.16.0.0", "172.31.255.255"),
    ("192.168.0.0", "192.168.255.255"),
    ("100.64.0.0", "100.127.255.255"),
    ("127.0.0.0", "127.255.255.255"),
    ("169.254.0.0", "169.254.255.255"),
    ("fc00::", "fdff:ffff:ffff:ffff:ffff:ffff:ffff:ffff"),
    ("fe80::", "febf:ffff:ffff:ffff:ffff:ffff:ffff:ffff"),
    ("::1", "::1"),
  )
  expect has(address(first)) and has(address(last))
  expect address(first).previous() is some(before) and not has(before)
  expect address(last).next() is some(after) and not has(after)
}

test "other special addresses don't count as unrouted" {
  expect not has(address(each("192.0.2.1", "198.18.0.1", "2001:db8::1", "2002:a00:1::1")))
}
