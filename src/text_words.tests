fn addresses(text: Str) -> Text { addresses_in(text).map(address => "{address}").join(" ") }

test "a word is a longest run, in lower case and less the dots at its ends" {
  expect names_in(`v=SPF1 a:..Vault.Example.EDU.. ... -x_..y/"z`).map(name => "{name}")
    == ["v", "spf1", "a", "vault.example.edu", "-x_..y", "z"]
}

test "a word is an address with or without a prefix length" {
  expect addresses("ip4:192.0.2.5/24 (10.0.0.0/8), .192.0.2.50.") == "192.0.2.5 10.0.0.0 192.0.2.50"
}

test "an IPv6 address is found after each ip6:, whatever follows it" {
  ending = each("", "/128", " -all", ".", ": the vault", ".Also", ",", "%eth0")
  expect addresses("ip6:::1 ~IP6:2001:DB8:0::5{ending}") == "::1 2001:db8::5"
  expect addresses("ip6:ip6:2001:db8::50{ending}") == "2001:db8::50"
  expect addresses("ip6:2001:0db8:0000:0000:0000:0000:255.255.255.255/128")
    == "255.255.255.255 2001:db8::ffff:ffff"  // Its end is a word too.
  expect addresses("ip6:::ffff:c000:205{ending}") == "192.0.2.5"
}

test "other spellings of an address aren't found" {
  expect addresses("2001:db8::5 ip6: ::1 192.0.2.05 192.0.2.5x 192-0-2-5 ip6:192.0.2.500 ip6:")
    == ""
}
