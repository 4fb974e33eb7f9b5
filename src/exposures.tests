import ./fixtures { errors_in, name, office }

test "nothing public may spell out a private name" {
  secret = each(
    "host x.example.edu private 192.0.2.1",
    "zone x.example.edu private ns.example.net",
    "alias x.example.edu private web.example.edu",
  )
  exposed = each(
    "host a.x.example.edu public 192.0.2.2",
    "zone a.x.example.edu public ns.example.net",
    "alias a.x.example.edu public web.example.edu",
  )
  expect errors_in([secret, exposed, "host web.example.edu public 192.0.2.3"]) == [
    "in:2: error: publishing a.x.example.edu would reveal x.example.edu, which is private on line 1",
  ]
}

test "neither a public zone's name nor the contact's domain can be a private host" {
  expect errors_in(["host example.edu private 192.0.2.1"]) == [
    "in:2: error: publishing dns.example.edu would reveal example.edu, which is private on line 1",
    "in:3: error: publishing example.edu would reveal example.edu, which is private on line 1",
  ]
}

test "the contact can't spell out a private host" {
  expect errors_in(["host dns.example.edu private 192.0.2.1"]) == [
    "in:2: error: publishing dns.example.edu would reveal dns.example.edu, which is private on line 1",
  ]
  expect errors_in(["host dns.example.edu public 192.0.2.1"]) == []
  expect Contact { line: 1, mailbox: "DNS", domain: name("example.edu") }.name()
    == name("dns.example.edu")
}

test "a public zone can't be for just a private host's address" {
  vault = "host vault.example.edu private 192.0.2.5 2001:db8::7"
  secret = "would reveal the address of vault.example.edu, which is private on line 2"
  expect errors_in(["department 192.0.2.5/32 public ns1.example.edu", vault, office])
    == ["in:1: error: publishing 5-32.2.0.192.in-addr.arpa {secret}"]
  expect errors_in(["zone 2001:db8::4/126 public ns1.example.edu", vault, office])
    == ["in:1: error: publishing 7.{"0.".repeat(23)}8.b.d.0.1.0.0.2.ip6.arpa {secret}"]
}

test "a public host may have a zone to itself, and a private one may be in a zone of two" {
  expect errors_in([
    "department 192.0.2.5/32 public ns1.example.edu",
    "host web.example.edu public 192.0.2.5",
    "department 192.0.2.8/31 public ns1.example.edu",
    "host vault.example.edu private 192.0.2.8",
    office,
  ]) == []
}

// The proof takes the spelling of a zone's name as given, so this goes by the network's size.
test "a private host's public network is refused just if its zones have one address each" (
  address: Addr,
) {
  if address.unmapped() != address or address.scope() is :unspecified | :multicast { return }
  (everything, bits, shortest_refused) = if address is :v4(_) {
    ("0.0.0.0/0", 32, 32)
  } else {
    ("::/0", 128, 125)
  }

  for length in (bits - 9)..=bits {
    network = network_of(address, length)
    errors = errors_in([
      "department {network} public ns.example.net",
      "host vault.example.edu private {address}",
      "zone {everything} public ns.example.net",
    ])
    expect errors.size == if length >= shortest_refused { 1 } else { 0 }
    expect errors.all(error => error.starts_with("in:1: error: publishing "))
  }
}

test "a public block can't lie in a private one" {
  expect errors_in([
    "zone 192.0.2.64/26 private ns1.example.edu",
    "department 192.0.2.80/28 public ns1.example.edu",
    office,
  ])
    == [
      "in:2: error: 192.0.2.80/28 is public, but lies in 192.0.2.64/26, which is private on line 1",
    ]
}

fn network_of(address: Addr, length: Int) -> Net {
  Net.new(address, length) else panic("the length fits")
}

// Two networks that make the same zone are refused for that, on the later one's line.
test "a public network is refused if it lies in a private one, and not if it's next to it" (
  number: u32,
) {
  private_length = each(8, 15, 16, 22, 24, 25, 26, 31)
  hidden = network_of(:v4(number), private_length)
  for length in (private_length + 1)..=32 {
    beside = number ^ (u32(1) << (32 - private_length))
    for member in [number, beside] {
      errors = errors_in([
        "zone {hidden} private ns.example.net",
        "department {network_of(:v4(member), length)} public ns.example.net",
        "zone 0.0.0.0/0 public ns.example.net",
      ])
      expect errors.is_empty() == (member == beside)
      expect errors.all(error => error.starts_with("in:2: error: "))
    }
  }
}

test "a public record can't be at or below a private name" {
  secret = each(
    "host x.example.edu private 192.0.2.2",
    "zone x.example.edu private ns.example.net",
    "alias x.example.edu private ns1.example.edu",
  )
  (keyword, owner, rest) = each(
    ("mail", "x.example.edu", "10 mx.example.net"),
    ("mail", "a.x.example.edu", "10 mx.example.net"),
    ("service", "_a._tcp.x.example.edu", "0 0 1 a.example.net"),
    ("text", "_a.x.example.edu", `"a"`),
  )
  if secret.starts_with("alias {owner} ") {
    expect errors_in([secret, "{keyword} {owner} {each("public", "private")} {rest}", office])
      == ["in:2: error: x.example.edu is an alias on line 1, so it can have no other record"]
    return
  }

  expect errors_in([secret, "{keyword} {owner} public {rest}", office])
    == ["in:2: error: publishing {owner} would reveal x.example.edu, which is private on line 1"]
  expect errors_in([secret, "{keyword} {owner} private {rest}", office]) == []
}

fn errors_for_text(visibility: Str, text: Str) -> List<Text> {
  errors_in([
    "text example.edu {visibility} \"{text}\"",
    "host vault.example.edu private 192.0.2.5 2001:db8::5",
    "alias dir.example.edu private ns1.example.edu",
    "zone lan private ns1.example.edu",
    "zone 192.0.2.64/26 private ns1.example.edu",
    "zone 2001:db8:1::/48 private ns1.example.edu",
    "zone 10.1.0.0/16 public ns1.example.edu",
    `text note.example.edu private "a"`,
    office,
  ])
}

test "a public text can't have a word at or below a private name" {
  (secret, line) = each(("vault.example.edu", 2), ("dir.example.edu", 3), ("lan", 4))
  word = each("", "a.", "_a.", "-.", "a..", "a".repeat(64) + ".", "a.".repeat(200)) + secret
  text = "v=spf1 a:.{word.upper_ascii()}. -all"
  expect errors_for_text("public", text)
    == ["in:1: error: publishing {word} would reveal {secret}, which is private on line {line}"]
  expect errors_for_text("private", text) == []
}

test "a public text can't have a private host's address, even across two strings" {
  (word, address) = each(("ip4:192.0.2.5", "192.0.2.5"), ("ip6:2001:DB8:0::5", "2001:db8::5"))
  text = " ".repeat(each(0, 247)) + word + each("", "/24")
  expect errors_for_text("public", text) == [
    "in:1: error: publishing {address} would reveal the address of vault.example.edu, which is private on line 2",
  ]
  expect errors_for_text("private", text) == []
}

test "a public text can't have an address that stays inside, even if no host has it" {
  address = each("192.0.2.64", "10.0.0.0", "127.0.0.1", "2001:db8:1::", "fd00::1", "::1")
  expect errors_for_text("public", "ip{if address.has(':') { 6 } else { 4 }}:{address}/8")
    == ["in:1: error: {address} can't be published, as it's unrouted or in a private network"]
}

test "a public text may have what's public, or only looks like a secret" {
  expect errors_for_text(
    "public",
    "myvault.example.edu _vault.example.edu a.lan.example.net vault note.example.edu"
      + " 192.0.2.1 192.0.2.50 192.0.2.0/24 10.1.0.5 ip6:2001:db8::50 ip6:2001:db8::/32",
  ) == []
}
