import ./fixtures { campus_of, errors_in, office, records_in, warnings_of }

test "a private host is in no outside record, by any chain of aliases" {
  whole = campus_of([
    "host vault.example.edu private 192.0.2.1",
    "alias a.example.edu public vault.example.edu",
    "alias b.example.edu public a.example.edu",
    "zone 192.0.2.0/24 public vault.example.edu ns.example.net",
  ])
  expect records_in(whole.outside, "example.edu") == ["@ NS ns.example.net."]
  expect records_in(whole.outside, "2.0.192.in-addr.arpa") == ["@ NS ns.example.net."]
  expect records_in(whole.inside, "example.edu").size == 4
  expect warnings_of(whole) == [
    "in:2: warning: a.example.edu stays inside, as its host vault.example.edu does",
    "in:3: warning: b.example.edu stays inside, as its host vault.example.edu does",
  ]
}

test "a public alias skips a private one on its way to a public host" {
  outside = campus_of([
    "alias a.example.edu public b.example.edu",
    "alias b.example.edu private c.example.edu",
    "host c.example.edu public 192.0.2.1",
  ]).outside
  expect records_in(outside, "example.edu")[1..] == ["a CNAME c.example.edu.", "c A 192.0.2.1"]
}

test "a host in a private zone doesn't pass for a hosted service outside" {
  whole = campus_of([
    "alias a.example.edu public vault.lan",
    "host vault.lan private 10.0.0.1",
    "zone lan private ns.example.net",
    "zone 10.0.0.0/8 private ns.example.net",
  ])
  expect records_in(whole.outside, "example.edu") == ["@ NS ns.example.net."]
  expect warnings_of(whole)
    == ["in:1: warning: a.example.edu stays inside, as its host vault.lan does"]
}

test "addresses in a private network stay inside" {
  whole = campus_of([
    "host a.example.edu public 10.0.0.1 192.0.2.1",
    "host b.example.edu public 10.0.0.2",
    "zone 192.0.2.0/24 public ns.example.net",
    "zone 10.0.0.0/8 private ns.example.net",
  ])
  expect records_in(whole.outside, "example.edu")[1..] == ["a A 192.0.2.1"]
  expect whole.outside.zones.size == 2
  expect warnings_of(whole)
    == ["in:2: warning: b.example.edu stays inside, as all its addresses are private"]
}

test "a public network doesn't uncover a private block in it" {
  whole = campus_of([
    "host a.example.edu public 192.0.2.97 192.0.2.1",
    "zone 192.0.2.0/24 public ns.example.net",
    "zone 192.0.2.64/26 private ns.example.net",
  ])
  expect records_in(whole.outside, "example.edu")[1..] == ["a A 192.0.2.1"]
  expect records_in(whole.outside, "2.0.192.in-addr.arpa")[1..] == ["1 PTR a.example.edu."]
}

test "a private server or department leaves no pointer or helper address outside" {
  outside = campus_of([
    "department cs.example.edu public hidden.cs.example.edu ns.example.net",
    "department lab.example.edu private ns.lab.example.edu",
    "host hidden.cs.example.edu private 192.0.2.1",
    "host ns.lab.example.edu private 192.0.2.2",
  ]).outside
  expect records_in(outside, "example.edu")[1..] == ["cs NS ns.example.net."]
}

fn addresses_in(source: View, zone: Str) -> List<Text> {
  records_in(source, zone).filter_map(record => {
    if record.words().list()[..] is [_, "A" | "AAAA", address] { copy address } else { none }
  })
}

test "an unrouted address stays inside, though no network is listed for it" {
  unrouted = "10.255.255.254 172.16.0.0 172.31.255.255 192.168.0.1 100.64.0.0 100.127.255.255"
    + " 127.0.0.1 169.254.0.1 fc00::1 fdff::1 fe80::1 febf::1 ::1"
  whole = campus_of([
    "host web.example.edu public 192.0.2.10 10.0.0.5",
    "host lab.example.edu public {unrouted}",
    "alias www.example.edu public web.example.edu",
    "alias bench.example.edu public lab.example.edu",
    office,
  ])
  expect records_in(whole.outside, "example.edu")[1..]
    == ["ns1 A 192.0.2.1", "web A 192.0.2.10", "www CNAME web.example.edu."]
  expect addresses_in(whole.inside, "example.edu").join(" ")
    == "{unrouted} 192.0.2.1 192.0.2.10 10.0.0.5"

  unmapped = "isn't in any reverse zone, so it gets no reverse record"
  expect warnings_of(whole).join("\n") == """
    in:1: warning: 10.0.0.5 {unmapped}
    {unrouted.words().map(address => "in:2: warning: {address} {unmapped}").join("\n")}
    in:2: warning: lab.example.edu stays inside, as all its addresses are private
    in:4: warning: bench.example.edu stays inside, as its host lab.example.edu does
    """
}

test "an address is published if it's next to an unrouted range, or in a public network" {
  whole = campus_of([
    "zone 10.1.0.0/16 public ns1.example.edu",
    "host a.example.edu public 172.15.255.255",
    "host b.example.edu public 172.32.0.0",
    "host c.example.edu public 100.63.255.255",
    "host d.example.edu public 100.128.0.0",
    "host e.example.edu public fe00::1",
    "host listed.example.edu public 10.1.0.5",
    "host unlisted.example.edu public 10.2.0.5",
    office,
  ])
  expect addresses_in(whole.outside, "example.edu").join(" ")
    == "172.15.255.255 172.32.0.0 100.63.255.255 100.128.0.0 fe00::1 10.1.0.5 192.0.2.1"
}

test "a server's unrouted address is no glue for the outside" {
  department = "department cs.example.edu public ns.cs.example.edu"
  expect errors_in([department, "host ns.cs.example.edu public 10.1.0.53"])
    == ["in:1: error: cs.example.edu is public, but the outside can't see any of its servers"]

  whole = campus_of([department, "host ns.cs.example.edu public 10.1.0.53 192.0.2.53"])
  expect addresses_in(whole.outside, "example.edu") == ["192.0.2.53"]
  expect addresses_in(whole.inside, "example.edu") == ["10.1.0.53", "192.0.2.53"]
}

test "a private mail line hides its record, and not its name" {
  whole = campus_of([
    "mail x.example.edu private 5 mx.example.net",
    "mail x.example.edu public 10 post.example.edu",
    "alias post.example.edu private mx.x.example.edu",
    "host mx.x.example.edu public 192.0.2.25",
    office,
  ])
  expect records_in(whole.outside, "example.edu")[2..]
    == ["x MX 10 mx.x.example.edu.", "mx.x A 192.0.2.25"]
  expect whole.warnings == []
}
