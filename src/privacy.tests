import ./fixtures { campus_of, errors_in, name, records_in }

fn warnings(found: [Problem]) -> List<Text> { problems.describe("in", "warning", found) }

test "a private host is in no outside record, by any chain of aliases" {
  whole = campus_of([
    "host vault.example.edu private 192.0.2.1",
    "alias a.example.edu public vault.example.edu",
    "alias b.example.edu public a.example.edu",
    "zone 192.0.2.0/24 public vault.example.edu ns.example.net",
  ])
  expect records_in(whole.outside, "example.edu") == ["@ NS ns.example.net."]
  expect records_in(whole.outside, "2.0.192.in-addr.arpa") == ["@ NS ns.example.net."]
  expect records_in(whole.inside, "example.edu").size == 4
  expect warnings(whole.warnings) == [
    "in:2: warning: a.example.edu stays inside, as its host vault.example.edu does",
    "in:3: warning: b.example.edu stays inside, as its host vault.example.edu does",
  ]
}

test "a public alias skips a private one on its way to a public host" {
  outside = campus_of([
    "alias a.example.edu public b.example.edu",
    "alias b.example.edu private c.example.edu",
    "host c.example.edu public 192.0.2.1",
  ]).outside
  expect records_in(outside, "example.edu")[1..] == ["a CNAME c.example.edu.", "c A 192.0.2.1"]
}

test "addresses in a private network stay inside" {
  whole = campus_of([
    "host a.example.edu public 10.0.0.1 192.0.2.1",
    "host b.example.edu public 10.0.0.2",
    "zone 192.0.2.0/24 public ns.example.net",
    "zone 10.0.0.0/8 private ns.example.net",
  ])
  expect records_in(whole.outside, "example.edu")[1..] == ["a A 192.0.2.1"]
  expect whole.outside.zones.size == 2
  expect warnings(whole.warnings)
    == ["in:2: warning: b.example.edu stays inside, as all its addresses are private"]
}

test "a public block doesn't uncover a part of a private one" {
  whole = campus_of([
    "host a.example.edu public 192.0.2.97 192.0.2.1",
    "zone 192.0.2.0/24 public ns.example.net",
    "zone 192.0.2.64/26 private ns.example.net",
    "zone 192.0.2.96/28 public ns.example.net",
  ])
  expect records_in(whole.outside, "example.edu")[1..] == ["a A 192.0.2.1"]
  expect records_in(whole.outside, "2.0.192.in-addr.arpa")[1..]
    == ["1 PTR a.example.edu.", "96-28 NS ns.example.net."]
  expect records_in(whole.outside, "96-28.2.0.192.in-addr.arpa") == ["@ NS ns.example.net."]
}

test "a private server or department leaves no pointer or helper address outside" {
  outside = campus_of([
    "department cs.example.edu public hidden.cs.example.edu ns.example.net",
    "department lab.example.edu private ns.lab.example.edu",
    "host hidden.cs.example.edu private 192.0.2.1",
    "host ns.lab.example.edu private 192.0.2.2",
  ]).outside
  expect records_in(outside, "example.edu")[1..] == ["cs NS ns.example.net."]
}

test "a public zone needs a server that the outside can see" {
  expect errors_in([
    "zone example.org public ns.example.edu",
    "host ns.example.edu private 192.0.2.1",
  ]) == ["in:1: error: example.org is public, but the outside can't see any of its servers"]
}

test "nothing public may spell out a private name" {
  secret = each(
    "host x.example.edu private 192.0.2.1",
    "zone x.example.edu private ns.example.net",
    "alias x.example.edu private web.example.edu",
  )
  exposed = each(
    "host a.x.example.edu public 192.0.2.2",
    "zone a.x.example.edu public ns.example.net",
    "alias a.x.example.edu public web.example.edu",
  )
  expect errors_in([secret, exposed, "host web.example.edu public 192.0.2.3"]) == [
    "in:2: error: publishing a.x.example.edu would reveal x.example.edu, which is private on line 1",
  ]
}

test "neither a public zone's name nor the contact's domain can be a private host" {
  expect errors_in(["host example.edu private 192.0.2.1"]) == [
    "in:2: error: publishing dns.example.edu would reveal example.edu, which is private on line 1",
    "in:3: error: publishing example.edu would reveal example.edu, which is private on line 1",
  ]
}

test "the contact can't spell out a private host" {
  expect errors_in(["host dns.example.edu private 192.0.2.1"]) == [
    "in:2: error: publishing dns.example.edu would reveal dns.example.edu, which is private on line 1",
  ]
  expect errors_in(["host dns.example.edu public 192.0.2.1"]) == []
  expect Contact { line: 1, mailbox: "DNS", domain: name("example.edu") }.name()
    == name("dns.example.edu")
}
