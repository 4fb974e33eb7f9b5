import ./fixtures { campus_of, records_in }

test "a host goes in the most specific zone" {
  inside = campus_of([
    "zone cs.example.edu public ns.example.net",
    "host a.cs.example.edu public 192.0.2.1",
    "host cs.example.edu public 192.0.2.2",
    "host physics.example.edu public 192.0.2.3",
  ]).inside
  expect records_in(inside, "cs.example.edu")
    == ["@ NS ns.example.net.", "@ A 192.0.2.2", "a A 192.0.2.1"]
  expect records_in(inside, "example.edu")
    == ["@ NS ns.example.net.", "cs NS ns.example.net.", "physics A 192.0.2.3"]
}

test "an address's reverse record goes in the most specific network" {
  inside = campus_of([
    "zone 10.0.0.0/8 public ns.example.net",
    "zone 10.1.2.0/23 public ns.example.net",
    "zone 2001:db8::/112 public ns.example.net",
    "host a.example.edu public 10.1.3.255 10.1.4.0 2001:db8::ab 192.0.2.1",
  ]).inside
  expect records_in(inside, "3.1.10.in-addr.arpa")
    == ["@ NS ns.example.net.", "255 PTR a.example.edu."]
  expect records_in(inside, "2.1.10.in-addr.arpa") == ["@ NS ns.example.net."]
  expect records_in(inside, "10.in-addr.arpa").filter(record => record.contains("PTR"))
    == ["0.4.1 PTR a.example.edu."]
  expect records_in(inside, "0.".repeat(20) + "8.b.d.0.1.0.0.2.ip6.arpa")[1]
    == "b.a.0.0 PTR a.example.edu."
  expect records_in(inside, "example.edu").has("a A 192.0.2.1")
}

test "the zone above a department gets pointers, and just the helper addresses that it needs" {
  inside = campus_of([
    "department cs.example.edu public ns.cs.example.edu ns.example.edu ns.example.net",
    "department math.example.edu public ns.cs.example.edu",
    "department ai.cs.example.edu public ai.cs.example.edu",
    "host ns.example.edu public 192.0.2.1",
    "host ns.cs.example.edu public 192.0.2.2 2001:db8::2",
    "host www.cs.example.edu public 192.0.2.3",
    "host ai.cs.example.edu public 192.0.2.4",
  ]).inside
  expect records_in(inside, "example.edu") == [
    "@ NS ns.example.net.",
    "cs NS ns.cs.example.edu.",
    "cs NS ns.example.edu.",
    "cs NS ns.example.net.",
    "ns.cs A 192.0.2.2",
    "ns.cs AAAA 2001:db8::2",
    "math NS ns.cs.example.edu.",
    "ns A 192.0.2.1",
  ]
  expect records_in(inside, "cs.example.edu")[3..5]
    == ["ai NS ai.cs.example.edu.", "ai A 192.0.2.4"]
  expect records_in(inside, "math.example.edu") == ["@ NS ns.cs.example.edu."]
}

test "departments that serve each other can both be reached" {
  inside = campus_of([
    "department a.example.edu public ns.b.example.edu",
    "department b.example.edu public ns.a.example.edu",
    "host ns.a.example.edu public 192.0.2.1",
    "host ns.b.example.edu public 192.0.2.2",
  ]).inside
  expect records_in(inside, "example.edu").filter(record => record.contains(" A "))
    == ["ns.a A 192.0.2.1", "ns.b A 192.0.2.2"]
}

test "a department's network is delegated with no helper addresses" {
  inside = campus_of([
    "zone 10.0.0.0/8 public ns.example.net",
    "department 10.1.2.0/23 public ns.example.edu",
    "host ns.example.edu public 10.1.2.1",
  ]).inside
  expect records_in(inside, "10.in-addr.arpa")
    == ["@ NS ns.example.net.", "2.1 NS ns.example.edu.", "3.1 NS ns.example.edu."]
}

test "an alias names the host at the end of its chain, in any order and across zones" {
  inside = campus_of([
    "alias a.example.edu public b.example.org",
    "alias b.example.org public c.example.edu",
    "alias d.example.edu public a.example.edu",
    "host c.example.edu public 192.0.2.1",
    "zone example.org public ns.example.net",
  ]).inside
  expect records_in(inside, "example.edu")[1..]
    == ["a CNAME c.example.edu.", "c A 192.0.2.1", "d CNAME c.example.edu."]
  expect records_in(inside, "example.org")[1..] == ["b CNAME c.example.edu."]
}

test "an address in use is redirected to the smallest block that has it" {
  whole = campus_of([
    "zone 192.0.2.0/24 public ns.example.net",
    "department 192.0.2.64/26 public ns.example.org",
    "department 192.0.2.96/28 private ns.example.org",
    "host a.example.edu public 192.0.2.63 192.0.2.64 192.0.2.111 192.0.2.127",
    "host b.example.edu private 192.0.2.65",
  ])
  expect records_in(whole.inside, "96-28.2.0.192.in-addr.arpa")[1..] == ["111 PTR a.example.edu."]
  expect records_in(whole.inside, "2.0.192.in-addr.arpa")
    .has("111 CNAME 111.96-28.2.0.192.in-addr.arpa.")
  expect records_in(whole.outside, "2.0.192.in-addr.arpa")[1..] == [
    "63 PTR a.example.edu.",
    "64 CNAME 64.64-26.2.0.192.in-addr.arpa.",
    "127 CNAME 127.64-26.2.0.192.in-addr.arpa.",
    "64-26 NS ns.example.org.",
  ]
  expect records_in(whole.outside, "64-26.2.0.192.in-addr.arpa")[1..]
    == ["64 PTR a.example.edu.", "127 PTR a.example.edu."]
}
