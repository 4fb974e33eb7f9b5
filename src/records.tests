import ./fixtures { campus_of, records_in }

test "a host goes in the most specific zone" {
  inside = campus_of([
    "zone cs.example.edu public ns.example.net",
    "host a.cs.example.edu public 192.0.2.1",
    "host cs.example.edu public 192.0.2.2",
    "host physics.example.edu public 192.0.2.3",
  ]).inside
  expect records_in(inside, "cs.example.edu")
    == ["@ NS ns.example.net.", "@ A 192.0.2.2", "a A 192.0.2.1"]
  expect records_in(inside, "example.edu") == ["@ NS ns.example.net.", "physics A 192.0.2.3"]
}

test "an address's reverse record goes in the most specific network" {
  inside = campus_of([
    "zone 10.0.0.0/8 public ns.example.net",
    "zone 10.1.2.0/23 public ns.example.net",
    "zone 2001:db8::/112 public ns.example.net",
    "host a.example.edu public 10.1.3.255 10.1.4.0 2001:db8::ab 192.0.2.1",
  ]).inside
  expect records_in(inside, "3.1.10.in-addr.arpa")
    == ["@ NS ns.example.net.", "255 PTR a.example.edu."]
  expect records_in(inside, "2.1.10.in-addr.arpa") == ["@ NS ns.example.net."]
  expect records_in(inside, "10.in-addr.arpa").filter(record => record.contains("PTR"))
    == ["0.4.1 PTR a.example.edu."]
  expect records_in(inside, "0.".repeat(20) + "8.b.d.0.1.0.0.2.ip6.arpa")[1]
    == "b.a.0.0 PTR a.example.edu."
  expect records_in(inside, "example.edu").has("a A 192.0.2.1")
}
