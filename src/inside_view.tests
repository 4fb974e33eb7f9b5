import ./fixtures { errors_in }

test "a host has to be in a zone" {
  expect errors_in(["host example.edu public 192.0.2.1"]) == []
  expect errors_in(["host badexample.edu public 192.0.2.1"])
    == ["in:1: error: badexample.edu isn't in any zone"]
}

test "a name is listed once, however it's spelled" {
  expect errors_in(["host a.example.edu public 192.0.2.1", "host A.example.edu. private 192.0.2.2"])
    == ["in:2: error: a.example.edu is also on line 1"]
  expect errors_in(["zone a.edu public ns.b.net", "zone A.edu private ns.b.net"])
    == ["in:2: error: a.edu is also on line 1"]
}

test "an address has one host, however it's spelled" {
  expect errors_in([
    "host a.example.edu public 2001:db8::1",
    "host b.example.edu private 2001:DB8:0::01",
  ]) == ["in:2: error: 2001:db8::1 already belongs to a.example.edu"]
  expect errors_in(["host a.example.edu public 192.0.2.1 192.0.2.1"])
    == ["in:1: error: an address is listed twice"]
}

const web_host = "host web.example.edu public 192.0.2.1"

test "an alias can't loop, or lead into a loop" {
  expect errors_in(["alias a.example.edu public a.example.edu"])
    == ["in:1: error: the alias a.example.edu leads into a loop"]
  expect errors_in([
    "alias a.example.edu public b.example.edu",
    "alias b.example.edu public c.example.edu",
    "alias c.example.edu public b.example.edu",
  ]).count(error => error.ends_with("leads into a loop")) == 3
}

test "an alias can't dangle in any of our zones" {
  end = each(
    "gone.example.edu",
    "example.edu",
    "gone.cs.example.edu",
    "gone.lan",
    "note.example.edu",
    "below.b.example.edu",
  )
  expect errors_in([
    "alias a.example.edu public b.example.edu",
    "alias b.example.edu public {end}",
    "department cs.example.edu public ns.example.net",
    "zone lan private ns.example.net",
    `text note.example.edu public "a"`,
  ])
    == [
      "in:1: error: the alias a.example.edu leads to {end}, which isn't a host in the inventory",
      "in:2: error: the alias b.example.edu leads to {end}, which isn't a host in the inventory",
    ]
}

test "an alias has its name to itself" {
  alias = "alias www.example.edu public web.example.edu"
  expect errors_in([web_host, alias, alias]) == ["in:3: error: www.example.edu is also on line 2"]
  expect errors_in([web_host, "alias web.example.edu public web.example.edu"])
    == ["in:2: error: web.example.edu is also on line 1"]
  expect errors_in([web_host, "alias example.edu public web.example.edu"])
    == ["in:2: error: example.edu is a zone's own name, so it can be a host but not an alias"]
  expect errors_in([web_host, alias, "zone example.org public www.example.edu"])
    == ["in:3: error: a server can't be an alias, so write web.example.edu for www.example.edu"]
}
