import ./fixtures { errors_in }

test "a host has to be in a zone" {
  expect errors_in(["host example.edu public 192.0.2.1"]) == []
  expect errors_in(["host badexample.edu public 192.0.2.1"])
    == ["in:1: error: badexample.edu isn't in any zone"]
}

test "a name is listed once, however it's spelled" {
  expect errors_in(["host a.example.edu public 192.0.2.1", "host A.example.edu. private 192.0.2.2"])
    == ["in:2: error: a.example.edu is already on line 1"]
  expect errors_in(["zone a.edu public ns.b.net", "zone A.edu private ns.b.net"])
    == ["in:2: error: a.edu is already on line 1"]
}

test "an address has one host, however it's spelled" {
  expect errors_in([
    "host a.example.edu public 2001:db8::1",
    "host b.example.edu private 2001:DB8:0::01",
  ]) == ["in:2: error: 2001:db8::1 already belongs to a.example.edu"]
  expect errors_in(["host a.example.edu public 192.0.2.1 192.0.2.1"])
    == ["in:1: error: an address is listed twice"]
}

test "a server in one of our zones has to be a host" {
  zone = "zone example.org public ns.example.edu"
  expect errors_in([zone]) == ["in:1: error: the server ns.example.edu needs a host line"]
  expect errors_in([zone, "host ns.example.edu public 192.0.2.1"]) == []
}

test "a department needs a zone above it" {
  expect errors_in(["department example.org public ns.example.net"])
    == ["in:1: error: there's no zone above example.org to delegate it from"]
}
