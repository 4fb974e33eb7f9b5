import ./fixtures { campus_of, errors_in, records_in }

test "a server in one of our zones has to be a host" {
  zone = "zone example.org public ns.example.edu"
  expect errors_in([zone]) == ["in:1: error: the server ns.example.edu needs a host line"]
  expect errors_in([zone, "host ns.example.edu public 192.0.2.1"]) == []
}

test "a public zone needs a server that the outside can see" {
  expect errors_in([
    "zone example.org public ns.example.edu",
    "host ns.example.edu private 192.0.2.1",
  ]) == ["in:1: error: example.org is public, but the outside can't see any of its servers"]
}

test "a department needs a zone above it" {
  expect errors_in(["department example.org public ns.example.net"])
    == ["in:1: error: there's no zone above example.org to delegate it from"]
}

test "a block needs a zone above it, whoever runs it" {
  expect errors_in(["zone 192.0.2.0/25 public ns.example.net"])
    == ["in:1: error: there's no zone above 0-25.2.0.192.in-addr.arpa to delegate it from"]
}

// README.md shows this.
test "a department runs one /24 of a /22 as a zone, which the registry delegates" {
  lines: List<Str> = [
    "zone 198.51.100.0/23 public ns1.example.edu",
    "zone 198.51.102.0/24 public ns1.example.edu",
    "department cs.example.edu public ns.cs.example.edu",
    "host ns1.example.edu public 198.51.100.1",
    "host ns.cs.example.edu public 198.51.103.1",
  ]
  theirs = "198.51.103.0/24 public ns.cs.example.edu"
  zone = "103.51.198.in-addr.arpa"
  expect records_in(campus_of([lines.join("\n"), "zone {theirs}"]).outside, zone)
    == ["@ NS ns.cs.example.edu.", "1 PTR ns.cs.example.edu."]
  expect errors_in([lines.join("\n"), "department {theirs}"])
    == ["in:6: error: there's no zone above {zone} to delegate it from"]
  expect errors_in(["zone 198.51.100.0/22 public ns1.example.edu", "zone {theirs}"])
    == ["in:2: error: {zone} is also on line 1"]
}
