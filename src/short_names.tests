import ./fixtures { errors_in }

test "a server's name is written in full" {
  expect errors_in([
    "department cs.example.edu public vault ns.cs",
    "host vault.example.edu private 192.0.2.1",
    "host ns.cs.example.edu public 192.0.2.2",
  ])
    == [
      "in:1: error: a server's name is written in full, so write vault.example.edu for vault",
      "in:1: error: a server's name is written in full, so write ns.cs.example.edu for ns.cs",
    ]
  expect errors_in(["department cs.example.edu public ns.example.net private"])
    == ["in:1: error: expected a server's full name, but found 'private'"]
}

test "a server's full name may look like a short one" {
  expect errors_in(["zone lan private lan", "host lan private 192.0.2.1"]) == []
  expect errors_in([
    "zone example.net.au public ns.example.net",
    "host ns.example.net.au public 192.0.2.1",
  ]) == []
}

test "no server or target may be short for an alias, be either public or private" {
  (start, rest, role) = each(
    ("mail example.edu", "10", "target"),
    ("service _a._tcp.example.edu", "0 0 1", "target"),
    ("zone example.org", "ns.example.net", "server"),
  )
  expect errors_in([
    "{start} {each("public", "private")} {rest} mx.net",
    "alias mx.net.example.edu {each("public", "private")} cdn.example.net",
  ]) == ["in:1: error: a {role}'s name is written in full, so write mx.net.example.edu for mx.net"]
}

test "a short end is refused on just the alias line that has it" {
  (end, meant) = each(
    ("vault", "vault.example.edu"),
    ("db.cs", "db.cs.example.edu"),
    ("www.cs", "www.cs.example.edu"),
    ("lms.ai", "lms.ai.cs.example.edu"),
    ("b.lab", "b.lab.example.edu"),
  )
  expect errors_in([
    "alias a.example.edu public b.lab.example.edu",
    "alias b.lab.example.edu {each("public", "private")} {end.upper_ascii()}{each("", ".")}",
    "mail example.edu public 10 a.example.edu",
    "department cs.example.edu public ns.example.net",
    "host vault.example.edu private 192.0.2.1",
    "host db.cs.example.edu public 192.0.2.2",
    "alias www.cs.example.edu private db.cs.example.edu",
    "alias lms.ai.cs.example.edu public lms.example.net",
  ]) == ["in:2: error: a target's name is written in full, so write {meant} for {end}"]
}

test "an alias may name a listed host or alias that looks short" {
  expect errors_in([
    "zone lan private lan",
    "host lan private 192.0.2.1",
    "alias a.lan private lan",
    "alias a.lan.example.edu private a.lan",
  ]) == []
}
