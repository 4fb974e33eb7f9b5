import ./fixtures { errors_in }

const two_domains = """
  zone example.org public ns.example.net
  host ns.a.example.edu public 192.0.2.1
  host ns.b.example.org public 192.0.2.2
  """

fn stuck(line: Int, zone: Str, side: Str) -> Text {
  "in:{line}: error: {zone} can't be reached from {side}, as the search for its servers leads into a loop"
}

test "departments in different domains can't depend only on each other" {
  expect errors_in([
    "department a.example.edu public ns.b.example.org",
    "department b.example.org public ns.a.example.edu",
    "department lab.a.example.edu public ns.example.net",
    two_domains,
  ])
    == [
      stuck(1, "a.example.edu", "inside"),
      stuck(2, "b.example.org", "inside"),
      stuck(3, "lab.a.example.edu", "inside"),
    ]
}

test "one server that can be found is enough for both, in whatever order they're listed" {
  expect errors_in([
    "department a.example.edu public ns.b.example.org",
    "department b.example.org public ns.a.example.edu {each("ns.example.net", "ns.b.example.org")}",
    two_domains,
  ]) == []
}

test "a private server is no help to the outside" {
  expect errors_in([
    "department a.example.edu public ns.b.example.org",
    "department b.example.org public ns.a.example.edu hidden.example.org",
    "host hidden.example.org private 192.0.2.3",
    two_domains,
  ]) == [stuck(1, "a.example.edu", "outside"), stuck(2, "b.example.org", "outside")]
}

test "nor can zones that are delegated by different departments depend only on each other" {
  expect errors_in([
    "department x.a.example.edu public ns.y.b.example.edu",
    "department y.b.example.edu public ns.x.a.example.edu",
    "department a.example.edu public ns.example.net",
    "department b.example.edu public ns.example.net",
    "host ns.x.a.example.edu public 192.0.2.1",
    "host ns.y.b.example.edu public 192.0.2.2",
  ]) == [stuck(1, "x.a.example.edu", "inside"), stuck(2, "y.b.example.edu", "inside")]
}

test "from outside, a top zone can't depend only on a zone that depends on it" {
  expect errors_in([
    "department a.example.edu public ns.example.org",
    "zone example.org public ns.a.example.edu",
    "host ns.a.example.edu public 192.0.2.1",
    "host ns.example.org public 192.0.2.2",
  ]) == [stuck(1, "a.example.edu", "outside"), stuck(2, "example.org", "outside")]
}

test "a registry may hold the address of a top zone's server, if that's in its own domain" {
  (first, second, mark) =
    each(("a.org", "b.org", "public"), ("org", "a.com", "public"), ("a.com", "a.org", "private"))
  expect errors_in([
    "zone {first} {mark} ns.{second}",
    "zone {second} {mark} ns.{first}",
    "host ns.{first} {mark} 192.0.2.1",
    "host ns.{second} {mark} 192.0.2.2",
  ]) == []
}
