import ./fixtures { campus_of, errors_in, records_in, warnings_of }

// The outside can see none of a, b, c and d.
const hidden_targets = """
  host a.example.edu private 192.0.2.2
  host b.example.edu public 198.51.100.1
  host c.example.edu public 10.0.0.1
  alias d.example.edu public a.example.edu
  zone 198.51.100.0/24 private ns.example.net
  """

test "a public record stays inside with its target, and gets a warning" {
  (target, host) = each(("a", "a"), ("b", "b"), ("c", "c"), ("d", "a"))
  start = each("mail example.edu public 10", "service _a._tcp.example.edu public 0 0 1")
  whole = campus_of([
    "{start} {target}.example.edu",
    "mail example.edu public 20 mx.example.net",
    hidden_targets,
  ])
  expect records_in(whole.outside, "example.edu")[1..] == ["@ MX 20 mx.example.net."]
  expect warnings_of(whole)[0]
    == "in:1: warning: this record stays inside, as its target {host}.example.edu does"
}

test "public mail lines are refused if their name is left with no MX outside" {
  astray = "error: mail for example.edu would go astray, as the outside can't see"
  expect errors_in([
    "mail example.edu public 10 a.example.edu",
    "mail example.edu private 15 mx.example.net",
    "mail example.edu public 20 c.example.edu",
    "mail other.example.edu public 10 mx.example.net",
    hidden_targets,
  ])
    == [
      "in:1: {astray} a.example.edu or any other target",
      "in:3: {astray} c.example.edu or any other target",
    ]
  expect errors_in(["mail example.edu private 10 a.example.edu", hidden_targets]) == []
}
