import ./fixtures { campus_of, records_in }

test "a host goes in the most specific zone" {
  inside = campus_of([
    "zone cs.example.edu public ns.example.net",
    "host a.cs.example.edu public 192.0.2.1",
    "host cs.example.edu public 192.0.2.2",
    "host physics.example.edu public 192.0.2.3",
  ]).inside
  expect records_in(inside, "cs.example.edu")
    == ["@ NS ns.example.net.", "@ A 192.0.2.2", "a A 192.0.2.1"]
  expect records_in(inside, "example.edu") == ["@ NS ns.example.net.", "physics A 192.0.2.3"]
}
