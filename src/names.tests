import ./fixtures { name }

test "a name has one spelling" {
  expect name("WWW.Example.EDU.") == name("www.example.edu")
  expect "{name("WWW.Example.EDU.")}" == "www.example.edu"
}

test "what isn't a host name is refused" {
  text =
    each("", ".", "a..edu", "a.edu..", "-a.edu", "a-.edu", "a_b.edu", "é.edu", "a;b", "10.0.0.1")
  expect parse(text) is none
}

test "a label may have 63 bytes, and a name 253" {
  label = "a".repeat(63)
  expect parse("{label}.edu") is not none
  expect parse("{label}a.edu") is none
  expect parse("{label}.{label}.{label}.{"a".repeat(61)}.") is not none
  expect parse("{label}.{label}.{label}.{"a".repeat(62)}") is none
}

test "the closest domain matches whole labels" {
  domains = Map.of_pairs([(name("cs.example.edu"), 1), (name("example.edu"), 2)])
  expect closest(domains, name("www.cs.example.edu")) == name("cs.example.edu")
  expect closest(domains, name("cs.example.edu")) == name("cs.example.edu")
  expect closest(domains, name("physics.example.edu")) == name("example.edu")
  expect closest(domains, name("edu")) is none
}
