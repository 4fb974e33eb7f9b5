import ./fixtures { campus_of, error_in, errors_in, records_in }

const relay = """
  host mx.example.edu public 192.0.2.25
  alias smtp.example.edu public post.example.edu
  alias post.example.edu private mx.example.edu
  """

test "mail goes to a host, to the end of an alias's chain or elsewhere, in any order of lines" {
  lines = [
    "mail example.edu public 65535 mx.example.edu",
    "mail example.edu public 10 MX.example.net.",
    "mail example.edu public 10 smtp.example.edu",
    "mail example.edu private 9 mx.example.edu",
    "mail mx.example.edu public 0 mx.example.edu",
    relay,
  ]
  records = records_in(campus_of(lines).inside, "example.edu")
  expect records[1..7] == [
    "@ MX 9 mx.example.edu.",
    "@ MX 10 mx.example.edu.",
    "@ MX 10 mx.example.net.",
    "@ MX 65535 mx.example.edu.",
    "mx A 192.0.2.25",
    "mx MX 0 mx.example.edu.",
  ]
  expect records_in(campus_of(lines.reversed()).inside, "example.edu") == records
}

test "a department's mail record is only in its own zone" {
  inside = campus_of([
    "department cs.example.edu public ns.example.net",
    "mail cs.example.edu public 10 mx.example.net",
  ]).inside
  expect records_in(inside, "cs.example.edu")[1..] == ["@ MX 10 mx.example.net."]
  expect records_in(inside, "example.edu")[1..] == ["cs NS ns.example.net."]
}

test "a mail line has a preference from 0 to 65535" {
  expect error_in("mail example.edu public mx.example.edu", relay)
    == "write this line as: mail NAME public|private PREFERENCE TARGET"
  number = each("65536", "-1", "-0", "+1", "1.0", "ten", "18446744073709551616")
  expect error_in("mail example.edu public {number} mx.example.edu", relay)
    == "expected a number from 0 to 65535, but found '{number}'"
}

test "a record's name is in a forward zone, and isn't an alias's" {
  (keyword, rest) = each(("mail", "private 10 mx.example.edu"), ("text", `private "a"`))
  expect error_in("{keyword} example.org {rest}", relay) == "example.org isn't in any zone"
  expect error_in("{keyword} 10.in-addr.arpa {rest}\nzone 10.0.0.0/8 public ns.example.net", relay)
    .starts_with("10.in-addr.arpa is a reverse name")
  expect error_in("{keyword} smtp.example.edu {rest}", relay)
    == "smtp.example.edu is an alias on line 3, so it can have no other record"
}

test "a target is a host, an alias, or an outside name that a server could have" {
  start = each("mail example.edu private 10", "service _a._tcp.example.edu private 0 0 1")
  for target in ["gone.example.edu", "example.edu"] {
    expect error_in("{start} {target}", relay)
      == "the target {target} needs a host or an alias line"
  }

  for target in [".", "192.0.2.25", "_mx.example.net"] {
    expect error_in("{start} {target}", relay)
      == "expected a name such as www.example.edu, but found '{target}'"
  }

  expect error_in("{start} localhost", relay)
    == "expected a target's full name, but found 'localhost'"
  expect error_in("{start} 1.10.in-addr.arpa", relay).contains("is a reverse name")
  expect error_in("{start} a.cs\nhost a.cs.example.edu private 192.0.2.1", relay)
    == "a target's name is written in full, so write a.cs.example.edu for a.cs"
}

test "the later of two lines that make the same record is refused" {
  expect errors_in([
    "mail example.edu {each("public", "private")} 10 smtp.example.edu",
    "mail Example.edu. {each("public", "private")} 010 mx.example.edu",
    relay,
  ]) == ["in:2: error: example.edu gets the same record from line 1"]
}

test "a service has its priority, weight, port and target, in any order of lines" {
  lines = [
    "service _LDAP._tcp.dc._msdcs.example.edu public 10 0 65535 ldap.example.net",
    "service _ldap._tcp.dc._msdcs.example.edu public 9 2 389 smtp.example.edu",
    "service _ldap._tcp.dc._msdcs.example.edu public 9 2 636 mx.example.edu",
    relay,
  ]
  records = records_in(campus_of(lines).outside, "example.edu")
  expect records[1..4] == [
    "_ldap._tcp.dc._msdcs SRV 9 2 389 mx.example.edu.",
    "_ldap._tcp.dc._msdcs SRV 9 2 636 mx.example.edu.",
    "_ldap._tcp.dc._msdcs SRV 10 0 65535 ldap.example.net.",
  ]
  expect records_in(campus_of(lines.reversed()).outside, "example.edu") == records
}

test "a service line has three numbers from 0 to 65535" {
  expect error_in("service _a._tcp.example.edu public 0 389 mx.example.edu", relay)
    == "write this line as: service NAME public|private PRIORITY WEIGHT PORT TARGET"
  numbers = each("65536 0 0", "0 65536 0", "0 0 65536")
  expect error_in("service _a._tcp.example.edu public {numbers} mx.example.edu", relay)
    == "expected a number from 0 to 65535, but found '65536'"
}

test "a service's first two labels begin with an underscore" {
  name = each(
    "a._tcp.example.edu",
    "_a.tcp.example.edu",
    "a_._tcp.example.edu",
    "a._b._c.example.edu",
    "_a",
  )
  expect error_in("service {name} public 0 0 1 mx.example.edu", relay)
    == "expected a name such as _ldap._tcp.example.edu, but found '{name}'"
}

test "no other name has an underscore" {
  line = each(
    "mail a_b.example.edu public 10 mx.example.edu",
    "host a_b.example.edu public 192.0.2.1",
    "alias a_b.example.edu public mx.example.edu",
    "zone a_b.example.edu public mx.example.edu",
  )
  expect error_in(line, relay)
    == "expected a name such as www.example.edu, but found 'a_b.example.edu'"
}

test "a text is kept exactly, and a comment only starts outside its quotes" {
  quoted = each(`" "`, `"#"`, `"\\"`, `"\""`, `" Room #4,  \"Old Hall\" \\ 7 ; serial"`)
  ending = each("", " \r", "#", "\t# a \"caf\u{e9}\" \\")
  outside = campus_of(["text\t_A_.example.edu  public {quoted}{ending}"]).outside
  expect outside.extras.map((_, extra) => "{extra.name} {extra.content.value()}")
    == ["_a_.example.edu {quoted}"]
}

test "a name's texts follow its mail, in any order of lines, and their case counts" {
  lines = [
    `text example.edu public "a"`,
    `text example.edu public "A"`,
    "mail example.edu public 10 mx.example.net",
  ]
  records = records_in(campus_of(lines).outside, "example.edu")
  expect records[1..] == ["@ MX 10 mx.example.net.", `@ TXT "A"`, `@ TXT "a"`]
  expect records_in(campus_of(lines.reversed()).outside, "example.edu") == records
  expect errors_in([lines[0], `text example.edu private "a"`])
    == ["in:2: error: example.edu gets the same record from line 1"]
}

fn error_in_text(rest: Str) -> Text { error_in("text example.edu private {rest}", relay) }

test "a text is one quoted string of printable ASCII, with just two escapes" {
  for rest in ["", "a", `a "b"`, `# "a"`] {
    expect error_in_text(rest) == `write this line as: text NAME public|private "TEXT"`
  }

  for rest in [`"`, `"a\"`, `"a # b`, "\"a\r"] {
    expect error_in_text(rest) == "the text has no closing quote"
  }

  for rest in [`"a" "b"`, `"a"b`, `"a\\""`] {
    expect error_in_text(rest) == "only a comment can follow the text's closing quote"
  }

  for rest in [`"\n"`, `"\065"`, `"\;"`, `"a\`] {
    expect error_in_text(rest) == `the only escapes in a text are \" and \\`
  }

  for character in ["\t", "\u{0}", "\u{1f}", "\u{7f}", "\u{e9}", "#\u{e9}"] {
    expect error_in_text("\"{character}\"") == "a text can only have printable ASCII characters"
  }
}

test "a text has 1 to 4,000 characters, where an escape counts as one" {
  character = each("a", `\"`, `\\`)
  expect error_in_text("\"{character.repeat(each(1, 4000))}\"") == ""
  for size in [0, 4001] {
    expect error_in_text("\"{character.repeat(size)}\"")
      == "a text can have 1 to 4000 characters, and this one has {size}"
  }
}
