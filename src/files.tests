import ./fixtures { campus_of }
import ./inventory

const example: [u8] = embed "../example/campus.hosts"

test "the example builds these files" {
  built = of_campus(campus.assemble(inventory.parse(example)), Files(), 1)
  expect built.keys().filter(path => not path.starts_with("inside/")).sorted() == [
    "dhcpd-hosts.conf",
    "outside/2.0.192.in-addr.arpa.zone",
    "outside/8.b.d.0.1.0.0.2.ip6.arpa.zone",
    "outside/departments/64-26.2.0.192.in-addr.arpa.zone",
    "outside/departments/cs.example.edu.zone",
    "outside/example.edu.zone",
  ]
  expect built.has("inside/10.in-addr.arpa.zone") and built.size == 12
}

test "a zone that changes as its serial runs out goes round to 0" {
  first = of_campus(campus_of([]), Files(), u32.max_value())
  second = of_campus(campus_of(["ttl 60"]), first, u32.max_value())
  expect first["outside/example.edu.zone"].contains("\n  4294967295 ; serial\n")
  expect second["outside/example.edu.zone"].contains("\n  0 ; serial\n")
}

// Changes one byte of the example, or cuts it short there.
test "a damaged inventory is refused, or builds files that the next build keeps" (
  position: u16,
  new_byte: u8?,
) {
  var input = copy example
  index = Int(position) % input.size
  if new_byte is some(byte) { input[index] = byte } else { input.truncate(index) }
  whole = campus.assemble(inventory.parse(input)) catch rejected {
    expect not rejected.problems.is_empty()
    return
  }

  built = of_campus(whole, Files(), 1)
  expect built.all((path, text) => is_ours(path, text))
  expect of_campus(whole, built, 2) == built
}

test "only the serial is kept of a zone that leaves a view, and only until it's back" {
  with_zone = campus_of(["zone example.org public ns.example.net"])
  first = of_campus(with_zone, Files(), 50)
  second = of_campus(campus_of(["zone example.org private ns.example.net"]), first, 60)
  expect second.keys().filter(path => path.contains("example.org")).sorted()
    == ["inside/example.org.zone", "retired/outside/example.org.last"]
  expect second["retired/outside/example.org.last"] == """
    ; Written by campus-zones. Edit the inventory, and not this file.
    $ORIGIN example.org.
      50 ; serial
    ; The zone will count on from this if it comes back.

    """
  expect of_campus(with_zone, second, 70).keys() == first.keys()
}

test "a zone doesn't leave if its serial is in doubt" {
  var last = of_campus(campus_of(["zone example.org public ns.example.net"]), Files(), 50)
  last["inside/departments/example.org.zone"] = zone_file.heading("example.org")
  expect of_campus(campus_of([]), last, 60) fails Twice { .. }
  _ = last.swap_remove("inside/example.org.zone")
  expect of_campus(campus_of([]), last, 60) fails LostSerial { .. }
}

test "no text adds a record or disturbs a serial" (pieces: List<u8>) {
  odd = [
    `\"`,
    `\\`,
    " 7 ; serial",
    ")",
    "(",
    "#",
    " a IN A 192.0.2.1",
    "$INCLUDE a",
    "a".repeat(250),
  ]
  text = pieces.first_items(15).map(piece => odd[Int(piece) % odd.size]).join("")
  whole = campus_of(["text example.edu public \"{text} 9 ; serial\""])
  built = of_campus(whole, Files(), 50)
  path = "outside/example.edu.zone"
  expect built[path].strip_prefix(of_campus(campus_of([]), Files(), 50)[path]) is some(added)
    and added.count("\n") == 1
  expect master_file.serial_in(built[path]) == 50
  expect of_campus(whole, built, 60) == built
}

test "adding or removing a private mail, service or text line changes nothing outside" {
  public = "mail example.edu public 10 mx.example.net\ntext example.edu public \"b\""
  private = each(
    "mail example.edu private 5 mx.example.net",
    "service _a._tcp.example.edu private 0 0 1 a.example.net",
    `text example.edu private "a"`,
  )
  first = of_campus(campus_of([public]), Files(), 50)
  second = of_campus(campus_of([private, public]), first, 60)
  third = of_campus(campus_of([public]), second, 70)
  for later in [second, third] {
    expect later.keys() == first.keys()
    expect later.keys().filter(path => later[path] != first[path]) == ["inside/example.edu.zone"]
  }
}

// Joins words with what a name server skips. Each comment has a serial in it.
fn with_gaps(words: [Text], choices: [u8], decoy: u32) -> Text {
  gaps: List<Text> = [
    "\n  ",
    " ",
    "\t",
    "\r\n",
    " ; serial\n",
    " ; was {decoy} ; serial\n",
    "\n  ; {decoy} ; serial\n  ",
    ";{decoy} ) \" \\\n",
    "\n; @ IN SOA a. b. ( {decoy} 1 2 3 4 )\n",
  ]
  var text = ""
  for at, word in words {
    text.add(gaps[Int(choices.get(at) else 0) % gaps.size] + word)
  }

  text
}

// Builds over a last file that has this text after its heading, and returns the zone's new file.
fn rebuilt(path: Str, rest: Str) -> Text {
  last = Map.of_pairs([(copy path, zone_file.heading("example.edu") + rest)])
  of_campus(campus_of([]), last, 0)["outside/example.edu.zone"]
}

fn is_next_after(text: Str, serial: u32) -> Bool {
  text.contains("(\n  {serials.next(serial, 0)} ; serial\n")
}

const zone = "outside/example.edu.zone"

test "the last serial is the SOA record's third field, however the file is laid out" (
  serial: u32,
  decoy: u32,
  choices: List<u8>,
) {
  other = each(
    "",
    "; {decoy} ; serial\n",
    "soa IN CNAME soa\n",
    "a IN TXT \"\\\" ( {decoy} ; serial\" \\( SOA\n",
    "a IN TXT (\n@ IN SOA a. b. {decoy} 1 2 3 4 )\n",
  )
  start = each("@ IN SOA", "example.edu. 1h in soa", "  IN 60 SOA", "@ SOA")
  fields: List<Text> = ["ns", `a\;b`, "{serial}", "1h", "900", "2w", "3600", ")"]
  record = "{start}({with_gaps(fields, choices, decoy)}"
  expect is_next_after(rebuilt(zone, "{other}{record}\n{other}"), serial)
}

test "an SOA record with a field too few or too many has no certain serial" (
  serial: u32,
  choices: List<u8>,
) {
  numbers = List.filled(each(0, 1, 4, 6, 7), "{serial}")
  record = "@ IN SOA a. b. ({with_gaps(numbers + [")"], choices, serial)}\n"
  expect rebuilt(zone, record) fails LostSerial { .. }
}

test "nor has a file with a bad number, or with no SOA record or two" {
  record = "@ IN SOA a. b. (\n  7 ; serial\n  1\n  2\n  3\n  4\n)\n"
  text = each(
    record.replace("7", each("4294967296", "-7", "+7", "7h", "7.0", "0x7", `"7"`)),
    "; {record}",
    record.replace("SOA", "TXT"),
    "{record}a IN A 192.0.2.1\n@ in soa a. b. 8 1 2 3 4",
    "{record}a IN TXT \"cut short\n@ IN TYPE6 \\# 0\n",
  )
  expect rebuilt(zone, text) fails LostSerial { .. }
}

test "a file that's cut short is refused unless it has all of its SOA record" {
  whole = of_campus(campus_of(["ttl 60", `text example.edu public "a"`]), Files(), 2027010700)[zone]
  rest = whole.trim_prefix(zone_file.heading("example.edu"))
  for size in 0..rest.size {
    if rest[..size].has(')') {
      expect is_next_after(rebuilt(zone, rest[..size]), 2027010700)
    } else {
      expect rebuilt(zone, rest[..size]) fails LostSerial { .. }
    }
  }
}

test "a retired zone's serial is the one number outside the comments" (
  serial: u32,
  decoy: u32,
  choices: List<u8>,
) {
  path = "retired/outside/example.edu.last"
  expect is_next_after(rebuilt(path, with_gaps(["{serial}", "\n"], choices, decoy)), serial)
  expect rebuilt(path, with_gaps(["{serial}", "{decoy}", "\n"], choices, decoy)) fails LostSerial {
    ..,
  }

  expect rebuilt(path, with_gaps(["\n"], choices, decoy)) fails LostSerial { .. }
  expect rebuilt(path, "  {serial}") fails LostSerial { .. }  // It may have been cut short.
}

test "a file is read by what it holds, and not by where it is" {
  path = each(zone, "retired/outside/example.edu.last")
  expect is_next_after(rebuilt(path, each("  7\n", "@ IN SOA a. b. 7 1 2 3 4\n  8\n")), 7)
}
