import ./fixtures { campus_of }
import ./inventory

const example: [u8] = embed "../example/campus.hosts"

test "the example builds these files" {
  built = of_campus(campus.assemble(inventory.parse(example)), Files(), 1)
  expect built.keys().filter(path => not path.starts_with("inside/")).sorted() == [
    "dhcpd-hosts.conf",
    "outside/2.0.192.in-addr.arpa.zone",
    "outside/8.b.d.0.1.0.0.2.ip6.arpa.zone",
    "outside/departments/64-26.2.0.192.in-addr.arpa.zone",
    "outside/departments/cs.example.edu.zone",
    "outside/example.edu.zone",
  ]
  expect built.has("inside/10.in-addr.arpa.zone") and built.size == 12
}

test "a zone that changes as its serial runs out goes round to 0" {
  first = of_campus(campus_of([]), Files(), u32.max_value())
  second = of_campus(campus_of(["ttl 60"]), first, u32.max_value())
  expect first["outside/example.edu.zone"].contains("\n  4294967295 ; serial\n")
  expect second["outside/example.edu.zone"].contains("\n  0 ; serial\n")
}

// Changes one byte of the example, or cuts it short there.
test "a damaged inventory is refused, or builds files that the next build keeps" (
  position: u16,
  new_byte: u8?,
) {
  var input = copy example
  index = Int(position) % input.size
  if new_byte is some(byte) { input[index] = byte } else { input.truncate(index) }
  whole = campus.assemble(inventory.parse(input)) catch rejected {
    expect not rejected.problems.is_empty()
    return
  }

  built = of_campus(whole, Files(), 1)
  expect built.all((path, text) => is_ours(path, text))
  expect of_campus(whole, built, 2) == built
}

test "only the serial is kept of a zone that leaves a view, and only until it's back" {
  with_zone = campus_of(["zone example.org public ns.example.net"])
  first = of_campus(with_zone, Files(), 50)
  second = of_campus(campus_of(["zone example.org private ns.example.net"]), first, 60)
  expect second.keys().filter(path => path.contains("example.org")).sorted()
    == ["inside/example.org.zone", "retired/outside/example.org.last"]
  expect second["retired/outside/example.org.last"] == """
    ; Written by campus-zones. Edit the inventory, and not this file.
    $ORIGIN example.org.
      50 ; serial
    ; The zone will count on from this if it comes back.

    """
  expect of_campus(with_zone, second, 70).keys() == first.keys()
}

test "a zone doesn't leave if its serial is in doubt" {
  var last = of_campus(campus_of(["zone example.org public ns.example.net"]), Files(), 50)
  last["inside/departments/example.org.zone"] = zone_writer.heading("example.org")
  expect of_campus(campus_of([]), last, 60) fails Twice { .. }
  _ = last.swap_remove("inside/example.org.zone")
  expect of_campus(campus_of([]), last, 60) fails LostSerial { .. }
}

test "no text adds a record or disturbs a serial" (pieces: List<u8>) {
  odd = [
    `\"`,
    `\\`,
    " 7 ; serial",
    ")",
    "(",
    "#",
    " a IN A 192.0.2.1",
    "$INCLUDE a",
    "a".repeat(250),
  ]
  text = pieces.first_items(15).map(piece => odd[Int(piece) % odd.size]).join("")
  whole = campus_of(["text example.edu public \"{text} 9 ; serial\""])
  built = of_campus(whole, Files(), 50)
  path = "outside/example.edu.zone"
  expect built[path].strip_prefix(of_campus(campus_of([]), Files(), 50)[path]) is some(added)
    and added.count("\n") == 1
  expect zone_reader.serial_in(built[path]) == 50
  expect of_campus(whole, built, 60) == built
}

test "adding or removing a private mail, service or text line changes nothing outside" {
  public = "mail example.edu public 10 mx.example.net\ntext example.edu public \"b\""
  private = each(
    "mail example.edu private 5 mx.example.net",
    "service _a._tcp.example.edu private 0 0 1 a.example.net",
    `text example.edu private "a"`,
  )
  first = of_campus(campus_of([public]), Files(), 50)
  second = of_campus(campus_of([private, public]), first, 60)
  third = of_campus(campus_of([public]), second, 70)
  for later in [second, third] {
    expect later.keys() == first.keys()
    expect later.keys().filter(path => later[path] != first[path]) == ["inside/example.edu.zone"]
  }
}
