import ./fixtures { campus_of }

fn text_of(lines: [Str], contact: Str = "dns") -> Text {
  whole = campus_of(lines)
  drafts(whole.inside, Contact { ..whole.contact, mailbox: contact }, whole.ttl)[0].with_serial(7)
}

test "a whole zone file" {
  lines = [
    "ttl 300",
    "host www.example.edu public 192.0.2.2 2001:db8::2",
    "host 10.lab.example.edu public 192.0.2.10",
    "host 9.lab.example.edu public 192.0.2.9",
    "host example.edu public 192.0.2.1",
  ]
  expect text_of(lines) == """
    ; Written by campus-zones. Edit the inventory, and not this file.
    $ORIGIN example.edu.
    $TTL 300
    @ IN SOA ns.example.net. dns.example.edu. (
      7 ; serial
      3600 ; refresh
      900 ; retry
      1209600 ; expire
      3600 ; how long a missing name is remembered
    )
    @                       IN NS    ns.example.net.
    @                       IN A     192.0.2.1
    9.lab                   IN A     192.0.2.9
    10.lab                  IN A     192.0.2.10
    www                     IN A     192.0.2.2
    www                     IN AAAA  2001:db8::2

    """
  expect text_of(lines.reversed()) == text_of(lines)
}

test "a dot in the contact's mailbox is escaped" {
  expect text_of([], contact: "net.ops").contains(` net\.ops.example.edu. (`)
}
