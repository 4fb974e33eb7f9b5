import ./fixtures { campus_of, errors_in }

test "each registered card gets its address, whether its host is public or private" {
  whole = campus_of([
    "host a.example.edu private 10.0.0.10=00:1b:21:00:00:01 10.0.0.11 10.0.1.1=00:1B:21:00:00:02",
    "host b.example.edu public 10.0.0.9=00-1b-21-00-00-03",
    "host c.example.edu public 10.0.0.8",
  ])
  expect file_text(whole.reservations) == """
    # Written by campus-zones. Edit the inventory, and not this file.
    host b.example.edu-001b21000003 \{
      hardware ethernet 00:1b:21:00:00:03;
      fixed-address 10.0.0.9;
      option host-name "b";
    }
    host a.example.edu-001b21000001 \{
      hardware ethernet 00:1b:21:00:00:01;
      fixed-address 10.0.0.10;
      option host-name "a";
    }
    host a.example.edu-001b21000002 \{
      hardware ethernet 00:1b:21:00:00:02;
      fixed-address 10.0.1.1;
      option host-name "a";
    }

    """
}

test "a device is registered once, however it's spelled" {
  first = "host a.example.edu public 10.0.0.1=00:1b:21:00:00:01"
  expect errors_in([first, "host b.example.edu public 10.0.0.2=00-1B-21-00-00-01"])
    == ["in:2: error: 00:1b:21:00:00:01 is already registered to a.example.edu"]
  expect errors_in(["{first} 10.0.0.2=00:1b:21:00:00:01"])
    == ["in:1: error: 00:1b:21:00:00:01 is already registered to a.example.edu"]
}

test "a card needs a hardware address and an IPv4 one" {
  expect errors_in(["host a.example.edu public 10.0.0.1="])
    == ["in:1: error: expected a card's hardware address, but found ''"]
  expect errors_in(["host a.example.edu public 2001:db8::1=00:1b:21:00:00:01"])
    == ["in:1: error: only an IPv4 address can be fixed to a card"]
}
