import ./fixtures { error_in, errors_in_file }

const heading = "contact dns@example.edu\nzone example.edu public ns.example.net\n"

test "reads each kind of line" {
  parsed = parse(heading + "ttl 60\nhost WWW.example.edu. private 192.0.2.1 2001:DB8:0::1")
  expect parsed.ttl == 60 and parsed.contact.mailbox == "dns"
  expect "{parsed.zones[0].name} {parsed.zones[0].servers[0]}" == "example.edu ns.example.net"
  [host] = parsed.hosts else panic("expected one host")
  expect host.line == 4 and host.visibility == :private and "{host.name}" == "www.example.edu"
  expect host.addresses.map(address => "{address}") == ["192.0.2.1", "2001:db8::1"]
}

test "comments, tabs and a Windows editor's marks are ignored" {
  text = "\u{feff}contact a@b.edu\r\n\r\n\tzone\tb.edu public ns.c.edu # caf"
  expect parse(concat([text, [0xe9]])).ttl == 3600
}

test "a bad line says what was expected" {
  expect error_in("host a.edu 10.0.0.1 10.0.0.2")
    == "expected public or private, but found '10.0.0.1'"
  expect error_in("host a.edu public")
    == "write this line as: host NAME public|private ADDRESS[=MAC]..."
  expect error_in("host a.edu public 10.0.0.01") == "expected an IP address, but found '10.0.0.01'"
  expect error_in("zone a.edu public b.edu B.edu") == "a server is listed twice"
  expect errors_in_file(heading + "contact a@b.edu")
    == ["in:3: error: this setting is already given"]
  expect error_in("contact a;b@c.edu") == "expected an e-mail address, but found 'a;b@c.edu'"
  expect error_in("ttl {each("-1", "2147483648", "1h")}")
    .starts_with("expected a number of seconds")
}

test "a line with too few words says how to write it" {
  expect error_in("zone a.edu public")
    == "write this line as: zone NAME|NETWORK public|private SERVER..."
  expect error_in("alias a.edu b.edu") == "write this line as: alias NAME public|private TARGET"
  expect error_in("contact") == "write this line as: contact MAILBOX@DOMAIN"
  expect error_in("contact dns") == "expected an e-mail address, but found 'dns'"
}

test "an address that no host can have is refused" {
  address = each("0.0.0.0", "::", "224.0.0.1", "ff02::1", "::ffff:192.0.2.1")
  expect error_in("host a.edu public {address}") == "{address} can't be a host's address"
}

test "every bad line is reported" {
  expect errors_in_file(concat(["ttl\n\n", [0xff]]))
    == ["in:1: error: write this line as: ttl SECONDS", "in:3: error: the line isn't UTF-8"]
}

test "an inventory needs a zone and a contact" {
  expect errors_in_file("") == ["in: error: there's no zone line"]
  expect errors_in_file("zone a.edu public b.net") == ["in: error: there's no contact line"]
}

test "a reverse zone is written as a network, with no host bits" {
  expect parse(heading + "zone 10.0.0.0/22 public a.net").zones.size == 5
  expect error_in("zone 10.0.1.0/22 public a.net")
    == "expected a network's first address and prefix length, but found '10.0.1.0/22'"
  name = each("arpa", "10.in-addr.arpa", "ip6.arpa")
  expect error_in("{each("zone", "host")} {name} public 10.0.0.1")
    == "{name} is a reverse name. Write a reverse zone as its network"
  expect error_in("zone home.arpa public a.net") == ""
}

test "a comment can't swallow the lines after a bare carriage return" {
  expect error_in("# printers\rhost a.example.edu public 192.0.2.1\r\n")
    == "there's a carriage return inside this line, so save the file with LF or CR LF line ends"
}

table LineEnd | bytes: Str {
  unix        | "\n"
  windows     | "\r\n"
  old_mac     | "\r"
}

test "however its lines end, an inventory is read in full or refused" (
  lines: List<(Bool, LineEnd)>,
) {
  var text = copy heading
  for at, (has_comment, end) in lines {
    text.add(
      "host h{at}.example.edu public 192.0.2.1{if has_comment { " # note" } else { "" }}{end.bytes}"
    )
  }

  parsed = parse(text) catch _ {
    expect lines.any(line => line.1 is :old_mac)
    return
  }

  expect parsed.hosts.size == lines.size
}
