// Reads the inventory's text. Each line is checked by itself here, and not against the others.
import addr { Addr, Net }
import ./content { Content, Service }
import ./mac { Mac }
import ./names { Name }
import ./problems { Problem, Rejected }
import ./reverse
import ./txt { Txt }

const default_ttl = 3600

// A zone's file is NAME.zone or NAME.last, and a file's name can have 255 bytes.
const max_zone_name_bytes = 250

pub type Ttl = Int where 0 <= it <= 2_147_483_647  // RFC 2181, section 8
pub type Visibility = public | private

// Who runs a zone's servers.
pub table Operator | keyword: Str {
  office           | "zone"
  department       | "department"
}

pub data Contact { line: Int, mailbox: Text, domain: Name }

// The name that a reader sees in an SOA record. DNS takes the mailbox for one label, but dns\.cs
// gives away as much as dns.cs does.
pub fn Contact.name(self) -> Name {
  claim result.labels == @domain.labels + names.split(@mailbox.lower_ascii()).labels

  Name { labels: @domain.labels + names.split(@mailbox.lower_ascii()).labels }
}

// It has no bit set past its prefix, so a network has just one spelling.
pub type Network = Net where Net.new(it.first, it.prefix_length) == it

pub data Zone {
  line: Int,
  name: Name,
  network: Network?,  // As it's listed, so a /22's four zones all have the /22.
  visibility: Visibility,
  operator: Operator,
  servers: List<Name>,
}

// A registered network card, and the one of its host's addresses that it's given.
pub data Device { card: Mac, address: Addr }

pub data Host {
  line: Int,
  name: Name,
  visibility: Visibility,
  addresses: List<Addr>,
  devices: List<Device>,
}

pub data Alias { line: Int, name: Name, visibility: Visibility, target: Name }

// A mail, service or text line, which makes one record. Its visibility is the record's, and not the
// name's.
pub data Extra { line: Int, name: Name, visibility: Visibility, content: Content }

// Two lines with the same key would make the same record.
pub fn Extra.key(self) -> (Name, Content) { (@name, @content) }

pub type Inventory {
  pub readonly contact: Contact,
  pub readonly ttl: Ttl,
  pub readonly zones: List<Zone>,
  pub readonly hosts: List<Host>,
  pub readonly aliases: List<Alias>,
  pub readonly extras: List<Extra>,
}
  claim every host in @hosts { gives_own_addresses(host) }

pub spec fn gives_own_addresses(host: Host) -> Bool {
  every device in host.devices { host.addresses.has(device.address) }
}

type Entry =
  | contact(Contact)
  | ttl(Ttl)
  | zones(List<Zone>)
  | host(Host)
  | alias(Alias)
  | extra(Extra)

type BadLine { message: Text }

fn expected(what: Str, word: Str) -> BadLine {
  BadLine { message: "expected {what}, but found '{word}'" }
}

fn usage(form: Str) -> BadLine { BadLine { message: "write this line as: {form}" } }

fn has_repeats<T: Key + Copy>(items: [T]) -> Bool { Set.of(items).size < items.size }

fn forward_name(take name: Name) -> Name {
  if reverse.is_reserved(name) {
    fail BadLine { message: "{name} is a reverse name. Write a reverse zone as its network" }
  }

  name
}

fn parse_name(word: Str) -> Name {
  forward_name(names.parse(word) else fail expected("a name such as www.example.edu", word))
}

fn parse_service_name(word: Str) -> Name {
  if names.parse_with_underscores(word) is some(name)
      and name.labels[..] is [.., protocol, service]
      and protocol.starts_with("_")
      and service.starts_with("_") {
    return forward_name(name)
  }

  fail expected("a name such as _ldap._tcp.example.edu", word)
}

fn parse_text_name(word: Str) -> Name {
  name = names.parse_with_underscores(word)
  forward_name(name else fail expected("a name such as _dmarc.example.edu", word))
}

fn parse_zone_name(word: Str) -> Name {
  name = parse_name(word)
  size = "{name}".size
  if size > max_zone_name_bytes {
    fail BadLine {
      message: "a zone's name can have {max_zone_name_bytes} characters at most, and this one has {size}",
    }
  }

  name
}

fn parse_network(word: Str) -> Network {
  addr.parse_net(word) else fail expected("a network's first address and prefix length", word)
}

// There's no default, so that nothing is published because a word was forgotten.
fn parse_visibility(word: Str) -> Visibility {
  Visibility.from_name(word) else fail expected("public or private", word)
}

fn parse_address(word: Str) -> Addr {
  address = addr.parse(word) else fail expected("an IP address", word)

  // ::ffff:192.0.2.1 would be a second spelling of 192.0.2.1.
  if address.unmapped() != address or address.scope() is :unspecified | :multicast {
    fail BadLine { message: "{word} can't be a host's address" }
  }

  address
}

const mailbox_marks = ascii_set(".-_+")

fn is_mailbox(text: Str) -> Bool {
  1 <= text.size <= 63
    and text.bytes.all(byte => byte.is_letter() or byte.is_digit() or mailbox_marks.has(byte))
}

// The address is published as a domain name, whose first label is the mailbox.
fn parse_contact(line: Int, words: [Str]) -> Contact {
  [word] = words else fail usage("contact MAILBOX@DOMAIN")
  (mailbox, rest) = word.cut('@')
  domain = names.parse(rest else "")
  if domain is some(name)
      and is_mailbox(mailbox)
      and "{mailbox}.{name}".size <= names.max_name_bytes {
    return Contact { line, mailbox, domain: name }
  }

  fail expected("an e-mail address", word)
}

fn parse_ttl(words: [Str]) -> Ttl {
  [word] = words else fail usage("ttl SECONDS")
  if word.to_int() is some(number) and Ttl.of(number) is some(ttl) { return ttl }
  fail expected("a number of seconds from 0 to 2147483647", word)
}

fn parse_zones(line: Int, operator: Operator, words: [Str]) -> List<Zone> {
  if words.size < 3 {
    fail usage("{operator.keyword} NAME|NETWORK public|private SERVER...")
  }

  network: Network? = if words[0].has('/') { parse_network(words[0]) } else { none }
  zone_names: List<Name> = if network is some(listed) {
    reverse.zone_names(listed)
  } else {
    [parse_zone_name(words[0])]
  }

  visibility = parse_visibility(words[1])
  servers = words[2..].map(word => parse_name(word))
  if has_repeats(servers) { fail BadLine { message: "a server is listed twice" } }
  zone_names.map(name => Zone { line, name, network, visibility, operator, servers })
}

fn parse_device(address: Addr, word: Str) -> Device {
  if address is :v6(_, _) {
    fail BadLine { message: "only an IPv4 address can be fixed to a card" }
  }

  card = mac.parse(word) else fail expected("a card's hardware address", word)
  Device { card, address }
}

fn parse_host(line: Int, words: [Str]) -> Host {
  claim if succeeds { gives_own_addresses(result) }

  if words.size < 3 { fail usage("host NAME public|private ADDRESS[=MAC]...") }
  name = parse_name(words[0])
  visibility = parse_visibility(words[1])
  var addresses = List<Addr>(), devices = List<Device>()
  for word in words[2..] {
    (before, after) = word.cut('=')
    address = parse_address(before)
    addresses.push(address)
    if after is some(card) { devices.push(parse_device(address, card)) }
  }

  if has_repeats(addresses) { fail BadLine { message: "an address is listed twice" } }
  Host { line, name, visibility, addresses, devices }
}

fn parse_alias(line: Int, words: [Str]) -> Alias {
  [name, visibility, target] = words else fail usage("alias NAME public|private TARGET")
  Alias {
    line,
    name: parse_name(name),
    visibility: parse_visibility(visibility),
    target: parse_name(target),
  }
}

fn parse_number(word: Str) -> u16 {
  if word.to_u64() is some(number) and u16.of(number) is some(small) { return small }
  fail expected("a number from 0 to 65535", word)
}

fn parse_mail(line: Int, words: [Str]) -> Extra {
  [name, visibility, preference, target] =
    words else fail usage("mail NAME public|private PREFERENCE TARGET")

  Extra {
    line,
    name: parse_name(name),
    visibility: parse_visibility(visibility),
    content: :mail(parse_number(preference), parse_name(target)),
  }
}

fn parse_service(line: Int, words: [Str]) -> Extra {
  [name, visibility, priority, weight, port, target] =
    words else fail usage("service NAME public|private PRIORITY WEIGHT PORT TARGET")

  Extra {
    line,
    name: parse_service_name(name),
    visibility: parse_visibility(visibility),
    content: :service(
      Service {
        priority: parse_number(priority),
        weight: parse_number(weight),
        port: parse_number(port),
      },
      parse_name(target),
    ),
  }
}

// Reads all of a line that follows an opening quote.
fn parse_quoted(bytes: [u8]) -> Txt {
  var text = "", rest = bytes
  while not rest.starts_with(`"`) {
    (byte, size) = match rest {
      [] => fail BadLine { message: "the text has no closing quote" }
      ['\\', '"' | '\\', ..] => (rest[1], 2)
      ['\\', ..] => fail BadLine { message: `the only escapes in a text are \" and \\` }
      [first, ..] => (first, 1)
    }

    if not txt.is_printable(byte) {
      fail BadLine { message: "a text can only have printable ASCII characters" }
    }

    text.push(byte)
    rest = rest[size..]
  }

  if rest[1..].trim() is not [] | ['#', ..] {
    fail BadLine { message: "only a comment can follow the text's closing quote" }
  }

  Txt.of(text) else fail BadLine {
    message: "a text can have 1 to {txt.max_size} characters, and this one has {text.size}",
  }
}

// The words stop at any #, and have lost their spacing, so the text is read from the line's bytes.
fn parse_text(line: Int, words: [Str], bytes: [u8]) -> Extra {
  if words is [name, visibility, opening, ..]
      and opening.starts_with(`"`)
      and bytes.cut('"') is (_, some(quoted)) {
    return Extra {
      line,
      name: parse_text_name(name),
      visibility: parse_visibility(visibility),
      content: :text(parse_quoted(quoted)),
    }
  }

  fail usage(`text NAME public|private "TEXT"`)
}

// Returns none for a line that's blank or only a comment. A comment may be in any encoding.
fn parse_line(line: Int, bytes: [u8]) -> Entry? {
  claim if succeeds and result is some(:host(host)) { gives_own_addresses(host) }

  // Many editors show a bare CR as a line's end, so a comment could hide the entries after it.
  if bytes.trim().has('\r') {
    fail BadLine {
      message: "there's a carriage return inside this line, so save the file with LF or CR LF line ends",
    }
  }

  (uncommented, _) = bytes.cut('#')
  text = uncommented.utf8() else fail BadLine { message: "the line isn't UTF-8" }
  words = text.words().list()
  match try words.first() {
    "contact" => :contact(parse_contact(line, words[1..]))
    "ttl" => :ttl(parse_ttl(words[1..]))
    "zone" => :zones(parse_zones(line, :office, words[1..]))
    "department" => :zones(parse_zones(line, :department, words[1..]))
    "host" => :host(parse_host(line, words[1..]))
    "alias" => :alias(parse_alias(line, words[1..]))
    "mail" => :extra(parse_mail(line, words[1..]))
    "service" => :extra(parse_service(line, words[1..]))
    "text" => :extra(parse_text(line, words[1..], bytes.trim()))
    else =>
      fail expected("contact, ttl, zone, department, host, alias, mail, service or text", words[0])
  }
}

const byte_order_mark = "\u{feff}"

// Fails with every line that can't be read.
pub fn parse(input: [u8]) -> Inventory {
  var contact: Contact? = none, ttl: Ttl? = none
  var zones = List<Zone>(), hosts = List<Host>(), aliases = List<Alias>(), extras = List<Extra>()
  var found = List<Problem>()
  for index, bytes in (input.strip_prefix(byte_order_mark) else input).split('\n').list() {
    line = index + 1
    entry = parse_line(line, bytes) catch bad {
      found.push(Problem { line, message: bad.message })
      continue
    }

    match take entry else continue {
      :contact(given) if contact is none => contact = given
      :ttl(given) if ttl is none => ttl = given
      :contact(_) | :ttl(_) =>
        found.push(Problem { line, message: "this setting is already given" })
      :zones(covering) => zones.append(covering)
      :host(host) => hosts.push(host)
      :alias(alias) => aliases.push(alias)
      :extra(extra) => extras.push(extra)
    }
  }

  if not found.is_empty() { fail Rejected { problems: found } }
  if zones.is_empty() { fail lacks("zone") }
  Inventory {
    contact: contact else fail lacks("contact"),
    ttl: ttl else default_ttl,
    zones,
    hosts,
    aliases,
    extras,
  }
}

fn lacks(keyword: Str) -> Rejected {
  Rejected { problems: [Problem { line: none, message: "there's no {keyword} line" }] }
}
