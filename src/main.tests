// These tests run the real main on a simulated machine. They're grouped by subject, after what the
// groups share.
import file_details
import server/scenarios {
  CommandResult, check_all_or_nothing, check_concurrent, main_host, read_file, run_command,
  write_file,
}
import sim
import ./zone_reader
import ./zone_writer

// The lines that a test adds to this count from 5.
const small_campus = """
  contact dns@example.edu
  zone example.edu public ns.example.edu
  zone 192.0.2.0/24 public ns.example.edu
  host ns.example.edu public 192.0.2.1

  """

// Its contact's mailbox has a dot. The lines that a test adds to this count from 5.
const admin_campus = """
  contact dns.admin@example.edu
  zone example.edu public ns1.example.edu
  zone 192.0.2.0/24 public ns1.example.edu
  host ns1.example.edu public 192.0.2.1

  """

// The lines that a test adds to this count from 6.
const web_campus = admin_campus + "host web.example.edu public 192.0.2.10\n"

// The lines that a test adds to this count from 9.
const mail_campus = """
  contact dns.admin@example.edu
  zone example.edu public ns1.example.edu
  zone 192.0.2.0/24 public ns1.example.edu
  zone 2001:db8::/32 public ns1.example.edu
  host ns1.example.edu public 192.0.2.1
  host mx.example.edu public 192.0.2.25
  host vault.example.edu private 192.0.2.5 2001:db8::5
  alias smtp.example.edu public mx.example.edu

  """

const second_zone = "zone example.org public ns.example.edu\n"
const second_host = "host a.example.edu public 192.0.2.2\n"

// Runs a test's commands on a machine whose file `in` holds `small_campus`.
fn with_tool(scene: fn()) {
  scenarios.run(main, autostart: false, files: [("in", small_campus)], scene)
}

// Runs a command once the file `in` holds one of the inventories above, and then these lines.
fn run_on(start: Str, command: Str, lines: [Str]) -> CommandResult {
  write_file("in", start + lines.join("\n"))
  run_command(command)
}

fn counts(inside: Str, outside: Str) -> Text {
  "inside: {inside}\noutside: {outside}\ndhcp: 0 fixed addresses\n"
}

// Returns the values of a built zone's records of one type.
fn values_in(zone: Str, kind: Str) -> List<Text> {
  text = read_file("out/{zone}.zone") else panic("it was built")
  text.lines().filter_map(line => line.cut_text(" IN {kind} ").1.map(value => copy value.trim()))
}

fn serial_of(path: Str) -> u32? { zone_reader.serial_in(try read_file("out/{path}.zone")) }

// ---- Summaries, messages and exit codes ----

test "check counts what a good inventory holds" with scenarios {
  with_tool(() => {
    write_file("in", small_campus + "alias a.example.edu private ns.example.edu")
    stdout = "inside: 2 zones, 1 host, 1 alias\noutside: 2 zones, 1 host, 0 aliases\ndhcp: 0 fixed addresses\n"
    expect run_command("check in") == CommandResult { stdout }
  })
}

test "both views have the three counts, even if the only line is private" with scenarios {
  with_tool(() => {
    expect run_on(mail_campus, "check in", [`text example.edu private "a"`]).stdout == counts(
      "3 zones, 3 hosts, 1 alias, 0 MX, 0 SRV, 1 TXT",
      "3 zones, 2 hosts, 1 alias, 0 MX, 0 SRV, 0 TXT",
    )
  })
}

test "a large count of records has commas, as the other counts do" with scenarios {
  with_tool(() => {
    lines = List.filled_by(1000, at => "mail example.edu public {at} mx.example.edu").join("\n")
    expect run_on(mail_campus, "check in", [lines]).stdout.count(", 1,000 MX, 0 SRV, 0 TXT\n") == 2
  })
}

test "a warning doesn't stop a build" with scenarios {
  with_tool(() => {
    write_file("in", small_campus + "host a.example.edu public 192.0.3.1")
    built = run_command("build in out")
    expect built.exit_code == 0
    expect built.stderr
      == "in:5: warning: 192.0.3.1 isn't in any reverse zone, so it gets no reverse record\n"
  })
}

test "a bad inventory exits with 1, and can't send codes to the terminal" with scenarios {
  with_tool(() => {
    write_file("in", small_campus + "host a.example.edu \u{1b}[31m 192.0.2.2")
    stderr = "in:5: error: expected public or private, but found '\u{fffd}[31m'\n"
    expect run_command("check in") == CommandResult { exit_code: 1, stderr }
  })
}

test "a mistake is printed once, however many zones its line makes" with scenarios {
  with_tool(() => {
    write_file("in", small_campus + "zone 198.51.0.0/17 public nsx.example.edu nsa.example.edu")
    stderr = """
      in:5: error: the server nsx.example.edu needs a host line
      in:5: error: the server nsa.example.edu needs a host line

      """
    expect run_command("check in") == CommandResult { exit_code: 1, stderr }
  })
}

test "a missing file or a bad command line exits with 2" with scenarios {
  with_tool(() => {
    expect run_command("check x")
      == CommandResult { exit_code: 2, stderr: "campus-zones: \"x\": no such file or folder\n" }
    expect run_command("check").exit_code == 2
  })
}

// ---- Hosts, devices and aliases ----

test "an inventory with CR LF line ends builds both views and the fixed addresses" with scenarios {
  lines = """
    zone 198.51.100.0/22 public ns1.example.edu # four zones
    zone 10.0.0.0/8 private ns1.example.edu
    host web.example.edu public 198.51.103.255=00-1B-21-0A-0B-0D 10.0.0.10
    host printer.example.edu private 10.0.5.7=00:1b:21:0a:0b:0c

    """
  with_tool(() => {
    write_file("in", (admin_campus + lines).replace("\n", "\r\n"))
    stdout = "inside: 7 zones, 3 hosts, 0 aliases\noutside: 6 zones, 2 hosts, 0 aliases\ndhcp: 2 fixed addresses\n"
    expect run_command("build in out --serial 100") == CommandResult { stdout }
    fixed = read_file("out/dhcpd-hosts.conf") else panic("it was built")
    expect fixed.lines().filter(line => line.starts_with("host") or line.contains("fixed")) == [
      `host printer.example.edu-001b210a0b0c {`,
      "  fixed-address 10.0.5.7;",
      `host web.example.edu-001b210a0b0d {`,
      "  fixed-address 198.51.103.255;",
    ]
    expect values_in("outside/example.edu", "A") == ["192.0.2.1", "198.51.103.255"]
    expect values_in("outside/103.51.198.in-addr.arpa", "PTR") == ["web.example.edu."]
    expect read_file("out/outside/10.in-addr.arpa.zone") is none
  })
}

test "a repeated card, or an alias that loops or dangles, is an error on its line" with scenarios {
  (first, second, message) = each(
    (
      "host a.example.edu public 192.0.2.2=00:1b:21:0a:0b:0c",
      "host b.example.edu private 192.0.2.3=00-1B-21-0A-0B-0C",
      "in:6: error: 00:1b:21:0a:0b:0c is already registered",
    ),
    (
      "alias a.example.edu public b.example.edu",
      "alias b.example.edu private a.example.edu",
      "in:5: error: the alias a.example.edu leads into a loop",
    ),
    (
      "department cs.example.edu public ns1.example.edu",
      "alias www.example.edu public gone.cs.example.edu",
      "in:6: error: the alias www.example.edu leads to gone.cs.example.edu",
    ),
  )
  with_tool(() => {
    refusal = run_on(admin_campus, "check in", [first, second])
    expect refusal.exit_code == 1 and refusal.stdout == "" and refusal.stderr.starts_with(message)
  })
}

// ---- Mail, service and text records ----

test "each view gets its mail, service and text records, and counts them" with scenarios {
  with_tool(() => {
    built = run_on(mail_campus, "build in out", [
      "department cs.example.edu public ns1.example.edu",
      "mail example.edu public 10 smtp.example.edu",
      "mail example.edu public 20 mx.example.net",
      "mail example.edu private 5 vault.example.edu",
      "mail cs.example.edu public 65535 mx.example.edu",
      "service _submission._tcp.example.edu public 0 1 587 smtp.example.edu",
      "service _ldap._tcp.dc._msdcs.example.edu private 0 100 389 vault.example.edu",
      `text example.edu public "v=spf1 mx ip4:192.0.2.0/24 ip6:2001:db8::/32 -all"`,
      `text _dmarc.example.edu public "v=DMARC1; p=reject"`,
    ])
    stdout = counts(
      "4 zones, 3 hosts, 1 alias, 4 MX, 2 SRV, 2 TXT",
      "4 zones, 2 hosts, 1 alias, 3 MX, 1 SRV, 2 TXT",
    )
    expect built == CommandResult { stdout }
    expect values_in("inside/example.edu", "MX")
      == ["5 vault.example.edu.", "10 mx.example.edu.", "20 mx.example.net."]
    expect values_in("outside/example.edu", "MX") == ["10 mx.example.edu.", "20 mx.example.net."]
    for folder in ["inside", "outside"] {
      expect values_in("{folder}/departments/cs.example.edu", "MX") == ["65535 mx.example.edu."]
    }
  })
}

test "texts are built as quoted strings" with scenarios {
  (first, second) = ("A".repeat(254) + `\"`, "b".repeat(45))
  room = `"Room #4,  \"Old Hall\" \\ 7 ; serial"`
  harmless = `"myvault.example.edu ip4:192.0.2.50 ip6:2001:db8::50"`
  with_tool(() => {
    built = run_on(mail_campus, "build in out", [
      "text s1._domainkey.example.edu public \"{first}{second}\"",
      "text mx.example.edu public {room} # a comment",
      "text example.edu public {harmless}",
      `text example.edu private "backups go to vault.example.edu at 192.0.2.5"`,
    ])
    stdout = counts(
      "3 zones, 3 hosts, 1 alias, 0 MX, 0 SRV, 4 TXT",
      "3 zones, 2 hosts, 1 alias, 0 MX, 0 SRV, 3 TXT",
    )
    expect built == CommandResult { stdout }
    expect values_in("outside/example.edu", "TXT") == [harmless, "\"{first}\" \"{second}\"", room]
  })
}

test "a mail or text line that's refused is an error on that line" with scenarios {
  (line, lines) = each(
    (
      10,
      """
        host relay.example.edu public 10.0.0.25
        mail example.edu public 10 relay.example.edu
        mail example.edu private 20 mx.example.edu
        """,
    ),
    (9, `text example.edu public "v=spf1 a:VAULT.example.edu. -all"`),
    (9, `text example.edu public "myvault.example.edu vault.example.edu.example.net"`),
    (9, `text example.edu public "v=spf1 ip6:2001:DB8:0::5/128 -all"`),
    (
      10,
      "mail example.edu public 10 mx.example.edu\nmail Example.edu. private 10 smtp.example.edu",
    ),
    (9, `text smtp.example.edu private "our relay"`),
  )
  command = each("check in", "build in out")
  with_tool(() => {
    refusal = run_on(mail_campus, command, [lines])
    expect refusal.exit_code == 1 and refusal.stdout == ""
    expect refusal.stderr.starts_with("in:{line}: error: ") and refusal.stderr.count("\n") == 1
  })
}

// ---- Hosted services ----

const hosted_lms = "alias lms.example.edu public campus.hosting.example.net"
const hosted_smtp = "alias smtp.example.edu public in.mail.example.net"

test "moving an alias to a hosted service changes just its own zone" with scenarios {
  stdout = counts("2 zones, 2 hosts, 2 aliases", "2 zones, 2 hosts, 2 aliases")
  with_tool(() => {
    for (serial, end) in [(u32(100), "web.example.edu"), (200, "www.example.edu.cdn.example.net")] {
      built = run_on(web_campus, "build in out --serial {serial}", [
        hosted_lms,
        "alias www.example.edu public {end}",
      ])
      expect built == CommandResult { stdout }
      for folder in ["inside", "outside"] {
        (forward, backward) = ("{folder}/example.edu", "{folder}/2.0.192.in-addr.arpa")
        expect values_in(forward, "CNAME") == ["campus.hosting.example.net.", "{end}."]
        expect values_in(forward, "A") == ["192.0.2.1", "192.0.2.10"]
        expect values_in(backward, "PTR") == ["ns1.example.edu.", "web.example.edu."]
        expect serial_of(forward) == serial and serial_of(backward) == 100
      }
    }
  })
}

test "mail and services go through an alias to a hosted service" with scenarios {
  with_tool(() => {
    built = run_on(web_campus, "build in out", [
      hosted_smtp,
      "mail example.edu public 10 smtp.example.edu",
      "service _submission._tcp.example.edu public 0 1 587 smtp.example.edu",
    ])
    both = "2 zones, 2 hosts, 1 alias, 1 MX, 1 SRV, 0 TXT"
    expect built == CommandResult { stdout: counts(both, both) }
    for folder in ["inside", "outside"] {
      expect values_in("{folder}/example.edu", "MX") == ["10 in.mail.example.net."]
      expect values_in("{folder}/example.edu", "SRV") == ["0 1 587 in.mail.example.net."]
    }
  })
}

test "a hosted service and its alias make the same mail record" with scenarios {
  with_tool(() => {
    refusal = run_on(web_campus, "check in", [
      hosted_smtp,
      "mail example.edu public 10 smtp.example.edu",
      "mail example.edu public 10 in.mail.example.net",
    ])
    stderr = "in:8: error: example.edu gets the same record from line 7\n"
    expect refusal == CommandResult { exit_code: 1, stderr }
  })
}

// ---- Short names ----

test "a hosted service's name is written in full" with scenarios {
  (first, second, message) = each(
    (
      hosted_lms,
      "alias www.example.edu public hosting",
      "expected a target's full name, but found 'hosting'",
    ),
    (
      "alias www.cs.example.edu public web.example.edu",
      "alias computing.example.edu public www.cs",
      "a target's name is written in full, so write www.cs.example.edu for www.cs",
    ),
  )
  command = each("check in", "build in out")
  with_tool(() => {
    expect run_on(web_campus, command, [first, second])
      == CommandResult { exit_code: 1, stderr: "in:7: error: {message}\n" }
  })
}

test "a server or a mail target that's short for an alias is refused" with scenarios {
  (alias, line, message) = each(
    (
      "alias smtp.cs.example.edu public in.mail.example.net",
      "mail example.edu public 10 smtp.cs",
      "a target's name is written in full, so write smtp.cs.example.edu for smtp.cs",
    ),
    (
      "alias dns.cs.example.edu public ns1.example.edu",
      "department cs.example.edu public ns1.example.edu dns.cs",
      "a server's name is written in full, so write dns.cs.example.edu for dns.cs",
    ),
  )
  command = each("check in", "build in out")
  with_tool(() => {
    expect run_on(web_campus, command, [alias, line])
      == CommandResult { exit_code: 1, stderr: "in:7: error: {message}\n" }
  })
}

// ---- Limits ----

// Returns a name in example.edu that has this many characters.
fn long_name(size: Int) -> Text {
  "{"{"a".repeat(63)}.".repeat(3)}{"b".repeat(size - 204)}.example.edu"
}

test "check and build both refuse a zone whose name is over 250 characters" with scenarios {
  command = each("check in", "build in out")
  keyword = each("zone", "department")
  with_tool(() => {
    write_file("in", small_campus + "{keyword} {long_name(251)} public ns.example.edu")
    stderr = "in:5: error: a zone's name can have 250 characters at most, and this one has 251\n"
    expect run_command(command) == CommandResult { exit_code: 1, stderr }
  })
}

test "a zone whose name has 250 characters builds, retires and comes back" with scenarios {
  name = long_name(250)
  with_tool(() => {
    write_file("more", small_campus + "zone {name}. public ns.example.edu")
    expect run_command("build more out --serial 50").exit_code == 0
    expect run_command("build in out --serial 10").exit_code == 0
    expect serial_of("outside/{name}") is none
    expect run_command("build more out --serial 10").exit_code == 0
    expect serial_of("outside/{name}") == 51
  })
}

test "the line that takes a name's texts past 65,000 is refused" with scenarios {
  var lines = ""
  for at, letter in "abcdefghijklmnop".char_list() {
    visibility = if at % 2 == 0 { "private" } else { "public" }
    lines.add("text big.example.edu {visibility} \"{"{letter}".repeat(4000)}\"\n")
  }

  lines.add(
    "text big.example.edu public \"{"q".repeat(490)}\"\ntext example.edu public \"another name\""
  )
  command = each("check in", "build in out")
  with_tool(() => {
    expect run_on(web_campus, command, [lines]).exit_code == 0
    stderr = "in:24: error: the texts of big.example.edu can total 65,000, counting each as its characters plus 30, and this one makes 65,031\n"
    expect run_on(web_campus, command, [lines, `text BIG.example.edu. private "z"`])
      == CommandResult { exit_code: 1, stderr }
  })
}

// ---- Secrets ----

test "a private host changes nothing outside, not even a serial" with scenarios {
  with_tool(() => {
    expect run_command("build in out --serial 50").exit_code == 0
    before = read_file("out/outside/example.edu.zone")
    write_file("in", small_campus + "host vault.example.edu private 192.0.2.2")
    expect run_command("build in out --serial 60").exit_code == 0
    expect serial_of("inside/example.edu") == 60 and serial_of("inside/2.0.192.in-addr.arpa") == 60
    expect serial_of("outside/example.edu") == 50
      and serial_of("outside/2.0.192.in-addr.arpa") == 50
    expect read_file("out/outside/example.edu.zone") == before
  })
}

test "records with hidden targets are built for the inside alone, with warnings" with scenarios {
  with_tool(() => {
    built = run_on(mail_campus, "build in out", [
      "alias dir.example.edu private vault.example.edu",
      "service _ldap._tcp.example.edu public 0 0 389 dir.example.edu",
      "mail example.edu public 10 mx.example.edu",
      "mail example.edu public 20 vault.example.edu",
    ])
    stdout = counts(
      "3 zones, 3 hosts, 2 aliases, 2 MX, 1 SRV, 0 TXT",
      "3 zones, 2 hosts, 1 alias, 1 MX, 0 SRV, 0 TXT",
    )
    warning = "warning: this record stays inside, as its target vault.example.edu does"
    expect built == CommandResult { stdout, stderr: "in:10: {warning}\nin:12: {warning}\n" }
  })
}

test "a public alias skips a private one on its way to a hosted service" with scenarios {
  with_tool(() => {
    built = run_on(web_campus, "build in out", [
      "alias jobs.example.edu public hr.example.edu",
      "alias hr.example.edu private Board.Example.COM.",
    ])
    stdout = counts("2 zones, 2 hosts, 2 aliases", "2 zones, 2 hosts, 1 alias")
    expect built == CommandResult { stdout }
    expect values_in("inside/example.edu", "CNAME") == ["board.example.com.", "board.example.com."]
    expect values_in("outside/example.edu", "CNAME") == ["board.example.com."]
    expect read_file("out/outside/example.edu.zone") is some(text) and text.contains("\njobs ")
  })
}

const hosted_hr = "alias hr.example.edu private hr.example.edu.cdn.example.net"

test "a public line is refused if its chain ends at a name that spells a secret" with scenarios {
  (lines, message) = each(
    (
      "{hosted_hr}\nalias jobs.example.edu public hr.example.edu",
      "in:7: error: publishing hr.example.edu.cdn.example.net would reveal hr.example.edu",
    ),
    (
      """
        host vault.example.edu private 192.0.2.20
        alias smtp.example.edu private in.VAULT.example.edu.mail.example.net.
        mail example.edu public 10 smtp.example.edu
        """,
      "in:8: error: publishing in.vault.example.edu.mail.example.net would reveal vault.example.edu",
    ),
  )
  command = each("check in", "build in out")
  with_tool(() => {
    expect run_on(web_campus, command, [lines])
      == CommandResult { exit_code: 1, stderr: "{message}, which is private on line 6\n" }
  })
}

test "private lines may spell a secret, and public ones may look like one" with scenarios {
  with_tool(() => {
    built = run_on(web_campus, "build in out", [
      "zone corp private ns1.example.edu",
      "host vault.example.edu private 192.0.2.5",
      hosted_hr,
      "alias safe.example.edu private vault.example.edu.cdn.example.net",
      "alias a.example.edu public myvault.example.edu.cdn.example.net",
      "alias b.example.edu public vault.example.education.example.net",
      "alias c.example.edu public www.corp.example.net",
      "mail example.edu private 10 hr.example.edu",
    ])
    stdout = counts(
      "3 zones, 3 hosts, 5 aliases, 1 MX, 0 SRV, 0 TXT",
      "2 zones, 2 hosts, 3 aliases, 0 MX, 0 SRV, 0 TXT",
    )
    expect built == CommandResult { stdout }
    expect values_in("outside/example.edu", "CNAME") == [
      "myvault.example.edu.cdn.example.net.",
      "vault.example.education.example.net.",
      "www.corp.example.net.",
    ]
  })
}

test "a public alias that stays inside may spell a secret, and gets a warning" with scenarios {
  with_tool(() => {
    checked = run_on(admin_campus, "check in", [
      "host vault.example.edu private 192.0.2.20",
      "alias vault.example.edu.old.example.edu public vault.example.edu",
    ])
    stdout = counts("2 zones, 2 hosts, 1 alias", "2 zones, 1 host, 0 aliases")
    stderr = "in:6: warning: vault.example.edu.old.example.edu stays inside, as its host vault.example.edu does\n"
    expect checked == CommandResult { stdout, stderr }
  })
}

test "the contact can't spell a secret, if the outside is told of it" with scenarios {
  contact = each("dns@vault.lan.example.net", "Vault@lan.example.net", "vault.lan@example.net")
  lines = """
    contact {contact}
    zone lan private ns.example.net
    host vault.lan private 192.0.2.1

    """
  name = contact.replace("@", ".").lower_ascii()
  with_tool(() => {
    write_file("in", lines)
    expect run_command("check in").exit_code == 0
    write_file("in", lines + "zone example.edu public ns.example.net")
    stderr = "in:1: error: publishing {name} would reveal vault.lan, which is private on line 3\n"
    expect run_command("check in") == CommandResult { exit_code: 1, stderr }
  })
}

test "the dots in the contact's mailbox part labels" with scenarios {
  with_tool(() => {
    stderr = "in:1: error: publishing dns.admin.example.edu would reveal admin.example.edu, which is private on line 5\n"
    expect run_on(admin_campus, "check in", ["host admin.example.edu private 192.0.2.20"])
      == CommandResult { exit_code: 1, stderr }
  })
}

// ---- Serials ----

test "the serial is the time unless one is given" with scenarios {
  with_tool(() => {
    started = Clock.now().seconds()
    expect run_command("build in out").exit_code == 0
    expect serial_of("inside/example.edu") is some(serial)
      and started <= serial <= Clock.now().seconds()
  })
}

test "only a zone that has changed gets a later serial" with scenarios {
  with_tool(() => {
    write_file("in", small_campus + second_zone)
    expect run_command("build in out --serial 50").exit_code == 0
    write_file("in", small_campus + second_zone + second_host)
    expect run_command("build in out --serial 60").exit_code == 0
    expect serial_of("inside/example.edu") == 60 and serial_of("inside/example.org") == 50

    // This is like a clock that has been set back.
    write_file("in", small_campus + second_zone)
    expect run_command("build in out --serial 10").exit_code == 0
    expect serial_of("inside/example.edu") == 61 and serial_of("inside/example.org") == 50
  })
}

test "a zone that's handed to a department keeps counting from its serial" with scenarios {
  with_tool(() => {
    write_file("in", small_campus + "zone cs.example.edu public ns.example.edu")
    expect run_command("build in out --serial 50").exit_code == 0
    write_file("in", small_campus + "department cs.example.edu public ns.example.net")
    expect run_command("build in out --serial 10").exit_code == 0
    expect serial_of("inside/departments/cs.example.edu") == 51
    expect serial_of("inside/cs.example.edu") is none
  })
}

test "a zone that leaves a view and comes back keeps counting from its serial" with scenarios {
  meanwhile = each("", second_zone.replace("public", "private"))
  with_tool(() => {
    write_file("in", small_campus + second_zone + "host vault.example.org public 192.0.2.2")
    expect run_command("build in out --serial 2027010700").exit_code == 0
    write_file("in", small_campus + meanwhile)
    expect run_command("build in out --serial 1799356000").exit_code == 0
    expect run_command("build in out --serial 1799356001").exit_code == 0
    expect read_file("out/outside/example.org.zone") is none
    write_file("in", small_campus + second_zone + "host vault.example.org private 192.0.2.2")
    expect run_command("build in out --serial 1799356002").exit_code == 0
    expect serial_of("outside/example.org") == 2027010701
  })
}

test "a retired serial only counts in its own view" with scenarios {
  with_tool(() => {
    write_file(
      "out/retired/outside/example.org.last",
      """
        ; Written by campus-zones. Edit the inventory, and not this file.
        $ORIGIN example.org.
          2027010700 ; serial
        ; The zone will count on from this if it comes back.

        """,
    )
    built =
      run_on(admin_campus, "build in out --serial 100", ["zone example.org public ns1.example.edu"])
    both = "3 zones, 1 host, 0 aliases"
    expect built == CommandResult { stdout: counts(both, both) }
    expect serial_of("outside/example.org") == 2027010701 and serial_of("inside/example.org") == 100
  })
}

// Builds, replaces the serial's line in one file, and builds again with a host made private.
fn build_after_edit(edited: Str) -> CommandResult {
  write_file("in", web_campus)
  expect run_command("build in out --serial 2027010700").exit_code == 0
  path = "out/outside/example.edu.zone"
  write_file(
    path,
    (read_file(path) else panic("it was built")).replace("2027010700 ; serial", edited),
  )
  write_file("in", web_campus.replace("web.example.edu public", "web.example.edu private"))
  run_command("build in out --serial 100")
}

test "an old serial in a comment doesn't count" with scenarios {
  edited =
    each("2027010800 ; was 2027010700 ; serial", "; 2027010700 ; serial\n  2027010800 ; serial")
  with_tool(() => {
    stdout = counts("2 zones, 2 hosts, 0 aliases", "2 zones, 1 host, 0 aliases")
    expect build_after_edit(edited) == CommandResult { stdout }
    expect serial_of("outside/example.edu") == 2027010801
    expect values_in("outside/example.edu", "A") == ["192.0.2.1"]
  })
}

const serial_advice = "Restore the file, or delete it and give a later --serial"

test "a serial that can't be read isn't guessed" with scenarios {
  with_tool(() => {
    write_file("out/inside/example.edu.zone", zone_writer.heading("example.edu"))
    stderr = "campus-zones: can't read the serial in inside/example.edu.zone. {serial_advice}\n"
    expect run_command("build in out") == CommandResult { exit_code: 2, stderr }
  })
}

test "a serial that's in doubt is refused, with what to do about it" with scenarios {
  edited = each(
    "2027O108OO ; was 2027010700 ; serial",
    "; 2027010700 ; serial",
    "2027010700 ; serial\n  2027010800 ; serial",
  )
  with_tool(() => {
    stderr = "campus-zones: can't read the serial in outside/example.edu.zone. {serial_advice}\n"
    expect build_after_edit(edited) == CommandResult { exit_code: 2, stderr }
    expect read_file("out/outside/example.edu.zone") is some(text) and text.contains(edited)
    expect serial_of("outside/2.0.192.in-addr.arpa") == 2027010700
  })
}

// ---- Replacing the folder ----

test "a build drops the file of a zone that's gone" with scenarios {
  with_tool(() => {
    write_file("more", small_campus + "zone example.org public ns.example.edu")
    expect run_command("build more out").exit_code == 0
    expect read_file("out/inside/example.org.zone") is not none
    expect run_command("build in out").exit_code == 0
    expect read_file("out/inside/example.org.zone") is none
    expect read_file("out/inside/example.edu.zone") is not none
    expect read_file("out/dhcpd-hosts.conf") is not none
  })
}

test "a bad inventory leaves the last build as it was" with scenarios {
  with_tool(() => {
    expect run_command("build in out").exit_code == 0
    before = read_file("out/inside/example.edu.zone")
    write_file("in", small_campus + "host a.example.edu public 192.0.2.1")
    expect run_command("build in out").exit_code == 1
    expect read_file("out/inside/example.edu.zone") == before
  })
}

test "a build never deletes someone else's file" with scenarios {
  path = each("notes", "inside/mine.zone")
  with_tool(() => {
    expect run_command("build in out").exit_code == 0
    write_file("out/{path}", "mine")
    refusal = run_command("build in out")
    expect refusal.exit_code == 2 and refusal.stderr.contains(path)
    expect read_file("out/{path}") == "mine"
  })
}

test "nor does a first build, which then writes nothing" with scenarios {
  with_tool(() => {
    write_file("out/notes.txt", "Keep this.\n")
    stderr =
      "campus-zones: the folder holds notes.txt, which no build wrote, so it was left alone\n"
    expect run_on(admin_campus, "build in out --serial 100", [])
      == CommandResult { exit_code: 2, stderr }
    expect read_file("out/notes.txt") == "Keep this.\n"
    expect read_file("out/dhcpd-hosts.conf") is none
  })
}

test "a build never deletes a backup of its own files" with scenarios {
  path = each(
    "inside/example.edu.zone.bak",
    "inside/old.zone",
    "old/example.edu.zone",
    "inside/example.zone",
    "inside/departments/example.edu.zone",
  )
  with_tool(() => {
    expect run_command("build in out").exit_code == 0
    write_file("out/{path}", read_file("out/inside/example.edu.zone") else panic("it was built"))
    expect run_command("build in out").exit_code == 2
    expect read_file("out/{path}") is not none
  })
}

test "a build never deletes a file that isn't text" with scenarios {
  with_tool(() => {
    write_file("out/inside/example.edu.zone", concat([zone_writer.heading("example.edu"), [0xff]]))
    refusal = run_command("build in out")
    expect refusal.exit_code == 2 and refusal.stderr.contains("which no build wrote")
  })
}

test "whatever fails, the folder holds the last build or the new one" with scenarios {
  set_time_limit(120s)
  with_tool(() => {
    expect run_command("build in out --serial 1").exit_code == 0
    write_file("in", small_campus + second_zone + second_host)
    check_all_or_nothing("build in out --serial 2")
  })
}

// ---- What happens during a build ----

test "two builds at once never give different zones the same serial" with scenarios {
  with_tool(() => {
    write_file("more", small_campus + second_host)
    check_concurrent("build in out --serial 1", "build more out --serial 1", busy: ["busy"])
  })
}

// No build of the small campus gets this far, so pausing at each one up to here leaves none out.
const file_operations = 260

test "a build that succeeds is never undone by one that started earlier" with scenarios {
  set_time_limit(120s)
  operation = each(1..=file_operations)
  with_tool(() => {
    write_file("in", small_campus + second_host)
    (earlier, later) = sim.pause_at_file_operation(
      operation,
      1m,
      () => run_command("build in out"),
      _ => {
        write_file("in", small_campus + second_host.replace("public", "private"))
        run_command("build in out")
      },
    )

    if operation == file_operations { expect later is none }
    second = later else return
    expect earlier.exit_code == 0 or second.exit_code == 0
    if second.exit_code == 0 {
      expect read_file("out/outside/example.edu.zone") is some(text)
        and not text.contains("192.0.2.2")
    } else {
      expect second.exit_code == 2 and second.stderr.contains("busy")
    }
  })
}

const files_per_build = 5

// Counts the files that a build has written beside the folder, ready to take its place.
fn staged_files() -> Int {
  var count = 0
  main_host().edit_disk(disk => {
    count = disk.files.count((path, _) => path.contains(".partial-tree"))
  })

  count
}

// Nothing can look at the folder and swap it in one step, so the moment before the swap is left
// out.
test "a build spares whatever is saved in the folder while it works" with scenarios {
  set_time_limit(120s)
  operation = each(1..=file_operations)
  path = each("out/notes", "out/dhcpd-hosts.conf")
  with_tool(() => {
    expect run_command("build in out").exit_code == 0
    (built, staged) = sim.pause_at_file_operation(
      operation,
      1m,
      () => run_command("build in out"),
      _ => {
        write_file(path, "mine")
        staged_files()
      },
    )

    if operation == file_operations { expect staged is none }
    if staged is some(count) and count < files_per_build { expect read_file(path) == "mine" }
    expect built.exit_code == 0 or (built.exit_code == 2 and read_file(path) == "mine")
  })
}

fn folder_mode() -> Int? {
  main_host()
    .run_function(() => (file_details.metadata("out", follow: false) catch _ { none })?.mode)
}

// So a build that's killed can't leave it changed either.
test "the folder has its own mode at every moment of a build" with scenarios {
  set_time_limit(120s)
  operation = each(1..=file_operations)
  with_tool(() => {
    expect run_command("build in out").exit_code == 0
    main_host()
      .run_function(() => file_details.chmod("out", 0o2770) catch _ { panic("it was built") })
    (built, meanwhile) = sim.pause_at_file_operation(
      operation,
      1m,
      () => run_command("build in out"),
      _ => folder_mode() else 0,
    )

    if operation == file_operations { expect meanwhile is none }
    if meanwhile is some(mode) { expect mode == 0o2770 }
    expect built.exit_code == 0 and folder_mode() == 0o2770
  })
}
