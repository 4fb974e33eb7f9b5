import ./fixtures { errors_in }

// Each is a place from which the outside is told a name, which stands for NAME.
const tellers: List<Text> = [
  "zone NAME public ns.example.net",
  "zone example.com public ns.example.net NAME",
  "department cs.example.edu public NAME",
  "host NAME.example.edu public 192.0.2.2",
  "alias NAME.example.edu public a.example.net",
  "alias a.example.edu public NAME",
  "alias a.example.edu public b.example.edu\nalias b.example.edu private NAME",
  "mail NAME.example.edu public 10 a.example.net",
  "mail example.edu public 10 NAME",
  "mail example.edu public 10 b.example.edu\nalias b.example.edu private NAME",
  "service _a._tcp.NAME.example.edu public 0 0 1 a.example.net",
  "service _a._tcp.example.edu public 0 0 1 NAME",
  `text NAME.example.edu public "a"`,
  `text example.edu public "a:NAME -all"`,
]

const secrets_in_org = """
  zone example.org public ns.example.net
  host vault.example.org private 192.0.2.5
  alias hr.example.org private hr.example.org.hosting.example.net
  zone lab.test private ns.example.net
  zone corp private ns.example.net
  """

test "a public line is refused just if it tells the outside a private name's labels in a row" {
  teller = tellers[each(0..tellers.size)]
  (middle, is_secret) = each(
    ("Vault.example.org", true),
    ("hr.example.org", true),
    ("lab.lab.test", true),
    ("corp.lab.test.corp", true),
    ("myvault.example.org", false),
    ("vault.example.organic", false),
    ("vault.a.example.org", false),
    ("test.lab", false),
    ("corp", false),
  )
  lines = teller.replace("NAME", "{each("", "in.")}{middle}.cdn.example.net")
  errors = errors_in([lines, secrets_in_org])
  expect errors.size == if is_secret { 1 } else { 0 }
  expect errors.all(error => error.starts_with("in:1: error: publishing "))
  expect errors_in([lines.replace("public", "private"), secrets_in_org]) == []
}

test "a public line that stays inside may spell a private name" {
  odd = "vault.example.org.example.edu"
  line = each(
    "host {odd} public 10.0.0.1",
    "alias {odd} public vault.example.org",
    "service _a._tcp.{odd} public 0 0 1 vault.example.org",
  )
  expect errors_in([line, secrets_in_org]) == []
}

test "a reverse record's name can't spell a private name" {
  lines = "host a.example.edu public 2001:db8::ab0\nzone b.a private ns.example.net"
  expect errors_in([lines]) == []
  expect errors_in([lines, "zone 2001:db8::/32 public ns.example.net"]) == [
    "in:1: error: publishing 0.b.a.{"0.".repeat(21)}8.b.d.0.1.0.0.2.ip6.arpa would reveal b.a, which is private on line 2",
  ]
}
