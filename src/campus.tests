import ./fixtures { errors_in }

// Mistakes for each stage in turn. A comment marks each line that the stage refuses.
const mistakes_by_stage: List<Text> = [
  "ttl # refused",
  """
    zone twice.org public ns.example.net
    zone twice.org public ns.example.net # refused
    """,
  "host nowhere.org public 192.0.2.1 # refused",
  "alias loop.example.edu public loop.example.edu # refused",
  "alias short.example.edu public hosting # refused",
  "mail example.edu public 10 gone.example.edu # refused",
  "host card.example.edu public 192.0.2.2=02:00:00:00:00:01 192.0.2.3=02:00:00:00:00:01 # refused",
  """
    zone unknown.org public gone.example.edu # refused
    zone short.org public ns # refused
    department stranded.org public ns.example.net # refused
    """,
  """
    zone example.org public ns.example.net
    department a.example.edu public ns.b.example.org # refused
    department b.example.org public ns.a.example.edu # refused
    host ns.a.example.edu public 192.0.2.4
    host ns.b.example.org public 192.0.2.5
    """,
  """
    zone lan private ns.example.net
    host a.lan public 192.0.2.6 # refused
    text example.edu public "a.lan" # refused
    """,
  """
    zone 198.51.100.0/24 public ns.example.net
    host alone.example.edu private 198.51.100.1
    zone 198.51.100.1/32 public ns.example.net # refused
    zone 198.51.100.64/26 private ns.example.net
    zone 198.51.100.80/28 public ns.example.net # refused
    """,
  """
    host hidden.example.edu private 192.0.2.7
    zone unserved.org public hidden.example.edu # refused
    mail astray.example.edu public 10 hidden.example.edu # refused
    """,
  """
    department c.example.edu public ns.example.com # refused
    zone example.com public ns.c.example.edu # refused
    host ns.c.example.edu public 192.0.2.8
    host ns.example.com public 192.0.2.9
    """,
  """
    host vault.example.edu private 192.0.2.10
    alias cdn.example.edu public vault.example.edu.example.net # refused
    {List.filled_by(16, at => "text big.example.edu private \"{at.zero_pad(4000)}\"").join("\n")}
    text big.example.edu private "{"a".repeat(4000)}" # refused
    """,
]

test "all the errors of the first stage that has any are reported, and no others" {
  stage = each(0..mistakes_by_stage.size)
  var refused = List<Text>()
  for at, line in mistakes_by_stage[stage].lines() {
    if line.ends_with("# refused") { refused.push("in:{at + 1}") }
  }

  errors = errors_in([mistakes_by_stage[stage..].join("\n")])
  expect errors.map(error => copy error.cut_text(": ").0) == refused
}
