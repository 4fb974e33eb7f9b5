// Finds what may be a mistake, but doesn't stop a build.
import ./problems { Problem }
import ./view { View }

// Such an address may be rented elsewhere, or it may be a slip of the finger.
pub fn unmapped_addresses(inside: View) -> List<Problem> {
  var found = List<Problem>()
  for _, host in inside.hosts {
    for address in host.addresses {
      if inside.reverse_zone(address) is none {
        found.push(Problem {
          line: host.line,
          message: "{address} isn't in any reverse zone, so it gets no reverse record",
        })
      }
    }
  }

  found
}

// Returns a warning for each host, alias or record that's marked public, but had to stay inside.
pub fn withheld(inside: View, outside: View) -> List<Problem> {
  hosts = inside.hosts.filter_map((name, host) => {
    if host.visibility is :private or outside.hosts.has(name) { return none }
    Problem { line: host.line, message: "{name} stays inside, as all its addresses are private" }
  })

  aliases = inside.aliases.filter_map((name, alias) => {
    if alias.visibility is :private or outside.aliases.has(name) { return none }
    Problem { line: alias.line, message: "{name} stays inside, as its host {alias.target} does" }
  })

  extras = inside.extras.filter_map((key, extra) => {
    if extra.visibility is :private or outside.extras.has(key) { return none }
    target = extra.content.target() else panic("only its target keeps a public record inside")
    Problem { line: extra.line, message: "this record stays inside, as its target {target} does" }
  })

  hosts + aliases + extras
}
