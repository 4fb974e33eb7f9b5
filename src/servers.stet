// Checks that each zone has servers, and that a resolver can find them.
import ./names
import ./problems { Problem }
import ./reach
import ./reverse
import ./view { Audience, View }

// A server elsewhere is taken on trust. One in our own zones would be unreachable with no address.
pub fn unknown_servers(inside: View) -> List<Problem> {
  claim if result.is_empty() { inside.knows_its_servers() }

  var found = List<Problem>()
  for _, zone in inside.zones {
    for server in zone.servers {
      if inside.aliases.get(server) is some(alias) {
        message = "a server can't be an alias, so write {alias.target} for {server}"
        found.push(Problem { line: zone.line, message })
      } else if names.closest(inside.zones, server) is not none and not inside.hosts.has(server) {
        found.push(Problem { line: zone.line, message: "the server {server} needs a host line" })
      }
    }
  }

  found
}

pub spec fn has_zones_above_departments(source: View) -> Bool {
  every _, zone in source.zones {
    if zone.operator is :department { source.zone_above(zone) is not none }
  }
}

pub fn stranded_zones(inside: View) -> List<Problem> {
  claim if result.is_empty() { has_zones_above_departments(inside) }

  inside.zones.filter_map((name, zone) => {
    needs_parent = zone.operator is :department or reverse.is_block(name)
    if not needs_parent or inside.zone_above(zone) is not none { return none }
    Problem { line: zone.line, message: "there's no zone above {name} to delegate it from" }
  })
}

pub fn unserved_zones(outside: View) -> List<Problem> {
  claim if result.is_empty() {
    every _, zone in outside.zones { not zone.servers.is_empty() }
  }

  outside.zones.filter_map((name, zone) => {
    if not zone.servers.is_empty() { return none }
    Problem {
      line: zone.line,
      message: "{name} is public, but the outside can't see any of its servers",
    }
  })
}

pub fn unreachable_zones(source: View, audience: Audience) -> List<Problem> {
  claim if result.is_empty() { reach.reaches_every_zone(source, audience) }

  reach.unreachable_zones(source, audience).map(zone => Problem {
    line: zone.line,
    message: "{zone.name} can't be reached from {audience.name}, as the search for its servers leads into a loop",
  })
}
