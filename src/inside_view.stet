// Makes the inside view, which holds all that the inventory lists, and refuses the lines that don't
// fit in it.
import ./aliases { End }
import ./inventory { Alias, Extra, Host, Inventory, Zone }
import ./names { Name }
import ./problems { Problem, reject_any }
import ./short_names
import ./view { Refusal, View }

fn refused(line: Int, name: Name, refusal: Refusal) -> Problem {
  message = match refusal {
    :no_zone => "{name} isn't in any zone"
    :no_address => "{name} has no address"
    :top_of_zone => "{name} is a zone's own name, so it can be a host but not an alias"
    :no_host(end) => "the alias {name} leads to {end}, which isn't a host in the inventory"
    :name_taken(other) => "{name} is also on line {other}"
    :address_taken(address, holder) => "{address} already belongs to {holder}"
    :is_alias(other) => "{name} is an alias on line {other}, so it can have no other record"
    :no_target(target) => "the target {target} needs a host or an alias line"
    :record_taken(other) => "{name} gets the same record from line {other}"
  }

  Problem { line, message }
}

pub spec fn has_just_the_zones(zones: Map<Name, Zone>, listed: [Zone]) -> Bool {
  (every zone in listed { zones.get(zone.name) == zone })
    and every name, zone in zones { zone.name == name and listed.has(zone) }
}

pub spec fn has_just_the_hosts(inside: View, listed: [Host]) -> Bool {
  (every host in listed { inside.hosts.get(host.name) == host })
    and every _, host in inside.hosts { listed.has(host) }
}

// A name is listed once, so it has one chain. A View's alias never names another, so it names the
// chain's end.
pub spec fn has_just_the_aliases(inside: View, listed: [Alias]) -> Bool {
  (every alias in listed {
    inside.aliases.get(alias.name) is some(held)
      and held.visibility == alias.visibility
      and aliases.leads_to(listed, alias.target, held.target)
  })
    and (every name, _ in inside.aliases {
      any alias in listed { alias.name == name }
    })
    and every at, alias in listed {
      every earlier in listed[..at] { earlier.name != alias.name }
    }
}

// Whether this is the line as it's listed, but with an alias's end in place of the alias.
spec fn is_made_from(by_name: Map<Name, Alias>, held: Extra, listed: Extra) -> Bool {
  opaque
  if listed.content.target() is some(target) and by_name.get(target) is some(alias) {
    held == Extra { ..listed, content: listed.content.with_target(alias.target) }
      and held.content.target() == alias.target
  } else {
    held == listed
  }
}

// There are as many records as lines, so no two lines make the same one.
pub spec fn has_just_the_extras(inside: View, listed: [Extra]) -> Bool {
  inside.extras.size == listed.size
    and (every extra in listed {
      any _, held in inside.extras { is_made_from(inside.aliases, held, extra) }
    })
    and every _, held in inside.extras {
      any extra in listed { is_made_from(inside.aliases, held, extra) }
    }
}

fn zones_by_name(listed: [Zone]) -> Map<Name, Zone> {
  claim if succeeds { has_just_the_zones(result, listed) }

  var zones = Map<Name, Zone>(), found = List<Problem>()
  for zone in listed {
    if zones.get(zone.name) is some(first) {
      found.push(refused(zone.line, zone.name, :name_taken(first.line)))
    } else {
      zones[zone.name] = zone
    }
  }

  reject_any(found)
  zones
}

// Each alias is pointed at the name where its chain ends. So a resolver never has a long chain to
// follow, and an alias doesn't give away the ones that it goes through.
fn add_aliases(edit inside: View, listed: [Alias]) {
  proved require inside.aliases.is_empty() and inside.extras.is_empty()
  claim if succeeds { has_just_the_aliases(inside, listed) }
  claim identical(inside.zones, old inside.zones) and identical(inside.hosts, old inside.hosts)

  // A name that's listed twice is refused below. Here it counts as its first use.
  var by_name = Map<Name, Alias>(), found = List<Problem>()
  for alias in listed {
    if not inside.hosts.has(alias.name) and not by_name.has(alias.name) {
      by_name[alias.name] = alias
    }
  }

  ends = aliases.ends(by_name, proof_only(listed))
  for at, alias in listed {
    invariant identical(inside.zones, old inside.zones)
      and identical(inside.hosts, old inside.hosts)
    invariant every name, _ in inside.aliases {
      any done in listed { done.name == name }
    }

    invariant if found.is_empty() {
      every done in listed[..at] {
        inside.aliases.get(done.name) is some(held)
          and held.visibility == done.visibility
          and aliases.leads_to(listed, done.target, held.target)
      }
    }

    invariant if found.is_empty() {
      every i in 0..at {
        every earlier in listed[..i] { earlier.name != listed[i].name }
      }
    }

    proof aliases.no_link(listed, alias.target)
    end = ends.get(alias.target) else End.at(alias.target)
    :at(target) = end else {
      found.push(Problem { line: alias.line, message: "the alias {alias.name} leads into a loop" })
      continue
    }

    inside.add_alias(Alias { ..alias, target }) catch refusal {
      found.push(refused(alias.line, alias.name, refusal))
    }
  }

  reject_any(found)
}

// DNS doesn't let a target be an alias (RFC 2181, section 10.3), so its end takes its place.
fn resolved(by_name: Map<Name, Alias>, extra: Extra) -> Extra {
  claim is_made_from(by_name, result, extra)

  target = extra.content.target() else return extra
  alias = by_name.get(target) else return extra
  Extra { ..extra, content: extra.content.with_target(alias.target) }
}

fn add_extras(edit inside: View, listed: [Extra]) {
  proved require inside.extras.is_empty()
  claim if succeeds { has_just_the_extras(inside, listed) }
  claim identical(inside.zones, old inside.zones) and identical(inside.hosts, old inside.hosts)
  claim identical(inside.aliases, old inside.aliases)

  var found = List<Problem>()
  for at, extra in listed {
    invariant if found.is_empty() { has_just_the_extras(inside, listed[..at]) }

    inside.add_extra(resolved(inside.aliases, extra)) catch refusal {
      found.push(refused(extra.line, extra.name, refusal))
    }
  }

  reject_any(found)
}

// Zones, hosts, aliases and extra records are added in stages, as each kind refers to those before.
pub fn of_inventory(listed: Inventory) -> View {
  claim if succeeds { has_just_the_zones(result.zones, listed.zones) }
  claim if succeeds { has_just_the_hosts(result, listed.hosts) }
  claim if succeeds { has_just_the_aliases(result, listed.aliases) }
  claim if succeeds { has_just_the_extras(result, listed.extras) }
  claim if succeeds { short_names.names_ends_in_full(result) }

  var inside = View.new(zones_by_name(listed.zones)), found = List<Problem>()
  for at, host in listed.hosts {
    invariant if found.is_empty() {
      every done in listed.hosts[..at] { inside.hosts.get(done.name) == done }
    }

    invariant every _, held in inside.hosts { listed.hosts.has(held) }

    inside.add_host(host) catch refusal { found.push(refused(host.line, host.name, refusal)) }
  }

  reject_any(found)
  add_aliases(edit inside, listed.aliases)
  prove every _, held in inside.aliases {
    any alias in listed.aliases { alias.target == held.target }
  } by {
    aliases.ends_are_written(listed.aliases, held.target)
  }

  reject_any(short_names.short_ends(inside, listed.aliases))
  add_extras(edit inside, listed.extras)
  inside
}
