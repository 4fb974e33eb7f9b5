// Makes the outside view, by leaving out of the inside one all that the world may not see.
import addr { Addr }
import ./inventory { Alias, Extra, Host, Zone }
import ./names { Name }
import ./secrets { Secrets, is_address_shown, is_inside_only }
import ./view { View }

// Whether the outside is meant to see this host.
spec fn is_host_shown(inside: View, name: Name) -> Bool {
  opaque
  inside.hosts.get(name) is some(host)
    and host.visibility is :public
    and any address in host.addresses { not is_inside_only(inside, address) }
}

// Whether this host has just those of its listed addresses that the outside may see.
spec fn has_shown_addresses(inside: View, host: Host) -> Bool {
  opaque
  inside.hosts.get(host.name) is some(listed)
    and (every address in host.addresses {
      listed.addresses.has(address) and not is_inside_only(inside, address)
    })
    and every address in listed.addresses {
      host.addresses.has(address) or is_inside_only(inside, address)
    }
}

// A server or a target that isn't one of our hosts is someone else's, and no secret.
spec fn may_serve_outside(inside: View, server: Name) -> Bool {
  not inside.hosts.has(server) or is_host_shown(inside, server)
}

fn shown_host(inside: View, secrets: Secrets, name: Name) -> Host? {
  proved require secrets.are_of(inside) and inside.hosts.has(name)
  claim (result is not none) == is_host_shown(inside, name)
  claim if result is some(shown) { shown.name == name and has_shown_addresses(inside, shown) }

  host = inside.hosts[name]
  if host.visibility is :private { return none }
  var addresses = List<Addr>()
  for address in host.addresses {
    if is_address_shown(inside, secrets, address) { addresses.push(address) }
  }

  if addresses.is_empty() { none } else { Host { ..host, addresses, devices: [] } }
}

fn is_server_shown(inside: View, secrets: Secrets, server: Name) -> Bool {
  proved require secrets.are_of(inside)
  claim result == may_serve_outside(inside, server)

  not inside.hosts.has(server) or shown_host(inside, secrets, server) is not none
}

fn shown_zone(inside: View, secrets: Secrets, zone: Zone) -> Zone? {
  proved require secrets.are_of(inside)
  claim (result is not none) == (zone.visibility is :public)
  claim if result is some(shown) {
    shown.name == zone.name and every server: Name {
      shown.servers.has(server) == (zone.servers.has(server) and may_serve_outside(inside, server))
    }
  }

  if zone.visibility is :private { return none }
  Zone { ..zone, servers: zone.servers.filter(server => is_server_shown(inside, secrets, server)) }
}

pub spec fn hosts_are_public(inside: View, outside: View) -> Bool {
  every name, host in outside.hosts {
    is_host_shown(inside, name) and has_shown_addresses(inside, host)
  }
}

spec fn is_alias_shown(inside: View, alias: Alias) -> Bool {
  alias.visibility is :public and may_serve_outside(inside, alias.target)
}

pub spec fn aliases_are_public(inside: View, outside: View) -> Bool {
  every name, alias in outside.aliases {
    inside.aliases.get(name) == alias and is_alias_shown(inside, alias)
  }
}

pub spec fn zones_are_public(inside: View, outside: View) -> Bool {
  every _, zone in outside.zones { is_public_part(inside, zone) }
}

// Whether this is a public zone, with just those of its servers that the outside may see.
spec fn is_public_part(inside: View, zone: Zone) -> Bool {
  opaque
  inside.zones.get(zone.name) is some(listed)
    and listed.visibility is :public
    and (every server in zone.servers {
      listed.servers.has(server) and may_serve_outside(inside, server)
    })
    and every server in listed.servers {
      zone.servers.has(server) or not may_serve_outside(inside, server)
    }
}

pub spec fn shows_only_public(inside: View, outside: View) -> Bool {
  hosts_are_public(inside, outside)
    and aliases_are_public(inside, outside)
    and zones_are_public(inside, outside)
}

// A public host is only left out if all its addresses are private, and a public alias if its host
// is.
pub spec fn shows_all_public(inside: View, outside: View) -> Bool {
  (every name, zone in inside.zones {
    if zone.visibility is :public { outside.zones.has(name) }
  })
    and (every name, _ in inside.hosts {
      if is_host_shown(inside, name) { outside.hosts.has(name) }
    })
    and every name, alias in inside.aliases {
      if is_alias_shown(inside, alias) { outside.aliases.has(name) }
    }
}

fn shown_zones(inside: View, secrets: Secrets) -> Map<Name, Zone> {
  proved require secrets.are_of(inside)
  claim every name, zone in result { zone.name == name and is_public_part(inside, zone) }
  claim every name, zone in inside.zones {
    if zone.visibility is :public { result.has(name) }
  }

  var zones = Map<Name, Zone>()
  for name, zone in inside.zones {
    if shown_zone(inside, secrets, zone) is some(shown) { zones[name] = shown }
  }

  zones
}

fn add_shown_hosts(edit outside: View, inside: View, secrets: Secrets) {
  proved require secrets.are_of(inside) and outside.hosts.is_empty()
  claim identical(outside.zones, old outside.zones)
    and identical(outside.aliases, old outside.aliases)
  claim hosts_are_public(inside, outside)
  claim every name, _ in inside.hosts {
    if is_host_shown(inside, name) { outside.hosts.has(name) }
  }

  for listed, _ in inside.hosts {
    invariant hosts_are_public(inside, outside)
    invariant every name, _ in inside.hosts {
      if not _rest.has(name) and is_host_shown(inside, name) { outside.hosts.has(name) }
    }

    shown = shown_host(inside, secrets, listed) else continue
    outside.add_host(shown) catch _ { panic("a public host fits outside as it did inside") }
    prove every name, host in outside.hosts {
      if name == listed { identical(host, shown) }
    }
  }
}

// The outside's zones can't tell, as a host in a private zone may be in none of them.
fn is_hidden_host(inside: View, outside: View, name: Name) -> Bool {
  inside.hosts.has(name) and not outside.hosts.has(name)
}

fn add_shown_aliases(edit outside: View, inside: View) {
  proved require outside.aliases.is_empty() and outside.extras.is_empty()
  proved require every name, _ in inside.hosts {
    outside.hosts.has(name) == is_host_shown(inside, name)
  }

  claim identical(outside.zones, old outside.zones) and identical(outside.hosts, old outside.hosts)
  claim aliases_are_public(inside, outside)
  claim every name, alias in inside.aliases {
    if is_alias_shown(inside, alias) { outside.aliases.has(name) }
  }

  for _, alias in inside.aliases {
    if alias.visibility is :private or is_hidden_host(inside, outside, alias.target) { continue }
    outside.add_alias(alias) catch _ { panic("a public alias fits outside as it did inside") }
  }
}

spec fn is_extra_shown(inside: View, extra: Extra) -> Bool {
  extra.visibility is :public
    and if extra.content.target() is some(target) { may_serve_outside(inside, target) }
}

pub spec fn shows_just_public_extras(inside: View, outside: View) -> Bool {
  (every key, extra in outside.extras {
    inside.extras.get(key) == extra and is_extra_shown(inside, extra)
  })
    and every key, extra in inside.extras {
      if is_extra_shown(inside, extra) { outside.extras.has(key) }
    }
}

fn add_shown_extras(edit outside: View, inside: View) {
  proved require outside.extras.is_empty()
  proved require every name, _ in inside.hosts {
    outside.hosts.has(name) == is_host_shown(inside, name)
  }

  claim identical(outside.zones, old outside.zones) and identical(outside.hosts, old outside.hosts)
  claim identical(outside.aliases, old outside.aliases)
  claim shows_just_public_extras(inside, outside)

  for _, extra in inside.extras {
    invariant every key, done in outside.extras {
      inside.extras.get(key) == done and is_extra_shown(inside, done)
    }

    invariant every key, done in inside.extras {
      if not _rest.has(key) and is_extra_shown(inside, done) { outside.extras.has(key) }
    }

    if extra.visibility is :private { continue }
    if extra.content.target() is some(target) and is_hidden_host(inside, outside, target) {
      continue
    }

    outside.add_extra(extra) catch _ { panic("a public record fits outside as it did inside") }
  }
}

// The inside view has to be free of what `exposures` refuses, or a public name could be left
// with no zone.
pub fn of_inside(inside: View, secrets: Secrets) -> View {
  proved require secrets.are_of(inside)
  claim shows_only_public(inside, result)
  claim shows_all_public(inside, result)
  claim shows_just_public_extras(inside, result)

  var outside = View.new(shown_zones(inside, secrets))
  add_shown_hosts(edit outside, inside, secrets)
  add_shown_aliases(edit outside, inside)
  add_shown_extras(edit outside, inside)
  outside
}
