// Decides what the outside world may see.
import addr { Addr }
import ./inventory { Contact, Host, Zone }
import ./names { Name }
import ./problems { Problem }
import ./records { Record }
import ./view { View }

// An address in a private network stays inside, even if its host is public.
fn is_address_shown(inside: View, address: Addr) -> Bool {
  inside.reverse_zone(address)?.visibility != :private
}

fn shown_host(inside: View, host: Host) -> Host? {
  if host.visibility is :private { return none }
  addresses = host.addresses.filter(address => is_address_shown(inside, address))
  if addresses.is_empty() { none } else { Host { ..host, addresses, devices: [] } }
}

// A server that isn't one of our hosts is someone else's, and no secret.
fn is_server_shown(inside: View, server: Name) -> Bool {
  host = inside.hosts.get(server) else return true
  shown_host(inside, host) is not none
}

fn shown_zone(inside: View, zone: Zone) -> Zone? {
  if zone.visibility is :private { return none }
  Zone { ..zone, servers: zone.servers.filter(server => is_server_shown(inside, server)) }
}

// Returns the line that makes each name private.
fn private_names(inside: View) -> Map<Name, Int> {
  var lines = Map<Name, Int>()
  for name, zone in inside.zones {
    if zone.visibility is :private { lines[name] = zone.line }
  }

  for name, host in inside.hosts {
    if host.visibility is :private { lines[name] = host.line }
  }

  for name, alias in inside.aliases {
    if alias.visibility is :private { lines[name] = alias.line }
  }

  lines
}

// Returns the line and the name of everything that's marked public.
fn public_names(inside: View) -> List<(Int, Name)> {
  inside.zones.filter_map((name, zone) => if zone.visibility is :public {
    (zone.line, name)
  } else {
    none
  })
    + inside.hosts.filter_map((name, host) => if host.visibility is :public {
      (host.line, name)
    } else {
      none
    })
    + inside.aliases.filter_map((name, alias) => if alias.visibility is :public {
      (alias.line, name)
    } else {
      none
    })
}

// A name spells out every name above it, so nothing public may lie at or below a private name.
pub fn exposures(inside: View, contact: Contact) -> List<Problem> {
  secrets = private_names(inside)
  var published = public_names(inside)
  if not published.is_empty() { published.push((contact.line, contact.domain)) }
  published.filter_map(((line, name)) => {
    secret = try names.closest(secrets, name)
    Problem {
      line,
      message: "publishing {name} would reveal {secret}, which is private on line {secrets[secret]}",
    }
  })
}

pub spec fn hosts_are_public(inside: View, outside: View) -> Bool {
  every name, host in outside.hosts {
    inside.hosts.get(name) is some(listed)
      and listed.visibility is :public
      and every address in host.addresses { listed.addresses.has(address) }
  }
}

pub spec fn aliases_are_public(inside: View, outside: View) -> Bool {
  every name, _ in outside.aliases {
    inside.aliases.get(name) is some(listed) and listed.visibility is :public
  }
}

pub spec fn zones_are_public(inside: View, outside: View) -> Bool {
  every name, zone in outside.zones {
    inside.zones.get(name) is some(listed)
      and listed.visibility is :public
      and every server in zone.servers { not is_private_host(inside, server) }
  }
}

pub spec fn shows_only_public(inside: View, outside: View) -> Bool {
  hosts_are_public(inside, outside)
    and aliases_are_public(inside, outside)
    and zones_are_public(inside, outside)
}

// The inside view has to be free of `exposures`, or a public name could be left with no zone.
pub fn outside_view(inside: View) -> View {
  claim hosts_are_public(inside, result)
  claim aliases_are_public(inside, result)
  claim zones_are_public(inside, result)

  // A public host is only left out if it has no address that may be shown.
  claim every name, host in inside.hosts {
    if host.visibility is :public
        and host.addresses.any(address => is_address_shown(inside, address)) {
      result.hosts.has(name)
    }
  }

  var zones = Map<Name, Zone>()
  for name, zone in inside.zones {
    if shown_zone(inside, zone) is some(shown) { zones[name] = shown }
  }

  var outside = View.new(zones)
  for _, host in inside.hosts {
    shown = shown_host(inside, host) else continue
    outside.add_host(shown) catch _ { panic("a public host fits outside as it did inside") }
  }

  for _, alias in inside.aliases {
    if alias.visibility is :private or not outside.hosts.has(alias.target) { continue }
    outside.add_alias(alias) catch _ { panic("a public alias fits outside as it did inside") }
  }

  outside
}

spec fn is_private_host(inside: View, name: Name) -> Bool {
  inside.hosts.get(name) is some(host) and host.visibility is :private
}

spec fn is_private_address(inside: View, address: Addr) -> Bool {
  any _, host in inside.hosts { host.visibility is :private and host.addresses.has(address) }
}

spec fn reveals_private_host(inside: View, record: Record) -> Bool {
  match record.data {
    :server(name) | :delegation(name) | :pointer(name) => is_private_host(inside, name)
    :alias(target) => is_private_host(inside, target) or is_private_host(inside, record.name)
    :address(address) | :glue(address) =>
      is_private_host(inside, record.name) or is_private_address(inside, address)
    // Both of its names are reverse ones, which `is_justified` ties to a host that's shown.
    :redirect(_) => false
  }
}

// No outside record leads to a private host, or gives its address.
pub proof fn no_private_host_is_revealed(inside: View, outside: View) {
  require shows_only_public(inside, outside)
  claim every record in records.of_view(outside) { not reveals_private_host(inside, record) }

  view.no_address_is_shared(inside)
}

pub fn unserved_zones(outside: View) -> List<Problem> {
  outside.zones.filter_map((name, zone) => {
    if not zone.servers.is_empty() { return none }
    Problem {
      line: zone.line,
      message: "{name} is public, but the outside can't see any of its servers",
    }
  })
}

// Returns a warning for each host or alias that's marked public, but had to stay inside.
pub fn withheld(inside: View, outside: View) -> List<Problem> {
  hosts = inside.hosts.filter_map((name, host) => {
    if host.visibility is :private or outside.hosts.has(name) { return none }
    Problem { line: host.line, message: "{name} stays inside, as all its addresses are private" }
  })

  aliases = inside.aliases.filter_map((name, alias) => {
    if alias.visibility is :private or outside.aliases.has(name) { return none }
    Problem { line: alias.line, message: "{name} stays inside, as its host {alias.target} does" }
  })

  hosts + aliases
}
