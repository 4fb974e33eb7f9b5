// Works out a view's DNS records, and the zone that each one goes in.
import addr { Addr }
import ./content { Content }
import ./inventory { Host, Zone }
import ./names { Name }
import ./reverse
import ./view { View }

pub type Data =
  | server(Name)      // NS, at the top of the zone that it serves
  | delegation(Name)  // NS, in the zone above that one
  | glue(Addr)        // a copy of a server's A or AAAA, in a zone above its own
  | address(Addr)     // A or AAAA
  | pointer(Name)     // PTR
  | alias(Name)       // CNAME
  | redirect(Name)    // CNAME, from an address's usual reverse name into its block
  | extra(Content)    // MX, SRV or TXT

pub data Record { zone: Name, name: Name, data: Data }

// Whether the view gives a reason for this record.
pub spec fn is_justified(source: View, record: Record) -> Bool {
  match record.data {
    :server(server) | :delegation(server) =>
      source.zones.get(record.name) is some(zone) and zone.servers.has(server)
    :address(address) | :glue(address) =>
      source.hosts.get(record.name) is some(host) and host.addresses.has(address)
    :pointer(name) => source.hosts.get(name) is some(host) and any address in host.addresses {
      record.name == reverse.pointer_name(source.zones, address)
    }
    :alias(target) => source.aliases.get(record.name) is some(alias) and alias.target == target
    :extra(said) => source.extras.has((record.name, said))
    :redirect(target) => any _, host in source.hosts {
      any address in host.addresses {
        source.reverse_zone(address) is not none
          and record.name == reverse.name_of(address)
          and target != record.name
          and target == reverse.pointer_name(source.zones, address)
      }
    }
  }
}

// Whether a zone has an NS record for this server, for itself or for a zone that it delegates.
pub spec fn names_server(source: View, zone: Name, server: Name) -> Bool {
  any name, served in source.zones {
    served.servers.has(server) and (name == zone or source.zone_above(served) == zone)
  }
}

// Whether the name lies in a zone that this one has delegated, at any depth.
pub spec fn is_delegated_away(source: View, zone: Name, name: Name) -> Bool {
  name.is_within(zone) and names.closest(source.zones, name) != zone
}

// Only the records that lead to a zone below may be anywhere but in the most specific zone.
pub spec fn is_in_its_zone(source: View, record: Record) -> Bool {
  match record.data {
    :delegation(_) =>
      source.zones.get(record.name) is some(zone) and source.zone_above(zone) == record.zone
    :glue(_) => names_server(source, record.zone, record.name)
      and is_delegated_away(source, record.zone, record.name)
    else => names.closest(source.zones, record.name) == record.zone
  }
}

pub spec fn are_right(source: View, listed: [Record]) -> Bool {
  every record in listed {
    is_justified(source, record) and is_in_its_zone(source, record)
  }
}

pub spec fn has_record(listed: [Record], name: Name, data: Data) -> Bool {
  any record in listed { record.name == name and record.data == data }
}

// Whether a zone holds each of a host's addresses as glue.
pub spec fn has_glue(source: View, listed: [Record], zone: Name, server: Name) -> Bool {
  if source.hosts.get(server) is some(host) {
    every address in host.addresses {
      listed.has(Record { zone, name: server, data: :glue(address) })
    }
  }
}

// Whether a resolver that asks for an address's usual reverse name is led to its reverse record.
pub spec fn is_redirected(source: View, listed: [Record], address: Addr) -> Bool {
  actual = reverse.pointer_name(source.zones, address)
  actual == reverse.name_of(address)
    or has_record(listed, reverse.name_of(address), :redirect(actual))
}

// Puts a record in the most specific zone that contains its name.
fn placed(zones: Map<Name, Zone>, name: Name, data: Data) -> Record {
  claim result.name == name and result.data == data and names.closest(zones, name) == result.zone

  zone = names.closest(zones, name) else panic("a record's name is in some zone")
  Record { zone, name, data }
}

fn server_records(source: View) -> List<Record> {
  claim are_right(source, result)
  claim every name, zone in source.zones {
    every server in zone.servers {
      result.has(Record { zone: name, name, data: :server(server) })
    }
  }

  claim every name, zone in source.zones {
    if source.zone_above(zone) is some(above) {
      every server in zone.servers {
        result.has(Record { zone: above, name, data: :delegation(server) })
      }
    }
  }

  var all = List<Record>()
  for name, zone in source.zones {
    for server in zone.servers {
      all.push(placed(source.zones, name, :server(copy server)))
      if source.zone_above(zone) is some(above) {
        all.push(Record { zone: above, name: copy name, data: :delegation(copy server) })
      }
    }
  }

  all
}

fn glue_for(zone: Name, server: Host) -> List<Record> {
  claim every record in result {
    record.zone == zone
      and record.name == server.name
      and record.data is :glue(address)
      and server.addresses.has(address)
  }

  claim every address in server.addresses {
    result.has(Record { zone, name: server.name, data: :glue(address) })
  }

  server.addresses.map(address => Record { zone, name: server.name, data: :glue(address) })
}

// If a zone names a server that lies in a zone below it, a resolver can't ask for that server's
// address without going through a delegation, which may need the same address. So the zone gets a
// copy, and just one however often it names the server.
fn glue_records(source: View, servers: [Record]) -> List<Record> {
  proved require are_right(source, servers)
  claim are_right(source, result)
  claim every record in servers {
    if record.data is :server(server) | :delegation(server)
        and is_delegated_away(source, record.zone, server) {
      has_glue(source, result, record.zone, server)
    }
  }

  var all = List<Record>(), done = Set<(Name, Name)>()
  for record in servers {
    invariant every (zone, server) in done { has_glue(source, all, zone, server) }

    :server(server) | :delegation(server) = record.data else continue
    host = source.hosts.get(server) else continue
    is_below = server.is_within(record.zone) and names.closest(source.zones, server) != record.zone
    if not is_below or done.has((record.zone, server)) { continue }
    done.add((record.zone, server))
    all.append(glue_for(record.zone, host))
  }

  all
}

fn address_records(source: View) -> List<Record> {
  claim are_right(source, result)
  claim every name, host in source.hosts {
    every address in host.addresses { has_record(result, name, :address(address)) }
  }

  var all = List<Record>()
  for name, host in source.hosts {
    for address in host.addresses { all.push(placed(source.zones, name, :address(address))) }
  }

  all
}

fn reverse_records(source: View) -> List<Record> {
  claim are_right(source, result)
  claim every name, host in source.hosts {
    every address in host.addresses {
      if source.reverse_zone(address) is not none {
        has_record(result, reverse.pointer_name(source.zones, address), :pointer(name))
      }
    }
  }

  claim every _, host in source.hosts {
    every address in host.addresses {
      if source.reverse_zone(address) is not none { is_redirected(source, result, address) }
    }
  }

  var all = List<Record>()
  for name, host in source.hosts {
    for address in host.addresses {
      // An address that's in none of the reverse zones is someone else's to answer for.
      if source.reverse_zone(address) is none { continue }
      actual = reverse.pointer_name(source.zones, address)
      all.push(placed(source.zones, actual, :pointer(copy name)))

      // Only a block's addresses that are in use are redirected, as the others would dangle.
      usual = reverse.name_of(address)
      if usual != actual { all.push(placed(source.zones, usual, :redirect(actual))) }
    }
  }

  all
}

fn alias_records(source: View) -> List<Record> {
  claim are_right(source, result)
  claim every name, alias in source.aliases { has_record(result, name, :alias(alias.target)) }

  var all = List<Record>()
  for name, alias in source.aliases {
    all.push(placed(source.zones, name, :alias(copy alias.target)))
  }

  all
}

fn extra_records(source: View) -> List<Record> {
  claim are_right(source, result)
  claim every _, extra in source.extras { has_record(result, extra.name, :extra(extra.content)) }

  source.extras.values()
    .sorted_by(extra => extra.content.sort_key())
    .map(extra => placed(source.zones, extra.name, :extra(copy extra.content)))
}

pub fn of_view(source: View) -> List<Record> {
  claim are_right(source, result)
  claim every name, host in source.hosts {
    every address in host.addresses { has_record(result, name, :address(address)) }
  }

  claim every name, host in source.hosts {
    every address in host.addresses {
      if source.reverse_zone(address) is not none {
        has_record(result, reverse.pointer_name(source.zones, address), :pointer(name))
      }
    }
  }

  claim every name, zone in source.zones {
    if source.zone_above(zone) is some(above) {
      every server in zone.servers {
        result.has(Record { zone: above, name, data: :delegation(server) })
      }
    }
  }

  claim every name, zone in source.zones {
    every server in zone.servers {
      result.has(Record { zone: name, name, data: :server(server) })
    }
  }

  claim every _, zone in source.zones {
    every server in zone.servers {
      if source.zone_above(zone) is some(above) and is_delegated_away(source, above, server) {
        has_glue(source, result, above, server)
      }
    }
  }

  claim every _, host in source.hosts {
    every address in host.addresses {
      if source.reverse_zone(address) is not none { is_redirected(source, result, address) }
    }
  }

  claim every name, alias in source.aliases { has_record(result, name, :alias(alias.target)) }
  claim every _, extra in source.extras { has_record(result, extra.name, :extra(extra.content)) }

  servers = server_records(source)
  glue = glue_records(source, servers)
  servers
    + glue
    + address_records(source)
    + reverse_records(source)
    + alias_records(source)
    + extra_records(source)
}

// If a delegated zone's server lies anywhere in the zone above, that zone gives all its addresses.
pub proof fn delegations_have_their_addresses(source: View) {
  spec all = of_view(source)
  claim every record in all {
    if record.data is :delegation(server)
        and server.is_within(record.zone)
        and source.hosts.get(server) is some(host) {
      every address in host.addresses {
        all.has(Record { zone: record.zone, name: server, data: :glue(address) })
          or all.has(Record { zone: record.zone, name: server, data: :address(address) })
      }
    }
  }
}

// Every reverse record names a host that points back to the same address.
pub proof fn reverse_records_point_back(source: View) {
  spec all = of_view(source)
  claim every record in all {
    if record.data is :pointer(host) {
      any forward in all {
        forward.name == host
          and forward.data is :address(address)
          and reverse.pointer_name(source.zones, address) == record.name
      }
    }
  }
}

// An alias's target has an address record if it's in one of the zones, and is never an alias.
pub proof fn aliases_never_loop_or_dangle(source: View) {
  spec all = of_view(source)
  claim every record in all {
    if record.data is :alias(target) {
      (names.closest(source.zones, target) is none
          or any other in all { other.name == target and other.data is :address(_) })
        and every other in all {
          if other.data is :alias(_) { other.name != target }
        }
    }
  }
}

// A redirect into a block (RFC 2317) leads to a reverse record, for a host that has the address.
pub proof fn redirects_never_dangle(source: View) {
  spec all = of_view(source)
  claim every record in all {
    if record.data is :redirect(target) {
      any name, host in source.hosts {
        has_record(all, target, :pointer(name))
          and any address in host.addresses { record.name == reverse.name_of(address) }
      }
    }
  }
}

// An MX or SRV target in one of the zones has an address record, and no target is an alias.
pub proof fn targets_have_addresses(source: View) {
  spec all = of_view(source)
  claim every record in all {
    if record.data is :extra(said) and said.target() is some(target) {
      not source.aliases.has(target)
        and if names.closest(source.zones, target) is not none {
          any other in all { other.name == target and other.data is :address(_) }
        }
    }
  }
}

// Reverse records are left out, since only the parser knows that an alias has no reverse name.
pub proof fn aliases_have_their_names_to_themselves(source: View) {
  spec all = of_view(source)
  claim every record in all {
    every other in all {
      if record.data is :alias(_) and other.name == record.name {
        other == record or other.data is :pointer(_) | :redirect(_)
      }
    }
  }
}
