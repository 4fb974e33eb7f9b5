// Works out a view's DNS records, and the zone that each one goes in.
import addr { Addr }
import ./inventory { Zone }
import ./names { Name }
import ./reverse
import ./view { View }

pub type Data =
  | server(Name)      // NS, at the top of the zone that it serves
  | delegation(Name)  // NS, in the zone above that one
  | glue(Addr)        // a copy of a server's A or AAAA, in a zone above its own
  | address(Addr)     // A or AAAA
  | pointer(Name)     // PTR
  | alias(Name)       // CNAME
  | redirect(Name)    // CNAME, from an address's usual reverse name into its block

pub data Record { zone: Name, name: Name, data: Data }

// Whether the view gives a reason for this record.
pub spec fn is_justified(source: View, record: Record) -> Bool {
  match record.data {
    :server(server) | :delegation(server) =>
      source.zones.get(record.name) is some(zone) and zone.servers.has(server)
    :address(address) | :glue(address) =>
      source.hosts.get(record.name) is some(host) and host.addresses.has(address)
    :pointer(name) => source.hosts.get(name) is some(host) and any address in host.addresses {
      record.name == reverse.pointer_name(source.zones, address)
    }
    :alias(target) => source.aliases.get(record.name) is some(alias) and alias.target == target
    :redirect(target) => any _, host in source.hosts {
      any address in host.addresses {
        record.name == reverse.name_of(address)
          and target == reverse.pointer_name(source.zones, address)
      }
    }
  }
}

// Only the records that lead to a zone below may be anywhere but in the most specific zone.
pub spec fn is_in_its_zone(source: View, record: Record) -> Bool {
  record.data is :delegation(_) | :glue(_)
    or names.closest(source.zones, record.name) == record.zone
}

pub spec fn are_right(source: View, listed: [Record]) -> Bool {
  every record in listed {
    is_justified(source, record) and is_in_its_zone(source, record)
  }
}

pub spec fn has_record(listed: [Record], name: Name, data: Data) -> Bool {
  any record in listed { record.name == name and record.data == data }
}

// Puts a record in the most specific zone that contains its name.
fn placed(zones: Map<Name, Zone>, name: Name, data: Data) -> Record {
  claim result.name == name and result.data == data and names.closest(zones, name) == result.zone

  zone = names.closest(zones, name) else panic("a record's name is in some zone")
  Record { zone, name, data }
}

fn server_records(source: View) -> List<Record> {
  claim are_right(source, result)
  claim every name, zone in source.zones {
    if source.zone_above(zone) is some(above) {
      every server in zone.servers {
        result.has(Record { zone: above, name, data: :delegation(server) })
      }
    }
  }

  var all = List<Record>()
  for name, zone in source.zones {
    for server in zone.servers {
      all.push(placed(source.zones, name, :server(copy server)))
      if source.zone_above(zone) is some(above) {
        all.push(Record { zone: above, name: copy name, data: :delegation(copy server) })
      }
    }
  }

  all
}

// If a zone names a server that lies in a zone below it, a resolver can't ask for that server's
// address without going through a delegation, which may need the same address. So the zone gets a
// copy, and just one however often it names the server.
fn glue_records(source: View, servers: [Record]) -> List<Record> {
  claim are_right(source, result)

  var all = List<Record>(), done = Set<(Name, Name)>()
  for record in servers {
    :server(server) | :delegation(server) = record.data else continue
    host = source.hosts.get(server) else continue
    is_below = server.is_within(record.zone) and names.closest(source.zones, server) != record.zone
    if not is_below or done.has((record.zone, server)) { continue }
    done.add((record.zone, server))
    for address in host.addresses {
      all.push(Record { zone: copy record.zone, name: copy server, data: :glue(address) })
    }
  }

  all
}

fn address_records(source: View) -> List<Record> {
  claim are_right(source, result)
  claim every name, host in source.hosts {
    every address in host.addresses { has_record(result, name, :address(address)) }
  }

  var all = List<Record>()
  for name, host in source.hosts {
    for address in host.addresses { all.push(placed(source.zones, name, :address(address))) }
  }

  all
}

fn reverse_records(source: View) -> List<Record> {
  claim are_right(source, result)
  claim every name, host in source.hosts {
    every address in host.addresses {
      if source.reverse_zone(address) is not none {
        has_record(result, reverse.pointer_name(source.zones, address), :pointer(name))
      }
    }
  }

  var all = List<Record>()
  for name, host in source.hosts {
    for address in host.addresses {
      // An address that's in none of the reverse zones is someone else's to answer for.
      if source.reverse_zone(address) is none { continue }
      actual = reverse.pointer_name(source.zones, address)
      all.push(placed(source.zones, actual, :pointer(copy name)))

      // Only a block's addresses that are in use are redirected, as the others would dangle.
      usual = reverse.name_of(address)
      if usual != actual { all.push(placed(source.zones, usual, :redirect(actual))) }
    }
  }

  all
}

fn alias_records(source: View) -> List<Record> {
  claim are_right(source, result)

  var all = List<Record>()
  for name, alias in source.aliases {
    all.push(placed(source.zones, name, :alias(copy alias.target)))
  }

  all
}

pub fn of_view(source: View) -> List<Record> {
  claim are_right(source, result)
  claim every name, host in source.hosts {
    every address in host.addresses { has_record(result, name, :address(address)) }
  }

  claim every name, host in source.hosts {
    every address in host.addresses {
      if source.reverse_zone(address) is not none {
        has_record(result, reverse.pointer_name(source.zones, address), :pointer(name))
      }
    }
  }

  claim every name, zone in source.zones {
    if source.zone_above(zone) is some(above) {
      every server in zone.servers {
        result.has(Record { zone: above, name, data: :delegation(server) })
      }
    }
  }

  servers = server_records(source)
  glue = glue_records(source, servers)
  servers + glue + address_records(source) + reverse_records(source) + alias_records(source)
}

// Every reverse record names a host that points back to the same address.
pub proof fn reverse_records_point_back(source: View) {
  spec all = of_view(source)
  claim every record in all {
    if record.data is :pointer(host) {
      any forward in all {
        forward.name == host
          and forward.data is :address(address)
          and reverse.pointer_name(source.zones, address) == record.name
      }
    }
  }
}

// An alias's target has an address record, and isn't an alias.
pub proof fn aliases_never_loop_or_dangle(source: View) {
  spec all = of_view(source)
  claim every record in all {
    if record.data is :alias(target) {
      (any other in all { other.name == target and other.data is :address(_) })
        and every other in all {
          if other.data is :alias(_) { other.name != target }
        }
    }
  }
}
