// Works out a view's DNS records, and the zone that each one goes in.
import addr { Addr }
import ./inventory { Host, Zone }
import ./names { Name }
import ./reverse
import ./view { View }

pub type Data =
  | server(Name)      // NS, at the top of the zone that it serves
  | delegation(Name)  // NS, in the zone above that one
  | glue(Addr)        // a copy of a server's A or AAAA, in a zone above its own
  | address(Addr)     // A or AAAA
  | pointer(Name)     // PTR
  | alias(Name)       // CNAME
  | redirect(Name)    // CNAME, from an address's usual reverse name into its block

pub data Record { zone: Name, name: Name, data: Data }

// Puts a record in the most specific zone that contains its name.
fn placed(zones: Map<Name, Zone>, name: Name, data: Data) -> Record {
  zone = names.closest(zones, name) else panic("a record's name is in some zone")
  Record { zone, name, data }
}

fn server_records(source: View, zone: Zone) -> List<Record> {
  zone.servers.map(server => placed(source.zones, zone.name, :server(server)))
}

fn delegation_records(source: View, zone: Zone) -> List<Record> {
  above = source.zone_above(zone) else return []
  zone.servers.map(server => Record {
    zone: copy above,
    name: copy zone.name,
    data: :delegation(server),
  })
}

// If a zone names a server that lies in a zone below it, a resolver can't ask for that server's
// address without going through a delegation, which may need the same address. So the zone gets a
// copy.
fn glue_records(source: View, zone: Name, server: Name) -> List<Record> {
  host = source.hosts.get(server) else return []
  if not server.is_within(zone) or names.closest(source.zones, server) == zone { return [] }
  host.addresses.map(address => Record { zone: copy zone, name: copy server, data: :glue(address) })
}

fn address_records(source: View, host: Host) -> List<Record> {
  host.addresses.map(address => placed(source.zones, host.name, :address(address)))
}

// An address that's in none of the reverse zones is someone else's to answer for.
fn pointer_records(source: View, host: Host) -> List<Record> {
  host.addresses
    .filter(address => source.reverse_zone(address) is not none)
    .map(
      address => placed(
        source.zones,
        reverse.pointer_name(source.zones, address),
        :pointer(copy host.name),
      )
    )
}

// Only addresses that are in use are redirected, as the others would dangle.
fn redirect_records(source: View, host: Host) -> List<Record> {
  host.addresses.filter_map(address => {
    usual = reverse.name_of(address)
    actual = reverse.pointer_name(source.zones, address)
    if actual == usual { none } else { placed(source.zones, usual, :redirect(actual)) }
  })
}

pub fn of_view(source: View) -> List<Record> {
  var all = List<Record>()
  for _, zone in source.zones {
    all.append(server_records(source, zone))
    all.append(delegation_records(source, zone))
  }

  // Several zones may share a server, whose address is only needed once.
  var glue = Set<Record>()
  for record in all {
    if record.data is :server(server) | :delegation(server) {
      glue.extend(glue_records(source, record.zone, server))
    }
  }

  all.append(glue.keys())
  for _, host in source.hosts {
    all.append(address_records(source, host))
    all.append(pointer_records(source, host))
    all.append(redirect_records(source, host))
  }

  for name, alias in source.aliases {
    all.push(placed(source.zones, name, :alias(copy alias.target)))
  }

  all
}
