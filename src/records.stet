// Works out a view's DNS records, and the zone that each one goes in.
import addr { Addr }
import ./inventory { Host, Zone }
import ./names { Name }
import ./reverse
import ./view { View }

pub type Data =
  | server(Name)   // NS, at the top of the zone that it serves
  | address(Addr)  // A or AAAA
  | pointer(Name)  // PTR

pub data Record { zone: Name, name: Name, data: Data }

// Puts a record in the most specific zone that contains its name.
fn placed(zones: Map<Name, Zone>, name: Name, data: Data) -> Record {
  zone = names.closest(zones, name) else panic("a record's name is in some zone")
  Record { zone, name, data }
}

fn server_records(source: View, zone: Zone) -> List<Record> {
  zone.servers.map(server => placed(source.zones, zone.name, :server(server)))
}

fn address_records(source: View, host: Host) -> List<Record> {
  host.addresses.map(address => placed(source.zones, host.name, :address(address)))
}

// An address that's in none of the reverse zones is someone else's to answer for.
fn pointer_records(source: View, host: Host) -> List<Record> {
  host.addresses
    .filter(address => source.reverse_zone(address) is not none)
    .map(address => placed(source.zones, reverse.name_of(address), :pointer(copy host.name)))
}

pub fn of_view(source: View) -> List<Record> {
  var all = List<Record>()
  for _, zone in source.zones { all.append(server_records(source, zone)) }
  for _, host in source.hosts {
    all.append(address_records(source, host))
    all.append(pointer_records(source, host))
  }

  all
}
