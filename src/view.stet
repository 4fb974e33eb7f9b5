// The zones and hosts that one audience sees. Only this module can change a View, so whatever is
// made from one can rely on its claims.
import addr { Addr }
import ./inventory { Host, Zone }
import ./names { Name }
import ./reverse

pub type View {
  pub readonly zones: Map<Name, Zone>,
  pub readonly hosts: Map<Name, Host> = Map(),
  holders: Map<Addr, Name> = Map(),
}
  // Every host has a zone and an address.
  claim every name, host in @hosts {
    host.name == name and names.closest(@zones, name) is not none and host.addresses.size > 0
  }

  // An address has one holder, so two hosts can't share it.
  claim every name, host in @hosts {
    every address in host.addresses { @holders.get(address) == name }
  }

// Why a View can't take an entry. A clash has the line of the entry that was there first.
pub type Refusal =
  | no_zone
  | no_address
  | name_taken(line: Int)
  | address_taken(address: Addr, holder: Name)

pub fn View.new(take zones: Map<Name, Zone>) -> View { View { zones } }

pub fn View.add_host(edit self, host: Host) {
  if @hosts.get(host.name) is some(first) { fail Refusal.name_taken(first.line) }
  if names.closest(@zones, host.name) is none { fail Refusal.no_zone }
  if host.addresses.is_empty() { fail Refusal.no_address }
  for address in host.addresses {
    if @holders.get(address) is some(holder) { fail Refusal.address_taken(address, holder) }
  }

  for address in host.addresses { @holders[address] = host.name }
  @hosts[host.name] = host
}

pub fn View.reverse_zone(self, address: Addr) -> read Zone? {
  @zones.get(try names.closest(@zones, reverse.name_of(address)))
}

// Returns the zone that delegates this one, if it's one of ours.
pub fn View.zone_above(self, zone: Zone) -> Name? { names.closest(@zones, zone.name.parent()) }
