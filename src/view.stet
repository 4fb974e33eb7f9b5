// The zones, hosts, aliases and extra records that one audience sees. Only this module can change a
// View, so whatever is made from one can rely on its claims.
import addr { Addr }
import ./content { Content }
import ./inventory { Alias, Extra, Host, Zone }
import ./names { Name }
import ./reverse

pub type Audience = inside | outside

pub type View {
  pub readonly zones: Map<Name, Zone>,
  pub readonly hosts: Map<Name, Host> = Map(),
  pub readonly aliases: Map<Name, Alias> = Map(),
  pub readonly extras: Map<(Name, Content), Extra> = Map(),
  holders: Map<Addr, Name> = Map(),
}
  claim every name, zone in @zones { zone.name == name }

  // Every host has a zone and an address.
  claim every name, host in @hosts {
    host.name == name and names.closest(@zones, name) is not none and host.addresses.size > 0
  }

  // An address has one holder, so two hosts can't share it.
  claim every name, host in @hosts {
    every address in host.addresses { @holders.get(address) == name }
  }

  // An alias leads straight to a host or out of the zones, and is never a host itself. So none can
  // loop or dangle in them.
  claim every name, alias in @aliases {
    alias.name == name
      and (@hosts.has(alias.target) or names.closest(@zones, alias.target) is none)
      and not @hosts.has(name)
  }

  // Every alias has a zone, and isn't at the top of it, where DNS allows none.
  claim every name, _ in @aliases {
    names.closest(@zones, name) is not none and not @zones.has(name)
  }

  // Every extra record has a zone, and doesn't have an alias's name.
  claim every key, extra in @extras {
    extra.key() == key
      and names.closest(@zones, extra.name) is not none
      and not @aliases.has(extra.name)
  }

  // Its target is a host, or else is in none of the zones.
  claim every _, extra in @extras {
    if extra.content.target() is some(target) {
      @hosts.has(target) or names.closest(@zones, target) is none
    }
  }

pub proof fn no_address_is_shared(source: View) {
  claim every name, host in source.hosts {
    every other_name, other in source.hosts {
      every address in host.addresses {
        if other.addresses.has(address) { name == other_name }
      }
    }
  }
}

// Why a View can't take an entry. A clash has the line of the other entry.
pub type Refusal =
  | no_zone
  | no_address
  | top_of_zone
  | no_host(Name)
  | name_taken(line: Int)
  | address_taken(address: Addr, holder: Name)
  | is_alias(line: Int)
  | no_target(Name)
  | record_taken(line: Int)

pub fn View.new(take zones: Map<Name, Zone>) -> View {
  proved require every name, zone in zones { zone.name == name }

  View { zones }
}

fn View.name_refusal(self, name: Name) -> Refusal? {
  if @hosts.get(name) is some(host) { return :name_taken(host.line) }
  if @aliases.get(name) is some(alias) { return :name_taken(alias.line) }
  if names.closest(@zones, name) is none { return :no_zone }
  none
}

pub fn View.add_host(edit self, host: Host) {
  claim identical(@zones, old @zones) and identical(@aliases, old @aliases)
  claim if succeeds {
    not (old @hosts).has(host.name) and @hosts.get(host.name) == host
  }

  claim every other: Name {
    if fails or other != host.name { @hosts.get(other) == (old @hosts).get(other) }
  }

  if @name_refusal(host.name) is some(refusal) { fail refusal }
  if host.addresses.is_empty() { fail Refusal.no_address }
  for address in host.addresses {
    if @holders.get(address) is some(holder) { fail Refusal.address_taken(address, holder) }
  }

  for at, address in host.addresses {
    // Only addresses that had no holder are given one.
    invariant every held, holder in old @holders { @holders.get(held) == holder }
    invariant every done in host.addresses[..at] { @holders.get(done) == host.name }

    @holders[address] = host.name
  }

  @hosts[host.name] = host
}

// Whether it's for one of the zones to give this name's address, and there's none to give.
fn View.would_dangle(self, target: Name) -> Bool {
  not @hosts.has(target) and names.closest(@zones, target) is not none
}

pub fn View.add_alias(edit self, alias: Alias) {
  proved require @extras.is_empty()

  if @name_refusal(alias.name) is some(refusal) { fail refusal }
  if @zones.has(alias.name) { fail Refusal.top_of_zone }
  if @would_dangle(alias.target) { fail Refusal.no_host(alias.target) }
  @aliases[alias.name] = alias
}

pub fn View.add_extra(edit self, extra: Extra) {
  claim identical(@zones, old @zones)
    and identical(@hosts, old @hosts)
    and identical(@aliases, old @aliases)
  claim if succeeds {
    @extras.size == (old @extras).size + 1
      and not (old @extras).has(extra.key())
      and @extras.get(extra.key()) == extra
  }

  claim every other: (Name, Content) {
    if fails or other != extra.key() { @extras.get(other) == (old @extras).get(other) }
  }

  if names.closest(@zones, extra.name) is none { fail Refusal.no_zone }
  if @aliases.get(extra.name) is some(alias) { fail Refusal.is_alias(alias.line) }
  if extra.content.target() is some(target) and @would_dangle(target) {
    fail Refusal.no_target(target)
  }

  key = extra.key()
  if @extras.get(key) is some(first) { fail Refusal.record_taken(first.line) }
  @extras[key] = extra
}

pub fn View.holder(self, address: Addr) -> read Host? { @hosts.get(try @holders.get(address)) }

pub fn View.reverse_zone(self, address: Addr) -> read Zone? {
  claim (result is not none) == any zone, _ in @zones { reverse.covers(zone, address) }

  @zones.get(try names.closest(@zones, reverse.pointer_name(@zones, address)))
}

// Returns the zone that delegates this one, if it's one of ours.
pub fn View.zone_above(self, zone: Zone) -> Name? {
  claim if result is some(above) { @zones.has(above) and zone.name.is_below(above) }
  claim every other, _ in @zones {
    if zone.name.is_below(other) {
      result is some(above) and above.labels.size >= other.labels.size
    }
  }

  if zone.name.labels.is_empty() { return none }
  names.closest(@zones, zone.name.parent())
}

// Whether every server is a host, or else has a name that's in none of the zones.
pub spec fn View.knows_its_servers(self) -> Bool {
  every _, zone in @zones {
    every server in zone.servers { @hosts.has(server) or names.closest(@zones, server) is none }
  }
}
