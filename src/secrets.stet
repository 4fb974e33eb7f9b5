// Says which names and addresses are private.
import addr { Addr }
import ./names { Name }
import ./reverse
import ./spelling { Sought }
import ./unrouted
import ./view { View }

spec fn is_private_zone(inside: View, name: Name) -> Bool {
  inside.zones.get(name) is some(zone) and zone.visibility is :private
}

pub spec fn is_private_host(inside: View, name: Name) -> Bool {
  inside.hosts.get(name) is some(host) and host.visibility is :private
}

spec fn is_private_alias(inside: View, name: Name) -> Bool {
  inside.aliases.get(name) is some(alias) and alias.visibility is :private
}

spec fn is_private_name(inside: View, name: Name) -> Bool {
  is_private_zone(inside, name) or is_private_host(inside, name) or is_private_alias(inside, name)
}

pub spec fn lies_in_a_secret(inside: View, name: Name) -> Bool {
  opaque
  any secret: Name { is_private_name(inside, secret) and name.is_within(secret) }
}

pub spec fn spells_a_secret(inside: View, name: Name) -> Bool {
  opaque
  any secret: Name { is_private_name(inside, secret) and name.spells(secret) }
}

pub spec fn is_in_private_network(inside: View, address: Addr) -> Bool {
  opaque
  any name, zone in inside.zones {
    zone.visibility is :private and reverse.covers(name, address)
  }
}

// An unrouted address is private too, unless a listed network holds it. Then the listing decides.
pub spec fn is_inside_only(inside: View, address: Addr) -> Bool {
  opaque
  is_in_private_network(inside, address)
    or (unrouted.has(address)
      and every name, _ in inside.zones { not reverse.covers(name, address) })
}

// The line that makes each name private.
pub type Secrets = Map<Name, Int>

pub spec fn lists_private_zones(inside: View, secrets: Secrets) -> Bool {
  every name: Name { secrets.has(name) == is_private_zone(inside, name) }
}

pub fn private_zones(inside: View) -> Secrets {
  claim lists_private_zones(inside, result)

  var lines = Secrets()
  for name, zone in inside.zones {
    if zone.visibility is :private { lines[name] = zone.line }
  }

  lines
}

pub fn private_names(inside: View) -> Secrets {
  claim every name: Name { result.has(name) == is_private_name(inside, name) }

  var lines = private_zones(inside)
  for name, host in inside.hosts {
    invariant every other: Name {
      lines.has(other)
        == (is_private_zone(inside, other)
          or (is_private_host(inside, other) and not _rest.has(other)))
    }

    if host.visibility is :private { lines[name] = host.line }
  }

  for name, alias in inside.aliases {
    invariant every other: Name {
      lines.has(other)
        == (is_private_zone(inside, other)
          or is_private_host(inside, other)
          or (is_private_alias(inside, other) and not _rest.has(other)))
    }

    if alias.visibility is :private { lines[name] = alias.line }
  }

  lines
}

pub spec fn lists_private_names(inside: View, secrets: Sought) -> Bool {
  every name: Name { secrets.lines.has(name) == is_private_name(inside, name) }
}

pub fn sought_secrets(inside: View) -> Sought {
  claim lists_private_names(inside, result)

  Sought(private_names(inside))
}

// Says why this name can't be published, if it's at or below a private one.
pub fn name_exposure(secrets: Secrets, name: Name) -> Text? {
  revelation(secrets, name, try names.closest(secrets, name))
}

// Says why the outside can't be told this name, if it spells a private one.
pub fn spelling_exposure(secrets: Sought, name: Name) -> Text? {
  revelation(secrets.lines, name, try secrets.spelled_by(name))
}

fn revelation(secrets: Secrets, name: Name, secret: Name) -> Text {
  "publishing {name} would reveal {secret}, which is private on line {secrets[secret]}"
}

// An address may have to stay inside even if its host is public.
pub fn is_address_shown(inside: View, hidden_zones: Secrets, address: Addr) -> Bool {
  proved require lists_private_zones(inside, hidden_zones)
  claim result == not is_inside_only(inside, address)

  if reverse.is_covered(hidden_zones, address) { return false }
  not unrouted.has(address) or reverse.is_covered(inside.zones, address)
}
