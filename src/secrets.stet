// Says which names and addresses are private, and searches a name for a private one.
import addr { Addr }
import ./names { Name }
import ./reverse
import ./unrouted
import ./view { View }

spec fn is_private_zone(inside: View, name: Name) -> Bool {
  inside.zones.get(name) is some(zone) and zone.visibility is :private
}

pub spec fn is_private_host(inside: View, name: Name) -> Bool {
  inside.hosts.get(name) is some(host) and host.visibility is :private
}

spec fn is_private_alias(inside: View, name: Name) -> Bool {
  inside.aliases.get(name) is some(alias) and alias.visibility is :private
}

spec fn is_private_name(inside: View, name: Name) -> Bool {
  is_private_zone(inside, name) or is_private_host(inside, name) or is_private_alias(inside, name)
}

pub spec fn lies_in_a_secret(inside: View, name: Name) -> Bool {
  opaque
  any secret: Name { is_private_name(inside, secret) and name.is_within(secret) }
}

pub spec fn spells_a_secret(inside: View, name: Name) -> Bool {
  opaque
  any secret: Name { is_private_name(inside, secret) and name.spells(secret) }
}

pub spec fn is_in_private_network(inside: View, address: Addr) -> Bool {
  opaque
  any name, zone in inside.zones {
    zone.visibility is :private and reverse.covers(name, address)
  }
}

// An unrouted address is private too, unless a listed network holds it. Then the listing decides.
pub spec fn is_inside_only(inside: View, address: Addr) -> Bool {
  opaque
  is_in_private_network(inside, address)
    or (unrouted.has(address)
      and every name, _ in inside.zones { not reverse.covers(name, address) })
}

// All of the inside view's private names. A large campus's take a while to list, so a run makes one
// of these and passes it to each stage.
pub type Secrets {
  lines: Map<Name, Int>,       // The line that makes each name private
  zone_lines: Map<Name, Int>,  // The same for just the zones, since only they can hide an address
  // The most labels that any private name has, by its top label. A text's word can have 2,000
  // labels, so it would take too long to look up every run of them.
  longest: Map<Text, Size>,
}
  claim every name, _ in @lines { fits(name, @longest) }

spec fn fits(name: Name, longest: Map<Text, Size>) -> Bool {
  if name.labels.first() is some(top) {
    longest.get(top) is some(size) and name.labels.size <= size
  }
}

spec fn lists_private_zones(inside: View, lines: Map<Name, Int>) -> Bool {
  every name: Name { lines.has(name) == is_private_zone(inside, name) }
}

spec fn lists_private_names(inside: View, lines: Map<Name, Int>) -> Bool {
  every name: Name { lines.has(name) == is_private_name(inside, name) }
}

pub spec fn Secrets.are_of(self, inside: View) -> Bool {
  lists_private_names(inside, @lines) and lists_private_zones(inside, @zone_lines)
}

fn private_zones(inside: View) -> Map<Name, Int> {
  claim lists_private_zones(inside, result)

  var lines = Map<Name, Int>()
  for name, zone in inside.zones {
    if zone.visibility is :private { lines[name] = zone.line }
  }

  lines
}

fn private_names(inside: View, zone_lines: Map<Name, Int>) -> Map<Name, Int> {
  proved require lists_private_zones(inside, zone_lines)
  claim lists_private_names(inside, result)

  var lines = zone_lines
  for name, host in inside.hosts {
    invariant every other: Name {
      lines.has(other)
        == (is_private_zone(inside, other)
          or (is_private_host(inside, other) and not _rest.has(other)))
    }

    if host.visibility is :private { lines[name] = host.line }
  }

  for name, alias in inside.aliases {
    invariant every other: Name {
      lines.has(other)
        == (is_private_zone(inside, other)
          or is_private_host(inside, other)
          or (is_private_alias(inside, other) and not _rest.has(other)))
    }

    if alias.visibility is :private { lines[name] = alias.line }
  }

  lines
}

pub fn Secrets.new(inside: View) -> Secrets {
  claim result.are_of(inside)

  zone_lines = private_zones(inside)
  lines = private_names(inside, zone_lines)
  var longest = Map<Text, Size>()
  for name, _ in lines {
    top = name.labels.first() else continue
    longest[top] = max(longest.get(top) else 0, name.labels.size)
  }

  Secrets { lines, zone_lines, longest }
}

// Returns the longest of the private names that these labels start with.
fn Secrets.starting(self, labels: [Text]) -> Name? {
  claim if result is some(found) { @lines.has(found) and found.labels.is_prefix_of(labels) }
  claim every name, _ in @lines {
    if name.labels.is_prefix_of(labels) {
      result is some(found) and found.labels.size >= name.labels.size
    }
  }

  size = if labels.first() is some(top) { @longest.get(top) else 0 } else { 0 }
  names.closest(@lines, Name { labels: copy labels.first_items(size) })
}

// Returns one of the private names that this one spells, if there's any.
fn Secrets.spelled_by(self, name: Name) -> Name? {
  claim if result is some(found) { @lines.has(found) and name.spells(found) }
  claim if result is none {
    every other, _ in @lines { not name.spells(other) }
  }

  if @starting(name.labels) is some(found) { return found }
  for start in 1..name.labels.size {
    if @starting(name.labels[start..]) is some(found) and found.labels.size > 1 { return found }
  }

  none
}

fn Secrets.revelation(self, name: Name, secret: Name) -> Text {
  "publishing {name} would reveal {secret}, which is private on line {@lines[secret]}"
}

// Says why this name can't be public, if it's at or below a private one.
pub fn Secrets.name_exposure(self, name: Name) -> Text? {
  @revelation(name, try names.closest(@lines, name))
}

// Says why the outside can't be told this name, if it spells a private one.
pub fn Secrets.spelling_exposure(self, name: Name) -> Text? {
  @revelation(name, try @spelled_by(name))
}

// An address may have to stay inside even if its host is public.
pub fn is_address_shown(inside: View, secrets: Secrets, address: Addr) -> Bool {
  proved require secrets.are_of(inside)
  claim result == not is_inside_only(inside, address)

  // The prover is slow to find this fact by itself.
  prove is_in_private_network(inside, address)
    == any zone, _ in secrets.zone_lines { reverse.covers(zone, address) }

  if reverse.is_covered(secrets.zone_lines, address) { return false }
  not unrouted.has(address) or reverse.is_covered(inside.zones, address)
}
