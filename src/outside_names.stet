// Searches each name that the outside is told for a private one. The words of its texts are left to
// `exposures.exposing_extras`. A host's name is only reported on its own line, and not on those
// that lead to it.
import addr { Addr }
import ./inventory { Contact }
import ./names { Name }
import ./problems { Problem }
import ./reverse
import ./secrets { Secrets, spells_a_secret }
import ./view { View }

fn report(edit found: List<Problem>, secrets: Secrets, line: Int, name: Name) {
  claim if found.is_empty() { (old found).is_empty() }
  claim every inside: View {
    if found.is_empty() and secrets.are_of(inside) { not spells_a_secret(inside, name) }
  }

  if secrets.spelling_exposure(name) is some(message) { found.push(Problem { line, message }) }
}

// An IPv6 address's labels can spell a name such as b.a.
pub spec fn has_harmless_reverse_names(inside: View, outside: View, address: Addr) -> Bool {
  opaque
  pointer = reverse.pointer_name(outside.zones, address)
  if names.closest(outside.zones, pointer) is not none {
    not spells_a_secret(inside, pointer) and not spells_a_secret(inside, reverse.name_of(address))
  }
}

spec fn has_harmless_hosts(inside: View, outside: View) -> Bool {
  every name, host in outside.hosts {
    not spells_a_secret(inside, name)
      and every address in host.addresses { has_harmless_reverse_names(inside, outside, address) }
  }
}

fn in_hosts(secrets: Secrets, outside: View, inside: ProofOnly<View>) -> List<Problem> {
  proved require secrets.are_of(inside)
  claim if result.is_empty() { has_harmless_hosts(inside, outside) }

  var found = List<Problem>()
  for name, host in outside.hosts {
    report(edit found, secrets, host.line, name)
    for address in host.addresses {
      pointer = reverse.pointer_name(outside.zones, address)
      if names.closest(outside.zones, pointer) is none { continue }
      report(edit found, secrets, host.line, pointer)
      report(edit found, secrets, host.line, reverse.name_of(address))
    }
  }

  found
}

spec fn has_harmless_zones(inside: View, outside: View) -> Bool {
  every name, zone in outside.zones {
    not spells_a_secret(inside, name) and every server in zone.servers {
      outside.hosts.has(server) or not spells_a_secret(inside, server)
    }
  }
}

fn in_zones(secrets: Secrets, outside: View, inside: ProofOnly<View>) -> List<Problem> {
  proved require secrets.are_of(inside)
  claim if result.is_empty() { has_harmless_zones(inside, outside) }

  var found = List<Problem>()
  for name, zone in outside.zones {
    report(edit found, secrets, zone.line, name)
    for server in zone.servers {
      if not outside.hosts.has(server) { report(edit found, secrets, zone.line, server) }
    }
  }

  found
}

spec fn has_harmless_aliases(inside: View, outside: View) -> Bool {
  every name, alias in outside.aliases {
    not spells_a_secret(inside, name)
      and (outside.hosts.has(alias.target) or not spells_a_secret(inside, alias.target))
  }
}

fn in_aliases(secrets: Secrets, outside: View, inside: ProofOnly<View>) -> List<Problem> {
  proved require secrets.are_of(inside)
  claim if result.is_empty() { has_harmless_aliases(inside, outside) }

  var found = List<Problem>()
  for name, alias in outside.aliases {
    report(edit found, secrets, alias.line, name)
    if not outside.hosts.has(alias.target) { report(edit found, secrets, alias.line, alias.target) }
  }

  found
}

spec fn has_harmless_extras(inside: View, outside: View) -> Bool {
  every _, extra in outside.extras {
    not spells_a_secret(inside, extra.name)
      and if extra.content.target() is some(target) {
        outside.hosts.has(target) or not spells_a_secret(inside, target)
      }
  }
}

fn in_extras(secrets: Secrets, outside: View, inside: ProofOnly<View>) -> List<Problem> {
  proved require secrets.are_of(inside)
  claim if result.is_empty() { has_harmless_extras(inside, outside) }

  var found = List<Problem>()
  for _, extra in outside.extras {
    report(edit found, secrets, extra.line, extra.name)
    target = extra.content.target() else continue
    if not outside.hosts.has(target) { report(edit found, secrets, extra.line, target) }
  }

  found
}

pub spec fn tells_no_secret(inside: View, outside: View, contact: Contact) -> Bool {
  has_harmless_hosts(inside, outside)
    and has_harmless_zones(inside, outside)
    and has_harmless_aliases(inside, outside)
    and has_harmless_extras(inside, outside)
    and (outside.zones.is_empty() or not spells_a_secret(inside, contact.name()))
}

// Returns a problem for each line that would tell the outside a name that spells a private one.
pub fn spelled_secrets(
  secrets: Secrets,
  outside: View,
  contact: Contact,
  inside: ProofOnly<View>,
) -> List<Problem> {
  proved require secrets.are_of(inside)
  claim if result.is_empty() { tells_no_secret(inside, outside, contact) }

  var found = List<Problem>()
  if not outside.zones.is_empty() { report(edit found, secrets, contact.line, contact.name()) }
  found
    + in_hosts(secrets, outside, inside)
    + in_zones(secrets, outside, inside)
    + in_aliases(secrets, outside, inside)
    + in_extras(secrets, outside, inside)
}
