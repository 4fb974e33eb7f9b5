// Searches each name in the finished outside view, and the contact's, for a private name that it
// spells. `exposures` only looks at how a line's own name ends, so it lets through a target such as
// payroll.example.edu.cdn.example.net.
import addr { Addr }
import ./inventory { Contact }
import ./names { Name }
import ./problems { Problem }
import ./reverse
import ./secrets { Secrets, spells_a_secret }
import ./view { View }

fn report(edit found: List<Problem>, secrets: Secrets, line: Int, name: Name) {
  claim if found.is_empty() { (old found).is_empty() }
  claim every inside: View {
    if found.is_empty() and secrets.are_of(inside) { not spells_a_secret(inside, name) }
  }

  if secrets.spelling_exposure(name) is some(message) { found.push(Problem { line, message }) }
}

// An IPv6 address's labels can spell a name such as b.a.
pub spec fn has_harmless_reverse_names(inside: View, outside: View, address: Addr) -> Bool {
  opaque
  pointer = reverse.pointer_name(outside.zones, address)
  if names.closest(outside.zones, pointer) is not none {
    not spells_a_secret(inside, pointer) and not spells_a_secret(inside, reverse.name_of(address))
  }
}

spec fn has_harmless_hosts(inside: View, outside: View) -> Bool {
  every name, host in outside.hosts {
    not spells_a_secret(inside, name)
      and every address in host.addresses { has_harmless_reverse_names(inside, outside, address) }
  }
}

fn in_hosts(secrets: Secrets, outside: View, inside: ProofOnly<View>) -> List<Problem> {
  proved require secrets.are_of(inside)
  claim if result.is_empty() { has_harmless_hosts(inside, outside) }

  var found = List<Problem>()
  for name, host in outside.hosts {
    report(edit found, secrets, host.line, name)
    for address in host.addresses {
      pointer = reverse.pointer_name(outside.zones, address)
      if names.closest(outside.zones, pointer) is none { continue }
      report(edit found, secrets, host.line, pointer)
      report(edit found, secrets, host.line, reverse.name_of(address))
    }
  }

  found
}

// An entry is a zone, an alias or an extra record. Its targets are the servers or other names that
// it leads to. One that's a host is left to `in_hosts`, so that it's only refused on its own line.
spec fn is_harmless_entry(inside: View, outside: View, name: Name, targets: [Name]) -> Bool {
  not spells_a_secret(inside, name) and every target in targets {
    outside.hosts.has(target) or not spells_a_secret(inside, target)
  }
}

fn report_entry(
  edit found: List<Problem>,
  secrets: Secrets,
  outside: View,
  line: Int,
  name: Name,
  targets: [Name],
) {
  claim if found.is_empty() { (old found).is_empty() }
  claim every inside: View {
    if found.is_empty() and secrets.are_of(inside) {
      is_harmless_entry(inside, outside, name, targets)
    }
  }

  report(edit found, secrets, line, name)
  for target in targets {
    if not outside.hosts.has(target) { report(edit found, secrets, line, target) }
  }
}

spec fn has_harmless_entries(inside: View, outside: View) -> Bool {
  (every name, zone in outside.zones { is_harmless_entry(inside, outside, name, zone.servers) })
    and (every name, alias in outside.aliases {
      is_harmless_entry(inside, outside, name, [alias.target])
    })
    and every _, extra in outside.extras {
      if extra.content.target() is some(target) {
        is_harmless_entry(inside, outside, extra.name, [target])
      } else {
        is_harmless_entry(inside, outside, extra.name, [])
      }
    }
}

fn in_entries(secrets: Secrets, outside: View, inside: ProofOnly<View>) -> List<Problem> {
  proved require secrets.are_of(inside)
  claim if result.is_empty() { has_harmless_entries(inside, outside) }

  var found = List<Problem>()
  for name, zone in outside.zones {
    report_entry(edit found, secrets, outside, zone.line, name, zone.servers)
  }

  for name, alias in outside.aliases {
    report_entry(edit found, secrets, outside, alias.line, name, [alias.target])
  }

  for _, extra in outside.extras {
    targets: List<Name> = if extra.content.target() is some(target) { [target] } else { [] }
    report_entry(edit found, secrets, outside, extra.line, extra.name, targets)
  }

  found
}

pub spec fn tells_no_secret(inside: View, outside: View, contact: Contact) -> Bool {
  has_harmless_hosts(inside, outside)
    and has_harmless_entries(inside, outside)
    and (outside.zones.is_empty() or not spells_a_secret(inside, contact.name()))
}

// Returns a problem for each line that would tell the outside a name that spells a private one.
pub fn spelled_secrets(
  secrets: Secrets,
  outside: View,
  contact: Contact,
  inside: ProofOnly<View>,
) -> List<Problem> {
  proved require secrets.are_of(inside)
  claim if result.is_empty() { tells_no_secret(inside, outside, contact) }

  var found = List<Problem>()
  if not outside.zones.is_empty() { report(edit found, secrets, contact.line, contact.name()) }
  found + in_hosts(secrets, outside, inside) + in_entries(secrets, outside, inside)
}
