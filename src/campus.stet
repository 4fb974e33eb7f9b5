// Checks an inventory's lines against each other, and makes the views from them.
import ./aliases { End }
import ./dhcp { Reservations }
import ./exposures
import ./inventory { Alias, Contact, Extra, Host, Inventory, Ttl, Zone }
import ./mail
import ./names { Name }
import ./outside_names
import ./outside_view
import ./problems { Problem, Rejected }
import ./reach
import ./records
import ./secrets { Secrets }
import ./servers
import ./short_names
import ./text_limit
import ./view { Audience, Refusal, View }
import ./warnings

// Only `assemble` makes one, so whatever is written from a Campus can rely on its claims.
pub type Campus {
  pub readonly contact: Contact,
  pub readonly ttl: Ttl,
  pub readonly inside: View,
  pub readonly outside: View,
  pub readonly reservations: Reservations,
  pub readonly warnings: List<Problem>,
}
  claim outside_view.shows_only_public(@inside, @outside)
  claim outside_view.shows_all_public(@inside, @outside)
  claim exposures.has_no_exposure(@inside, @contact)
  claim outside_names.tells_no_secret(@inside, @outside, @contact)
  claim exposures.has_no_exposed_address(@inside) and exposures.has_no_exposed_network(@inside)
  claim exposures.has_no_exposing_extra(@inside) and mail.has_no_stray_mail(@inside, @outside)
  claim outside_view.shows_just_public_extras(@inside, @outside)
  claim @inside.knows_its_servers() and short_names.names_servers_in_full(@inside)
  claim short_names.names_targets_in_full(@inside) and short_names.names_ends_in_full(@inside)
  claim servers.has_zones_above_departments(@inside)
  claim every _, zone in @outside.zones { not zone.servers.is_empty() }
  claim reach.reaches_every_zone(@inside, :inside) and reach.reaches_every_zone(@outside, :outside)

  // The fixed-address list agrees with the zones.
  claim every _, reserved in @reservations {
    @inside.hosts.get(reserved.host) is some(host) and host.addresses.has(reserved.address)
  }

pub fn Campus.seen_from(self, audience: Audience) -> read View {
  match audience {
    :inside => @inside
    :outside => @outside
  }
}

fn refused(line: Int, name: Name, refusal: Refusal) -> Problem {
  message = match refusal {
    :no_zone => "{name} isn't in any zone"
    :no_address => "{name} has no address"
    :top_of_zone => "{name} is a zone's own name, so it can be a host but not an alias"
    :no_host(end) => "the alias {name} leads to {end}, which isn't a host in the inventory"
    :name_taken(other) => "{name} is also on line {other}"
    :address_taken(address, holder) => "{address} already belongs to {holder}"
    :is_alias(other) => "{name} is an alias on line {other}, so it can have no other record"
    :no_target(target) => "the target {target} needs a host or an alias line"
    :record_taken(other) => "{name} gets the same record from line {other}"
  }

  Problem { line, message }
}

// Each stage ends with this, so that one mistake isn't reported again by all that depends on it.
fn reject_any(take found: List<Problem>) {
  if not found.is_empty() { fail Rejected { problems: found } }
}

spec fn has_just_the_zones(zones: Map<Name, Zone>, listed: [Zone]) -> Bool {
  (every zone in listed { zones.get(zone.name) == zone })
    and every name, zone in zones { zone.name == name and listed.has(zone) }
}

spec fn has_just_the_hosts(inside: View, listed: [Host]) -> Bool {
  (every host in listed { inside.hosts.get(host.name) == host })
    and every _, host in inside.hosts { listed.has(host) }
}

// A name is listed once, so it has one chain. A View's alias never names another, so it names the
// chain's end.
spec fn has_just_the_aliases(inside: View, listed: [Alias]) -> Bool {
  (every alias in listed {
    inside.aliases.get(alias.name) is some(held)
      and held.visibility == alias.visibility
      and aliases.leads_to(listed, alias.target, held.target)
  })
    and (every name, _ in inside.aliases {
      any alias in listed { alias.name == name }
    })
    and every at, alias in listed {
      every earlier in listed[..at] { earlier.name != alias.name }
    }
}

// Whether this is the line as it's listed, but with an alias's end in place of the alias.
spec fn is_made_from(by_name: Map<Name, Alias>, held: Extra, listed: Extra) -> Bool {
  opaque
  if listed.content.target() is some(target) and by_name.get(target) is some(alias) {
    held == Extra { ..listed, content: listed.content.with_target(alias.target) }
      and held.content.target() == alias.target
  } else {
    held == listed
  }
}

// There are as many records as lines, so no two lines make the same one.
spec fn has_just_the_extras(inside: View, listed: [Extra]) -> Bool {
  inside.extras.size == listed.size
    and (every extra in listed {
      any _, held in inside.extras { is_made_from(inside.aliases, held, extra) }
    })
    and every _, held in inside.extras {
      any extra in listed { is_made_from(inside.aliases, held, extra) }
    }
}

fn zones_by_name(listed: [Zone]) -> Map<Name, Zone> {
  claim if succeeds { has_just_the_zones(result, listed) }

  var zones = Map<Name, Zone>(), found = List<Problem>()
  for zone in listed {
    if zones.get(zone.name) is some(first) {
      found.push(refused(zone.line, zone.name, :name_taken(first.line)))
    } else {
      zones[zone.name] = zone
    }
  }

  reject_any(found)
  zones
}

// Each alias is pointed at the name where its chain ends. So a resolver never has a long chain to
// follow, and an alias doesn't give away the ones that it goes through.
fn add_aliases(edit inside: View, listed: [Alias]) {
  proved require inside.aliases.is_empty() and inside.extras.is_empty()
  claim if succeeds { has_just_the_aliases(inside, listed) }
  claim identical(inside.zones, old inside.zones) and identical(inside.hosts, old inside.hosts)

  // A name that's listed twice is refused below. Here it counts as its first use.
  var by_name = Map<Name, Alias>(), found = List<Problem>()
  for alias in listed {
    if not inside.hosts.has(alias.name) and not by_name.has(alias.name) {
      by_name[alias.name] = alias
    }
  }

  ends = aliases.ends(by_name, proof_only(listed))
  for at, alias in listed {
    invariant identical(inside.zones, old inside.zones)
      and identical(inside.hosts, old inside.hosts)
    invariant every name, _ in inside.aliases {
      any done in listed { done.name == name }
    }

    invariant if found.is_empty() {
      every done in listed[..at] {
        inside.aliases.get(done.name) is some(held)
          and held.visibility == done.visibility
          and aliases.leads_to(listed, done.target, held.target)
      }
    }

    invariant if found.is_empty() {
      every i in 0..at {
        every earlier in listed[..i] { earlier.name != listed[i].name }
      }
    }

    proof aliases.no_link(listed, alias.target)
    end = ends.get(alias.target) else End.at(alias.target)
    :at(target) = end else {
      found.push(Problem { line: alias.line, message: "the alias {alias.name} leads into a loop" })
      continue
    }

    inside.add_alias(Alias { ..alias, target }) catch refusal {
      found.push(refused(alias.line, alias.name, refusal))
    }
  }

  reject_any(found)
}

// DNS doesn't let a target be an alias (RFC 2181, section 10.3), so its end takes its place.
fn resolved(by_name: Map<Name, Alias>, extra: Extra) -> Extra {
  claim is_made_from(by_name, result, extra)

  target = extra.content.target() else return extra
  alias = by_name.get(target) else return extra
  Extra { ..extra, content: extra.content.with_target(alias.target) }
}

fn add_extras(edit inside: View, listed: [Extra]) {
  proved require inside.extras.is_empty()
  claim if succeeds { has_just_the_extras(inside, listed) }
  claim identical(inside.zones, old inside.zones) and identical(inside.hosts, old inside.hosts)
  claim identical(inside.aliases, old inside.aliases)

  var found = List<Problem>()
  for at, extra in listed {
    invariant if found.is_empty() { has_just_the_extras(inside, listed[..at]) }

    inside.add_extra(resolved(inside.aliases, extra)) catch refusal {
      found.push(refused(extra.line, extra.name, refusal))
    }
  }

  reject_any(found)
}

fn inside_view(listed: Inventory) -> View {
  claim if succeeds { has_just_the_zones(result.zones, listed.zones) }
  claim if succeeds { has_just_the_hosts(result, listed.hosts) }
  claim if succeeds { has_just_the_aliases(result, listed.aliases) }
  claim if succeeds { has_just_the_extras(result, listed.extras) }
  claim if succeeds { short_names.names_ends_in_full(result) }

  var inside = View.new(zones_by_name(listed.zones)), found = List<Problem>()
  for at, host in listed.hosts {
    invariant if found.is_empty() {
      every done in listed.hosts[..at] { inside.hosts.get(done.name) == done }
    }

    invariant every _, held in inside.hosts { listed.hosts.has(held) }

    inside.add_host(host) catch refusal { found.push(refused(host.line, host.name, refusal)) }
  }

  reject_any(found)
  add_aliases(edit inside, listed.aliases)
  prove every _, held in inside.aliases {
    any alias in listed.aliases { alias.target == held.target }
  } by {
    aliases.ends_are_written(listed.aliases, held.target)
  }

  reject_any(short_names.short_ends(inside, listed.aliases))
  add_extras(edit inside, listed.extras)
  inside
}

// Fails with the problems that keep the inventory from being used.
pub fn assemble(listed: Inventory) -> Campus {
  claim if succeeds {
    result.contact == listed.contact and result.ttl == listed.ttl
  }

  // The inside view holds what the inventory lists, each as public or private as it's marked there.
  claim if succeeds { has_just_the_zones(result.inside.zones, listed.zones) }
  claim if succeeds { has_just_the_hosts(result.inside, listed.hosts) }
  claim if succeeds { has_just_the_aliases(result.inside, listed.aliases) }
  claim if succeeds { has_just_the_extras(result.inside, listed.extras) }

  claim if succeeds {
    every name: Name { text_limit.texts_size(listed.extras, name) <= 65_000 }
  }

  claim if succeeds { dhcp.registers_each_card_once(listed.hosts) }
  claim if succeeds { dhcp.reserves_just_for(result.reservations, listed.hosts) }

  inside = inside_view(listed)
  reservations = dhcp.reservations(listed.hosts)
  reject_any(
    servers.unknown_servers(inside)
      + short_names.short_servers_and_targets(inside)
      + servers.stranded_zones(inside)
  )
  reject_any(servers.unreachable_zones(inside, :inside))
  secrets = Secrets(inside)
  reject_any(
    exposures.exposed_names(inside, secrets, listed.contact)
      + exposures.exposing_extras(inside, secrets)
  )
  reject_any(exposures.exposed_addresses(inside) + exposures.exposed_networks(inside))
  outside = outside_view.of_inside(inside, secrets)
  reject_any(servers.unserved_zones(outside) + mail.stray_mail(inside, outside))
  reject_any(servers.unreachable_zones(outside, :outside))
  reject_any(
    outside_names.spelled_secrets(secrets, outside, listed.contact, proof_only(inside))
      + text_limit.oversized_texts(listed.extras)
  )
  Campus {
    contact: listed.contact,
    ttl: listed.ttl,
    inside,
    outside,
    reservations,
    warnings: warnings.unmapped_addresses(inside) + warnings.withheld(inside, outside),
  }
}

// Hiding what's private cuts no zone off: it's delegated from the same zone outside as inside, and
// a server that lies in one of the zones is still a host there.
pub proof fn outside_zones_are_delegated(whole: Campus) {
  claim whole.outside.knows_its_servers()
  claim every name, zone in whole.outside.zones {
    whole.inside.zones.get(name) is some(listed)
      and whole.outside.zone_above(zone) == whole.inside.zone_above(listed)
  }

  prove every name, _ in whole.outside.zones {
    whole.inside.zones.get(name) is some(listed) and listed.visibility is :public
  }

  prove every name, _ in whole.outside.zones {
    every above, _ in whole.inside.zones {
      if name.is_within(above) { whole.outside.zones.has(above) }
    }
  }
}

// A hosted service, or any other name that isn't a listed host, is given no address.
pub proof fn only_hosts_have_addresses(whole: Campus, audience: Audience) {
  claim every record in records.of_view(whole.seen_from(audience)) {
    match record.data {
      :address(_) | :glue(_) => whole.inside.hosts.has(record.name)
      :pointer(name) => whole.inside.hosts.has(name)
      else => true
    }
  }

  claim every _, reserved in whole.reservations { whole.inside.hosts.has(reserved.host) }
}

// The outside lacks the private zones, but no alias there leads into one.
pub proof fn outside_aliases_never_dangle(whole: Campus) {
  claim every _, alias in whole.outside.aliases {
    whole.outside.hosts.has(alias.target) or names.closest(whole.inside.zones, alias.target) is none
  }
}
