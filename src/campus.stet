// Checks an inventory's lines against each other, and makes the views from them.
import ./dhcp { Reservations }
import ./exposures
import ./inside_view
import ./inventory { Contact, Inventory, Ttl }
import ./mail
import ./names { Name }
import ./outside_names
import ./outside_view
import ./problems { Problem, reject_any }
import ./reach
import ./records
import ./secrets { Secrets }
import ./servers
import ./short_names
import ./text_limit
import ./view { Audience, View }
import ./warnings { unmapped_addresses, withheld }

// Only `assemble` makes one, so whatever is written from a Campus can rely on its claims.
pub type Campus {
  pub readonly contact: Contact,
  pub readonly ttl: Ttl,
  pub readonly inside: View,
  pub readonly outside: View,
  pub readonly reservations: Reservations,
  pub readonly warnings: List<Problem>,
}
  claim outside_view.shows_only_public(@inside, @outside)
  claim outside_view.shows_all_public(@inside, @outside)
  claim exposures.has_no_exposure(@inside, @contact)
  claim outside_names.tells_no_secret(@inside, @outside, @contact)
  claim exposures.has_no_exposed_address(@inside) and exposures.has_no_exposed_network(@inside)
  claim exposures.has_no_exposing_extra(@inside) and mail.has_no_stray_mail(@inside, @outside)
  claim outside_view.shows_just_public_extras(@inside, @outside)
  claim @inside.knows_its_servers() and short_names.names_servers_in_full(@inside)
  claim short_names.names_targets_in_full(@inside) and short_names.names_ends_in_full(@inside)
  claim servers.has_zones_above_departments(@inside)
  claim every _, zone in @outside.zones { not zone.servers.is_empty() }
  claim reach.reaches_every_zone(@inside, :inside) and reach.reaches_every_zone(@outside, :outside)

  // The fixed-address list agrees with the zones.
  claim every _, reserved in @reservations {
    @inside.hosts.get(reserved.host) is some(host) and host.addresses.has(reserved.address)
  }

pub fn Campus.seen_from(self, audience: Audience) -> read View {
  match audience {
    :inside => @inside
    :outside => @outside
  }
}

// Checks the inventory in stages, and fails with the problems of the first that has any. So moving
// a check to another stage changes which errors a user sees.
pub fn assemble(listed: Inventory) -> Campus {
  claim if succeeds {
    result.contact == listed.contact and result.ttl == listed.ttl
  }

  // The inside view holds what the inventory lists, each as public or private as it's marked there.
  claim if succeeds {
    inside_view.has_just_the_zones(result.inside.zones, listed.zones)
  }

  claim if succeeds { inside_view.has_just_the_hosts(result.inside, listed.hosts) }
  claim if succeeds {
    inside_view.has_just_the_aliases(result.inside, listed.aliases)
  }

  claim if succeeds {
    inside_view.has_just_the_extras(result.inside, listed.extras)
  }

  claim if succeeds {
    every name: Name { text_limit.texts_size(listed.extras, name) <= 65_000 }
  }

  claim if succeeds { dhcp.registers_each_card_once(listed.hosts) }
  claim if succeeds { dhcp.reserves_just_for(result.reservations, listed.hosts) }

  // The lines have to fit together. Nearly every later check reads the inside view.
  inside = inside_view.of_inventory(listed)
  reservations = dhcp.reservations(listed.hosts)

  // The search for a way to each zone needs every server and every zone above to be in place.
  reject_any(
    servers.unknown_servers(inside)
      + short_names.short_servers_and_targets(inside)
      + servers.stranded_zones(inside)
  )
  reject_any(servers.unreachable_zones(inside, :inside))

  // The outside view can only be made once no public name lies in a private zone.
  secrets = Secrets(inside)
  reject_any(
    exposures.exposed_names(inside, secrets, listed.contact)
      + exposures.exposing_extras(inside, secrets)
  )

  // These wait for the names, or a network in a private one could be refused twice.
  reject_any(exposures.exposed_addresses(inside) + exposures.exposed_networks(inside))

  // What's left outside has to work. A zone with no server left would be taken for one in a loop.
  outside = outside_view.of_inside(inside, secrets)
  reject_any(servers.unserved_zones(outside) + mail.stray_mail(inside, outside))
  reject_any(servers.unreachable_zones(outside, :outside))

  // The last stage is for the checks that no other relies on, which are reported together. The
  // first needs the outside view, and the second needs only the inventory.
  spelled = outside_names.spelled_secrets(secrets, outside, listed.contact, proof_only(inside))
  oversized = text_limit.oversized_texts(listed.extras)
  reject_any(spelled + oversized)

  warnings = unmapped_addresses(inside) + withheld(inside, outside)
  Campus { contact: listed.contact, ttl: listed.ttl, inside, outside, reservations, warnings }
}

// Hiding what's private cuts no zone off: it's delegated from the same zone outside as inside, and
// a server that lies in one of the zones is still a host there.
pub proof fn outside_zones_are_delegated(whole: Campus) {
  claim whole.outside.knows_its_servers()
  claim every name, zone in whole.outside.zones {
    whole.inside.zones.get(name) is some(listed)
      and whole.outside.zone_above(zone) == whole.inside.zone_above(listed)
  }

  prove every name, _ in whole.outside.zones {
    whole.inside.zones.get(name) is some(listed) and listed.visibility is :public
  }

  prove every name, _ in whole.outside.zones {
    every above, _ in whole.inside.zones {
      if name.is_within(above) { whole.outside.zones.has(above) }
    }
  }
}

// A hosted service, or any other name that isn't a listed host, is given no address.
pub proof fn only_hosts_have_addresses(whole: Campus, audience: Audience) {
  claim every record in records.of_view(whole.seen_from(audience)) {
    match record.data {
      :address(_) | :glue(_) => whole.inside.hosts.has(record.name)
      :pointer(name) => whole.inside.hosts.has(name)
      else => true
    }
  }

  claim every _, reserved in whole.reservations { whole.inside.hosts.has(reserved.host) }
}

// The outside lacks the private zones, but no alias there leads into one.
pub proof fn outside_aliases_never_dangle(whole: Campus) {
  claim every _, alias in whole.outside.aliases {
    whole.outside.hosts.has(alias.target) or names.closest(whole.inside.zones, alias.target) is none
  }
}
