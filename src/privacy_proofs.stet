// Proofs that what's written for the outside gives nothing private away. None of this is ever run.
import addr { Addr }
import ./campus { Campus }
import ./content { Content }
import ./exposures { is_just_for_private_host }
import ./names { Name }
import ./records { Record }
import ./reverse
import ./secrets { is_in_private_network, is_private_host, spells_a_secret }
import ./text_words
import ./unrouted
import ./view { View }

spec fn is_in_public_network(inside: View, address: Addr) -> Bool {
  any name, zone in inside.zones { zone.visibility is :public and reverse.covers(name, address) }
}

spec fn is_private_address(inside: View, address: Addr) -> Bool {
  opaque
  is_in_private_network(inside, address)
    or (unrouted.has(address) and not is_in_public_network(inside, address))
    or any _, host in inside.hosts { host.visibility is :private and host.addresses.has(address) }
}

// A private host, alias or zone spells out itself, so this rules those out too.
pub spec fn is_safe_name(inside: View, name: Name) -> Bool {
  opaque
  not is_private_host(inside, name) and not spells_a_secret(inside, name)
}

spec fn is_safe_reverse_name(whole: Campus, name: Name) -> Bool {
  is_safe_name(whole.inside, name) and any _, host in whole.outside.hosts {
    any address in host.addresses {
      not is_private_address(whole.inside, address)
        and (name == reverse.name_of(address)
          or name == reverse.pointer_name(whole.outside.zones, address))
    }
  }
}

// This only covers the spellings that `text_words` finds.
spec fn is_safe_text(inside: View, text: Str) -> Bool {
  opaque
  (every name in text_words.names_in(text) { is_safe_name(inside, name) })
    and every address in text_words.addresses_in(text) { not is_private_address(inside, address) }
}

pub spec fn is_safe(whole: Campus, record: Record) -> Bool {
  inside = whole.inside
  match record.data {
    :server(name) | :delegation(name) | :alias(name) =>
      is_safe_name(inside, record.name) and is_safe_name(inside, name)
    :address(address) | :glue(address) =>
      is_safe_name(inside, record.name) and not is_private_address(inside, address)
    :pointer(name) => is_safe_reverse_name(whole, record.name) and is_safe_name(inside, name)
    :redirect(name) =>
      is_safe_reverse_name(whole, record.name) and is_safe_reverse_name(whole, name)
    :extra(:mail(_, target) | :service(_, target)) =>
      is_safe_name(inside, record.name) and is_safe_name(inside, target)
    :extra(:text(text)) => is_safe_name(inside, record.name) and is_safe_text(inside, text)
  }
}

// No outside record has a name that spells a private one, or the address or the reverse name of a
// private host, or one that's in a private network. It only has an unrouted one if a public network
// holds it.
pub proof fn no_record_reveals_a_secret(whole: Campus) {
  claim every record in records.of_view(whole.outside) { is_safe(whole, record) }

  prove every record in records.of_view(whole.outside) { is_safe(whole, record) } by {
    is_safe_if_justified(whole, record)
  }
}

// A zone's file starts with the zone's name, one of its servers and the contact.
pub proof fn no_heading_reveals_a_secret(whole: Campus) {
  claim every name, zone in whole.outside.zones {
    is_safe_name(whole.inside, name)
      and is_safe_name(whole.inside, whole.contact.name())
      and every server in zone.servers { is_safe_name(whole.inside, server) }
  }

  prove every name: Name {
    if not spells_a_secret(whole.inside, name) { is_safe_name(whole.inside, name) }
  }
}

// The outside has no zone for just a private host's address, and no NS record that names one.
pub proof fn no_zone_reveals_an_address(whole: Campus) {
  claim every name, _ in whole.outside.zones { not is_just_for_private_host(whole.inside, name) }
  claim every record in records.of_view(whole.outside) {
    if record.data is :server(_) | :delegation(_) {
      not is_just_for_private_host(whole.inside, record.name)
    }
  }
}

proof fn no_host_reveals_a_secret(whole: Campus) {
  claim every name, host in whole.outside.hosts {
    is_safe_name(whole.inside, name)
      and every address in host.addresses { not is_private_address(whole.inside, address) }
  }

  view.no_address_is_shared(whole.inside)
}

proof fn text_is_safe(inside: View, text: Str) {
  claim if exposures.mentions_no_secret(inside, text) { is_safe_text(inside, text) }
}

proof fn extra_is_safe(whole: Campus, name: Name, said: Content) {
  require whole.outside.extras.has((name, said))
  claim is_safe_name(whole.inside, name)
  claim if said.target() is some(target) { is_safe_name(whole.inside, target) }
  claim if said is :text(text) { is_safe_text(whole.inside, text) }

  no_host_reveals_a_secret(whole)
  if said is :text(text) { text_is_safe(whole.inside, text) }
}

proof fn reverse_names_are_safe(whole: Campus, record: Record) {
  require records.is_justified(whole.outside, record)
  require records.is_in_its_zone(whole.outside, record)
  claim if record.data is :pointer(_) | :redirect(_) {
    not spells_a_secret(whole.inside, record.name)
  }

  claim if record.data is :redirect(target) { not spells_a_secret(whole.inside, target) }
}

proof fn is_safe_if_justified(whole: Campus, record: Record) {
  require records.is_justified(whole.outside, record)
  require records.is_in_its_zone(whole.outside, record)
  claim is_safe(whole, record)

  no_host_reveals_a_secret(whole)
  if record.data is :extra(said) { extra_is_safe(whole, record.name, said) }
  reverse_names_are_safe(whole, record)
  prove every name: Name {
    if not spells_a_secret(whole.inside, name) { is_safe_name(whole.inside, name) }
  }
}
