// Refuses the public lines that clash with what's private, before the outside view is made.
//
// `outside_names` later searches that view for private names, but it can't take the place of
// `exposed_names` and `exposing_extras`:
// - The view can't be made if a public name lies in a private zone, as it may be left with no zone.
// - A public line can't lie at or below a private name even if the view leaves the line out.
// - Only `exposing_extras` searches the words and addresses in a text.
import addr { Addr, Net }
import ./inventory { Contact, Network }
import ./names { Name }
import ./problems { Problem }
import ./reverse
import ./secrets { Secrets, is_address_shown, is_inside_only, lies_in_a_secret, spells_a_secret }
import ./text_words
import ./view { View }

spec fn is_listed(names_by_line: [(Int, Name)], name: Name) -> Bool {
  any entry in names_by_line { entry.1 == name }
}

// Returns the line and the name of everything that's marked public.
fn public_names(inside: View) -> List<(Int, Name)> {
  claim every name, zone in inside.zones {
    if zone.visibility is :public { is_listed(result, name) }
  }

  claim every name, host in inside.hosts {
    if host.visibility is :public { is_listed(result, name) }
  }

  claim every name, alias in inside.aliases {
    if alias.visibility is :public { is_listed(result, name) }
  }

  var all = List<(Int, Name)>()
  for name, zone in inside.zones {
    if zone.visibility is :public { all.push((zone.line, name)) }
  }

  for name, host in inside.hosts {
    if host.visibility is :public { all.push((host.line, name)) }
  }

  for name, alias in inside.aliases {
    if alias.visibility is :public { all.push((alias.line, name)) }
  }

  all
}

// Such a zone's name is the host's address, even though the zone has no record of the host.
pub spec fn is_just_for_private_host(inside: View, zone: Name) -> Bool {
  opaque
  any _, host in inside.hosts {
    host.visibility is :private
      and any address in host.addresses { zone == reverse.zone_just_for(address) }
  }
}

// The contact counts too, since each public zone's SOA record gives it as a name.
pub spec fn has_no_exposure(inside: View, contact: Contact) -> Bool {
  (every name, zone in inside.zones {
    if zone.visibility is :public {
      not lies_in_a_secret(inside, name) and not lies_in_a_secret(inside, contact.name())
    }
  })
    and (every name, host in inside.hosts {
      if host.visibility is :public { not lies_in_a_secret(inside, name) }
    })
    and every name, alias in inside.aliases {
      if alias.visibility is :public { not lies_in_a_secret(inside, name) }
    }
}

// Returns a problem for each public name that lies at or below a private one.
pub fn exposed_names(inside: View, secrets: Secrets, contact: Contact) -> List<Problem> {
  proved require secrets.are_of(inside)
  claim if result.is_empty() { has_no_exposure(inside, contact) }

  var published = public_names(inside), found = List<Problem>()
  if not published.is_empty() { published.push((contact.line, contact.name())) }
  for at, (line, name) in published {
    invariant if found.is_empty() {
      every done in published[..at] { not lies_in_a_secret(inside, done.1) }
    }

    message = secrets.name_exposure(name) else continue
    found.push(Problem { line, message })
  }

  found
}

spec fn is_secret_address(inside: View, address: Addr) -> Bool {
  opaque
  is_inside_only(inside, address)
    or any _, host in inside.hosts { host.visibility is :private and host.addresses.has(address) }
}

pub spec fn mentions_no_secret(inside: View, text: Str) -> Bool {
  opaque
  (every name in text_words.names_in(text) { not spells_a_secret(inside, name) })
    and every address in text_words.addresses_in(text) { not is_secret_address(inside, address) }
}

pub spec fn has_no_exposing_extra(inside: View) -> Bool {
  every _, extra in inside.extras {
    if extra.visibility is :public {
      not lies_in_a_secret(inside, extra.name)
        and if extra.content is :text(text) { mentions_no_secret(inside, text) }
    }
  }
}

// Says why this address can't be published, if it's a private host's or has to stay inside.
fn address_exposure(inside: View, secrets: Secrets, address: Addr) -> Text? {
  proved require secrets.are_of(inside)
  claim if result is none { not is_secret_address(inside, address) }

  if inside.holder(address) is some(host) and host.visibility is :private {
    return "publishing {address} would reveal the address of {host.name}, which is private on line {host.line}"
  }

  if is_address_shown(inside, secrets, address) { return none }
  "{address} can't be published, as it's unrouted or in a private network"
}

// Returns a message for each secret that this text would give away.
fn text_exposures(inside: View, secrets: Secrets, text: Str) -> List<Text> {
  proved require secrets.are_of(inside)
  claim if result.is_empty() { mentions_no_secret(inside, text) }

  by_name = text_words.names_in(text).filter_map(name => secrets.spelling_exposure(name))
  prove if by_name.is_empty() {
    every name in text_words.names_in(text) { not spells_a_secret(inside, name) }
  }

  addresses = text_words.addresses_in(text)
  by_address = addresses.filter_map(address => address_exposure(inside, secrets, address))
  prove if by_address.is_empty() {
    every address in addresses { not is_secret_address(inside, address) }
  }

  by_name + by_address
}

// Returns a problem for each secret that a public mail, service or text line would give away.
pub fn exposing_extras(inside: View, secrets: Secrets) -> List<Problem> {
  proved require secrets.are_of(inside)
  claim if result.is_empty() { has_no_exposing_extra(inside) }

  var found = List<Problem>()
  for _, extra in inside.extras {
    if extra.visibility is :private { continue }
    if secrets.name_exposure(extra.name) is some(message) {
      found.push(Problem { line: extra.line, message })
    }

    :text(text) = extra.content else continue
    messages = text_exposures(inside, secrets, text)
    found.append(messages.map(message => Problem { line: extra.line, message }))
  }

  found
}

pub spec fn has_no_exposed_address(inside: View) -> Bool {
  every name, zone in inside.zones {
    if zone.visibility is :public { not is_just_for_private_host(inside, name) }
  }
}

// Returns a problem for each public zone that's for just a private host's address.
pub fn exposed_addresses(inside: View) -> List<Problem> {
  claim if result.is_empty() { has_no_exposed_address(inside) }

  var found = List<Problem>()
  for _, host in inside.hosts {
    if host.visibility is :public { continue }
    for address in host.addresses {
      if inside.zones.get(reverse.zone_just_for(address)) is some(zone)
          and zone.visibility is :public {
        found.push(Problem {
          line: zone.line,
          message: "publishing {zone.name} would reveal the address of {host.name}, which is private on line {host.line}",
        })
      }
    }
  }

  found
}

spec fn lies_in_private_network(inside: View, network: Net) -> Bool {
  opaque
  any _, zone in inside.zones {
    zone.visibility is :private and zone.network is some(hidden) and hidden.contains_net(network)
  }
}

pub spec fn has_no_exposed_network(inside: View) -> Bool {
  every _, zone in inside.zones {
    if zone.visibility is :public and zone.network is some(network) {
      not lies_in_private_network(inside, network)
    }
  }
}

// Returns the line that makes each network private.
fn private_networks(inside: View) -> Map<Network, Int> {
  claim every _, zone in inside.zones {
    if zone.visibility is :private and zone.network is some(network) { result.has(network) }
  }

  var lines = Map<Network, Int>()
  for _, zone in inside.zones {
    if zone.visibility is :private and zone.network is some(network) { lines[network] = zone.line }
  }

  lines
}

// Returns the smallest of these networks that has all of this one.
fn enclosing_network(networks: Map<Network, Int>, inner: Net) -> Net? {
  claim if result is some(outer) { networks.has(outer) and outer.contains_net(inner) }
  claim if result is none {
    every outer, _ in networks { not outer.contains_net(inner) }
  }

  for length in reverse 0..inner.prefix_length + 1 {
    invariant every outer, _ in networks {
      if outer.contains_net(inner) { outer.prefix_length < length }
    }

    if Net.new(inner.first, length) is some(outer) and networks.has(outer) { return outer }
  }

  none
}

// Returns a problem for each public network that lies in a private one. The names of two blocks lie
// side by side even then, so `exposed_names` doesn't find them all.
pub fn exposed_networks(inside: View) -> List<Problem> {
  claim if result.is_empty() { has_no_exposed_network(inside) }

  private_lines = private_networks(inside)
  inside.zones.filter_map((_, zone) => {
    if zone.visibility is :private { return none }
    network = try zone.network
    hidden = try enclosing_network(private_lines, network)
    Problem {
      line: zone.line,
      message: "{network} is public, but lies in {hidden}, which is private on line {private_lines[hidden]}",
    }
  })
}
