// Refuses a server or a target that isn't written in full, as www.cs is for www.cs.example.edu.
// Such a name is in none of the zones, so it would pass for someone else's, and be published.
import ./inventory { Alias }
import ./names { Name }
import ./problems { Problem }
import ./view { View }

spec fn is_short_for(inside: View, name: Name, full: Name) -> Bool {
  opaque
  any domain, _ in inside.zones { full.labels == domain.labels + name.labels }
}

// Whether this is what's left of a host's or an alias's name without a zone's.
spec fn is_short_name(inside: View, name: Name) -> Bool {
  opaque
  (any host, _ in inside.hosts { is_short_for(inside, name, host) })
    or any alias, _ in inside.aliases { is_short_for(inside, name, alias) }
}

// Whether a name that isn't listed could be someone else's.
spec fn is_full_name(inside: View, name: Name) -> Bool {
  name.labels.size > 1 and not is_short_name(inside, name)
}

pub spec fn names_servers_in_full(inside: View) -> Bool {
  opaque
  every _, zone in inside.zones {
    every server in zone.servers { inside.hosts.has(server) or is_full_name(inside, server) }
  }
}

pub spec fn names_targets_in_full(inside: View) -> Bool {
  opaque
  every _, extra in inside.extras {
    if extra.content.target() is some(target) {
      inside.hosts.has(target) or is_full_name(inside, target)
    }
  }
}

pub spec fn names_ends_in_full(inside: View) -> Bool {
  every _, alias in inside.aliases {
    inside.hosts.has(alias.target) or is_full_name(inside, alias.target)
  }
}

// Returns what's left of a name without that of each zone that it lies in.
fn shortenings(inside: View, full: Name) -> List<Name> {
  claim every name: Name {
    if is_short_for(inside, name, full) { result.has(name) }
  }

  var found = List<Name>()
  for size in 0..full.labels.size + 1 {
    invariant every domain, _ in inside.zones {
      if domain.labels.size < size and domain.labels.is_prefix_of(full.labels) {
        found.has(Name { labels: full.labels[domain.labels.size..] })
      }
    }

    if inside.zones.has(Name { labels: copy full.labels[..size] }) {
      found.push(Name { labels: copy full.labels[size..] })
    }
  }

  found
}

// Records which of the listed names each of their short names is meant for.
fn add_short_names<V>(edit meant: Map<Name, Name>, inside: View, listed: Map<Name, V>) {
  claim every name, _ in old meant { meant.has(name) }
  claim every name: Name {
    if (any full, _ in listed { is_short_for(inside, name, full) }) { meant.has(name) }
  }

  for full, _ in listed {
    for short in shortenings(inside, full) { meant[short] = full }
  }
}

fn hosts_and_aliases_by_short_name(inside: View) -> Map<Name, Name> {
  claim every name: Name {
    if is_short_name(inside, name) { result.has(name) }
  }

  var meant = Map<Name, Name>()
  add_short_names(edit meant, inside, inside.hosts)
  add_short_names(edit meant, inside, inside.aliases)
  meant
}

// Says what's wrong with a server's or a target's name, if it isn't written in full.
fn short_name_message(inside: View, meant: Map<Name, Name>, role: Str, name: Name) -> Text? {
  if inside.hosts.has(name) { return none }
  if meant.get(name) is some(full) {
    return "a {role}'s name is written in full, so write {full} for {name}"
  }

  if name.labels.size <= 1 { "expected a {role}'s full name, but found '{name}'" } else { none }
}

pub fn short_servers_and_targets(inside: View) -> List<Problem> {
  claim if result.is_empty() {
    names_servers_in_full(inside) and names_targets_in_full(inside)
  }

  meant = hosts_and_aliases_by_short_name(inside)
  var found = List<Problem>()
  for _, zone in inside.zones {
    for server in zone.servers {
      message = short_name_message(inside, meant, "server", server) else continue
      found.push(Problem { line: zone.line, message })
    }
  }

  for _, extra in inside.extras {
    target = extra.content.target() else continue
    message = short_name_message(inside, meant, "target", target) else continue
    found.push(Problem { line: extra.line, message })
  }

  found
}

// Each chain's end is written on some alias line, so it's enough to look at the lines. Only the one
// that has a short name is refused, and not those that lead there.
pub fn short_ends(inside: View, listed: [Alias]) -> List<Problem> {
  proved require every _, held in inside.aliases {
    any alias in listed { alias.target == held.target }
  }

  claim if result.is_empty() { names_ends_in_full(inside) }

  hosted = listed.filter(
    alias => not inside.hosts.has(alias.target) and not inside.aliases.has(alias.target)
  )

  prove every _, held in inside.aliases {
    inside.hosts.has(held.target) or any alias in hosted { alias.target == held.target }
  } by {
    prove not inside.aliases.has(held.target)
  }

  if hosted.is_empty() { return [] }  // A large campus's short names take a while to list.
  meant = hosts_and_aliases_by_short_name(inside)
  var found = List<Problem>()
  for at, alias in hosted {
    invariant if found.is_empty() {
      every done in hosted[..at] { is_full_name(inside, done.target) }
    }

    message = short_name_message(inside, meant, "target", alias.target) else continue
    found.push(Problem { line: alias.line, message })
  }

  found
}
