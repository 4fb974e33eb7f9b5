// Follows chains of aliases to where they end.
import ./inventory { Alias }
import ./names { Name }

// A chain either reaches a name that isn't an alias, or goes round forever.
pub type End = at(Name) | endless

pub spec data Links { count: Int }

// Whether following just this many aliases leads from one name to the other.
pub spec fn leads_in(listed: [Alias], from: Name, to: Name, links: Int) -> Bool {
  if links <= 0 { return from == to }
  any alias in listed {
    alias.target == to and leads_in(listed, from, alias.name, links - 1)
  }
}

pub spec fn leads_to(listed: [Alias], from: Name, to: Name) -> Bool {
  opaque
  any links: Links { links.count >= 0 and leads_in(listed, from, to, links.count) }
}

// Returns where each alias ends. Each link is followed once, however many chains share it.
// The proof speaks of the inventory's own lines, `listed`, from which the map was made.
pub fn ends(aliases: Map<Name, Alias>, listed: ProofOnly<[Alias]>) -> Map<Name, End> {
  proved require every name, alias in aliases { alias.name == name and listed.has(alias) }
  claim every name, end in result {
    if end is :at(last) { leads_to(listed, name, last) }
  }

  var known = Map<Name, End>()
  for start, _ in aliases {
    invariant every name, end in known {
      if end is :at(last) { leads_to(listed, name, last) }
    }

    var chain = Set<Name>(), current = copy start
    while aliases.get(current) is some(alias)
        and not known.has(current)
        and not chain.has(current) {
      invariant every name in chain { leads_to(listed, name, current) }

      proof one_link(listed, alias)
      prove every name in chain { leads_to(listed, name, alias.target) } by {
        chains_join(listed, name, current, alias.target)
      }

      chain.add(current)
      current = alias.target
    }

    // Each name in the chain leads to where the walk stopped, and so on to that name's own end.
    spec stop = current
    proof no_link(listed, stop)
    end: End = if chain.has(current) { :endless } else { known.get(current) else :at(current) }
    if end is :at(last) {
      prove every name in chain { leads_to(listed, name, last) } by {
        chains_join(listed, name, stop, last)
      }
    }

    for name in chain { known[name] = copy end }
  }

  known
}

proof fn counted(listed: [Alias], from: Name, to: Name, links: Links) {
  require links.count >= 0, leads_in(listed, from, to, links.count)
  claim leads_to(listed, from, to)
}

pub proof fn no_link(listed: [Alias], name: Name) { claim leads_to(listed, name, name) }

pub proof fn ends_are_written(listed: [Alias], end: Name) {
  claim every first in listed {
    if leads_to(listed, first.target, end) {
      any last in listed { last.target == end }
    }
  }
}

proof fn one_link(listed: [Alias], alias: Alias) {
  require listed.has(alias)
  claim leads_to(listed, alias.name, alias.target)

  prove leads_in(listed, alias.name, alias.name, 0)

  counted(listed, alias.name, alias.target, Links { count: 1 })
}

proof fn links_add(listed: [Alias], from: Name, via: Name, to: Name, first: Int, second: Int) {
  require first >= 0,
    second >= 0,
    leads_in(listed, from, via, first),
    leads_in(listed, via, to, second)
  claim leads_in(listed, from, to, first + second)
  decreases second

  if second > 0 {
    prove every alias in listed {
      if leads_in(listed, via, alias.name, second - 1) {
        leads_in(listed, from, alias.name, first + second - 1)
      }
    } by {
      links_add(listed, from, via, alias.name, first, second - 1)
    }
  }
}

proof fn chains_join(listed: [Alias], from: Name, via: Name, to: Name) {
  claim if leads_to(listed, from, via) and leads_to(listed, via, to) { leads_to(listed, from, to) }

  prove every first: Links, second: Links {
    if first.count >= 0
        and second.count >= 0
        and leads_in(listed, from, via, first.count)
        and leads_in(listed, via, to, second.count) {
      leads_to(listed, from, to)
    }
  } by {
    links_add(listed, from, via, to, first.count, second.count)
  }
}
