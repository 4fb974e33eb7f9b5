// Follows chains of aliases to where they end.
import ./inventory { Alias }
import ./names { Name }

// A chain either reaches a name that isn't an alias, or goes round forever.
pub type End = at(Name) | endless

// Returns where each alias ends. Each link is followed once, however many chains share it.
pub fn ends(aliases: Map<Name, Alias>) -> Map<Name, End> {
  var known = Map<Name, End>()
  for start, _ in aliases {
    var chain = Set<Name>(), current = copy start
    while aliases.get(current) is some(alias)
        and not known.has(current)
        and not chain.has(current) {
      chain.add(current)
      current = alias.target
    }

    end: End = if chain.has(current) { :endless } else { known.get(current) else :at(current) }
    for name in chain { known[name] = copy end }
  }

  known
}
