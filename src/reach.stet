// Works out which zones a resolver can get to. Glue only helps with a server that lies in the zone
// above, so two zones in different domains can each wait for the address of the other's server.
import ./inventory { Zone }
import ./names { Name }
import ./view { View }

// The turn at which a resolver gets to each zone.
type Turns = Map<Name, Int>

spec fn is_before(turns: Turns, zone: Name, turn: Int) -> Bool {
  turns.get(zone) is some(earlier) and earlier < turn
}

// Whether the zones before this turn are enough to find one of this zone's servers. The way to a
// top zone, or to a server that's in none of the zones, is someone else's to provide.
spec fn is_ready(source: View, turns: Turns, zone: Zone, turn: Int) -> Bool {
  if source.zone_above(zone) is some(above) {
    is_before(turns, above, turn) and any server in zone.servers {
      server.is_within(above)
        or if names.closest(source.zones, server) is some(home) { is_before(turns, home, turn) }
    }
  }
}

spec fn are_in_order(source: View, turns: Turns) -> Bool {
  every name, turn in turns {
    source.zones.get(name) is some(zone) and is_ready(source, turns, zone, turn)
  }
}

// Whether a resolver can get to all the zones, one after another. It can then look up any server.
pub spec fn reaches_every_zone(source: View) -> Bool {
  opaque
  any turns: Turns {
    are_in_order(source, turns) and every name, _ in source.zones { turns.has(name) }
  }
}

fn can_reach(source: View, reached: Turns, zone: Zone) -> Bool {
  proved require every _, turn in reached { turn < reached.size }
  claim result == is_ready(source, reached, zone, reached.size)

  above = source.zone_above(zone) else return true
  if not reached.has(above) { return false }
  for server in zone.servers {
    home = names.closest(source.zones, server) else return true
    if server.is_within(above) or reached.has(home) { return true }
  }

  false
}

fn turns_of(source: View) -> Turns {
  claim are_in_order(source, result)

  // It only stops when no other zone can be reached.
  claim every name, zone in source.zones {
    result.has(name) or not is_ready(source, result, zone, result.size)
  }

  var reached = Turns()
  loop {
    invariant are_in_order(source, reached) and every _, turn in reached { turn < reached.size }

    size_before = reached.size
    spec before = reached
    for name, zone in source.zones {
      invariant are_in_order(source, reached) and every _, turn in reached { turn < reached.size }
      invariant reached.size >= size_before
      invariant if reached.size == size_before {
        identical(reached, before) and every done, done_zone in source.zones {
          _rest.has(done)
            or before.has(done)
            or not is_ready(source, before, done_zone, size_before)
        }
      }

      if reached.has(name) or not can_reach(source, reached, zone) { continue }
      turn = reached.size
      reached[name] = turn
    }

    if reached.size == size_before { return reached }
  }
}

pub fn unreachable_zones(source: View) -> List<Zone> {
  claim if result.is_empty() { reaches_every_zone(source) }

  reached = turns_of(source)
  source.zones.filter_map((name, zone) => if reached.has(name) { none } else { zone })
}
