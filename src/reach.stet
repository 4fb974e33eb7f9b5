// Works out which zones a resolver can get to. Glue only helps with a server that lies in the zone
// above, so two zones in different domains can each wait for the address of the other's server.
import ./inventory { Zone }
import ./names { Name }
import ./view { Audience, View }

// The turn at which a resolver gets to each zone.
type Turns = Map<Name, Int>

spec fn is_before(turns: Turns, zone: Name, turn: Int) -> Bool {
  turns.get(zone) is some(earlier) and earlier < turn
}

// Whether a registry above a top zone could hold glue for this server, as .edu could for any name
// in .edu, and the root for any at all.
fn may_be_registered(zone: Name, server: Name) -> Bool {
  zone.labels.size <= 1 or server.labels.first() == zone.labels.first()
}

spec fn can_look_up(source: View, turns: Turns, server: Name, turn: Int) -> Bool {
  if names.closest(source.zones, server) is some(home) { is_before(turns, home, turn) }
}

// Whether the zones before this turn are enough to find one of this zone's servers. The way to a
// server that's in none of the zones is someone else's to provide. The campus's resolvers are told
// where the top zones are, while those outside have to ask a registry.
spec fn is_ready(source: View, audience: Audience, turns: Turns, zone: Zone, turn: Int) -> Bool {
  if source.zone_above(zone) is some(above) {
    is_before(turns, above, turn) and any server in zone.servers {
      server.is_within(above) or can_look_up(source, turns, server, turn)
    }
  } else {
    audience is :inside or any server in zone.servers {
      may_be_registered(zone.name, server) or can_look_up(source, turns, server, turn)
    }
  }
}

spec fn are_in_order(source: View, audience: Audience, turns: Turns) -> Bool {
  every name, turn in turns {
    source.zones.get(name) is some(zone) and is_ready(source, audience, turns, zone, turn)
  }
}

// Whether a resolver can get to all the zones, one after another. It can then look up any server.
pub spec fn reaches_every_zone(source: View, audience: Audience) -> Bool {
  opaque
  any turns: Turns {
    are_in_order(source, audience, turns) and every name, _ in source.zones { turns.has(name) }
  }
}

fn can_reach(source: View, audience: Audience, reached: Turns, zone: Zone) -> Bool {
  proved require every _, turn in reached { turn < reached.size }
  claim result == is_ready(source, audience, reached, zone, reached.size)

  above = source.zone_above(zone)
  if above is none and audience is :inside { return true }
  if above is some(parent) and not reached.has(parent) { return false }
  for server in zone.servers {
    home = names.closest(source.zones, server) else return true
    has_glue = if above is some(parent) {
      server.is_within(parent)
    } else {
      may_be_registered(zone.name, server)
    }

    if has_glue or reached.has(home) { return true }
  }

  false
}

fn turns_of(source: View, audience: Audience) -> Turns {
  claim are_in_order(source, audience, result)

  // It only stops when no other zone can be reached.
  claim every name, zone in source.zones {
    result.has(name) or not is_ready(source, audience, result, zone, result.size)
  }

  var reached = Turns()
  loop {
    invariant are_in_order(source, audience, reached)
      and every _, turn in reached { turn < reached.size }

    size_before = reached.size
    spec before = reached
    for name, zone in source.zones {
      invariant are_in_order(source, audience, reached)
        and every _, turn in reached { turn < reached.size }
      invariant reached.size >= size_before
      invariant if reached.size == size_before {
        identical(reached, before) and every done, done_zone in source.zones {
          _rest.has(done)
            or before.has(done)
            or not is_ready(source, audience, before, done_zone, size_before)
        }
      }

      if reached.has(name) or not can_reach(source, audience, reached, zone) { continue }
      turn = reached.size
      reached[name] = turn
    }

    if reached.size == size_before { return reached }
  }
}

pub fn unreachable_zones(source: View, audience: Audience) -> List<Zone> {
  claim if result.is_empty() { reaches_every_zone(source, audience) }

  reached = turns_of(source, audience)
  source.zones.filter_map((name, zone) => if reached.has(name) { none } else { zone })
}
