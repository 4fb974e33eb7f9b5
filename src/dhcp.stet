// The fixed-address list for registered devices, as host declarations for ISC dhcpd.
import addr { Addr }
import ./inventory { Device, Host }
import ./mac { Mac }
import ./names { Name }
import ./problems { Problem, Rejected }
import ./zone_writer

pub const heading = "# {zone_writer.banner}\n"

pub data Reservation { host: Name, address: Addr }
pub type Reservations = Map<Mac, Reservation>

spec fn lists_card(devices: [Device], card: Mac) -> Bool {
  any device in devices { device.card == card }
}

spec fn has_card(hosts: [Host], card: Mac) -> Bool {
  any host in hosts { lists_card(host.devices, card) }
}

spec fn are_distinct(devices: [Device]) -> Bool {
  every at, device in devices { not lists_card(devices[..at], device.card) }
}

// Whether no card comes up twice, be it on two hosts or on one.
pub spec fn registers_each_card_once(hosts: [Host]) -> Bool {
  every at, host in hosts {
    are_distinct(host.devices)
      and every device in host.devices { not has_card(hosts[..at], device.card) }
  }
}

// Whether each of the hosts' cards has its own host and address reserved, and no other card has
// any.
pub spec fn reserves_just_for(all: Reservations, hosts: [Host]) -> Bool {
  (every host in hosts { reserves_for(all, host.name, host.devices) })
    and every card, _ in all { has_card(hosts, card) }
}

spec fn reserves_for(all: Reservations, host: Name, devices: [Device]) -> Bool {
  every device in devices {
    all.get(device.card) is some(held) and held.host == host and held.address == device.address
  }
}

// Returns a problem for each of the host's cards that's registered already.
fn register(edit all: Reservations, host: Host) -> List<Problem> {
  claim every card: Mac {
    all.has(card) == ((old all).has(card) or lists_card(host.devices, card))
  }

  claim every card, held in old all { all.get(card) == held }
  claim result.is_empty()
    == (are_distinct(host.devices)
      and every device in host.devices { not (old all).has(device.card) })
  claim if result.is_empty() { reserves_for(all, host.name, host.devices) }

  var found = List<Problem>()
  for at, device in host.devices {
    invariant every card: Mac {
      all.has(card) == ((old all).has(card) or lists_card(host.devices[..at], card))
    }

    if all.get(device.card) is some(first) {
      found.push(Problem {
        line: host.line,
        message: "{device.card} is already registered to {first.host}",
      })
    } else {
      all[device.card] = Reservation { host: copy host.name, address: device.address }
    }
  }

  found
}

// Fails if a device is registered twice.
pub fn reservations(hosts: [Host]) -> Reservations {
  claim succeeds == registers_each_card_once(hosts)
  claim if succeeds { reserves_just_for(result, hosts) }

  var all = Reservations(), found = List<Problem>()
  for at, host in hosts {
    invariant every card: Mac { all.has(card) == has_card(hosts[..at], card) }
    invariant found.is_empty() == registers_each_card_once(hosts[..at])
    invariant if found.is_empty() {
      every done in hosts[..at] { reserves_for(all, done.name, done.devices) }
    }

    found.append(register(edit all, host))
  }

  if not found.is_empty() { fail Rejected { problems: found } }
  all
}

// Each declaration needs a name of its own, and a host may have several cards.
fn declaration(card: Mac, reservation: Reservation) -> Text {
  short_name = reservation.host.labels.last() else panic("a host's name has a label")
  """
    host {reservation.host}-{card.hex("")} \{
      hardware ethernet {card};
      fixed-address {reservation.address};
      option host-name "{short_name}";
    }

    """
}

pub fn file_text(all: Reservations) -> Text {
  by_address = all.entry_list().sorted_by(entry => entry.value.address.bytes())
  heading + by_address.map(entry => declaration(entry.key, entry.value)).join("")
}
