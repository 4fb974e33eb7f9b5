// The fixed-address list for registered devices, as host declarations for ISC dhcpd.
import addr { Addr }
import ./inventory { Host }
import ./mac { Mac }
import ./names { Name }
import ./problems { Problem, Rejected }
import ./zone_file

pub const heading = "# {zone_file.banner}\n"

pub data Reservation { host: Name, address: Addr }
pub type Reservations = Map<Mac, Reservation>

// Fails if a device is registered twice.
pub fn reservations(hosts: [Host]) -> Reservations {
  var all = Reservations(), found = List<Problem>()
  for host in hosts {
    for device in host.devices {
      if all.get(device.card) is some(first) {
        found.push(Problem {
          line: host.line,
          message: "{device.card} is already registered to {first.host}",
        })
      } else {
        all[device.card] = Reservation { host: copy host.name, address: device.address }
      }
    }
  }

  if not found.is_empty() { fail Rejected { problems: found } }
  all
}

// Each declaration needs a name of its own, and a host may have several cards.
fn declaration(card: Mac, reservation: Reservation) -> Text {
  short_name = reservation.host.labels.last() else panic("a host's name has a label")
  """
    host {reservation.host}-{card.hex("")} \{
      hardware ethernet {card};
      fixed-address {reservation.address};
      option host-name "{short_name}";
    }

    """
}

pub fn file_text(all: Reservations) -> Text {
  by_address = all.entry_list().sorted_by(entry => entry.value.address.bytes())
  heading + by_address.map(entry => declaration(entry.key, entry.value)).join("")
}
