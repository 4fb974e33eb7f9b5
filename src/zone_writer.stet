// Writes records as the master files of RFC 1035.
import ./inventory { Contact, Operator, Ttl, Zone }
import ./names { Name }
import ./records { Data, Record }
import ./view { View }
import ./zone_reader

pub const banner = "Written by campus-zones. Edit the inventory, and not this file."

const name_column_width = 23

// It ends with its line, so that the heading of example.edu doesn't start with that of example.
pub fn heading(zone: Str) -> Text { "; {banner}\n$ORIGIN {zone}.\n" }

fn serial_line(serial: u32) -> Text { "  {serial} ; serial\n" }

// A zone's file, but for its serial number.
pub data Draft { zone: Text, operator: Operator, before_serial: Text, after_serial: Text }

pub fn Draft.with_serial(self, serial: u32) -> Text {
  claim zone_reader.serial_in(result) == serial

  text = "{@before_serial}{serial_line(serial)}{@after_serial}"
  if zone_reader.serial_in(text) != serial { panic("nothing in a zone disturbs its serial") }
  text
}

// All that's kept of a zone that has left a view.
pub fn retired_text(zone: Str, serial: u32) -> Text {
  "{heading(zone)}{serial_line(serial)}; The zone will count on from this if it comes back.\n"
}

fn type_and_value(data: Data) -> (Str, Text) {
  match data {
    :server(name) | :delegation(name) => ("NS", "{name}.")
    :alias(name) | :redirect(name) => ("CNAME", "{name}.")
    :pointer(name) => ("PTR", "{name}.")
    :address(address) | :glue(address) =>
      (if address is :v4(_) { "A" } else { "AAAA" }, "{address}")
    :extra(content) => (content.kind().record_type, content.value())
  }
}

// The labels that the record's name adds to its zone's.
fn own_labels(record: Record) -> [Text] { record.name.labels[record.zone.labels.size..] }

fn record_line(record: Record) -> Text {
  below_zone = Name { labels: copy own_labels(record) }
  owner = if below_zone.labels.is_empty() { "@" } else { "{below_zone}" }
  (kind, value) = type_and_value(record.data)
  "{owner.pad_end(name_column_width)} IN {kind.pad_end(5)} {value}\n"
}

// Numbers sort by their value, ahead of other labels.
fn label_order(label: Str) -> (u64, Str) { (label.to_u64() else u64.max_value(), label) }

// Sorts by name, so that moving a line in the inventory doesn't change the file.
fn record_lines(listed: [Record]) -> Text {
  // Sorting the positions saves a copy of every record.
  List
    .filled_by(listed.size, at => at)
    .sorted_by(at => own_labels(listed[at]).map(label => label_order(label)))
    .map(at => record_line(listed[at]))
    .join("")
}

fn draft(zone: Zone, listed: [Record], contact: Contact, ttl: Ttl) -> Draft {
  mailbox = contact.mailbox.replace(".", `\.`)
  start_of_authority = """
    $TTL {ttl}
    @ IN SOA {zone.servers[0]}. {mailbox}.{contact.domain}. (

    """
  timers = """
      3600 ; refresh
      900 ; retry
      1209600 ; expire
      3600 ; how long a missing name is remembered
    )

    """
  Draft {
    zone: "{zone.name}",
    operator: zone.operator,
    before_serial: heading("{zone.name}") + start_of_authority,
    after_serial: timers + record_lines(listed),
  }
}

// Each zone gets all the records that were placed in it, and no others.
fn records_by_zone(source: View) -> Map<Name, List<Record>> {
  spec all = records.of_view(source)
  claim every zone, listed in result {
    every record in listed { record.zone == zone and all.has(record) }
  }

  claim every record in all {
    result.get(record.zone) is some(listed) and listed.has(record)
  }

  var by_zone = Map<Name, List<Record>>()
  for record in take records.of_view(source) {
    by_zone.get_or_insert(copy record.zone, []).push(record)
  }

  by_zone
}

// Returns a draft for each of the view's zones.
pub fn drafts(source: View, contact: Contact, ttl: Ttl) -> List<Draft> {
  claim result.size == source.zones.size
  claim every at, entry in source.zones.entry_list() {
    records_by_zone(source).get(entry.key) is some(listed)
      and result[at] == draft(entry.value, listed, contact, ttl)
  }

  by_zone = records_by_zone(source)
  source.zones.map((name, zone) => draft(zone, by_zone[name], contact, ttl))
}
