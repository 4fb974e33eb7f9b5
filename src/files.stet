// Decides which files a build writes, and what they hold.
import ./campus { Audience, Campus }
import ./dhcp
import ./inventory { Operator }
import ./leaks
import ./serials
import ./zone_file { Draft }

// The text of each file, by its path in the output folder.
pub type Files = Map<Text, Text>

// The output folder holds a file that no build wrote, which a build would delete.
pub data Foreign { path: Text }

// A zone's last file has been damaged, so there's no telling which serial would be later.
pub data LostSerial { path: Text }

// A zone has a file both as the office's and as a department's.
pub data Twice { paths: List<Text> }

const dhcp_path = "dhcpd-hosts.conf"

fn zone_path(audience: Audience, operator: Operator, file_name: Str) -> Text {
  match operator {
    :office => "{audience.name}/{file_name}"
    :department => "{audience.name}/departments/{file_name}"
  }
}

// Whether a build wrote this file. A copy that someone has kept under another name is theirs.
pub fn is_ours(path: Str, text: Str) -> Bool {
  if path == dhcp_path { return text.starts_with(dhcp.heading) }
  (_, some(file_name)) = path.cut_last('/') else return false
  zone = file_name.strip_suffix(".zone") else return false
  text.starts_with(zone_file.heading(zone))
    and Audience.all.any(
      audience => Operator.all.any(operator => path == zone_path(audience, operator, file_name))
    )
}

// A zone keeps its serial until its file changes. Then secondary servers fetch only what's new, and
// the outside can't tell when a private host was edited.
fn zone_text(draft: Draft, audience: Audience, last_build: Files, wanted_serial: u32) -> Text {
  // The zone may have changed hands since the last build.
  paths = Operator.all.map(operator => zone_path(audience, operator, draft.file_name))
  found = paths.filter(each_path => last_build.has(each_path))
  path = found.first() else return draft.with_serial(wanted_serial)

  // A build writes a zone once, so one of two files is a copy, and may have an older serial.
  if found.size > 1 { fail Twice { paths: found } }
  last = last_build[path]
  serial = zone_file.serial_in(last) else fail LostSerial { path }
  if draft.with_serial(serial) == last { return last }
  draft.with_serial(serials.next(serial, wanted_serial))
}

pub fn of_campus(whole: Campus, last_build: Files, wanted_serial: u32) -> Files {
  var all = Files()
  all[dhcp_path] = dhcp.file_text(whole.reservations)
  for audience in Audience.all {
    for draft in zone_file.drafts(whole.seen_from(audience), whole.contact, whole.ttl) {
      path = zone_path(audience, draft.operator, draft.file_name)
      all[path] = zone_text(draft, audience, last_build, wanted_serial)
    }
  }

  all
}
