// Decides which files a build writes, and what they hold.
import ./campus { Campus }
import ./dhcp
import ./inventory { Operator }
import ./privacy_proofs  // They show that `of_campus` writes no secret for the outside.
import ./serials
import ./view { Audience }
import ./zone_reader
import ./zone_writer { Draft }

// The text of each file, by its path in the output folder.
pub type Files = Map<Text, Text>

// The output folder holds a file that no build wrote, which a build would delete.
pub data Foreign { path: Text }

// A zone's last file has been damaged, so there's no telling which serial would be later.
pub data LostSerial { path: Text }

// A zone has more than one file for a view, say as the office's and as a department's.
pub data Twice { paths: List<Text> }

const dhcp_path = "dhcpd-hosts.conf"

fn zone_path(audience: Audience, operator: Operator, zone: Str) -> Text {
  claim is_in_folder_of(result, audience)

  match operator {
    :office => "{audience.name}/{zone}.zone"
    :department => "{audience.name}/departments/{zone}.zone"
  }
}

// Where a zone's serial is kept once it has left a view. It isn't in the view's folder, since the
// zone may have become private.
fn retired_path(audience: Audience, zone: Str) -> Text {
  claim not is_in_folder_of(result, :inside) and not is_in_folder_of(result, :outside)
  claim result != dhcp_path

  "retired/{audience.name}/{zone}.last"
}

// Every place where a build may have put a zone's serial.
fn paths_of(audience: Audience, zone: Str) -> List<Text> {
  [
    zone_path(audience, :office, zone),
    zone_path(audience, :department, zone),
    retired_path(audience, zone),
  ]
}

// Returns the zone that has this among its paths for the audience.
fn zone_at(audience: Audience, path: Str) -> Str? {
  (_, some(file_name)) = path.cut_last('/') else return none
  (zone, _) = file_name.cut_last('.')
  if paths_of(audience, zone).any(own => own == path) { zone } else { none }
}

// Whether a build wrote this file. A copy that someone has kept under another name is theirs.
pub fn is_ours(path: Str, text: Str) -> Bool {
  if path == dhcp_path { return text.starts_with(dhcp.heading) }
  Audience.all.any(
    audience => zone_at(audience, path) is some(zone)
      and text.starts_with(zone_writer.heading(zone))
  )
}

spec fn is_written_from(text: Str, draft: Draft) -> Bool {
  opaque
  any serial: u32 { text == draft.with_serial(serial) }
}

// Whether a secondary server that has the last file either has this one too, or will fetch it.
spec fn is_same_or_later(text: Str, last: Str) -> Bool {
  opaque
  text == last
    or (zone_reader.serial_in(text) is some(serial)
      and zone_reader.serial_in(last) is some(earlier)
      and serials.is_later(serial, earlier))
}

// Whether this text may follow the zone's file in the last build, wherever that was.
spec fn follows_last_build(text: Str, draft: Draft, audience: Audience, last_build: Files) -> Bool {
  opaque
  every path in paths_of(audience, draft.zone) {
    if last_build.get(path) is some(last) {
      is_same_or_later(text, last) and (text == last or not is_written_from(last, draft))
    }
  }
}

// Finds a zone's file in the last build. The zone may have changed hands or been retired.
fn last_path(zone: Str, audience: Audience, last_build: Files) -> Text? {
  claim if succeeds {
    every path in paths_of(audience, zone) {
      if last_build.has(path) { result == path }
    }
  }

  found = paths_of(audience, zone).filter(path => last_build.has(path))

  // A build writes a zone once, so one of two files is a copy, and may have an older serial.
  if found.size > 1 { fail Twice { paths: found } }
  found.first()
}

// A zone keeps its serial until its file changes. Then secondary servers fetch only what's new, and
// the outside can't tell when a private host was edited.
fn zone_text(draft: Draft, audience: Audience, last_build: Files, wanted_serial: u32) -> Text {
  claim if succeeds { is_written_from(result, draft) }
  claim if succeeds { follows_last_build(result, draft, audience, last_build) }

  path = last_path(draft.zone, audience, last_build) else return draft.with_serial(wanted_serial)
  last = last_build[path]
  serial = zone_reader.serial_in(last) else fail LostSerial { path }
  unchanged = draft.with_serial(serial)
  if unchanged == last { return unchanged }
  draft.with_serial(serials.next(serial, wanted_serial))
}

spec fn is_in_folder_of(path: Str, audience: Audience) -> Bool {
  match audience {
    :inside => path.starts_with("inside/")
    :outside => path.starts_with("outside/")
  }
}

// Whether an audience's folder has a file for each of these drafts, and no other. A file that has
// changed has a later serial, and one that hasn't keeps its own.
spec fn holds_just(all: Files, audience: Audience, drafts: [Draft], last_build: Files) -> Bool {
  (every draft in drafts { all.has(zone_path(audience, draft.operator, draft.zone)) })
    and every path, text in all {
      if is_in_folder_of(path, audience) {
        any draft in drafts {
          path == zone_path(audience, draft.operator, draft.zone)
            and is_written_from(text, draft)
            and follows_last_build(text, draft, audience, last_build)
        }
      }
    }
}

fn add_zones(
  edit all: Files,
  audience: Audience,
  drafts: [Draft],
  last_build: Files,
  wanted_serial: u32,
) {
  proved require every path, _ in all { not is_in_folder_of(path, audience) }
  claim if succeeds { holds_just(all, audience, drafts, last_build) }
  claim every path: Text {
    if not is_in_folder_of(path, audience) { all.get(path) == (old all).get(path) }
  }

  for draft in drafts {
    path = zone_path(audience, draft.operator, draft.zone)
    all[path] = zone_text(draft, audience, last_build, wanted_serial)
  }
}

// Keeps the serial of each zone that has left the view. If the zone comes back, a secondary server
// may still have that version.
fn add_retired(edit all: Files, audience: Audience, last_build: Files) {
  claim every path: Text {
    if is_in_folder_of(path, :inside) or is_in_folder_of(path, :outside) or path == dhcp_path {
      all.get(path) == (old all).get(path)
    }
  }

  for listed, _ in last_build {
    zone = zone_at(audience, listed) else continue
    if paths_of(audience, zone).any(path => all.has(path)) { continue }
    path = last_path(zone, audience, last_build) else panic("the zone has a file")
    serial = zone_reader.serial_in(last_build[path]) else fail LostSerial { path }
    all[retired_path(audience, zone)] = zone_writer.retired_text(zone, serial)
  }
}

pub fn of_campus(whole: Campus, last_build: Files, wanted_serial: u32) -> Files {
  claim if succeeds {
    holds_just(
      result,
      :inside,
      zone_writer.drafts(whole.inside, whole.contact, whole.ttl),
      last_build,
    )
  }

  claim if succeeds {
    holds_just(
      result,
      :outside,
      zone_writer.drafts(whole.outside, whole.contact, whole.ttl),
      last_build,
    )
  }

  claim if succeeds { result.get(dhcp_path) == dhcp.file_text(whole.reservations) }

  var all = Files()
  all[dhcp_path] = dhcp.file_text(whole.reservations)
  add_zones(
    edit all,
    :inside,
    zone_writer.drafts(whole.inside, whole.contact, whole.ttl),
    last_build,
    wanted_serial,
  )
  add_zones(
    edit all,
    :outside,
    zone_writer.drafts(whole.outside, whole.contact, whole.ttl),
    last_build,
    wanted_serial,
  )
  add_retired(edit all, :inside, last_build)
  add_retired(edit all, :outside, last_build)
  all
}
