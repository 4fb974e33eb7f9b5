// Decides which files a build writes, and what they hold.
import ./campus { Audience, Campus }
import ./dhcp
import ./inventory { Operator }
import ./leaks  // It shows that what `of_campus` writes for the outside has no secret.
import ./serials
import ./zone_file { Draft }

// The text of each file, by its path in the output folder.
pub type Files = Map<Text, Text>

// The output folder holds a file that no build wrote, which a build would delete.
pub data Foreign { path: Text }

// A zone's last file has been damaged, so there's no telling which serial would be later.
pub data LostSerial { path: Text }

// A zone has a file both as the office's and as a department's.
pub data Twice { paths: List<Text> }

const dhcp_path = "dhcpd-hosts.conf"

fn zone_path(audience: Audience, operator: Operator, file_name: Str) -> Text {
  claim is_in_folder_of(result, audience)

  match operator {
    :office => "{audience.name}/{file_name}"
    :department => "{audience.name}/departments/{file_name}"
  }
}

// Whether a build wrote this file. A copy that someone has kept under another name is theirs.
pub fn is_ours(path: Str, text: Str) -> Bool {
  if path == dhcp_path { return text.starts_with(dhcp.heading) }
  (_, some(file_name)) = path.cut_last('/') else return false
  zone = file_name.strip_suffix(".zone") else return false
  text.starts_with(zone_file.heading(zone))
    and Audience.all.any(
      audience => Operator.all.any(operator => path == zone_path(audience, operator, file_name))
    )
}

spec fn is_written_from(text: Str, draft: Draft) -> Bool {
  opaque
  any serial: u32 { text == draft.with_serial(serial) }
}

// Whether a secondary server that has the last file either has this one too, or will fetch it.
spec fn is_same_or_later(text: Str, last: Str) -> Bool {
  opaque
  text == last
    or (zone_file.serial_in(text) is some(serial)
      and zone_file.serial_in(last) is some(earlier)
      and serials.is_later(serial, earlier))
}

// Whether this text may follow the zone's file in the last build, whoever ran the zone then.
spec fn follows_last_build(text: Str, draft: Draft, audience: Audience, last_build: Files) -> Bool {
  opaque
  every operator: Operator {
    if last_build.get(zone_path(audience, operator, draft.file_name)) is some(last) {
      is_same_or_later(text, last) and (text == last or not is_written_from(last, draft))
    }
  }
}

// Finds a zone's file in the last build. The zone may have changed hands since then.
fn last_path(draft: Draft, audience: Audience, last_build: Files) -> Text? {
  claim if succeeds {
    every operator: Operator {
      path = zone_path(audience, operator, draft.file_name)
      if last_build.has(path) { result == path }
    }
  }

  paths = Operator.all.map(operator => zone_path(audience, operator, draft.file_name))
  found = paths.filter(path => last_build.has(path))

  // A build writes a zone once, so one of two files is a copy, and may have an older serial.
  if found.size > 1 { fail Twice { paths: found } }
  found.first()
}

// A zone keeps its serial until its file changes. Then secondary servers fetch only what's new, and
// the outside can't tell when a private host was edited.
fn zone_text(draft: Draft, audience: Audience, last_build: Files, wanted_serial: u32) -> Text {
  claim if succeeds { is_written_from(result, draft) }
  claim if succeeds { follows_last_build(result, draft, audience, last_build) }

  path = last_path(draft, audience, last_build) else return draft.with_serial(wanted_serial)
  last = last_build[path]
  serial = zone_file.serial_in(last) else fail LostSerial { path }
  unchanged = draft.with_serial(serial)
  if unchanged == last { return unchanged }
  draft.with_serial(serials.next(serial, wanted_serial))
}

spec fn is_in_folder_of(path: Str, audience: Audience) -> Bool {
  match audience {
    :inside => path.starts_with("inside/")
    :outside => path.starts_with("outside/")
  }
}

// Whether an audience's folder has a file for each of these drafts, and no other. A file that has
// changed has a later serial, and one that hasn't keeps its own.
spec fn holds_just(all: Files, audience: Audience, drafts: [Draft], last_build: Files) -> Bool {
  (every draft in drafts {
    all.has(zone_path(audience, draft.operator, draft.file_name))
  })
    and every path, text in all {
      if is_in_folder_of(path, audience) {
        any draft in drafts {
          path == zone_path(audience, draft.operator, draft.file_name)
            and is_written_from(text, draft)
            and follows_last_build(text, draft, audience, last_build)
        }
      }
    }
}

fn add_zones(
  edit all: Files,
  audience: Audience,
  drafts: [Draft],
  last_build: Files,
  wanted_serial: u32,
) {
  proved require every path, _ in all { not is_in_folder_of(path, audience) }
  claim if succeeds { holds_just(all, audience, drafts, last_build) }
  claim every path: Text {
    if not is_in_folder_of(path, audience) { all.get(path) == (old all).get(path) }
  }

  for draft in drafts {
    path = zone_path(audience, draft.operator, draft.file_name)
    all[path] = zone_text(draft, audience, last_build, wanted_serial)
  }
}

pub fn of_campus(whole: Campus, last_build: Files, wanted_serial: u32) -> Files {
  claim if succeeds {
    holds_just(
      result,
      :inside,
      zone_file.drafts(whole.inside, whole.contact, whole.ttl),
      last_build,
    )
  }

  claim if succeeds {
    holds_just(
      result,
      :outside,
      zone_file.drafts(whole.outside, whole.contact, whole.ttl),
      last_build,
    )
  }

  claim if succeeds { result.get(dhcp_path) == dhcp.file_text(whole.reservations) }

  var all = Files()
  all[dhcp_path] = dhcp.file_text(whole.reservations)
  add_zones(
    edit all,
    :inside,
    zone_file.drafts(whole.inside, whole.contact, whole.ttl),
    last_build,
    wanted_serial,
  )
  add_zones(
    edit all,
    :outside,
    zone_file.drafts(whole.outside, whole.contact, whole.ttl),
    last_build,
    wanted_serial,
  )
  all
}
