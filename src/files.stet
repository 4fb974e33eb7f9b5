// Decides which files a build writes, and what they hold.
import ./campus { Campus }
import ./zone_file

// The text of each file, by its path in the output folder.
pub type Files = Map<Text, Text>

// The output folder holds a file that no build wrote, which a build would delete.
pub data Foreign { path: Text }

// Whether a build wrote this file. Each kind begins with the banner, after its own comment mark.
pub fn is_ours(text: Str) -> Bool { text.starts_with("; {zone_file.banner}\n") }

pub fn of_campus(whole: Campus, serial: u32) -> Files {
  var all = Files()
  for draft in zone_file.drafts(whole.inside, whole.contact, whole.ttl) {
    all["inside/{draft.file_name}"] = draft.with_serial(serial)
  }

  all
}
