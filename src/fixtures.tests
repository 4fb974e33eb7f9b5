// What the tests of several modules share.
import ./campus { Campus }
import ./inventory
import ./names { Name }
import ./problems
import ./view { View }
import ./zone_writer

// A test's own lines come first, so that they count from 1.
const ending = "\ncontact dns@example.edu\nzone example.edu public ns.example.net\n"

// A public network and its server
pub const office = "zone 192.0.2.0/24 public ns1.example.edu\nhost ns1.example.edu public 192.0.2.1"

pub fn name(text: Str) -> Name { names.parse(text) else panic("not a name") }

// Assembles these lines, along with a contact and the public zone example.edu.
pub fn campus_of(lines: [Str]) -> Campus {
  campus.assemble(inventory.parse(lines.join("\n") + ending))
}

// Returns the errors in a whole inventory.
pub fn errors_in_file(input: [u8]) -> List<Text> {
  _ = campus.assemble(inventory.parse(input)) catch rejected {
    return problems.describe("in", "error", rejected.problems)
  }

  []
}

// Returns the errors that `campus_of` would fail with.
pub fn errors_in(lines: [Str]) -> List<Text> { errors_in_file(lines.join("\n") + ending) }

// Returns just the message for a line that's wrong, which comes before any others.
pub fn error_in(line: Str, others: Str = "") -> Text {
  errors_in([line, others]).join("\n").trim_prefix("in:1: error: ")
}

pub fn warnings_of(whole: Campus) -> List<Text> {
  problems.describe("in", "warning", whole.warnings)
}

// Returns the records that follow the SOA in a zone's file, each as "OWNER TYPE VALUE".
pub fn records_in(source: View, zone: Str) -> List<Text> {
  drafts = zone_writer.drafts(source, campus_of([]).contact, 3600)
  draft = drafts.first_where(draft => draft.zone == zone) else panic("no such zone")
  draft.after_serial.lines()
    .filter(line => line.contains(" IN "))
    .map(line => line.words().filter(word => word != "IN").join(" "))
}
