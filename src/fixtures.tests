// What the tests of several modules share.
import ./campus { Campus }
import ./inventory
import ./names { Name }
import ./problems

// A test's own lines come first, so that they count from 1.
const ending = "\ncontact dns@example.edu\nzone example.edu public ns.example.net\n"

pub fn name(text: Str) -> Name { names.parse(text) else panic("not a name") }

// Assembles these lines, along with a contact and the public zone example.edu.
pub fn campus_of(lines: [Str]) -> Campus {
  campus.assemble(inventory.parse(lines.join("\n") + ending))
}

pub fn errors_in(lines: [Str]) -> List<Text> {
  _ = campus_of(lines) catch rejected { return problems.describe("in", "error", rejected.problems) }
  []
}
