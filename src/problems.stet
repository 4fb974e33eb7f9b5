// What the command has to tell the person who keeps the inventory.

// Lines count from 1. A problem with the file as a whole has none.
pub data Problem { line: Int?, message: Text }

// The failure of an inventory that can't be used.
pub data Rejected { problems: List<Problem> }

// Each stage ends with this, so that one mistake isn't reported again by all that depends on it.
pub fn reject_any(take found: List<Problem>) {
  if not found.is_empty() { fail Rejected { problems: found } }
}

// Returns a line for each problem, in the order of the file and in the form that editors jump to.
// Each of a network's zones may have the same problem, so repeats are dropped.
pub fn describe(file: Str, severity: Str, problems: [Problem]) -> List<Text> {
  lines = problems.sorted_by(problem => problem.line else 0).map(problem => {
    place = if problem.line is some(line) { "{file}:{line}" } else { "{file}" }
    "{place}: {severity}: {problem.message}"
  })

  Set.of(lines).keys()
}
