// Searches a name for any of a set of others.
import ./names { Name }

pub type Sought {
  pub readonly lines: Map<Name, Int>,  // The line that each name is on
  // The most labels that any of them has, by its top label. A text's word can have 2,000 labels, so
  // it would take too long to look up every run of them.
  longest: Map<Text, Size>,
}
  claim every name, _ in @lines { fits(name, @longest) }

spec fn fits(name: Name, longest: Map<Text, Size>) -> Bool {
  if name.labels.first() is some(top) {
    longest.get(top) is some(size) and name.labels.size <= size
  }
}

pub fn Sought.new(take lines: Map<Name, Int>) -> Sought {
  claim identical(result.lines, lines)

  var longest = Map<Text, Size>()
  for name, _ in lines {
    top = name.labels.first() else continue
    longest[top] = max(longest.get(top) else 0, name.labels.size)
  }

  Sought { lines, longest }
}

// Returns the longest of the names that these labels start with.
fn Sought.starting(self, labels: [Text]) -> Name? {
  claim if result is some(found) { @lines.has(found) and found.labels.is_prefix_of(labels) }
  claim every name, _ in @lines {
    if name.labels.is_prefix_of(labels) {
      result is some(found) and found.labels.size >= name.labels.size
    }
  }

  size = if labels.first() is some(top) { @longest.get(top) else 0 } else { 0 }
  names.closest(@lines, Name { labels: copy labels.first_items(size) })
}

// Returns one of the names that this one spells, if there's any.
pub fn Sought.spelled_by(self, name: Name) -> Name? {
  claim if result is some(found) { @lines.has(found) and name.spells(found) }
  claim if result is none {
    every other, _ in @lines { not name.spells(other) }
  }

  if @starting(name.labels) is some(found) { return found }
  for start in 1..name.labels.size {
    if @starting(name.labels[start..]) is some(found) and found.labels.size > 1 { return found }
  }

  none
}
