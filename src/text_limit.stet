// Limits the total size of a name's texts, since one DNS answer has to hold them all.
import ./inventory { Extra }
import ./names { Name }
import ./problems { Problem }

// The most that one name's texts may come to, where each counts as its size and the overhead.
const max_total = 65_000
const overhead = 30

pub spec fn texts_size(listed: [Extra], name: Name) -> Int {
  listed.sum(extra => if extra.name == name and extra.content is :text(text) {
    text.size + 30
  } else {
    0
  })
}

// Only the line that first takes a name's texts over the limit is refused.
pub fn oversized_texts(listed: [Extra]) -> List<Problem> {
  claim if result.is_empty() {
    every name: Name { texts_size(listed, name) <= max_total }
  }

  var totals = Map<Name, Int>(), found = List<Problem>()
  for at, extra in listed {
    invariant every name: Name { (totals.get(name) else 0) == texts_size(listed[..at], name) }

    :text(text) = extra.content else continue
    before = totals.get(extra.name) else 0
    after = before + text.size + overhead
    totals[extra.name] = after
    if before <= max_total < after {
      found.push(Problem {
        line: extra.line,
        message: "the texts of {extra.name} can total {max_total.with_commas()}, counting each as its characters plus {overhead}, and this one makes {after.with_commas()}",
      })
    }
  }

  found
}
