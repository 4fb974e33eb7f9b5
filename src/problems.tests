type Place = Int where 1 <= it <= 3
type Mistake = typo | clash | gap

test "each line's messages are printed once, in the order in which they were first found" (
  drawn: List<(Place?, Mistake)>,
) {
  found =
    drawn.map(((line, mistake)) => Problem { line: line.map(it => Int(it)), message: mistake.name })
  var wanted = List<Text>()
  for line, place in ["in", "in:1", "in:2", "in:3"] {
    for problem in found {
      if (problem.line else 0) == line { wanted.push_unique("{place}: error: {problem.message}") }
    }
  }

  expect describe("in", "error", found) == wanted
}
