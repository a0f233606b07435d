// Shrinks a graph without changing what any path says. Screening copies a step for each thing that
// may have been mentioned before it, even where nothing after it could mention that again. Those
// copies are alike, and if they stayed, each list would multiply those that the last one left.

import ./graph { Graph, Step }
import ./paths { Combination, Paths }

// Keeps one of each group of steps that do the same and then lead to the same places.
pub fn merge_equal_steps(take paths: Paths) -> Paths {
  claim every path: Combination {
    result.headline(path.choices) == (old paths).headline(path.choices)
  }

  var steps = List<Step>(), positions = Map<Step, Size>()
  var moved_to = List<Size>()

  // Steps only lead downward, so those that follow one have been merged by the time that we get to
  // it.
  for step in paths.graph.steps {
    merged = relinked(step, moved_to)
    if positions.get(merged) is some(position) {
      moved_to.push(position)
    } else {
      moved_to.push(steps.size)
      positions[merged] = steps.size
      steps.push(merged)
    }
  }

  Paths { graph: Graph { steps, start: moved_to[paths.graph.start] }, wordings: paths.wordings }
}

fn relinked(step: Step, moved_to: [Size]) -> Step {
  match step {
    :end => :end
    :say(part, next) => :say(part, moved_to[next])
    :choose(options) => :choose(options.map(option => moved_to[option]))
  }
}
