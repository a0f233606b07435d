// Shrinks a graph without changing what any path says. Screening copies a step for each thing that
// may have been mentioned before it, even where nothing after it could mention that again. Those
// copies are alike, and if they stayed, each list would multiply those that the last one left.

part merging_proof

import ./graph { Graph, Step }
import ./paths { Combination, Paths, text_from }

// Keeps one of each group of steps that do the same and then lead to the same places.
pub fn merge_equal_steps(take paths: Paths) -> Paths {
  claim every path: Combination {
    result.headline(path.choices) == (old paths).headline(path.choices)
  }

  var steps = List<Step>(), positions = Map<Step, Size>()
  var moved_to = List<Size>()

  // Steps only lead downward, so those that follow one have been merged by the time that we get to
  // it.
  for at, step in paths.graph.steps {
    invariant moved_to.size == at and are_moved(paths.graph.steps, moved_to, steps)
    invariant every kept, position in positions { steps.get(position) == kept }

    merged = relinked(step, moved_to)
    if positions.get(merged) is some(position) {
      moved_to.push(position)
    } else {
      moved_to.push(steps.size)
      positions[merged] = steps.size
      steps.push(merged)
    }
  }

  smaller = Graph { steps, start: moved_to[paths.graph.start] }
  prove every path: Combination {
    text_from(smaller.steps, paths.texts, smaller.start, path.choices)
      == paths.headline(path.choices)
  } by {
    says_the_same(paths, moved_to, smaller, paths.graph.start, path.choices)
  }

  Paths { graph: smaller, texts: paths.texts }
}

fn relinked(step: Step, moved_to: [Size]) -> Step {
  match step {
    :end => :end
    :say(part, next) => :say(part, moved_to[next])
    :choose(options) => :choose(options.map(option => moved_to[option]))
  }
}
