// Removes the paths whose text is blank. A headline starts among copies of the steps, where it
// can't end, and goes over to the originals once it has said something that can be seen. Every copy
// keeps the same options in the same order, so the paths that remain keep their choices.

part blanks_proof

import ./blank_text { can_be_seen, is_blank }
import ./graph { Graph, Step }
import ./meaning { unless_blank }
import ./paths { Combination, Paths, text_from }

pub fn screen(take paths: Paths) -> Paths {
  claim every path: Combination {
    result.headline(path.choices) == unless_blank((old paths).headline(path.choices))
  }

  reach = reach_while_blank(paths)
  if not reach.has_end {
    proof none_is_blank(paths, reach)
    return paths
  }

  var steps = copy paths.graph.steps, copies = List<Size?>()
  for at, step in paths.graph.steps {
    // The originals stay where they are, and the copies go after them.
    invariant paths.graph.steps.is_prefix_of(steps) and are_copies(paths, copies, steps)
    invariant copies.size == at

    if reach.has_step[at] {
      steps.push(relinked(step, paths.texts, copies))
      copies.push(steps.size - 1)
    } else {
      copies.push(none)
    }
  }

  larger = Graph { steps, start: copy_of(paths.graph.start, copies) }
  proof keeps_what_can_be_seen(paths, copies, larger)
  Paths { graph: larger, texts: paths.texts }
}

// Where a headline can get to before it has anything to see.
data Reach { has_step: List<Bool>, has_end: Bool }

fn reach_while_blank(paths: Paths) -> Reach {
  claim result.is_complete_from(0, paths)

  var reach = Reach { has_step: List.filled(paths.graph.steps.size, false), has_end: false }
  reach.has_step[paths.graph.start] = true
  for at, step in reverse paths.graph.steps {
    // Steps only lead downward, so we know whether each is reached by the time that we get to it.
    invariant reach.is_complete_from(at, paths)

    if not reach.has_step[at] { continue }
    match step {
      :end => reach.has_end = true
      :say(part, next) => if says_a_blank(paths.texts[part]) { reach.has_step[next] = true }
      :choose(options) => {
        for option in options { reach.has_step[option] = true }
      }
    }
  }

  reach
}

fn says_a_blank(text: Text?) -> Bool { text is some(words) and not can_be_seen(words) }

// Returns a copy of the step for a headline that's blank so far. A choice of nothing is a dead end.
fn relinked(step: Step, texts: [Text?], copies: [Size?]) -> Step {
  match step {
    :end => :choose([])
    :say(part, next) if says_a_blank(texts[part]) => :say(part, copy_of(next, copies))
    :say(_, _) => step
    :choose(options) => :choose(options.map(option => copy_of(option, copies)))
  }
}

fn copy_of(at: Size, copies: [Size?]) -> Size {
  copies[at] else panic("a blank headline only reaches steps that have been copied")
}
