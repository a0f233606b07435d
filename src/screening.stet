// Removes the paths whose text makes an unsupported claim. A claim can run across phrases and
// details, so whether a step is safe depends on what came before it. We make a copy of each step
// for each state that the spotter can be in on reaching it. Every copy keeps the same options in
// the same order, so the paths that remain keep their choices.

part screening_proof

import ./graph { Graph, Step }
import ./paths { Combination, Paths, text_from }
import ./spotter { Spotter, State, is_honest }
import ./words { gap, simple, simplified }

// One way of reaching a step.
data Visit {
  before: State,
  after: State?,  // None if the step completes an unsupported claim.
}

pub fn screen(take paths: Paths, claims: Spotter, is_supported: [Bool]) -> Paths {
  proved require is_supported.size == claims.wordings.size

  // It removes every dishonest headline and no other, and those that remain say what they did.
  claim every path: Combination {
    result.headline(path.choices)
      == if_honest((old paths).headline(path.choices), claims.wordings, is_supported)
  }

  if not is_supported.has(false) { return paths }

  visits = find_visits(paths, claims, is_supported)
  copied = copy_for_each_visit(paths.graph, visits, claims.start())
  proof keeps_the_honest_paths(copied, paths, claims, is_supported, visits)
  Paths { graph: copied, wordings: paths.wordings }
}

pub spec fn if_honest(headline: [u8]?, wordings: [Text], is_supported: [Bool]) -> [u8]? {
  if is_honest(try headline, wordings, is_supported) { headline } else { none }
}

// Returns the visits to each step.
fn find_visits(paths: Paths, claims: Spotter, is_supported: [Bool]) -> List<List<Visit>> {
  claim are_right(result, paths, claims, is_supported)

  steps = paths.graph.steps
  var visits = List.filled(steps.size, List<Visit>())
  var arrivals = List.filled(steps.size, List<State>())
  arrivals[paths.graph.start].push(claims.start())

  // Steps only lead downward, so each has all its arrivals by the time that we get to it.
  for at, step in reverse steps {
    invariant are_right(visits, paths, claims, is_supported)

    states = replace(edit arrivals[at], [])
    match step {
      :end => visits[at] = states.map(before => {
        Visit { before, after: if claims.may_end(before, is_supported) { before } else { none } }
      })
      :say(part, next) if paths.wordings[part] is some(words) => {
        text = simplified(words)
        for before in states {
          invariant are_right(visits, paths, claims, is_supported)

          after = claims.advance(before, text, is_supported)
          visits[at].push(Visit { before, after })
          if after is some(state) { _ = arrivals[next].push_unique(state) }
        }
      }
      :say(_, _) => visits[at] = states.map(before => Visit { before, after: none })
      :choose(options) => {
        for before in states {
          invariant are_right(visits, paths, claims, is_supported)

          visits[at].push(Visit { before, after: before })
          for option in options { _ = arrivals[option].push_unique(before) }
        }
      }
    }
  }

  visits
}

fn copy_for_each_visit(original: Graph, visits: [List<Visit>], first_state: State) -> Graph {
  claim any mapping: Origins { is_copy_of(result, original, visits, first_state, mapping) }

  var steps = List<Step>(), copies = Copies { positions: Map() }
  spec var origins: [Origin] = []
  for at, step in original.steps {
    invariant are_copies(steps, original.steps, visits, origins) and copies.agree_with(origins)

    for visit in visits[at] {
      invariant are_copies(steps, original.steps, visits, origins) and copies.agree_with(origins)

      steps.push(copies.relinked(step, visit.after))
      spec origins = origins + [Origin { at, visit }]
      copies.positions[(at, visit.before)] = steps.size - 1
    }
  }

  Graph { steps, start: copies.find(original.start, first_state) }
}

// Where each step's copy for each state is.
type Copies { positions: Map<(Size, State), Size> }

fn Copies.find(self, at: Size, state: State) -> Size {
  @positions.get((at, state)) else panic("each visit leads to steps that have been copied")
}

// Returns a copy of the step that leads to other copies. A choice of nothing is a dead end.
fn Copies.relinked(self, step: Step, after: State?) -> Step {
  state = after else return :choose([])
  match step {
    :end => :end
    :say(part, next) => :say(part, @find(next, state))
    :choose(options) => :choose(options.map(option => @find(option, state)))
  }
}
