// Removes the paths whose text makes an unsupported claim, or says a thing twice. A wording can run
// across phrases and details, so whether a step is safe depends on what came before it. We make a
// copy of each step for each state that a headline can be in on reaching it. Every copy keeps the
// same options in the same order, so the paths that remain keep their choices.

part screening_proof

import ./graph { Graph, Step }
import ./paths { Combination, Paths, text_from }
import ./signs { Reading }
import ./spotter { Progress, Rule, Spotter }
import ./words { Pending, Piece, gap, pending_after, simple_after, simplified_after, text_after }

// All that has to be remembered about a headline so far.
data State { matched: Progress, pending: Pending }

fn State.first(claims: Spotter) -> State { State { matched: claims.start(), pending: Pending {} } }

fn State.may_end(self, claims: Spotter, rule: Rule) -> Bool {
  claims.advance(@matched, @pending.settled().bytes + [gap], rule) is not none
}

// Parts that have been simplified, by what was pending before them. Many visits share each one.
type Pieces = Map<(Size, Pending), Piece>

// One way of reaching a step.
data Visit {
  before: State,
  after: State?,  // None if the step breaks the rule.
}

pub fn screen(take paths: Paths, claims: Spotter, rule: Rule) -> Paths {
  proved require claims.can_check(rule)

  // It removes every headline that breaks the rule and no other, and those that remain say what
  // they did.
  claim every path: Combination {
    result.headline(path.choices) == if_accepted((old paths).headline(path.choices), claims, rule)
  }

  if rule is :if_supported(is_supported) and not is_supported.has(false) { return paths }

  visits = find_visits(paths, claims, rule)
  copied = copy_for_each_visit(paths.graph, visits, State.first(claims))
  proof keeps_the_accepted_paths(copied, paths, claims, rule, visits)
  Paths { graph: copied, wordings: paths.wordings }
}

pub spec fn if_accepted(headline: [u8]?, claims: Spotter, rule: Rule) -> [u8]? {
  if claims.accepts(try headline, rule) { headline } else { none }
}

// Returns the visits to each step.
fn find_visits(paths: Paths, claims: Spotter, rule: Rule) -> List<List<Visit>> {
  claim are_right(result, paths, claims, rule)

  steps = paths.graph.steps
  var visits = List.filled(steps.size, List<Visit>())
  var arrivals = List.filled(steps.size, Set<State>())
  var pieces: Pieces = Map()
  arrivals[paths.graph.start].add(State.first(claims))

  // Steps only lead downward, so each has all its arrivals by the time that we get to it.
  for at, step in reverse steps {
    invariant are_right(visits, paths, claims, rule)
    invariant are_simplified(pieces, paths.wordings, claims.reading)

    states = replace(edit arrivals[at], Set()).keys()
    match step {
      :end => visits[at] = states.map(before => {
        Visit { before, after: if before.may_end(claims, rule) { before } else { none } }
      })
      :say(part, next) if paths.wordings[part] is some(words) => {
        for before in states {
          invariant are_right(visits, paths, claims, rule)
          invariant are_simplified(pieces, paths.wordings, claims.reading)

          piece = pieces.get_or_insert_by(
            (part, before.pending),
            () => simplified_after(before.pending, words, claims.reading),
          )
          after = claims.advance(before.matched, piece.text, rule)
            .map(matched => State { matched, pending: piece.pending })
          visits[at].push(Visit { before, after })
          if after is some(state) { arrivals[next].add(state) }
        }
      }
      :say(_, _) => visits[at] = states.map(before => Visit { before, after: none })
      :choose(options) => {
        for before in states {
          invariant are_right(visits, paths, claims, rule)

          visits[at].push(Visit { before, after: before })
          for option in options { arrivals[option].add(before) }
        }
      }
    }
  }

  visits
}

fn copy_for_each_visit(original: Graph, visits: [List<Visit>], first_state: State) -> Graph {
  claim any mapping: Origins { is_copy_of(result, original, visits, first_state, mapping) }

  var steps = List<Step>(), copies = Copies { positions: Map() }
  spec var origins: [Origin] = []
  for at, step in original.steps {
    invariant are_copies(steps, original.steps, visits, origins) and copies.agree_with(origins)

    for visit in visits[at] {
      invariant are_copies(steps, original.steps, visits, origins) and copies.agree_with(origins)

      steps.push(copies.relinked(step, visit.after))
      spec origins = origins + [Origin { at, visit }]
      copies.positions[(at, visit.before)] = steps.size - 1
    }
  }

  Graph { steps, start: copies.find(original.start, first_state) }
}

// Where each step's copy for each state is.
type Copies { positions: Map<(Size, State), Size> }

fn Copies.find(self, at: Size, state: State) -> Size {
  @positions.get((at, state)) else panic("each visit leads to steps that have been copied")
}

// Returns a copy of the step that leads to other copies. A choice of nothing is a dead end.
fn Copies.relinked(self, step: Step, after: State?) -> Step {
  state = after else return :choose([])
  match step {
    :end => :end
    :say(part, next) => :say(part, @find(next, state))
    :choose(options) => :choose(options.map(option => @find(option, state)))
  }
}
