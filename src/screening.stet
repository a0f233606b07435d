// Removes the paths whose text makes an unsupported claim, or says a thing twice. A wording can run
// across phrases and details, so whether a step is safe depends on what came before it. We make a
// copy of each step for each context in which a headline can reach it. Every copy keeps the same
// options in the same order, so the paths that remain keep their choices.

part screening_proof

import ./graph { Graph, Step }
import ./paths { Combination, Paths, text_from }
import ./signs { Reading }
import ./spotter { Progress, Restriction, Spotter, agrees_with_a_search, reads_in_pieces }
import ./words { Pending, Piece, gap, pending_after, simple_after, simplified_after, text_after }

// All that has to be remembered about a headline so far.
data Context { matched: Progress, pending: Pending }

fn Context.first(spotter: Spotter) -> Context {
  Context { matched: spotter.start(), pending: Pending {} }
}

fn Context.may_end(self, spotter: Spotter, restriction: Restriction) -> Bool {
  spotter.advance(@matched, @pending.settled().bytes + [gap], restriction) is not none
}

// Parts that have been simplified, by what was pending before them. Many visits share each one.
type Pieces = Map<(Size, Pending), Piece>

// One way of reaching a step.
data Visit {
  before: Context,
  after: Context?,  // None if the step breaks the restriction.
}

pub fn screen(take paths: Paths, spotter: Spotter, restriction: Restriction) -> Paths {
  proved require spotter.can_check(restriction)

  // It removes every headline that breaks the restriction and no other, and those that remain say
  // what they did.
  claim every path: Combination {
    result.headline(path.choices)
      == if_accepted((old paths).headline(path.choices), spotter, restriction)
  }

  if restriction is :if_supported(is_supported) and not is_supported.has(false) { return paths }

  visits = find_visits(paths, spotter, restriction)
  copied = copy_for_each_visit(paths.graph, visits, Context.first(spotter))
  proof keeps_the_accepted_paths(copied, paths, spotter, restriction, visits)
  Paths { graph: copied, texts: paths.texts }
}

pub spec fn if_accepted(headline: [u8]?, spotter: Spotter, restriction: Restriction) -> [u8]? {
  if spotter.accepts(try headline, restriction) { headline } else { none }
}

// Returns the visits to each step.
fn find_visits(paths: Paths, spotter: Spotter, restriction: Restriction) -> List<List<Visit>> {
  claim are_right(result, paths, spotter, restriction)

  steps = paths.graph.steps
  var visits = List.filled(steps.size, List<Visit>())
  var arrivals = List.filled(steps.size, Set<Context>())
  var pieces: Pieces = Map()
  arrivals[paths.graph.start].add(Context.first(spotter))

  // Steps only lead downward, so each has all its arrivals by the time that we get to it.
  for at, step in reverse steps {
    invariant are_right(visits, paths, spotter, restriction)
    invariant are_simplified(pieces, paths.texts, spotter.reading)

    contexts = replace(edit arrivals[at], Set()).keys()
    match step {
      :end => visits[at] = contexts.map(before => {
        Visit { before, after: if before.may_end(spotter, restriction) { before } else { none } }
      })
      :say(part, next) if paths.texts[part] is some(words) => {
        for before in contexts {
          invariant are_right(visits, paths, spotter, restriction)
          invariant are_simplified(pieces, paths.texts, spotter.reading)

          piece = pieces.get_or_insert_by(
            (part, before.pending),
            () => simplified_after(before.pending, words, spotter.reading),
          )
          after = spotter.advance(before.matched, piece.text, restriction)
            .map(matched => Context { matched, pending: piece.pending })
          visits[at].push(Visit { before, after })
          if after is some(context) { arrivals[next].add(context) }
        }
      }
      :say(_, _) => visits[at] = contexts.map(before => Visit { before, after: none })
      :choose(options) => {
        for before in contexts {
          invariant are_right(visits, paths, spotter, restriction)

          visits[at].push(Visit { before, after: before })
          for option in options { arrivals[option].add(before) }
        }
      }
    }
  }

  visits
}

fn copy_for_each_visit(original: Graph, visits: [List<Visit>], first_context: Context) -> Graph {
  claim any mapping: Origins { is_copy_of(result, original, visits, first_context, mapping) }

  var steps = List<Step>(), copies = Copies { positions: Map() }
  spec var origins: [Origin] = []
  for at, step in original.steps {
    invariant are_copies(steps, original.steps, visits, origins) and copies.agree_with(origins)

    for visit in visits[at] {
      invariant are_copies(steps, original.steps, visits, origins) and copies.agree_with(origins)

      steps.push(copies.relinked(step, visit.after))
      spec origins = origins + [Origin { at, visit }]
      copies.positions[(at, visit.before)] = steps.size - 1
    }
  }

  Graph { steps, start: copies.find(original.start, first_context) }
}

// Where each step's copy for each context is.
type Copies { positions: Map<(Size, Context), Size> }

fn Copies.find(self, at: Size, context: Context) -> Size {
  @positions.get((at, context)) else panic("each visit leads to steps that have been copied")
}

// Returns a copy of the step that leads to other copies. A choice of nothing is a dead end.
fn Copies.relinked(self, step: Step, after: Context?) -> Step {
  context = after else return :choose([])
  match step {
    :end => :end
    :say(part, next) => :say(part, @find(next, context))
    :choose(options) => :choose(options.map(option => @find(option, context)))
  }
}
