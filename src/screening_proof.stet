// Why screening keeps just the honest paths. A path through the copies follows one through the
// original while the spotter reads its text, and comes to a dead end just where the spotter
// objects.

part of screening

// The spotter's state after a step, or none if no path may take the step from this state.
spec fn state_after(
  step: Step,
  before: State,
  wordings: [Text?],
  claims: Spotter,
  is_supported: [Bool],
) -> State? {
  match step {
    :end => if claims.after(before, [gap], is_supported) is none { none } else { before }
    :say(part, _) => claims.after(before, simple(try try wordings.get(part)), is_supported)
    :choose(_) => before
  }
}

spec fn are_right(
  visits: [List<Visit>],
  paths: Paths,
  claims: Spotter,
  is_supported: [Bool],
) -> Bool {
  visits.size == paths.graph.steps.size and every at, step in paths.graph.steps {
    every visit in visits[at] {
      visit.after == state_after(step, visit.before, paths.wordings, claims, is_supported)
    }
  }
}

// The step that a copy was made from, and the visit that it was made for.
spec data Origin { at: Size, visit: Visit }

spec data Origins { origins: List<Origin> }

spec fn is_for(origins: [Origin], copied: Size, at: Size, state: State) -> Bool {
  origins.get(copied) is some(origin) and origin.at == at and origin.visit.before == state
}

// Whether it's a dead end if the visit is one, and otherwise the same step, leading to copies of
// the same steps for the state that the visit leaves.
spec fn mirrors(copied: Step, step: Step, after: State?, origins: [Origin]) -> Bool {
  state = after else return copied is :choose([])
  match step {
    :end => copied is :end
    :say(part, next) =>
      copied is :say(same, to) and part == same and is_for(origins, to, next, state)
    :choose(options) => copied is :choose(all)
      and all.size == options.size
      and every i in 0..options.size { is_for(origins, all[i], options[i], state) }
  }
}

spec fn are_copies(
  copies: [Step],
  steps: [Step],
  visits: [List<Visit>],
  origins: [Origin],
) -> Bool {
  origins.size == copies.size and every position, origin in origins {
    origin.at < min(steps.size, visits.size)
      and visits[origin.at].has(origin.visit)
      and mirrors(copies[position], steps[origin.at], origin.visit.after, origins)
  }
}

spec fn is_copy_of(
  copied: Graph,
  original: Graph,
  visits: [List<Visit>],
  first_state: State,
  mapping: Origins,
) -> Bool {
  are_copies(copied.steps, original.steps, visits, mapping.origins)
    and is_for(mapping.origins, copied.start, original.start, first_state)
}

spec fn Copies.agree_with(self, origins: [Origin]) -> Bool {
  every key, position in @positions { is_for(origins, position, key.0, key.1) }
}

// The rest of a headline, unless the spotter would object on reading it from this state.
spec fn if_passed(rest: [u8]?, state: State, claims: Spotter, is_supported: [Bool]) -> [u8]? {
  if claims.after(state, simple(try rest) + [gap], is_supported) is none { none } else { rest }
}

proof fn passes_in_pieces(
  first: Text,
  rest: [u8],
  state: State,
  claims: Spotter,
  is_supported: [Bool],
) {
  claim claims.after(state, simple(first.bytes + rest) + [gap], is_supported)
    == match claims.after(state, simple(first), is_supported) {
      some(next) => claims.after(next, simple(rest) + [gap], is_supported)
      none => none
    }

  // Neither simplifying nor the spotter minds where one phrase ends and the next begins.
  words.simplifies_in_pieces(first, rest)
  spotter.reads_in_pieces(claims, state, simple(first), simple(rest) + [gap], is_supported)
}

proof fn says_what_passes(
  copied: Graph,
  paths: Paths,
  claims: Spotter,
  is_supported: [Bool],
  visits: [List<Visit>],
  origins: [Origin],
  position: Size,
  choices: [Size],
) {
  require are_right(visits, paths, claims, is_supported)
  require are_copies(copied.steps, paths.graph.steps, visits, origins), position < origins.size
  decreases position

  spec origin = origins[position]
  spec rest = text_from(paths.graph.steps, paths.wordings, origin.at, choices)
  claim text_from(copied.steps, paths.wordings, position, choices)
    == if_passed(rest, origin.visit.before, claims, is_supported)

  step = paths.graph.steps[origin.at]
  prove origin.visit.after
    == state_after(step, origin.visit.before, paths.wordings, claims, is_supported)
  prove mirrors(copied.steps[position], step, origin.visit.after, origins)
  if step is :say(part, next)
      and paths.wordings.get(part) is some(some(said))
      and text_from(paths.graph.steps, paths.wordings, next, choices) is some(ending) {
    passes_in_pieces(said, ending, origin.visit.before, claims, is_supported)
  }

  match copied.steps[position] {
    :end => {}
    :say(_, next) =>
      says_what_passes(copied, paths, claims, is_supported, visits, origins, next, choices)
    :choose(options) => if choices.first() is some(choice) and choice < options.size {
      says_what_passes(
        copied,
        paths,
        claims,
        is_supported,
        visits,
        origins,
        options[choice],
        choices[1..],
      )
    }
  }
}

proof fn keeps_the_honest_paths(
  copied: Graph,
  paths: Paths,
  claims: Spotter,
  is_supported: [Bool],
  visits: [List<Visit>],
) {
  require are_right(visits, paths, claims, is_supported)
  require any mapping: Origins {
    is_copy_of(copied, paths.graph, visits, claims.start(), mapping)
  }

  claim every path: Combination {
    text_from(copied.steps, paths.wordings, copied.start, path.choices)
      == if_honest(paths.headline(path.choices), claims.wordings, is_supported)
  } by {
    prove every mapping: Origins {
      if is_copy_of(copied, paths.graph, visits, claims.start(), mapping) {
        text_from(copied.steps, paths.wordings, copied.start, path.choices)
          == if_passed(paths.headline(path.choices), claims.start(), claims, is_supported)
      }
    } by {
      says_what_passes(
        copied, paths, claims, is_supported, visits, mapping.origins, copied.start, path.choices,
      )
    }

    if paths.headline(path.choices) is some(text) {
      spotter.agrees_with_a_search(claims, text, is_supported)
    }
  }
}
