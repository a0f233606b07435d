// Why screening keeps just the paths that keep the rule. A path through the copies follows one
// through the original while the spotter reads its text, and comes to a dead end just where the
// spotter objects.

part of screening

// The spotter's state after a step, or none if no path may take the step from this state.
spec fn state_after(
  step: Step,
  before: State,
  wordings: [Text?],
  claims: Spotter,
  rule: Rule,
) -> State? {
  match step {
    :end => {
      ending = before.pending.settled().bytes + [gap]
      if claims.after(before.matched, ending, rule) is none { none } else { before }
    }
    :say(part, _) => state_after_text(try try wordings.get(part), before, claims, rule)
    :choose(_) => before
  }
}

spec fn state_after_text(text: [u8], before: State, claims: Spotter, rule: Rule) -> State? {
  codes = utf8_chars(text)
  State {
    matched: try claims.after(
      before.matched,
      text_after(before.pending, codes, claims.reading),
      rule,
    ),
    pending: pending_after(before.pending, codes, claims.reading),
  }
}

spec fn are_simplified(pieces: Pieces, wordings: [Text?], reading: Reading) -> Bool {
  every key, piece in pieces {
    wordings.get(key.0) is some(some(said))
      and piece.text.bytes == text_after(key.1, utf8_chars(said), reading)
      and piece.pending == pending_after(key.1, utf8_chars(said), reading)
  }
}

spec fn are_right(visits: [List<Visit>], paths: Paths, claims: Spotter, rule: Rule) -> Bool {
  visits.size == paths.graph.steps.size and every at, step in paths.graph.steps {
    every visit in visits[at] {
      visit.after == state_after(step, visit.before, paths.wordings, claims, rule)
    }
  }
}

// The step that a copy was made from, and the visit that it was made for.
spec data Origin { at: Size, visit: Visit }

spec data Origins { origins: List<Origin> }

spec fn is_for(origins: [Origin], copied: Size, at: Size, state: State) -> Bool {
  origins.get(copied) is some(origin) and origin.at == at and origin.visit.before == state
}

// Whether it's a dead end if the visit is one, and otherwise the same step, leading to copies of
// the same steps for the state that the visit leaves.
spec fn mirrors(copied: Step, step: Step, after: State?, origins: [Origin]) -> Bool {
  state = after else return copied is :choose([])
  match step {
    :end => copied is :end
    :say(part, next) =>
      copied is :say(same, to) and part == same and is_for(origins, to, next, state)
    :choose(options) => copied is :choose(all)
      and all.size == options.size
      and every i in 0..options.size { is_for(origins, all[i], options[i], state) }
  }
}

spec fn are_copies(
  copies: [Step],
  steps: [Step],
  visits: [List<Visit>],
  origins: [Origin],
) -> Bool {
  origins.size == copies.size and every position, origin in origins {
    origin.at < min(steps.size, visits.size)
      and visits[origin.at].has(origin.visit)
      and mirrors(copies[position], steps[origin.at], origin.visit.after, origins)
  }
}

spec fn is_copy_of(
  copied: Graph,
  original: Graph,
  visits: [List<Visit>],
  first_state: State,
  mapping: Origins,
) -> Bool {
  are_copies(copied.steps, original.steps, visits, mapping.origins)
    and is_for(mapping.origins, copied.start, original.start, first_state)
}

spec fn Copies.agree_with(self, origins: [Origin]) -> Bool {
  every key, position in @positions { is_for(origins, position, key.0, key.1) }
}

// The rest of a headline, unless the spotter would object on reading it from this state.
spec fn if_passed(rest: [u8]?, state: State, claims: Spotter, rule: Rule) -> [u8]? {
  ending = simple_after(state.pending, try rest, claims.reading) + [gap]
  if claims.after(state.matched, ending, rule) is none { none } else { rest }
}

proof fn passes_in_pieces(first: Text, rest: [u8], state: State, claims: Spotter, rule: Rule) {
  claim (if_passed(first.bytes + rest, state, claims, rule) is not none)
    == (state_after_text(first, state, claims, rule) is some(next)
      and if_passed(rest, next, claims, rule) is not none)

  // Neither simplifying nor the spotter minds where one phrase ends and the next begins.
  beginning = text_after(state.pending, utf8_chars(first), claims.reading)
  ending = simple_after(
    pending_after(state.pending, utf8_chars(first), claims.reading),
    rest,
    claims.reading,
  ) + [gap]
  words.simplifies_in_pieces(state.pending, first, rest, claims.reading)
  spotter.reads_in_pieces(claims, state.matched, beginning, ending, rule)
}

proof fn says_what_passes(
  copied: Graph,
  paths: Paths,
  claims: Spotter,
  rule: Rule,
  visits: [List<Visit>],
  origins: [Origin],
  position: Size,
  choices: [Size],
) {
  require are_right(visits, paths, claims, rule)
  require are_copies(copied.steps, paths.graph.steps, visits, origins), position < origins.size
  decreases position

  spec origin = origins[position]
  spec rest = text_from(paths.graph.steps, paths.wordings, origin.at, choices)
  claim text_from(copied.steps, paths.wordings, position, choices)
    == if_passed(rest, origin.visit.before, claims, rule)

  step = paths.graph.steps[origin.at]
  prove origin.visit.after == state_after(step, origin.visit.before, paths.wordings, claims, rule)
  prove mirrors(copied.steps[position], step, origin.visit.after, origins)
  if step is :say(part, next)
      and paths.wordings.get(part) is some(some(said))
      and text_from(paths.graph.steps, paths.wordings, next, choices) is some(ending) {
    passes_in_pieces(said, ending, origin.visit.before, claims, rule)
  }

  match copied.steps[position] {
    :end => {}
    :say(_, next) => says_what_passes(copied, paths, claims, rule, visits, origins, next, choices)
    :choose(options) => if choices.first() is some(choice) and choice < options.size {
      says_what_passes(copied, paths, claims, rule, visits, origins, options[choice], choices[1..])
    }
  }
}

proof fn keeps_the_accepted_paths(
  copied: Graph,
  paths: Paths,
  claims: Spotter,
  rule: Rule,
  visits: [List<Visit>],
) {
  require claims.can_check(rule), are_right(visits, paths, claims, rule)
  require any mapping: Origins {
    is_copy_of(copied, paths.graph, visits, State.first(claims), mapping)
  }

  claim every path: Combination {
    text_from(copied.steps, paths.wordings, copied.start, path.choices)
      == if_accepted(paths.headline(path.choices), claims, rule)
  } by {
    prove every mapping: Origins {
      if is_copy_of(copied, paths.graph, visits, State.first(claims), mapping) {
        text_from(copied.steps, paths.wordings, copied.start, path.choices)
          == if_passed(paths.headline(path.choices), State.first(claims), claims, rule)
      }
    } by {
      says_what_passes(
        copied, paths, claims, rule, visits, mapping.origins, copied.start, path.choices,
      )
    }

    if paths.headline(path.choices) is some(text) {
      spotter.agrees_with_a_search(claims, text, rule)
    }
  }
}
