// Why screening keeps just the paths that keep the restriction. A path through the copies follows
// one through the original while the spotter reads its text, and comes to a dead end just where the
// spotter objects.

part of screening

// The context after a step, or none if no path may take the step in this context.
spec fn context_after(
  step: Step,
  before: Context,
  texts: [Text?],
  spotter: Spotter,
  restriction: Restriction,
) -> Context? {
  match step {
    :end => {
      ending = before.pending.settled().bytes + [gap]
      if spotter.after(before.matched, ending, restriction) is none { none } else { before }
    }
    :say(part, _) => context_after_text(try try texts.get(part), before, spotter, restriction)
    :choose(_) => before
  }
}

spec fn context_after_text(
  text: [u8],
  before: Context,
  spotter: Spotter,
  restriction: Restriction,
) -> Context? {
  codes = utf8_chars(text)
  Context {
    matched: try spotter.after(
      before.matched,
      text_after(before.pending, codes, spotter.reading),
      restriction,
    ),
    pending: pending_after(before.pending, codes, spotter.reading),
  }
}

spec fn are_simplified(pieces: Pieces, texts: [Text?], reading: Reading) -> Bool {
  every key, piece in pieces {
    texts.get(key.0) is some(some(said))
      and piece.text.bytes == text_after(key.1, utf8_chars(said), reading)
      and piece.pending == pending_after(key.1, utf8_chars(said), reading)
  }
}

spec fn are_right(
  visits: [List<Visit>],
  paths: Paths,
  spotter: Spotter,
  restriction: Restriction,
) -> Bool {
  visits.size == paths.graph.steps.size and every at, step in paths.graph.steps {
    every visit in visits[at] {
      visit.after == context_after(step, visit.before, paths.texts, spotter, restriction)
    }
  }
}

// The step that a copy was made from, and the visit that it was made for.
spec data Origin { at: Size, visit: Visit }

spec data Origins { origins: List<Origin> }

spec fn is_for(origins: [Origin], copied: Size, at: Size, context: Context) -> Bool {
  origins.get(copied) is some(origin) and origin.at == at and origin.visit.before == context
}

// Whether it's a dead end if the visit is one, and otherwise the same step, leading to copies of
// the same steps for the context that the visit leaves.
spec fn mirrors(copied: Step, step: Step, after: Context?, origins: [Origin]) -> Bool {
  context = after else return copied is :choose([])
  match step {
    :end => copied is :end
    :say(part, next) =>
      copied is :say(same, to) and part == same and is_for(origins, to, next, context)
    :choose(options) => copied is :choose(all)
      and all.size == options.size
      and every i in 0..options.size { is_for(origins, all[i], options[i], context) }
  }
}

spec fn are_copies(
  copies: [Step],
  steps: [Step],
  visits: [List<Visit>],
  origins: [Origin],
) -> Bool {
  origins.size == copies.size and every position, origin in origins {
    origin.at < min(steps.size, visits.size)
      and visits[origin.at].has(origin.visit)
      and mirrors(copies[position], steps[origin.at], origin.visit.after, origins)
  }
}

spec fn is_copy_of(
  copied: Graph,
  original: Graph,
  visits: [List<Visit>],
  first_context: Context,
  mapping: Origins,
) -> Bool {
  are_copies(copied.steps, original.steps, visits, mapping.origins)
    and is_for(mapping.origins, copied.start, original.start, first_context)
}

spec fn Copies.agree_with(self, origins: [Origin]) -> Bool {
  every key, position in @positions { is_for(origins, position, key.0, key.1) }
}

// The rest of a headline, unless the spotter would object on reading it in this context.
spec fn if_passed(
  rest: [u8]?,
  context: Context,
  spotter: Spotter,
  restriction: Restriction,
) -> [u8]? {
  ending = simple_after(context.pending, try rest, spotter.reading) + [gap]
  if spotter.after(context.matched, ending, restriction) is none { none } else { rest }
}

proof fn passes_in_pieces(
  first: Text,
  rest: [u8],
  context: Context,
  spotter: Spotter,
  restriction: Restriction,
) {
  claim (if_passed(first.bytes + rest, context, spotter, restriction) is not none)
    == (context_after_text(first, context, spotter, restriction) is some(next)
      and if_passed(rest, next, spotter, restriction) is not none)

  // Neither simplifying nor the spotter minds where one phrase ends and the next begins.
  beginning = text_after(context.pending, utf8_chars(first), spotter.reading)
  ending = simple_after(
    pending_after(context.pending, utf8_chars(first), spotter.reading),
    rest,
    spotter.reading,
  ) + [gap]
  words.simplifies_in_pieces(context.pending, first, rest, spotter.reading)
  reads_in_pieces(spotter, context.matched, beginning, ending, restriction)
}

proof fn says_what_passes(
  copied: Graph,
  paths: Paths,
  spotter: Spotter,
  restriction: Restriction,
  visits: [List<Visit>],
  origins: [Origin],
  position: Size,
  choices: [Size],
) {
  require are_right(visits, paths, spotter, restriction)
  require are_copies(copied.steps, paths.graph.steps, visits, origins), position < origins.size
  decreases position

  spec origin = origins[position]
  spec rest = text_from(paths.graph.steps, paths.texts, origin.at, choices)
  claim text_from(copied.steps, paths.texts, position, choices)
    == if_passed(rest, origin.visit.before, spotter, restriction)

  step = paths.graph.steps[origin.at]
  prove origin.visit.after
    == context_after(step, origin.visit.before, paths.texts, spotter, restriction)
  prove mirrors(copied.steps[position], step, origin.visit.after, origins)
  if step is :say(part, next)
      and paths.texts.get(part) is some(some(said))
      and text_from(paths.graph.steps, paths.texts, next, choices) is some(ending) {
    passes_in_pieces(said, ending, origin.visit.before, spotter, restriction)
  }

  match copied.steps[position] {
    :end => {}
    :say(_, next) =>
      says_what_passes(copied, paths, spotter, restriction, visits, origins, next, choices)
    :choose(options) => if choices.first() is some(choice) and choice < options.size {
      says_what_passes(
        copied,
        paths,
        spotter,
        restriction,
        visits,
        origins,
        options[choice],
        choices[1..],
      )
    }
  }
}

proof fn keeps_the_accepted_paths(
  copied: Graph,
  paths: Paths,
  spotter: Spotter,
  restriction: Restriction,
  visits: [List<Visit>],
) {
  require spotter.can_check(restriction), are_right(visits, paths, spotter, restriction)
  require any mapping: Origins {
    is_copy_of(copied, paths.graph, visits, Context.first(spotter), mapping)
  }

  claim every path: Combination {
    text_from(copied.steps, paths.texts, copied.start, path.choices)
      == if_accepted(paths.headline(path.choices), spotter, restriction)
  } by {
    prove every mapping: Origins {
      if is_copy_of(copied, paths.graph, visits, Context.first(spotter), mapping) {
        text_from(copied.steps, paths.texts, copied.start, path.choices)
          == if_passed(paths.headline(path.choices), Context.first(spotter), spotter, restriction)
      }
    } by {
      says_what_passes(
        copied, paths, spotter, restriction, visits, mapping.origins, copied.start, path.choices,
      )
    }

    if paths.headline(path.choices) is some(text) {
      agrees_with_a_search(spotter, text, restriction)
    }
  }
}
