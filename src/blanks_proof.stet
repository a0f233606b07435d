// Why just the blank paths are removed. A text is blank only if each of its pieces is, so a blank
// path never leaves the copies, and any other leaves them at its first piece that can be seen.

part of blanks

// Whether it has the start, and all that a blank headline can get to from this step and those
// above.
spec fn Reach.is_complete_from(self, first: Size, paths: Paths) -> Bool {
  @has_step.size == paths.graph.steps.size
    and @has_step[paths.graph.start]
    and every at in first..paths.graph.steps.size {
      if @has_step[at] { @has_all_after(paths.graph.steps[at], paths.texts) }
    }
}

spec fn Reach.has_all_after(self, step: Step, texts: [Text?]) -> Bool {
  match step {
    :end => @has_end
    :say(part, next) => not is_blank_part(part, texts) or @has_step.get(next) == true
    :choose(options) => every option in options { @has_step.get(option) == true }
  }
}

spec fn is_blank_part(part: Size, texts: [Text?]) -> Bool {
  texts.get(part) is some(some(words)) and is_blank(words)
}

proof fn is_blank_in_pieces(first: Text, rest: [u8]) {
  claim is_blank(first.bytes + rest) == (is_blank(first) and is_blank(rest))
}

proof fn none_is_blank(paths: Paths, reach: Reach) {
  require reach.is_complete_from(0, paths), not reach.has_end
  claim every path: Combination {
    paths.headline(path.choices) == unless_blank(paths.headline(path.choices))
  } by {
    says_something(paths, reach, paths.graph.start, path.choices)
  }
}

proof fn says_something(paths: Paths, reach: Reach, at: Size, choices: [Size]) {
  require reach.is_complete_from(0, paths), not reach.has_end, reach.has_step.get(at) == true
  decreases at
  claim if text_from(paths.graph.steps, paths.texts, at, choices) is some(text) {
    not is_blank(text)
  }

  match paths.graph.steps[at] {
    :end => {}
    :say(part, next) => if paths.texts.get(part) is some(some(words))
        and text_from(paths.graph.steps, paths.texts, next, choices) is some(rest) {
      is_blank_in_pieces(words, rest)
      if is_blank(words) { says_something(paths, reach, next, choices) }
    }
    :choose(options) => if choices.first() is some(choice) and choice < options.size {
      says_something(paths, reach, options[choice], choices[1..])
    }
  }
}

spec fn is_copied_to(copies: [Size?], at: Size, position: Size) -> Bool {
  at < copies.size and copies[at] == position
}

spec fn is_copy(step: Step, texts: [Text?], copies: [Size?], copied: Step) -> Bool {
  match step {
    :end => copied is :choose([])
    :say(part, next) => copied is :say(same, to)
      and same == part
      and if is_blank_part(part, texts) { is_copied_to(copies, next, to) } else { next == to }
    :choose(options) => copied is :choose(all)
      and all.size == options.size
      and every i in 0..options.size { is_copied_to(copies, options[i], all[i]) }
  }
}

spec fn are_copies(paths: Paths, copies: [Size?], steps: [Step]) -> Bool {
  copies.size <= paths.graph.steps.size and every at, copied in copies {
    if copied is some(position) {
      position < steps.size and is_copy(paths.graph.steps[at], paths.texts, copies, steps[position])
    }
  }
}

proof fn keeps_what_can_be_seen(paths: Paths, copies: [Size?], larger: Graph) {
  require paths.graph.steps.is_prefix_of(larger.steps), are_copies(paths, copies, larger.steps)
  require is_copied_to(copies, paths.graph.start, larger.start)
  claim every path: Combination {
    text_from(larger.steps, paths.texts, larger.start, path.choices)
      == unless_blank(paths.headline(path.choices))
  } by {
    copy_says_no_blank(paths, copies, larger, paths.graph.start, larger.start, path.choices)
  }
}

proof fn copy_says_no_blank(
  paths: Paths,
  copies: [Size?],
  larger: Graph,
  at: Size,
  position: Size,
  choices: [Size],
) {
  require paths.graph.steps.is_prefix_of(larger.steps), are_copies(paths, copies, larger.steps)
  require is_copied_to(copies, at, position)
  decreases at
  claim text_from(larger.steps, paths.texts, position, choices)
    == unless_blank(text_from(paths.graph.steps, paths.texts, at, choices))

  match (paths.graph.steps[at], larger.steps[position]) {
    (:say(part, next), :say(_, to)) => if paths.texts.get(part) is some(some(words)) {
      if text_from(paths.graph.steps, paths.texts, next, choices) is some(rest) {
        is_blank_in_pieces(words, rest)
      }

      if is_blank(words) {
        copy_says_no_blank(paths, copies, larger, next, to, choices)
      } else {
        original_says_the_same(paths, larger, next, choices)
      }
    }
    (:choose(options), :choose(all)) => if choices.first() is some(choice)
        and choice < options.size {
      copy_says_no_blank(paths, copies, larger, options[choice], all[choice], choices[1..])
    }
    else => {}
  }
}

proof fn original_says_the_same(paths: Paths, larger: Graph, at: Size, choices: [Size]) {
  require paths.graph.steps.is_prefix_of(larger.steps), at < paths.graph.steps.size
  decreases at
  claim text_from(larger.steps, paths.texts, at, choices)
    == text_from(paths.graph.steps, paths.texts, at, choices)

  match paths.graph.steps[at] {
    :end => {}
    :say(_, next) => original_says_the_same(paths, larger, next, choices)
    :choose(options) => if choices.first() is some(choice) and choice < options.size {
      original_says_the_same(paths, larger, options[choice], choices[1..])
    }
  }
}
