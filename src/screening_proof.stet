// Why screening adds no path: following a path through the copies follows one through the original.

part of screening

// For each copy, the position of the step that it's a copy of.
spec data Origins { origins: List<Size> }

// Whether it's a dead end, or else the same step, leading to copies of the same steps.
spec fn mirrors(copied: Step, step: Step, origins: [Size]) -> Bool {
  match copied {
    :end => step is :end
    :say(part, next) => step is :say(same, to) and part == same and origins.get(next) == to
    :choose([]) => true
    :choose(options) => step is :choose(all)
      and all.size == options.size
      and every i in 0..options.size { origins.get(options[i]) == all[i] }
  }
}

spec fn are_copies(copies: [Step], steps: [Step], origins: [Size]) -> Bool {
  origins.size == copies.size and every at in 0..copies.size {
    origins[at] < steps.size and mirrors(copies[at], steps[origins[at]], origins)
  }
}

spec fn is_copy_of(copied: Graph, original: Graph, mapping: Origins) -> Bool {
  are_copies(copied.steps, original.steps, mapping.origins)
    and mapping.origins.get(copied.start) == original.start
}

spec fn Copies.agree_with(self, origins: [Size]) -> Bool {
  every key, position in @positions { origins.get(position) == key.0 }
}

proof fn says_the_same(
  copies: [Step],
  original: Graph,
  origins: [Size],
  wordings: [Text?],
  at: Size,
  choices: [Size],
) {
  require are_copies(copies, original.steps, origins)
  decreases at
  claim if text_from(copies, wordings, at, choices) is some(text) {
    text_from(original.steps, wordings, origins[at], choices) == some(text)
  }

  if text_from(copies, wordings, at, choices) is not none {
    match copies[at] {
      :end => {}
      :say(_, next) => says_the_same(copies, original, origins, wordings, next, choices)
      :choose(options) =>
        says_the_same(copies, original, origins, wordings, options[choices[0]], choices[1..])
    }
  }
}

proof fn adds_no_path(
  copied: Graph,
  original: Graph,
  mapping: Origins,
  wordings: [Text?],
  choices: [Size],
) {
  about is_copy_of(copied, original, mapping),
    text_from(copied.steps, wordings, copied.start, choices)

  require is_copy_of(copied, original, mapping)

  claim if text_from(copied.steps, wordings, copied.start, choices) is some(text) {
    text_from(original.steps, wordings, original.start, choices) == some(text)
  }

  says_the_same(copied.steps, original, mapping.origins, wordings, copied.start, choices)
}
