// Why merging changes no headline. Each step has moved to one that does the same, and that leads to
// where the steps after it have moved.

part of merging

spec fn is_moved(step: Step, moved_to: [Size], merged: Step) -> Bool {
  match step {
    :end => merged is :end
    :say(part, next) => merged is :say(same, to) and same == part and moved_to.get(next) == to
    :choose(options) => merged is :choose(all)
      and all.size == options.size
      and every i in 0..options.size { moved_to.get(options[i]) == all[i] }
  }
}

spec fn are_moved(original: [Step], moved_to: [Size], steps: [Step]) -> Bool {
  moved_to.size <= original.size and every at, position in moved_to {
    position < steps.size and is_moved(original[at], moved_to, steps[position])
  }
}

proof fn says_the_same(paths: Paths, moved_to: [Size], smaller: Graph, at: Size, choices: [Size]) {
  require are_moved(paths.graph.steps, moved_to, smaller.steps), at < moved_to.size
  decreases at
  claim text_from(smaller.steps, paths.texts, moved_to[at], choices)
    == text_from(paths.graph.steps, paths.texts, at, choices)

  match paths.graph.steps[at] {
    :end => {}
    :say(_, next) => says_the_same(paths, moved_to, smaller, next, choices)
    :choose(options) => if choices.first() is some(choice) and choice < options.size {
      says_the_same(paths, moved_to, smaller, options[choice], choices[1..])
    }
  }
}
