// Why the numbering is right. `rank` gives each path that fits its own number below `ways`. The
// tallies hold `ways`, and `variant` finds the path whose rank is the number that it's given.

part of numbering

// Whether the choices are a path from this step to the end, which says at most `room` characters.
spec fn fits(paths: Paths, at: Size, room: Int, choices: [Size]) -> Bool {
  text_from(paths.graph.steps, paths.texts, at, choices) is some(text) and text.char_count() <= room
}

// How many paths from this step fit, with no ceiling.
spec fn ways(paths: Paths, at: Size, room: Int) -> Int {
  decreases (at, 1, 0)
  claim result >= 0

  if room < 0 or at >= paths.graph.steps.size { return 0 }
  match paths.graph.steps[at] {
    :end => 1
    :say(part, next) => {
      some(some(words)) = paths.texts.get(part) else return 0
      if next < at { ways(paths, next, room - words.bytes.char_count()) } else { 0 }
    }
    :choose(options) => ways_before(paths, at, options, options.size, room)
  }
}

// How many paths that fit take an earlier option than this choice.
spec fn ways_before(paths: Paths, at: Size, options: [Size], choice: Int, room: Int) -> Int {
  decreases (at, 0, max(choice, 0))
  claim result >= 0

  if not 0 < choice <= options.size { return 0 }
  next = options[choice - 1]
  ways_before(paths, at, options, choice - 1, room)
    + (if next < at { ways(paths, next, room) } else { 0 })
}

// How many paths that fit come before the one with these choices.
spec fn rank(paths: Paths, at: Size, room: Int, choices: [Size]) -> Int {
  decreases at

  if at >= paths.graph.steps.size { return 0 }
  match paths.graph.steps[at] {
    :end => 0
    :say(part, next) => {
      some(some(words)) = paths.texts.get(part) else return 0
      if next < at { rank(paths, next, room - words.bytes.char_count(), choices) } else { 0 }
    }
    :choose(options) => {
      choice = choices.first() else return 0
      next = options.get(choice) else return 0
      if next >= at { return 0 }
      ways_before(paths, at, options, choice, room) + rank(paths, next, room, choices[1..])
    }
  }
}

spec fn is_tallied(paths: Paths, at: Size, limit: Size, counts: Tally) -> Bool {
  every room in 0..=limit { counts.at(room) == min(ways(paths, at, room), tally.ceiling) }
}

spec fn has_tallies(paths: Paths, limit: Size, tallies: [Tally]) -> Bool {
  tallies.size <= paths.graph.steps.size
    and every at in 0..tallies.size { is_tallied(paths, at, limit, tallies[at]) }
}

proof fn tallies_add(
  paths: Paths,
  limit: Size,
  tallies: [Tally],
  at: Size,
  options: [Size],
  done: Int,
  room: Int,
) {
  require has_tallies(paths, limit, tallies), at <= tallies.size
  require every option in options { option < at }
  require 0 <= done <= options.size, 0 <= room <= limit
  decreases done
  claim min(tally.total(tallies, options[..done], room), tally.ceiling)
    == min(ways_before(paths, at, options, done, room), tally.ceiling)

  if done > 0 {
    tallies_add(paths, limit, tallies, at, options, done - 1, room)
  }
}

proof fn ways_before_grows(paths: Paths, at: Size, options: [Size], a: Int, b: Int, room: Int) {
  require 0 <= a <= b <= options.size
  decreases b
  claim ways_before(paths, at, options, a, room) <= ways_before(paths, at, options, b, room)

  if a < b { ways_before_grows(paths, at, options, a, b - 1, room) }
}

proof fn rank_is_below_ways(paths: Paths, at: Size, room: Int, choices: [Size]) {
  require fits(paths, at, room, choices)
  decreases at
  claim 0 <= rank(paths, at, room, choices) < ways(paths, at, room)

  match paths.graph.steps[at] {
    :end => {}
    :say(part, next) => {
      if paths.texts[part] is some(words) {
        rank_is_below_ways(paths, next, room - words.bytes.char_count(), choices)
      }
    }
    :choose(options) => {
      rank_is_below_ways(paths, options[choices[0]], room, choices[1..])
    }
  }
}

proof fn ranks_differ(paths: Paths, at: Size, room: Int, a: [Size], b: [Size]) {
  require fits(paths, at, room, a), fits(paths, at, room, b)
  decreases at
  claim if rank(paths, at, room, a) == rank(paths, at, room, b) { a == b }

  match paths.graph.steps[at] {
    :end => {}
    :say(part, next) => {
      if paths.texts[part] is some(words) {
        ranks_differ(paths, next, room - words.bytes.char_count(), a, b)
      }
    }
    :choose(options) => {
      if a[0] == b[0] {
        ranks_differ(paths, options[a[0]], room, a[1..], b[1..])
      } else {
        // Each option has its own block of ranks, and the blocks don't overlap.
        rank_is_below_ways(paths, options[a[0]], room, a[1..])
        ways_before_grows(paths, at, options, min(a[0], b[0]) + 1, max(a[0], b[0]), room)
      }
    }
  }
}

// The choices that have this rank. A proof can't use `variant` to find them, since that might run
// out of memory.
spec fn with_rank(paths: Paths, at: Size, room: Int, number: Int) -> [Size] {
  decreases at

  if at >= paths.graph.steps.size { return [] }
  match paths.graph.steps[at] {
    :end => []
    :say(part, next) => {
      some(some(words)) = paths.texts.get(part) else return []
      if next < at {
        with_rank(paths, next, room - words.bytes.char_count(), number)
      } else {
        []
      }
    }
    :choose(options) => {
      choice = option_with_rank(paths, at, options, options.size, room, number)
      next = options.get(choice) else return []
      if next >= at { return [] }
      [choice]
        + with_rank(paths, next, room, number - ways_before(paths, at, options, choice, room))
    }
  }
}

// Which of the options before `end` has the path with this rank.
spec fn option_with_rank(
  paths: Paths,
  at: Size,
  options: [Size],
  end: Size,
  room: Int,
  number: Int,
) -> Size {
  decreases end
  claim if 0 <= number < ways_before(paths, at, options, end, room) {
    result < end
      and ways_before(paths, at, options, result, room) <= number
      and number < ways_before(paths, at, options, result + 1, room)
  }

  if end == 0 { return 0 }
  if ways_before(paths, at, options, end - 1, room) <= number { return end - 1 }
  option_with_rank(paths, at, options, end - 1, room, number)
}

proof fn each_rank_is_taken(paths: Paths, at: Size, room: Int, number: Int) {
  require 0 <= number < ways(paths, at, room)
  decreases at

  spec choices = with_rank(paths, at, room, number)
  claim fits(paths, at, room, choices) and rank(paths, at, room, choices) == number

  match paths.graph.steps[at] {
    :end => {}
    :say(part, next) => {
      if paths.texts[part] is some(words) {
        each_rank_is_taken(paths, next, room - words.bytes.char_count(), number)
      }
    }
    :choose(options) => {
      choice = option_with_rank(paths, at, options, options.size, room, number)
      skipped = ways_before(paths, at, options, choice, room)
      each_rank_is_taken(paths, options[choice], room, number - skipped)
    }
  }
}

// Whether `choices` lead from the start to this step, saying `text` and passing over `skipped`
// paths.
spec fn arrives(
  paths: Paths,
  limit: Size,
  choices: [Size],
  text: [u8],
  skipped: Int,
  at: Size,
) -> Bool {
  opaque
  every rest: Combination { continues(paths, limit, choices, text, skipped, at, rest) }
}

spec fn continues(
  paths: Paths,
  limit: Size,
  choices: [Size],
  text: [u8],
  skipped: Int,
  at: Size,
  rest: Combination,
) -> Bool {
  ending = text_from(paths.graph.steps, paths.texts, at, rest.choices) else return true
  paths.headline(choices + rest.choices) == some(text + ending)
    and rank(paths, paths.graph.start, limit, choices + rest.choices)
      == skipped + rank(paths, at, limit - text.char_count(), rest.choices)
}

proof fn arrives_by_saying(
  paths: Paths,
  limit: Size,
  choices: [Size],
  text: [u8],
  skipped: Int,
  at: Size,
  words: Text,
  next: Size,
) {
  require arrives(paths, limit, choices, text, skipped, at), next < at
  require paths.graph.steps.get(at) is some(:say(part, to))
    and to == next
    and paths.texts.get(part) == some(some(words))
  claim arrives(paths, limit, choices, text + words.bytes, skipped, next)
}

proof fn arrives_by_choosing(
  paths: Paths,
  limit: Size,
  choices: [Size],
  text: [u8],
  skipped: Int,
  at: Size,
  options: [Size],
  choice: Size,
) {
  require arrives(paths, limit, choices, text, skipped, at)
  require paths.graph.steps.get(at) is some(:choose(all)) and all == options
  require choice < options.size and options[choice] < at

  spec passed = skipped + ways_before(paths, at, options, choice, limit - text.char_count())
  claim arrives(paths, limit, choices + [choice], text, passed, options[choice])

  prove every rest: Combination {
    continues(paths, limit, choices + [choice], text, passed, options[choice], rest)
  } by {
    prove continues(paths, limit, choices, text, skipped, at, Combination {
      choices: [choice] + rest.choices,
    })
  }
}

proof fn arrives_at_end(
  paths: Paths,
  limit: Size,
  choices: [Size],
  text: [u8],
  skipped: Int,
  at: Size,
) {
  require arrives(paths, limit, choices, text, skipped, at), paths.graph.steps.get(at) is some(:end)
  claim paths.headline(choices) == some(text)
  claim rank(paths, paths.graph.start, limit, choices) == skipped

  prove continues(paths, limit, choices, text, skipped, at, Combination { choices: [] })
}
