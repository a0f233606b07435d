// Numbers the paths through a graph that fit a limit, in the order that their options are written.

part numbering_proof

import ./meaning { is_within }
import ./paths { Combination, Paths, text_from }
import ./tally { Count, Tally }

pub data Variant {
  number: Int,
  text: Text,

  // The option that was taken at each choice on the way, in reading order and counted from 0.
  choices: List<Size>,
}

pub type Numbering { pub readonly paths: Paths, pub readonly limit: Size, tallies: List<Tally> }
  claim @tallies.size == @paths.graph.steps.size and has_tallies(@paths, @limit, @tallies)

pub fn Numbering.new(take paths: Paths, limit: Size) -> Numbering {
  var tallies = List<Tally>()
  for at in 0..paths.graph.steps.size {
    invariant tallies.size == at and has_tallies(paths, limit, tallies)

    tallies.push(next_tally(paths, limit, tallies))
  }

  Numbering { paths, limit, tallies }
}

// Works out a step's tally from those of all the steps below it.
fn next_tally(paths: Paths, limit: Size, tallies: [Tally]) -> Tally {
  proved require has_tallies(paths, limit, tallies)
  claim is_tallied(paths, tallies.size, limit, result)

  match paths.graph.steps[tallies.size] {
    :end => Tally.one()
    :say(part, next) if paths.texts[part] is some(words) => tallies[next].after(words.char_count())
    :say(_, _) => Tally.zero()
    :choose(options) => {
      sum = Tally.of_choice(tallies, options, limit)
      prove every room in 0..=limit {
        sum.at(room) == min(ways(paths, tallies.size, room), tally.ceiling)
      } by {
        tallies_add(paths, limit, tallies, tallies.size, options, options.size, room)
      }

      sum
    }
  }
}

pub fn Numbering.count(self) -> Count {
  claim result == min(ways(@paths, @paths.graph.start, @limit), tally.ceiling)

  @tallies[@paths.graph.start].within(@limit)
}

// The number that belongs to these choices, if they fit.
pub spec fn Numbering.number_of(self, choices: [Size]) -> Int {
  rank(@paths, @paths.graph.start, @limit, choices)
}

pub fn Numbering.variant(self, number: Int) -> Variant {
  require 0 <= number < @count()
  claim never panics
  claim terminates
  claim result.number == number and @number_of(result.choices) == number
  claim @paths.headline(result.choices) == some(result.text.bytes)
  claim result.text.char_count() <= @limit

  var text = "", choices = List<Size>()
  var at = @paths.graph.start, room: Int = @limit, to_skip = number
  loop {
    invariant room == @limit - text.bytes.char_count()
    invariant 0 <= to_skip <= number and to_skip < ways(@paths, at, room)

    // The choices so far lead to this step, and pass over all the paths that have been skipped.
    invariant arrives(@paths, @limit, choices, text.bytes, number - to_skip, at)

    match @paths.graph.steps[at] {
      :end => {
        proof arrives_at_end(@paths, @limit, choices, text.bytes, number - to_skip, at)
        return Variant { number, text, choices }
      }
      :say(part, next) => {
        words = @paths.texts[part] else panic("a part that's ruled out counts for nothing")
        proof arrives_by_saying(
          @paths,
          @limit,
          choices,
          text.bytes,
          number - to_skip,
          at,
          words,
          next,
        )
        text.add(words)
        room -= words.char_count()
        at = next
      }
      :choose(options) => {
        (choice, skipped) = @find_option(proof_only(at), options, room, to_skip)
        proof arrives_by_choosing(
          @paths,
          @limit,
          choices,
          text.bytes,
          number - to_skip,
          at,
          options,
          choice,
        )
        choices.push(choice)
        to_skip -= skipped
        at = options[choice]
      }
    }
  }
}

// Returns the option that has the path with this number, and how many paths come before that
// option.
fn Numbering.find_option(
  self,
  at: ProofOnly<Size>,
  options: [Size],
  room: Int,
  number: Int,
) -> (Size, Int) {
  proved require at < @tallies.size and every option in options { option < at }
  proved require 0 <= room <= @limit
  proved require 0
    <= number
    < min(ways_before(@paths, at, options, options.size, room), tally.ceiling)
  claim never panics
  claim result.0 < options.size and result.1 == ways_before(@paths, at, options, result.0, room)
  claim 0 <= number - result.1 < ways(@paths, options[result.0], room)

  var skipped = 0
  for choice, option in options {
    invariant skipped == ways_before(@paths, at, options, choice, room) and skipped <= number

    count = @tallies[option].within(room)
    if number - skipped < count { return (choice, skipped) }
    skipped += count
  }

  panic("a choice has as many paths as its options do")
}

// The count misses nothing: each path that fits is the variant for some number below it.
pub proof fn every_fit_has_a_number(numbered: Numbering, choices: [Size]) {
  require numbered.paths.headline(choices) is some(text) and text.char_count() <= numbered.limit
  require numbered.count() < tally.ceiling

  spec number = numbered.number_of(choices)
  claim 0 <= number < numbered.count()
  claim if numbered.variant(number) returns found { found.choices == choices }

  start = numbered.paths.graph.start
  rank_is_below_ways(numbered.paths, start, numbered.limit, choices)
  if numbered.variant(number) returns found {
    ranks_differ(numbered.paths, start, numbered.limit, choices, found.choices)
  }
}

proof fn every_number_has_a_fit(numbered: Numbering, number: Int) {
  require 0 <= number < numbered.count()
  claim any path: Combination {
    is_within(numbered.paths.headline(path.choices), numbered.limit)
      and numbered.number_of(path.choices) == number
  }

  start = numbered.paths.graph.start
  each_rank_is_taken(numbered.paths, start, numbered.limit, number)
}

pub proof fn count_is_zero_unless_one_fits(numbered: Numbering) {
  claim (numbered.count() > 0) == any path: Combination {
    is_within(numbered.paths.headline(path.choices), numbered.limit)
  }

  if numbered.count() > 0 {
    every_number_has_a_fit(numbered, 0)
  } else {
    prove every path: Combination {
      if is_within(numbered.paths.headline(path.choices), numbered.limit) { numbered.count() > 0 }
    } by {
      every_fit_has_a_number(numbered, path.choices)
    }
  }
}

pub proof fn at_most_one_without_choices(numbered: Numbering) {
  require every path: Combination {
    path.choices.size == 0 or numbered.paths.headline(path.choices) is none
  }

  claim numbered.count() <= 1

  if numbered.count() > 1 {
    every_number_has_a_fit(numbered, 0)
    every_number_has_a_fit(numbered, 1)
  }
}
