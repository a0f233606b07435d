// Numbers the paths through a graph that fit a limit, in the order that their options are written.

import ./graph { Graph }
import ./tally { Count, Tally }

pub data Variant {
  number: Int,
  text: Text,

  // The option that was taken at each choice on the way, in reading order and counted from 0.
  choices: List<Size>,
}

// A grammar as it applies to one product.
pub data Paths {
  graph: Graph,
  wordings: List<Text?>,  // What each part says, or none if the product rules that part out.
}

pub type Numbering { paths: Paths, limit: Size, tallies: List<Tally> }

pub fn Numbering.new(take paths: Paths, limit: Size) -> Numbering {
  var tallies = List<Tally>()
  for step in paths.graph.steps {
    tallies.push(match step {
      :end => Tally.one()
      :say(part, next) if paths.wordings[part] is some(words) =>
        tallies[next].after(words.char_count())
      :say(_, _) => Tally.zero()
      :choose(options) => Tally.of_choice(tallies, options, limit)
    })
  }

  Numbering { paths, limit, tallies }
}

pub fn Numbering.count(self) -> Count { @tallies[@paths.graph.start].within(@limit) }

pub fn Numbering.variant(self, number: Int) -> Variant {
  require 0 <= number < @count()

  var text = "", choices = List<Size>()
  var at = @paths.graph.start, room: Int = @limit, to_skip = number
  loop {
    match @paths.graph.steps[at] {
      :end => return Variant { number, text, choices }
      :say(part, next) => {
        words = @paths.wordings[part] else panic("a part that's ruled out counts for nothing")
        text.add(words)
        room -= words.char_count()
        at = next
      }
      :choose(options) => {
        (choice, skipped) = @find_option(options, room, to_skip)
        choices.push(choice)
        to_skip -= skipped
        at = options[choice]
      }
    }
  }
}

// Returns the option that has the path with this number, and how many paths come before that
// option.
fn Numbering.find_option(self, options: [Size], room: Int, number: Int) -> (Size, Int) {
  var skipped = 0
  for choice, option in options {
    count = @tallies[option].within(room)
    if number - skipped < count { return (choice, skipped) }
    skipped += count
  }

  panic("a choice has as many paths as its options do")
}
