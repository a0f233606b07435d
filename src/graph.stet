// A grammar with its rules written out, as a graph. Each path from the start to the end is one
// combination of choices. The options of a choice meet again after it, so the graph stays small
// however many paths it has.

import ./syntax { Pattern, Syntax }

// A step names those that can follow it by their positions.
pub type Step =
  | end
  | say(Size, Size)     // A part, and the next step.
  | choose(List<Size>)  // The first step of each option.

pub data Graph { steps: List<Step>, start: Size }
  where every at, step in steps { step.leads_below(at) }

pub fn Step.leads_below(self, at: Size) -> Bool {
  match self {
    :end => true
    :say(_, next) => next < at
    :choose(options) => options.all(option => option < at)
  }
}

pub data TooLarge {}

// Fails after `max_size` patterns, which a few lines can reach if each rule uses the last twice.
pub fn Graph.of(syntax: Syntax, max_size: Size) -> Graph {
  var builder = Builder { rules: syntax.rules, max_size, steps: [:end] }
  start = builder.add(:rule(syntax.headline), 0)
  Graph { steps: builder.steps, start }
}

type Builder { rules: [Pattern], max_size: Size, steps: List<Step>, patterns_added: Size = 0 }

// Adds steps that go through the pattern and on to `next`, and returns the first of them.
fn Builder.add(edit self, pattern: Pattern, next: Size) -> Size {
  max_depth 1000  // A rule inside another takes up to four levels.

  // Patterns are counted, and not steps, since even one that adds no step takes time.
  if @patterns_added >= @max_size { fail TooLarge {} }
  @patterns_added += 1

  match pattern {
    :part(part) => @push(:say(part, next))
    :rule(rule) => @add(@rules[rule], next)
    :choice(options) => {
      var firsts = List<Size>()
      for option in options { firsts.push(@add(option, next)) }
      @push(:choose(firsts))
    }
    :sequence(items) => {
      var first = next
      for item in reverse items { first = @add(item, first) }
      first
    }
  }
}

fn Builder.push(edit self, take step: Step) -> Size {
  @steps.push(step)
  @steps.size - 1
}
