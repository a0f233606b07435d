// A grammar with its rules written out, as a graph. Each path from the start to the end is one
// combination of choices. The options of a choice meet again after it, so the graph stays small
// however many paths it has.

part graph_proof

import ./meaning { Followed, are_texts_for, follow, follow_each, headline_of }
import ./paths { Combination, Paths, text_from }
import ./product { Product }
import ./syntax { Part, Pattern, Syntax }

// A step names those that can follow it by their positions.
pub type Step =
  | end
  | say(Size, Size)     // A part, and the next step.
  | choose(List<Size>)  // The first step of each option.

pub data Graph { steps: List<Step>, start: Size }
  where start < steps.size and every at, step in steps { step.leads_below(at) }

pub fn Step.leads_below(self, at: Size) -> Bool {
  match self {
    :end => true
    :say(_, next) => next < at
    :choose(options) => options.all(option => option < at)
  }
}

pub data TooLarge {}

// Fails after `max_size` patterns, which a few lines can reach if each rule uses the last twice.
pub fn Graph.of(syntax: Syntax, max_size: Size) -> Graph {
  claim if succeeds { result.spells_out(syntax) }

  var builder = Builder { max_size, steps: [:end] }
  start = builder.add(:rule(syntax.headline), syntax.rules, 0)
  written_out = Graph { steps: builder.steps, start }
  proof goes_through_headline(written_out, syntax)
  written_out
}

// Whether, for every product, each list of choices says in the graph just what it says in the
// grammar.
pub spec fn Graph.spells_out(self, syntax: Syntax) -> Bool {
  every use: Use {
    if are_texts_for(use.texts, syntax.parts, use.product) {
      text_from(@steps, use.texts, @start, use.choices)
        == headline_of(syntax, use.product, use.choices)
    }
  }
}

pub spec data Use { product: Product, texts: List<Text?>, choices: List<Size> }

type Builder { max_size: Size, steps: List<Step>, patterns_added: Size = 0 }

// Adds steps that go through the pattern and on to `next`, and returns the first of them. `rules`
// has those that the pattern may use.
fn Builder.add(edit self, pattern: Pattern, rules: [Pattern], next: Size) -> Size {
  max_depth 1000  // A rule inside another takes up to four levels.
  proved require next < @steps.size
  claim if succeeds { (old @steps).is_prefix_of(@steps) and result < @steps.size }
  claim if succeeds { goes_through(@steps, result, pattern, rules, next) }

  // Patterns are counted, and not steps, since even one that adds no step takes time.
  if @patterns_added >= @max_size { fail TooLarge {} }
  @patterns_added += 1

  match pattern {
    :part(part) => @push(:say(part, next))
    :rule(rule) => @add(rules[rule], rules[..rule], next)
    :choice(options) => {
      var firsts = List<Size>()
      for done, option in options {
        invariant (old @steps).is_prefix_of(@steps) and firsts.size == done
        invariant every i, first in firsts {
          first < @steps.size and goes_through(@steps, first, options[i], rules, next)
        }

        firsts.push(@add(option, rules, next))
      }

      first = @push(:choose(firsts))
      proof goes_through_choice(@steps, first, pattern, rules, next)
      first
    }
    :sequence(items) => {
      var first = next
      for at, item in reverse items {
        // The steps so far say the items that are done, and then go on to `next`.
        invariant goes_through_each(@steps, first, items[at..], rules, next)

        spec second = first
        first = @add(item, rules, first)
        proof goes_through_one_more(@steps, first, second, items[at..], rules, next)
      }

      first
    }
  }
}

fn Builder.push(edit self, take step: Step) -> Size {
  @steps.push(step)
  @steps.size - 1
}
