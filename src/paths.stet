// A grammar as it applies to one product, and the definition of what a list of choices says in it.

import ./graph { Graph, Step }
import ./meaning { bytes_of, filled_in }
import ./product { Product }
import ./syntax { Part }

pub data Paths {
  graph: Graph,
  texts: List<Text?>,  // What each part says, or none if the product rules that part out.
}

// Returns what a part says for this product, or none if no headline for it may use the part.
pub fn text_of(part: Part, product: Product) -> Text? {
  match part {
    :words(words) => words
    :detail(name) => product.text_for(name)
    :only_if(condition) => if product.supports(condition) { "" } else { none }
  }
}

// Returns none if a detail is missing or blank.
pub fn fill_in(parts: [Part], item: Product) -> Text? {
  claim bytes_of(result) == filled_in(parts, item)

  var text = ""
  for done, part in parts {
    invariant filled_in(parts[..done], item) == some(text.bytes)

    text.add(try text_of(part, item))
  }

  text
}

// Returns one path, which has no choices and says the phrase, unless it lacks a detail.
pub fn Paths.of_phrase(parts: [Part], item: Product) -> Paths {
  claim every path: Combination {
    result.headline(path.choices)
      == if path.choices.size == 0 { filled_in(parts, item) } else { none }
  }

  Paths { graph: Graph { steps: [:end, :say(0, 0)], start: 1 }, texts: [fill_in(parts, item)] }
}

// Lets a claim speak of every list of choices, of any length.
pub spec data Combination { choices: List<Size> }

// The headline that these choices build, or none if they aren't a whole path, or if they use a part
// that's ruled out.
pub spec fn Paths.headline(self, choices: [Size]) -> [u8]? {
  text_from(@graph.steps, @texts, @graph.start, choices)
}

pub spec fn text_from(steps: [Step], texts: [Text?], at: Size, choices: [Size]) -> [u8]? {
  decreases at

  match try steps.get(at) {
    :end => if choices.size == 0 { some([]) } else { none }
    :say(part, next) => {
      some(some(words)) = texts.get(part) else return none
      if next >= at { return none }
      rest = try text_from(steps, texts, next, choices)
      words.bytes + rest
    }
    :choose(options) => {
      next = try options.get(try choices.first())
      if next >= at { return none }
      text_from(steps, texts, next, choices[1..])
    }
  }
}
