// A product's data, and the conditions that a grammar puts on it.

import unicode

// One detail of a product.
pub type Value = text(Text) | number(Int) | flag(Bool)

// What a grammar declares a detail to be.
pub type Kind = text | number | flag

// What's known about a product, by the names that the grammar declares. Leave out what isn't known.
pub data Product { details: Map<Text, Value> }

pub type Comparison = below | at_most | equal | at_least | above

pub type Condition =
  | is_set(Text)
  | has_text(Text, Text)
  | compares(Text, Comparison, Int)
  | opposite(Condition)
  | all_of(List<Condition>)
  | any_of(List<Condition>)

pub fn Value.kind(self) -> Kind {
  match self {
    :text(_) => :text
    :number(_) => :number
    :flag(_) => :flag
  }
}

// Returns a detail as a headline would show it, or none if that would leave a hole in the headline.
pub fn Product.wording(self, name: Str) -> Text? {
  match try @details.get(name) {
    :text(text) => if unicode.trim(text).is_empty() { none } else { text }
    :number(number) => "{number}"
    :flag(_) => none
  }
}

// Returns whether the product's data shows that the condition is true.
pub fn Product.supports(self, condition: Condition) -> Bool {
  // It's true of the real product, whatever the details that are missing turn out to be.
  claim if result {
    every real: Product {
      if @describes(real) { is_true(condition, real) }
    }
  }

  @shows(condition, true)
}

// Returns whether the data shows that the condition has this outcome. A missing detail shows
// neither outcome, so `not` can't turn a gap in the catalog into support.
fn Product.shows(self, condition: Condition, outcome: Bool) -> Bool {
  claim if result {
    every real: Product {
      if @describes(real) { is_true(condition, real) == outcome }
    }
  }

  match condition {
    :is_set(name) => @details.get(name) is some(:flag(flag)) and flag == outcome
    :has_text(name, wanted) =>
      @details.get(name) is some(:text(text)) and (text == wanted) == outcome
    :compares(name, comparison, bound) =>
      @details.get(name) is some(:number(number)) and comparison.holds(number, bound) == outcome
    :opposite(inner) => @shows(inner, not outcome)
    :all_of(terms) if outcome => terms.all(term => @shows(term, true))
    :all_of(terms) => terms.any(term => @shows(term, false))
    :any_of(terms) if outcome => terms.any(term => @shows(term, true))
    :any_of(terms) => terms.all(term => @shows(term, false))
  }
}

fn Comparison.holds(self, number: Int, bound: Int) -> Bool {
  match self {
    :below => number < bound
    :at_most => number <= bound
    :equal => number == bound
    :at_least => number >= bound
    :above => number > bound
  }
}

// Whether the real product has every detail that this one gives.
pub spec fn Product.describes(self, real: Product) -> Bool {
  every name, value in @details { real.details.get(name) == value }
}

// What a condition means, in ordinary logic.
pub spec fn is_true(condition: Condition, real: Product) -> Bool {
  match condition {
    :is_set(name) => real.details.get(name) is some(:flag(true))
    :has_text(name, wanted) => real.details.get(name) is some(:text(text)) and text == wanted
    :compares(name, comparison, bound) => {
      some(:number(number)) = real.details.get(name) else return false
      if number < bound { return comparison is :below | :at_most }
      if number > bound { return comparison is :above | :at_least }
      comparison is :at_most | :equal | :at_least
    }
    :opposite(inner) => not is_true(inner, real)
    :all_of(terms) => every term in terms { is_true(term, real) }
    :any_of(terms) => any term in terms { is_true(term, real) }
  }
}
