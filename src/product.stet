// A product's data, and the conditions that a grammar puts on it.

import ./blank_text { can_be_seen }

// One detail of a product.
pub type Value = text(Text) | number(Int) | flag(Bool)

// What a grammar declares a detail to be.
pub type Kind = text | number | flag

// What's known about a product, by the names that the grammar declares. Leave out what isn't known.
pub data Product { details: Map<Text, Value> }

pub type Comparison = below | at_most | equal | at_least | above

pub type Condition =
  | is_set(Text)
  | has_text(Text, Text)
  | compares(Text, Comparison, Int)
  | opposite(Condition)
  | all_of(List<Condition>)
  | any_of(List<Condition>)

pub fn Value.kind(self) -> Kind {
  match self {
    :text(_) => :text
    :number(_) => :number
    :flag(_) => :flag
  }
}

// Returns a detail as a headline would show it, or none if that would leave a hole in the headline.
pub fn Product.text_for(self, name: Str) -> Text? {
  claim match @written(name) {
    some(bytes) => result is some(text) and text.bytes == bytes
    none => result is none
  }

  match try @details.get(name) {
    :text(text) => if can_be_seen(text) { text } else { none }
    :number(number) => "{number}"
    :flag(_) => none
  }
}

// Returns whether the product's data shows that the condition is true.
pub fn Product.supports(self, condition: Condition) -> Bool {
  // It's true of the real product, whatever its missing and blank details turn out to be.
  claim if result {
    every real: Product {
      if @describes(real) { is_true(condition, real) }
    }
  }

  claim result == (@verdict(condition) == true)

  // If no detail is missing or blank, a true condition is never refused.
  claim if @covers(condition) { result == is_true(condition, self) }

  proof full_data_gives_a_verdict(self, condition)
  @shows(condition, true)
}

// Returns whether the data shows that the condition has this outcome. A missing or blank detail
// shows neither outcome, so `not` can't turn a gap in the catalog into support.
fn Product.shows(self, condition: Condition, outcome: Bool) -> Bool {
  claim result == (@verdict(condition) == outcome)
  claim if result {
    every real: Product {
      if @describes(real) { is_true(condition, real) == outcome }
    }
  }

  match condition {
    :is_set(name) => @details.get(name) is some(:flag(flag)) and flag == outcome
    :has_text(name, wanted) =>
      @details.get(name) is some(:text(text)) and can_be_seen(text) and (text == wanted) == outcome
    :compares(name, comparison, bound) =>
      @details.get(name) is some(:number(number)) and comparison.holds(number, bound) == outcome
    :opposite(inner) => @shows(inner, not outcome)
    :all_of(terms) if outcome => terms.all(term => @shows(term, true))
    :all_of(terms) => terms.any(term => @shows(term, false))
    :any_of(terms) if outcome => terms.any(term => @shows(term, true))
    :any_of(terms) => terms.all(term => @shows(term, false))
  }
}

fn Comparison.holds(self, number: Int, bound: Int) -> Bool {
  match self {
    :below => number < bound
    :at_most => number <= bound
    :equal => number == bound
    :at_least => number >= bound
    :above => number > bound
  }
}

pub spec fn Value.is_of(self, kind: Kind) -> Bool {
  (self, kind) is (:text(_), :text) | (:number(_), :number) | (:flag(_), :flag)
}

// Whether the data says what a detail is. A blank says no more than a missing one does.
pub spec fn Product.knows(self, name: Str) -> Bool {
  match @details.get(name) {
    some(:text(text)) => can_be_seen(text)
    some(_) => true
    none => false
  }
}

// Whether the real product has every detail that this one knows.
pub spec fn Product.describes(self, real: Product) -> Bool {
  every name, value in @details {
    if @knows(name) { real.details.get(name) == value }
  }
}

// What a condition means, in ordinary logic.
pub spec fn is_true(condition: Condition, real: Product) -> Bool {
  match condition {
    :is_set(name) => real.details.get(name) is some(:flag(true))
    :has_text(name, wanted) => real.details.get(name) is some(:text(text)) and text == wanted
    :compares(name, comparison, bound) => {
      some(:number(number)) = real.details.get(name) else return false
      if number < bound { return comparison is :below | :at_most }
      if number > bound { return comparison is :above | :at_least }
      comparison is :at_most | :equal | :at_least
    }
    :opposite(inner) => not is_true(inner, real)
    :all_of(terms) => every term in terms { is_true(term, real) }
    :any_of(terms) => any term in terms { is_true(term, real) }
  }
}

// What a headline says for a detail: a text as it's given, unless it's blank, or a number's digits.
pub spec fn Product.written(self, name: Str) -> [u8]? {
  match @details.get(name) {
    some(:text(text)) if can_be_seen(text) => text.bytes
    some(:number(number)) => signed_decimal(number)
    else => none
  }
}

// What a condition means when details may be unknown: true, false, or none if the data leaves it
// open.
pub spec fn Product.verdict(self, condition: Condition) -> Bool? {
  match condition {
    :is_set(_) | :has_text(_, _) | :compares(_, _, _) => if @covers(condition) {
      is_true(condition, self)
    } else {
      none
    }
    :opposite(inner) => not try @verdict(inner)
    :all_of(terms) => {
      if any term in terms { @verdict(term) == false } { return false }
      if every term in terms { @verdict(term) == true } { true } else { none }
    }
    :any_of(terms) => {
      if any term in terms { @verdict(term) == true } { return true }
      if every term in terms { @verdict(term) == false } { false } else { none }
    }
  }
}

// Whether the product knows every detail that the condition asks about.
pub spec fn Product.covers(self, condition: Condition) -> Bool {
  match condition {
    :is_set(name) => @details.get(name) is some(:flag(_))
    :has_text(name, _) => @details.get(name) is some(:text(_)) and @knows(name)
    :compares(name, _, _) => @details.get(name) is some(:number(_))
    :opposite(inner) => @covers(inner)
    :all_of(terms) | :any_of(terms) => every term in terms { @covers(term) }
  }
}

proof fn full_data_gives_a_verdict(product: Product, condition: Condition) {
  claim if product.covers(condition) { product.verdict(condition) == is_true(condition, product) }
}

pub proof fn verdict_is_sound(product: Product, condition: Condition, real: Product) {
  require product.describes(real)
  claim if product.verdict(condition) is some(outcome) { is_true(condition, real) == outcome }
}

pub proof fn verdict_ignores_blanks(a: Product, b: Product, condition: Condition) {
  require a.describes(b), b.describes(a)
  claim a.verdict(condition) == b.verdict(condition)
}
