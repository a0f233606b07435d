// What a grammar says about a product, straight from its patterns. Nothing here runs. It's the
// definition that the graph, and so each count and headline, is proved against.

import ./blank_text { is_blank }
import ./paths { Combination }
import ./product { Product }
import ./signs { Reading, reading_for_all }
import ./syntax { Claim, OnceList, Part, Pattern, Syntax }
import ./words { has_two, makes, words_in }

// What these choices give a product, if it fits the limit. The fallback has no choices, and stands
// in when none of the allowed headlines fits.
pub spec fn offered_headline(
  syntax: Syntax,
  product: Product,
  limit: Size,
  choices: [Size],
) -> [u8]? {
  if syntax.fallback is none or has_headline(syntax, product, limit) {
    return allowed_headline(syntax, product, choices)
  }

  if choices.size == 0 { allowed_fallback(syntax, product) } else { none }
}

// Whether the product has a headline without the fallback.
pub spec fn has_headline(syntax: Syntax, product: Product, limit: Size) -> Bool {
  any path: Combination {
    is_within(allowed_headline(syntax, product, path.choices), limit)
  }
}

pub spec fn is_within(headline: [u8]?, limit: Size) -> Bool {
  headline is some(text) and text.char_count() <= limit
}

// The headline that these choices build, unless it's blank, makes a claim that the data doesn't
// support, or says a thing twice.
pub spec fn allowed_headline(syntax: Syntax, product: Product, choices: [Size]) -> [u8]? {
  if_allowed(headline_of(syntax, product, choices), syntax, product)
}

// The fallback with the product's details, which is held to the same rules.
pub spec fn allowed_fallback(syntax: Syntax, product: Product) -> [u8]? {
  if_allowed(filled_in(try syntax.fallback, product), syntax, product)
}

pub spec fn if_allowed(headline: [u8]?, syntax: Syntax, product: Product) -> [u8]? {
  honest = if_supported(unless_blank(headline), syntax.claims, product)
  unless_repeated(honest, syntax.lists, product)
}

pub spec fn unless_blank(headline: [u8]?) -> [u8]? {
  if is_blank(try headline) { none } else { headline }
}

pub spec fn if_supported(headline: [u8]?, claims: [Claim], product: Product) -> [u8]? {
  text = try headline
  is_unsupported = any declared in claims {
    makes(text, declared.words) and product.verdict(declared.condition) != true
  }

  if is_unsupported { none } else { text }
}

pub spec fn unless_repeated(headline: [u8]?, lists: [OnceList], product: Product) -> [u8]? {
  text = try headline
  if any list in lists { repeats(text, wordings_for(list, product)) } { none } else { text }
}

// Whether a headline has two mentions of these wordings that share no word.
pub spec fn repeats(headline: [u8], wordings: [List<u8>]) -> Bool {
  reading = reading_for_all(wordings)
  has_two(words_in(headline, reading), mentionable(wordings, reading))
}

// The words of each wording that has any.
pub spec fn mentionable(wordings: [List<u8>], reading: Reading) -> [List<u8>] {
  wordings.map(wording => words_in(wording, reading)).filter(said => said.size > 1)
}

// A list's wordings for a product, without those that lack a detail.
pub spec fn wordings_for(list: OnceList, product: Product) -> [List<u8>] {
  list.wordings.filter_map(parts => filled_in(parts, product))
}

pub spec fn filled_in(parts: [Part], product: Product) -> [u8]? {
  last = parts.last() else return some([])
  (try filled_in(parts[..parts.size - 1], product)) + (try said_by(last, product))
}

// The headline that these choices build, or none if they don't make each of its choices once, or
// if they need a part that the product rules out.
pub spec fn headline_of(syntax: Syntax, product: Product, choices: [Size]) -> [u8]? {
  whole = try follow(:rule(syntax.headline), syntax.rules, syntax.parts, product, choices)
  if whole.unused.size == 0 { whole.text } else { none }
}

// What a pattern says, and the choices that are left for those after it.
pub spec data Followed { text: List<u8>, unused: List<Size> }

pub spec fn follow(
  pattern: Pattern,
  rules: [Pattern],
  parts: [Part],
  product: Product,
  choices: [Size],
) -> Followed? {
  decreases (rules.size, weight(pattern), 0)

  match pattern {
    :part(part) => Followed { text: try said_by(try parts.get(part), product), unused: choices }
    :rule(rule) => follow(try rules.get(rule), rules[..rule], parts, product, choices)
    :choice(options) =>
      follow(try options.get(try choices.first()), rules, parts, product, choices[1..])
    :sequence(items) => follow_each(items, rules, parts, product, choices)
  }
}

pub spec fn follow_each(
  items: [Pattern],
  rules: [Pattern],
  parts: [Part],
  product: Product,
  choices: [Size],
) -> Followed? {
  decreases (rules.size, items.sum(item => weight(item)), 1)

  if items.size == 0 { return Followed { text: [], unused: choices } }
  first = try follow(items[0], rules, parts, product, choices)
  rest = try follow_each(items[1..], rules, parts, product, first.unused)
  Followed { text: first.text + rest.text, unused: rest.unused }
}

// Approved words are used as they are, a detail is the product's own, and a condition lets a
// headline through only if the product's data supports it.
pub spec fn said_by(part: Part, product: Product) -> [u8]? {
  match part {
    :words(words) => words.bytes
    :detail(name) => product.written(name)
    :only_if(condition) => if product.verdict(condition) == true { some([]) } else { none }
  }
}

pub spec fn are_texts_for(texts: [Text?], parts: [Part], product: Product) -> Bool {
  texts.size == parts.size
    and every i, part in parts { bytes_of(texts[i]) == said_by(part, product) }
}

pub spec fn bytes_of(text: Text?) -> [u8]? { (try text).bytes }

// How many patterns this one is made of, which shows that following it comes to an end.
spec fn weight(pattern: Pattern) -> Int {
  claim result >= 1

  match pattern {
    :part(_) | :rule(_) => 1
    :sequence(inner) | :choice(inner) => 1 + inner.sum(item => weight(item))
  }
}

// A product only matters to a list through what each part says for it.
pub proof fn fills_in_alike(list: OnceList, a: Product, b: Product) {
  require every part: Part { said_by(part, a) == said_by(part, b) }
  claim wordings_for(list, a) == wordings_for(list, b)

  prove every parts in list.wordings { filled_in(parts, a) == filled_in(parts, b) }
}

// A product only matters to a pattern through what each part says for it.
pub proof fn follows_alike(
  pattern: Pattern,
  rules: [Pattern],
  parts: [Part],
  a: Product,
  b: Product,
  choices: [Size],
) {
  require every part in parts { said_by(part, a) == said_by(part, b) }
  decreases (rules.size, weight(pattern), 0)
  claim follow(pattern, rules, parts, a, choices) == follow(pattern, rules, parts, b, choices)

  match pattern {
    :rule(rule) if rule < rules.size =>
      follows_alike(rules[rule], rules[..rule], parts, a, b, choices)
    :choice(options) if choices.first() is some(choice) and choice < options.size =>
      follows_alike(options[choice], rules, parts, a, b, choices[1..])
    :sequence(items) => follows_each_alike(items, rules, parts, a, b, choices)
    else => {}
  }
}

proof fn follows_each_alike(
  items: [Pattern],
  rules: [Pattern],
  parts: [Part],
  a: Product,
  b: Product,
  choices: [Size],
) {
  require every part in parts { said_by(part, a) == said_by(part, b) }
  decreases (rules.size, items.sum(item => weight(item)), 1)
  claim follow_each(items, rules, parts, a, choices) == follow_each(items, rules, parts, b, choices)

  if items.size > 0 {
    follows_alike(items[0], rules, parts, a, b, choices)
    if follow(items[0], rules, parts, a, choices) is some(first) {
      follows_each_alike(items[1..], rules, parts, a, b, first.unused)
    }
  }
}
