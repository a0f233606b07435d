// Compiles a grammar of approved phrases, counts the headlines that fit a length limit for each
// product, and fetches any one by number.

import scan
import ./src/blank_text { can_be_seen }
import ./src/blanks
import ./src/claims { Claims }
import ./src/graph { Graph }
import ./src/lists
import ./src/meaning {
  allowed_fallback, allowed_headline, has_headline, if_allowed, is_within, mentionable,
  offered_headline, wordings_for,
}
import ./src/numbering { Numbering, Variant }
import ./src/paths { Combination, Paths, text_of }
import ./src/product { Condition, Kind, Product, is_true }
import ./src/sample
import ./src/signs { reading_for_all }
import ./src/syntax { OnceList, Part, Syntax }
import ./src/tally
import ./src/words { makes, words_in }

// Why a grammar was refused.
pub type GrammarError = invalid(scan.ParseError) | too_large(Size) | too_deep

GrammarError is Shown {
  fn text(self) -> Text {
    match self {
      :invalid(error) => "line {error.line}, column {error.column}: {error.message}"
      :too_large(max_size) =>
        "with its rules written out, the grammar is over max_size ({max_size})"
      :too_deep => "too many rules are nested inside each other"
    }
  }
}

// A detail whose value isn't of the kind that the grammar declares.
pub data WrongKind { name: Text, declared: Kind }

// Why a product was refused.
pub type ProductError = wrong_kind(WrongKind) | too_many

ProductError is Shown {
  fn text(self) -> Text {
    match self {
      :wrong_kind(detail) => "`{detail.name}` has to be a {detail.declared.name}"
      :too_many => "too many headlines fit to be numbered in 64 bits"
    }
  }
}

// A compiled grammar. Compile it once, and use it for every product.
pub type Grammar {
  kinds: Map<Text, Kind>,
  claims: Claims,
  once_lists: List<OnceList>,
  fallback: List<Part>?,
  parts: List<Part>,
  graph: Graph,
  syntax: ProofOnly<Syntax>,
}
  claim identical((@kinds, @once_lists, @parts), (@syntax.kinds, @syntax.lists, @syntax.parts))
  claim identical(@fallback, @syntax.fallback)
  claim @graph.spells_out(@syntax)
  claim @claims.declared == @syntax.claims

// The headlines that one product may have within one limit.
pub type Headlines {
  numbering: Numbering,
  has_ordinary: Bool,  // Whether it has any without the fallback.
  syntax: ProofOnly<Syntax>,
  product: ProofOnly<Product>,
}
  claim @has_ordinary == has_headline(@syntax, @product, @numbering.limit)
  claim @numbering.count() < tally.ceiling
  claim are_offered(@numbering.paths, @syntax, @product, @numbering.limit)

// Whether the paths are all of the headlines that the grammar allows the product, and no others.
spec fn are_allowed(paths: Paths, parsed: Syntax, item: Product) -> Bool {
  every path: Combination {
    paths.headline(path.choices) == allowed_headline(parsed, item, path.choices)
  }
}

// Like `are_allowed`, with the fallback in their place if none of them fits.
spec fn are_offered(paths: Paths, parsed: Syntax, item: Product, limit: Size) -> Bool {
  every path: Combination {
    paths.headline(path.choices) == offered_headline(parsed, item, limit, path.choices)
  }
}

// Enough for about 300,000 phrases, with each rule written out wherever it's used.
export const default_max_size: Size = 1_000_000

// Compiles a grammar's text.
export fn Grammar.compile(source: Str) -> Grammar fails GrammarError {
  claim if succeeds { result.is_from(source) }

  Grammar.compile_within(source, default_max_size)
}

// Like `compile`, with your own limit on how large the grammar may be once its rules are written
// out.
export fn Grammar.compile_within(source: Str, max_size: Size) -> Grammar fails GrammarError {
  claim if succeeds { result.is_from(source) }

  parsed = syntax.parse(source) catch error { fail :invalid(error) }
  written_out = Graph.of(parsed, max_size) catch error {
    match error {
      graph.TooLarge(_) => fail :too_large(max_size)
      TooDeep(_) => fail :too_deep
    }
  }

  Grammar {
    syntax: proof_only(parsed),
    kinds: parsed.kinds,
    claims: Claims.new(parsed.claims),
    once_lists: parsed.lists,
    fallback: parsed.fallback,
    parts: parsed.parts,
    graph: written_out,
  }
}

// The proofs begin with what the parser returns. That it reads the text rightly is only tested.
spec fn Grammar.is_from(self, source: Str) -> Bool {
  syntax.parse(source) returns parsed and identical(@syntax, parsed)
}

// Finds the product's headlines that have at most `limit` characters (Unicode code points). If it
// has none, it gets the grammar's fallback, so long as that keeps the rules for a headline.
export fn Grammar.headlines(self, product: Product, limit: Size) -> Headlines fails ProductError {
  claim if succeeds {
    result.numbering.limit == limit
      and identical((result.syntax, result.product), (@syntax, product))
  }

  // A product is only refused for a detail of the wrong kind, or for too many headlines that fit.
  claim (fails :wrong_kind(_)) == any name, declared in @kinds {
    product.details.get(name) is some(value) and not value.is_of(declared)
  }

  claim if fails :too_many {
    any numbered: Numbering {
      are_allowed(numbered.paths, @syntax, product)
        and numbered.limit == limit
        and numbered.count() == Int.max_value()
    }
  }

  for name, declared in @kinds {
    if product.details.get(name) is some(value) and value.kind() != declared {
      fail :wrong_kind(WrongKind { name, declared })
    }
  }

  paths = Paths { graph: @graph, texts: @parts.map(part => text_of(part, product)) }
  proof graph.paths_are_headlines(paths, @syntax, product)

  allowed = @screen(paths, product)
  prove are_allowed(allowed, @syntax, product)

  var numbered = Numbering.new(allowed, limit)
  if numbered.count() == tally.ceiling { fail :too_many }

  has_ordinary = numbered.count() > 0
  proof numbering.count_is_zero_unless_one_fits(numbered)
  prove has_ordinary == has_headline(@syntax, product, limit)
  if @fallback is some(phrase) and not has_ordinary {
    numbered = Numbering.new(@screen(Paths.of_phrase(phrase, product), product), limit)
    proof numbering.at_most_one_without_choices(numbered)
  }

  Headlines { numbering: numbered, has_ordinary, syntax: @syntax, product: proof_only(product) }
}

// Removes the paths that are blank, make an unsupported claim, or say a thing twice.
fn Grammar.screen(self, take paths: Paths, item: Product) -> Paths {
  claim every path: Combination {
    result.headline(path.choices) == if_allowed((old paths).headline(path.choices), @syntax, item)
  }

  var remaining = blanks.screen(paths)
  remaining = @claims.screen(remaining, item)
  lists.screen(remaining, @once_lists, item)
}

// Returns how many combinations of choices are allowed and fit.
export fn Headlines.count(self) -> Int { @numbering.count() }

// Returns whether the product's one headline is the grammar's fallback. It's false if the count
// is 0.
export fn Headlines.got_fallback(self) -> Bool {
  claim result
    == (not has_headline(@syntax, @product, @numbering.limit)
      and is_within(allowed_fallback(@syntax, @product), @numbering.limit))

  if @has_ordinary { return false }

  proof fallback_is_the_one_headline(self)
  @count() > 0
}

// Returns the headline with this number, or none unless it's at least 0 and below the count.
export fn Headlines.variant(self, number: Int) -> Variant? {
  claim never panics
  claim (result is not none) == (0 <= number < @count())
  claim if result is some(found) { found.number == number and @offers(found) }

  if 0 <= number < @count() { @numbering.variant(number) } else { none }
}

// Returns `size` headlines at random without repeats, or all of them if there are fewer. The same
// seed gives the same ones in the same order, and a larger sample begins with a smaller one.
export fn Headlines.sample(self, size: Size, seed: u64) -> List<Variant> {
  claim result.size == min(size, @count())
  claim every found in result { @offers(found) }
  claim every j in 0..result.size {
    every i in 0..j { result[i].choices != result[j].choices }
  }

  sample.draw(@count(), size, seed).map(number => @numbering.variant(number))
}

// What holds of each headline that leaves the library.
spec fn Headlines.offers(self, found: Variant) -> Bool {
  found.text.char_count() <= @numbering.limit
    and offered_headline(@syntax, @product, @numbering.limit, found.choices)
      == some(found.text.bytes)
    and @numbering.number_of(found.choices) == found.number
}

// No customer is shown an ad with nothing in it to see.
pub proof fn no_headline_is_blank(headlines: Headlines, found: Variant) {
  require headlines.offers(found)
  claim can_be_seen(found.text)
}

// No customer reads a declared claim that's false, whatever the catalog has left out or blank.
pub proof fn no_headline_misleads(headlines: Headlines, found: Variant, real: Product) {
  require headlines.offers(found), headlines.product.describes(real)
  claim every declared in headlines.syntax.claims {
    if makes(found.text, declared.words) { is_true(declared.condition, real) }
  } by {
    product.verdict_is_sound(headlines.product, declared.condition, real)
  }
}

// Wherever a customer finds two of a list's wordings in a headline, or one of them twice, the
// second begins before the gap that ends the first.
pub proof fn no_headline_repeats(
  headlines: Headlines,
  found: Variant,
  list: OnceList,
  at: Size,
  later: Size,
) {
  require headlines.offers(found), headlines.syntax.lists.has(list)

  spec wordings = wordings_for(list, headlines.product)
  spec reading = reading_for_all(wordings)
  spec said = words_in(found.text, reading)
  claim every first in mentionable(wordings, reading) {
    every second in mentionable(wordings, reading) {
      if appears_at(said, first, at) and appears_at(said, second, later) {
        later < at + first.size - 1
      }
    }
  } by {
    words.separate_mentions_are_two(said, mentionable(wordings, reading), at, later)
  }
}

// Products that differ only in whether a detail is blank or missing are allowed the same headlines.
pub proof fn blank_is_like_missing(
  parsed: Syntax,
  a: Product,
  b: Product,
  limit: Size,
  choices: [Size],
) {
  require a.describes(b), b.describes(a)
  claim allowed_headline(parsed, a, choices) == allowed_headline(parsed, b, choices)
  claim offered_headline(parsed, a, limit, choices) == offered_headline(parsed, b, limit, choices)

  prove every condition: Condition { a.verdict(condition) == b.verdict(condition) } by {
    product.verdict_ignores_blanks(a, b, condition)
  }

  prove every list in parsed.lists { wordings_for(list, a) == wordings_for(list, b) } by {
    meaning.fills_in_alike(list, a, b)
  }

  prove every path: Combination {
    allowed_headline(parsed, a, path.choices) == allowed_headline(parsed, b, path.choices)
  } by {
    meaning.follows_alike(:rule(parsed.headline), parsed.rules, parsed.parts, a, b, path.choices)
  }

  meaning.follows_alike(:rule(parsed.headline), parsed.rules, parsed.parts, a, b, choices)
  prove has_headline(parsed, a, limit) == has_headline(parsed, b, limit)
  prove if parsed.fallback is some(phrase) {
    meaning.filled_in(phrase, a) == meaning.filled_in(phrase, b)
  }

  prove allowed_fallback(parsed, a) == allowed_fallback(parsed, b)
}

pub proof fn numbers_select_different_choices(headlines: Headlines, a: Int, b: Int) {
  require a != b
  claim if headlines.variant(a) returns some(first) {
    if headlines.variant(b) returns some(second) { first.choices != second.choices }
  }
}

pub proof fn count_misses_nothing(headlines: Headlines, choices: [Size]) {
  require allowed_headline(headlines.syntax, headlines.product, choices) is some(text)
    and text.char_count() <= headlines.numbering.limit
  claim 0 <= headlines.numbering.number_of(choices) < headlines.count()
  claim if headlines.variant(headlines.numbering.number_of(choices)) returns some(found) {
    found.choices == choices
  }

  numbering.every_fit_has_a_number(headlines.numbering, choices)
}

// A product that has a headline without the fallback gets only what the `headline` rule builds.
pub proof fn fallback_is_a_last_resort(headlines: Headlines, found: Variant) {
  require has_headline(headlines.syntax, headlines.product, headlines.numbering.limit)
  require headlines.offers(found)
  claim allowed_headline(headlines.syntax, headlines.product, found.choices)
    == some(found.text.bytes)
}

// Any other product gets just the fallback if that's allowed and fits, and otherwise nothing.
pub proof fn fallback_is_the_one_headline(headlines: Headlines) {
  require not has_headline(headlines.syntax, headlines.product, headlines.numbering.limit)

  spec fallback = allowed_fallback(headlines.syntax, headlines.product)
  claim headlines.count() == if is_within(fallback, headlines.numbering.limit) { 1 } else { 0 }
  claim if headlines.variant(0) returns some(found) {
    fallback == some(found.text.bytes) and found.choices.is_empty()
  }

  if is_within(fallback, headlines.numbering.limit) {
    numbering.every_fit_has_a_number(headlines.numbering, [])
  }

  numbering.count_is_zero_unless_one_fits(headlines.numbering)
  if headlines.syntax.fallback is not none {
    numbering.at_most_one_without_choices(headlines.numbering)
  }
}
