// Compares the library with a model that lists every headline. A random grammar's text and its
// listing are built side by side, so the model shares nothing with the library, not even a parser.

import random
import /adfit { Grammar }
import /src/helpers { variants }
import /src/product { Product, Value }

type Name = mug | accented | boastful | suggestive | blank

// What the catalog knows about a product.
data Facts { name: Name?, on_sale: Bool?, ships_free: Bool?, stock: u8? }

fn Facts.known_name(self) -> Name? {
  if @name == :blank { none } else { @name }
}

data Listed { text: Text, choices: List<Size> }

// Whether it fits, and isn't blank. The space is all that can't be seen in these grammars.
fn Listed.shows_within(self, limit: Size) -> Bool {
  @text.char_list().size <= limit and not @text.is_blank()
}

// Some of a grammar, and all that it can say about the product.
data Piece { source: Text, listing: List<Listed> }

table spelling(name: Name) -> Str {
  :mug        => "Mug"
  :accented   => "Thé☕"
  :boastful   => "Free Shipping Box"
  :suggestive => "Sugar-Free "
  :blank      => " "
}

const phrases: List<Text> = [
  "", " ", "-", "é", "Free", "free ", "ship", "ping", "shipping", " shipping ", "Sale", "#", "½",
  "+",
]

const details_declared = "text name\nnumber stock\nflag on_sale, ships_free"

fn product_of(facts: Facts) -> Product {
  var details = Map<Text, Value>()
  if facts.name is some(name) { details["name"] = :text(spelling(name)) }
  if facts.on_sale is some(on_sale) { details["on_sale"] = :flag(on_sale) }
  if facts.ships_free is some(ships_free) { details["ships_free"] = :flag(ships_free) }
  if facts.stock is some(stock) { details["stock"] = :number(stock) }
  Product { details }
}

fn saying(source: Str, text: Text?) -> Piece {
  Piece {
    source,
    listing: if text is some(said) { [Listed { text: said, choices: [] }] } else { [] },
  }
}

fn joined(first: Piece, second: Piece) -> Piece {
  var listing = List<Listed>()
  for a in first.listing {
    for b in second.listing {
      listing.push(Listed { text: a.text + b.text, choices: a.choices + b.choices })
    }
  }

  Piece { source: "{first.source} {second.source}", listing }
}

fn listing_of_choice(options: [Piece]) -> List<Listed> {
  var listing = List<Listed>()
  for choice, option in options {
    for listed in option.listing {
      listing.push(Listed { text: listed.text, choices: [choice] + listed.choices })
    }
  }

  listing
}

fn choice_of(options: [Piece]) -> Piece {
  source = options.map(option => option.source).join(" | ")
  Piece { source: "({source})", listing: listing_of_choice(options) }
}

// A row of slots, in each of which any of the phrases may stand.
fn row_of(slots: Size, options: [Text]) -> Piece {
  slot = choice_of(options.map(phrase => saying("\"{phrase}\"", phrase)))
  var row = copy slot
  for _ in 1..slots { row = joined(row, slot) }
  row
}

// A condition, and how true the facts make it. So `and` is the least of its terms, and `or` the
// most.
data Test { source: Text, truth: Int }

const no = -1
const unknown = 0
const yes = 1

fn testing(source: Str, answer: Bool?) -> Test {
  Test { source, truth: answer.map(is_true => if is_true { yes } else { no }) else unknown }
}

fn guarded(piece: Piece, condition: Test) -> Piece {
  Piece {
    source: "{piece.source} if {condition.source}",
    listing: if condition.truth == yes { piece.listing } else { [] },
  }
}

type Writer { facts: Facts, rng: random.Rng, rules: List<Piece> = [] }

// Only the parentheses that `term` adds are written, so the parser's precedence is tested too.
fn Writer.condition(edit self, depth: Size) -> Test {
  first = @conjunction(depth)
  if @rng.below(3) > 0 { return first }

  rest = @condition(depth)
  Test { source: "{first.source} or {rest.source}", truth: max(first.truth, rest.truth) }
}

fn Writer.conjunction(edit self, depth: Size) -> Test {
  first = @term(depth)
  if @rng.below(4) > 0 { return first }

  rest = @conjunction(depth)
  Test { source: "{first.source} and {rest.source}", truth: min(first.truth, rest.truth) }
}

fn Writer.term(edit self, depth: Size) -> Test {
  match @rng.below(8) {
    0 | 1 if depth > 0 => {
      inner = @condition(depth - 1)
      Test { source: "({inner.source})", truth: inner.truth }
    }
    2 | 3 => {
      inner = @term(depth)
      Test { source: "not {inner.source}", truth: -inner.truth }
    }
    4 => testing("on_sale", @facts.on_sale)
    5 => testing("ships_free", @facts.ships_free)
    6 => @name_test()
    else => @stock_test()
  }
}

fn Writer.name_test(edit self) -> Test {
  wanted = Name.all[@rng.below(Name.all.size)]

  // A grammar that has `==` with a blank is refused.
  if wanted != :blank and @rng.below(2) == 0 {
    testing("name == \"{spelling(wanted)}\"", @facts.known_name().map(name => name == wanted))
  } else {
    testing("name != \"{spelling(wanted)}\"", @facts.known_name().map(name => name != wanted))
  }
}

fn Writer.stock_test(edit self) -> Test {
  stock = @facts.stock
  bound = Int(stock else 0) + @rng.below(3) - 1
  match @rng.below(6) {
    0 => testing("stock < {bound}", stock.map(n => n < bound))
    1 => testing("stock <= {bound}", stock.map(n => n <= bound))
    2 => testing("stock == {bound}", stock.map(n => n == bound))
    3 => testing("stock != {bound}", stock.map(n => n != bound))
    4 => testing("stock >= {bound}", stock.map(n => n >= bound))
    else => testing("stock > {bound}", stock.map(n => n > bound))
  }
}

// An option of a choice, which may have a condition.
fn Writer.option(edit self, depth: Size) -> Piece {
  piece = @piece(depth)
  if @rng.below(5) == 0 { guarded(piece, @condition(2)) } else { piece }
}

fn Writer.leaf(edit self) -> Piece {
  match @rng.below(10) {
    0 => saying("name", @facts.known_name().map(name => "{spelling(name)}"))
    1 => saying(`"{stock} left"`, @facts.stock.map(stock => "{stock} left"))
    2 | 3 if not @rules.is_empty() => {
      rule = @rng.below(@rules.size)
      Piece { source: "rule{rule}", listing: @rules[rule].listing }
    }
    else => {
      phrase = phrases[@rng.below(phrases.size)]
      saying("\"{phrase}\"", phrase)
    }
  }
}

fn Writer.piece(edit self, depth: Size) -> Piece {
  if depth == 0 { return @leaf() }

  match @rng.below(12) {
    0 | 1 => {
      only = guarded(@piece(depth - 1), @condition(2))
      Piece { source: "({only.source})", listing: only.listing }
    }
    2 | 3 => {
      option = @option(depth - 1)
      Piece { source: "[{option.source}]", listing: listing_of_choice([option, saying("", "")]) }
    }
    4..=7 => joined(@piece(depth - 1), @piece(depth - 1))
    else => choice_of([@option(depth - 1), @option(0), @option(depth - 1)])
  }
}

fn random_grammar(facts: Facts, seed: Int, declarations: Str) -> Piece {
  var writer = Writer { facts, rng: random.new(seed) }
  var source = "{details_declared}\n{declarations}\n"
  for rule in 0..2 {
    piece = writer.option(1)
    source.add("rule{rule} = {piece.source}\n")
    writer.rules.push(piece)
  }

  headline = joined(writer.piece(3), writer.piece(1))
  Piece { source: "{source}headline = {headline.source}\n", listing: headline.listing }
}

// Lists the library's headlines, in the order of their numbers.
fn fetch_all(source: Str, facts: Facts, limit: Size) -> List<Listed> {
  variants(source, product_of(facts), limit)
    .map(found => Listed { text: found.text, choices: found.choices })
}

test "the headlines are those in a full listing that fit and aren't blank" (
  facts: Facts,
  seed: u32,
) {
  for round in 0..5 {
    grammar = random_grammar(facts, Int(seed) * 5 + round, "")
    for limit in [0, 1, 4, 5, 8, 9, 13, 20, 1000] {
      fitting = grammar.listing.filter(listed => listed.shows_within(limit))
      expect fetch_all(grammar.source, facts, limit) == fitting
    }
  }
}

test "an option is offered just when its condition is met" (facts: Facts, seed: u32) {
  var writer = Writer { facts, rng: random.new(seed) }
  for _ in 0..30 {
    piece = guarded(saying(`"a"`, "a"), writer.condition(3))
    expect fetch_all("{details_declared} headline = {piece.source}", facts, 1) == piece.listing
  }
}

// Claims

const claims = `claim "sale" if on_sale  claim "free shipping" if stock > 3`

const symbols: List<Text> = ["+", "★", "№"]
const signs: List<Text> = ["#", "½", "⅞"] + symbols

const other_forms: List<(Text, Text)> = [
  ("＃", "#"),
  ("＋", "+"),
  ("﹢", "+"),
  ("☆", "★"),
  ("⭐", "★"),
]

// Each sign is a word. Spaces, hyphens and the cup are all that come between words in these
// grammars.
fn words_of(text: Str) -> List<Text> {
  var spaced = text.lower_ascii().replace("-", " ").replace("☕", " ")
  for (form, sign) in other_forms { spaced = spaced.replace(form, sign) }
  for sign in signs { spaced = spaced.replace(sign, " {sign} ") }
  spaced.words().map(word => "{word}")
}

// A text's words, as they're read by a claim's wording or a whole list that has these words.
fn words_for(text: Str, own: [Text]) -> List<Text> {
  said = words_of(text)
  if own.any(word => symbols.has(word)) { return said }
  if own.any(word => signs.has(word)) { return said.filter(word => not symbols.has(word)) }
  said.filter(word => not signs.has(word))
}

fn makes(text: Str, wording: Str) -> Bool {
  claimed = words_of(wording)
  said = words_for(text, claimed)
  " {said.join(" ")} ".contains(" {claimed.join(" ")} ")
}

fn is_honest(text: Str, facts: Facts) -> Bool {
  (facts.on_sale == true or not makes(text, "sale"))
    and ((facts.stock else 0) > 3 or not makes(text, "free shipping"))
}

test "claims remove the dishonest headlines, and no others" (facts: Facts, seed: u32) {
  for round in 0..20 {
    grammar = random_grammar(facts, Int(seed) * 20 + round, claims)
    honest = grammar.listing.filter(listed => is_honest(listed.text, facts))
    for limit in [4, 13, 20, 1000] {
      fitting = honest.filter(listed => listed.shows_within(limit))
      expect fetch_all(grammar.source, facts, limit) == fitting
    }
  }
}

test "the random grammars often put a claim together from several phrases" {
  facts = Facts { name: :suggestive, on_sale: true, ships_free: none, stock: 1 }
  grammars = List.filled_by(100, seed => random_grammar(facts, seed, claims))
  expect grammars.count(grammar => grammar.listing.any(listed => not is_honest(listed.text, facts)))
    >= 10
}

// Some claims, and the words of those that the facts don't support.
data Claims { source: Text = "", unsupported: List<Text> = [] }

// Takes a few words in a row from one of the headlines, so that the claim is made somewhere.
fn Writer.wording(edit self, listing: [Listed]) -> Text {
  listed = @rng.choice(listing) else return "Sale"
  words = words_of(listed.text)
  if words.is_empty() { return "Sale" }

  run = words[@rng.below(words.size)..].first_items(1 + @rng.below(3))
  if @rng.below(2) == 0 { run.join(" ") } else { run.join(" - ").upper_ascii() }
}

fn random_claims(facts: Facts, seed: Int, listing: [Listed]) -> Claims {
  var writer = Writer { facts, rng: random.new(~seed) }, declared = Claims {}
  for _ in 0..1 + writer.rng.below(4) {
    wordings =
      List.filled_by(1 + writer.rng.below(2) * writer.rng.below(4), _ => writer.wording(listing))
    quoted = wordings.map(wording => "\"{wording}\"").join(", ")
    condition = writer.condition(1)
    declared.source.add("claim {quoted} if {condition.source}\n")
    if condition.truth != yes { declared.unsupported.extend(wordings) }
  }

  declared
}

fn Claims.allow(self, listed: Listed) -> Bool {
  not @unsupported.any(wording => makes(listed.text, wording))
}

test "random claims remove the headlines that make them unsupported" (facts: Facts, seed: u32) {
  for round in 0..20 {
    grammar = random_grammar(facts, Int(seed) * 20 + round, "")
    declared = random_claims(facts, Int(seed) * 20 + round, grammar.listing)
    honest = grammar.listing.filter(listed => declared.allow(listed))
    for limit in [8, 1000] {
      fitting = honest.filter(listed => listed.shows_within(limit))
      expect fetch_all(grammar.source + declared.source, facts, limit) == fitting
    }
  }
}

test "the random claims often remove some of a grammar's headlines and leave others" {
  facts = Facts { name: :suggestive, on_sale: true, ships_free: none, stock: 1 }
  are_split = List.filled_by(100, seed => {
    listing = random_grammar(facts, seed, "").listing
    declared = random_claims(facts, seed, listing)
    0 < listing.count(listed => declared.allow(listed)) < listing.size
  })

  expect are_split.count(is_split => is_split) >= 30
}

// Lists

// Some lists, and the wordings that each has for the product.
data Lists { source: Text = "", filled_in: List<List<Text>> = [] }

// A list's wording, and what it says for the product unless it lacks a detail.
fn Writer.listed_wording(edit self, listing: [Listed]) -> (Text, Text?) {
  name = @facts.known_name().map(known => "{spelling(known)}")
  match @rng.below(10) {
    0 => (`{name}`, name)
    1 => (`#{name}`, name.map(known => "#{known}"))
    2 => (`{stock} left`, @facts.stock.map(stock => "{stock} left"))
    else => {
      words = @wording(listing)
      (words, words)
    }
  }
}

fn random_lists(facts: Facts, seed: Int, listing: [Listed]) -> Lists {
  var writer = Writer { facts, rng: random.new(seed + (1 << 48)) }, declared = Lists {}
  for _ in 0..1 + writer.rng.below(3) {
    wordings = List.filled_by(1 + writer.rng.below(4), _ => writer.listed_wording(listing))
    quoted = wordings.map(((written, _)) => "\"{written}\"").join(", ")
    declared.source.add("once {quoted}\n")
    declared.filled_in.push(wordings.filter_map(((_, said)) => said))
  }

  declared
}

fn repeats(text: Str, wordings: [Text]) -> Bool {
  listed = wordings.map(wording => words_of(wording)).filter(words => not words.is_empty())
  said = words_for(text, listed.flat_map(words => words))

  // A mention is the positions of its words.
  var mentions = List<Set<Int>>()
  for words in listed {
    for at in 0..said.size {
      if said[at..].first_items(words.size) == words {
        mentions.push(Set.of(List.filled_by(words.size, i => at + i)))
      }
    }
  }

  mentions.any(first => mentions.any(second => not first.has_any(second)))
}

fn Lists.allow(self, listed: Listed) -> Bool {
  not @filled_in.any(wordings => repeats(listed.text, wordings))
}

test "random lists remove the headlines that repeat, and no others" (facts: Facts, seed: u32) {
  for round in 0..10 {
    grammar = random_grammar(facts, Int(seed) * 10 + round, "")
    lists = random_lists(facts, Int(seed) * 10 + round, grammar.listing)
    remaining = grammar.listing.filter(listed => lists.allow(listed))
    for limit in [8, 1000] {
      fitting = remaining.filter(listed => listed.shows_within(limit))
      expect fetch_all(grammar.source + lists.source, facts, limit) == fitting
    }

    claimed = random_claims(facts, Int(seed) * 10 + round, grammar.listing)
    expect fetch_all(grammar.source + lists.source + claimed.source, facts, 1000)
      == remaining.filter(listed => listed.shows_within(1000) and claimed.allow(listed))
  }
}

test "the random lists often remove some of a grammar's headlines and leave others" {
  facts = Facts { name: :suggestive, on_sale: true, ships_free: none, stock: 1 }
  are_split = List.filled_by(100, seed => {
    listing = random_grammar(facts, seed, "").listing
    lists = random_lists(facts, seed, listing)
    0 < listing.count(listed => lists.allow(listed)) < listing.size
  })

  expect are_split.count(is_split => is_split) >= 30
}

// The fallback

// A fallback, and what it says for the product unless it lacks a detail.
fn random_fallback(facts: Facts, seed: Int) -> Piece {
  var rng = random.new(seed + (1 << 49))
  var written = "", said = saying("", "")
  while written.is_empty() or rng.below(3) > 0 {
    phrase = phrases[rng.below(phrases.size)]
    next = match rng.below(6) {
      0 => saying(`{name}`, facts.known_name().map(name => "{spelling(name)}"))
      1 => saying(`{stock}`, facts.stock.map(stock => "{stock}"))
      2 => saying(" ", " ")
      else => saying(phrase, phrase)
    }

    written.add(next.source)
    said = joined(said, next)
  }

  // A short phrase would seldom repeat a word by chance.
  if rng.below(3) == 0 {
    written = "{written} {written}"
    said = joined(said, joined(saying(" ", " "), said))
  }

  Piece { source: "fallback \"{written}\"\n", listing: said.listing }
}

// A grammar with claims and lists, which take their words from its fallback and a few headlines.
data Campaign { grammar: Piece, fallback: Piece, claimed: Claims, lists: Lists }

fn random_campaign(facts: Facts, seed: Int) -> Campaign {
  grammar = random_grammar(facts, seed, "")
  fallback = random_fallback(facts, seed)
  listing = fallback.listing + grammar.listing.first_items(2)

  // Claims remove most of the fallbacks that a list would, so half of the campaigns have none.
  claimed = if seed % 2 == 0 { random_claims(facts, seed, listing) } else { Claims {} }
  Campaign { grammar, fallback, claimed, lists: random_lists(facts, seed, listing) }
}

fn Campaign.remaining(self, listing: [Listed], limit: Size) -> List<Listed> {
  listing.filter(listed => {
    listed.shows_within(limit) and @claimed.allow(listed) and @lists.allow(listed)
  })
}

test "a random fallback only replaces a count of 0, and keeps the limit, claims and lists" (
  facts: Facts,
  seed: u32,
) {
  item = product_of(facts)
  for round in 0..5 {
    campaign = random_campaign(facts, Int(seed) * 5 + round)
    without = campaign.grammar.source + campaign.claimed.source + campaign.lists.source
    source = without + campaign.fallback.source
    for limit in [4, 13, 1000] {
      usual = campaign.remaining(campaign.grammar.listing, limit)
      fallback = campaign.remaining(campaign.fallback.listing, limit)
      headlines = Grammar.compile(source).headlines(item, limit)
      expect headlines.got_fallback() == (usual.is_empty() and not fallback.is_empty())
      if usual.is_empty() {
        expect fetch_all(source, facts, limit) == fallback
      } else {
        expect fetch_all(source, facts, limit) == usual
        expect headlines.sample(5, seed)
          == Grammar.compile(without).headlines(item, limit).sample(5, seed)
      }
    }
  }
}

test "the random fallbacks are often given, and often withheld for each reason" {
  facts = Facts { name: :suggestive, on_sale: true, ships_free: none, stock: none }
  needy = List
    .filled_by(500, seed => random_campaign(facts, seed))
    .filter(campaign => campaign.remaining(campaign.grammar.listing, 13).is_empty())

  var outcomes = Map<Text, Int>()
  for campaign in needy {
    outcomes.increment(match campaign.fallback.listing.first() {
      none => "lacks a detail"
      some(listed) if listed.text.char_list().size > 13 => "too long"
      some(listed) if listed.text.is_blank() => "blank"
      some(listed) if not campaign.claimed.allow(listed) => "unsupported"
      some(listed) if not campaign.lists.allow(listed) => "repeats"
      else => "given"
    })
  }

  expect outcomes.size == 6 and outcomes.all((_, count) => count >= 5)
}

// Signs

test "claims with and without signs each remove just the headlines that make them" (
  facts: Facts,
  seed: u32,
) {
  row = row_of(3, ["#", "＃", "½", "⅞", "1", "a ", "-"])
  declared = random_claims(facts, seed, row.listing)
  expect fetch_all("{details_declared} {declared.source} headline = {row.source}", facts, 30)
    == row.listing.filter(listed => declared.allow(listed))
}

test "lists with and without signs remove just the repeats from a row of slots" (
  facts: Facts,
  seed: u32,
) {
  row = row_of(4, ["#", "½", "a", "a ", " b "])
  lists = random_lists(facts, seed, row.listing)
  expect fetch_all("{details_declared} {lists.source} headline = {row.source}", facts, 30)
    == row.listing.filter(listed => lists.allow(listed))
}

test "any mix of signs is read by each claim and each list in its own way" (
  facts: Facts,
  seed: u32,
) {
  var rng = random.new(seed)
  forms = signs + other_forms.map(((form, _)) => form)
  row = row_of(3, List.filled_by(3, _ => forms[rng.below(forms.size)]) + ["1", "a "])
  source = "{details_declared} headline = {row.source}\n"

  claimed = random_claims(facts, seed, row.listing)
  expect fetch_all(source + claimed.source, facts, 30)
    == row.listing.filter(listed => claimed.allow(listed))

  lists = random_lists(facts, seed, row.listing)
  expect fetch_all(source + lists.source, facts, 30)
    == row.listing.filter(listed => lists.allow(listed))
}

// Blanks

test "a blank detail gives the headlines, numbers and samples that a missing one does" (
  facts: Facts,
  seed: u32,
) {
  missing = Facts { ..facts, name: none }
  for round, blank in ["", " ", "\t\n", "\u{a0}\u{200b}"] {
    piece = random_grammar(missing, Int(seed) * 4 + round, "")
    declared = random_claims(missing, Int(seed) * 4 + round, piece.listing)
    lists = random_lists(missing, Int(seed) * 4 + round, piece.listing)
    fallback = random_fallback(missing, Int(seed) * 4 + round)
    for ending in ["", lists.source, lists.source + fallback.source] {
      grammar = Grammar.compile(piece.source + declared.source + ending)

      var item = product_of(missing)
      expected = grammar.headlines(item, 30).sample(1 << 56, seed)
      item.details["name"] = :text(blank)
      expect grammar.headlines(item, 30).sample(1 << 56, seed) == expected
    }
  }
}

test "the random grammars often have some headlines that are blank and others that aren't" {
  facts = Facts { name: :mug, on_sale: true, ships_free: none, stock: 1 }
  listings = List.filled_by(500, seed => random_grammar(facts, seed, "").listing)
  expect listings.count(all => 0 < all.count(listed => listed.text.is_blank()) < all.size) >= 25
}
