// Compares the library with a model that lists every headline. A random grammar's text and its
// listing are built side by side, so the model shares nothing with the library, not even a parser.

import random
import /adfit { Grammar }
import /src/product { Product, Value }

type Name = mug | accented | boastful | suggestive | blank

// What the catalog knows about a product.
data Facts { name: Name?, on_sale: Bool?, stock: u8? }

data Listed { text: Text, choices: List<Size> }

// Some of a grammar, and all that it can say about the product.
data Piece { source: Text, listing: List<Listed> }

table spelling(name: Name) -> Str {
  :mug        => "Mug"
  :accented   => "Thé☕"
  :boastful   => "Free Shipping Box"
  :suggestive => "Sugar-Free "
  :blank      => " "
}

const phrases: List<Text> = [
  "", " ", "-", "é", "Free", "free ", "ship", "ping", "shipping", " shipping ", "Sale",
]

fn product_of(facts: Facts) -> Product {
  var details = Map<Text, Value>()
  if facts.name is some(name) { details["name"] = :text(spelling(name)) }
  if facts.on_sale is some(on_sale) { details["on_sale"] = :flag(on_sale) }
  if facts.stock is some(stock) { details["stock"] = :number(stock) }
  Product { details }
}

fn saying(source: Str, text: Text?) -> Piece {
  Piece {
    source,
    listing: if text is some(said) { [Listed { text: said, choices: [] }] } else { [] },
  }
}

fn joined(first: Piece, second: Piece) -> Piece {
  var listing = List<Listed>()
  for a in first.listing {
    for b in second.listing {
      listing.push(Listed { text: a.text + b.text, choices: a.choices + b.choices })
    }
  }

  Piece { source: "{first.source} {second.source}", listing }
}

fn listing_of_choice(options: [Piece]) -> List<Listed> {
  var listing = List<Listed>()
  for choice, option in options {
    for listed in option.listing {
      listing.push(Listed { text: listed.text, choices: [choice] + listed.choices })
    }
  }

  listing
}

fn guarded(piece: Piece, condition: Str, is_met: Bool) -> Piece {
  Piece {
    source: "({piece.source} if {condition})",
    listing: if is_met { piece.listing } else { [] },
  }
}

type Writer { facts: Facts, rng: random.Rng, rules: List<Piece> = [] }

fn Writer.leaf(edit self) -> Piece {
  match @rng.below(10) {
    0 => saying(
      "name",
      if @facts.name == :blank { none } else { @facts.name.map(n => "{spelling(n)}") },
    )
    1 => saying(`"{stock} left"`, @facts.stock.map(stock => "{stock} left"))
    2 | 3 if not @rules.is_empty() => {
      rule = @rng.below(@rules.size)
      Piece { source: "rule{rule}", listing: @rules[rule].listing }
    }
    else => {
      phrase = phrases[@rng.below(phrases.size)]
      saying("\"{phrase}\"", phrase)
    }
  }
}

fn Writer.piece(edit self, depth: Size) -> Piece {
  if depth == 0 { return @leaf() }

  first = @piece(depth - 1)
  in_stock = @facts.stock is some(stock) and stock > 0
  match @rng.below(12) {
    0 => guarded(first, "on_sale or stock > 0", @facts.on_sale == true or in_stock)
    1 => guarded(first, "not on_sale", @facts.on_sale == false)
    2 | 3 => Piece {
      source: "[{first.source}]",
      listing: listing_of_choice([first, saying("", "")]),
    }
    4..=7 => joined(first, @piece(depth - 1))
    else => {
      options: List<Piece> = [first, @leaf(), @piece(depth - 1)]
      source = options.map(option => option.source).join(" | ")
      Piece { source: "({source})", listing: listing_of_choice(options) }
    }
  }
}

fn random_grammar(facts: Facts, seed: Int, declarations: Str) -> Piece {
  var writer = Writer { facts, rng: random.new(seed) }
  var source = "text name\nnumber stock\nflag on_sale\n{declarations}\n"
  for rule in 0..2 {
    piece = writer.piece(1)
    source.add("rule{rule} = {piece.source}\n")
    writer.rules.push(piece)
  }

  headline = joined(writer.piece(3), writer.piece(1))
  Piece { source: "{source}headline = {headline.source}\n", listing: headline.listing }
}

// Lists the library's headlines, in the order of their numbers.
fn fetch_all(source: Str, facts: Facts, limit: Size) -> List<Listed> {
  headlines = Grammar.compile(source).headlines(product_of(facts), limit)
  List.filled_by(headlines.count(), number => {
    variant = headlines.variant(number) else panic("each number below the count has a headline")
    Listed { text: variant.text, choices: variant.choices }
  })
}

test "the headlines are those in a full listing that fit" (facts: Facts, seed: u32) {
  for round in 0..5 {
    grammar = random_grammar(facts, Int(seed) * 5 + round, "")
    for limit in [0, 1, 4, 5, 8, 9, 13, 20, 1000] {
      fitting = grammar.listing.filter(listed => listed.text.char_list().size <= limit)
      expect fetch_all(grammar.source, facts, limit) == fitting
    }
  }
}

const claims = `claim "sale" if on_sale  claim "free shipping" if stock > 3`

// Spaces, hyphens and the cup are all that come between words in these grammars.
fn is_honest(text: Str, facts: Facts) -> Bool {
  spaced = text.lower_ascii().replace("-", " ").replace("☕", " ")
  words = " {spaced.words().list().join(" ")} "
  (facts.on_sale == true or not words.contains(" sale "))
    and ((facts.stock else 0) > 3 or not words.contains(" free shipping "))
}

test "claims remove the dishonest headlines, and no others" (facts: Facts, seed: u32) {
  for round in 0..20 {
    grammar = random_grammar(facts, Int(seed) * 20 + round, claims)
    honest = grammar.listing.filter(listed => is_honest(listed.text, facts))
    for limit in [4, 13, 20, 1000] {
      fitting = honest.filter(listed => listed.text.char_list().size <= limit)
      expect fetch_all(grammar.source, facts, limit) == fitting
    }
  }
}

test "the random grammars often put a claim together from several phrases" {
  facts = Facts { name: :suggestive, on_sale: true, stock: 1 }
  grammars = List.filled_by(100, seed => random_grammar(facts, seed, claims))
  expect grammars.count(grammar => grammar.listing.any(listed => not is_honest(listed.text, facts)))
    >= 10
}
