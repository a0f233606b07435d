// Compiles a grammar of approved phrases, counts the headlines that fit a length limit for each
// product, and fetches any one by number.

import scan
import ./src/graph { Graph }
import ./src/numbering { Numbering, Variant }
import ./src/paths { Paths }
import ./src/product { Kind, Product }
import ./src/sample
import ./src/screening
import ./src/spotter { Spotter }
import ./src/syntax { Claim, Part }
import ./src/tally

// Why a grammar was refused.
pub type GrammarError = invalid(scan.ParseError) | too_large(Size) | too_deep

GrammarError is Shown {
  fn text(self) -> Text {
    match self {
      :invalid(error) => "line {error.line}, column {error.column}: {error.message}"
      :too_large(max_size) =>
        "with its rules written out, the grammar is over max_size ({max_size})"
      :too_deep => "too many rules are nested inside each other"
    }
  }
}

// A detail whose value isn't of the kind that the grammar declares.
pub data WrongKind { name: Text, declared: Kind }

// Why a product was refused.
pub type ProductError = wrong_kind(WrongKind) | too_many

ProductError is Shown {
  fn text(self) -> Text {
    match self {
      :wrong_kind(detail) => "`{detail.name}` has to be a {detail.declared.name}"
      :too_many => "too many headlines fit to be numbered in 64 bits"
    }
  }
}

// A compiled grammar. Compile it once, and use it for every product.
pub type Grammar {
  kinds: Map<Text, Kind>,
  claims: List<Claim>,
  spotter: Spotter,
  parts: List<Part>,
  graph: Graph,
}

// The headlines that one product may have within one limit.
pub type Headlines { numbering: Numbering }

// Enough for about 300,000 phrases, with each rule written out wherever it's used.
export const default_max_size: Size = 1_000_000

// Compiles a grammar's text.
export fn Grammar.compile(source: Str) -> Grammar fails GrammarError {
  Grammar.compile_within(source, default_max_size)
}

// Like `compile`, with your own limit on how large the grammar may be once its rules are written
// out.
export fn Grammar.compile_within(source: Str, max_size: Size) -> Grammar fails GrammarError {
  parsed = syntax.parse(source) catch error { fail :invalid(error) }
  written_out = Graph.of(parsed, max_size) catch error {
    match error {
      graph.TooLarge(_) => fail :too_large(max_size)
      TooDeep(_) => fail :too_deep
    }
  }

  Grammar {
    kinds: parsed.kinds,
    claims: parsed.claims,
    spotter: Spotter.new(parsed.claims.map(declared => declared.words)),
    parts: parsed.parts,
    graph: written_out,
  }
}

// Finds the product's headlines that have at most `limit` characters (Unicode code points).
export fn Grammar.headlines(self, product: Product, limit: Size) -> Headlines fails ProductError {
  for name, declared in @kinds {
    if product.details.get(name) is some(value) and value.kind() != declared {
      fail :wrong_kind(WrongKind { name, declared })
    }
  }

  wordings = @parts.map(part => wording_of(part, product))
  is_supported = @claims.map(declared => product.supports(declared.condition))
  allowed = screening.screen(Paths { graph: @graph, wordings }, @spotter, is_supported)
  numbered = Numbering.new(allowed, limit)
  if numbered.count() == tally.ceiling { fail :too_many }
  Headlines { numbering: numbered }
}

// Returns what a part says for this product, or none if no headline for it may use the part.
fn wording_of(part: Part, product: Product) -> Text? {
  match part {
    :words(words) => words
    :detail(name) => product.wording(name)
    :only_if(condition) => if product.supports(condition) { "" } else { none }
  }
}

// Returns how many combinations of choices are allowed and fit.
export fn Headlines.count(self) -> Int { @numbering.count() }

// Returns the headline with this number, or none unless it's at least 0 and below the count.
export fn Headlines.variant(self, number: Int) -> Variant? {
  if 0 <= number < @count() { @numbering.variant(number) } else { none }
}

// Returns `size` headlines at random without repeats, or all of them if there are fewer. The same
// seed gives the same ones in the same order, and a larger sample begins with a smaller one.
export fn Headlines.sample(self, size: Size, seed: u64) -> List<Variant> {
  sample.draw(@count(), size, seed).map(number => @numbering.variant(number))
}
