# adfit

Compiles a grammar of approved phrases, counts the headlines that fit a length limit for each
product without listing them, and fetches any one by number, or a seeded sample. It's a Stet library
for a Rust program to call, and it uses no files, network or clock.

## Try it

    stet release adfit.stet --lib rust -o dist/rust
    cd hosts/rust
    cargo run -q -- demo/winter.grammar demo/catalog.tsv 30 2 2027

That builds the crate and runs a small campaign job, which picks two ads of at most 30 characters
for each product, with the seed 2027.

    101	#1 of 16	Shop Wool Socks - 20% Off
    101	#13 of 16	Save on Wool Socks
    102	#2 of 6	Shop Café Mug
    102	#4 of 6	Get Café Mug - Only 3 Left
    103	#1 of 4	Shop Down Parka
    103	#0 of 4	Shop Fjell Down Parka

The job's tests are run by test/hosts.sh, from the project's top folder.

## Call it from Rust

Add `stet_adfit = { path = "dist/rust" }` to your dependencies.

```rust
use stet_adfit::{Grammar, Product, Value};

const GRAMMAR: &str = r#"
    text name
    flag on_sale, ships_free
    claim "free shipping" if ships_free

    verb = "Shop" | "Save on" if on_sale
    headline = "{verb} {name}" [" Today" | " - Free Shipping"]
"#;

fn main() -> Result<(), Box<dyn std::error::Error>> {
    let grammar = Grammar::compile(GRAMMAR)?; // Compile it once. Threads can share it.
    let details = [
        ("name".into(), Value::Text("Wool Socks".into())),
        ("on_sale".into(), Value::Flag(true)),
    ];

    let headlines = grammar.headlines(&Product { details: details.into() }, 35)?;
    assert_eq!(headlines.count()?, 4); // Nothing says that these socks ship free.
    assert_eq!(headlines.variant(2)?.unwrap().text, "Save on Wool Socks Today");
    for ad in headlines.sample(3, 2027)? {
        println!("{} {:?} {}", ad.number, ad.choices, ad.text);
    }

    Ok(())
}
```

- A limit counts Unicode code points. If nothing fits, the count is 0.
- Headlines are numbered from 0, in the order that their options are written. A number only keeps
  its meaning for the same grammar, product data and limit.
- `choices` lists the option taken at each choice, counted from 0. It doesn't depend on the product
  or the limit, so use it to compare how one wording does across products.
- `compile` fails on a mistake, with its line and column. `headlines` fails if a detail isn't of its
  declared kind, or if 2^63 - 1 headlines or more fit.

## Write a grammar

| Write | For |
|-|-|
| `text name, brand`, `number stock`, `flag on_sale` | The details that a product may have. Numbers are whole. |
| `verb = …` | A rule, which those below it can use. The one named `headline` is the ad. |
| `"Shop {name}"` | A phrase, with a detail or a rule filled in. `\"`, `\\`, `\{` and `\}` are escapes. |
| `verb " " name` | One after another. No spaces are added. |
| `"Shop" \| "Get"` | A choice. Put it in `( )` to nest it. |
| `[" Today"]` | A choice whose last option is to say nothing. |
| `"Save on" if on_sale` | An option that needs a condition. It covers only that option, back to the last `\|`. |
| `claim "sale", "% off" if on_sale` | Words that no headline may contain unless the condition is met. |
| `# …` | A comment. Otherwise line breaks mean nothing. |

A condition is a flag, a comparison such as `stock >= 10` or `brand != "Fjell"`, or several of those
with `not`, `and`, `or` and parentheses. Missing data supports nothing: if `recalled` isn't given,
`not recalled` isn't met. A phrase is left out if a detail in it is missing or blank.

**Declare each claim that matters,** since an `if` is easy to forget. A `claim` also covers words
that come together from several phrases, or from a product's own name. It matches whole words,
ignoring case and punctuation, so "free shipping" covers "FREE-Shipping!", and "sale" doesn't cover
"Wholesale". It knows no synonyms, so list them.

## What's proved

These hold for every compiled grammar, product and limit, whenever a call returns an answer.

- Every headline from `variant` or `sample` fits the limit.
- Its text is what its choices build from the grammar's phrases and the product's own details.
- Each `if` on the way is true of the product, whatever its missing details turn out to be.
- `variant` has a headline for each number below the count and for no other, and different numbers
  give different choices.
- Of the combinations that are allowed, each one that fits has a number, so the count is exact.
- A sample has no combination twice, and has as many as were asked for, or else all of them.

## What's checked on every call

Each headline's finished text is searched for declared claims that the product doesn't support.
Such headlines are already left out of the count, so finding one would be a bug, and aborts the call.

## What's only tested

- That a grammar's text is compiled to what it says.
- That the search recognizes a claim's words.
- That no product or combination is ruled out needlessly, and that the count leaves out all those
  with unsupported claims. Random grammars are compared with a model that lists every headline.
- That samples are evenly spread, that a seed gives the same one again, and that a larger one begins
  with a smaller.
- The Rust caller.

## How it works

Compiling turns the grammar into a graph whose paths are its combinations (src/graph.stet). For each
product, the paths with unsupported claims are cut out (src/screening.stet), and each step is given
the number of ways to finish from it in each amount of room (src/tally.stet). Fetching a number is
then one walk down the graph (src/numbering.stet).

Counting and drawing 15 ads took about 10 µs a product with the demo's grammar, and 180 µs with 330
phrases, a limit of 90 and some 10^13 headlines.
