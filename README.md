# adfit

adfit is a library for a retailer whose marketing team writes ad headlines from approved phrases,
and whose Rust campaign job has to pick ads for each product in a catalog.

The team writes a *grammar*, which is a text file of nested choices among the phrases. For each
product, the library counts the headlines that fit a length limit and that the product's data
supports, without listing them. The job can then fetch any one by its number, or take a seeded
sample without repeats. The library is written in Stet, and uses no files, network or clock.

## Try it

From the project's top folder, these commands build the Rust crate and run a small campaign job.

    stet release adfit.stet --lib rust -o dist/rust
    cd hosts/rust
    cargo run -q -- demo/winter.grammar demo/catalog.tsv 30 2 2027

The job takes five arguments: the grammar's file, the catalog's file, the limit on a headline's
length, the number of ads for each product, and a seed. So this run picks two ads of at most 30
characters for each product. It prints each ad's SKU, its number among the product's headlines, and
its text.

    101	#1 of 16	Shop Wool Socks - 20% Off
    101	#13 of 16	Save on Wool Socks
    102	#2 of 6	Shop Café Mug
    102	#4 of 6	Get Café Mug - Only 3 Left
    103	#1 of 4	Shop Down Parka
    103	#0 of 4	Shop Fjell Down Parka

For each product that has no ordinary headline, in the catalog's order, the job writes a line such
as `104: no allowed headline fits` or `104: got the fallback` to standard error. It still exits with
0. But if it can't read a file, or if the grammar or any product is refused, it prints an error and
no ads, and exits with 1.

The catalog is a UTF-8 file with tabs between its cells, and no quoting. Its first line has to name
these six columns, in this order. An empty cell means that the detail isn't known.

| Column | What it holds |
|-|-|
| `sku` | The product's number, which every row needs. It isn't a detail that a grammar can use. |
| `name`, `brand` | Texts. |
| `stock`, `discount` | Whole numbers. |
| `ships_free` | A flag, which is `true` or `false`. |

## Call it from Rust

Add `stet_adfit = { path = "dist/rust" }` to your dependencies.

```rust
use stet_adfit::{Grammar, Product, Value};

const GRAMMAR: &str = r#"
    text name
    flag on_sale, ships_free
    claim "free shipping" if ships_free

    verb = "Shop" | "Save on" if on_sale
    headline = "{verb} {name}" [" Today" | " - Free Shipping"]
"#;

fn main() -> Result<(), Box<dyn std::error::Error>> {
    let grammar = Grammar::compile(GRAMMAR)?; // Compile it once. Threads can share it.
    let details = [
        ("name".into(), Value::Text("Wool Socks".into())),
        ("on_sale".into(), Value::Flag(true)),
    ];

    let headlines = grammar.headlines(&Product { details: details.into() }, 35)?;
    assert_eq!(headlines.count()?, 4); // Nothing says that these socks ship free.
    assert_eq!(headlines.variant(2)?.unwrap().text, "Save on Wool Socks Today");
    assert!(!headlines.got_fallback()?);
    for ad in headlines.sample(3, 2027)? {
        println!("{} {:?} {}", ad.number, ad.choices, ad.text);
    }

    Ok(())
}
```

- A limit counts Unicode code points, however an ad network counts. If nothing fits, not even a
  fallback, the count is 0.
- A headline is left out if it's blank. A text is blank if it has only spaces, control characters
  and invisible characters.
- Headlines are numbered from 0, in the order that their options are written. A number only keeps
  its meaning for the same grammar, product data and limit.
- `choices` lists the option taken at each choice, counted from 0. It doesn't depend on the product
  or the limit, so use it to compare how one combination does across products.
- `compile` fails on a mistake, with its line and column. `headlines` fails if a detail isn't of its
  declared kind, or if 2^63 - 1 headlines or more fit.
- A limit or a sample size over 2^56, such as `usize::MAX`, is an error.
- **Keeping every product's `Headlines` takes much memory.** Take the ads that you need and drop it,
  as the job does. [Time and memory](#time-and-memory) has the figures.

## Write a grammar

A grammar declares the details that a product may have, and then builds its headline from rules.
hosts/rust/demo/winter.grammar is a short one to start from.

| Write | For |
|-|-|
| `text name, brand`, `number stock`, `flag on_sale` | The details that a product may have. Numbers are whole. |
| `verb = …` | A rule, which those below it can use. The one named `headline` is the ad. |
| `"Shop {name}"` | A phrase, with a detail or a rule filled in. `\"`, `\\`, `\{` and `\}` are escapes. |
| `verb " " name` | One after another. No spaces are added. |
| `"Shop" \| "Get"` | A choice. Put it in `( )` to nest it. |
| `[" Today"]` | A choice whose last option is to say nothing. |
| `"Save on" if on_sale` | An option that needs a condition. It covers only that option, back to the last `\|`. |
| `claim "sale", "% off" if on_sale` | Words that no headline may contain unless the condition is met. |
| `once "in stock", "{stock} left"` | Wordings that a headline may mention at most once between them. |
| `fallback "Shop {brand} Today"` | The one headline for a product that would have none. |
| `# …` | A comment. Otherwise line breaks mean nothing. |

A condition is a flag, a comparison such as `stock >= 10` or `brand != "Fjell"`, or several of those
with `not`, `and`, `or` and parentheses. Missing data supports nothing: if `recalled` isn't given,
`not recalled` isn't met. A phrase is left out if a detail in it is missing.

A blank text is not known, exactly as if it were missing. So `coupon != ""` is met by just the
products whose coupon isn't blank. `coupon == ""` could never be met, and is refused.

**Texts are compared exactly, so "None" and "N/A" both meet `warranty != "none"`.** Leave such a
detail out of the product's data, or use a flag.

**Declare each claim that matters,** since an `if` is easy to forget. A `claim` also covers words
that come together from several phrases, or from a product's own name. It matches whole words,
ignoring case and punctuation, so "free shipping" covers "FREE-Shipping!", and "sale" doesn't cover
"Wholesale". **Synonyms and other spellings aren't caught, so list them.**
[How words are matched](#how-words-are-matched) has the fine print.

## Say a thing only once

    text name, brand
    number stock
    once "free shipping", "ships free"
    once "in stock", "{stock} left"
    once "{brand}"

    offer = "Free Shipping" | "Ships Free" | "In Stock" | "Only {stock} Left"
    headline = ["{brand} "] name ": " offer [" - " offer]

These lists leave out "Mug: In Stock - Only 3 Left" and "Fjell Fjell Down Parka: Ships Free". The
count, the numbers and the samples all go by the headlines that remain.

- A mention is a place where a wording matches the finished headline, as a claim's would, even
  inside the product's name. A headline is left out if it has two mentions from one list that share
  no word. So `once "free shipping", "shipping"` allows "Free Shipping".
- Each list is checked by itself, and a wording may be in several. A list has no `if`.
- A wording may have text and number details that are declared above it. It's ignored for a product
  if one of those is missing or blank, or if it has no word once it's filled in.
- **Lists are costly when many of them can each be mentioned in many slots.** See
  [Time and memory](#time-and-memory).

## Give a fallback

    text name, brand
    fallback "Shop {brand} Today"
    headline = ("Shop " | "Get ") name

A product that would have a count of 0 gets the fallback as its one headline. So at a limit of 30,
Fjell's "Extra-Wide Insulated Sleeping Pad" has a count of 1, and number 0 is "Shop Fjell Today",
with no choices. A mug still gets just "Shop Mug" and "Get Mug".

- **A fallback can hide a mistake,** such as a detail's wrong name, so ask
  `headlines.got_fallback()`. Empty `choices` don't tell, since an ordinary headline may have none.
- A grammar may have one fallback, and still needs its `headline` rule.
- It's a single phrase, which can't be `""` or have an `if`. It may have text and number details
  that are declared above it, but no rules.
- **It's held to the same rules as any headline.** The count stays 0 if one of its details is
  missing or blank, or if, once it's filled in, it's blank or over the limit, makes a claim that the
  data doesn't support, or has two mentions from a `once` list that share no word. So keep it short
  and plain.

## How words are matched

A *wording* is one of the quoted texts in a `claim` or a `once` list. This section says which
headlines it matches, and NOTES.md has the rarer cases.

### Spellings

A few spellings read the same, and match each other: a subscript digit and its plain digit, a comma
below and a cedilla, and the Persian and Arabic forms of yeh (U+06CC, U+064A) and of kaf (U+06A9,
U+0643). So "CO2" covers "CO₂", and "preț" covers "Preţ". A superscript digit is punctuation, since
it marks a footnote.

But most other spellings don't. "#1", "½ price", "sale", "USA" and "$1000" don't cover "No. 1", "1/2
price", "Sale50", "U.S.A." and "$1,000". **Nor are disguises caught,** such as "ⓈⒶⓁⒺ" or lookalike
letters from another alphabet, so only use a catalog that you trust.

### Signs

`%` and the currency signs are always words. Two more groups of signs are words for some wordings.

- `#`, with its wide and small forms, and the one-character fractions (¼, ½, ¾, and U+2150 to
  U+215E) are words for a wording that has any of them. So "#1" covers "Tent#1" but not "Only 1
  Left", and "½ price" doesn't cover "Low Price". To a wording with no sign from either group,
  they're punctuation, even if it shares a `claim` with one that has. So "free shipping" covers
  "#Free #Shipping".
- The plus (+, ＋ or ﹢), the star (★, ☆ or ⭐) and № are words for a wording that has any of them, and
  then so are `#` and the fractions. So "5★" covers "Rated 5 ⭐" but not "Only 5 Left". To any other
  wording they're punctuation, so "#1 seller" covers "#1 ★ Seller".

A `once` list reads all of its wordings alike. A sign is a word for the whole list if it's one for
any wording that isn't ignored, once that's filled in. So `once "#1", "top seller"` finds no mention
in "Top #Seller".

Signs have limits. "A+" covers "A+++", which begins with the same two words. "5★" doesn't cover
"5-Star". Other symbols are punctuation, so "-50%" covers "50% Wool".

## What's proved

These hold for every grammar, product and limit. The fallback counts as a headline.

- Every headline fits the limit, and none is blank.
- Its text is what its choices build from the grammar's phrases, or else the fallback, with the
  product's own details filled in.
- A phrase with an `if` is used only if the condition is true of the product, whatever its missing
  or blank details turn out to be.
- A headline has a declared claim's words only if the claim's condition is true in the same way.
  That holds even if the words come from several phrases, or from a detail.
- No headline has two mentions from one `once` list that share no word.
- The count is exact. A combination of choices is left out only if it's blank or too long, uses a
  missing or blank detail, has an `if` or a claim that the data doesn't support, or breaks a `once`
  list. A true condition is always supported if none of its details is missing or blank.
- A product gets the fallback only if every combination is left out. Its count is then 1, or 0 if
  the fallback is left out too, for one of the same reasons. The fallback has no choices.
- `got_fallback` is true just when the product got the fallback.
- A product is allowed the same headlines whether a text detail is blank or missing.
- `variant` has a headline for each number below the count and for no other, and different numbers
  give different choices. It never aborts.
- A sample has as many combinations as were asked for, or else all of them, and none twice. But if a
  grammar builds the same text in two ways, that counts twice, and a sample may have both.
- A product is refused only if a detail is of the wrong kind, or if 2^63 - 1 headlines or more fit.

**The proofs rely on three things that are only tested:** that the grammar's text is read correctly,
which spellings count as the same word, and which texts are blank. A slip in one of those could let
a false claim, a repeat or a blank ad through with every proof still true.

Nothing is proved about time or memory, and only `variant` is proved not to abort. The proofs also
trust Stet's `unicode` and `random` libraries.

The claims are in adfit.stet, and these files define their terms:

| File | What it defines |
|-|-|
| src/meaning.stet | What a combination of choices says, and which headlines are allowed. |
| src/product.stet | When a condition is true or supported, and how a detail is written. |
| src/words.stet, src/words_proof.stet | What a text's words are, and when they make a claim or repeat. |
| src/signs.stet | Which signs are words for a wording or a list. |
| src/blank_text.stet | Which texts are blank. |
| src/paths.stet, src/numbering.stet, src/numbering_proof.stet | What a path through the graph says, and which number it has. |

## What's only tested

- **Reading a grammar's text** is only tested, including that the parser keeps each `if`, `claim`,
  `once` and `fallback`, and that a good grammar isn't refused. Random grammars, with random
  conditions, claims, lists and fallbacks, are compared with a model that lists every headline.
- **Which spellings count as the same word** is only tested (src/words.stet, src/spellings.stet and
  src/signs.stet). That covers whether a character is part of a word, a word by itself, a sign, a
  gap or invisible, what it becomes without its case, and which of its marks count, in what order.
  The tests go through whole Unicode scripts and categories, and compare mixed text with a plain
  search. NOTES.md has more spellings that are known not to match.
- Tests check which texts are blank, and that a blank detail gives the same numbers and samples as a
  missing one.
- Adding a fallback is tested not to change the numbers and samples of a product that has a
  headline.
- `compile`, `headlines` and `sample` are tested not to abort. Indexes, sizes and the links between
  a graph's steps are checked as they run, so a bug there would abort the call.
- Tests check that samples are evenly spread, that a seed gives the same one again, and that a
  larger one begins with a smaller.
- One test checks that a product takes under 50 ms with the lists of offers.grammar.
- The Rust binding, the campaign job and the examples on this page are only tested.

From the project's top folder, `stet prove` checks the proofs, and `stet test --scripts` runs all
the tests. Those include test/hosts.sh, which runs the job's tests, and test/readme.sh, which runs
this page's examples. A rule's tests are beside its module, as in src/signs.tests, and the model is
in tests/model.tests.

## Time and memory

Counting took about 7 µs a product with the demo's winter.grammar. It took 200 µs with 330 phrases
and a limit of 90, or 600 µs in Thai. The campaign in hosts/rust/demo/offers.grammar has a dozen
lists and three slots, and took 2.5 ms a product, or 0.14 ms without its lists.

A product's `Headlines` took about 25 KB with winter.grammar, or 5 GB if 200,000 are kept, and 700
KB with offers.grammar.

**A large sample from one very wide choice is slow,** though counting it is quick. Sampling all of
100,000 options took 5 s, and all of 300,000 took about a minute.

**Lists cost the most when many of them can each be mentioned in many slots.** Counting has to tell
apart each set of lists that a headline may have mentioned so far and could mention again. A short
limit doesn't help, but giving each slot its own offers does. These times are for one product, with
five offers for each list, and any offer in any slot:

| Lists | Slots | Time | Memory |
|-:|-:|-:|-:|
| 12 | 3 | 2 ms | 4 MB |
| 24 | 3 | 14 ms | 7 MB |
| 12 | 4 | 6 ms | 7 MB |
| 12 | 6 | 54 ms | 39 MB |
| 16 | 8 | 3.9 s | 670 MB |

**Only compile grammars that you trust,** since the limit on their size doesn't cover that cost or
these:

- Each byte of the claims' words takes about 1 KB. So does each byte of a list's, with its details,
  while that list is checked for a product. With `once "{brand}"`, a brand of 10,000 letters took
  8 ms.
- Each list is a pass over the graph, as it stands after the lists before it. Three slots of 100,000
  phrases took 0.3 s a product with one list, and 13 s and 1.3 GB with a dozen.
- If many options each begin a different claim, what follows is copied for each. With 1,000 of those
  before a choice of 1,000 phrases, a product took 0.3 s and 230 MB.
- Each choice keeps a count for each length up to the limit. With 16,000 optional phrases in a row
  and a limit that lets them all fit, that took 1 GB.
- Claims with `#` or a fraction take a pass of their own, and so do those with a plus, a star or №.
  A product with unsupported claims of two kinds takes two or three times as long, and a third kind
  adds another pass.
- If a product has a blank path, the steps that it can reach while still blank are copied. That
  doubled the time for a grammar whose every phrase was optional.

## How it works

Compiling turns the grammar into a graph whose paths are its combinations (src/graph.stet). For each
product, the blank paths are cut out (src/blanks.stet), then those with unsupported claims
(src/claims.stet), and then those that repeat, one list at a time (src/lists.stet). Both of those
use the same kind of pass (src/screening.stet), which looks for wordings with an automaton
(src/spotter.stet).

Each step is then given the number of ways to finish from it in each amount of room
(src/tally.stet), so fetching a number is one walk down the graph (src/numbering.stet). If the count
is 0, the fallback goes through the same passes, as a graph with one path.
