# Reviews

## 2027-01-07, at 3a176a5: no bug found

### What I tried
All of it went through the built Rust crate or the campaign job.

- 188,000 random cases with conditions, claims, lists and fallbacks, against a separate model that
  lists every headline. Each count, number, text and list of choices agreed.
- The fallback at the edge of the limit, with blank details, and against claims and lists. About 50
  odd or mistaken grammars, with the ticket's nine refusals.
- About 70 spellings of claims, with footnote marks, emoji, wide forms and ten scripts.
- Counts of 2^63 - 2 and 2^63 - 1, limits and samples of 0 and 2^56, and the spread of 90,000
  neighboring seeds. Eight threads shared a grammar and its headlines, and memory stayed level.
- Catalogs that were cut short, doubled, empty, or had CR LF or a byte order mark. 300,000 products
  took 3 s, a sample of two million 4 s, and a name of 1 MB or 100,000 rules under 1 s.

### For the owner to decide
I saw each of these. README.md or NOTES.md allows for them, but they could hurt a user.

1. **The job can submit an empty ad, even with a fallback.** With
   `text name  fallback "See Our Range"  headline = ["Shop {name}"]` at 30, "Extra-Wide Insulated
   Sleeping Pad" gets one ad with no text, and no warning. Should an empty headline count?
2. **Some spellings get an unsupported claim through.** "free shipping" misses "FreeShipping",
   "Free&nbsp;Shipping" with the entity left in, and "Free Shippingᵀᴹ". "sale" misses "Sale50" and
   "ⓈⒶⓁⒺ", "$1000" misses "$1,000", "soldé" misses "SOLDE", and "#1 seller" misses "#1 #Seller".
   Armenian "մինչև" misses "ՄԻՆՉԵՎ", its capitals in Armenia, though it covers Unicode's "ՄԻՆՉԵՒ".
3. **A fallback that breaks a rule still leaves no ad** (the open question in NOTES.md). With
   "Shop {brand} Today" at 30, the brand "Black Diamond Equipment" and a long name give a count of 0.
4. **Many lists in many slots are slow, even when few headlines fit.** At a limit of 30, 24 lists
   with five offers each in six slots took 15 s and 1.3 GB for one product, to count 120 headlines.
   Two rows of 20 optional words, with a list for each word, took 22 s and 3.2 GB. With 22 words I
   stopped it at 8 GB. The demo's dozen lists took 0.3 s even in eight slots.
5. **The job can submit the same ad twice.** `"Shop " name [" Now"] [" Now"]` counts "Shop Mug Now"
   twice, and a sample may have both. Two rows with one SKU both get ads, even if one says that it's
   in stock and the other that it isn't.
6. **Details go out exactly as they're given.** A spreadsheet's quoted cell gives the ad
   `Shop "12"" Pizza Pan"`. A CR or a NUL in a name goes into the ad too.
7. **A short brand can remove good headlines.** With `once "{brand}"`, the brand "A+" loses
   "Get a Mug from A+".
8. **A limit counts code points,** so "特価品" fits in 3. A network that counts wide characters twice
   would refuse some ads.

## 2027-01-07, at 0a40b0e: one small bug in the job, and none in the library

### Bug: the job panics on a file name that isn't UTF-8
Such a name can come out of an old Windows archive or share. In hosts/rust:

    name=$(printf 'caf\351.tsv')    # "café.tsv" in Latin-1
    cp demo/catalog.tsv "$name"
    cargo run -q -- demo/winter.grammar "$name" 30 2 2027

- **The right answer** is README.md's six ads, since it's the same catalog, or at the least a plain
  error, as for any other file that the job can't read.
- **It panicked,** with ``called `Result::unwrap()` on an `Err` value: "caf\xE9.tsv"`` and exit code
  101. Nothing was submitted. The same name in UTF-8 works.

### What I tried
All of it went through the released Rust crate or the campaign job.

- 200,000 grammars with random typing mistakes, against a separate parser and model. They only
  differed on a line break inside a phrase's braces, as in `"Shop {name⏎} Now"`. NOTES.md says that a
  phrase can't have one, but it's accepted, and the headline is right.
- 320,000 pairs of a claim and another case or Unicode form of it. The misses were symbols and
  numerals such as ² and Ⅱ, five marks on one letter, and rare forms of Arabic and Tibetan marks.
- The crate in a long job: 1.8 million `Headlines` passed between threads, 40,000 short-lived threads,
  `Headlines` that outlive their grammar, 1,589 calls stopped at a memory limit, and stacks from
  16 KB up. Nothing crashed or leaked, and a stopped call did no harm to the next.
- 20,000 claims, a list of 1,000 wordings, hundreds of lists and very wide choices. The job with odd
  cells, a piped catalog and a full disk.

### For the owner to decide
I saw each of these. README.md or NOTES.md allows for them, but they could hurt a user. The numbers
go on from the last review's.

9. **A claim with another symbol blocks honest ads,** as "#1" once did. Unless it's supported, "№1"
   leaves the "3-in-1 Jacket" with no ad. "5★" blocks "Only 5 Left", "A+++" blocks "Get a Mug", "18+"
   blocks "18 oz Mug", and "-50%" blocks "50% Wool Socks". With `claim "A+" if rating == "A+"` and
   the same for "A+++", a fridge that's rated "A+++" can't say so.
10. **A stand-in for "nothing" supports a claim.** With `claim "warranty" if warranty != "none"`, a
    warranty of "None", "none ", "N/A", "-" or the blank Braille cell U+2800 gets "Tent with Warranty".
11. **A fallback hides a mistake in a detail's name.** With `text title, brand  fallback "Shop {brand}
    Today"  headline = "Shop {title}"`, the job gives all three of the demo's Fjell products "Shop
    Fjell Today", and no warning for them. It doesn't say that the catalog has no `title` column, or
    which ads are fallbacks. A declared `sku` is always missing too, though the catalog has that column.
12. **Spellings that look alike get an unsupported claim through,** so a writer wouldn't think to list
    them. Persian "رایگان" (free) misses the same word with the Arabic ي, and Romanian "preț" misses
    "Preţ" with a cedilla. "CO2 neutral" misses "CO₂ Neutral". "free shipping" misses its two words
    with only a zero-width space between them.
13. **A sample is slow if one choice is very wide.** Counting a choice of 300,000 towns took 10 ms,
    but a sample of them all took 65 s. It took 7 s for 100,000 towns, and 0.7 s for 30,000.
14. **Keeping each product's `Headlines` takes a lot of memory,** which README.md doesn't say. It's
    25 KB a product with winter.grammar, so 5 GB for 200,000, and 700 KB with offers.grammar. The job
    keeps only one at a time.
