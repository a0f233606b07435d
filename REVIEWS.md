# Reviews

## 2027-01-07, at 3a176a5: no bug found

### What I tried
All of it went through the built Rust crate or the campaign job.

- 188,000 random cases with conditions, claims, lists and fallbacks, against a separate model that
  lists every headline. Each count, number, text and list of choices agreed.
- The fallback at the edge of the limit, with blank details, and against claims and lists. About 50
  odd or mistaken grammars, with the ticket's nine refusals.
- About 70 spellings of claims, with footnote marks, emoji, wide forms and ten scripts.
- Counts of 2^63 - 2 and 2^63 - 1, limits and samples of 0 and 2^56, and the spread of 90,000
  neighboring seeds. Eight threads shared a grammar and its headlines, and memory stayed level.
- Catalogs that were cut short, doubled, empty, or had CR LF or a byte order mark. 300,000 products
  took 3 s, a sample of two million 4 s, and a name of 1 MB or 100,000 rules under 1 s.

### For the owner to decide
I saw each of these. README.md or NOTES.md allows for them, but they could hurt a user.

1. **The job can submit an empty ad, even with a fallback.** With
   `text name  fallback "See Our Range"  headline = ["Shop {name}"]` at 30, "Extra-Wide Insulated
   Sleeping Pad" gets one ad with no text, and no warning. Should an empty headline count?
2. **Some spellings get an unsupported claim through.** "free shipping" misses "FreeShipping",
   "Free&nbsp;Shipping" with the entity left in, and "Free Shippingᵀᴹ". "sale" misses "Sale50" and
   "ⓈⒶⓁⒺ", "$1000" misses "$1,000", "soldé" misses "SOLDE", and "#1 seller" misses "#1 #Seller".
   Armenian "մինչև" misses "ՄԻՆՉԵՎ", its capitals in Armenia, though it covers Unicode's "ՄԻՆՉԵՒ".
3. **A fallback that breaks a rule still leaves no ad** (the open question in NOTES.md). With
   "Shop {brand} Today" at 30, the brand "Black Diamond Equipment" and a long name give a count of 0.
4. **Many lists in many slots are slow, even when few headlines fit.** At a limit of 30, 24 lists
   with five offers each in six slots took 15 s and 1.3 GB for one product, to count 120 headlines.
   Two rows of 20 optional words, with a list for each word, took 22 s and 3.2 GB. With 22 words I
   stopped it at 8 GB. The demo's dozen lists took 0.3 s even in eight slots.
5. **The job can submit the same ad twice.** `"Shop " name [" Now"] [" Now"]` counts "Shop Mug Now"
   twice, and a sample may have both. Two rows with one SKU both get ads, even if one says that it's
   in stock and the other that it isn't.
6. **Details go out exactly as they're given.** A spreadsheet's quoted cell gives the ad
   `Shop "12"" Pizza Pan"`. A CR or a NUL in a name goes into the ad too.
7. **A short brand can remove good headlines.** With `once "{brand}"`, the brand "A+" loses
   "Get a Mug from A+".
8. **A limit counts code points,** so "特価品" fits in 3. A network that counts wide characters twice
   would refuse some ads.
