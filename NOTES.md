# Notes

## Rules that always hold
1. No headline is blank or longer than the limit, with the product's details filled in.
2. A phrase with a condition is used, and a declared claim is made, only if the product's data shows
   that the condition is true. That holds however the claim's words came together, with or without
   signs.
3. A missing detail shows nothing. A product with a blank text detail gets exactly the headlines,
   numbers and samples that it would get without that detail.
4. No headline has two mentions from one `once` list that share no word, however its words came
   together.
5. The count is exact. Every combination of choices that keeps rules 1 to 4 has a number below the
   count, and each of those numbers gives a different combination.
6. A sample has no repeats, and the same seed gives the same sample.
7. A fallback changes nothing for a product that has a headline without it. Any other product that
   isn't refused gets it as its one headline, unless a detail in it is missing or blank, or it would
   break rule 1, 2 or 4. A caller is told that a product got the fallback exactly when it did.

## Other rules
These are the ones that neither SPEC.md nor README.md gives.

### Details and conditions
- A detail goes into a headline exactly as it's given, with any spaces or control characters. A
  number is written in plain digits, so pass a price to show as a text.
- A blank text that's given for a number or a flag is of the wrong kind, like any other text.
- A detail that the grammar doesn't declare is ignored.
- A missing detail doesn't matter if the others settle the condition, as in `a or b` when `a` is
  true.

### Claims and lists
- Words that are declared in several claims need all of those conditions.
- A wording matches from one clause into the next, so "Sugar-Free, Shipping Now" counts as "free
  shipping".
- Only the words of a detail matter to a list. The brand "A*" is mentioned by any "a", and a stock
  of -3 in "{stock} left" by "3 Left".

### Signs
- `#`, a fraction, a plus, a star or № can be a wording by itself, as `%` can. So a list doesn't
  ignore the brands "#" and "+".
- Each sign only matches its own forms, so "№1" doesn't cover "#1".
- The signs that are words for a wording count wherever they come. So "½ price" covers "1½ Price"
  and "#½ Price" but not "½ #Price", "#1 seller" doesn't cover "#1 #Seller", and "5★ rated" doesn't
  cover "5★ #Rated" or "5★★ Rated". Such spellings are for the grammar's writer to list.

### Spellings
- Each letter or mark of Chinese, Japanese, Korean, Thai, Lao, Khmer and Burmese is a word. So in
  those scripts a wording also matches inside a longer word, or with a mark after its last letter.
  In Korean it may end inside a syllable, so "특가" covers "특강".
- Invisible characters are ignored, and accents aren't. But so that case never matters, i, ı, I and
  İ are all one letter, and Greek accents are ignored.
- A wide form of a letter, a digit, `%` or a currency sign matches the usual form. So do a Kangxi
  radical, the Arabic percent sign and an Arabic word that's stretched with the tatweel, U+0640.
- A subscript digit joins its word as a plain one does, so "sale" doesn't cover "Sale₂".
- Up to four marks on a letter match in any order that Unicode calls the same, and a comma below or
  a cedilla matches wherever it comes among them. An accent with no letter before it is ignored.
- "FreeShipping" doesn't match "free shipping", and a French word doesn't match capitals that have
  lost its accents. An Arabic mark that has a tatweel built in, such as U+FE77, splits its word.
- The owner writes the grammars and the catalog, so disguised claims needn't be caught. "sale"
  doesn't match "sᴀʟᴇ", letters that are underlined by marks, or text that a direction override
  turns around. Nor is a symbol such as 🆓 or ㌽ read as its word.

### Grammars
- A fallback needs no word. Only `""` is refused as empty, so `" "` compiles, but no product gets
  it.
- Any of Unicode's line breaks ends a line of a grammar, so a phrase's own text can't have one. One
  inside a phrase's braces, before or after the name, is accepted, and adds nothing to the headline.
- A grammar is refused if its brackets or a condition nest 100 deep, if its rules nest some hundreds
  deep, or if it has over about 300,000 phrases once each rule is written out wherever it's used.
  `Grammar::compile_within` changes the last of those limits, which the fallback doesn't count
  toward. A grammar's cost has no other limit.

### The campaign job
- A SKU keeps its leading zeros. Each row is taken by itself, even if another has the same SKU.
- The job warns of a product's fallback even if it's asked for 0 ads. If a warning can't be written,
  the ads are still submitted.
- The job reads a file by any name. In an error, the bytes of a name that aren't UTF-8 show as
  U+FFFD.
