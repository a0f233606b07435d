# Notes

## Open questions for the owner
None.

## Rules that always hold
1. No headline is longer than the limit, with the product's details filled in.
2. A phrase with a condition is used only if the product's data shows that the condition is true.
   Missing data shows nothing.
3. No headline makes a declared claim that the product's data doesn't support, with or without
   signs, however its words came together.
4. Each number below the count gives a different combination of choices.
5. The count is exact: every allowed combination that fits has a number. A `once` list removes the
   headlines that repeat, and no others.
6. A sample has no repeats, and the same seed gives the same sample.
7. A product with a blank text detail gets exactly the headlines, numbers and samples that it would
   get without that detail.
8. No headline has two mentions from one `once` list that share no word, however its words came
   together.
9. A product that has a headline without the fallback gets exactly the same count, numbers and samples
   with it.
10. Any other product that isn't refused gets the fallback as its one headline, unless a detail in it
    is missing or blank, or it would break rule 1, 3, 8 or 11.
11. No headline is blank, in the sense that a text detail is, however its pieces came together.
12. A caller is told that a product got the fallback exactly when it did.

## Other rules
- A limit counts Unicode code points, however an ad network counts.
- In a sample, a repeat means the same choices. If a grammar can build one text in two ways, it
  counts twice, and a sample may have both.
- A count has 64 bits. If 2^63 - 1 headlines or more fit, the product is refused at that limit.
- A claim in a product's own name is a claim. If "sale" is declared, "Garage Sale Sign" can't be
  named in a headline unless it's on sale.
- The owner writes the grammars and the catalog. So a grammar's cost has no limit but those below,
  and disguised claims needn't be caught. "sale" doesn't match "ⓈⒶⓁⒺ", "sᴀʟᴇ", a lookalike from
  another alphabet, letters that are underlined by marks, or text that a direction override turns
  around. Nor is a symbol such as 🆓 or ㌽ read as its word.
- Other spellings are for the grammar's writer to list. "FreeShipping", "Sale50", "U.S.A." and
  "$1,000" don't match "free shipping", "sale", "USA" and "$1000". Nor does a French word whose
  capitals have lost their accents.
- A detail goes into a headline exactly as it's given, with any spaces or control characters. A
  number is written in plain digits, so pass a price to show as a text.
- A text is blank if it has only spaces, control characters and invisible characters. One that's
  given for a number or a flag is of the wrong kind, like any other text.
- A detail that the grammar doesn't declare is ignored.
- A text that isn't blank is compared exactly, including its case and its spaces.
- A missing detail doesn't matter if the others settle the condition, as in `a or b` when `a` is true.
- A grammar that can only build blank headlines still compiles.
- Words that are declared in several claims need all of those conditions.
- A claim matches across any punctuation, so "Sugar-Free, Shipping Now" counts as "free shipping".
- In a claim, `%` and each currency sign is a word, and so is each letter or mark of Chinese,
  Japanese, Korean, Thai, Lao, Khmer and Burmese. Invisible characters are ignored, and accents
  aren't. A wide form of a letter, a digit or one of those signs matches the usual form. So do a
  Kangxi radical, the Arabic percent sign and a stretched Arabic word.
- `#`, a fraction, a plus, a star or № can be a wording by itself, as `%` can. "½ price" also covers
  "1½ Price". Each sign only matches its own forms, so "№1" doesn't cover "#1".
- The signs that are words for a wording count wherever they come. So "½ price" covers "#½ Price" but
  not "½ #Price", "#1 seller" doesn't cover "#1 #Seller", and "5★ rated" doesn't cover "5★ #Rated" or
  "5★★ Rated". Such spellings are for the grammar's writer to list.
- In the scripts from Chinese to Burmese, a claim also matches inside a longer word, or with a mark
  after its last letter. In Korean it may end inside a syllable, so "특가" covers "특강".
- So that case never matters, i, ı, I and İ are all one letter, and Greek accents are ignored.
- A subscript digit joins its word as a plain one does, so "sale" doesn't cover "Sale₂".
- A comma below or a cedilla matches wherever it comes among a letter's accents.
- Up to four marks on a letter match in any order that Unicode calls the same. An accent with no
  letter before it is ignored.
- A list's wording matches as a claim's does, so the lines above on words and spellings hold for it
  too. But a sign is a word for the whole list, if it's one for any of its wordings that isn't
  ignored, once that's filled in.
- A list's wording is ignored for a product if one of its details is missing or blank, or if it has
  no word once it's filled in. A lone sign is a word there, so the brands "#" and "+" aren't
  ignored.
- Only the words of a detail matter to a list. The brand "A*" is mentioned by any "a", and a stock of
  -3 in "{stock} left" by "3 Left".
- A product's own name can repeat by itself. With `once "{brand}"`, Fjell's "Fjell Parka by Fjell"
  can't be named in a headline.
- A fallback needs no word. Only `""` is refused as empty. `" "` compiles, but no product gets it.
- Any of Unicode's line breaks ends a line of a grammar, so a phrase's own text can't have one. One
  inside a phrase's braces, before or after the name, is accepted, and adds nothing to the headline.
- A grammar is refused if its brackets or a condition nest 100 deep, if its rules nest some hundreds
  deep, or if it has over about 300,000 phrases once each rule is written out wherever it's used.
  `Grammar::compile_within` changes the last of those limits. The fallback doesn't count toward it.
- The campaign job submits nothing if any product is refused. A SKU has to be a number, and keeps its
  leading zeros. Each row is taken by itself, even if another has the same SKU.
- The job warns of a product's fallback even if it's asked for 0 ads. If a warning can't be written,
  the ads are still submitted.
- The job reads a file by any name. In an error, the bytes of a name that aren't UTF-8 show as U+FFFD.
