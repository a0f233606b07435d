# Notes

## Open questions for the owner
- **What is a character?** A limit counts Unicode code points. An ad network that counts bytes or
  UTF-16 units, or counts a Chinese character as two, may find a headline longer than we do.
- **Is a repeat the same choices, or the same text?** We took it as the same choices, as the spec
  does for numbers. If a grammar can build one text in two ways, it counts twice, and a sample may
  have both.
- **Is a claim in a product's own name a claim?** We took the safer answer, yes. If "sale" is a
  declared claim, "Garage Sale Sign" can't be named in a headline unless it's on sale.
- **Are 64 bits enough for a count?** We assumed so. If 2^63 - 1 headlines or more fit, the product
  is refused at that limit, and never given a wrong count.

## Rules that always hold
1. No headline is longer than the limit, with the product's details filled in.
2. A phrase with a condition is used only if the product's data shows that the condition is true.
   Missing data shows nothing.
3. No headline makes a declared claim that the product's data doesn't support, however its words
   came together.
4. Each number below the count gives a different combination of choices.
5. The count is exact: every allowed combination that fits has a number.
6. A sample has no repeats, and the same seed gives the same sample.
