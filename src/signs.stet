// Which signs are read as words. They only matter to a wording that has one. So "#1" doesn't cover
// "Only 1 Left", and yet "free shipping" covers "#Free #Shipping". Likewise "#1 seller" covers
// "#1 ★ Seller". % and the currency signs aren't here, since they're always words.

import ./code_points { char_of }

// The signs that are words in a text. The rest are punctuation. Each reading is wider than those
// above it, and has their signs too.
pub type Reading =
  | no_signs
  | hash_and_fractions
  | all_signs  // It adds the plus, the star and №.

fn wider(a: Reading, b: Reading) -> Reading {
  if Int(a) < Int(b) { b } else { a }
}

// Returns the narrowest reading in which each of the wording's signs is a word.
pub fn Reading.of(wording: Str) -> Reading {
  claim result == reading_for(wording)

  var reading = Reading.no_signs
  for char in wording.chars {
    invariant wider(reading, reading_for(_rest)) == reading_for(wording)

    if hash_or_fraction(char) is not none { reading = wider(reading, :hash_and_fractions) }
    if plus_star_or_numero(char) is not none { reading = wider(reading, :all_signs) }
  }

  reading
}

// Returns the one reading for all of a list's wordings.
pub fn Reading.of_all(wordings: [Text]) -> Reading {
  claim result == reading_for_all(wordings.map(text => text.bytes))

  var reading = Reading.no_signs
  for wording in wordings { reading = wider(reading, Reading.of(wording)) }

  reading
}

// Returns a sign in its usual form if it's read as a word, or none for any other character.
pub fn Reading.sign_of(self, char: Char) -> Char? {
  match self {
    :no_signs => none
    :hash_and_fractions => hash_or_fraction(char)
    :all_signs => hash_or_fraction(char) else plus_star_or_numero(char)
  }
}

fn hash_or_fraction(char: Char) -> Char? {
  match char {
    '#' | '＃' | '﹟' => '#'
    '¼' | '½' | '¾' | '\u{2150}'..='\u{215e}' => char
    else => none
  }
}

fn plus_star_or_numero(char: Char) -> Char? {
  match char {
    '+' | '＋' | '﹢' => '+'
    '★' | '☆' | '⭐' => '★'
    '№' => char
    else => none
  }
}

// The reading that a claim's wording calls for, which `Reading.of` is proved to return.
pub spec fn reading_for(wording: [u8]) -> Reading {
  if has_plus_star_or_numero(wording) { return :all_signs }
  if has_hash_or_fraction(wording) { :hash_and_fractions } else { :no_signs }
}

// A sign that's a word for one of a list's wordings is a word for them all.
pub spec fn reading_for_all(wordings: [List<u8>]) -> Reading {
  if any wording in wordings { reading_for(wording) == :all_signs } { return :all_signs }
  if any wording in wordings { reading_for(wording) == :hash_and_fractions } {
    return :hash_and_fractions
  }

  :no_signs
}

spec fn has_plus_star_or_numero(text: [u8]) -> Bool {
  any code in utf8_chars(text) { plus_star_or_numero(char_of(code)) is not none }
}

spec fn has_hash_or_fraction(text: [u8]) -> Bool {
  any code in utf8_chars(text) { hash_or_fraction(char_of(code)) is not none }
}
