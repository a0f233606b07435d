// Lets a claim speak of the characters in some bytes, which `utf8_chars` gives as numbers.

// Valid text has no code that needs the replacement character.
pub spec fn char_of(code: Int) -> Char {
  if 0 <= code <= 0x10ffff and Char.of(u32(code)) is some(char) { char } else { '\u{fffd}' }
}
