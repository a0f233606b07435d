// Why a text can be simplified in pieces: what a character becomes depends on that character alone.
// Which characters are letters, and what their plainer forms are, is only tested.

part of words

// What `simplified` returns.
pub spec fn simple(text: [u8]) -> [u8] {
  opaque
  utf8_chars(text).flat_map(code => simple_char(code))
}

spec fn simple_char(code: Int) -> [u8] {
  char = char_of(code) else return []
  if may_have_plainer_form(char) {
    by_roles(plainer_form(char))
  } else {
    by_role(char.lower_ascii())
  }
}

spec fn char_of(code: Int) -> Char? {
  if 0 <= code <= 0x10ffff { Char.of(u32(code)) } else { none }
}

spec fn by_roles(text: [u8]) -> [u8] {
  utf8_chars(text).flat_map(code => if char_of(code) is some(char) { by_role(char) } else { [] })
}

spec fn by_role(char: Char) -> [u8] {
  match role_of(char) {
    :invisible => []
    :between_words => [gap]
    :in_word => "{char}".bytes
    :whole_word => " {char} ".bytes
  }
}

pub proof fn simplifies_in_pieces(first: [u8], rest: [u8]) {
  require is_utf8(first)
  claim simple(first + rest) == simple(first) + simple(rest)
}
