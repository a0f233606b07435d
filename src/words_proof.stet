// Why a text can be simplified in pieces: what a character becomes depends only on that character
// and on what's pending. That it becomes the right thing is only tested.

part of words

// What `simplified` returns.
pub spec fn simple(text: [u8]) -> [u8] { simple_after(Pending {}, text) }

// The rest of a simplified headline, if this is pending and the text is all that follows.
pub spec fn simple_after(pending: Pending, text: [u8]) -> [u8] {
  opaque
  text_after(pending, utf8_chars(text)) + pending_after(pending, utf8_chars(text)).settled().bytes
}

pub spec fn text_after(pending: Pending, codes: [Int]) -> [u8] {
  code = codes.first() else return []
  next = pending.followed_by(char_of(code))
  next.text.bytes + text_after(next.pending, codes[1..])
}

pub spec fn pending_after(pending: Pending, codes: [Int]) -> Pending {
  code = codes.first() else return pending
  pending_after(pending.followed_by(char_of(code)).pending, codes[1..])
}

// Valid text has no code that needs the replacement character.
spec fn char_of(code: Int) -> Char {
  if 0 <= code <= 0x10ffff and Char.of(u32(code)) is some(char) { char } else { '\u{fffd}' }
}

pub proof fn simplifies_in_pieces(pending: Pending, first: [u8], rest: [u8]) {
  require is_utf8(first)
  claim simple_after(pending, first + rest)
    == text_after(pending, utf8_chars(first))
      + simple_after(pending_after(pending, utf8_chars(first)), rest)

  reads_in_pieces(pending, utf8_chars(first), utf8_chars(rest))
}

proof fn reads_in_pieces(pending: Pending, first: [Int], rest: [Int]) {
  decreases first.size

  spec between = pending_after(pending, first)
  claim text_after(pending, first + rest) == text_after(pending, first) + text_after(between, rest)
  claim pending_after(pending, first + rest) == pending_after(between, rest)

  if first.first() is some(code) {
    reads_in_pieces(pending.followed_by(char_of(code)).pending, first[1..], rest)
  }
}
