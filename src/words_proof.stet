// Why a text can be simplified in pieces: what a character becomes depends only on that character
// and on what's pending. That it becomes the right thing is only tested.

part of words

// What `signs_for` returns.
pub spec fn reading_for(wording: [u8]) -> Signs {
  if has_symbol(wording) { return :all_signs }
  if has_number_sign(wording) { :number_signs } else { :gaps }
}

spec fn has_symbol(text: [u8]) -> Bool {
  any code in utf8_chars(text) { symbol_of(char_of(code)) is not none }
}

spec fn has_number_sign(text: [u8]) -> Bool {
  any code in utf8_chars(text) { number_sign_of(char_of(code)) is not none }
}

// What `simplified` returns.
pub spec fn simple(text: [u8], signs: Signs) -> [u8] { simple_after(Pending {}, text, signs) }

// The rest of a simplified headline, if this is pending and the text is all that follows.
pub spec fn simple_after(pending: Pending, text: [u8], signs: Signs) -> [u8] {
  opaque
  text_after(pending, utf8_chars(text), signs)
    + pending_after(pending, utf8_chars(text), signs).settled().bytes
}

pub spec fn text_after(pending: Pending, codes: [Int], signs: Signs) -> [u8] {
  code = codes.first() else return []
  next = pending.followed_by(char_of(code), signs)
  next.text.bytes + text_after(next.pending, codes[1..], signs)
}

pub spec fn pending_after(pending: Pending, codes: [Int], signs: Signs) -> Pending {
  code = codes.first() else return pending
  pending_after(pending.followed_by(char_of(code), signs).pending, codes[1..], signs)
}

pub proof fn simplifies_in_pieces(pending: Pending, first: [u8], rest: [u8], signs: Signs) {
  require is_utf8(first)
  claim simple_after(pending, first + rest, signs)
    == text_after(pending, utf8_chars(first), signs)
      + simple_after(pending_after(pending, utf8_chars(first), signs), rest, signs)

  reads_in_pieces(pending, utf8_chars(first), utf8_chars(rest), signs)
}

proof fn reads_in_pieces(pending: Pending, first: [Int], rest: [Int], signs: Signs) {
  decreases first.size

  spec between = pending_after(pending, first, signs)
  claim text_after(pending, first + rest, signs)
    == text_after(pending, first, signs) + text_after(between, rest, signs)
  claim pending_after(pending, first + rest, signs) == pending_after(between, rest, signs)

  if first.first() is some(code) {
    reads_in_pieces(pending.followed_by(char_of(code), signs).pending, first[1..], rest, signs)
  }
}

pub proof fn separate_mentions_are_two(said: [u8], wordings: [List<u8>], at: Int, later: Int) {
  require every wording in wordings { wording.size > 0 }
  claim every first in wordings {
    every second in wordings {
      if appears_at(said, first, at)
          and appears_at(said, second, later)
          and at + first.size - 1 <= later {
        has_two(said, wordings)
      }
    }
  }
}
