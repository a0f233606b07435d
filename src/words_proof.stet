// Why a text can be simplified in pieces: what a character becomes depends only on that character
// and on what's pending. That it becomes the right thing is only tested.

part of words

// What `simplified` returns.
pub spec fn simple(text: [u8], reading: Reading) -> [u8] { simple_after(Pending {}, text, reading) }

// The rest of a simplified headline, if this is pending and the text is all that follows.
pub spec fn simple_after(pending: Pending, text: [u8], reading: Reading) -> [u8] {
  opaque
  text_after(pending, utf8_chars(text), reading)
    + pending_after(pending, utf8_chars(text), reading).settled().bytes
}

pub spec fn text_after(pending: Pending, codes: [Int], reading: Reading) -> [u8] {
  code = codes.first() else return []
  next = pending.followed_by(char_of(code), reading)
  next.text.bytes + text_after(next.pending, codes[1..], reading)
}

pub spec fn pending_after(pending: Pending, codes: [Int], reading: Reading) -> Pending {
  code = codes.first() else return pending
  pending_after(pending.followed_by(char_of(code), reading).pending, codes[1..], reading)
}

pub proof fn simplifies_in_pieces(pending: Pending, first: [u8], rest: [u8], reading: Reading) {
  require is_utf8(first)
  claim simple_after(pending, first + rest, reading)
    == text_after(pending, utf8_chars(first), reading)
      + simple_after(pending_after(pending, utf8_chars(first), reading), rest, reading)

  reads_in_pieces(pending, utf8_chars(first), utf8_chars(rest), reading)
}

proof fn reads_in_pieces(pending: Pending, first: [Int], rest: [Int], reading: Reading) {
  decreases first.size

  spec between = pending_after(pending, first, reading)
  claim text_after(pending, first + rest, reading)
    == text_after(pending, first, reading) + text_after(between, rest, reading)
  claim pending_after(pending, first + rest, reading) == pending_after(between, rest, reading)

  if first.first() is some(code) {
    reads_in_pieces(pending.followed_by(char_of(code), reading).pending, first[1..], rest, reading)
  }
}

pub proof fn separate_mentions_are_two(said: [u8], wordings: [List<u8>], at: Int, later: Int) {
  require every wording in wordings { wording.size > 0 }
  claim every first in wordings {
    every second in wordings {
      if appears_at(said, first, at)
          and appears_at(said, second, later)
          and at + first.size - 1 <= later {
        has_two(said, wordings)
      }
    }
  }
}
