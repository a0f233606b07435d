// What counts as the words of a headline or a wording. signs.stet says which signs are words, and
// spellings.stet which characters are read as the same one.

part words_proof

import unicode
import ./code_points { char_of }
import ./signs { Reading, reading_for }
import ./spellings { goes_before_other_marks, parts_of, twin_of }

// Stands for any run of spaces and punctuation, and for both ends of the headline.
pub const gap: u8 = ' '

pub fn has_a_word(wording: Str) -> Bool {
  simplified(wording, Reading.of(wording)).any(byte => byte != gap)
}

// A headline makes a claim if it has the claim's words, whole and in a row.
pub spec fn makes(headline: [u8], wording: [u8]) -> Bool {
  reading = reading_for(wording)
  words_in(headline, reading).contains(words_in(wording, reading))
}

// Whether some words have two mentions that share no word. All are as `words_in` gives them, so the
// gap that ends one mention may begin the next.
pub spec fn has_two(said: [u8], wordings: [List<u8>]) -> Bool {
  any between in 0..said.size {
    has_one(said[..between + 1], wordings) and has_one(said[between..], wordings)
  }
}

pub spec fn has_one(said: [u8], wordings: [List<u8>]) -> Bool {
  any wording in wordings { said.contains(wording) }
}

// The simplified words, with one gap between them and one at each end.
pub spec fn words_in(text: [u8], reading: Reading) -> [u8] {
  claim result.first() == gap and result.last() == gap

  extended([gap], simple(text, reading) + [gap])
}

// Adds some bytes to a text, leaving out each gap that follows another.
pub spec fn extended(text: [u8], more: [u8]) -> [u8] {
  claim text.is_prefix_of(result)

  last = more.last() else return text
  with_byte(extended(text, more[..more.size - 1]), last)
}

pub spec fn with_byte(text: [u8], byte: u8) -> [u8] {
  if byte == gap and text.last() == gap { text } else { text + [byte] }
}

// Returns the simplified words, with one gap between them and one at each end.
pub fn spaced(text: Str, reading: Reading) -> List<u8> {
  claim result == words_in(text, reading)

  var bytes: List<u8> = [gap]
  for byte in simplified(text, reading) + [gap] {
    if byte != gap or bytes.last() != gap { bytes.push(byte) }
  }

  bytes
}

// What a text leaves open, since the next piece of the headline may add marks to its last letter.
pub data Pending {
  base: Base = :no_letter,
  marks: Text = "",  // These are held back until they can be put in order.
}

// What the next mark would be on.
pub type Base = no_letter | letter_i | greek_letter | other_letter

fn base_for(letter: Char) -> Base {
  if letter == 'i' { return :letter_i }
  if unicode.script(letter) is :greek { :greek_letter } else { :other_letter }
}

// Whether the mark makes a different word. It doesn't if it comes and goes with the case.
table mark_matters(base: Base, mark: Char) -> Bool {
  :no_letter    | _         => false
  :letter_i     | '\u{307}' => false  // In Turkish, a capital i has a dot.
  :greek_letter | _         => false  // Greek has no accents in capitals.
  _             | _         => true
}

pub data Piece { text: Text, pending: Pending }

// No letter needs more. Without a limit, a row of choices among marks would leave exponentially
// many different things pending.
const max_pending_marks = 4

// Removes the differences that don't change what a text claims.
pub fn simplified(text: Str, reading: Reading) -> List<u8> {
  claim result == simple(text, reading)

  piece = simplified_after(Pending {}, text, reading)
  (piece.text + piece.pending.settled()).into_bytes()
}

// Simplifies one piece of a headline, given what the pieces before it have left pending.
pub fn simplified_after(pending: Pending, text: Str, reading: Reading) -> Piece {
  claim result.text.bytes == text_after(pending, utf8_chars(text), reading)
  claim result.pending == pending_after(pending, utf8_chars(text), reading)

  var piece = Piece { text: "", pending }
  for char in text.chars {
    invariant piece.text.bytes + text_after(piece.pending, utf8_chars(_rest), reading)
      == text_after(pending, utf8_chars(text), reading)
    invariant pending_after(piece.pending, utf8_chars(_rest), reading)
      == pending_after(pending, utf8_chars(text), reading)

    next = piece.pending.followed_by(char, reading)
    piece.text.add(next.text)
    piece.pending = next.pending
  }

  piece
}

fn Pending.followed_by(self, char: Char, reading: Reading) -> Piece {
  if reading.sign_of(char) is some(sign) {
    return Piece { text: "{@settled()} {sign} ", pending: Pending {} }
  }

  var piece = Piece { text: "", pending: self }
  if Int(char) < 128 {
    piece.add(char)
  } else {
    for part in parts_of(char).chars { piece.add(twin_of(part)) }
  }

  piece
}

// Returns what the pending marks add to the text if no more follow.
pub fn Pending.settled(self) -> Text {
  var piece = Piece { text: "", pending: self }
  piece.settle()
  piece.text
}

fn Piece.add(edit self, char: Char) {
  if role_of(char) is :invisible { return }
  if goes_before_other_marks(char) { return @write(char) }

  if may_change_places(char) and @pending.marks.char_count() < max_pending_marks {
    @pending.marks.push_char(char)
  } else {
    @settle()
    @write(char)
  }
}

fn Piece.settle(edit self) {
  if @pending.marks.is_empty() { return }

  for mark in unicode.nfd(replace(edit @pending.marks, "")).chars { @write(mark) }
}

// Case is dropped last, since that turns one mark, Greek's subscript iota, into a letter.
fn Piece.write(edit self, char: Char) {
  if Int(char) < 128 { return @write_caseless(char.lower_ascii()) }
  if char == 'ı' { return @write_caseless('i') }  // Either may be the small form of I.
  for caseless in unicode.fold_full("{char}").chars { @write_caseless(caseless) }
}

fn Piece.write_caseless(edit self, char: Char) {
  role = role_of(char)
  if role is :in_word and is_mark(char) {
    if mark_matters(@pending.base, char) { @text.push_char(char) }
    return
  }

  match role {
    :invisible => {}
    :between_words => @text.push(gap)
    :in_word => @text.push_char(char)
    :whole_word => @text.add(" {char} ")
  }

  @pending.base = if role is :in_word { base_for(char) } else { :no_letter }
}

fn is_mark(char: Char) -> Bool { unicode.category(char) is :nonspacing_mark | :spacing_mark }

// Whether Unicode sorts this mark among its neighbors, as it does a dot below and an accent above.
// If so, it also swaps the marks that it sorts last and first when this one is between them.
fn may_change_places(char: Char) -> Bool {
  is_mark(char) and not unicode.nfd("\u{345}{char}\u{334}").starts_with("\u{345}")
}

type Role = in_word | whole_word | between_words | invisible

fn role_of(char: Char) -> Role {
  if char is 'a'..='z' | 'A'..='Z' | '0'..='9' { return :in_word }
  if char is '%' | '$' { return :whole_word }
  if Int(char) < 128 { return :between_words }
  if unicode.is_default_ignorable(char) { return :invisible }

  category = unicode.category(char)
  if category is :currency_symbol { return :whole_word }
  if category is :decimal_number { return :in_word }

  if not (is_mark(char) or unicode.is_letter(char)) { return :between_words }
  if runs_words_together(char) { return :whole_word }

  // A letter of no script reads as punctuation, as the apostrophe U+02BC does.
  if unicode.script(char) is :common { :between_words } else { :in_word }
}

// In these scripts a word needn't end at a space, so a claim may begin or end anywhere.
fn runs_words_together(char: Char) -> Bool {
  // Unicode gives no script to the signs that several of them share, such as the ー in スーパー.
  if char is '\u{3000}'..='\u{30ff}' { return true }

  script = unicode.script(char)
  script is :han | :hiragana | :katakana | :hangul | :thai | :lao | :khmer | :myanmar
}
