// What counts as the words of a headline or a claim.

part words_proof

import unicode

// Stands for any run of spaces and punctuation, and for both ends of the headline.
pub const gap: u8 = ' '

pub fn has_a_word(text: Str) -> Bool { simplified(text).any(byte => byte != gap) }

// A headline makes a claim if it has the claim's words, whole and in a row.
pub spec fn makes(headline: [u8], wording: [u8]) -> Bool {
  words_in(headline).contains(words_in(wording))
}

// The simplified words, with one gap between them and one at each end.
pub spec fn words_in(text: [u8]) -> [u8] {
  claim result.first() == gap and result.last() == gap

  extended([gap], simple(text) + [gap])
}

// Adds some bytes to a text, leaving out each gap that follows another.
pub spec fn extended(text: [u8], more: [u8]) -> [u8] {
  claim text.is_prefix_of(result)

  last = more.last() else return text
  with_byte(extended(text, more[..more.size - 1]), last)
}

pub spec fn with_byte(text: [u8], byte: u8) -> [u8] {
  if byte == gap and text.last() == gap { text } else { text + [byte] }
}

// Returns the simplified words, with one gap between them and one at each end.
pub fn spaced(text: Str) -> List<u8> {
  claim result == words_in(text)

  var bytes: List<u8> = [gap]
  for byte in simplified(text) + [gap] {
    if byte != gap or bytes.last() != gap { bytes.push(byte) }
  }

  bytes
}

// Removes the differences that don't change what a text claims. It looks at one character at a
// time, so simplifying a headline's pieces gives the same bytes as simplifying all of it.
pub fn simplified(text: Str) -> List<u8> {
  claim result == simple(text)

  var plain = ""
  for char in text.chars {
    invariant plain.bytes + simple(_rest) == simple(text)

    if may_have_plainer_form(char) {
      add_chars(edit plain, plainer_form(char))
    } else {
      add_char(edit plain, char.lower_ascii())
    }
  }

  plain.into_bytes()
}

fn plainer_form(char: Char) -> Text {
  match char {
    '\u{640}' => ""   // Arabic's tatweel only stretches a word.
    '\u{66a}' => "%"  // Arabic's percent sign.
    'ℹ' => " "        // The one emoji that Unicode calls a letter.
    else => unicode.fold_full(unicode.nfkd("{char}"))
  }
}

// Other symbols aren't decomposed, or "shipping™" would become "shippingtm".
fn may_have_plainer_form(char: Char) -> Bool {
  if Int(char) < 128 { return false }
  unicode.is_letter(char)
    or unicode.is_digit(char)
    or unicode.script(char) is :han  // A radical is a symbol, but looks just like its ideograph.
    or char is '％' | '﹪' | '\u{66a}' | '＄' | '﹩' | '￠' | '￡' | '￥' | '￦'
    or char is '\u{345}'  // Greek's subscript iota is the one mark that has a case.
}

fn add_chars(edit text: Text, chars: Str) {
  claim text.bytes == (old text).bytes + by_roles(chars)

  for char in chars.chars {
    invariant text.bytes + by_roles(_rest) == (old text).bytes + by_roles(chars)

    add_char(edit text, char)
  }
}

fn add_char(edit text: Text, char: Char) {
  claim text.bytes == (old text).bytes + by_role(char)

  match role_of(char) {
    :invisible => {}
    :between_words => text.push(gap)
    :in_word => text.push_char(char)
    :whole_word => text.add(" {char} ")
  }
}

type Role = in_word | whole_word | between_words | invisible

fn role_of(char: Char) -> Role {
  if char is 'a'..='z' | 'A'..='Z' | '0'..='9' { return :in_word }
  if char is '%' | '$' { return :whole_word }
  if Int(char) < 128 { return :between_words }
  if unicode.is_default_ignorable(char) { return :invisible }

  category = unicode.category(char)
  if category is :currency_symbol { return :whole_word }
  if category is :decimal_number { return :in_word }

  is_mark = category is :nonspacing_mark | :spacing_mark
  if not (is_mark or unicode.is_letter(char)) { return :between_words }
  if runs_words_together(char) { return :whole_word }

  // A letter of no script reads as punctuation, as the apostrophe U+02BC does.
  if unicode.script(char) is :common { :between_words } else { :in_word }
}

// In these scripts a word needn't end at a space, so a claim may begin or end anywhere.
fn runs_words_together(char: Char) -> Bool {
  // Unicode gives no script to the signs that several of them share, such as the ー in スーパー.
  if char is '\u{3000}'..='\u{30ff}' { return true }

  script = unicode.script(char)
  script is :han | :hiragana | :katakana | :hangul | :thai | :lao | :khmer | :myanmar
}
