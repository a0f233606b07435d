// Which different characters are read as the same one. Each character is first taken apart, and
// each of its parts is then read as its twin. words.stet drops the case after that.

import unicode

// Returns the characters that this one is made of, in their usual forms.
pub fn parts_of(char: Char) -> Text {
  if char == tatweel { return "" }
  if may_have_usual_form(char) { unicode.nfkd("{char}") } else { unicode.nfd("{char}") }
}

// To make two characters match, add a row here, and the pair to `twins` in spellings.tests. It then
// holds inside each letter that's made from them too, as for the comma of ț. A letter with two
// cases needs a row for each. ASCII is never looked up, so it can only be on the right.
pub table twin_of(part: Char) -> Char {
  '\u{326}' => cedilla                               // A comma below.
  '\u{66a}' => '%'                                   // Arabic's percent sign.
  '\u{6cc}' => '\u{64a}'                             // Persian's yeh is read as Arabic's,
  '\u{6a9}' => '\u{643}'                             // and so is its kaf.
  '₀'..='₉' => Char('0' + u8(Int(part) - Int('₀')))  // Not the superscripts, which mark footnotes.
  else      => part
}

// Twin marks may have different places in Unicode's order. It lets either a comma below or a
// cedilla change places with each mark that can be held back, so they go ahead of them all.
pub fn goes_before_other_marks(twin: Char) -> Bool { twin == cedilla }

const cedilla: Char = '\u{327}'

// It only stretches an Arabic word.
const tatweel: Char = '\u{640}'

// Other symbols keep their forms, or "shipping™" would become "shippingtm".
fn may_have_usual_form(char: Char) -> Bool {
  if char == 'ℹ' { return false }  // It's the one emoji that Unicode calls a letter.

  unicode.is_letter(char)
    or unicode.is_digit(char)
    or unicode.script(char) is :han  // A radical is a symbol, but looks just like its ideograph.
    or char is '％' | '﹪' | '＄' | '﹩' | '￠' | '￡' | '￥' | '￦'
}
