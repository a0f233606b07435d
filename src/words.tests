// Where words begin and end, and how case and marks affect them.

import random
import unicode
import /adfit { Grammar }
import ./helpers { chars_with, covers, mug, texts }

// Whether a text has a wording's words, whole and in a row. It's what `covers` finds, but quick
// enough to try on each character of a script.
fn has_words(text: Str, wording: Str) -> Bool {
  reading = Reading.of(wording)
  spaced(text, reading).contains(spaced(wording, reading))
}

test covers {
  "free shipping", "Free shipping"             => true
  "free shipping", "Mug: FREE -- Shipping™!"   => true
  "Free-Shipping", "free\u{a0}ship\u{ad}ping¹" => true
  "free shipping", "free\u{200b}shipping"      => false
  "free shipping", "free free shipping"        => true
  "free shipping", "carefree shipping"         => false
  "free shipping", "free fast shipping"        => false
  "sale", "Wholesale in Salem"                 => false
  "sale", "beurre salé"                        => false
  "सेल", "महा सेल"                               => true
  "सेल", "सेला चावल"                             => false
  "送料無料", "今なら送料無料です"             => true
  "sale", "スーパーSALE"                       => true
  "値下げ", "値下げ20%"                        => true
  "ส่งฟรี", "ส่งฟรี24ชม"                           => true
  "ส่งฟรี", "วันนี้ส่งฟรีทั่วไทย"                       => true
  "editor's choice", "Editor\u{2bc}s Choice"   => true
  "vận chuyển", "vâ\u{323}n chuyển"            => true
  "คุ้ม", "ค\u{e49}\u{e38}ม"                     => true
  "sale", "Mug \u{301}Sale"                    => true
  "indirim", "İNDİRİM"                         => true
  "fırsat", "FIRSAT"                           => true
  "δωρεάν", "ΔΩΡΕΑΝ"                           => true
  "free shipping", "FREE-Shipping!"            => true
  "free shipping", "Sugar-Free, Shipping Now"  => true
  "free shipping", "FreeShipping"              => false
  "sale", "Wholesale"                          => false
  "sale", "Garage Sale Sign"                   => true
  "sale", "Sale50"                             => false
  "USA", "U.S.A."                              => false
}

test "an empty text has no wording's words" { expect not has_words("", "sale") }

test "in a script without spaces, a claim may begin or end at any letter or mark" {
  script = each("Han", "Hiragana", "Katakana", "Hangul", "Thai", "Lao", "Khmer", "Myanmar")
  latin = Set.of(chars_with("scx=Latin"))
  own = chars_with("scx={script}")
    .filter(char => not latin.has(char) and not unicode.is_digit(char))
  expect own.size > 50
  expect own.filter(char => not has_words("{char}sale{char}", "sale")) == []
}

test "in other scripts, a letter joins the word that it touches" {
  script = each("Latin", "Greek", "Cyrillic", "Hebrew", "Devanagari", "Tamil")
  letters = chars_with("sc={script}").filter(char => unicode.is_letter(char))
  apart = letters.filter(char => has_words("sale{char}", "sale"))

  // Unicode defines U+037A as a space with a mark under it, ŉ as an apostrophe and an n, and
  // U+10781 and U+10782 as raised colons.
  expect apart == match script {
    "Greek" => ['\u{37a}']
    "Latin" => ['ŉ', '\u{10781}', '\u{10782}']
    else => []
  }
}

test "a letter of no script only joins a word if it's a form of an ordinary letter" {
  signs = chars_with("sc=Common").filter(char => {
    unicode.is_letter(char)
      and unicode.nfkd("{char}").chars.all(usual => unicode.script(usual) is :common)
  })

  expect signs.size > 20
  expect signs.filter(char => not has_words("{char}sale{char}", "sale")) == []
}

test "an emoji comes between words" {
  emoji = chars_with("Extended_Pictographic")
  expect emoji.filter(char => not has_words("a{char}sale{char}a", "sale")) == []
}

test "a digit of any script joins the word that it touches" {
  expect chars_with("Decimal_Number").filter(digit => has_words("sale{digit}", "sale")) == []
}

test "other punctuation, symbols and spaces only come between words" {
  kind = each("Punctuation", "Math_Symbol", "Modifier_Symbol", "Other_Symbol", "Separator", "Cc")
  others = chars_with(kind)
    .filter(char => char is not '%' | '％' | '﹪' | '\u{66a}')
    .filter(char => char is not '⺟' | '⻳' | '⼀'..='⿕')  // These are forms of ideographs.
  expect others.filter(char => not has_words("a{char}free{char}shipping{char}a", "free shipping"))
    == []
}

test "an invisible character can't hide a claim" {
  invisible = chars_with("Default_Ignorable_Code_Point")
  expect invisible.filter(char => not has_words("{char}sa{char}le{char}", "sale")) == []
}

test "a letter is the same in either case, and whether or not its accents are typed apart" {
  for letter in chars_with("Cased_Letter") + chars_with("Hiragana") + chars_with("Katakana") {
    expect simplified(unicode.lower("{letter}"), :no_signs) == simplified("{letter}", :no_signs)
    expect simplified(unicode.nfd("{letter}"), :no_signs) == simplified("{letter}", :no_signs)
  }
}

// How a word is put in capitals. Turkish keeps the dot of an i, and Greek drops its accents.
fn capital_forms(word: Str) -> List<Text> {
  usual = unicode.upper(word)
  if word.chars.all(char => unicode.script(char) is :greek) {
    letters = unicode.nfd(usual).chars.filter(char => unicode.is_letter(char))
    [usual, letters.map(letter => "{letter}").join("")]
  } else {
    [usual, unicode.upper(word.replace("i", "İ"))]
  }
}

test "a letter matches each language's capital for it" {
  unmatched = chars_with("Cased_Letter").filter(letter => {
    capital_forms("{letter}")
      .any(capital => simplified(capital, :no_signs) != simplified("{letter}", :no_signs))
  })

  expect unmatched == []
}

test "in other languages, an accent makes a different letter" {
  accented = chars_with(each("sc=Latin", "sc=Cyrillic"))
    .map(letter => unicode.nfd("{letter}"))
    .filter(parts => parts.char_count() > 1 and parts != unicode.nfd("İ"))
  expect accented.size > 50
  expect accented.filter(parts => has_words(parts, "{parts.char_list()[0]}")) == []
}

test "a text is simplified the same way in pieces" (a: Text, b: Text, reading: Reading) {
  first = simplified_after(Pending {}, a, reading)
  second = simplified_after(first.pending, b, reading)
  expect simplified(a + b, reading) == (first.text + second.text + second.pending.settled()).bytes
}

// A letter, and some marks that it can take.
const marked_letters: List<(Text, Text)> = [
  ("o", "\u{301}\u{302}\u{31b}\u{323}"),
  ("ค", "\u{e38}\u{e49}"),
  ("ج", "\u{64e}\u{651}"),
  ("ש", "\u{5b8}\u{5bc}\u{5bd}\u{5c1}"),
]

test "a claim matches each order of its marks that means the same, even across phrases" (
  seed: u64,
) {
  var rng = random.new(seed)
  for (letter, written) in marked_letters {
    marks = written.chars.map(mark => "{mark}")
    words = letter + List.filled_by(4, _ => marks[rng.below(marks.size)]).join("")
    options = marks.map(mark => "\"{mark}\"").join(" | ")
    source = "flag backed  mark = {options}  headline = \"{letter}\" mark mark mark mark"
    expect texts("{source} claim \"{words}\" if backed", mug(), 9)
      == texts(source, mug(), 9).filter(text => unicode.nfc(text) != unicode.nfc(words))
  }
}

test "a long row of choices among marks is counted without listing them" {
  row = " (\"\u{301}\" | \"\u{323}\")".repeat(60)
  grammar = Grammar.compile(`flag backed  claim "sale" if backed  headline = "o"` + row)
  expect grammar.headlines(mug(), 61).count() == 1 << 60
}
