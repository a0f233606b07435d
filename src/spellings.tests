// Which different characters are read as the same one.

import unicode
import ./helpers { any_covers, chars_with, covers, mug, texts }
import ./signs { Reading }
import ./words { simplified, spaced }

test covers {
  "free shipping", "ｆｒｅｅ 𝐒hipping"                 => true
  "soldé", "SOLDE\u{301}"                              => true
  "セール", "夏のｾｰﾙ中"                                => true
  "バーゲン", "夏のハ\u{3099}ーケ\u{3099}ン"           => true
  "バーゲン", "夏のﾊﾞｰｹﾞﾝ"                             => true
  "세일", "\u{1109}\u{1166}\u{110b}\u{1175}\u{11af}중" => true
  "返金保証", "返\u{2fa6}保証"                         => true
  "خصم 50%", "خصم 50\u{66a}"                           => true
  "مجاني", "مج\u{640}\u{640}اني"                       => true
  "sale", "\u{2139}\u{fe0f}Sale"                       => true
  "sale", "Sale₂"                                      => false
}

test "a claim needs support in a spelling that reads the same" {
  claimed: List<Text> = ["CO2 neutral", "pre\u{21b}", "را\u{6cc}گان", "\u{6a9}م"]
  name = each("CO₂ Neutral Tee", "CO2 Neutral²", "PRE\u{162} MIC", "را\u{64a}گان", "\u{643}م")
  expect any_covers(claimed, name)
  expect not any_covers(claimed, "Pret a Porter")
}

test "a subscript digit in a claim is part of its word" {
  expect covers("CO₂ neutral", "CO2 Neutral Tee")
  expect not covers("CO₂ neutral", "Acme Co. Neutral Tee")
}

test "a list finds a mention whose subscript digit is in another phrase" {
  expect texts(`once "CO2"  headline = "Low CO2" [", Less CO" "₂"]`, mug(), 30) == ["Low CO2"]
}

// Characters that a reader takes for each other.
const twins: List<(Text, Text)> = [
  ("\u{326}", "\u{327}"),
  ("\u{6cc}", "\u{64a}"),
  ("\u{6a9}", "\u{643}"),
  ("₀", "0"),
  ("₁", "1"),
  ("₂", "2"),
  ("₃", "3"),
  ("₄", "4"),
  ("₅", "5"),
  ("₆", "6"),
  ("₇", "7"),
  ("₈", "8"),
  ("₉", "9"),
]

fn read_the_same(a: Str, b: Str) -> Bool {
  Reading.all.all(reading => spaced(a, reading) == spaced(b, reading))
}

test "a character reads as its twin in any text" (before: Text, after: Text) {
  for (one, twin) in twins {
    expect read_the_same(before + one + after, before + twin + after)
  }
}

test "a character reads as its twin inside each letter or digit that's made from it" {
  for char in chars_with(each("Letter", "Decimal_Number")) {
    parts = unicode.nfkd("{char}")
    for (one, twin) in twins {
      if parts.contains(one) { expect read_the_same("{char}", parts.replace(one, twin)) }
      if parts.contains(twin) { expect read_the_same("{char}", parts.replace(twin, one)) }
    }
  }
}

test "a comma below reads as a cedilla beside any other mark, however Unicode orders them" {
  for mark in chars_with("Mark") {
    for with_comma in ["t\u{326}{mark}", "t{mark}\u{326}"] {
      with_cedilla = with_comma.replace("\u{326}", "\u{327}")
      expect [with_cedilla, unicode.nfc(with_cedilla), unicode.nfc(with_comma)].all(
        form => read_the_same(form, with_comma)
      )
    }
  }
}

test "a twin isn't ignored, or taken for one of another pair" {
  spellings = twins.map(((one, _)) => "t{one}") + ["t"]
  for spelling in spellings {
    expect spellings.filter(other => read_the_same(other, spelling)) == [spelling]
  }
}

test "a superscript digit marks a footnote, and isn't part of a word" {
  expect "⁰¹²³⁴⁵⁶⁷⁸⁹".chars.all(digit => read_the_same("sale{digit}", "sale"))
}

test "each form of an ideograph matches the usual form" {
  forms = chars_with("Radical") + chars_with("Ideographic")
  expect forms.filter(
    char => simplified("{char}", :no_signs) != simplified(unicode.nfkd("{char}"), :no_signs)
  ) == []
}

test "each cased letter that isn't an emoji matches its usual form" {
  letters = chars_with("Cased_Letter")
  expect letters.filter(
    char => simplified(unicode.nfkd("{char}"), :no_signs) != simplified("{char}", :no_signs)
  ) == ['ℹ']
}

test "any character is the same as the parts that Unicode defines it by" {
  chars = chars_with(each("Mark", "Symbol", "Punctuation", "Number", "Devanagari", "Arabic"))
  expect chars.count(
    char => spaced("a{char}a", :no_signs) != spaced(unicode.nfd("a{char}a"), :no_signs)
  ) == 0
}

test "an Arabic mark that has a tatweel built in splits its word" {
  expect read_the_same("ب\u{fe77}ب", "ب ب")
}
