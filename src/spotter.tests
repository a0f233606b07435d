import random
import unicode
import ./helpers { chars_with }
import ./words { Pending, signs_for, simplified, simplified_after, spaced }

// Returns whether a whole headline makes only claims that are supported.
fn Spotter.allows(self, headline: Str, is_supported: [Bool]) -> Bool {
  @advance(@start(), simplified(headline, @signs) + [gap], :if_supported(is_supported)) is not none
}

fn is_spotted(headline: Str, wording: Str) -> Bool {
  not Spotter.new([wording], signs_for(wording)).allows(headline, [false])
}

test is_spotted {
  "Free shipping", "free shipping"             => true
  "Mug: FREE -- Shipping™!", "free shipping"   => true
  "free\u{a0}ship\u{ad}ping¹", "Free-Shipping" => true
  "free\u{200b}shipping", "free shipping"      => false
  "ｆｒｅｅ 𝐒hipping", "free shipping"         => true
  "free free shipping", "free shipping"        => true
  "carefree shipping", "free shipping"         => false
  "free fast shipping", "free shipping"        => false
  "Wholesale in Salem", "sale"                 => false
  "beurre salé", "sale"                        => false
  "SOLDE\u{301}", "soldé"                      => true
  "20%off", "% off"                            => true
  "Off-road", "% off"                          => false
  "20％ off", "% off"                          => true
  "Save $5", "$5"                              => true
  "Save 5", "$5"                               => false
  "Save €5", "$5"                              => false
  "５０％ off", "50% off"                      => true
  "150% off", "50% off"                        => false
  "महा सेल", "सेल"                               => true
  "सेला चावल", "सेल"                             => false
  "5€ off", "€ off"                            => true
  "今なら送料無料です", "送料無料"             => true
  "夏のｾｰﾙ中", "セール"                        => true
  "夏のハ\u{3099}ーケ\u{3099}ン", "バーゲン"   => true
  "夏のﾊﾞｰｹﾞﾝ", "バーゲン"                     => true
  "\u{1109}\u{1166}\u{110b}\u{1175}\u{11af}중", "세일" => true
  "スーパーSALE", "sale"                       => true
  "値下げ20%", "値下げ"                        => true
  "ส่งฟรี24ชม", "ส่งฟรี"                           => true
  "วันนี้ส่งฟรีทั่วไทย", "ส่งฟรี"                       => true
  "返\u{2fa6}保証", "返金保証"                 => true
  "خصم 50\u{66a}", "خصم 50%"                   => true
  "مج\u{640}\u{640}اني", "مجاني"               => true
  "Editor\u{2bc}s Choice", "editor's choice"   => true
  "\u{2139}\u{fe0f}Sale", "sale"               => true
  "vâ\u{323}n chuyển", "vận chuyển"            => true
  "ค\u{e49}\u{e38}ม", "คุ้ม"                     => true
  "Mug \u{301}Sale", "sale"                    => true
  "İNDİRİM", "indirim"                         => true
  "FIRSAT", "fırsat"                           => true
  "ΔΩΡΕΑΝ", "δωρεάν"                           => true
  "Cafe\u{301}#\u{301}1", "café #1"            => true
  "Cafe#\u{301}1", "café #1"                   => false
  "1½ Price", "½ price"                        => true
  "½ #Price", "½ price"                        => false
  "#1 #Seller", "#1 seller"                    => false
  "", "sale"                                   => false
}

test "in a script without spaces, a claim may begin or end at any letter or mark" {
  script = each("Han", "Hiragana", "Katakana", "Hangul", "Thai", "Lao", "Khmer", "Myanmar")
  spotter = Spotter.new(["sale"], :gaps)
  latin = Set.of(chars_with("scx=Latin"))
  own = chars_with("scx={script}")
    .filter(char => not latin.has(char) and not unicode.is_digit(char))
  expect own.size > 50
  expect own.filter(char => spotter.allows("{char}sale{char}", [false])) == []
}

test "in other scripts, a letter joins the word that it touches" {
  script = each("Latin", "Greek", "Cyrillic", "Hebrew", "Devanagari", "Tamil")
  spotter = Spotter.new(["sale"], :gaps)
  letters = chars_with("sc={script}").filter(char => unicode.is_letter(char))
  apart = letters.filter(char => not spotter.allows("sale{char}", [false]))

  // Unicode defines U+037A as a space with a mark under it, ŉ as an apostrophe and an n, and
  // U+10781 and U+10782 as raised colons.
  expect apart == match script {
    "Greek" => ['\u{37a}']
    "Latin" => ['ŉ', '\u{10781}', '\u{10782}']
    else => []
  }
}

test "a letter of no script only joins a word if it's a form of an ordinary letter" {
  spotter = Spotter.new(["sale"], :gaps)
  signs = chars_with("sc=Common").filter(char => {
    unicode.is_letter(char)
      and unicode.nfkd("{char}").chars.all(usual => unicode.script(usual) is :common)
  })

  expect signs.size > 20
  expect signs.filter(char => spotter.allows("{char}sale{char}", [false])) == []
}

test "an emoji comes between words" {
  spotter = Spotter.new(["sale"], :gaps)
  emoji = chars_with("Extended_Pictographic")
  expect emoji.filter(char => spotter.allows("a{char}sale{char}a", [false])) == []
}

test "a digit of any script joins the word that it touches" {
  spotter = Spotter.new(["sale"], :gaps)
  expect chars_with("Decimal_Number").filter(digit => not spotter.allows("sale{digit}", [false]))
    == []
}

test "% and each currency sign is a word of its own, which no other sign matches" {
  for sign in chars_with("Currency_Symbol") + ['%'] {
    expect is_spotted("5{sign}off", "{sign} off") and is_spotted("5{sign}off", "off")
    expect not is_spotted("5 off", "{sign} off")
    expect is_spotted("5£ off", "{sign} off") == (sign is '£' | '￡')
  }
}

test "a wide or small form of one of those signs matches the usual form" {
  signs = Set.of((chars_with("Currency_Symbol") + ['%']).map(sign => "{sign}"))
  for char in chars_with("Changes_When_NFKC_Casefolded") {
    usual = unicode.nfkd("{char}")
    if signs.has(usual) { expect is_spotted("5{char} off", "{usual} off") }
  }
}

test "each form of an ideograph matches the usual form" {
  forms = chars_with("Radical") + chars_with("Ideographic")
  expect forms.filter(
    char => simplified("{char}", :gaps) != simplified(unicode.nfkd("{char}"), :gaps)
  ) == []
}

test "other punctuation, symbols and spaces only come between words" {
  kind = each("Punctuation", "Math_Symbol", "Modifier_Symbol", "Other_Symbol", "Separator", "Cc")
  spotter = Spotter.new(["free shipping"], :gaps)
  others = chars_with(kind)
    .filter(char => char is not '%' | '％' | '﹪' | '\u{66a}')
    .filter(char => char is not '⺟' | '⻳' | '⼀'..='⿕')  // These are forms of ideographs.
  expect others.filter(char => spotter.allows("a{char}free{char}shipping{char}a", [false])) == []
}

test "an invisible character can't hide a claim" {
  spotter = Spotter.new(["sale"], :gaps)
  invisible = chars_with("Default_Ignorable_Code_Point")
  expect invisible.filter(char => spotter.allows("{char}sa{char}le{char}", [false])) == []
}

test "a letter is the same in either case, and whether or not its accents are typed apart" {
  for letter in chars_with("Cased_Letter") + chars_with("Hiragana") + chars_with("Katakana") {
    expect simplified(unicode.lower("{letter}"), :gaps) == simplified("{letter}", :gaps)
    expect simplified(unicode.nfd("{letter}"), :gaps) == simplified("{letter}", :gaps)
  }
}

test "each cased letter that isn't an emoji matches its usual form" {
  letters = chars_with("Cased_Letter")
  expect letters.filter(
    char => simplified(unicode.nfkd("{char}"), :gaps) != simplified("{char}", :gaps)
  ) == ['ℹ']
}

// How a word is put in capitals. Turkish keeps the dot of an i, and Greek drops its accents.
fn capital_forms(word: Str) -> List<Text> {
  usual = unicode.upper(word)
  if word.chars.all(char => unicode.script(char) is :greek) {
    letters = unicode.nfd(usual).chars.filter(char => unicode.is_letter(char))
    [usual, letters.map(letter => "{letter}").join("")]
  } else {
    [usual, unicode.upper(word.replace("i", "İ"))]
  }
}

test "a letter matches each language's capital for it" {
  unmatched = chars_with("Cased_Letter").filter(letter => {
    capital_forms("{letter}")
      .any(capital => simplified(capital, :gaps) != simplified("{letter}", :gaps))
  })

  expect unmatched == []
}

test "in other languages, an accent makes a different letter" {
  accented = chars_with(each("sc=Latin", "sc=Cyrillic"))
    .map(letter => unicode.nfd("{letter}"))
    .filter(parts => parts.char_count() > 1 and parts != unicode.nfd("İ"))
  expect accented.size > 50
  expect accented.filter(parts => is_spotted(parts, "{parts.char_list()[0]}")) == []
}

test "any character is the same as the parts that Unicode defines it by" {
  chars = chars_with(each("Mark", "Symbol", "Punctuation", "Number", "Devanagari", "Arabic"))
  expect chars.count(char => spaced("a{char}a", :gaps) != spaced(unicode.nfd("a{char}a"), :gaps))
    == 0
}

// Characters that a reader takes for each other.
const twins: List<(Text, Text)> = [
  ("\u{326}", "\u{327}"),
  ("\u{6cc}", "\u{64a}"),
  ("\u{6a9}", "\u{643}"),
  ("₀", "0"),
  ("₁", "1"),
  ("₂", "2"),
  ("₃", "3"),
  ("₄", "4"),
  ("₅", "5"),
  ("₆", "6"),
  ("₇", "7"),
  ("₈", "8"),
  ("₉", "9"),
]

fn read_the_same(a: Str, b: Str) -> Bool {
  Signs.all.all(signs => spaced(a, signs) == spaced(b, signs))
}

test "a character reads as its twin in any text" (before: Text, after: Text) {
  for (one, twin) in twins {
    expect read_the_same(before + one + after, before + twin + after)
  }
}

test "a character reads as its twin inside each letter or digit that's made from it" {
  for char in chars_with(each("Letter", "Decimal_Number")) {
    parts = unicode.nfkd("{char}")
    for (one, twin) in twins {
      if parts.contains(one) { expect read_the_same("{char}", parts.replace(one, twin)) }
      if parts.contains(twin) { expect read_the_same("{char}", parts.replace(twin, one)) }
    }
  }
}

test "a comma below reads as a cedilla beside any other mark, however Unicode orders them" {
  for mark in chars_with("Mark") {
    for with_comma in ["t\u{326}{mark}", "t{mark}\u{326}"] {
      with_cedilla = with_comma.replace("\u{326}", "\u{327}")
      expect [with_cedilla, unicode.nfc(with_cedilla), unicode.nfc(with_comma)].all(
        form => read_the_same(form, with_comma)
      )
    }
  }
}

test "a twin isn't ignored, or taken for one of another pair" {
  spellings = twins.map(((one, _)) => "t{one}") + ["t"]
  for spelling in spellings {
    expect spellings.filter(other => read_the_same(other, spelling)) == [spelling]
  }
}

test "a superscript digit marks a footnote, and isn't part of a word" {
  expect "⁰¹²³⁴⁵⁶⁷⁸⁹".chars.all(digit => read_the_same("sale{digit}", "sale"))
}

test "with no claims, anything is allowed" (headline: Text) {
  expect Spotter.new([], :gaps).allows(headline, [])
}

test "a text is simplified the same way in pieces" (a: Text, b: Text, signs: Signs) {
  first = simplified_after(Pending {}, a, signs)
  second = simplified_after(first.pending, b, signs)
  expect simplified(a + b, signs) == (first.text + second.text + second.pending.settled()).bytes
}

// What a reader sees in some text, worked out by hand.
table Piece    | written: Str | seen: Str {
  a            | "a"          | "a"
  capital_a    | "A"          | "a"
  wide_a       | "Ａ"         | "a"
  accented     | "É"          | "é"
  accent_apart | "e\u{301}"   | "é"
  e            | "e"          | "e"
  sharp_s      | "ß"          | "ss"
  capital_s    | "S"          | "s"
  digit        | "5"          | "5"
  space        | " "          | " "
  dashes       | "--"         | " "
  trademark    | "™"          | " "
  invisible    | "\u{ad}"     | ""
  percent      | "%"          | " % "
  dollar       | "$"          | " $ "
  wide_dollar  | "＄"         | " $ "
  han          | "安"         | " 安 "
  long_vowel   | "ー"         | " ー "
  thai         | "ฟรี"         | " ฟ ร \u{e35} "
}

fn as_written(pieces: [Piece]) -> Text { pieces.map(piece => piece.written).join("") }

fn as_seen(pieces: [Piece]) -> Text {
  words = pieces.map(piece => piece.seen).join("").words().list().join(" ")
  " {words} "
}

test "it agrees with a plain search of what a reader sees" (seed: u64) {
  var rng = random.new(seed)
  for _ in 0..100 {
    // Each round uses only a few pieces, so that its claims are often made.
    few = List.filled_by(4, _ => Piece.all[rng.below(Piece.all.size)])
    headline = List.filled_by(rng.below(10), _ => few[rng.below(4)])
    claims = List
      .filled_by(3, _ => List.filled_by(1 + rng.below(3), _ => few[rng.below(4)]))
      .filter(pieces => not as_seen(pieces).is_blank())

    spotter = Spotter.new(claims.map(pieces => as_written(pieces)), :gaps)
    for unsupported, pieces in claims {
      is_supported = List.filled_by(claims.size, i => i != unsupported)
      expect spotter.allows(as_written(headline), is_supported)
        == not as_seen(headline).contains(as_seen(pieces))
    }
  }
}

// So few words that claims often overlap and contain each other.
type Word = a | b | ab

fn sentence(words: [Word]) -> Text { words.map(word => word.name).join(" ") }

test "it agrees with a plain search" (claims: List<(Word, List<Word>, Bool)>, words: List<Word>) {
  wordings = claims.map(((first, rest, _)) => sentence([first] + rest.first_items(2)))
  is_supported = claims.map(entry => entry.2)

  var is_clean = true
  for i, wording in wordings {
    if not is_supported[i] and " {sentence(words)} ".contains(" {wording} ") { is_clean = false }
  }

  expect Spotter.new(wordings, :gaps).allows(sentence(words), is_supported) == is_clean
}

fn is_repeated(headline: Str, wordings: [Text]) -> Bool {
  spotter = Spotter.new(wordings, :gaps)
  spotter.advance(spotter.start(), simplified(headline, :gaps) + [gap], :once) is none
}

test is_repeated {
  "Sale", ["sale"]                     => false
  "Sale -- !", ["sale"]                => false
  "Sale, SALE", ["sale"]               => true
  "Sale on Wholesale", ["sale"]        => false
  "Sale", ["sale", "SALE"]             => false
  "%%", ["%"]                          => true
  "a a a", ["a a"]                     => false
  "a a a a", ["a a"]                   => true
  "a b c", ["a b", "b c"]              => false
  "a b c d", ["a b", "b c", "c d"]     => true
  "a b c d e", ["a b c d e", "b"]      => false
  "a b c d e", ["a b c d e", "b", "d"] => true
  "a a", []                            => false
}

test "a repeat is any two mentions that share no word" (seed: u64) {
  var rng = random.new(seed)
  for _ in 0..100 {
    words = List.filled_by(rng.below(8), _ => Word.all[rng.below(3)])
    listed = List.filled_by(3, _ => List.filled_by(1 + rng.below(3), _ => Word.all[rng.below(3)]))

    var mentions = List<(Int, Int)>()
    for wording in listed {
      for at in 0..words.size {
        if words[at..].first_items(wording.size) == wording {
          mentions.push((at, at + wording.size))
        }
      }
    }

    expect is_repeated(sentence(words), listed.map(wording => sentence(wording)))
      == mentions.any(((_, end)) => mentions.any(((start, _)) => end <= start))
  }
}
