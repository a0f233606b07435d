import random
import ./words { simplified }

// Returns whether a whole headline has only the wordings that are supported.
fn Spotter.allows(self, headline: Str, is_supported: [Bool]) -> Bool {
  @advance(@start(), simplified(headline, @reading) + [gap], :if_supported(is_supported))
    is not none
}

test "with no wordings, anything is allowed" (headline: Text) {
  expect Spotter.new([], :no_signs).allows(headline, [])
}

// What a reader sees in some text, worked out by hand.
table Piece    | written: Str | seen: Str {
  a            | "a"          | "a"
  capital_a    | "A"          | "a"
  wide_a       | "Ａ"         | "a"
  accented     | "É"          | "é"
  accent_apart | "e\u{301}"   | "é"
  e            | "e"          | "e"
  sharp_s      | "ß"          | "ss"
  capital_s    | "S"          | "s"
  digit        | "5"          | "5"
  space        | " "          | " "
  dashes       | "--"         | " "
  trademark    | "™"          | " "
  invisible    | "\u{ad}"     | ""
  percent      | "%"          | " % "
  dollar       | "$"          | " $ "
  wide_dollar  | "＄"         | " $ "
  han          | "安"         | " 安 "
  long_vowel   | "ー"         | " ー "
  thai         | "ฟรี"         | " ฟ ร \u{e35} "
}

fn as_written(pieces: [Piece]) -> Text { pieces.map(piece => piece.written).join("") }

fn as_seen(pieces: [Piece]) -> Text {
  words = pieces.map(piece => piece.seen).join("").words().list().join(" ")
  " {words} "
}

test "it agrees with a plain search of what a reader sees" (seed: u64) {
  var rng = random.new(seed)
  for _ in 0..100 {
    // Each round uses only a few pieces, so that its claims are often made.
    few = List.filled_by(4, _ => Piece.all[rng.below(Piece.all.size)])
    headline = List.filled_by(rng.below(10), _ => few[rng.below(4)])
    claims = List
      .filled_by(3, _ => List.filled_by(1 + rng.below(3), _ => few[rng.below(4)]))
      .filter(pieces => not as_seen(pieces).is_blank())

    spotter = Spotter.new(claims.map(pieces => as_written(pieces)), :no_signs)
    for unsupported, pieces in claims {
      is_supported = List.filled_by(claims.size, i => i != unsupported)
      expect spotter.allows(as_written(headline), is_supported)
        == not as_seen(headline).contains(as_seen(pieces))
    }
  }
}

// So few words that wordings often overlap and contain each other.
type Word = a | b | ab

fn sentence(words: [Word]) -> Text { words.map(word => word.name).join(" ") }

test "it agrees with a plain search" (claims: List<(Word, List<Word>, Bool)>, words: List<Word>) {
  wordings = claims.map(((first, rest, _)) => sentence([first] + rest.first_items(2)))
  is_supported = claims.map(entry => entry.2)

  var is_clean = true
  for i, wording in wordings {
    if not is_supported[i] and " {sentence(words)} ".contains(" {wording} ") { is_clean = false }
  }

  expect Spotter.new(wordings, :no_signs).allows(sentence(words), is_supported) == is_clean
}

fn is_repeated(headline: Str, wordings: [Text]) -> Bool {
  spotter = Spotter.new(wordings, :no_signs)
  spotter.advance(spotter.start(), simplified(headline, :no_signs) + [gap], :once) is none
}

test is_repeated {
  "Sale", ["sale"]                     => false
  "Sale -- !", ["sale"]                => false
  "Sale, SALE", ["sale"]               => true
  "Sale on Wholesale", ["sale"]        => false
  "Sale", ["sale", "SALE"]             => false
  "%%", ["%"]                          => true
  "a a a", ["a a"]                     => false
  "a a a a", ["a a"]                   => true
  "a b c", ["a b", "b c"]              => false
  "a b c d", ["a b", "b c", "c d"]     => true
  "a b c d e", ["a b c d e", "b"]      => false
  "a b c d e", ["a b c d e", "b", "d"] => true
  "a a", []                            => false
}

test "a repeat is any two mentions that share no word" (seed: u64) {
  var rng = random.new(seed)
  for _ in 0..100 {
    words = List.filled_by(rng.below(8), _ => Word.all[rng.below(3)])
    listed = List.filled_by(3, _ => List.filled_by(1 + rng.below(3), _ => Word.all[rng.below(3)]))

    var mentions = List<(Int, Int)>()
    for wording in listed {
      for at in 0..words.size {
        if words[at..].first_items(wording.size) == wording {
          mentions.push((at, at + wording.size))
        }
      }
    }

    expect is_repeated(sentence(words), listed.map(wording => sentence(wording)))
      == mentions.any(((_, end)) => mentions.any(((start, _)) => end <= start))
  }
}
