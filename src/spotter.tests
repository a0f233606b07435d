fn makes(headline: Str, wording: Str) -> Bool {
  not Spotter.new([wording]).allows(headline, [false])
}

test makes {
  "Free shipping", "free shipping"             => true
  "Mug: FREE -- Shipping™!", "free shipping"   => true
  "free\u{a0}ship\u{ad}ping¹", "Free-Shipping" => true
  "free\u{200b}shipping", "free shipping"      => false
  "ｆｒｅｅ 𝐒hipping", "free shipping"         => true
  "free free shipping", "free shipping"        => true
  "carefree shipping", "free shipping"         => false
  "free fast shipping", "free shipping"        => false
  "Wholesale in Salem", "sale"                 => false
  "beurre salé", "sale"                        => false
  "SOLDE\u{301}", "soldé"                      => true
  "20%off", "% off"                            => true
  "Off-road", "% off"                          => false
  "5€ off", "€ off"                            => true
  "今なら送料無料です", "送料無料"             => true
  "夏のｾｰﾙ中", "セール"                        => true
  "夏のハ\u{3099}ーケ\u{3099}ン", "バーゲン"   => true
  "夏のﾊﾞｰｹﾞﾝ", "バーゲン"                     => true
  "\u{1109}\u{1166}\u{110b}\u{1175}\u{11af}중", "세일" => true
  "", "sale"                                   => false
}

test "with no claims, anything is allowed" (headline: Text) {
  expect Spotter.new([]).allows(headline, [])
}

test "a text is simplified the same way in pieces" (a: Text, b: Text) {
  expect simplified(a + b) == simplified(a) + simplified(b)
}

// So few words that claims often overlap and contain each other.
type Word = a | b | ab

fn sentence(words: [Word]) -> Text { words.map(word => word.name).join(" ") }

test "it agrees with a plain search" (claims: List<(Word, List<Word>, Bool)>, words: List<Word>) {
  wordings = claims.map(((first, rest, _)) => sentence([first] + rest.first_items(2)))
  is_supported = claims.map(entry => entry.2)

  var is_clean = true
  for i, wording in wordings {
    if not is_supported[i] and " {sentence(words)} ".contains(" {wording} ") { is_clean = false }
  }

  expect Spotter.new(wordings).allows(sentence(words), is_supported) == is_clean
}
