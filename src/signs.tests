// Which signs a claim or a list reads as words.

import unicode
import /adfit { Grammar }
import ./helpers {
  any_covers, branded, chars_with, covers, got_fallback, mug, product_with, texts, variants,
}
import ./numbering { Variant }

test covers {
  "% off", "20%off"                     => true
  "% off", "Off-road"                   => false
  "% off", "20％ off"                   => true
  "$5", "Save $5"                       => true
  "$5", "Save 5"                        => false
  "$5", "Save €5"                       => false
  "50% off", "５０％ off"               => true
  "50% off", "150% off"                 => false
  "€ off", "5€ off"                     => true
  "café #1", "Cafe\u{301}#\u{301}1"     => true
  "café #1", "Cafe#\u{301}1"            => false
  "½ price", "1½ Price"                 => true
  "½ price", "½ #Price"                 => false
  "#1 seller", "#1 #Seller"             => false
  "$1000", "$1,000"                     => false
  "½ price", "#½ Price"                 => true
  "A+", "A+++"                          => true
  "-50%", "50% Wool"                    => true
  "5★ rated", "5\u{2b50}\u{fe0f} Rated" => true
  "5★ rated", "5★ #Rated"               => false
  "5★ rated", "5★★ Rated"               => false
  "№1", "#1"                            => false
}

test "% and each currency sign is a word of its own, which no other sign matches" {
  for sign in chars_with("Currency_Symbol") + ['%'] {
    expect covers("{sign} off", "5{sign}off") and covers("off", "5{sign}off")
    expect not covers("{sign} off", "5 off")
    expect covers("{sign} off", "5£ off") == (sign is '£' | '￡')
  }
}

test "a wide or small form of one of those signs matches the usual form" {
  signs = Set.of((chars_with("Currency_Symbol") + ['%']).map(sign => "{sign}"))
  for char in chars_with("Changes_When_NFKC_Casefolded") {
    usual = unicode.nfkd("{char}")
    if signs.has(usual) { expect covers("{usual} off", "5{char} off") }
  }
}

test "the claim #1 doesn't cover every 1" {
  name = each("3-in-1 Jacket", "1 Liter Flask", "#10 Envelopes", "No. 1 Tent")
  expect not covers("#1", name)
}

test "the claim #1 needs support, however its sign is written" {
  name = each("#1 Tent", "# 1 Tent", "Tent#1", "＃１ Tent", "﹟1 Tent", "#\u{fe0f}\u{20e3}1 Tent")
  expect covers("#1", name)
}

test "a sign and a detail can make a claim together" {
  source = `number rank  flag top  claim "#1" if top  headline = ("#" | "Size ") rank`
  expect texts(source, product_with([("rank", :number(1))]), 30) == ["Size 1"]
  expect texts(source, product_with([("rank", :number(12))]), 30) == ["#12", "Size 12"]
}

test "a fraction in a claim only matches that fraction" {
  source = `flag half  claim "½ price" if half`
    + ` headline = "Low Price" | "½-Price Tents" | "Now½PRICE" | "¼ Price" | "1/2 Price"`
  expect texts(source, product_with([("half", :flag(false))]), 30)
    == ["Low Price", "¼ Price", "1/2 Price"]

  expect texts(source, product_with([("half", :flag(true))]), 30)
    == ["Low Price", "½-Price Tents", "Now½PRICE", "¼ Price", "1/2 Price"]
}

test "a wording with no sign ignores a headline's signs, even beside one that has a sign" {
  source = `flag ok  claim "#1", "free shipping", "top 10" if ok`
    + ` headline = "#Free #Shipping" | "Top #10" | "We're #1" | "Only 1 Left"`
  expect Grammar.compile(source).headlines(product_with([]), 30).sample(4, 0)
    == [Variant { number: 0, text: "Only 1 Left", choices: [3] }]
}

const claims_with_signs: List<Text> = ["5★", "A+++", "18+", "№1", "#1 seller", "free shipping"]

test "a claim with a plus, a star or № doesn't cover its words without the sign" {
  name = each("Only 5 Left", "5-Star Mug", "Get a Mug", "A+ Fridge", "18 oz Mug", "3-in-1 Jacket")
  expect not any_covers(claims_with_signs, name)
}

test "a claim with a plus, a star or № needs support, and they hide no other claim" {
  name = each("Rated 5 ⭐", "a+++ Fridge", "Ages 18＋", "№ 1 Tent", "#1 ★ Seller", "Free+Shipping")
  expect any_covers(claims_with_signs, name)
}

test "№ isn't read as No, and doesn't change how a Korean wording beside it is read" {
  expect any_covers(["특가", "№1"], each("특강", "№1 Tent"))
  expect not any_covers(["특가", "№1"], each("특기", "No1 Tent", "No. 1 Tent"))
}

test "claims that read signs in all three ways apply together" {
  source = `flag a, b, c  claim "sale" if a  claim "#1" if b  claim "5★" if c`
    + `  fallback "See Our Range"  headline = ["Sale"] [" #1"] [" 5⭐"]`
  expect texts(source, product_with([]), 30) == ["See Our Range"]
  expect got_fallback(source, product_with([]), 30)

  ranked = product_with([("b", :flag(true))])
  expect variants(source, ranked, 30) == [Variant { number: 0, text: " #1", choices: [1, 0, 1] }]
  expect not got_fallback(source, ranked, 30)

  rated = product_with([("a", :flag(true)), ("c", :flag(true))])
  expect variants(source, rated, 30) == [
    Variant { number: 0, text: "Sale 5⭐", choices: [0, 1, 0] },
    Variant { number: 1, text: "Sale", choices: [0, 1, 1] },
    Variant { number: 2, text: " 5⭐", choices: [1, 1, 0] },
  ]

  expect not got_fallback(source, rated, 30)
}

test "a claim with a sign needs support in the fallback too" {
  source = `text name, brand  flag ok  claim "5★" if ok  fallback "Shop {brand}"  headline = name`
  starred = product_with([("brand", :text("5☆ Gear"))])
  expect texts(source, starred, 30).is_empty()
  expect not got_fallback(source, starred, 30)

  backed = product_with([("brand", :text("5☆ Gear")), ("ok", :flag(true))])
  expect texts(source, backed, 30) == ["Shop 5☆ Gear"]
  expect got_fallback(source, backed, 30)
  expect texts(source, product_with([("brand", :text("5 Gear"))]), 30) == ["Shop 5 Gear"]
}

test "of all punctuation and numbers that aren't digits, just %, # and the fractions are words" {
  others = (chars_with("Punctuation") + chars_with("Other_Number")).filter(
    char => char is not '"' | '\\' | '{' | '}' | '₀'..='₉'
  )
  signs = others.filter(char => not covers("a{char}b", "a b")).map(char => "{char}")
  expect signs.join("") == "#%\u{66a}﹟﹪＃％¼½¾⅐⅑⅒⅓⅔⅕⅖⅗⅘⅙⅚⅛⅜⅝⅞"
}

test "of all symbols but currency signs and radicals, just the plus, the star and № are words" {
  others = (
    chars_with("Math_Symbol") + chars_with("Modifier_Symbol") + chars_with("Other_Symbol")
  ).filter(char => unicode.script(char) is not :han)
  signs = others.filter(char => not covers("a{char}b", "a b")).map(char => "{char}")
  expect signs.join("") == "+﹢＋№★☆⭐"
}

fn usual_form(sign: Str) -> Text {
  if sign is "☆" | "⭐" { "★" } else { unicode.nfkd(sign) }
}

test "a sign can be a claim or a list's wording by itself, and matches only its own forms" {
  signs = "#﹟＃¼½¾⅐⅑⅒⅓⅔⅕⅖⅗⅘⅙⅚⅛⅜⅝⅞+＋﹢★☆⭐№".chars.map(sign => "{sign}")
  for claimed in signs {
    forms = signs.filter(sign => usual_form(sign) == usual_form(claimed))
    expect signs.filter(sign => covers(claimed, "a{sign}b")) == forms

    twice = "text name  once \"{claimed}\"  headline = name name"
    expect signs.filter(sign => texts(twice, branded("", sign), 2).is_empty()) == forms
  }
}

test "signs are words for the whole of a list that has one, and for no other list" {
  source = `once "#1", "top seller"  once "sale"  once "无料"`
    + ` headline = "#1 Top Seller" | "Top Seller, 1 Left" | "#1 Top #Seller" | "#1 Wholesale Sale"`
    + ` | "Sa" "le #SALE" | "无料配送无料"`
  expect texts(source, mug(), 40) == ["Top Seller, 1 Left", "#1 Top #Seller", "#1 Wholesale Sale"]
}

test "a list reads signs as its widest wording does" {
  rest = `, "top seller"  headline = "Top #Seller, Top Seller" | "Top ★ Seller, Top Seller"`
    + ` | "Top-Seller, Top Seller"`
  with_hash = Variant { number: 0, text: "Top #Seller, Top Seller", choices: [0] }
  with_star = Variant { number: 1, text: "Top ★ Seller, Top Seller", choices: [1] }
  expect variants(`once "18+"` + rest, product_with([]), 30) == [with_hash, with_star]
  expect variants(`once "#1"` + rest, product_with([]), 30) == [with_hash]
  expect variants(`once "18"` + rest, product_with([]), 30).is_empty()
}

test "a detail can give a list a sign, and a wording that's ignored can't" {
  twice = `headline = "Top #Seller, Top Seller"`
  source = `text brand  once "top seller", "{brand}" ` + twice
  expect texts(source, branded(each("No. 1", "***", " "), "Mug"), 40).size == 0
  expect texts(source, branded(each("#1", "½ Pint", "½"), "Mug"), 40).size == 1
  expect texts(source, branded("#", "Mug"), 40).size == 0  // The sign is itself a mention.

  ranked = `number rank  once "top seller", "#{rank}" ` + twice
  expect texts(ranked, product_with([]), 40).size == 0
  expect texts(ranked, product_with([("rank", :number(1))]), 40).size == 1
}

test "the brand A+ isn't mentioned by every a" {
  source = `text brand  once "{brand}"  headline = ["{brand}: "] "Get a Mug from {brand}"`
  expect Grammar.compile(source).headlines(product_with([("brand", :text("A+"))]), 30).sample(2, 0)
    == [Variant { number: 0, text: "Get a Mug from A+", choices: [1] }]
}
