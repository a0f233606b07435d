// Which texts are blank, and what becomes of a blank detail or a blank headline.

import /adfit { Grammar, ProductError, WrongKind }
import ./helpers { chars_with, mug, named, product_with, texts }
import ./numbering { Variant }
import ./product { Kind }

test "a detail is blank if a reader would see nothing of it" {
  unseen = chars_with(each("White_Space", "Default_Ignorable_Code_Point", "Cc"))
  expect unseen.count(char => named("{char} {char}").text_for("name") is not none) == 0
  expect unseen.count(char => named("{char}a{char}").text_for("name") != "{char}a{char}") == 0
}

test "one character that can be seen is enough for a detail" {
  seen = chars_with(each("Cased_Letter", "Katakana", "Number", "Punctuation", "Emoji"))
  expect seen.count(char => named("{char}").text_for("name") != "{char}") == 0
}

test "a product whose name is only a zero-width space gets no headline" {
  expect texts(`text name  headline = "Shop {name}"`, named("\u{200b}"), 30).is_empty()
}

test "a blank warranty doesn't support a claim of one" {
  source = `text name, warranty  claim "warranty" if warranty != "none"`
    + ` headline = name [" with Warranty"]`
  item = named("Tent", [("warranty", :text(each("", " ", "\u{200b}", "none")))])
  expect texts(source, item, 30) == ["Tent"]
  expect Grammar.compile(source).headlines(item, 30).variant(0)
    == Variant { number: 0, text: "Tent", choices: [1] }

  covered = named("Tent", [("warranty", :text(each("2 years", "None", "N/A")))])
  expect texts(source, covered, 30) == ["Tent with Warranty", "Tent"]
}

test "a blank text isn't known under not, and or or, and any other keeps its spaces" {
  source = `text code  flag on_sale  headline = "A" if not code == "X"`
    + ` | "B" if code != "X" or on_sale | "C" if code != "X" and on_sale`
  expect texts(source, product_with([("on_sale", :flag(true)), ("code", :text(""))]), 30) == ["B"]
  expect texts(source, product_with([("on_sale", :flag(true)), ("code", :text(" X"))]), 30)
    == ["A", "B", "C"]
}

test "a condition can ask that a text isn't blank, but not that it is" {
  source = `text coupon  headline = "Use Your Coupon" if coupon != "" | "Shop"`
  expect texts(source, product_with([("coupon", :text("W5"))]), 30) == ["Use Your Coupon", "Shop"]
  expect texts(source, product_with([("coupon", :text(" "))]), 30) == ["Shop"]
  expect Grammar.compile(source.replace(`!= ""`, each(`== ""`, `== " "`))) fails :invalid(_)
}

test "a blank text is still the wrong kind for a number or a flag" {
  declared: Kind = each(:number, :flag)
  source = "{declared.name} stock  headline = \"Shop\""
  expect texts(source, product_with([("stock", :text(""))]), 30) fails ProductError.wrong_kind(
    WrongKind { name: "stock", declared }
  )
}

test "a blank headline is left out, but one needs no word" {
  expect texts(`headline = ["a"]`, mug(), 0).is_empty()
  expect texts(each(`headline = ""`, "headline = \"\u{200b}\""), mug(), 30).is_empty()
  expect texts(`headline = "!"`, mug(), 30) == ["!"]
}

test "the headlines that aren't blank keep their order and choices" {
  headlines = Grammar.compile(`headline = ("" | "New") " " ("" | "Mug")`).headlines(mug(), 30)
  expect headlines.count() == 3
  expect headlines.sample(4, 2027).sorted_by(found => found.number) == [
    Variant { number: 0, text: " Mug", choices: [0, 1] },
    Variant { number: 1, text: "New ", choices: [1, 0] },
    Variant { number: 2, text: "New Mug", choices: [1, 1] },
  ]
}

test "blank headlines are left out without listing them, and can't be too many" {
  source = `headline = "a" |` + ` [" "]`.repeat(70)
  expect texts(source, mug(), 70) == ["a"]
}

test "a headline is blank just when a detail with the same text is" {
  chars = chars_with(each("White_Space", "Cc", "Cf", "Variation_Selector", "Dash"))
    .filter(char => char is not '\n'..='\r' | '\u{85}' | '\u{2028}' | '\u{2029}')  // Line breaks.
  for char in chars {
    item = named("{char} {char}")
    expect texts("headline = \"{char}\" \" {char}\"", item, 3)
      == texts("text name  headline = name", item, 3)
  }
}
