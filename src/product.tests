import ./helpers { chars_with }

fn mug() -> Product {
  var details = Map<Text, Value>()
  details["name"] = :text("Mug")
  details["brand"] = :text(" \u{a0}")
  details["stock"] = :number(5)
  details["yes"] = :flag(true)
  details["no"] = :flag(false)
  Product { details }
}

test "a detail that's missing or blank has no wording" {
  expect mug().wording("name") == "Mug" and mug().wording("stock") == "5"
  expect mug().wording(each("brand", "color", "yes")) is none
}

fn wording_of(text: Str) -> Text? {
  var item = mug()
  item.details["name"] = :text(text)
  item.wording("name")
}

test "a detail is blank if a reader would see nothing of it" {
  unseen = chars_with(each("White_Space", "Default_Ignorable_Code_Point", "Cc"))
  expect unseen.count(char => wording_of("{char} {char}") is not none) == 0
  expect unseen.count(char => wording_of("{char}a{char}") != "{char}a{char}") == 0
}

test "one character that can be seen is enough for a detail" {
  seen = chars_with(each("Cased_Letter", "Katakana", "Number", "Punctuation", "Emoji"))
  expect seen.count(char => wording_of("{char}") != "{char}") == 0
}

test "comparisons at their bounds" {
  passed = [4, 5, 6].map(bound => {
    Comparison.all.filter(comparison => mug().supports(:compares("stock", comparison, bound)))
  })

  expect passed == [[:at_least, :above], [:at_most, :equal, :at_least], [:below, :at_most]]
}

test "texts are compared exactly" {
  expect mug().supports(:has_text("name", "Mug"))
  expect mug().supports(:opposite(:has_text("name", "mug")))
}

test "a missing detail supports neither a condition nor its opposite" {
  condition: Condition = each(:is_set("gap"), :has_text("gap", ""), :compares("gap", :equal, 0))
  expect not mug().supports(condition) and not mug().supports(:opposite(condition))
}

test "a missing detail doesn't matter if the others settle the condition" {
  expect mug().supports(:any_of([:is_set("gap"), :is_set("yes")]))
  expect mug().supports(:opposite(:all_of([:is_set("gap"), :is_set("no")])))
  expect not mug().supports(:all_of([:is_set("gap"), :is_set("yes")]))
  expect not mug().supports(:opposite(:any_of([:is_set("gap"), :is_set("no")])))
}
