import ./helpers { mug, named, product_with, texts }

fn stocked_mug() -> Product {
  named("Mug", [
    ("brand", :text(" \u{a0}")),
    ("stock", :number(5)),
    ("yes", :flag(true)),
    ("no", :flag(false)),
  ])
}

test "a detail that's missing or blank has no text" {
  expect stocked_mug().text_for("name") == "Mug" and stocked_mug().text_for("stock") == "5"
  expect stocked_mug().text_for(each("brand", "color", "yes")) is none
}

test "a detail goes in exactly as it's given" {
  item = named(" a\t\{b}\n", [("stock", :number(Int.min_value()))])
  expect texts(`text name  number stock  headline = name stock`, item, 99)
    == [" a\t\{b}\n-9223372036854775808"]
}

test "comparisons at their bounds" {
  passed = [4, 5, 6].map(bound => {
    Comparison.all.filter(
      comparison => stocked_mug().supports(:compares("stock", comparison, bound))
    )
  })

  expect passed == [[:at_least, :above], [:at_most, :equal, :at_least], [:below, :at_most]]
}

test "texts are compared exactly" {
  expect stocked_mug().supports(:has_text("name", "Mug"))
  expect stocked_mug().supports(:opposite(:has_text("name", "mug")))
}

test "a missing detail supports neither a condition nor its opposite" {
  condition: Condition = each(:is_set("gap"), :has_text("gap", ""), :compares("gap", :equal, 0))
  expect not stocked_mug().supports(condition) and not stocked_mug().supports(:opposite(condition))
}

test "a missing detail doesn't matter if the others settle the condition" {
  expect stocked_mug().supports(:any_of([:is_set("gap"), :is_set("yes")]))
  expect stocked_mug().supports(:opposite(:all_of([:is_set("gap"), :is_set("no")])))
  expect not stocked_mug().supports(:all_of([:is_set("gap"), :is_set("yes")]))
  expect not stocked_mug().supports(:opposite(:any_of([:is_set("gap"), :is_set("no")])))
}

test "`not recalled` is only met if the data says so" {
  source = `flag recalled  headline = "Safe" if not recalled`
  expect texts(source, product_with([("recalled", :flag(false))]), 9) == ["Safe"]
  expect texts(source, product_with([("recalled", :flag(true))]), 9).is_empty()
  expect texts(source, mug(), 9).is_empty()
}
