// Counts, numbers, samples, refusals and the fallback. Each other rule has its tests in src/.

import ./src/helpers { branded, got_fallback, mug, named, product_with, texts }

const shop = """
  text name, brand
  number stock
  flag on_sale
  verb = "Shop" | "Save on" if on_sale
  headline = "\{verb} " ["\{brand} "] name [", \{stock} left" if stock > 0 and stock < 10]
  """

test "headlines are numbered in the order that they're written" {
  item = named("Mug", [("on_sale", :flag(true)), ("stock", :number(3))])
  expect texts(shop, item, 30)
    == ["Shop Mug, 3 left", "Shop Mug", "Save on Mug, 3 left", "Save on Mug"]

  expect Grammar.compile(shop).headlines(item, 30).variant(2)
    == Variant { number: 2, text: "Save on Mug, 3 left", choices: [1, 1, 0] }
}

test "a phrase is left out if its condition or its detail is missing" {
  expect texts(shop, mug(), 30) == ["Shop Mug"]
  expect texts(shop, product_with([]), 30).is_empty()
}

test "the limit counts characters, after the details are filled in" {
  item = branded("Ō", "Café☕")
  expect texts(shop, item, each(12, 1 << 56)) == ["Shop Ō Café☕", "Shop Café☕"]
  expect texts(shop, item, each(10, 11)) == ["Shop Café☕"]
  expect texts(shop, item, each(0, 9)).is_empty()
}

test "a number outside the count has no headline" {
  headlines = Grammar.compile(shop).headlines(mug(), 30)
  expect headlines.variant(each(-1, 1, Int.min_value(), Int.max_value())) is none
}

test "a detail of the wrong kind is refused, and one that isn't declared is ignored" {
  expect texts(shop, product_with([("on_sale", :text("false"))]), 30) fails ProductError.wrong_kind(
    WrongKind { name: "on_sale", declared: :flag }
  )

  expect texts(shop, named("Mug", [("sku", :number(1))]), 30).size == 1
}

test "of several details of the wrong kind, the one that's declared first is named" {
  (declared, message) = each(
    ("text name  number stock", "`name` has to be a text"),
    ("number stock  text name", "`stock` has to be a number"),
  )

  grammar = Grammar.compile(declared + `  headline = "Shop"`)
  item = product_with([("name", :number(5)), ("stock", :text("3"))])
  expect grammar.headlines(item, 30) fails :wrong_kind(_)
  _ = grammar.headlines(item, 30) catch error { expect "{error}" == message }
}

test "a huge count is exact, or else refused" {
  headlines = Grammar.compile("headline =" + ` ("0" | "1")`.repeat(62)).headlines(mug(), 62)
  number = each(0, 1_234_567_890_123_456_789, (1 << 62) - 1)
  expect headlines.count() == 1 << 62
  expect headlines.variant(number)?.text == number.to_radix(2, 62)

  larger = Grammar.compile("headline =" + ` ("0" | "1")`.repeat(63))
  expect larger.headlines(mug(), 63) fails :too_many
}

test "a count is exact even if a part of the grammar has too many ways by itself" {
  source = `headline = "` + "x".repeat(98) + `"` + ` ["a"]`.repeat(100)
  expect texts(source, mug(), 100).size == 1 + 100 + 100 * 99 / 2
}

test "a refusal says where or why" {
  _ = Grammar.compile("flag a\nheadline = b") catch error {
    expect "{error}" == "line 2, column 12: `b` isn't defined above"
  }

  expect Grammar.compile("flag a\nheadline = b") fails :invalid(_)
  expect Grammar.compile_within(shop, 10) fails :too_large(10)
}

test "a sample has different headlines, which are those with their numbers" (seed: u64) {
  headlines = Grammar.compile("headline =" + ` ("a" | "bb")`.repeat(4)).headlines(mug(), 6)
  for size in [0, 5, 11, 1 << 56] {
    drawn = headlines.sample(size, seed)
    expect drawn.size == min(size, 11)
    expect Set.of(drawn.map(variant => variant.text)).size == drawn.size
    expect drawn.all(variant => headlines.variant(variant.number) == variant)
  }
}

test "a sample is empty if nothing fits" {
  expect Grammar.compile(shop).headlines(mug(), 3).sample(5, 1).is_empty()
}

// The fallback

const with_fallback =
  `text name, brand  fallback "Shop {brand} Today"  headline = ("Shop " | "Get ") name`

const long_name = "Extra-Wide Insulated Sleeping Pad"

test "a product with no headline gets the fallback as its only one" {
  headlines = Grammar.compile(with_fallback).headlines(branded("Fjell", long_name), 30)
  expected = Variant { number: 0, text: "Shop Fjell Today", choices: [] }
  expect headlines.count() == 1
  expect headlines.variant(0) == expected and headlines.variant(1) is none
  expect headlines.sample(each(1, 5), 2027) == [expected]
  expect headlines.sample(0, 2027).is_empty()
}

test "a product with a headline doesn't get the fallback" {
  expect Grammar.compile(with_fallback).headlines(branded("Fjell", long_name), 37).sample(5, 0)
    == [Variant { number: 0, text: "Get {long_name}", choices: [1] }]

  expect texts(with_fallback, branded("Fjell", "Mug"), 30) == ["Shop Mug", "Get Mug"]
}

const all_optional = `text name  fallback "See Our Range"  headline = ["Shop {name}"]`

test "a product whose only headline would be blank gets the fallback" {
  expect Grammar.compile(all_optional).headlines(mug(), 30).sample(2, 0)
    == [Variant { number: 0, text: "Shop Mug", choices: [0] }]

  expect texts(all_optional, named(long_name), 30) == ["See Our Range"]
  expect texts(`fallback "a"  headline = ["Too Long"]`, mug(), 1) == ["a"]
}

test "a caller is told whether a product got the fallback" {
  expect got_fallback(all_optional, named(long_name), 30)
  expect not got_fallback(all_optional, mug(), 30)
  expect not got_fallback(`text name  fallback "Mug"  headline = name`, mug(), 30)
}

test "a product with a count of 0 didn't get the fallback" {
  source = all_optional.replace(`fallback "See Our Range"`, each(`fallback " "`, ""))
  expect texts(source, named(long_name), 30).is_empty()
  expect not got_fallback(source, named(long_name), 30)
}

test "the fallback needs its own details, and no others" {
  expect texts(with_fallback, product_with([("brand", :text("Fjell"))]), 30) == ["Shop Fjell Today"]
  expect texts(with_fallback, named(long_name), 30).is_empty()
  expect texts(with_fallback, branded(" ", long_name), 30).is_empty()
}

test "a product that's refused doesn't get the fallback" {
  item = product_with([("brand", :text("Fjell")), ("name", :number(5))])
  expect texts(with_fallback, item, 30) fails ProductError.wrong_kind(WrongKind {
    name: "name",
    declared: :text,
  })

  huge = Grammar.compile(`fallback "a"  headline =` + ` ("0" | "1")`.repeat(63))
  expect huge.headlines(mug(), 63) fails :too_many
}

test "the fallback is filled in as any phrase is" {
  source = `text name  number stock  headline = "Last One: {name}" if stock == 1`
    + `  fallback "\"{name}\" ({stock})"`
  expect texts(source, named("Mug", [("stock", :number(12))]), 30) == [`"Mug" (12)`]

  expect texts(source, named("Mug", [("stock", :number(1))]), 30) == ["Last One: Mug"]
}

test "a product gets the fallback if a claim or a list removes all its headlines" {
  source = `text name  flag on_sale  claim "sale" if on_sale  fallback "See Our Range"`
    + `  headline = "Shop {name}"`
  var sign = named("Garage Sale Sign")
  expect texts(source, sign, 30) == ["See Our Range"]

  sign.details["on_sale"] = :flag(false)
  expect texts(source, sign, 30) == ["See Our Range"]

  sign.details["on_sale"] = :flag(true)
  expect texts(source, sign, 30) == ["Shop Garage Sale Sign"]
  expect texts(source + ` once "shop", "sale"`, sign, 30) == ["See Our Range"]
}

test "the fallback has to fit the limit, in characters, once it's filled in" {
  brand = each("a", "é").repeat(19)
  expect texts(with_fallback, branded(brand, long_name), 30) == ["Shop {brand} Today"]
  expect texts(with_fallback, branded(brand + "a", long_name), 30).is_empty()
  expect texts(with_fallback, branded("Fjell", "Mug"), 0).is_empty()
}

test "a claim in the fallback needs support, even if a detail helps to make it" {
  source = with_fallback + ` flag backed  claim "sale", "#1", "free today" if backed`
  brand = each("SALE", "#1", "Sugar-Free")
  var item = branded(brand, long_name)
  expect texts(source, item, 30).is_empty()

  item.details["backed"] = :flag(true)
  expect texts(source, item, 30) == ["Shop {brand} Today"]
}

test "the fallback can't say a thing twice" {
  source = with_fallback + ` once "{brand}"`
  expect texts(source, branded("Today", long_name), 30).is_empty()
  expect texts(source, branded("Fjell", long_name), 30) == ["Shop Fjell Today"]
}

test "a fallback needs no word, but a blank one leaves the count at 0" {
  expect texts(`fallback "!"  headline = "Too Long"`, mug(), 1) == ["!"]
  expect texts(`fallback " "  headline = "Too Long"`, mug(), 1).is_empty()
}

test "a fallback doesn't count toward a grammar's size" {
  source = `headline = "a"` + each("", ` fallback "b"`)
  expect Grammar.compile_within(source, 4).headlines(mug(), 1).count() == 1
  expect Grammar.compile_within(source, 3) fails :too_large(3)
}
