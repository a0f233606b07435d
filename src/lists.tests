// What a `once` list leaves out. How it reads signs is tested in signs.tests.

import /adfit { Grammar }
import ./helpers { branded, mug, named, product_with, texts }
import ./numbering { Variant }

test "an offer is made only once, and the headlines that remain keep their order and choices" {
  source = `once "in stock"  once "free shipping", "ships free"`
    + ` offer = "In Stock" | "Free Shipping" | "Ships Free"  headline = offer [" - " offer]`
  expected: List<Text> = [
    "In Stock - Free Shipping",
    "In Stock - Ships Free",
    "In Stock",
    "Free Shipping - In Stock",
    "Free Shipping",
    "Ships Free - In Stock",
    "Ships Free",
  ]

  expect texts(source, mug(), 40) == expected

  headlines = Grammar.compile(source).headlines(mug(), 40)
  expect headlines.variant(3)?.choices == [1, 0, 0]
  expect headlines.sample(10, each(0, 2027)).map(found => found.text).sorted() == expected.sorted()

  shorter = Grammar.compile(source).headlines(mug(), 21)
  expect shorter.count() == 5 and shorter.variant(3)?.text == "Ships Free - In Stock"
}

test "the lists in README.md leave out what it says" {
  source = `text name, brand  number stock`
    + ` once "free shipping", "ships free"  once "in stock", "{stock} left"  once "{brand}"`
    + ` offer = "Free Shipping" | "Ships Free" | "In Stock" | "Only {stock} Left"`
    + ` headline = ["{brand} "] name ": " offer [" - " offer]`
  mugs = texts(source, named("Mug", [("stock", :number(3))]), 99)
  expect mugs.size == 4 * 3 and not mugs.has("Mug: In Stock - Only 3 Left")

  parkas = texts(source, branded("Fjell", "Fjell Down Parka"), 99)
  expect parkas.size == 3 + 4 and not parkas.has("Fjell Fjell Down Parka: Ships Free")
}

test "mentions that overlap are no repeat" {
  source = `once "free shipping", "ships free", "shipping"  once "bora bora"`
    + ` headline = "Free Shipping" | "Ships Free Shipping" | "Free Shipping, Fast Shipping"`
    + ` | "Bora Bora Bora" | "Bora Bora, Bora Bora"`
  expect texts(source, mug(), 40) == ["Free Shipping", "Bora Bora Bora"]
}

test "each list is checked by itself, and listing a wording twice changes nothing" {
  source =
    `once "a", "b", "A"  once "b", "c"  once "b", "c"  w = "a " | "b " | "c "  headline = w w`
  expect texts(source, mug(), 40) == ["a c ", "c a "]
  expect texts(`once "a", "A"  once "a"  headline = "a"`, mug(), 40) == ["a"]
}

test "a list and a claim both apply" {
  source = `text name  number off  claim "sale", "% off" if off > 0  once "sale", "% off"`
    + ` headline = name [" Sale"] [": {off}% Off"]`
  expect texts(source, named("Mug", [("off", :number(20))]), 40)
    == ["Mug Sale", "Mug: 20% Off", "Mug"]

  expect texts(source, named("Mug", [("off", :number(0))]), 40) == ["Mug"]
  expect texts(source, named("Sale Sign", [("off", :number(20))]), 40) == ["Sale Sign"]
}

test "a brand is said only once, even in the product's own name" {
  source = `text name, brand  once "{brand}"  headline = ["{brand} "] name`
  expect texts(source, branded("Fjell", "Parka"), 40) == ["Fjell Parka", "Parka"]
  expect Grammar.compile(source).headlines(branded("Fjell", "FJELL Parka"), 40).sample(2, 0)
    == [Variant { number: 0, text: "FJELL Parka", choices: [1] }]

  expect texts(source, branded("Fjell", "Fjellheim Parka"), 40)
    == ["Fjell Fjellheim Parka", "Fjellheim Parka"]

  expect texts(source, branded("Fjell", "Fjell Parka by Fjell"), 40).is_empty()
  expect texts(source, branded(" ", "Fjell Parka by Fjell"), 40).size == 1
  expect texts(source, branded("***", "Fjell Parka by Fjell"), 40).size == 2
}

test "a list's wording has the product's number, and is ignored without one" {
  source = `number stock  once "{stock} left", "in stock"`
    + ` headline = "In Stock: 3 Left" | "In Stock: 13 Left" | "In Stock, In Stock"`
  expect texts(source, product_with([("stock", :number(each(3, -3)))]), 40) == ["In Stock: 13 Left"]
  expect texts(source, product_with([("stock", :number(13))]), 40) == ["In Stock: 3 Left"]
  expect texts(source, product_with([]), 40) == ["In Stock: 3 Left", "In Stock: 13 Left"]
}

test "a wording is filled in before it's split into words" {
  source =
    `text brand  once "{brand}s", "e{brand}"  headline = "Mugs, Mugs" | "Mug s, Mug s" | "É é"`
  expect texts(source, branded("Mug", "Mug"), 40) == ["Mug s, Mug s", "É é"]
  expect texts(source, branded("\u{301}", "Mug"), 40) == ["Mugs, Mugs"]
}

test "only the words of a detail matter to a list" {
  source = `text name, brand  once "{brand}"  headline = ["{brand} "] name`
  expect texts(source, branded("A*", "Build a Kite"), 40) == ["Build a Kite"]
  expect texts(source, branded("A+", "Build a Kite"), 40) == ["A+ Build a Kite", "Build a Kite"]
}

test "only the headlines that remain can be too many" {
  row = "headline =" + ` ("0 " | "1 ")`.repeat(70)
  expect Grammar.compile(row).headlines(mug(), 140) fails :too_many
  expect Grammar.compile(row + ` once "1"`).headlines(mug(), 140).count() == 71
  expect Grammar.compile(row + ` once "2"`).headlines(mug(), 140) fails :too_many
}

fn choice_among(phrases: [Text]) -> Text { phrases.map(phrase => "\"{phrase}\"").join(" | ") }

test "a dozen lists and three slots for offers are counted without listing" {
  declared = List.filled_by(12, i => "once \"t{i}\"").join(" ")
  lead = choice_among(List.filled_by(60, i => "a{i}"))
  tail = choice_among(List.filled_by(60, i => " z{i}"))
  offer = choice_among(List.filled_by(60, i => " t{i / 5} v{i % 5}"))
  source = "{declared}  lead = {lead}  tail = {tail}  offer = {offer}"
    + " headline = lead offer offer offer tail"

  headlines = Grammar.compile(source).headlines(mug(), 90)
  expect headlines.count() == 594_000_000
  expect headlines.variant(0)?.text == "a0 t0 v0 t1 v0 t2 v0 z0"
  expect headlines.variant(593_999_999)?.text == "a59 t11 v4 t10 v4 t9 v4 z59"
}

test "lists whose mentions don't meet don't multiply each other's cost" {
  declared = List.filled_by(39, i => "once \"t{i}\"").join(" ")
  row = List.filled_by(39, i => "[\"t{i} \"] [\"t{i} \"]").join(" ")
  expect Grammar.compile("{declared} headline = {row}").headlines(mug(), 999).count()
    == 3.pow(39) - 1  // One combination says nothing.
}
