// The helpers that several files of tests share. A rule's tests are beside the module that carries
// it out, and tests/model.tests compares all of the rules with a model.

import unicode
import /adfit { Grammar }
import ./numbering { Variant }
import ./product { Product, Value }

pub fn product_with(details: [(Text, Value)]) -> Product {
  Product { details: Map.of_pairs(details) }
}

// Returns a product with this name, and any other details.
pub fn named(name: Str, others: [(Text, Value)] = []) -> Product {
  var item = product_with(others)
  item.details["name"] = :text(name)
  item
}

pub fn mug() -> Product { named("Mug") }

pub fn branded(brand: Str, name: Str) -> Product { named(name, [("brand", :text(brand))]) }

// Lists a product's headlines, in the order of their numbers.
pub fn variants(source: Str, item: Product, limit: Size) -> List<Variant> {
  headlines = Grammar.compile(source).headlines(item, limit)
  List.filled_by(headlines.count(), number => {
    headlines.variant(number) else panic("each number below the count has a headline")
  })
}

pub fn texts(source: Str, item: Product, limit: Size) -> List<Text> {
  variants(source, item, limit).map(found => found.text)
}

pub fn got_fallback(source: Str, item: Product, limit: Size) -> Bool {
  Grammar.compile(source).headlines(item, limit).got_fallback()
}

// Whether a claim of these wordings keeps a product's name out of its headlines. It also expects
// that support for the claim always lets the name in, and that false data does as missing data
// does.
pub fn any_covers(wordings: [Text], name: Str) -> Bool {
  quoted = wordings.map(wording => "\"{wording}\"").join(", ")
  source = "text name  flag ok  claim {quoted} if ok  headline = \"Shop \" name | name"
  both: List<Text> = ["Shop {name}", name]
  expect texts(source, named(name, [("ok", :flag(true))]), 99) == both

  unsupported = texts(source, named(name), 99)
  expect unsupported == both or unsupported.is_empty()
  expect texts(source, named(name, [("ok", :flag(false))]), 99) == unsupported
  unsupported.is_empty()
}

pub fn covers(wording: Str, name: Str) -> Bool { any_covers([wording], name) }

// Lists the characters that have a Unicode property, as \p{…} names it in a regular expression.
pub fn chars_with(property: Str) -> List<Char> {
  bounds = unicode.property_ranges(property) else panic("there's no such property")
  var chars = List<Char>()
  for range in bounds.chunks(2) {
    for code in range[0]..=range[1] {
      if Char.of(u32(code)) is some(char) { chars.push(char) }
    }
  }

  chars
}
