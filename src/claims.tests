// When a declared claim needs support. Which texts make one is tested in words.tests, signs.tests
// and spellings.tests.

import ./helpers { mug, named, product_with, texts }

const offers = """
  text name
  flag ships_free, on_sale
  claim "free shipping", "free delivery" if ships_free
  claim "sale" if on_sale
  headline = name [": Free " ("Shipping" | "Delivery" | "Returns")]
  """

test "a claim needs support, even if it's put together from phrases that have no condition" {
  expect texts(offers, mug(), 30) == ["Mug: Free Returns", "Mug"]
  expect texts(offers, named("Mug", [("ships_free", :flag(true))]), 30)
    == ["Mug: Free Shipping", "Mug: Free Delivery", "Mug: Free Returns", "Mug"]
}

test "a claim in a product's own details needs support too" {
  expect texts(offers, named("Mug (SALE)"), 30).is_empty()
  expect texts(offers, named("Salem Mug"), 9) == ["Salem Mug"]
}

test "a claim that's declared twice needs both conditions" {
  (a, b) = (each(false, true), each(false, true))
  source = `flag a, b  claim "sale" if a  headline = "Sale"  claim "SALE" if b`
  expect texts(source, product_with([("a", :flag(a)), ("b", :flag(b))]), 9).size == Int(a and b)
}
