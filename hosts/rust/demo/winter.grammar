# What the catalog says about each product.
text name, brand
number stock, discount
flag ships_free

# These words may only appear if the product's data backs them up.
claim "free shipping", "ships free" if ships_free
claim "sale", "% off" if discount > 0

verb = "Shop" | "Get" | "Save on" if discount > 0
item = ["{brand} "] name
offer = ("Free" | "Tracked") " Shipping"
      | "{discount}% Off"
      | "In Stock" if stock > 0
      | "Only {stock} Left" if stock > 0 and stock < 10

headline = "{verb} {item}" [" - {offer}"]
         | "{item} Sale"
