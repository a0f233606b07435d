# A campaign with a dozen lists and three slots for offers.
text name, brand
number stock, discount
flag ships_free

claim "free shipping", "ships free", "free delivery" if ships_free
claim "sale", "% off", "reduced" if discount > 0

once "{brand}"
once "free shipping", "ships free", "free delivery"
once "in stock", "{stock} left", "available now"
once "sale", "% off", "reduced"
once "free returns", "easy returns", "money back"
once "warranty", "guaranteed", "two year cover"
once "top seller", "#1", "best seller"
once "new arrival", "just in", "new season"
once "gift wrap", "gift box", "gift ready"
once "price match", "low price", "best price"
once "next day", "fast delivery", "express"
once "recycled", "eco friendly", "sustainable"

offer = ["Now "] ("Free Shipping" | "Ships Free" | "Free Delivery")
      | ["Still "] ("In Stock" | "{stock} Left" | "Available Now")
      | ["Now "] ("On Sale" | "{discount}% Off" | "Reduced")
      | "Free Returns" | "Easy Returns" | "Money Back" | "Free Returns for 30 Days"
      | "With Warranty" | "Guaranteed" | "Two Year Cover" | "Warranty Included"
      | "Top Seller" | "Our #1" | "Best Seller" | "#1 This Week" | "A Top Seller Again"
      | "New Arrival" | "Just In" | "New Season" | "Just In Today" | "New Season Colors"
      | "Gift Wrap" | "Gift Box" | "Gift Ready" | "Add Gift Wrap" | "Gift Box Included"
      | "Price Match" | "Low Price" | "Best Price" | "We Price Match" | "Low Price Promise"
      | "Next Day" | "Fast Delivery" | "Express" | "Get It Next Day" | "Express Dispatch"
      | "Recycled" | "Eco Friendly" | "Sustainable" | "Recycled Fabric" | "Fully Recycled"

verb = "Shop" | "Get" | "Buy" | "Try" | "Meet" | "See" | "Find" | "Order" | "Pick" | "Choose"
     | "Discover" | "Explore" | "Browse" | "Grab" | "Own" | "Love" | "Wear" | "Pack" | "Give"
     | "Unbox" | "Enjoy" | "View" | "Compare" | "Reserve" | "Check Out" | "Go for" | "Look at"
ending = "Today" | "Now" | "Online" | "Here" | "This Week" | "This Winter" | "for You" | "for Less"
       | "Shop Now" | "Buy Now" | "Learn More" | "See More" | "Order Today" | "Act Fast" | "Hurry"
       | "Don't Wait" | "Be Ready" | "Gear Up" | "Get Yours" | "Take a Look" | "Treat Yourself"
then = " - " | ", " | ". "

headline = verb " " ["the " | "Your " | "Our "] ["{brand} "] name
           then offer [then offer [then offer]] [then ending]
