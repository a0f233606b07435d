// Compiles a grammar of approved phrases, counts the headlines that fit a length limit for each
// product, and fetches any one by number.

import ./src/product

pub type Product = product.Product
