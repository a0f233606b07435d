# adfit

Compiles a grammar of approved phrases, counts the headlines that fit a length limit for each
product, and fetches any one by number. It's a Stet library for a Rust program to call.
