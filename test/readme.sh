#!/bin/sh
set -eu
# Runs the examples in README.md as they're written there, in a copy that no other script touches.
readme=$PWD/README.md
work=$(mktemp -d)
trap 'rm -rf "$work"' EXIT

# Prints the nth indented block under "Try it".
block() {
  awk -v wanted="$1" '
    /^## / { is_inside = ($0 == "## Try it") }
    is_inside && /^    / { if (!is_open) count++; is_open = 1; if (count == wanted) print substr($0, 5); next }
    { is_open = 0 }' "$readme"
}

# A release would run the proofs and tests again, so the crate is only built.
test "$(block 1 | head -n 1)" = "stet release adfit.stet --lib rust -o dist/rust"
stet build adfit.stet --lib rust -o "$work/dist/rust"
mkdir -p "$work/hosts/rust" "$work/src"
cp -R hosts/rust/Cargo.toml hosts/rust/src hosts/rust/demo "$work/hosts/rust"
cd "$work"
export CARGO_NET_OFFLINE=true

block 1 | tail -n +2 | sh -e > printed.txt
test -s printed.txt
block 2 | diff - printed.txt

# The Rust example has its own assertions, and prints a sample of three.
printf '[package]\nname = "example"\nedition = "2021"\nversion = "0.1.0"\n[dependencies]\n' > Cargo.toml
sed -n 's/^Add `\(.*\)` to your dependencies\.$/\1/p' "$readme" >> Cargo.toml
sed -n '/^```rust$/,/^```$/p' "$readme" | grep -v '^```' > src/main.rs
cargo run -q > sample.txt
test "$(sort -u sample.txt | grep -c 'Wool Socks')" -eq 3
