#!/bin/sh
set -e
# Builds the crate, and runs the Rust caller's tests against it.
stet build --lib rust adfit.stet -o dist/rust
cargo test --offline --quiet --manifest-path hosts/rust/Cargo.toml
