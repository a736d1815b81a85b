#!/bin/sh
# Builds the library for Rust, and runs the bench tool, its tests and README.md's examples.
set -e

stet build --lib rust startup.stet -o dist/rust
cargo test --offline --quiet --release --manifest-path hosts/rust/Cargo.toml
cargo run --offline --quiet --release --manifest-path hosts/rust/Cargo.toml
sh hosts/readme.sh
