#!/bin/sh
# Builds the library for Rust, and runs the bench tool and its tests.
set -e

stet build --lib rust startup.stet -o dist/rust
cargo test --offline --quiet --release --manifest-path hosts/rust/Cargo.toml
cargo run --offline --quiet --release --manifest-path hosts/rust/Cargo.toml
