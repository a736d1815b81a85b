#!/bin/sh
# Runs the comparisons with a transient that take too long for the gate. Run it from the top folder.
set -e

stet build --lib rust startup.stet -o dist/rust
cargo test --offline --quiet --release --manifest-path hosts/rust/Cargo.toml -- --ignored
