#!/bin/sh
# Runs README.md's Rust examples as one program, and compares what that prints with its text blocks.
# test/hosts.sh calls this once it has built the library.
set -e

crate=tmp/readme
mkdir -p $crate/src
cat > $crate/Cargo.toml <<'END'
[package]
name = "readme"
edition = "2021"

[dependencies]
stet_startup = { path = "../../dist/rust" }
END

blocks() {
  sed -n "/^\`\`\`$1\$/,/^\`\`\`\$/p" README.md | grep -v '^```'
}

# The later examples go at the end of the first one's main, so its last two lines move after them.
{
  blocks rust | sed '/^    Ok(())$/{N;d;}'
  echo 'Ok(()) }'
} > $crate/src/main.rs

cargo run --offline --quiet --manifest-path $crate/Cargo.toml > $crate/printed.txt
blocks text | diff - $crate/printed.txt
