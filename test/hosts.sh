#!/bin/sh
# Builds the crate, and runs the Rust caller's tests.
set -e

stet build --lib rust pastefit.stet --cancelable -o dist/rust
cargo test --offline --quiet --manifest-path hosts/rust/Cargo.toml
