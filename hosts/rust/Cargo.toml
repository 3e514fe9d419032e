[package]
name = "notes"
version = "0.1.0"
edition = "2021"
default-run = "notes"

[dependencies]
stet_pastefit = { path = "../../dist/rust" }
