[package]
name = "notes"
version = "0.1.0"
edition = "2021"

[dependencies]
stet_pastefit = { path = "../../dist/rust" }
