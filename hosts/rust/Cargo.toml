[package]
name = "bench"
version = "0.1.0"
edition = "2021"

[dependencies]
stet_startup = { path = "../../dist/rust" }
