[package]
name = "bookshop"
version = "0.1.0"
edition = "2021"

[dependencies]
stet_shelf = { path = "../../dist/rust" }
