[package]
name = "campaign"
version = "0.1.0"
edition = "2021"

[dependencies]
stet_adfit = { path = "../../dist/rust" }
