# Series Reading Order Shelf

A library for a bookshop's Rust program. SPEC.md describes it, and NOTES.md has its rules.
