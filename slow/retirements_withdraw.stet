// Withdraws a permission from 10,000 connections, while many reports on them wait.
import /test/retirements

fn main() { retirements.retire_many(withdraws: true) }
