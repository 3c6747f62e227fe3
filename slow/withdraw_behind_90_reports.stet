// Withdraws a permission from 10,000 connections, while many reports on them wait.
import /test/helpers/many_retirements

fn main() { many_retirements.retire_many(withdraws: true) }
