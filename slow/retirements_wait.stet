// Leaves many reports waiting, and then gives the server room for them.
import /test/retirements

fn main() { retirements.retire_many(withdraws: false) }
