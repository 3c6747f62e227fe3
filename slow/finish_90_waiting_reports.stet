// Leaves many reports waiting, and then gives the server room for them.
import /test/helpers/many_retirements

fn main() { many_retirements.retire_many(withdraws: false) }
