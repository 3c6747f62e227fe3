// Withdraws a permission from as many connections as fit, while a report on them waits.
import ./waiting

fn main() { waiting.retire_and_withdraw("mail", none, may_abandon: true) }
