// Stops the server cleanly during the reports on a run of renames.
import ./busy

fn main() { busy.migrate_and_restart(:rename, :term) }
