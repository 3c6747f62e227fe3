// Kills the server during the reports on a run of retirements.
import ./busy

fn main() { busy.migrate_and_restart(:retire, :kill) }
