// Kills the server during the reports on a run of retirements.
import ./helpers/restart_during_reports

fn main() { restart_during_reports.migrate_and_restart(:retire, :kill) }
