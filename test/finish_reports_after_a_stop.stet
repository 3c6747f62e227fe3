// Stops the server cleanly during the reports on a run of renames.
import ./helpers/restart_during_reports

fn main() { restart_during_reports.migrate_and_restart(:rename, :term) }
