// Kills the server partway through the withdrawals that a waiting report mustn't see.
import ./helpers/waiting_report

fn main() {
  waiting_report.retire_and_withdraw("mail", 3_700, may_abandon: false, kills_after: 500)
}
