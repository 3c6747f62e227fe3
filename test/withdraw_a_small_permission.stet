// Withdraws a small permission from 3,700 large connections, while a report on them waits.
import ./helpers/waiting_report

fn main() {
  waiting_report.retire_and_withdraw("mail", 3_700, may_abandon: false)
}
