// Withdraws a permission from as many connections as fit, while a report on them waits.
import ./helpers/waiting_report

fn main() {
  waiting_report.retire_and_withdraw("mail", none, may_abandon: true)
}
