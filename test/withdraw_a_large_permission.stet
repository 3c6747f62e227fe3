// Withdraws a large permission from 3,700 connections, while a report on them waits.
import ./helpers/waiting_report

fn main() {
  waiting_report.retire_and_withdraw("wide", 3_700, may_abandon: true)
}
