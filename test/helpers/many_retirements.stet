// Retires 90 permissions of 10,000 connections, which is more than 256 MB has room to report on.
import exec
import settings
import ./driver { start }
import ./office
import ./reports { expect_true_report, report_of, wait_for_report }

pub fn retire_many(withdraws: Bool) {
  url = settings.url("URL") else panic("URL isn't set")
  var server = start(memory: "256M")
  place = office.set_up(url)
  retired = List.filled_by(90, i => "p{i}")
  permissions = retired + ["files"]
  for name in permissions { place.define(name, ["{name}.read"]) }
  apps = List.filled_by(100, _ => place.declare(permissions))
  staff = List.filled_by(100, i => place.hire(url, i))
  employees = place.connect_in_turn(staff, apps, permissions, 10_000)

  var migrations = List<Text>(), is_stuck = false
  for name in retired {
    id = place.migrate(name, :retire) else panic("a retirement has no room")
    migrations.push(id)
    is_stuck = is_stuck or not wait_for_report(place.platform, id, patience: 10s).is_complete
  }

  if withdraws {
    for employee in employees {
      for at in 0..employee.connections.size {
        held = employee.withdraw(at, "files").at("operations").json()
        if held != "[]" { panic("the withdrawal didn't work") }
      }
    }
  }

  earlier = migrations.map(id => report_of(place.platform, id))
  _ = exec.stop(server, :term, 30s)
  server = start(memory: "2G")
  for at, id in migrations {
    report = expect_true_report(place.platform, id, employees, "p{at}.read", is_first: at == 0)
    if earlier[at].has_ended() and report != earlier[at] {
      panic("a report that had ended changed")
    }

    if not report.is_complete and not withdraws { panic("waiting alone abandoned a report") }
  }

  _ = exec.stop(server, :term, 30s)
}
