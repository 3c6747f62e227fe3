// Retires permissions on a server of 256 MB that's too full for their reports, and then withdraws
// another from every connection.
import exec
import settings
import tasks
import ./driver { enter, start }
import ./office { expect_status, permissions_json }
import ./reports { expect_true_report, wait_for_report }

// Each connection has mail, chat and wide, which has 300 long operations. This retires chat.
pub fn retire_and_withdraw(
  withdrawn: Str,
  connection_count: Int?,
  may_abandon: Bool,
  kills_after: Int? = none,
) {
  url = settings.url("URL") else panic("URL isn't set")
  var server = start(memory: "256M")
  place = office.set_up(url)
  wide = List.filled_by(300, i => "o{i.zero_pad(63)}")
  place.define("mail", ["mail.read"])
  place.define("chat", ["chat.read"])
  place.define("wide", wide)
  permissions: List<Text> = ["mail", "chat", "wide"]
  apps = List.filled_by(200, _ => place.declare(permissions))
  staff = List.filled_by(25, i => place.hire(url, i))
  employees = place.connect_in_turn(staff, apps, permissions, connection_count)

  _ = tasks.sleep(3s)
  migration = place.migrate("chat", :retire) else panic("the retirement has no room")
  wait_for_report(place.platform, migration, limit: 8s)

  still_held: List<Text> = if withdrawn == "wide" { ["mail.read"] } else { wide }
  var done = 0
  for employee in employees {
    for at in 0..employee.connections.size {
      held = employee.withdraw(at, withdrawn).at("operations").decode<List<Text>>()
      if held != still_held { panic("the withdrawal didn't work") }
      done += 1
      if done == kills_after {
        _ = exec.stop(server, :kill, 0s)
        server = start(memory: "256M")
      }
    }
  }

  ceiling: Url = "/companies/{place.company}/ceilings/*/*"
  expect_status(200, enter(url, "/login", "ann"), "PUT", ceiling, permissions_json([]))

  _ = exec.stop(server, :term, 30s)
  server = start(memory: "2G")
  report = expect_true_report(place.platform, migration, employees, "chat.read")
  if not report.is_complete and not may_abandon { panic("the report was abandoned") }
  _ = exec.stop(server, :term, 30s)
}
