// Retires permissions on a server of 256 MB that's too full for their reports, and then withdraws
// another from every connection.
import exec
import json { Json }
import settings
import tasks
import web
import ./driver { call, enter, request_of, start }
import ./office { connection_json, Employee, expect_status, Office, permissions_json }

// The employees connect every app, one after another, up to this many connections or until the
// server is full.
pub fn connect_in_turn(
  place: Office,
  staff: [web.Client],
  apps: [Text],
  permissions: [Text],
  most: Int?,
) -> List<Employee> {
  var employees = staff.map(api => Employee { api, connections: [] }), count = 0
  for edit employee in employees {
    for app in apps {
      if count == most { break }
      wanted = request_of("POST", connection_json(app, permissions))
      :response(reply) = employee.api.send("/companies/{place.company}/connections", wanted)
        else panic("the server didn't reply")
      if reply.status == 507 and most is none { return employees }
      if reply.status != 201 { panic("a connection is refused") }
      employee.connections.push(json.parse(reply.body).at("id").text())
      count += 1
    }
  }

  if count != most { panic("there are too few employees") }
  employees
}

pub data Report is Json {
  is_complete: Bool,
  is_abandoned: Bool? = none,
  grants: Int,
  connections_losing_operations: Int,
  features_disabled: Int,
}

pub fn Report.has_ended(self) -> Bool { @is_complete or @is_abandoned is not none }

pub fn report_of(place: Office, migration: Str) -> Report {
  call(place.platform, "GET", "/migrations/{migration}").at("report").decode<Report>()
}

pub fn wait_for_end(place: Office, migration: Str, patience: Duration) -> ignorable Report {
  deadline = Clock.monotonic() + patience
  loop {
    report = report_of(place, migration)
    if report.has_ended() or Clock.monotonic() > deadline { return report }
    _ = tasks.sleep(100ms)
  }
}

data Line { connection: Text, lost_operations: List<Text>, disabled_features: List<Text> }
data Page is Json { items: List<Line>, next: Text? }

// Waits for a retirement's report to be complete or abandoned. Either way, each line has to say
// that its connection lost this operation, and the totals have to add up.
pub fn expect_true_report(
  place: Office,
  migration: Str,
  employees: [Employee],
  lost: Text,
  is_first: Bool = true,
) -> ignorable Report {
  report = wait_for_end(place, migration, 2m)
  if not report.has_ended() { panic("a report isn't finished") }

  disabled: List<Text> = if is_first { ["all"] } else { [] }
  var unlisted = Set.of(employees.flat_map(it => it.connections)), count = 0, from = ""
  loop {
    page = call(place.platform, "GET", "/migrations/{migration}/effects?limit=200&from={from}")
      .root().decode<Page>()
    for line in page.items {
      if not unlisted.swap_remove(line.connection) { panic("a line has no connection of its own") }
      if line.lost_operations != [lost] or line.disabled_features != disabled {
        panic("a line is wrong")
      }
    }

    count += page.items.size
    from = page.next else break
  }

  if report.is_complete and not unlisted.is_empty() { panic("a complete report lacks a line") }
  expected = Report {
    is_complete: report.is_complete,
    is_abandoned: if report.is_complete { none } else { some(true) },
    grants: count,
    connections_losing_operations: count,
    features_disabled: count * disabled.size,
  }

  if report != expected { panic("a report's totals are wrong") }
  report
}

// Each connection has mail, chat and wide, which has 300 long operations. This retires chat.
pub fn retire_and_withdraw(
  withdrawn: Str,
  connection_count: Int?,
  may_abandon: Bool,
  kills_after: Int? = none,
) {
  url = settings.url("URL") else panic("URL isn't set")
  var server = start(memory: "256M")
  place = office.set_up(url)
  wide = List.filled_by(300, i => "o{i.zero_pad(63)}")
  place.define("mail", ["mail.read"])
  place.define("chat", ["chat.read"])
  place.define("wide", wide)
  permissions: List<Text> = ["mail", "chat", "wide"]
  apps = List.filled_by(200, _ => place.declare(permissions))
  staff = List.filled_by(25, i => place.hire(url, i))
  employees = connect_in_turn(place, staff, apps, permissions, connection_count)

  _ = tasks.sleep(3s)
  migration = place.migrate("chat", :retire) else panic("the retirement has no room")
  wait_for_end(place, migration, 8s)

  left: List<Text> = if withdrawn == "wide" { ["mail.read"] } else { wide }
  var done = 0
  for employee in employees {
    for at in 0..employee.connections.size {
      held = employee.withdraw(at, withdrawn).at("operations").decode<List<Text>>()
      if held != left { panic("the withdrawal didn't work") }
      done += 1
      if done == kills_after {
        _ = exec.stop(server, :kill, 0s)
        server = start(memory: "256M")
      }
    }
  }

  ceiling: Url = "/companies/{place.company}/ceilings/*/*"
  expect_status(200, enter(url, "/login", "ann"), "PUT", ceiling, permissions_json([]))

  _ = exec.stop(server, :term, 30s)
  server = start(memory: "2G")
  report = expect_true_report(place, migration, employees, "chat.read")
  if not report.is_complete and not may_abandon { panic("the report was abandoned") }
  _ = exec.stop(server, :term, 30s)
}
