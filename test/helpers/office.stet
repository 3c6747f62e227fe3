// A company with many connections, for the scripts that migrate permissions under a memory limit.
import json { Json }
import tasks
import web
import ./driver { call, enter, request_of, status_of }

// Ann administers the company, and Pat has the approved publisher acme.
pub data Office { platform: web.Client, ann: web.Client, pat: web.Client, company: Text }

pub fn set_up(url: Url) -> Office {
  platform = enter(url, "/login", "platform")
  (ann, pat) = (enter(url, "/join", "ann"), enter(url, "/join", "pat"))
  _ = call(pat, "POST", "/publishers", `{"name":"acme"}`)
  expect_status(204, platform, "POST", "/publishers/acme/approve")
  new = json.object()
    .put("name", "Initech")
    .put("administrator", call(ann, "GET", "/me").at("id").text())
    .put("department", "sales")
  company = call(platform, "POST", "/companies", new.finish()).at("id").text()
  Office { platform, ann, pat, company }
}

pub fn expect_status(status: Int, api: web.Client, method: Literal, path: Url, body: Str = "") {
  got = status_of(api, method, path, body)
  if got != status {
    Log.line("{method} {path} got {got}, and not {status}")
    panic("a request got the wrong status")
  }
}

pub data Permission is Json { name: Text, operations: List<Text> }
data Split is Json { into: List<Permission> }

pub fn Office.define(self, name: Str, operations: List<Text>) {
  expect_status(201, @platform, "POST", "/permissions", json.encode(Permission {
    name,
    operations,
  }))
}

pub fn split_json(into: List<Permission>) -> Text { json.encode(Split { into }) }
pub fn rename_json(to: Str) -> Text { json.object().put("to", to).finish() }
pub fn permissions_json(names: [Text]) -> Text { json.object().put("permissions", names).finish() }

data Feature { name: Text, permissions: List<Text> }
data App is Json { name: Text, features: List<Feature> }

// An employee has a connection to each app, in the same order.
pub data Employee { api: web.Client, connections: List<Text> }
pub data Crowd { apps: List<Text>, employees: List<Employee> }

// Declares an app whose one feature needs these permissions, and returns its id.
pub fn Office.declare(self, permissions: List<Text>) -> Text {
  app = App { name: "Planner", features: [Feature { name: "all", permissions }] }
  call(@pat, "POST", "/publishers/acme/apps", json.encode(app)).at("id").text()
}

pub fn Office.hire(self, url: Url, number: Int) -> web.Client {
  api = enter(url, "/join", "employee{number}")
  id = call(api, "GET", "/me").at("id").text()
  position = `{"department":"sales","is_admin":false}`
  expect_status(204, @ann, "PUT", "/companies/{@company}/employees/{id}", position)
  api
}

pub fn connection_json(app: Str, permissions: [Text]) -> Text {
  json.object().put("app", app).put("permissions", permissions).finish()
}

// Declares an app for each list of permissions, and has that many employees agree to them all.
pub fn Office.connect_all(self, url: Url, employee_count: Int, needs: List<List<Text>>) -> Crowd {
  apps = needs.map(permissions => @declare(permissions))
  employees = tasks.map_index(employee_count, max_tasks: 4, f: i => {
    api = @hire(url, i)
    connections = List.filled_by(apps.size, at => {
      wanted = connection_json(apps[at], needs[at])
      call(api, "POST", "/companies/{@company}/connections", wanted).at("id").text()
    })

    Employee { api, connections }
  })

  Crowd { apps, employees }
}

// Returns the connection's reply.
pub fn Employee.withdraw(self, at: Int, permission: Str) -> json.Doc {
  call(@api, "POST", "/connections/{@connections[at]}/withdraw", permissions_json(["{permission}"]))
}

pub type Kind = rename | split | retire

// Returns the migration's id, or none if it got 507.
pub fn Office.migrate(self, name: Str, kind: Kind, body: Str = "") -> Text? {
  :response(reply) = @platform.send("/permissions/{name}/{kind}", request_of("POST", body))
    else panic("the server didn't reply")
  if reply.status == 507 { return none }
  if reply.status != 201 {
    Log.line("{kind} of {name} got {reply.status}")
    panic("a migration is refused")
  }

  json.parse(reply.body).at("id").text()
}

pub data Report is Json { is_complete: Bool, grants: Int, connections_losing_operations: Int }

pub fn Office.report(self, migration: Str) -> Report {
  call(@platform, "GET", "/migrations/{migration}").at("report").decode<Report>()
}

// Returns true once the report is complete, or false once it has stood still for this long.
pub fn Office.finishes_unless_stuck(self, migration: Str, patience: Duration) -> Bool {
  var last = @report(migration), moved_at = Clock.monotonic()
  while not last.is_complete and Clock.monotonic() - moved_at < patience {
    _ = tasks.sleep(50ms)
    report = @report(migration)
    if report != last { moved_at = Clock.monotonic() }
    last = report
  }

  last.is_complete
}

// Waits up to two minutes for all of these reports, which each have to have these totals.
pub fn Office.expect_reports(self, migrations: [Text], grants: Int, losing: Int) {
  deadline = Clock.monotonic() + 2m
  for id in migrations {
    while not @report(id).is_complete {
      if Clock.monotonic() > deadline { panic("a report isn't finished") }
      _ = tasks.sleep(100ms)
    }

    if @report(id)
        != (Report { is_complete: true, grants, connections_losing_operations: losing }) {
      panic("a report is wrong")
    }
  }
}
