// Sets up a company with many connections, and builds the bodies of requests.
import json { Json }
import tasks
import web
import ./driver { call, enter, request_of, status_of }

// Ann administers the company, and Pat has the approved publisher acme.
pub data Office { platform: web.Client, ann: web.Client, pat: web.Client, company: Text }

pub fn set_up(url: Url) -> Office {
  platform = enter(url, "/login", "platform")
  (ann, pat) = (enter(url, "/join", "ann"), enter(url, "/join", "pat"))
  _ = call(pat, "POST", "/publishers", `{"name":"acme"}`)
  expect_status(204, platform, "POST", "/publishers/acme/approve")
  new = json.object()
    .put("name", "Initech")
    .put("administrator", call(ann, "GET", "/me").at("id").text())
    .put("department", "sales")
  company = call(platform, "POST", "/companies", new.finish()).at("id").text()
  Office { platform, ann, pat, company }
}

pub fn expect_status(status: Int, api: web.Client, method: Literal, path: Url, body: Str = "") {
  got = status_of(api, method, path, body)
  if got != status {
    Log.line("{method} {path} got {got}, and not {status}")
    panic("a request got the wrong status")
  }
}

pub data Permission is Json { name: Text, operations: List<Text> }
data Split is Json { into: List<Permission> }

pub fn Office.define(self, name: Str, operations: List<Text>) {
  expect_status(201, @platform, "POST", "/permissions", json.encode(Permission {
    name,
    operations,
  }))
}

pub fn split_json(into: List<Permission>) -> Text { json.encode(Split { into }) }
pub fn rename_json(to: Str) -> Text { json.object().put("to", to).finish() }
pub fn permissions_json(names: [Text]) -> Text { json.object().put("permissions", names).finish() }

pub data Feature { name: Text, permissions: List<Text>, is_essential: Bool = false }
pub data App is Json { name: Text, features: List<Feature> }

// An employee has a connection to each app, in the same order.
pub data Employee { api: web.Client, connections: List<Text> }
pub data Crowd { apps: List<Text>, employees: List<Employee> }

// Declares an app whose one feature needs these permissions, and returns its id.
pub fn Office.declare(self, permissions: List<Text>) -> Text {
  app = App { name: "Planner", features: [Feature { name: "all", permissions }] }
  call(@pat, "POST", "/publishers/acme/apps", json.encode(app)).at("id").text()
}

pub fn Office.hire(self, url: Url, number: Int) -> web.Client {
  api = enter(url, "/join", "employee{number}")
  id = call(api, "GET", "/me").at("id").text()
  position = `{"department":"sales","is_admin":false}`
  expect_status(204, @ann, "PUT", "/companies/{@company}/employees/{id}", position)
  api
}

pub fn connection_json(app: Str, permissions: [Text]) -> Text {
  json.object().put("app", app).put("permissions", permissions).finish()
}

// Declares an app for each list of permissions, and has that many employees agree to them all.
pub fn Office.connect_all(self, url: Url, employee_count: Int, needs: List<List<Text>>) -> Crowd {
  apps = needs.map(permissions => @declare(permissions))
  employees = tasks.map_index(employee_count, max_tasks: 4, f: i => {
    api = @hire(url, i)
    connections = List.filled_by(apps.size, at => {
      wanted = connection_json(apps[at], needs[at])
      call(api, "POST", "/companies/{@company}/connections", wanted).at("id").text()
    })

    Employee { api, connections }
  })

  Crowd { apps, employees }
}

// The employees connect every app, one after another, up to this many connections or until the
// server is full.
pub fn Office.connect_in_turn(
  self,
  staff: [web.Client],
  apps: [Text],
  permissions: [Text],
  most: Int?,
) -> List<Employee> {
  var employees = staff.map(api => Employee { api, connections: [] }), count = 0
  for edit employee in employees {
    for app in apps {
      if count == most { break }
      wanted = request_of("POST", connection_json(app, permissions))
      :response(reply) = employee.api.send("/companies/{@company}/connections", wanted)
        else panic("the server didn't reply")
      if reply.status == 507 and most is none { return employees }
      if reply.status != 201 { panic("a connection is refused") }
      employee.connections.push(json.parse(reply.body).at("id").text())
      count += 1
    }
  }

  if count != most { panic("there are too few employees") }
  employees
}

// Returns the connection's reply.
pub fn Employee.withdraw(self, at: Int, permission: Str) -> json.Doc {
  call(@api, "POST", "/connections/{@connections[at]}/withdraw", permissions_json(["{permission}"]))
}

pub type Kind = rename | split | retire

// Returns the migration's id, or none if it got 507.
pub fn Office.migrate(self, name: Str, kind: Kind, body: Str = "") -> Text? {
  :response(reply) = @platform.send("/permissions/{name}/{kind}", request_of("POST", body))
    else panic("the server didn't reply")
  if reply.status == 507 { return none }
  if reply.status != 201 {
    Log.line("{kind} of {name} got {reply.status}")
    panic("a migration is refused")
  }

  json.parse(reply.body).at("id").text()
}
