// Runs the built server at its largest sizes, with real sockets and files.
import exec
import json { Json }
import settings
import unix
import web
import ./helpers/driver { call, enter, start, status_of }
import ./helpers/office { App, connection_json, Feature, Permission, permissions_json, split_json }
import ./helpers/reports { wait_for_report }

const operation_count = 5_000
const feature_count = 100
const connection_count = 200
const apps_per_member = 25  // One member's allowance doesn't hold them all.

fn long_name(prefix: Str, number: Int) -> Text { "{prefix}{number.zero_pad(63)}" }

fn limit_departments(api: web.Client, company: Str, publisher: Str, ceiling: Str) {
  for department in ["*", "sales"] {
    _ = call(api, "PUT", "/companies/{company}/ceilings/{publisher}/{department}", ceiling)
  }
}

data Decision is Json { allow: List<Text>, deny: List<Text> }

// Returns the size of the queue's first page that has lines, or 0 if none does.
fn first_lines(api: web.Client, company: Str) -> Int {
  var from = ""
  loop {
    page = call(api, "GET", "/companies/{company}/requests?limit=200&from={from}")
    count = page.at("items").items().count()
    if count > 0 { return count }
    from = page.at("next").opt_text() else return 0
  }
}

// Blocks everything, and then exempts every app from that by two of the largest decisions.
fn answer_requests(api: web.Client, company: Str, apps: [Text], names: List<Text>) {
  if first_lines(api, company) != 0 { panic("an app asks for what's allowed") }
  limit_departments(api, company, "*", `{"permissions":[]}`)
  decision = json.encode(Decision { allow: names, deny: [] })
  for at, app in apps {
    is_first_or_last = at == 0 or at == apps.size - 1
    if is_first_or_last and first_lines(api, company) != 200 { panic("a request is missing") }
    for department in ["*", "sales"] {
      _ = call(api, "PUT", "/companies/{company}/decisions/{app}/{department}", decision)
    }
  }

  if first_lines(api, company) != 0 { panic("an answered request is still there") }
  _ = call(api, "GET", "/companies/{company}/decisions?limit=200")
  limit_departments(api, company, "*", permissions_json(names))
}

fn main() {
  url = settings.url("URL") else panic("URL isn't set")
  var server = start()
  api = enter(url, "/login", "platform")

  // One permission has every operation, and is then split into as many permissions.
  operations = List.filled_by(operation_count, i => long_name("o", i))
  names = List.filled_by(operation_count, i => long_name("p", i))
  _ = call(api, "POST", "/permissions", json.encode(Permission { name: "all", operations }))
  parts =
    List.filled_by(operation_count, i => Permission { name: names[i], operations: [operations[i]] })
  _ = call(api, "POST", "/permissions/all/split", split_json(parts))
  extra = web.Request { method: "POST", body: :json(`{"name":"extra","operations":["extra"]}`) }
  if api.send("/permissions", extra).status() != some(409) { panic("the catalog has no limit") }
  _ = call(api, "GET", "/permissions")

  me = call(api, "GET", "/me").at("id").text()
  new = json.object().put("name", "Initech").put("administrator", me).put("department", "sales")
  company = call(api, "POST", "/companies", new.finish()).at("id").text()
  ceiling = permissions_json(names)
  limit_departments(api, company, "*", ceiling)

  share = operation_count / feature_count
  features = List.filled_by(feature_count, i => Feature {
    name: long_name("f", i),
    permissions: copy names[i * share..(i + 1) * share],
  })

  // Every other member marks all but the first feature essential.
  marked = List.filled_by(feature_count, i => Feature { ..features[i], is_essential: i > 0 })
  var connection = "", apps = List<Text>()
  for member in 0..connection_count / apps_per_member {
    declared = if member % 2 == 0 { features } else { marked }
    declaration = json.encode(App { name: "Planner", features: declared })
    publisher = "acme{member}"
    owner = enter(url, "/join", publisher)
    _ = call(owner, "POST", "/publishers", json.object().put("name", publisher).finish())
    approved = status_of(api, "POST", "/publishers/{publisher}/approve")
    if approved != 204 { panic("the publisher isn't approved") }
    limit_departments(api, company, publisher, ceiling)
    for _ in 0..apps_per_member {
      app = call(owner, "POST", "/publishers/{publisher}/apps", declaration)
      apps.push(app.at("id").text())
      wanted = connection_json(app.at("id").text(), names)
      connection = call(api, "POST", "/companies/{company}/connections", wanted).at("id").text()
    }
  }

  answer_requests(api, company, apps, names)
  _ = call(api, "GET", "/apps?limit=200")
  _ = call(api, "GET", "/companies/{company}/connections?limit=200")
  _ = call(api, "GET", "/companies/{company}/ceilings?limit=200")
  _ = call(api, "POST", "/connections/{connection}/withdraw", permissions_json(names[2..]))
  migration = call(api, "POST", "/permissions/{names[0]}/retire").at("id").text()

  // The server is killed while it writes the report, and finishes that when it's back.
  _ = exec.stop(server, :kill, 0s)
  server = start()
  held = call(api, "GET", "/connections/{connection}").at("operations").decode<List<Text>>()
  if held != [operations[1]] { panic("the withdrawal or the retirement is lost") }

  report = wait_for_report(api, migration, limit: 60s)
  if not report.is_complete { panic("the report isn't finished") }
  if report.grants != connection_count { panic("the report is wrong") }

  // On Windows, :term is a kill.
  stopped = exec.stop(server, :term, 10s)
  if stopped is not :exited(0) and Process.system() is not :windows {
    panic("the server didn't stop cleanly")
  }
}
