// Opens data with unfinished reports, as two earlier builds wrote it.
import exec
import io
import settings
import tasks
import ./helpers/driver { call, enter, start, status_of }

// This is from when each name had its own copy of its operations, and each unfinished report its
// own catalogs. It has 22 connections to an app whose 100 features all need
// calendar and wide. Then calendar was split into view and edit, view was renamed to read, and edit
// and wide were retired. No report was finished, and the last connection has withdrawn calendar.
// It has two platform accounts, platform and root.
const old_data = embed "old_data/catalog_copies/"

// These are that build's replies, once it had finished the reports.
const old_permissions: List<Str> = [
  `{"name":"calendar","operations":["events.read","events.write"],"status":"replaced","replaced_by":["read"]}`,
  `{"name":"edit","operations":["events.write"],"status":"retired","replaced_by":[]}`,
  `{"name":"read","operations":["events.read"],"status":"current","replaced_by":[]}`,
  `{"name":"view","operations":["events.read"],"status":"replaced","replaced_by":["read"]}`,
]

const old_reports: List<Str> = [
  `{"is_complete":true,"grants":22,"connections_losing_operations":0,"features_disabled":0}`,
  `{"is_complete":true,"grants":22,"connections_losing_operations":0,"features_disabled":0}`,
  `{"is_complete":true,"grants":22,"connections_losing_operations":22,"features_disabled":2200}`,
  `{"is_complete":true,"grants":22,"connections_losing_operations":22,"features_disabled":0}`,
]

fn open_old_catalogs(url: Url) {
  io.make_folders("data")
  for (name, bytes) in old_data { io.save("data/{name}", bytes) }
  server = start()
  platform = enter(url, "/login", "platform")
  if status_of(enter(url, "/login", "root"), "GET", "/migrations") != 403 {
    panic("the platform has a second account")
  }

  permissions = call(platform, "GET", "/permissions")
  for at, permission in old_permissions {
    if permissions.at("permissions").item(at).json() != permission { panic("a name has changed") }
  }

  deadline = Clock.monotonic() + 60s
  for at, report in old_reports {
    while call(platform, "GET", "/migrations").at("items").item(at).at("report").json() != report {
      if Clock.monotonic() > deadline { panic("a report is wrong, or isn't finished") }
      _ = tasks.sleep(100ms)
    }
  }

  retired = call(platform, "POST", "/permissions/read/retire")
  if retired.at("report").at("grants").int() == 0 { panic("nobody holds the renamed permission") }
  _ = exec.stop(server, :term, 10s)
}

// This is from when a report kept whole copies of connections. It has 22 connections to an app
// whose 100 features all need chat and wide. The report on retiring chat has reached 20, and the
// last has since withdrawn wide.
const old_copies = embed "old_data/connection_copies/"

fn open_old_copies(url: Url) {
  io.make_folders("copies")
  for (name, bytes) in old_copies { io.save("copies/{name}", bytes) }
  var server = start(data: "copies", pauses_jobs: true)

  // The one before it does so too, so the report reads connections that each build set aside.
  employee = enter(url, "/login", "employee20")
  platform = enter(url, "/login", "platform")
  migration = call(platform, "GET", "/migrations").at("items").item(0).at("id").text()
  lines = call(platform, "GET", "/migrations/{migration}/effects")
  company = lines.at("items").item(0).at("company").text()
  own = call(employee, "GET", "/companies/{company}/connections")
  id = own.at("items").item(0).at("id").text()
  _ = call(employee, "POST", "/connections/{id}/withdraw", `{"permissions":["wide"]}`)
  _ = exec.stop(server, :term, 10s)

  server = start(data: "copies")
  report =
    `{"is_complete":true,"grants":22,"connections_losing_operations":22,"features_disabled":2200}`
  deadline = Clock.monotonic() + 60s
  while call(platform, "GET", "/migrations/{migration}").at("report").json() != report {
    if Clock.monotonic() > deadline { panic("the report is wrong, or isn't finished") }
    _ = tasks.sleep(100ms)
  }

  _ = exec.stop(server, :term, 10s)
}

fn main() {
  url = settings.url("URL") else panic("URL isn't set")
  open_old_catalogs(url)
  open_old_copies(url)
}
