// Opens data with unfinished reports, as two earlier builds wrote it.
import exec
import settings
import web
import ./helpers/driver { call, enter, start, status_of, unpack_data }
import ./helpers/reports { report_json, wait_for_report }

// This is from when each name had its own copy of its operations, and each unfinished report its
// own catalogs. It has 22 connections to an app whose 100 features all need
// calendar and wide. Then calendar was split into view and edit, view was renamed to read, and edit
// and wide were retired. No report was finished, and the last connection has withdrawn calendar.
// It has two platform accounts, platform and root.
const old_catalogs = embed "old_data/catalog_copies/"

// These are that build's replies, once it had finished the reports.
const old_permissions: List<Str> = [
  `{"name":"calendar","operations":["events.read","events.write"],"status":"replaced","replaced_by":["read"]}`,
  `{"name":"edit","operations":["events.write"],"status":"retired","replaced_by":[]}`,
  `{"name":"read","operations":["events.read"],"status":"current","replaced_by":[]}`,
  `{"name":"view","operations":["events.read"],"status":"replaced","replaced_by":["read"]}`,
]

const old_reports: List<Str> = [
  `{"is_complete":true,"grants":22,"connections_losing_operations":0,"features_disabled":0}`,
  `{"is_complete":true,"grants":22,"connections_losing_operations":0,"features_disabled":0}`,
  `{"is_complete":true,"grants":22,"connections_losing_operations":22,"features_disabled":2200}`,
  `{"is_complete":true,"grants":22,"connections_losing_operations":22,"features_disabled":0}`,
]

fn expect_report(platform: web.Client, migration: Str, expected: Str) {
  wait_for_report(platform, migration, limit: 60s)
  if report_json(platform, migration) != expected { panic("a report is wrong, or isn't finished") }
}

fn open_old_catalogs(url: Url) {
  unpack_data(old_catalogs)
  server = start()
  platform = enter(url, "/login", "platform")
  if status_of(enter(url, "/login", "root"), "GET", "/migrations") != 403 {
    panic("the platform has a second account")
  }

  permissions = call(platform, "GET", "/permissions")
  for at, permission in old_permissions {
    if permissions.at("permissions").item(at).json() != permission { panic("a name has changed") }
  }

  migrations = call(platform, "GET", "/migrations")
  for at, report in old_reports {
    expect_report(platform, migrations.at("items").item(at).at("id").text(), report)
  }

  retired = call(platform, "POST", "/permissions/read/retire")
  if retired.at("report").at("grants").int() == 0 { panic("nobody holds the renamed permission") }
  _ = exec.stop(server, :term, 10s)
}

// This is from when a report kept whole copies of connections. It has 22 connections to an app
// whose 100 features all need chat and wide. The report on retiring chat has reached 20, and the
// last has since withdrawn wide.
const old_copies = embed "old_data/connection_copies/"

fn open_old_copies(url: Url) {
  unpack_data(old_copies, "copies")
  var server = start(data: "copies", pauses_jobs: true)

  // The one before it does so too, so the report reads connections that each build set aside.
  employee = enter(url, "/login", "employee20")
  platform = enter(url, "/login", "platform")
  migration = call(platform, "GET", "/migrations").at("items").item(0).at("id").text()
  lines = call(platform, "GET", "/migrations/{migration}/effects")
  company = lines.at("items").item(0).at("company").text()
  own = call(employee, "GET", "/companies/{company}/connections")
  id = own.at("items").item(0).at("id").text()
  _ = call(employee, "POST", "/connections/{id}/withdraw", `{"permissions":["wide"]}`)
  _ = exec.stop(server, :term, 10s)

  server = start(data: "copies")
  report =
    `{"is_complete":true,"grants":22,"connections_losing_operations":22,"features_disabled":2200}`
  expect_report(platform, migration, report)
  _ = exec.stop(server, :term, 10s)
}

fn main() {
  url = settings.url("URL") else panic("URL isn't set")
  open_old_catalogs(url)
  open_old_copies(url)
}
