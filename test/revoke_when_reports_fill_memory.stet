// Renames a permission of 20,000 connections until a server of 256 MB has no room for the reports.
import exec
import settings
import ./helpers/driver { call, start }
import ./helpers/office { expect_status, rename_json }
import ./helpers/reports { expect_reports, wait_for_report }

fn main() {
  url = settings.url("URL") else panic("URL isn't set")
  var server = start(memory: "256M")
  place = office.set_up(url)
  place.define("p0", ["mail.read"])
  place.define("files", ["files.read"])
  crowd = place.connect_all(url, 100, List.filled<List<Text>>(200, ["p0", "files"]))

  var migrations = List<Text>()
  for k in 0..120 {
    id = place.migrate("p{k}", :rename, rename_json("p{k + 1}")) else break
    migrations.push(id)
    if not wait_for_report(place.platform, id, patience: 15s).is_complete { break }
  }

  // One withdrawal might get by on what the last batch left over.
  for employee in crowd.employees {
    for at in 0..20 {
      held = employee.withdraw(at, "files").at("operations").json()
      if held != `["mail.read"]` { panic("the withdrawal didn't work") }
    }
  }

  other = crowd.employees[1]
  expect_status(204, other.api, "DELETE", "/connections/{other.connections[0]}")
  denial = `{"allow":[],"deny":["files"]}`
  _ = call(place.ann, "PUT", "/companies/{place.company}/decisions/{crowd.apps[0]}/*", denial)
  _ = call(place.ann, "PUT", "/companies/{place.company}/ceilings/*/*", `{"permissions":[]}`)

  _ = exec.stop(server, :term, 30s)
  server = start(memory: "1G")
  expect_reports(place.platform, migrations, grants: 20_000, losing: 0)
  _ = exec.stop(server, :term, 30s)
}
