// Removes an employee while a report waits. They have as many connections as they may, and each has
// declined every other operation, which is the hardest set to pack.
import exec
import settings
import ./helpers/driver { call, start }
import ./helpers/office { connection_json, expect_status, Permission, permissions_json, split_json }
import ./helpers/reports { expect_reports, report_of }

fn main() {
  url = settings.url("URL") else panic("URL isn't set")
  var server = start(memory: "2G", pauses_jobs: true)
  place = office.set_up(url)
  place.define("chat", ["chat.read"])
  place.define("all", List.filled_by(4_998, i => "o{i.zero_pad(63)}"))
  parts = List.filled_by(2, odd => Permission {
    name: "part{odd}",
    operations: List.filled_by(2_499, i => "o{(2 * i + odd).zero_pad(63)}"),
  })

  _ = call(place.platform, "POST", "/permissions/all/split", split_json(parts))
  api = place.hire(url, 0)
  declaration = `{"name":"Planner","features":[{"name":"all","permissions":["chat"]}]}`
  for i in 0..5 {
    _ = call(place.pat, "POST", "/publishers", "\{\"name\":\"acme{i}\"}")
    expect_status(204, place.platform, "POST", "/publishers/acme{i}/approve")
    for _ in 0..100 {
      app = call(place.pat, "POST", "/publishers/acme{i}/apps", declaration).at("id").text()
      wanted = connection_json(app, ["chat"])
      id = call(api, "POST", "/companies/{place.company}/connections", wanted).at("id").text()
      _ = call(api, "POST", "/connections/{id}/withdraw", permissions_json(["part1"]))
    }
  }

  migration = place.migrate("chat", :retire) else panic("the retirement has no room")
  if report_of(place.platform, migration).is_complete { panic("the report should be waiting") }
  member = call(api, "GET", "/me").at("id").text()
  expect_status(204, place.ann, "DELETE", "/companies/{place.company}/employees/{member}")

  _ = exec.stop(server, :term, 30s)
  server = start(memory: "2G")
  expect_reports(place.platform, [migration], grants: 500, losing: 500)
  _ = exec.stop(server, :term, 30s)
}
