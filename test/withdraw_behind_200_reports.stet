// Changes one very large connection after each of 200 migrations, whose reports are all unfinished.
import exec
import settings
import ./helpers/driver { call, start }
import ./helpers/office { permissions_json, rename_json }
import ./helpers/reports { report_of }

fn main() {
  url = settings.url("URL") else panic("URL isn't set")
  server = start(memory: "2G", pauses_jobs: true)
  place = office.set_up(url)
  place.define("p0", ["mail.read"])
  place.define("large", List.filled_by(4_990, i => "o{i.zero_pad(63)}"))

  // A report on these takes more than one batch.
  employee = place.connect_all(url, 1, List.filled<List<Text>>(20, ["large", "p0"])).employees[0]
  for k in 0..200 {
    id = place.migrate("p{k}", :rename, rename_json("p{k + 1}")) else panic("a rename has no room")
    if report_of(place.platform, id).is_complete { panic("the report should be waiting") }
    _ = employee.withdraw(0, "p0")
    agreement = permissions_json(["p0"])
    _ = call(employee.api, "POST", "/connections/{employee.connections[0]}/agree", agreement)
  }

  _ = employee.withdraw(0, "large")
  _ = exec.stop(server, :term, 30s)
}
