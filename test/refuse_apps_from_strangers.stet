// Has strangers try to fill the store with apps. They can't, and an employee can still withdraw.
import exec
import json
import settings
import ./helpers/driver { call, enter, start }
import ./helpers/office { App, expect_status, Feature }

fn main() {
  url = settings.url("URL") else panic("URL isn't set")
  server = start(memory: "1G")
  place = office.set_up(url)
  place.define("files", ["files.read"])
  app = App { name: "Notes", features: [Feature { name: "attach", permissions: ["files"] }] }
  for i in 0..60 {
    stranger = enter(url, "/join", "stranger{i}")
    _ = call(stranger, "POST", "/publishers", json.object().put("name", "p{i}").finish())
    expect_status(403, stranger, "POST", "/publishers/p{i}/apps", json.encode(app))
  }

  _ = place.connect_all(url, 1, [["files"]]).employees[0].withdraw(0, "files")
  _ = exec.stop(server, :term, 10s)
}
