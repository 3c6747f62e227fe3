// Fills a small server with what's set aside for a waiting report, in two ways, and then takes
// access away by the largest requests.
import exec
import settings
import ./helpers/driver { start }
import ./helpers/office { Employee, expect_status, Office, permissions_json }
import ./helpers/reports { expect_true_report }

// Fills the server with large connections, and ends enough of them to leave some room, but none for
// a report. Returns the others, and the apps.
fn crowd_out_reports(place: Office, url: Url) -> (Employee, List<Text>) {
  permissions: List<Text> = ["chat", "wide"]
  apps = List.filled_by(10, _ => place.declare(permissions))
  staff = List.filled_by(12, i => place.hire(url, i))
  var connections = List<Text>(), ended = 0
  for employee in place.connect_in_turn(staff, apps, permissions, none) {
    for id in employee.connections {
      if ended < 12 {
        expect_status(204, employee.api, "DELETE", "/connections/{id}")
        ended += 1
      } else {
        connections.push(id)
      }
    }
  }

  (Employee { api: staff[0], connections }, apps)
}

type Filler = copies_of_ceilings | versions_of_new_connections

fn fill_and_take_away(url: Url, filler: Filler, data: Setting) {
  var server = start(memory: "96M", data: data)
  place = office.set_up(url)
  place.define("chat", ["chat.read"])
  place.define("mail", ["mail.read"])
  place.define("wide", List.filled_by(4_998, i => "o{i.zero_pad(63)}"))
  departments = List.filled_by(30, i => "d{i}")
  for name in departments {
    expect_status(204, place.ann, "PUT", "/companies/{place.company}/departments/{name}")
    ceiling: Url = "/companies/{place.company}/ceilings/*/{name}"
    expect_status(200, place.ann, "PUT", ceiling, permissions_json(["mail", "wide"]))
  }

  small_apps = List.filled_by(190, _ => place.declare(["mail"]))
  newcomers = List.filled_by(80, i => place.hire(url, 100 + i))
  (crowd, apps) = crowd_out_reports(place, url)
  migration = place.migrate("chat", :retire) else panic("the retirement has no room")
  match filler {
    :copies_of_ceilings => for name in departments {
      ceiling: Url = "/companies/{place.company}/ceilings/*/{name}"
      expect_status(200, place.ann, "PUT", ceiling, permissions_json(["wide"]))
    }
    :versions_of_new_connections => {
      _ = place.connect_in_turn(newcomers, small_apps, ["mail"], none)
    }
  }

  denial = `{"allow":[],"deny":["wide"]}`
  expect_status(200, place.ann, "PUT", "/companies/{place.company}/decisions/{apps[0]}/*", denial)

  _ = exec.stop(server, :term, 30s)
  server = start(memory: "1G", data: data)
  report = expect_true_report(place.platform, migration, [crowd], "chat.read")
  if report.is_complete { panic("the server was never full, so this tested nothing") }
  _ = exec.stop(server, :term, 30s)
}

fn main() {
  url = settings.url("URL") else panic("URL isn't set")
  fill_and_take_away(url, :copies_of_ceilings, "ceilings")
  fill_and_take_away(url, :versions_of_new_connections, "connections")
}
