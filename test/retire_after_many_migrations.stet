// Retires permissions after many splits, and then many renames, of a very large one.
import exec
import json
import settings
import web
import ./helpers/driver { call, request_of, start }
import ./helpers/office { Crowd, Office, Permission, permissions_json, rename_json, split_json }
import ./helpers/reports { expect_reports }

fn large_operations() -> List<Text> { List.filled_by(4_990, i => "o{i.zero_pad(63)}") }

fn set_up(url: Url) -> Office {
  place = office.set_up(url)
  place.define("mail", ["mail.read"])
  place.define("p0", large_operations())
  place
}

fn connect_mail(place: Office, url: Url) -> Crowd {
  place.connect_all(url, 11, List.filled<List<Text>>(100, ["mail"]))
}

fn retire(place: Office, name: Str) -> Text {
  place.migrate(name, :retire) else panic("a retirement has no room")
}

fn retire_after_splits(url: Url) {
  (place, operations) = (set_up(url), large_operations())
  for k in 1..=70 {
    first = Permission { name: "q{k}", operations: [operations[k - 1]] }
    rest = Permission { name: "p{k}", operations: copy operations[k..] }
    _ = call(place.platform, "POST", "/permissions/p{k - 1}/split", split_json([first, rest]))
  }

  crowd = connect_mail(place, url)
  migration = retire(place, "mail")
  for employee in crowd.employees {
    for id in employee.connections {
      held = call(employee.api, "GET", "/connections/{id}").at("operations").json()
      if held != "[]" { panic("an app keeps what's retired") }
    }
  }

  expect_reports(place.platform, [migration], grants: 1_100, losing: 1_100)
  ceiling =
    call(place.ann, "PUT", "/companies/{place.company}/ceilings/*/*", permissions_json(["p0"]))
  parts = List.filled_by(70, i => "q{i + 1}") + ["p70"]
  if ceiling.at("permissions").decode<List<Text>>() != parts.sorted() {
    panic("an old name has changed its meaning")
  }

  _ = retire(place, "p70")
}

fn retire_after_renames(url: Url) {
  place = set_up(url)
  _ = connect_mail(place, url)
  var done = 0
  while done < 1_000 {
    request = request_of("POST", rename_json("p{done + 1}"))
    :response(reply) = place.platform.send("/permissions/p{done}/rename", request)
      else panic("the server didn't reply")
    body = json.parse(reply.body)
    if reply.status != 201 {
      if done < 100 or reply.status != 409 or body.at("error").text() != "too_many_migrations" {
        panic("a rename gets the wrong refusal")
      }

      break
    }

    expect_reports(place.platform, [body.at("id").text()], grants: 0, losing: 0)
    done += 1
  }

  // The list of all those names takes 40 MB.
  _ = place.ann.request("/permissions", web.Request { max_body: 64 << 20 })
  _ = retire(place, "mail")
  _ = retire(place, "p{done}")
}

fn main() {
  url = settings.url("URL") else panic("URL isn't set")
  var server = start(data: "splits")
  retire_after_splits(url)
  _ = exec.stop(server, :term, 30s)
  server = start(data: "renames")
  retire_after_renames(url)
  _ = exec.stop(server, :term, 30s)
}
