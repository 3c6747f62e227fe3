// Restarts a server of 1 GB in the middle of 174 reports, each on 20,000 connections.
import exec
import settings
import tasks
import unix
import ./driver { call, enter, start }
import ./office { expect_status, Kind, Permission, rename_json, split_json }
import ./reports { expect_reports }

fn name_of(i: Int) -> Text { "perm.service{i / 10}.o{i % 10}" }

pub fn migrate_and_restart(kind: Kind, signal: unix.SignalKind) {
  url = settings.url("URL") else panic("URL isn't set")
  var server = start(memory: "1G")
  place = office.set_up(url)
  operations = List.filled_by(5_000, i => "service{i / 10}.object{i % 10}.read")
  place.define("all", operations)
  parts = List.filled_by(5_000, i => Permission { name: name_of(i), operations: [operations[i]] })
  _ = call(place.platform, "POST", "/permissions/all/split", split_json(parts))
  needs = List.filled_by(200, app => List.filled_by(5, i => name_of(5 * app + i)))
  crowd = place.connect_all(url, 100, needs)

  // Sending several at once leaves the reports further behind.
  migrations = tasks.map_index(174, max_tasks: 8, f: i => {
    body = if kind is :rename { rename_json("v2.{name_of(i)}") } else { "" }
    place.migrate(name_of(i), kind, body) else panic("a migration has no room")
  })

  _ = exec.stop(server, signal, 30s)
  server = start(memory: "1G")
  expect_reports(
    place.platform,
    migrations,
    grants: 100,
    losing: if kind is :retire { 100 } else { 0 },
  )
  _ = crowd.employees[0].withdraw(199, name_of(999))
  ann = enter(url, "/login", "ann")
  expect_status(200, ann, "PUT", "/companies/{place.company}/ceilings/*/*", `{"permissions":[]}`)
  _ = exec.stop(server, :term, 10s)
}
