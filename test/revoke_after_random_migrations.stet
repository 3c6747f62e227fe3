// Fills a small server with reports, by bursts of migrations that are drawn at random. However far
// that has gone, and after a restart too, access can be taken away.
import exec
import random
import settings
import tasks
import ./helpers/driver { call, start }
import ./helpers/office {
  Crowd, expect_status, Kind, Office, Permission, permissions_json, rename_json, split_json,
}
import ./helpers/reports { expect_reports, wait_for_report }

const permission_count = 30
const employee_count = 20
const app_count = 100

fn draw_kind(edit rng: random.Rng, permission: Permission, may_retire: Bool) -> Kind {
  match rng.below(40) {
    0 if may_retire => :retire
    1..=4 if permission.operations.size > 1 => :split
    else => :rename
  }
}

// What a migration puts in a permission's place.
fn successors(permission: Permission, kind: Kind, stem: Str) -> List<Permission> {
  operations = permission.operations
  match kind {
    :rename => [Permission { name: stem, operations }]
    :split => [
      Permission { name: "{stem}a", operations: copy operations[..1] },
      Permission { name: "{stem}b", operations: copy operations[1..] },
    ]
    :retire => []
  }
}

// Takes access away by a withdrawal, a ceiling and a denial. None changes what a report should say,
// since files is never migrated, and nobody works in legal.
fn take_access_away(place: Office, crowd: Crowd, round: Int) {
  employee = crowd.employees[round % employee_count]
  _ = employee.withdraw(round % app_count, "files")
  _ = call(place.ann, "PUT", "/companies/{place.company}/ceilings/*/legal", permissions_json([]))
  app = crowd.apps[round % app_count]
  denial = `{"allow":[],"deny":["files"]}`
  _ = call(place.ann, "PUT", "/companies/{place.company}/decisions/{app}/*", denial)
}

// Ends an employee's connection to the last app, which holds nothing that's migrated.
fn disconnect(crowd: Crowd, at: Int) {
  employee = crowd.employees[at]
  expect_status(204, employee.api, "DELETE", "/connections/{employee.connections[app_count]}")
}

fn main() {
  url = settings.url("URL") else panic("URL isn't set")
  seed = settings.int("SEED", 0) else Random.below(1_000_000)
  Log.line("to draw the same migrations again, set SEED={seed}")
  var rng = random.new(u64(seed)), server = start(memory: "96M")
  place = office.set_up(url)
  expect_status(204, place.ann, "PUT", "/companies/{place.company}/departments/legal")
  var current = List.filled_by(permission_count, i => Permission {
    name: "p{i}",
    operations: List.filled_by(2, j => "o{(2 * i + j).zero_pad(63)}"),
  })

  for permission in current { place.define(permission.name, permission.operations) }
  place.define("files", ["files.read"])
  var needs = List.filled(app_count, current.map(it => it.name) + ["files"])
  needs.push(["files"])
  crowd = place.connect_all(url, employee_count, needs)

  var retirements = List<Text>(), others = List<Text>(), round = 0, is_full = false
  while not is_full {
    rng.shuffle(edit current)
    burst = current.split_off(current.size - 1 - rng.below(min(current.size, 16)))
    may_retire = retirements.size < 10  // So some permissions are always left.
    kinds = burst.map(it => draw_kind(edit rng, it, may_retire))
    parts = List.filled_by(burst.size, i => successors(burst[i], kinds[i], "r{round}-{i}"))
    ids = tasks.map_index(burst.size, i => place.migrate(burst[i].name, kinds[i], match kinds[i] {
      :rename => rename_json(parts[i][0].name)
      :split => split_json(parts[i])
      :retire => ""
    }))

    for i, id in ids {
      if id is some(made) {
        current.append(parts[i])
        if kinds[i] is :retire { retirements.push(made) } else { others.push(made) }
        if rng.below(20) == 0 { wait_for_report(place.platform, made, patience: 1s) }
      } else {
        current.push(burst[i])
        is_full = true
      }
    }

    take_access_away(place, crowd, round)
    round += 1
  }

  // There's still room to retire what's left, though not for all of those reports.
  for permission in current {
    retirements.push(place.migrate(permission.name, :retire) else panic("a retirement has no room"))
  }

  // The reports take all that they can, before and after a restart.
  migrations = retirements + others
  for start_number in 0..2 {
    _ = migrations.all(id => wait_for_report(place.platform, id, patience: 3s).is_complete)
    for i in 0..app_count { take_access_away(place, crowd, round + i) }
    for i in 0..employee_count / 2 { disconnect(crowd, 2 * i + start_number) }
    round += app_count + 1
    _ = exec.stop(server, :kill, 0s)
    server = start(memory: if start_number == 0 { "96M" } else { "1G" })
  }

  grants = employee_count * app_count
  expect_reports(place.platform, retirements, grants, losing: grants)
  expect_reports(place.platform, others, grants, losing: 0)
  _ = exec.stop(server, :term, 30s)
}
