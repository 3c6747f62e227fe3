import json { Json }
import runtime
import tasks
import server/scenarios { kill, start }
import ./scenes {
  agree_to, define_permission, fill_first_batch, id_of, migrate_and_hold_report, ok, read_all,
  set_up_world, with_server, withdraw_from, World,
}

// Ann and the administrator have each connected both apps.
data Connected { world: World, apps: List<Text>, connections: List<Text> }

const everything = "calendar files p0 p1 p2"

// A report's first batch reaches just the first of these connections.
fn connect_two_apps() -> Connected {
  world = set_up_world()
  for i in 0..3 { ok(define_permission(world.platform, "p{i}", "p{i}.use")) }
  apps = List.filled_by(2, _ => world.publish(["agenda: calendar p0 p1", "attach: files p1 p2"]))
  var connections = [world.connect(world.ann, apps[0], everything)].map(it => it)
  fill_first_batch(world)
  connections.push(world.connect(world.ann, apps[1], everything))
  for app in apps {
    connections.push(world.connect(world.admin, app, everything))
  }

  // A connection's first withdrawal makes it larger, so a simulated shortage refuses that one even
  // with no report.
  ok(define_permission(world.platform, "mail", "mail.read"))
  for at, connection in connections {
    ok(withdraw_from(if at < 2 { world.ann } else { world.admin }, connection, "mail"))
  }

  ok(world.limit("*/*", everything))
  ok(world.decide(apps[1], "*", allow: "calendar files"))
  Connected { world, apps, connections }
}

type Which = Int where 0 <= it < 4

table Named | names: Str {
  calendar  | "calendar"
  files     | "files"
  both      | "calendar files"
}

type Act =
  | withdraw(Which, Named)
  | disconnect(Which)
  | dismiss
  | limit(is_for_all: Bool, Named)
  | deny(Which, Named)
  | undecide

fn Connected.send(self, act: Act) -> scenarios.Reply {
  world = @world
  match act {
    :withdraw(at, named) =>
      withdraw_from(if at < 2 { world.ann } else { world.admin }, @connections[at], named.names)
    :disconnect(at) => (if at < 2 { world.ann } else { world.admin }).delete(@connections[at])
    :dismiss => world.admin.delete("{world.company}/employees/{id_of(world.ann)}")
    :limit(is_for_all, named) =>
      world.limit(if is_for_all { "*/*" } else { "*/legal" }, named.names)
    :deny(at, named) => world.decide(@apps[at % 2], "*", deny: named.names)
    :undecide => world.undecide(@apps[1], "*")
  }
}

fn Connected.hold_retirement(self, permission: Str) -> Text {
  reply = migrate_and_hold_report(@world.platform, "/permissions/{permission}/retire", "")
  "/migrations/{reply.text_at("id")}"
}

data Report is Json {
  is_complete: Bool,
  is_abandoned: Bool? = none,
  grants: Int,
  connections_losing_operations: Int,
  features_disabled: Int,
}

data Line is Json { connection: Text, lost_operations: List<Text>, disabled_features: List<Text> }

// Each line names its connection by its place in `connections`, since ids differ between runs.
fn Connected.read_report(self, migration: Str) -> (Report, List<Line>) {
  report = json.decode<Report>(@world.platform.get(migration).json_at("report"))
  lines = read_all<Line>(@world.platform, "{migration}/effects").map(line => {
    at = @connections.find("/connections/{line.connection}") else panic("a line's connection")
    Line { ..line, connection: "{at}" }
  })

  expect report.grants == lines.size
  expect report.connections_losing_operations
    == lines.count(it => not it.lost_operations.is_empty())
  expect report.features_disabled == lines.sum(it => it.disabled_features.size)
  (report, lines)
}

data Step { act: Act, is_short: Bool }

// A retirement, and what follows it.
data Round { first: Step, others: [Step?; 2], restarts: Bool }

data Outcome { statuses: List<Int> = [], reports: List<(Report, List<Line>)> = [] }

// Without `reference`, each report is finished at once. With it, none is until the end, and this
// leaves out the steps that it had no room for.
fn play(rounds: [Round], reference: Outcome?) -> Outcome {
  var outcome = Outcome {}
  with_server(() => {
    connected = connect_two_apps()
    var migrations = List<Text>()
    for at, round in rounds {
      migrations.push(connected.hold_retirement("p{at}"))
      if reference is none { scenarios.wait(6m) }
      for step in [round.first] + round.others.filter_map(it => it) {
        if reference is some(known) and known.statuses[outcome.statuses.size] == 507 {
          outcome.statuses.push(507)
          continue
        }

        runtime.simulate_memory_shortage(step.is_short)
        outcome.statuses.push(connected.send(step.act).status())
        runtime.simulate_memory_shortage(false)
      }

      if round.restarts {
        kill()
        start([])
      }
    }

    scenarios.wait(6m)
    outcome.reports = migrations.map(it => connected.read_report(it))
  })

  outcome
}

test "whatever finished reports leave room to take away, so do unfinished ones, and they stay true" (
  first: Round,
  others: [Round?; 2],
) with scenarios {
  set_time_limit(120s)
  rounds = [first] + others.filter_map(it => it)
  finished = play(rounds, none)
  unfinished = play(rounds, finished)
  expect unfinished.statuses == finished.statuses

  was_short = rounds.any(it => it.first.is_short or it.others.any(step => step?.is_short == true))
  for at, (report, lines) in unfinished.reports {
    if report.is_complete or not was_short {
      expect (report, lines) == finished.reports[at]
    } else {
      expect report.is_abandoned == true
      expect lines.all(line => finished.reports[at].1.has(line))
    }
  }
}

fn Connected.is_abandoned(self, migration: Str) -> Bool {
  @read_report(migration).0.is_abandoned is not none
}

test "an abandoned report keeps its lines for good, and the log says so" with scenarios {
  with_server(() => {
    connected = connect_two_apps()
    migration = connected.hold_retirement("p0")
    since = scenarios.checkpoint()
    runtime.simulate_memory_shortage(true)
    ann = connected.world.ann.with_header("idempotency-key", "k")
    expect withdraw_from(ann, connected.connections[1], "files").status() == 200
    expect since.was_logged("migration {migration.trim_prefix("/migrations/")} is abandoned")
    runtime.simulate_memory_shortage(false)

    // The withdrawal used up its key, though it was tried twice.
    ok(agree_to(connected.world.ann, connected.connections[1], "files"))
    _ = withdraw_from(ann, connected.connections[1], "files")
    expect connected.world.held(connected.connections[1]) == "calendar files p1 p2"

    kill()
    start([])
    scenarios.wait(6m)
    expect connected.world.platform.get(migration).json_at("report")
      == `{"is_complete":false,"is_abandoned":true,"grants":1,"connections_losing_operations":1,"features_disabled":1}`
    expect connected.read_report(migration).1.size == 1
    expect scenarios.stored_rows("earlier_connections").is_empty()
    expect scenarios.stored_rows("packed_connections").is_empty()
  })
}

test "no report is abandoned for a write that's refused anyway, or that takes nothing away"
    with scenarios {
  with_server(() => {
    connected = connect_two_apps()
    (world, connection) = (connected.world, connected.connections[1])
    migration = connected.hold_retirement("p0")
    ok(withdraw_from(world.ann, connection, "files"))

    runtime.simulate_memory_shortage(true)
    expect withdraw_from(world.publisher, connection, "calendar").status() == 403
    expect world.limit("*/legal", "wide").status() == 507
    expect world.decide(connected.apps[0], "*", allow: "files").status() == 507
    expect world.split_calendar().status() == 507
    runtime.simulate_memory_shortage(false)
    scenarios.set_disk_fault(:full)
    expect withdraw_from(world.ann, connection, "calendar").status() == 507
    scenarios.set_disk_fault(:ok)

    scenarios.wait(6m)
    expect connected.read_report(migration).0.is_complete
  })
}

test "a later report is spared if the rows of earlier ones make room" with scenarios {
  with_server(() => {
    connected = connect_two_apps()
    world = connected.world
    ok(world.limit("*/legal", "wide"))
    (first, second) = (connected.hold_retirement("p0"), connected.hold_retirement("p1"))
    ok(world.lift("*/legal"))
    third = connected.hold_retirement("p2")

    // A retirement takes access away too, and sets nothing aside for the third report.
    runtime.simulate_memory_shortage(true)
    expect world.retire("files").status() == 201
    runtime.simulate_memory_shortage(false)

    scenarios.wait(6m)
    expect connected.is_abandoned(first) and connected.is_abandoned(second)
    expect connected.read_report(third).0.is_complete
  })
}

test "writes that lack room at the same time all work" with scenarios {
  with_server(() => {
    connected = connect_two_apps()
    migration = connected.hold_retirement("p0")
    runtime.simulate_memory_shortage(true)
    statuses = tasks.map_index(4, at => connected.send(:withdraw(at, :files)).status())
    expect statuses == [200, 200, 200, 200]
    expect connected.is_abandoned(migration)
  })
}

test "what's set aside gives way even if the store would take more of it" with scenarios {
  with_server(() => {
    connected = connect_two_apps()
    (world, large) = (connected.world, connected.connections[1])
    ok(withdraw_from(world.ann, large, "wide"))
    migration = connected.hold_retirement("p0")
    runtime.simulate_memory_shortage(true)
    ok(withdraw_from(world.ann, large, "files"))
    expect connected.is_abandoned(migration)
    expect scenarios.stored_rows("packed_connections").is_empty()
  })
}
