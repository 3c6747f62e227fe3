import runtime
import server/scenarios { becomes_true }
import ./catalog { Catalog }
import ./consent { Consent }
import ./features { Feature }
import ./scenes {
  agree_to, app_json, define_permission, fill_first_batch, id_of, migrate_and_hold_report, ok,
  refusal, rename_json, set_up_world, split_json, with_server, withdraw_from, World,
}
import ./state { App, Connection, Employee }

const planner: List<Str> = ["agenda: calendar", "attach: calendar files", "browse: files"]

test "a split reports the grants that it moved, and no losses" with scenarios {
  with_server(() => {
    world = set_up_world()
    app = world.publish(planner)
    _ = world.connect(world.ann, app, "calendar")
    _ = world.connect(world.admin, app, "files")

    split = world.split_calendar()
    expect split.json_at("report")
      == `{"is_complete":true,"grants":1,"connections_losing_operations":0,"features_disabled":0}`

    effects = world.ann.get("{world.company}/effects")
    expect effects.json_at("items.0.replaced_by") == `["calendar.read","calendar.write"]`
    expect effects.json_at("items.0.lost_operations") == "[]"
  })
}

test "a retirement reports only what each connection really had" with scenarios {
  with_server(() => {
    world = set_up_world()
    app = world.publish(planner)
    connection = world.connect(world.ann, app, "calendar")
    _ = world.connect(world.admin, app, "calendar files")
    ok(world.limit("*/sales", "files"))

    retired = world.retire("calendar")
    expect retired.json_at("report")
      == `{"is_complete":true,"grants":2,"connections_losing_operations":1,"features_disabled":1}`

    // Ann sees her own, and they stay as they were when she disconnects.
    ok(world.ann.delete(connection))
    anns = world.ann.get("{world.company}/effects")
    expect anns.int_at("items.size") == 1
    expect "/connections/{anns.text_at("items.0.connection")}" == connection
    expect anns.json_at("items.0.lost_operations") == `["events.read","events.write"]`
    expect anns.json_at("items.0.disabled_features") == `["agenda"]`

    expect world.admin.get("{world.company}/effects").int_at("items.size") == 2
    expect world.platform.get("/migrations/{retired.text_at("id")}/effects").int_at("items.size")
      == 2
    expect world.publisher.get("{world.company}/effects").status() == 404
  })
}

// Makes 25 connections that each need 5,000 operations, so a report on them takes two batches.
fn connect_large_apps(world: World) -> List<Text> {
  ok(define_permission(world.platform, "wide", List.filled_by(100, i => "op{i}").join(" ")))
  features = List.filled_by(50, i => "f{i}: wide")
  List.filled_by(
    25,
    _ => world.connect(world.ann, world.publish(features.map(it => it[..])), "wide"),
  )
}

test "whatever fails, a long report is finished and counts each grant once" with scenarios {
  set_time_limit(120s)
  with_server(() => {
    world = set_up_world()
    connections = connect_large_apps(world)
    platform = world.platform.with_header("idempotency-key", "k")
    simulate(() => {
      _ = platform.post("/permissions/wide/retire", "")
      scenarios.wait(1s)
    })

    retired = ok(platform.post("/permissions/wide/retire", ""))
    expect retired.json_at("report.is_complete") == "false"
    expect world.held(connections[24]) == ""

    path = "/migrations/{retired.text_at("id")}"
    expect becomes_true(15m, () => platform.get(path).json_at("report.is_complete") == "true")
    expect platform.get(path).json_at("report")
      == `{"is_complete":true,"grants":25,"connections_losing_operations":25,"features_disabled":1250}`
    expect platform.get("{path}/effects").int_at("items.size") == 25
  })
}

test "a ceiling that's set while a report is being written makes no difference to it"
    with scenarios {
  with_server(() => {
    world = set_up_world()
    _ = connect_large_apps(world)
    path = "/migrations/{ok(world.retire("wide")).text_at("id")}"
    ok(world.limit("*/*", "calendar"))
    expect world.platform.get(path).json_at("report.is_complete") == "false"

    scenarios.wait(1s)
    expect world.platform.get(path).json_at("report")
      == `{"is_complete":true,"grants":25,"connections_losing_operations":25,"features_disabled":1250}`
  })
}

test "a first batch sees a ceiling that was set while an earlier report was unfinished"
    with scenarios {
  with_server(() => {
    world = set_up_world()
    ok(define_permission(world.platform, "mail", "mail.read"))
    app = world.publish(["agenda: calendar", "attach: files"])
    oldest = world.connect(world.ann, app, "calendar files")

    // These are large enough that every report takes several batches.
    ok(define_permission(world.platform, "wide", List.filled_by(4_000, i => "op{i}").join(" ")))
    for _ in 0..150 {
      ok(withdraw_from(world.admin, world.connect(world.admin, world.publish([]), ""), "wide"))
    }

    first = "/migrations/{ok(world.retire("mail")).text_at("id")}"
    ok(world.limit("*/*", "calendar"))
    second = ok(world.retire("files"))
    expect world.platform.get(first).json_at("report.is_complete") == "false"

    lines = world.platform.get("/migrations/{second.text_at("id")}/effects")
    expect "/connections/{lines.text_at("items.0.connection")}" == oldest
    expect lines.json_at("items.0.lost_operations") == "[]"
    expect lines.json_at("items.0.disabled_features") == "[]"
  })
}

test "the rows that a report set aside are dropped once it's complete" with scenarios {
  with_server(() => {
    world = set_up_world()
    connections = connect_large_apps(world)
    ok(world.retire("wide"))
    ok(world.ann.delete(connections[24]))
    scenarios.wait(1s)
    expect world.ann.get("{world.company}/effects").int_at("items.size") == 25
    expect scenarios.stored_rows("earlier_connections").is_empty()
    expect scenarios.stored_rows("replaced_connections").is_empty()
    expect scenarios.stored_rows("packed_connections").is_empty()
  })
}

test "while memory is short a report waits and a rename is refused, and then both go on"
    with scenarios {
  with_server(() => {
    world = set_up_world()
    fill_first_batch(world)
    _ = world.connect(world.ann, world.publish(planner), "calendar files")
    retired = migrate_and_hold_report(world.platform, "/permissions/files/retire", "")
    report = "/migrations/{retired.text_at("id")}"

    runtime.simulate_memory_shortage(true)
    before = scenarios.stored_rows()
    expect refusal(world.split_calendar()) == "507 full"
    expect world.rename("calendar", "events").status() == 507
    expect scenarios.stored_rows() == before
    scenarios.wait(6m)
    expect world.platform.get(report).json_at("report.is_complete") == "false"

    runtime.simulate_memory_shortage(false)
    scenarios.wait(1m)
    expect world.platform.get(report).json_at("report")
      == `{"is_complete":true,"grants":1,"connections_losing_operations":1,"features_disabled":2}`
    ok(world.split_calendar())
  })
}

// About how many bytes a start would load. That shares nothing between rows, as memory may have.
fn stored_size() -> Int {
  scenarios.stored_rows().sum(row => row.key.size + row.value.size)
}

type Kind = rename | split | retire

test "a restart has no more to load for unfinished reports than for finished ones" (
  first: Kind,
  others: [Kind?; 3],
) with scenarios {
  set_time_limit(120s)
  kinds = [first] + others.filter_map(kind => kind)
  with_server(() => {
    world = set_up_world()
    fill_first_batch(world)
    for at, kind in kinds {
      ok(define_permission(world.platform, "p{at}", "p{at}.read p{at}.write"))
      body: Text = match kind {
        :rename => rename_json("q{at}")
        :split => split_json(["p{at}-read: p{at}.read", "p{at}-write: p{at}.write"])
        :retire => ""
      }

      _ = migrate_and_hold_report(world.platform, "/permissions/p{at}/{kind}", body)
    }

    unfinished = stored_size()
    scenarios.wait(6m)
    expect not world.platform.get("/migrations").contains(`"is_complete":false`)

    // Each has to note how far it has got.
    expect unfinished <= stored_size() + 200 * kinds.size
  })
}

// A change saves the whole of each row that it touches, and may only be so large.
test "no row grows by the size of a grant for each unfinished report" with scenarios {
  set_time_limit(120s)
  edited = each("connection", "ceiling", "decision", "app")
  with_server(() => {
    world = set_up_world()
    fill_first_batch(world)
    ok(define_permission(world.platform, "large", List.filled_by(500, i => "x{i}").join(" ")))
    app = world.publish(["all: large files"])
    connection = world.connect(world.ann, app, "large files")
    var sizes = List<Int>()
    for round in 0..6 {
      ok(define_permission(world.platform, "p{round}", "p{round}.use"))
      _ = migrate_and_hold_report(world.platform, "/permissions/p{round}/retire", "")
      named = if round % 2 == 0 { "large" } else { "large files" }
      ok(match edited {
        "connection" if round % 2 == 0 => withdraw_from(world.ann, connection, "files")
        "connection" => agree_to(world.ann, connection, "files")
        "ceiling" => world.limit("*/*", named)
        "decision" => world.decide(app, "*", deny: named)
        else => world.publisher.put("/apps/{app}", app_json(["all: {named}"]))
      })

      // The catalog and the first batch's connections, which have `wide`, would hide the others.
      rows = scenarios.stored_rows().filter(row => not row.value.contains("op3999"))
      sizes.push(rows.map(row => row.value.size).max() else panic("some rows are stored"))
    }

    expect sizes[5] <= sizes[1] + 4 * 100
  })
}

test "what a report keeps of a connection is small, however much that had agreed to"
    with scenarios {
  set_time_limit(120s)
  act = each("withdraw files", "withdraw large", "agree", "disconnect", "dismiss")
  with_server(() => {
    world = set_up_world()
    fill_first_batch(world)
    ok(define_permission(world.platform, "large", List.filled_by(500, i => "x{i}").join(" ")))
    app = world.publish(["all: large files calendar"])
    connection = world.connect(world.ann, app, "large files")
    ok(define_permission(world.platform, "spare", "spare.use"))
    _ = migrate_and_hold_report(world.platform, "/permissions/spare/retire", "")
    ok(match act {
      "withdraw files" => withdraw_from(world.ann, connection, "files")
      "withdraw large" => withdraw_from(world.ann, connection, "large")
      "agree" => agree_to(world.ann, connection, "calendar")
      "disconnect" => world.ann.delete(connection)
      else => world.admin.delete("{world.company}/employees/{id_of(world.ann)}")
    })

    unfinished = stored_size()
    scenarios.wait(6m)
    expect not world.platform.get("/migrations").contains(`"is_complete":false`)
    expect unfinished <= stored_size() + 1_000
  })
}

test "a report covers the older connections, as of its own migration" {
  var before = Catalog(), consent = Consent(), state = State()
  needs = Set.of<Text>(["read"])
  before.define("calendar", needs)
  consent.agree(needs)
  features: List<Feature> = [Feature { name: "agenda", needs }]
  state.apps.insert("app", App { publisher: "acme", name: "Planner", features })

  count = each(0, batch_connections - 1, batch_connections, 2 * batch_connections + 1)
  for key in List.filled_by(count, i => "a{i}") + ["newer"] {
    state.employees.insert(("initech", key), Employee { department: "sales", is_admin: false })
    state.connections.insert(key, Connection {
      company: "initech",
      employee: key,
      app: "app",
      consent,
    })
  }

  // The new name is retired before the rename's report is finished.
  after = before.migrated("calendar", :rename("events"))
  migration = Migration { at: Moment.epoch(), permission: "calendar", replaced_by: ["events"] }
  state.set_catalog(after)
  begin(
    edit state,
    "m",
    migration,
    transition_of(state, "m", migration),
    has_room: each(true, false),
  )

  state.set_catalog(after.migrated("events", :retire))
  state.migrations.insert("n", Migration { ..migration, permission: "events", replaced_by: [] })
  var tx = saved_state.fake_tx("", Moment.epoch())
  while state.migrations.get("m")?.progress is not none { resume(edit state, edit tx, "m") }

  expect state.migrations.get("m") == Migration { ..migration, grants: count }
  expect state.effects.size() == count
}
