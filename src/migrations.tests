import json { Json }
import tasks
import server/scenarios
import ./scenes {
  agree_to, app_json, ok, read_all, refusal, set_up_world, with_server, withdraw_from, World,
}

const planner: List<Str> = ["agenda: calendar", "browse: files"]

test "a rename moves declarations, agreements and ceilings to the new name" with scenarios {
  with_server(() => {
    world = set_up_world()
    app = world.publish(planner)
    connection = world.connect(world.ann, app, "calendar files")
    ok(world.limit("*/*", "calendar"))

    renamed = world.rename("calendar", "events")
    expect renamed.status() == 201 and renamed.json_at("replaced_by") == `["events"]`
    expect world.held(connection) == "events"
    expect world.ann.get(connection).json_at("agreed") == `["events","files"]`
    expect world.ann.get("/apps/{app}").json_at("features.0.permissions") == `["events"]`
    expect world.admin.get("{world.company}/ceilings").json_at("items.0.permissions")
      == `["events"]`
    expect world.ann.get("/permissions").json_at("permissions.0")
      == `{"name":"calendar","operations":["events.read","events.write"],"status":"replaced","replaced_by":["events"]}`
    expect world.platform.get("/migrations").text_at("items.0.id") == renamed.text_at("id")
  })
}

test "after a split, each part can be withdrawn or limited by itself" with scenarios {
  with_server(() => {
    world = set_up_world()
    connection = world.connect(world.ann, world.publish(planner), "calendar")
    ok(world.split_calendar())
    expect world.held(connection) == "calendar.read calendar.write"

    ok(withdraw_from(world.ann, connection, "calendar.write"))
    expect world.ann.get(connection).json_at("operations") == `["events.read"]`
    ok(world.limit("*/*", "calendar.write"))
    expect world.held(connection) == ""
  })
}

test "a withdrawal outlasts a split and the lifting of a ceiling" with scenarios {
  with_server(() => {
    world = set_up_world()
    connection = world.connect(world.ann, world.publish(planner), "calendar files")
    ok(world.limit("*/*", ""))
    ok(withdraw_from(world.ann, connection, "calendar"))
    ok(world.split_calendar())
    ok(world.lift("*/*"))

    seen = world.ann.get(connection)
    expect seen.json_at("permissions") == `["files"]` and seen.json_at("ask_user") == "[]"
    expect seen.json_at("withdrawn") == `["calendar.read","calendar.write"]`
  })
}

test "a withdrawal that races with a split and a lifted ceiling still holds" with scenarios {
  with_server(() => {
    world = set_up_world()
    connection = world.connect(world.ann, world.publish(planner), "calendar files")
    ok(world.limit("*/*", ""))
    _ = simulate(only: [], () => tasks.map_index(3, i => match i {
      0 => ok(withdraw_from(world.ann, connection, "calendar"))
      1 => ok(world.split_calendar())
      else => ok(world.lift("*/*"))
    }))

    expect world.held(connection) == "files"
  })
}

test "a retirement disables a feature until its publisher declares it again" with scenarios {
  with_server(() => {
    world = set_up_world()
    app = world.publish(planner)
    connection = world.connect(world.ann, app, "calendar")
    ok(world.split_calendar())
    ok(world.retire("calendar.write"))

    seen = world.ann.get(connection)
    expect seen.json_at("operations") == `["events.read"]`
    expect seen.json_at("features.0")
      == `{"name":"agenda","is_essential":false,"is_enabled":false,"not_agreed":[],"blocked":[],"denied":[],"retired_operations":["events.write"]}`
    expect world.ann.get("/apps/{app}").json_at("features.0.retired_operations")
      == `["events.write"]`

    ok(world.publisher.put("/apps/{app}", app_json(["agenda: calendar.read"])))
    expect world.ann.get(connection).json_at("features.0.is_enabled") == "true"
  })
}

test "an old name works until part of it is retired, and then only to withdraw" with scenarios {
  with_server(() => {
    world = set_up_world()
    ok(world.split_calendar())
    app = world.publish(planner)
    connection = world.connect(world.ann, app, "calendar")
    expect world.held(connection) == "calendar.read calendar.write"

    ok(world.retire("calendar.write"))
    expect refusal(world.publisher.put("/apps/{app}", app_json(planner)))
      == "409 retired_permission"
    expect refusal(world.limit("*/*", "calendar")) == "409 retired_permission"
    expect refusal(agree_to(world.ann, connection, "calendar")) == "409 retired_permission"
    ok(withdraw_from(world.ann, connection, "calendar"))
    expect world.held(connection) == ""
  })
}

test "a migration is refused unless it's the platform's, of a current permission" with scenarios {
  with_server(() => {
    world = set_up_world()
    expect world.admin.post("/permissions/files/retire", "").status() == 403
    expect world.retire("mail").status() == 404
    ok(world.split_calendar())
    expect refusal(world.retire("calendar")) == "409 already_migrated"
    expect world.platform.get("/migrations").int_at("items.size") == 1
  })
}

data SeenPermission is Json {
  name: Text,
  operations: List<Text>,
  status: Text,
  replaced_by: List<Text>,
}

// Each is written as "name (its operations): its status, and what replaces it".
fn listed_permissions(world: World) -> List<Text> {
  listed = world.ann.get("/permissions").json_at("permissions")
  json.decode<List<SeenPermission>>(listed).map(it => {
    "{it.name} ({it.operations.join(" ")}): {([it.status] + it.replaced_by).join(" ")}"
  })
}

test "a permission's successors follow later migrations, and a migration's don't" with scenarios {
  with_server(() => {
    world = set_up_world()
    ok(world.split("calendar", ["read: events.read", "write: events.write"]))
    ok(world.rename("read", "view"))
    expect listed_permissions(world)[0]
      == "calendar (events.read events.write): replaced view write"

    ok(world.retire("write"))
    expect listed_permissions(world)[0] == "calendar (events.read events.write): replaced view"

    ok(world.retire("view"))
    expect listed_permissions(world) == [
      "calendar (events.read events.write): retired",
      "files (files.read): current",
      "read (events.read): retired",
      "view (events.read): retired",
      "write (events.write): retired",
    ]

    migrations = read_all<MigrationView>(world.platform, "/migrations")
    expect migrations.map(it => it.replaced_by.join(" ")) == ["read write", "view", "", ""]
  })
}

test "an unknown migration has no report" with scenarios {
  with_server(() => {
    platform = set_up_world().platform
    expect platform.get("/migrations/nonesuch").status() == 404
    expect platform.get("/migrations/nonesuch/effects").status() == 404
  })
}
