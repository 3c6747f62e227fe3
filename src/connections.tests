import tasks
import server/scenarios
import ./scenes {
  app_json, employ, found_company, id_of, ok, refusal, register, set_up_world, sign_up, with_server,
}

const planner: List<Str> = ["agenda: calendar", "attach: calendar files"]

test "a connection says what it can do, what's disabled and what to ask for" with scenarios {
  with_server(() => {
    world = set_up_world()
    connection = world.connect(world.ann, world.publish(planner), "calendar")
    seen = world.publisher.get(connection)
    expect seen.json_at("operations") == `["events.read","events.write"]`
    expect seen.json_at("features.0.is_enabled") == "true"
    expect seen.json_at("features.1")
      == `{"name":"attach","is_enabled":false,"not_agreed":["files"],"blocked":[]}`
    expect seen.json_at("ask_user") == `["files"]` and seen.json_at("ask_administrator") == "[]"

    ok(world.limit("*/*", "calendar"))
    limited = world.publisher.get(connection)
    expect limited.json_at("features.1.blocked") == `["files"]`
    expect limited.json_at("ask_user") == "[]"
      and limited.json_at("ask_administrator") == `["files"]`
  })
}

test "an app gains nothing by declaring more, and loses what it stops declaring" with scenarios {
  with_server(() => {
    world = set_up_world()
    app = world.publish(["agenda: calendar"])
    connection = world.connect(world.ann, app, "calendar")
    ok(world.publisher.put("/apps/{app}", app_json(planner)))
    expect world.held(connection) == "calendar"

    ok(world.publisher.put("/apps/{app}", app_json(["browse: files"])))
    expect world.held(connection) == ""
    expect world.ann.get(connection).json_at("agreed") == `["calendar"]`
  })
}

test "every ceiling that matches applies, and no other does" with scenarios {
  with_server(() => {
    world = set_up_world()
    ok(register(world.publisher, "other"))
    connection = world.connect(world.ann, world.publish(planner), "calendar files")
    for scope in ["other/*", "other/legal", "*/sales", "acme/sales"] { ok(world.limit(scope, "")) }

    matching = ["*/*", "acme/*", "*/legal", "acme/legal"]
    for scope in matching { ok(world.limit(scope, "calendar files")) }
    for scope in matching {
      ok(world.limit(scope, "files"))
      expect world.held(connection) == "files"
      ok(world.limit(scope, "calendar files"))
      expect world.held(connection) == "calendar files"
    }

    ok(employ(world.admin, world.company, world.ann, "sales"))
    expect world.held(connection) == ""
  })
}

test "a connection is refused for an unknown app, or what the app doesn't declare" with scenarios {
  with_server(() => {
    world = set_up_world()
    app = world.publish(["agenda: calendar"])
    expect refusal(world.try_connect(world.ann, "nothing", "")) == "422 unknown_app"
    expect refusal(world.try_connect(world.ann, app, "calendar files")) == "409 not_declared"
    expect world.try_connect(world.publisher, app, "").status() == 404
  })
}

test "connecting an app twice at once makes one connection" with scenarios {
  with_server(() => {
    world = set_up_world()
    app = world.publish(planner)
    statuses = simulate(only: [], () => {
      tasks.map_index(2, _ => world.try_connect(world.ann, app, "files").status())
    })

    expect statuses.sorted() == [201, 409]
  })
}

test "a connection is hidden from colleagues, other companies and other publishers" with scenarios {
  with_server(() => {
    world = set_up_world()
    (colleague, other_admin, rival) = (sign_up("bo"), sign_up("gil"), sign_up("quinn"))
    ok(employ(world.admin, world.company, colleague, "legal"))
    ok(employ(other_admin, found_company(world.platform, other_admin), world.ann, "sales"))
    ok(register(rival, "rival"))

    connection = world.connect(world.ann, world.publish(planner), "files")
    for client in [world.ann, world.admin, world.publisher, world.platform] {
      ok(client.get(connection))
    }

    for client in [colleague, other_admin, rival] { expect client.get(connection).status() == 404 }
  })
}

test "an employee's connections end when they leave, and don't return with them" with scenarios {
  with_server(() => {
    world = set_up_world()
    app = world.publish(planner)
    (anns, adas) =
      (world.connect(world.ann, app, "files"), world.connect(world.admin, app, "files"))
    ok(world.admin.delete("{world.company}/employees/{id_of(world.ann)}"))
    ok(employ(world.admin, world.company, world.ann, "legal"))
    expect world.platform.get(anns).status() == 404 and world.held(adas) == "files"
  })
}
