import tasks
import server/scenarios
import ./scenes {
  agree_to, app_json, employ, found_company, id_of, ok, refusal, register, set_up_publisher,
  set_up_world, sign_up, with_server, withdraw_from,
}

const planner: List<Str> = ["agenda: calendar", "attach: calendar files"]

test "a connection says what it can do, what's disabled and what to ask for" with scenarios {
  with_server(() => {
    world = set_up_world()
    connection = world.connect(world.ann, world.publish(planner), "calendar")
    seen = world.publisher.get(connection)
    expect seen.json_at("operations") == `["events.read","events.write"]`
    expect seen.json_at("features.0.is_enabled") == "true"
    expect seen.json_at("features.1")
      == `{"name":"attach","is_essential":false,"is_enabled":false,"not_agreed":["files"],"blocked":[],"denied":[],"retired_operations":[]}`
    expect seen.json_at("ask_user") == `["files"]` and seen.json_at("ask_administrator") == "[]"

    ok(world.limit("*/*", "calendar"))
    limited = world.publisher.get(connection)
    expect limited.json_at("features.1.blocked") == `["files"]`
    expect limited.json_at("ask_user") == "[]"
      and limited.json_at("ask_administrator") == `["files"]`
  })
}

test "an app gains nothing by declaring more, and loses what it stops declaring" with scenarios {
  with_server(() => {
    world = set_up_world()
    app = world.publish(["agenda: calendar"])
    connection = world.connect(world.ann, app, "calendar")
    ok(world.publisher.put("/apps/{app}", app_json(planner)))
    expect world.held(connection) == "calendar"

    ok(world.publisher.put("/apps/{app}", app_json(["browse: files"])))
    expect world.held(connection) == ""
    expect world.ann.get(connection).json_at("agreed") == `["calendar"]`
  })
}

test "every ceiling that matches applies, and no other does" with scenarios {
  with_server(() => {
    world = set_up_world()
    ok(register(world.publisher, "other"))
    connection = world.connect(world.ann, world.publish(planner), "calendar files")
    for scope in ["other/*", "other/legal", "*/sales", "acme/sales"] { ok(world.limit(scope, "")) }

    matching = ["*/*", "acme/*", "*/legal", "acme/legal"]
    for scope in matching { ok(world.limit(scope, "calendar files")) }
    for scope in matching {
      ok(world.limit(scope, "files"))
      expect world.held(connection) == "files"
      ok(world.limit(scope, "calendar files"))
      expect world.held(connection) == "calendar files"
    }

    ok(employ(world.admin, world.company, world.ann, "sales"))
    expect world.held(connection) == ""
  })
}

test "a connection is refused for an unknown app, or what the app doesn't declare" with scenarios {
  with_server(() => {
    world = set_up_world()
    app = world.publish(["agenda: calendar"])
    expect refusal(world.try_connect(world.ann, "nothing", "")) == "422 unknown_app"
    expect refusal(world.try_connect(world.ann, app, "calendar files")) == "409 not_declared"
    expect world.try_connect(world.publisher, app, "").status() == 404
  })
}

test "connecting an app twice at once makes one connection" with scenarios {
  with_server(() => {
    world = set_up_world()
    app = world.publish(planner)
    statuses = simulate(only: [], () => {
      tasks.map_index(2, _ => world.try_connect(world.ann, app, "files").status())
    })

    expect statuses.sorted() == [201, 409]
  })
}

test "a connection is hidden from colleagues, other companies and other publishers" with scenarios {
  with_server(() => {
    world = set_up_world()
    (colleague, other_admin, rival) = (sign_up("bo"), sign_up("gil"), sign_up("quinn"))
    ok(employ(world.admin, world.company, colleague, "legal"))
    ok(employ(other_admin, found_company(world.platform, other_admin), world.ann, "sales"))
    ok(register(rival, "rival"))

    connection = world.connect(world.ann, world.publish(planner), "files")
    for client in [world.ann, world.admin, world.publisher, world.platform] {
      ok(client.get(connection))
    }

    for client in [colleague, other_admin, rival] { expect client.get(connection).status() == 404 }
  })
}

test "an employee's connections end when they leave, and don't return with them" with scenarios {
  with_server(() => {
    world = set_up_world()
    app = world.publish(planner)
    (anns, adas) =
      (world.connect(world.ann, app, "files"), world.connect(world.admin, app, "files"))
    ok(world.admin.delete("{world.company}/employees/{id_of(world.ann)}"))
    ok(employ(world.admin, world.company, world.ann, "legal"))
    expect world.platform.get(anns).status() == 404 and world.held(adas) == "files"
  })
}

test "an employee agrees to more, withdraws it, and isn't asked again" with scenarios {
  with_server(() => {
    world = set_up_world()
    connection = world.connect(world.ann, world.publish(planner), "calendar")
    expect agree_to(world.ann, connection, "files").json_at("features.1.is_enabled") == "true"

    after = withdraw_from(world.ann, connection, "files")
    expect after.json_at("permissions") == `["calendar"]`
      and after.json_at("withdrawn") == `["files"]`
    expect after.json_at("ask_user") == "[]"

    again = agree_to(world.ann, connection, "files")
    expect again.json_at("permissions") == `["calendar","files"]`
      and again.json_at("withdrawn") == "[]"
  })
}

test "lifting a ceiling restores what's still agreed to, and not what was withdrawn"
    with scenarios {
  with_server(() => {
    world = set_up_world()
    connection = world.connect(world.ann, world.publish(planner), "calendar files")
    ok(world.limit("*/*", ""))
    ok(withdraw_from(world.ann, connection, "files"))
    expect world.held(connection) == ""
    ok(world.lift("*/*"))
    expect world.held(connection) == "calendar"
  })
}

test "a permission that the app no longer declares can be withdrawn, but not agreed to"
    with scenarios {
  with_server(() => {
    world = set_up_world()
    app = world.publish(planner)
    connection = world.connect(world.ann, app, "calendar files")
    ok(world.publisher.put("/apps/{app}", app_json([])))
    ok(withdraw_from(world.ann, connection, "files"))
    expect refusal(agree_to(world.ann, connection, "files")) == "409 not_declared"
    ok(world.publisher.put("/apps/{app}", app_json(planner)))
    expect world.held(connection) == "calendar"
  })
}

test "nobody answers for an employee" with scenarios {
  with_server(() => {
    world = set_up_world()
    connection = world.connect(world.ann, world.publish(planner), "calendar")
    for other in [world.admin, world.publisher, world.platform] {
      expect refusal(agree_to(other, connection, "files")) == "403 not_your_connection"
      expect refusal(withdraw_from(other, connection, "calendar")) == "403 not_your_connection"
      expect refusal(other.delete(connection)) == "403 not_your_connection"
    }
  })
}

test "a late retry of an agreement doesn't undo a withdrawal" with scenarios {
  with_server(() => {
    world = set_up_world()
    connection = world.connect(world.ann, world.publish(planner), "")
    retrying = world.ann.with_header("idempotency-key", "k")
    ok(agree_to(retrying, connection, "files"))
    ok(withdraw_from(world.ann, connection, "files"))
    ok(agree_to(retrying, connection, "files"))
    expect world.held(connection) == ""
  })
}

test "an app that's connected again starts with nothing" with scenarios {
  with_server(() => {
    world = set_up_world()
    app = world.publish(planner)
    first = world.connect(world.ann, app, "calendar files")
    ok(world.ann.delete(first))
    expect world.held(world.connect(world.ann, app, "")) == ""
    expect world.platform.get(first).status() == 404
  })
}

test "an employee lists their own connections, and an administrator the company's" with scenarios {
  with_server(() => {
    world = set_up_world()
    app = world.publish(planner)
    for employee in [world.ann, world.admin] { _ = world.connect(employee, app, "") }
    anns = world.ann.get("{world.company}/connections")
    expect anns.int_at("items.size") == 1 and anns.text_at("items.0.employee") == id_of(world.ann)
    expect world.admin.get("{world.company}/connections").int_at("items.size") == 2
  })
}

test "an employee has at most 500 connections" with scenarios {
  set_time_limit(120s)
  with_server(() => {
    world = set_up_world()
    for i in 0..3 { set_up_publisher(world.platform, world.publisher, "p{i}") }
    for i in 0..=500 {
      app = world.publisher.post("/publishers/p{i % 3}/apps", app_json([])).text_at("id")
      reply = world.try_connect(world.ann, app, "")
      if i < 500 { ok(reply) } else { expect refusal(reply) == "409 too_many_connections" }
    }
  })
}
