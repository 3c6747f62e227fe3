// Tests of the server as a whole.
import tasks
import server/access_test { Customer }
import server/request_search
import server/scenarios
import ./scenes {
  agree_to, app_json, connection_json, decision_json, define_permission, employ, found_company,
  id_of, log_in, ok, permissions_json, rename_json, set_up_publisher, set_up_world, sign_up,
  split_json, with_server, withdraw_from,
}

// Permissions belong to no customer.
fn with_platform(scene: fn()) {
  with_server(() => {
    platform = log_in("platform")
    ok(define_permission(platform, "calendar", "events.read events.write"))
    ok(define_permission(platform, "files", "files.read"))
    for i in 0..access_test.names.size {
      ok(define_permission(platform, "spare{i}", "spare{i}.use"))
    }

    scene()
  })
}

// The next two tests find each route by themselves, and copy the requests that are made here.
fn set_up_customer(name: Str) -> Customer {
  owner = sign_up(name)
  platform = log_in("platform")
  set_up_publisher(platform, owner, name)
  declared = app_json(["agenda: calendar", "browse: files"], name)  // A ceiling blocks the second.
  app = ok(owner.post("/publishers/{name}/apps", declared)).text_at("id")
  ok(owner.put("/apps/{app}", declared))

  (worker, leaver) = (sign_up("{name}-worker"), sign_up("{name}-leaver"))
  company = found_company(platform, owner, name)
  ok(owner.put("{company}/departments/{name}-legal", ""))
  ok(employ(owner, company, worker, "sales"))
  ok(employ(owner, company, leaver, "sales", is_admin: true))
  for scope in ["*/*", "{name}/sales"] {
    ok(owner.put("{company}/ceilings/{scope}", permissions_json("calendar")))
  }

  ok(owner.delete("{company}/ceilings/*/*"))
  for employee in [worker, leaver] {
    made = ok(employee.post("{company}/connections", connection_json(app, "")))
    connection = "/connections/{made.text_at("id")}"
    ok(withdraw_from(employee, connection, "calendar"))
    ok(agree_to(employee, connection, "calendar"))
  }

  // Each customer has a grant of a spare permission, which is retired so that they have a report.
  spare = "spare{access_test.names.find(name) else panic("a customer has one of these names")}"
  legacy = owner.post("/publishers/{name}/apps", app_json(["sync: {spare}"], name)).text_at("id")
  ok(worker.post("{company}/connections", connection_json(legacy, spare)))
  decisions = "{company}/decisions/{app}"
  ok(owner.put("{decisions}/sales", decision_json("calendar {spare}", "")))
  ok(owner.put("{decisions}/*", decision_json("", "calendar {spare}")))
  ok(owner.delete("{decisions}/*"))
  ok(platform.post("/permissions/{spare}/retire", ""))
  Customer {
    people: [owner, worker],
    staff: [platform],
    staff_only: [
      "POST /permissions/*",
      "POST /companies",
      "GET /publishers",
      "POST /publishers/:publisher/approve",
      "/migrations/*",
    ],
    leavers: [(leaver, owner.new_request("DELETE", "{company}/employees/{id_of(leaver)}", ""))],
  }
}

test "each route keeps customers apart" with scenarios {
  set_time_limit(5m)
  access_test.run(with_platform, set_up_customer, [
    :shared_reply("GET /permissions"),
    :shared("GET /apps/*"),  // Any member may look for an app to connect.
    :shared_input("POST /companies/:company/connections", "app"),
    // Any company may decide on any app, too.
    :shared_input("PUT /companies/:company/decisions/:app/:department", "app"),
    :shared_input("DELETE /companies/:company/decisions/:app/:department", "app"),
    // One person may work for two companies. Adding them shows nothing of theirs at the other.
    :shared_input("PUT /companies/:company/employees/:member", "member"),
    :shared("POST /publishers"),  // All publishers take their names from one pool.
  ])
}

// The search only migrates permissions if it has seen that work.
fn set_up_and_migrate(name: Str) -> Customer {
  customer = set_up_customer(name)
  (owner, platform) = (customer.people[0], customer.staff[0])
  ok(define_permission(platform, "{name}-old", "{name}.read {name}.write"))
  app = ok(owner.post("/publishers/{name}/apps", app_json(["sync: {name}-old"]))).text_at("id")
  company = owner.get("/me").text_at("companies.0.company")
  ok(owner.post("/companies/{company}/connections", connection_json(app, "{name}-old")))

  ok(platform.post("/permissions/{name}-old/rename", rename_json(name)))
  split = split_json(["{name}-read: {name}.read", "{name}-write: {name}.write"])
  ok(platform.post("/permissions/{name}/split", split))
  ok(platform.post("/permissions/{name}-write/retire", ""))
  customer
}

// This fails if a generated request breaks one of `State.rules`, causes a panic or gets a 500.
test "no sequence of requests breaks a rule" (seed: request_search.Seed) with scenarios {
  request_search.run(with_platform, seed, set_up_and_migrate)
}

// This runs many times, with a crash, a power loss, a full disk or a failed sync at each write.
test "whatever fails, a withdrawal or a ceiling that was acknowledged holds" with scenarios {
  set_time_limit(120s)
  with_server(() => {
    world = set_up_world()
    connection = world.connect(world.ann, world.publish(["all: calendar files"]), "calendar files")
    replies = simulate(() => tasks.map_index(3, i => match i {
      0 => withdraw_from(world.ann, connection, "calendar")
      1 => world.limit("acme/legal", "calendar")
      else => world.split_calendar()
    }))

    held = world.held(connection)
    if replies[0].end is :status(200) { expect not held.contains("calendar") }
    if replies[1].end is :status(200) { expect not held.contains("files") }

    // A split happens wholly or not at all.
    is_split = world.platform.get("/migrations").int_at("items.size") == 1
    if replies[2].end is :status(201) { expect is_split }
    expect world.ann.get("/permissions").int_at("permissions.size") == if is_split { 4 } else { 2 }
  })
}

test "whatever fails, decisions that race an agreement hold if they were acknowledged"
    with scenarios {
  set_time_limit(120s)
  with_server(() => {
    world = set_up_world()
    app = world.publish(["agenda: calendar", "browse: files"])
    connection = world.connect(world.ann, app, "calendar")
    ok(world.limit("*/*", "files"))
    replies = simulate(() => tasks.map_index(3, i => match i {
      0 => world.decide(app, "*", deny: "files")
      1 => world.decide(app, "legal", allow: "calendar files")
      else => agree_to(world.ann, connection, "files")
    }))

    (held, queue) = (world.held(connection), world.admin.get("{world.company}/requests"))
    if replies[0].end is :status(200) { expect not held.contains("files") }
    if replies[1].end is :status(200) { expect held.contains("calendar") }
    expect queue.int_at("items.size") == if held.contains("calendar") { 0 } else { 1 }
  })
}
