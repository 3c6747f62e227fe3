import json
import server/scenarios { anonymous, served_routes, stored_rows, TestClient }
import ./scenes {
  app_json, connection_json, decision_json, define_permission, id_of, ok, permission_json,
  permissions_json, set_up_world, sign_up, split_json, with_server, World,
}

test "a migration that asks to be only tried is refused" with scenarios {
  with_server(() => {
    platform = set_up_world().platform
    ok(define_permission(platform, "mail", "mail.read"))
    (path, body) = each(
      ("/permissions/mail/retire", `{"dry_run":true}`),
      ("/permissions/mail/retire", "[]"),
      ("/permissions/mail/retire?dry_run=true", ""),
      ("/permissions/files/rename?dry_run=true", `{"to":"docs"}`),
    )

    expect platform.post(path, body).status() == 400
    expect platform.get("/migrations").json_at("items") == "[]"
    expect platform.post("/permissions/mail/retire", "\{}").status() == 201
    expect platform.post("/permissions/files/retire", "").status() == 201
  })
}

test "a body may give its format's version, unless the write takes no body" with scenarios {
  with_server(() => {
    platform = set_up_world().platform
    renamed = platform.post("/permissions/files/rename", `{"to":"docs","stet_version":1}`)
    expect renamed.status() == 201
    expect platform.post("/permissions/docs/retire", `{"stet_version":1}`).status() == 400

    listed = platform.get("/permissions")
    expect listed.text_at("permissions.1.name") == "docs"
    expect listed.text_at("permissions.1.status") == "current"
  })
}

test "a request to delete part of a ceiling or a connection is refused" with scenarios {
  with_server(() => {
    world = set_up_world()
    connection = world.connect(world.ann, world.publish(["all: calendar files"]), "calendar files")
    ok(world.limit("*/*", "calendar"))
    part = permissions_json("files")
    expect world.admin.call("DELETE", "{world.company}/ceilings/*/*", part).status() == 400
    expect world.ann.call("DELETE", connection, part).status() == 400
    expect world.held(connection) == "calendar"

    expect world.lift("*/*").status() == 204
    expect world.held(connection) == "calendar files"
  })
}

// A request that works. `route` is as the router has it, and `values` fill in its path.
data Write { client: TestClient, route: Text, values: List<Text>, body: Text }

fn Write.new(client: TestClient, route: Str, values: List<Text>, body: Str = "") -> Write {
  Write { client, route, values, body }
}

fn Write.send(self, query: Str, body: Str) -> scenarios.Reply {
  [method, pattern] = @route.words().list() else panic("a route is a method and a path")
  var parts = List<Text>(), values = @values.reversed()
  for part in pattern.split('/') {
    parts.push(if part.starts_with(":") { values.pop() else panic("too few values") } else { part })
  }

  @client.call(method, parts.join("/") + query, body)
}

// Bodies that ask for more than this one does. Each object in it gets another field in turn.
fn Write.bodies_with_more(self) -> List<Text> {
  if @body.is_empty() {
    return [
      `{"dry_run":true}`,
      `{"dry_run":null}`,
      "[]",
      "null",
      `""`,
      " ",
      "dry_run=true",
      "\{}\{}",
    ]
  }

  var bodies = List<Text>()
  for at, byte in @body.bytes {
    if byte == '{' {
      bodies.push(@body[..at + 1] + `"dry_run":true,` + @body[at + 1..])
    }
  }

  bodies
}

// One request for each route that writes, in an order that lets them all work.
fn every_write(world: World) -> List<Write> {
  World { platform, publisher, admin, ann, company: path } = world
  (company, app) = (path.trim_prefix("/companies/"), world.publish(["all: calendar files"]))
  connection = world.connect(ann, app, "calendar").trim_prefix("/connections/")
  (bo, files) = (id_of(sign_up("bo")), permissions_json("files"))
  founding = json.object().put("name", "Globex").put("administrator", bo).put("department", "hr")
  split = split_json(["read: events.read", "write: events.write"])
  (ceiling, job) =
    ("/companies/:company/ceilings/:publisher/:department", "/companies/:company/employees/:member")
  decision = "/companies/:company/decisions/:app/:department"
  [
    Write(publisher, "POST /publishers", [], `{"name":"zed"}`),
    Write(platform, "POST /publishers/:publisher/approve", ["zed"]),
    Write(publisher, "POST /publishers/:publisher/apps", ["zed"], app_json(["sync: files"])),
    Write(platform, "POST /companies", [], founding.finish()),
    Write(admin, "PUT /companies/:company/departments/:department", [company, "hr"]),
    Write(admin, "PUT {job}", [company, bo], `{"department":"hr","is_admin":false}`),
    Write(admin, "DELETE {job}", [company, bo]),
    Write(admin, "PUT {ceiling}", [company, "*", "*"], files),
    Write(admin, "DELETE {ceiling}", [company, "*", "*"]),
    Write(admin, "PUT {decision}", [company, app, "*"], decision_json("files", "")),
    Write(admin, "DELETE {decision}", [company, app, "*"]),
    Write(admin, "POST /companies/:company/connections", [company], connection_json(app, "")),
    Write(ann, "POST /connections/:id/agree", [connection], files),
    Write(ann, "POST /connections/:id/withdraw", [connection], files),
    Write(ann, "DELETE /connections/:id", [connection]),
    Write(publisher, "PUT /apps/:id", [app], app_json(["sync: files"])),
    Write(platform, "POST /permissions", [], permission_json("mail", "mail.read")),
    Write(platform, "POST /permissions/:name/rename", ["files"], `{"to":"docs"}`),
    Write(platform, "POST /permissions/:name/split", ["calendar"], split),
    Write(platform, "POST /permissions/:name/retire", ["mail"]),
  ]
}

test "every write refuses what it doesn't take, and changes nothing" with scenarios {
  with_server(() => {
    writes = every_write(set_up_world())

    // A new route fails here until it has a request above.
    routes = served_routes().filter(route => route.0 != "GET").map(route => "{route.0} {route.1}")
    accounts: List<Text> = ["POST /join", "POST /login", "POST /logout"]
    expect routes.sorted() == (writes.map(it => it.route) + accounts).sorted()

    no_body = each("", "\{}", "\{ }\n")
    for write in writes {
      before = stored_rows()
      for query in ["?dry_run=true", "?dry_run", "?limit=1", "?name=x", "?=", "?%ff"] {
        expect write.send(query, write.body).status() == 400
      }

      for body in write.bodies_with_more() { expect write.send("", body).status() == 400 }

      expect stored_rows() == before
      ok(write.send("", if write.body.is_empty() { no_body } else { write.body }))
    }
  })
}

test "reads and the routes for accounts still ignore a query" with scenarios {
  with_server(() => {
    for path in ["/join?next=home", "/login?next=home"] {
      ok(anonymous().post(path, "name=ann&password=ann+password&remember=1", :form))
    }

    bo = sign_up("bo")
    ok(bo.get("/apps?dry_run=true"))
    ok(bo.post("/logout?everywhere=true", `{"dry_run":true}`))
  })
}

test "a caller who may not use a route is told that first" with scenarios {
  with_server(() => {
    (path, body) = each(("/permissions/x/retire?dry_run=true", ""), ("/permissions/x/retire", "[]"))
    expect anonymous().post(path, body).status() == 401
    expect sign_up("bo").post(path, body).status() == 403
  })
}

// Whatever an account can do again and again, without anyone's approval, has to leave nothing
// behind.
test "a stranger who repeats any write under new idempotency keys stores no more" with scenarios {
  with_server(() => {
    writes = every_write(set_up_world())
    stranger = sign_up("stranger")
    var sizes = List<Int>()
    for round in 0..3 {
      for at, write in writes {
        client = stranger.with_header("idempotency-key", "{round}-{at}")
        _ = Write { ..write, client }.send("", write.body)
      }

      login = anonymous()
        .with_header("idempotency-key", "{round}-in")
        .post("/login", "name=stranger&password=stranger+password", :form)
      session = stranger.with_login(login).with_header("idempotency-key", "{round}-out")
      ok(session.post("/logout", ""))
      sizes.push(stored_rows().size)
    }

    expect sizes == [sizes[0], sizes[0], sizes[0]]
  })
}
