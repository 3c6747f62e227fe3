// What marking a feature essential does, for one app in one small company.
import json { Json }
import server/scenarios { kill, Reply, start, TestClient }
import ./scenes {
  agree_to, app_json, define_permission, ok, set_up_world, with_server, withdraw_from, World,
}

// Bob is in sales, as the administrator is. Of Planner's three features, only agenda is essential.
data MarkedApp { world: World, bob: TestClient, id: Text }

fn set_up_marked_app() -> MarkedApp {
  world = set_up_world()
  ok(define_permission(world.platform, "mail", "mail.read"))
  bob = world.hire("bob", "sales")
  id = world.publish(["agenda!: calendar", "attach: files", "send: mail"])
  MarkedApp { world, bob, id }
}

// Returns the path of Bob's new connection.
fn MarkedApp.connect(self, permissions: Str) -> Text { @world.connect(@bob, @id, permissions) }

fn MarkedApp.declare(self, body: Str) -> Reply { @world.publisher.put("/apps/{@id}", body) }

data SeenFeature is Json { is_essential: Bool }

// Whether each feature of an app or a connection is shown as essential.
fn MarkedApp.marks(self, path: Str) -> List<Bool> {
  json.decode<List<SeenFeature>>(@bob.get(path).json_at("features")).map(it => it.is_essential)
}

test "an app and its connections show the latest declaration's marks" with scenarios {
  with_server(() => {
    app = set_up_marked_app()
    paths = ["/apps/{app.id}", app.connect("")]
    kill()
    start([])
    for path in paths { expect app.marks(path) == [true, false, false] }

    ok(app.declare(app_json(["agenda: calendar", "attach!: files", "send!: mail"])))
    for path in paths { expect app.marks(path) == [false, true, true] }
  })
}

test "a mark is true or false, and anything else leaves the app as it was" with scenarios {
  with_server(() => {
    app = set_up_marked_app()
    (path, marked) = ("/apps/{app.id}", app_json(["agenda!: calendar"]))
    before = app.bob.get(path).body
    for mark in [`"yes"`, `"true"`, "1", "null"] {
      expect app.declare(marked.replace("true", mark)).status() == 400
      expect app.bob.get(path).body == before
    }

    ok(app.declare(marked.replace("true", "false")))
    expect app.marks(path) == [false]
  })
}

// What a connection asks the user for, and an administrator, with spaces between the permissions.
fn MarkedApp.asks(self, connection: Str) -> (Text, Text) {
  seen = @bob.get(connection)
  (words_at(seen, "ask_user"), words_at(seen, "ask_administrator"))
}

fn words_at(reply: Reply, path: Str) -> Text {
  json.decode<List<Text>>(reply.json_at(path)).join(" ")
}

test "a new connection asks for the essentials, and then for the rest" with scenarios {
  with_server(() => {
    app = set_up_marked_app()
    bobs = app.connect("")
    expect app.asks(bobs) == ("calendar", "")
    kill()
    start([])
    expect app.asks(bobs) == ("calendar", "")
    ok(agree_to(app.bob, bobs, "calendar"))
    expect app.asks(bobs) == ("files mail", "")
  })
}

test "other features can be agreed to, and work, before the essential ones" with scenarios {
  with_server(() => {
    app = set_up_marked_app()
    bobs = app.connect("files")
    seen = app.bob.get(bobs)
    expect app.world.held(bobs) == "files" and seen.json_at("features.1.is_enabled") == "true"
    expect words_at(seen, "features.2.not_agreed") == "mail"
    expect app.asks(bobs) == ("calendar", "")

    expect agree_to(app.bob, bobs, "mail").status() == 200
    expect app.world.held(bobs) == "files mail" and app.asks(bobs) == ("calendar", "")
  })
}

test "an administrator is asked for the essentials first too" with scenarios {
  with_server(() => {
    app = set_up_marked_app()
    ok(app.world.limit("*/*", "files"))
    bobs = app.connect("")
    expect app.asks(bobs) == ("", "calendar")
    expect words_at(app.bob.get(bobs), "features.2.blocked") == "mail"

    ok(app.world.decide(app.id, "sales", allow: "calendar"))
    expect app.asks(bobs) == ("calendar", "")
    ok(agree_to(app.bob, bobs, "calendar"))
    expect app.asks(bobs) == ("files", "mail")
  })
}

test "new marks apply at once to an existing connection" with scenarios {
  with_server(() => {
    app = set_up_marked_app()
    bobs = app.connect("calendar")
    ok(app.declare(app_json(["agenda!: calendar", "attach: files", "send!: mail"])))
    expect app.world.held(bobs) == "calendar" and app.asks(bobs) == ("mail", "")
    expect app.bob.get(bobs).json_at("features.0.is_enabled") == "true"

    ok(app.declare(app_json(["agenda: calendar", "attach: files", "send: mail"])))
    expect app.marks(bobs) == [false, false, false] and app.asks(bobs) == ("files mail", "")
  })
}

test "one essential feature asks the user while another asks an administrator" with scenarios {
  with_server(() => {
    app = set_up_marked_app()
    ok(app.declare(app_json(["agenda!: calendar", "attach: files", "send!: mail"])))
    ok(app.world.limit("*/*", "calendar files"))
    bobs = app.connect("")
    expect app.asks(bobs) == ("calendar", "mail")
    ok(agree_to(app.bob, bobs, "calendar"))
    expect app.asks(bobs) == ("", "mail")
  })
}

test "a feature stays essential through a split" with scenarios {
  with_server(() => {
    app = set_up_marked_app()
    bobs = app.connect("")
    ok(app.world.split("calendar", ["read: events.read", "write: events.write"]))
    expect app.marks(bobs) == [true, false, false] and app.asks(bobs) == ("read write", "")

    ok(agree_to(app.bob, bobs, "read"))
    expect app.asks(bobs) == ("write", "")
    ok(agree_to(app.bob, bobs, "write"))
    expect app.asks(bobs) == ("files mail", "")
  })
}

test "an essential feature that needs nothing holds nothing up" with scenarios {
  with_server(() => {
    app = set_up_marked_app()
    ok(app.declare(app_json(["agenda: calendar", "attach: files", "send: mail", "about!:"])))
    bobs = app.connect("")
    expect app.bob.get(bobs).json_at("features.3.is_enabled") == "true"
    expect app.asks(bobs) == ("calendar files mail", "")
  })
}

test "nothing is asked for once the only essential is withdrawn, denied or retired" with scenarios {
  how = each("withdrawn", "denied", "retired")
  with_server(() => {
    app = set_up_marked_app()
    ok(app.world.limit("*/*", "calendar files"))
    bobs = app.connect("calendar")
    expect app.asks(bobs) == ("files", "mail")
    ok(match how {
      "withdrawn" => withdraw_from(app.bob, bobs, "calendar")
      "denied" => app.world.decide(app.id, "*", deny: "calendar")
      else => app.world.retire("calendar")
    })

    expect app.asks(bobs) == ("", "")
  })
}

test "the queue counts an extra only for those whose essentials work" with scenarios {
  with_server(() => {
    app = set_up_marked_app()
    MarkedApp { world, bob, id } = app
    ok(world.limit("*/*", "calendar files"))
    (bobs, admins) = (app.connect(""), world.connect(world.admin, id, ""))
    queue = "{world.company}/requests"
    expect world.admin.get(queue).json_at("items") == "[]"

    ok(agree_to(world.admin, admins, "calendar"))
    expect world.admin.get(queue).text_at("items.0.permission") == "mail"
    expect world.admin.get(queue).int_at("items.0.connections") == 1
    ok(agree_to(bob, bobs, "calendar"))
    expect world.admin.get(queue).int_at("items.0.connections") == 2
  })
}
