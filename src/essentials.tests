// What marking a feature essential does, for one app in one small company.
import json { Json }
import server/scenarios { kill, Reply, start, TestClient }
import ./scenes {
  agree_to, app_json, define_permission, employ, found_company, log_in, ok, set_up_publisher,
  sign_up, with_server, withdraw_from, World,
}

// Ann administers it, and Bob is in sales. Of Planner's three features, only agenda is essential.
data Office { world: World, bob: TestClient, planner: Text }

fn set_up_office() -> Office {
  (platform, pat, ann, bob) = (log_in("platform"), sign_up("pat"), sign_up("ann"), sign_up("bob"))
  ok(define_permission(platform, "calendar", "events.read events.write"))
  ok(define_permission(platform, "files", "files.read"))
  ok(define_permission(platform, "mail", "mail.read"))
  set_up_publisher(platform, pat, "acme")
  world = World { platform, publisher: pat, admin: ann, ann, company: found_company(platform, ann) }
  ok(employ(ann, world.company, bob, "sales"))
  planner = world.publish(["agenda!: calendar", "attach: files", "send: mail"])
  Office { world, bob, planner }
}

// Returns the path of Bob's new connection.
fn Office.connect(self, permissions: Str) -> Text { @world.connect(@bob, @planner, permissions) }

fn Office.declare(self, body: Str) -> Reply { @world.publisher.put("/apps/{@planner}", body) }

data SeenFeature is Json { is_essential: Bool }

// Whether each feature of an app or a connection is shown as essential.
fn Office.marks(self, path: Str) -> List<Bool> {
  json.decode<List<SeenFeature>>(@bob.get(path).json_at("features")).map(it => it.is_essential)
}

test "an app and its connections show the latest declaration's marks" with scenarios {
  with_server(() => {
    office = set_up_office()
    paths = ["/apps/{office.planner}", office.connect("")]
    kill()
    start([])
    for path in paths { expect office.marks(path) == [true, false, false] }

    ok(office.declare(app_json(["agenda: calendar", "attach!: files", "send!: mail"])))
    for path in paths { expect office.marks(path) == [false, true, true] }
  })
}

test "a mark is true or false, and anything else leaves the app as it was" with scenarios {
  with_server(() => {
    office = set_up_office()
    (app, marked) = ("/apps/{office.planner}", app_json(["agenda!: calendar"]))
    before = office.bob.get(app).body
    for mark in [`"yes"`, `"true"`, "1", "null"] {
      expect office.declare(marked.replace("true", mark)).status() == 400
      expect office.bob.get(app).body == before
    }

    ok(office.declare(marked.replace("true", "false")))
    expect office.marks(app) == [false]
  })
}

// What a connection asks the user for, and an administrator, with spaces between the permissions.
fn Office.asks(self, connection: Str) -> (Text, Text) {
  seen = @bob.get(connection)
  (words_at(seen, "ask_user"), words_at(seen, "ask_administrator"))
}

fn words_at(reply: Reply, path: Str) -> Text {
  json.decode<List<Text>>(reply.json_at(path)).join(" ")
}

test "a new connection asks for the essentials, and then for the rest" with scenarios {
  with_server(() => {
    office = set_up_office()
    bobs = office.connect("")
    expect office.asks(bobs) == ("calendar", "")
    kill()
    start([])
    expect office.asks(bobs) == ("calendar", "")
    ok(agree_to(office.bob, bobs, "calendar"))
    expect office.asks(bobs) == ("files mail", "")
  })
}

test "other features can be agreed to, and work, before the essential ones" with scenarios {
  with_server(() => {
    office = set_up_office()
    bobs = office.connect("files")
    seen = office.bob.get(bobs)
    expect office.world.held(bobs) == "files" and seen.json_at("features.1.is_enabled") == "true"
    expect words_at(seen, "features.2.not_agreed") == "mail"
    expect office.asks(bobs) == ("calendar", "")

    expect agree_to(office.bob, bobs, "mail").status() == 200
    expect office.world.held(bobs) == "files mail" and office.asks(bobs) == ("calendar", "")
  })
}

test "an administrator is asked for the essentials first too" with scenarios {
  with_server(() => {
    office = set_up_office()
    ok(office.world.limit("*/*", "files"))
    bobs = office.connect("")
    expect office.asks(bobs) == ("", "calendar")
    expect words_at(office.bob.get(bobs), "features.2.blocked") == "mail"

    ok(office.world.decide(office.planner, "sales", allow: "calendar"))
    expect office.asks(bobs) == ("calendar", "")
    ok(agree_to(office.bob, bobs, "calendar"))
    expect office.asks(bobs) == ("files", "mail")
  })
}

test "new marks apply at once to an existing connection" with scenarios {
  with_server(() => {
    office = set_up_office()
    bobs = office.connect("calendar")
    ok(office.declare(app_json(["agenda!: calendar", "attach: files", "send!: mail"])))
    expect office.world.held(bobs) == "calendar" and office.asks(bobs) == ("mail", "")
    expect office.bob.get(bobs).json_at("features.0.is_enabled") == "true"

    ok(office.declare(app_json(["agenda: calendar", "attach: files", "send: mail"])))
    expect office.marks(bobs) == [false, false, false] and office.asks(bobs) == ("files mail", "")
  })
}

test "one essential feature asks the user while another asks an administrator" with scenarios {
  with_server(() => {
    office = set_up_office()
    ok(office.declare(app_json(["agenda!: calendar", "attach: files", "send!: mail"])))
    ok(office.world.limit("*/*", "calendar files"))
    bobs = office.connect("")
    expect office.asks(bobs) == ("calendar", "mail")
    ok(agree_to(office.bob, bobs, "calendar"))
    expect office.asks(bobs) == ("", "mail")
  })
}

test "a feature stays essential through a split" with scenarios {
  with_server(() => {
    office = set_up_office()
    bobs = office.connect("")
    ok(office.world.split("calendar", ["read: events.read", "write: events.write"]))
    expect office.marks(bobs) == [true, false, false] and office.asks(bobs) == ("read write", "")

    ok(agree_to(office.bob, bobs, "read"))
    expect office.asks(bobs) == ("write", "")
    ok(agree_to(office.bob, bobs, "write"))
    expect office.asks(bobs) == ("files mail", "")
  })
}

test "an essential feature that needs nothing holds nothing up" with scenarios {
  with_server(() => {
    office = set_up_office()
    ok(office.declare(app_json(["agenda: calendar", "attach: files", "send: mail", "about!:"])))
    bobs = office.connect("")
    expect office.bob.get(bobs).json_at("features.3.is_enabled") == "true"
    expect office.asks(bobs) == ("calendar files mail", "")
  })
}

test "nothing is asked for once the only essential is withdrawn, denied or retired" with scenarios {
  how = each("withdrawn", "denied", "retired")
  with_server(() => {
    office = set_up_office()
    ok(office.world.limit("*/*", "calendar files"))
    bobs = office.connect("calendar")
    expect office.asks(bobs) == ("files", "mail")
    ok(match how {
      "withdrawn" => withdraw_from(office.bob, bobs, "calendar")
      "denied" => office.world.decide(office.planner, "*", deny: "calendar")
      else => office.world.retire("calendar")
    })

    expect office.asks(bobs) == ("", "")
  })
}

test "the queue counts an extra only for those whose essentials work" with scenarios {
  with_server(() => {
    office = set_up_office()
    Office { world, bob, planner } = office
    ok(world.limit("*/*", "calendar files"))
    (bobs, anns) = (office.connect(""), world.connect(world.ann, planner, ""))
    queue = "{world.company}/requests"
    expect world.admin.get(queue).json_at("items") == "[]"

    ok(agree_to(world.ann, anns, "calendar"))
    expect world.admin.get(queue).text_at("items.0.permission") == "mail"
    expect world.admin.get(queue).int_at("items.0.connections") == 1
    ok(agree_to(bob, bobs, "calendar"))
    expect world.admin.get(queue).int_at("items.0.connections") == 2
  })
}
