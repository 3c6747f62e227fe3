// What marking a feature essential does, for one app in one small company.
import json { Json }
import server/scenarios { kill, Reply, start, TestClient }
import ./scenes {
  app_json, define_permission, employ, found_company, log_in, ok, set_up_publisher, sign_up,
  with_server, World,
}

// Ann administers it, and Bob is in sales. Of Planner's three features, only agenda is essential.
data Office { world: World, bob: TestClient, planner: Text }

fn set_up_office() -> Office {
  (platform, pat, ann, bob) = (log_in("platform"), sign_up("pat"), sign_up("ann"), sign_up("bob"))
  ok(define_permission(platform, "calendar", "events.read events.write"))
  ok(define_permission(platform, "files", "files.read"))
  ok(define_permission(platform, "mail", "mail.read"))
  set_up_publisher(platform, pat, "acme")
  world = World { platform, publisher: pat, admin: ann, ann, company: found_company(platform, ann) }
  ok(employ(ann, world.company, bob, "sales"))
  planner = world.publish(["agenda!: calendar", "attach: files", "send: mail"])
  Office { world, bob, planner }
}

// Returns the path of Bob's new connection.
fn Office.connect(self, permissions: Str) -> Text { @world.connect(@bob, @planner, permissions) }

fn Office.declare(self, body: Str) -> Reply { @world.publisher.put("/apps/{@planner}", body) }

data SeenFeature is Json { is_essential: Bool }

// Whether each feature of an app or a connection is shown as essential.
fn Office.marks(self, path: Str) -> List<Bool> {
  json.decode<List<SeenFeature>>(@bob.get(path).json_at("features")).map(it => it.is_essential)
}

test "an app and its connections show the latest declaration's marks" with scenarios {
  with_server(() => {
    office = set_up_office()
    paths = ["/apps/{office.planner}", office.connect("")]
    kill()
    start([])
    for path in paths { expect office.marks(path) == [true, false, false] }

    ok(office.declare(app_json(["agenda: calendar", "attach!: files", "send!: mail"])))
    for path in paths { expect office.marks(path) == [false, true, true] }
  })
}

test "a mark is true or false, and anything else leaves the app as it was" with scenarios {
  with_server(() => {
    office = set_up_office()
    (app, marked) = ("/apps/{office.planner}", app_json(["agenda!: calendar"]))
    before = office.bob.get(app).body
    for mark in [`"yes"`, `"true"`, "1", "null"] {
      expect office.declare(marked.replace("true", mark)).status() == 400
      expect office.bob.get(app).body == before
    }

    ok(office.declare(marked.replace("true", "false")))
    expect office.marks(app) == [false]
  })
}
