// Steps for the tests that run the real server on a simulated network, disk and clock.
import json { Json }
import tasks
import server/scenarios { anonymous, as_user, move_clock, Reply, set_disk_fault, TestClient }
import ./main

pub fn with_server(scene: fn()) {
  settings = ["PLATFORM_NAME=platform", "PLATFORM_PASSWORD=platform password"]
  scenarios.run(main.main, settings: settings, scene)
}

fn enter(path: Str, name: Str) -> TestClient {
  as_user(name).with_login(anonymous().post(path, "name={name}&password={name}+password", :form))
}

pub fn sign_up(name: Str) -> TestClient { enter("/join", name) }
pub fn log_in(name: Str) -> TestClient { enter("/login", name) }

// The status and the error's code, as in "409 name_taken".
pub fn refusal(reply: Reply) -> Text { "{reply.status()} {reply.text_at("error")}" }

pub fn register(client: TestClient, name: Str) -> Reply {
  client.post("/publishers", json.object().put("name", name).finish())
}

pub fn approve_publisher(client: TestClient, name: Str) -> Reply {
  client.post("/publishers/{name}/approve", "")
}

// Registers a publisher, and has the platform approve it.
pub fn set_up_publisher(platform: TestClient, owner: TestClient, name: Str) {
  expect register(owner, name).status() == 201
  ok(approve_publisher(platform, name))
}

// Sends a request that has to work.
pub fn ok(reply: Reply) -> ignorable Reply {
  expect 200 <= reply.status() <= 204
  reply
}

// Reads a whole list, in pages that are small enough to need their cursors.
pub fn read_all<Item: Json + Owned>(client: TestClient, path: Str) -> List<Item> {
  var items = List<Item>(), from = ""
  loop {
    page = ok(client.get("{path}?limit=3&from={from}"))
    items.append(json.decode<List<Item>>(page.json_at("items")))
    from = json.decode<Text?>(page.json_at("next")) else return items
  }
}

// A JSON list of the words in this text.
pub fn list_of(words: Str) -> Text { json.encode(words.words().list()) }

pub fn permission_json(name: Str, operations: Str) -> Text {
  "\{\"name\":\"{name}\",\"operations\":{list_of(operations)}}"
}

// Each part is written as "name: operation operation".
pub fn split_json(parts: [Str]) -> Text {
  listed = parts.map(part => {
    (name, operations) = part.cut(':')
    permission_json(name, operations else "")
  })

  "\{\"into\":[{listed.join(",")}]}"
}

pub fn rename_json(to: Str) -> Text { json.object().put("to", to).finish() }

pub fn define_permission(platform: TestClient, name: Str, operations: Str) -> Reply {
  platform.post("/permissions", permission_json(name, operations))
}

// Each feature is written as "name: permission permission", or with "name!" if it's essential.
pub fn app_json(features: [Str], name: Str = "Planner") -> Text {
  declared = features.map(feature => {
    (label, permissions) = feature.cut(':')
    mark = if label.ends_with("!") { `,"is_essential":true` } else { "" }
    "\{\"name\":\"{label.trim_suffix("!")}\",\"permissions\":{list_of(permissions else "")}{mark}}"
  })

  "\{\"name\":\"{name}\",\"features\":[{declared.join(",")}]}"
}

pub fn id_of(member: TestClient) -> Text { member.get("/me").text_at("id") }

// Makes a company whose only department is "sales", and returns its path.
pub fn found_company(platform: TestClient, admin: TestClient, name: Str = "Initech") -> Text {
  new = json.object()
    .put("name", name)
    .put("administrator", id_of(admin))
    .put("department", "sales")
  "/companies/{ok(platform.post("/companies", new.finish())).text_at("id")}"
}

pub fn employ(
  admin: TestClient,
  company: Str,
  member: TestClient,
  department: Str,
  is_admin: Bool = false,
) -> Reply {
  position = json.object().put("department", department).put("is_admin", is_admin).finish()
  admin.put("{company}/employees/{id_of(member)}", position)
}

pub fn permissions_json(names: Str) -> Text { "\{\"permissions\":{list_of(names)}}" }

// A company at which Ann works in legal and the administrator in sales, and the publisher "acme".
pub data World {
  platform: TestClient,
  publisher: TestClient,
  admin: TestClient,
  ann: TestClient,
  company: Text,
}

// It has the permissions calendar and files. Pass other operations for files to be able to split
// it.
pub fn set_up_world(files: Str = "files.read") -> World {
  (platform, publisher, admin, ann) =
    (log_in("platform"), sign_up("pat"), sign_up("ada"), sign_up("ann"))
  ok(define_permission(platform, "calendar", "events.read events.write"))
  ok(define_permission(platform, "files", files))
  set_up_publisher(platform, publisher, "acme")
  company = found_company(platform, admin)
  ok(admin.put("{company}/departments/legal", ""))
  ok(employ(admin, company, ann, "legal"))
  World { platform, publisher, admin, ann, company }
}

// Signs a new member up, and gives them a job.
pub fn World.hire(self, name: Str, department: Str) -> TestClient {
  member = sign_up(name)
  ok(employ(@admin, @company, member, department))
  member
}

// `scope` is "publisher/department".
pub fn World.limit(self, scope: Str, permissions: Str) -> Reply {
  @admin.put("{@company}/ceilings/{scope}", permissions_json(permissions))
}

pub fn World.lift(self, scope: Str) -> Reply { @admin.delete("{@company}/ceilings/{scope}") }

pub fn decision_json(allow: Str, deny: Str) -> Text {
  "\{\"allow\":{list_of(allow)},\"deny\":{list_of(deny)}}"
}

pub fn World.decide(self, app: Str, department: Str, allow: Str = "", deny: Str = "") -> Reply {
  @admin.put("{@company}/decisions/{app}/{department}", decision_json(allow, deny))
}

pub fn World.undecide(self, app: Str, department: Str) -> Reply {
  @admin.delete("{@company}/decisions/{app}/{department}")
}

// Returns the new app's id.
pub fn World.publish(self, features: [Str], name: Str = "Planner") -> Text {
  ok(@publisher.post("/publishers/acme/apps", app_json(features, name))).text_at("id")
}

pub fn connection_json(app: Str, permissions: Str) -> Text {
  "\{\"app\":\"{app}\",\"permissions\":{list_of(permissions)}}"
}

pub fn World.try_connect(self, employee: TestClient, app: Str, permissions: Str) -> Reply {
  employee.post("{@company}/connections", connection_json(app, permissions))
}

// Returns the new connection's path.
pub fn World.connect(self, employee: TestClient, app: Str, permissions: Str) -> Text {
  "/connections/{ok(@try_connect(employee, app, permissions)).text_at("id")}"
}

// The permissions that a connection holds, with spaces between them.
pub fn World.held(self, connection: Str) -> Text {
  json.decode<List<Text>>(@platform.get(connection).json_at("permissions")).join(" ")
}

pub fn agree_to(employee: TestClient, connection: Str, permissions: Str) -> Reply {
  employee.post("{connection}/agree", permissions_json(permissions))
}

pub fn withdraw_from(employee: TestClient, connection: Str, permissions: Str) -> Reply {
  employee.post("{connection}/withdraw", permissions_json(permissions))
}

pub fn World.rename(self, permission: Str, to: Str) -> Reply {
  @platform.post("/permissions/{permission}/rename", rename_json(to))
}

pub fn World.split(self, permission: Str, parts: [Str]) -> Reply {
  @platform.post("/permissions/{permission}/split", split_json(parts))
}

pub fn World.split_calendar(self) -> Reply {
  @split("calendar", ["calendar.read: events.read", "calendar.write: events.write"])
}

pub fn World.retire(self, permission: Str) -> Reply {
  @platform.post("/permissions/{permission}/retire", "")
}

// Makes enough large connections at another company to use up the first batch of every report.
pub fn fill_first_batch(world: World) {
  ok(define_permission(world.platform, "wide", List.filled_by(4_000, i => "op{i}").join(" ")))
  hal = sign_up("hal")
  elsewhere = World { ..world, company: found_company(world.platform, hal, "Hooli") }
  for _ in 0..25 {
    ok(withdraw_from(hal, elsewhere.connect(hal, world.publish([]), ""), "wide"))
  }
}

// Sends a migration whose report stops after its first batch, for five minutes. The rest is due
// just after the migration, so this sets the clock back while a slow disk is still saving that.
pub fn migrate_and_hold_report(platform: TestClient, path: Str, body: Str) -> Reply {
  move_clock(5m)
  set_disk_fault(:slow(200ms))
  (reply, _) = tasks.all(
    () => platform.post(path, body),
    () => {
      scenarios.wait(100ms)
      move_clock(-5m)
    },
  )

  set_disk_fault(:ok)
  expect platform.get("/migrations/{ok(reply).text_at("id")}").json_at("report.is_complete")
    == "false"
  reply
}
