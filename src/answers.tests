// What an administrator's decisions do, in one small company.
import json { Json }
import server/scenarios { kill, start, TestClient }
import ./scenes {
  agree_to, app_json, define_permission, employ, fill_first_batch, found_company, log_in,
  migrate_and_hold_report, ok, read_all, refusal, set_up_publisher, sign_up, with_server,
  withdraw_from, World,
}

const features: List<Str> = ["agenda: calendar", "attach: calendar files"]

// Ann administers it. Bob is in legal, and Cat and Dan are in sales. All three use Planner, and Cat
// also Notes, with an agreement to calendar and files. The ceiling `*/*` is at calendar.
data Office {
  world: World,
  cat: TestClient,
  dan: TestClient,
  bob: TestClient,
  // The apps' ids.
  planner: Text,
  notes: Text,
  // The connections' paths.
  cats: Text,
  cats_notes: Text,
  bobs: Text,
  dans: Text,
}

fn set_up_office(has_long_reports: Bool = false) -> Office {
  (platform, pat, ann) = (log_in("platform"), sign_up("pat"), sign_up("ann"))
  ok(define_permission(platform, "calendar", "events.read"))
  ok(define_permission(platform, "files", "files.read files.write"))
  ok(define_permission(platform, "mail", "mail.read"))
  set_up_publisher(platform, pat, "acme")
  world = World { platform, publisher: pat, admin: ann, ann, company: found_company(platform, ann) }
  ok(ann.put("{world.company}/departments/legal", ""))
  ok(world.limit("*/*", "calendar"))

  (bob, cat, dan) = (sign_up("bob"), sign_up("cat"), sign_up("dan"))
  ok(employ(ann, world.company, bob, "legal"))
  for member in [cat, dan] { ok(employ(ann, world.company, member, "sales")) }

  planner = world.publish(features)
  notes = ok(pat.post("/publishers/acme/apps", app_json(features, "Notes"))).text_at("id")
  cats = world.connect(cat, planner, "calendar files")
  cats_notes = world.connect(cat, notes, "calendar files")
  if has_long_reports { fill_first_batch(world) }
  bobs = world.connect(bob, planner, "calendar files")
  dans = world.connect(dan, planner, "calendar files")
  Office { world, cat, dan, bob, planner, notes, cats, cats_notes, bobs, dans }
}

// The connections that hold these permissions and no others.
fn Office.holders_of(self, permissions: Str) -> List<Text> {
  [@bobs, @cats, @dans, @cats_notes].filter(it => @world.held(it) == permissions)
}

data Line is Json {
  app_name: Text,
  department: Text,
  permission: Text,
  connections: Int,
  ceilings: List<Text>,
}

// Each line is written as its fields, with spaces between them.
fn Office.queue(self) -> List<Text> {
  read_all<Line>(@world.admin, "{@world.company}/requests").map(it => {
    "{it.app_name} {it.department} {it.permission} {it.connections} {it.ceilings.join(" ")}"
  })
}

const first_queue: List<Text> = [
  "Planner legal files 1 */*",
  "Planner sales files 2 */*",
  "Notes sales files 1 */*",
]

fn Office.add_to_planner(self, feature: Str) {
  ok(@world.publisher.put("/apps/{@planner}", app_json(features + [feature])))
}

test "a decision lets one app through the ceiling, in one department" with scenarios {
  with_server(() => {
    office = set_up_office()
    Office { world, planner, .. } = office
    expect office.queue() == first_queue
    expect world.decide(planner, "sales", allow: "files").status() == 200
    for _ in 0..2 {
      expect office.holders_of("calendar files") == [office.cats, office.dans]
      expect office.holders_of("calendar") == [office.bobs, office.cats_notes]
      expect office.queue() == ["Planner legal files 1 */*", "Notes sales files 1 */*"]
      kill()
      start([])
    }

    expect world.undecide(planner, "sales").status() == 204
    expect office.holders_of("calendar").size == 4 and office.queue() == first_queue
    expect world.undecide(planner, "sales").status() == 404
  })
}

test "a stricter department stays strict, and a publisher's ceiling always applies" with scenarios {
  with_server(() => {
    office = set_up_office()
    Office { world, planner, .. } = office
    ok(world.limit("*/legal", "calendar"))
    ok(world.decide(planner, "*", allow: "files"))
    expect office.holders_of("calendar files") == [office.cats, office.dans]
    expect office.queue() == ["Planner legal files 1 */legal", "Notes sales files 1 */*"]

    ok(world.decide(planner, "legal", allow: "files"))
    expect world.held(office.bobs) == "calendar files"

    ok(world.limit("acme/*", ""))
    expect office.holders_of("").size == 4
    expect office.queue() == [
      "Planner legal calendar 1 acme/*",
      "Planner legal files 1 acme/*",
      "Planner sales calendar 2 acme/*",
      "Planner sales files 2 acme/*",
      "Notes sales calendar 1 acme/*",
      "Notes sales files 1 */* acme/*",
    ]
  })
}

test "a denial outranks an allowance, and nobody is asked on behalf of its features"
    with scenarios {
  with_server(() => {
    office = set_up_office()
    Office { world, planner, bob, bobs, .. } = office
    ok(world.lift("*/*"))
    office.add_to_planner("send: files mail")
    expect bob.get(bobs).json_at("ask_user") == `["mail"]`

    ok(world.decide(planner, "*", deny: "files"))
    ok(world.decide(planner, "legal", allow: "files"))
    seen = bob.get(bobs)
    expect world.held(bobs) == "calendar" and seen.json_at("agreed") == `["calendar","files"]`
    for list in ["1.blocked", "1.denied", "2.blocked", "2.denied"] {
      expect seen.json_at("features.{list}") == `["files"]`
    }

    expect seen.json_at("ask_user") == "[]" and seen.json_at("ask_administrator") == "[]"
    expect office.queue().is_empty()
    expect world.held(office.cats_notes) == "calendar files"

    ok(world.undecide(planner, "*"))
    expect world.held(bobs) == "calendar files" and bob.get(bobs).json_at("ask_user") == `["mail"]`
  })
}

test "a decision neither agrees for an employee nor ends their withdrawal" with scenarios {
  with_server(() => {
    office = set_up_office()
    Office { world, planner, cat, cats, dan, dans, .. } = office
    ok(withdraw_from(cat, cats, "files"))
    expect office.queue()[1] == "Planner sales files 1 */*"
    ok(world.decide(planner, "*", allow: "files mail"))
    expect world.held(dans) == "calendar files"
    expect world.held(cats) == "calendar" and cat.get(cats).json_at("withdrawn") == `["files"]`

    office.add_to_planner("send: mail")
    expect world.held(dans) == "calendar files" and dan.get(dans).json_at("ask_user") == `["mail"]`
    ok(agree_to(dan, dans, "mail"))
    expect world.held(dans) == "calendar files mail"
  })
}

test "a decision stays with its company and its department" with scenarios {
  with_server(() => {
    office = set_up_office()
    Office { world, planner, dan, dans, .. } = office
    gil = sign_up("gil")
    second = World { ..world, admin: gil, company: found_company(world.platform, gil, "Globex") }
    ok(second.limit("*/*", "calendar"))
    ok(employ(gil, second.company, dan, "sales"))
    elsewhere = second.connect(dan, planner, "calendar files")

    ok(world.decide(planner, "sales", allow: "files"))
    expect world.held(dans) == "calendar files" and world.held(elsewhere) == "calendar"

    ok(employ(world.admin, world.company, dan, "legal"))
    expect world.held(dans) == "calendar"
    expect office.queue() == ["Planner legal files 2 */*", "Notes sales files 1 */*"]
  })
}

test "a decision follows a split, and stops listing what's retired" with scenarios {
  with_server(() => {
    office = set_up_office()
    Office { world, planner, .. } = office
    decisions = "{world.company}/decisions"
    ok(world.decide(planner, "sales", allow: "files"))
    ok(world.split("files", ["read: files.read", "write: files.write"]))
    expect world.admin.get(decisions).json_at("items.0.allow") == `["read","write"]`
    expect office.queue().size == 4
    expect refusal(world.decide(planner, "sales", "files", deny: "write"))
      == "422 allowed_and_denied"

    expect world.retire("write").json_at("report")
      == `{"is_complete":true,"grants":4,"connections_losing_operations":2,"features_disabled":2}`
    expect world.admin.get(decisions).json_at("items.0.allow") == `["read"]`
    expect world.held(office.dans) == "calendar read" and office.queue().is_empty()
  })
}

test "a long report goes by the decisions as they stood at its migration" with scenarios {
  with_server(() => {
    office = set_up_office(has_long_reports: true)
    Office { world, planner, .. } = office
    ok(world.decide(planner, "sales", allow: "files"))
    retired = migrate_and_hold_report(world.platform, "/permissions/files/retire", "")
    report = "/migrations/{retired.text_at("id")}"
    ok(world.undecide(planner, "sales"))
    ok(world.decide(planner, "*", deny: "calendar"))
    effects = "{world.company}/effects"
    expect world.platform.get(report).json_at("report.is_complete") == "false"
    expect office.dan.get(effects).json_at("items") == "[]"

    scenarios.wait(6m)
    (dans, bobs) = (office.dan.get(effects), office.bob.get(effects))
    expect dans.json_at("items.0.lost_operations") == `["files.read","files.write"]`
    expect dans.json_at("items.0.disabled_features") == `["attach"]`
    expect bobs.json_at("items.0.lost_operations") == "[]"
    expect bobs.json_at("items.0.disabled_features") == "[]"
    expect scenarios.stored_rows("earlier_decisions").is_empty()
  })
}
