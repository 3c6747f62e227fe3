// What an administrator's decisions do, in one small company.
import json { Json }
import server/scenarios { kill, start, TestClient }
import ./scenes {
  agree_to, app_json, define_permission, employ, fill_first_batch, found_company,
  migrate_and_hold_report, ok, read_all, refusal, set_up_world, sign_up, with_server, withdraw_from,
  World,
}

const features: List<Str> = ["agenda: calendar", "attach: calendar files"]

// Bob is in legal, and Cat and Dan are in sales. All three use Planner, and Cat also Notes, with an
// agreement to calendar and files. The ceiling `*/*` is at calendar.
data Team {
  world: World,
  cat: TestClient,
  dan: TestClient,
  bob: TestClient,
  // The apps' ids.
  planner: Text,
  notes: Text,
  // The connections' paths.
  cats: Text,
  cats_notes: Text,
  bobs: Text,
  dans: Text,
}

fn set_up_team(has_long_reports: Bool = false) -> Team {
  world = set_up_world(files: "files.read files.write")
  ok(define_permission(world.platform, "mail", "mail.read"))
  ok(world.limit("*/*", "calendar"))
  (bob, cat, dan) =
    (world.hire("bob", "legal"), world.hire("cat", "sales"), world.hire("dan", "sales"))
  (planner, notes) = (world.publish(features), world.publish(features, "Notes"))
  cats = world.connect(cat, planner, "calendar files")
  cats_notes = world.connect(cat, notes, "calendar files")
  if has_long_reports { fill_first_batch(world) }
  bobs = world.connect(bob, planner, "calendar files")
  dans = world.connect(dan, planner, "calendar files")
  Team { world, cat, dan, bob, planner, notes, cats, cats_notes, bobs, dans }
}

// The connections that hold these permissions and no others.
fn Team.holders_of(self, permissions: Str) -> List<Text> {
  [@bobs, @cats, @dans, @cats_notes].filter(it => @world.held(it) == permissions)
}

data Line is Json {
  app_name: Text,
  department: Text,
  permission: Text,
  connections: Int,
  ceilings: List<Text>,
}

// Each line is written as its fields, with spaces between them.
fn Team.queue(self) -> List<Text> {
  read_all<Line>(@world.admin, "{@world.company}/requests").map(it => {
    "{it.app_name} {it.department} {it.permission} {it.connections} {it.ceilings.join(" ")}"
  })
}

const first_queue: List<Text> = [
  "Planner legal files 1 */*",
  "Planner sales files 2 */*",
  "Notes sales files 1 */*",
]

fn Team.add_to_planner(self, feature: Str) {
  ok(@world.publisher.put("/apps/{@planner}", app_json(features + [feature])))
}

test "a decision lets one app through the ceiling, in one department" with scenarios {
  with_server(() => {
    team = set_up_team()
    Team { world, planner, .. } = team
    expect team.queue() == first_queue
    expect world.decide(planner, "sales", allow: "files").status() == 200
    for _ in 0..2 {
      expect team.holders_of("calendar files") == [team.cats, team.dans]
      expect team.holders_of("calendar") == [team.bobs, team.cats_notes]
      expect team.queue() == ["Planner legal files 1 */*", "Notes sales files 1 */*"]
      kill()
      start([])
    }

    expect world.undecide(planner, "sales").status() == 204
    expect team.holders_of("calendar").size == 4 and team.queue() == first_queue
    expect world.undecide(planner, "sales").status() == 404
  })
}

test "a stricter department stays strict, and a publisher's ceiling always applies" with scenarios {
  with_server(() => {
    team = set_up_team()
    Team { world, planner, .. } = team
    ok(world.limit("*/legal", "calendar"))
    ok(world.decide(planner, "*", allow: "files"))
    expect team.holders_of("calendar files") == [team.cats, team.dans]
    expect team.queue() == ["Planner legal files 1 */legal", "Notes sales files 1 */*"]

    ok(world.decide(planner, "legal", allow: "files"))
    expect world.held(team.bobs) == "calendar files"

    ok(world.limit("acme/*", ""))
    expect team.holders_of("").size == 4
    expect team.queue() == [
      "Planner legal calendar 1 acme/*",
      "Planner legal files 1 acme/*",
      "Planner sales calendar 2 acme/*",
      "Planner sales files 2 acme/*",
      "Notes sales calendar 1 acme/*",
      "Notes sales files 1 */* acme/*",
    ]
  })
}

test "a denial outranks an allowance, and nobody is asked on behalf of its features"
    with scenarios {
  with_server(() => {
    team = set_up_team()
    Team { world, planner, bob, bobs, .. } = team
    ok(world.lift("*/*"))
    team.add_to_planner("send: files mail")
    expect bob.get(bobs).json_at("ask_user") == `["mail"]`

    ok(world.decide(planner, "*", deny: "files"))
    ok(world.decide(planner, "legal", allow: "files"))
    seen = bob.get(bobs)
    expect world.held(bobs) == "calendar" and seen.json_at("agreed") == `["calendar","files"]`
    for list in ["1.blocked", "1.denied", "2.blocked", "2.denied"] {
      expect seen.json_at("features.{list}") == `["files"]`
    }

    expect seen.json_at("ask_user") == "[]" and seen.json_at("ask_administrator") == "[]"
    expect team.queue().is_empty()
    expect world.held(team.cats_notes) == "calendar files"

    ok(world.undecide(planner, "*"))
    expect world.held(bobs) == "calendar files" and bob.get(bobs).json_at("ask_user") == `["mail"]`
  })
}

test "a decision neither agrees for an employee nor ends their withdrawal" with scenarios {
  with_server(() => {
    team = set_up_team()
    Team { world, planner, cat, cats, dan, dans, .. } = team
    ok(withdraw_from(cat, cats, "files"))
    expect team.queue()[1] == "Planner sales files 1 */*"
    ok(world.decide(planner, "*", allow: "files mail"))
    expect world.held(dans) == "calendar files"
    expect world.held(cats) == "calendar" and cat.get(cats).json_at("withdrawn") == `["files"]`

    team.add_to_planner("send: mail")
    expect world.held(dans) == "calendar files" and dan.get(dans).json_at("ask_user") == `["mail"]`
    ok(agree_to(dan, dans, "mail"))
    expect world.held(dans) == "calendar files mail"
  })
}

test "a decision stays with its company and its department" with scenarios {
  with_server(() => {
    team = set_up_team()
    Team { world, planner, dan, dans, .. } = team
    gil = sign_up("gil")
    second = World { ..world, admin: gil, company: found_company(world.platform, gil, "Globex") }
    ok(second.limit("*/*", "calendar"))
    ok(employ(gil, second.company, dan, "sales"))
    elsewhere = second.connect(dan, planner, "calendar files")

    ok(world.decide(planner, "sales", allow: "files"))
    expect world.held(dans) == "calendar files" and world.held(elsewhere) == "calendar"

    ok(employ(world.admin, world.company, dan, "legal"))
    expect world.held(dans) == "calendar"
    expect team.queue() == ["Planner legal files 2 */*", "Notes sales files 1 */*"]
  })
}

test "a decision follows a split, and stops listing what's retired" with scenarios {
  with_server(() => {
    team = set_up_team()
    Team { world, planner, .. } = team
    decisions = "{world.company}/decisions"
    ok(world.decide(planner, "sales", allow: "files"))
    ok(world.split("files", ["read: files.read", "write: files.write"]))
    expect world.admin.get(decisions).json_at("items.0.allow") == `["read","write"]`
    expect team.queue().size == 4
    expect refusal(world.decide(planner, "sales", "files", deny: "write"))
      == "422 allowed_and_denied"

    expect world.retire("write").json_at("report")
      == `{"is_complete":true,"grants":4,"connections_losing_operations":2,"features_disabled":2}`
    expect world.admin.get(decisions).json_at("items.0.allow") == `["read"]`
    expect world.held(team.dans) == "calendar read" and team.queue().is_empty()
  })
}

test "a long report goes by the decisions as they stood at its migration" with scenarios {
  with_server(() => {
    team = set_up_team(has_long_reports: true)
    Team { world, planner, .. } = team
    ok(world.decide(planner, "sales", allow: "files"))
    retired = migrate_and_hold_report(world.platform, "/permissions/files/retire", "")
    report = "/migrations/{retired.text_at("id")}"
    ok(world.undecide(planner, "sales"))
    ok(world.decide(planner, "*", deny: "calendar"))
    effects = "{world.company}/effects"
    expect world.platform.get(report).json_at("report.is_complete") == "false"
    expect team.dan.get(effects).json_at("items") == "[]"

    scenarios.wait(6m)
    (dans, bobs) = (team.dan.get(effects), team.bob.get(effects))
    expect dans.json_at("items.0.lost_operations") == `["files.read","files.write"]`
    expect dans.json_at("items.0.disabled_features") == `["attach"]`
    expect bobs.json_at("items.0.lost_operations") == "[]"
    expect bobs.json_at("items.0.disabled_features") == "[]"
    expect scenarios.stored_rows("earlier_decisions").is_empty()
  })
}
