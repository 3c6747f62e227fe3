import server/scenarios
import ./scenes {
  app_json, define_permission, log_in, ok, refusal, set_up_publisher, sign_up, with_server,
}
import ./state { Publisher }

// Returns the owner of the publisher "acme".
fn publisher() -> scenarios.TestClient {
  platform = log_in("platform")
  ok(define_permission(platform, "calendar", "events.read events.write"))
  ok(define_permission(platform, "files", "files.read"))
  pat = sign_up("pat")
  set_up_publisher(platform, pat, "acme")
  pat
}

test "a publisher declares an app's features, and can replace them" with scenarios {
  with_server(() => {
    (pat, ann) = (publisher(), sign_up("ann"))
    id = pat.post("/publishers/acme/apps", app_json(["agenda: calendar"])).text_at("id")
    ok(pat.put("/apps/{id}", app_json(["attach: files calendar", "help:"])))

    app = ann.get("/apps/{id}")
    expect app.text_at("publisher") == "acme" and app.int_at("features.size") == 2
    expect app.json_at("features.0.permissions") == `["calendar","files"]`
    expect ann.get("/apps").text_at("items.0.id") == id
  })
}

test "nobody else declares for a publisher" with scenarios {
  with_server(() => {
    (pat, ann) = (publisher(), sign_up("ann"))
    id = pat.post("/publishers/acme/apps", app_json([])).text_at("id")
    expect refusal(ann.post("/publishers/acme/apps", app_json([]))) == "403 not_the_publisher"
    expect refusal(ann.put("/apps/{id}", app_json([]))) == "403 not_the_publisher"
    expect ann.post("/publishers/nobody/apps", app_json([])).status() == 404
  })
}

test "a bad declaration says what's wrong with it" with scenarios {
  with_server(() => {
    pat = publisher()
    unknown = pat.post("/publishers/acme/apps", app_json(["a: files", "b: files mail"]))
    expect refusal(unknown) == "422 unknown_permission"
    expect unknown.text_at("field") == "features[1].permissions[1]"

    twice = pat.post("/publishers/acme/apps", app_json(["a: files", "a: calendar"]))
    expect refusal(twice) == "422 repeated_feature"
  })
}

test "a publisher has at most 200 apps, which are listed in pages" with scenarios {
  with_server(() => {
    pat = publisher()
    for _ in 0..200 { ok(pat.post("/publishers/acme/apps", app_json([]))) }
    expect refusal(pat.post("/publishers/acme/apps", app_json([]))) == "409 too_many_apps"

    last = pat.get("/apps?limit=150&from={pat.get("/apps?limit=150").text_at("next")}")
    expect last.int_at("items.size") == 50 and last.json_at("next") == "null"
  })
}

// With its 50 features, a declaration of this size counts as 5,000.
fn large_app() -> Text {
  app_json(List.filled_by(50, i => "f{i}: wide").map(feature => feature[..]))
}

fn define_wide() {
  ok(define_permission(log_in("platform"), "wide", List.filled_by(99, i => "op{i}").join(" ")))
}

test "a member's apps share one allowance, whichever publisher they're under" with scenarios {
  with_server(() => {
    (pat, platform) = (publisher(), log_in("platform"))
    define_wide()
    set_up_publisher(platform, pat, "other")
    small = ok(pat.post("/publishers/other/apps", app_json([]))).text_at("id")
    large =
      List.filled_by(40, _ => ok(pat.post("/publishers/acme/apps", large_app())).text_at("id"))
    one_more = app_json(["help:"])
    expect pat.post("/publishers/other/apps", one_more).status() == 409
    expect refusal(pat.put("/apps/{small}", one_more)) == "409 too_much_declared"

    // It doesn't hold up another member, or a declaration that's no larger than the last.
    ann = sign_up("ann")
    set_up_publisher(platform, ann, "anns")
    ok(ann.post("/publishers/anns/apps", large_app()))
    ok(pat.put("/apps/{large[0]}", large_app()))
    ok(pat.put("/apps/{large[0]}", one_more))
    ok(pat.put("/apps/{small}", one_more))
  })
}

test "a member has room for 4,000 ordinary apps" with scenarios {
  set_time_limit(120s)
  with_server(() => {
    platform = log_in("platform")
    ok(define_permission(platform, "mail", List.filled_by(9, i => "op{i}").join(" ")))
    pat = sign_up("pat")
    declared = app_json(["a: mail", "b: mail", "c: mail", "d: mail", "e: mail"])
    for i in 0..20 {
      set_up_publisher(platform, pat, "p{i}")
      for _ in 0..200 { ok(pat.post("/publishers/p{i}/apps", declared)) }
    }
  })
}

test "a member who's already over the allowance can declare less, but not more" {
  var state = State()
  feature = Feature { name: "all", needs: Set.of(List.filled_by(4_999, i => "op{i}")) }
  large = App { publisher: "acme", name: "Planner", features: [feature] }
  state.publishers.insert("acme", Publisher { owner: "pat" })
  for i in 0..50 { state.apps.insert("app{i}", large) }

  save(edit state, "pat", "app0", App { ..large, features: [] })
  expect save(edit state, "pat", "app0", large) fails error.Error { status: 409, .. }
}

test "a declaration has at most 100 features, which need at most 5,000 operations" {
  var catalog = Catalog()
  catalog.define("wide", Set.of(List.filled_by(100, i => "op{i}")))
  wide = List.filled_by(51, i => DeclaredFeature { name: "f{i}", permissions: ["wide"] })
  expect resolve_features(catalog, wide[..50]).size == 50
  expect resolve_features(catalog, wide) fails error.Error { status: 422, .. }

  free = List.filled_by(101, i => DeclaredFeature { name: "f{i}", permissions: [] })
  expect resolve_features(catalog, free[..100]).size == 100
  expect resolve_features(catalog, free) fails error.Error { status: 422, .. }
}
