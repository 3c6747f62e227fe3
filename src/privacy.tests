// `two_worlds` plays a scene with a secret and without it, and fails if any reply to an outsider
// differs, on any route.
import server/scenarios { TestClient }
import server/two_worlds
import ./scenes {
  agree_to, app_json, employ, found_company, ok, set_up_publisher, set_up_world, sign_up,
  with_server, withdraw_from, World,
}

const planner: List<Str> = ["agenda: calendar", "browse: files"]

// Trying every word of a scene in all three parts of these paths is more than a test can hold.
// None of them reads a connection, and main.tests checks that they keep companies apart.
const policy_writes: List<Str> = [
  "PUT /companies/:company/ceilings/:publisher/:department",
  "DELETE /companies/:company/ceilings/:publisher/:department",
  "PUT /companies/:company/decisions/:app/:department",
  "DELETE /companies/:company/decisions/:app/:department",
]

type Outsider = colleague | other_administrator | other_publisher

// Each of them can see some other connection, so their lists aren't simply empty.
fn introduce(world: World, app: Str, outsider: Outsider) -> TestClient {
  bo = sign_up("bo")
  match outsider {
    :colleague => {
      ok(employ(world.admin, world.company, bo, "legal"))
      _ = world.connect(bo, app, "calendar")
    }
    :other_administrator => {
      elsewhere = World { ..world, company: found_company(world.platform, bo, "Globex") }
      ok(employ(bo, elsewhere.company, world.ann, "sales"))
      _ = elsewhere.connect(world.ann, app, "calendar")
    }
    :other_publisher => {
      set_up_publisher(world.platform, bo, "rival")
      rival = ok(bo.post("/publishers/rival/apps", app_json(planner))).text_at("id")
      _ = world.connect(world.ann, rival, "calendar")
    }
  }

  bo
}

test "a hidden connection is refused just as a missing one is" with scenarios {
  with_server(() => {
    world = set_up_world()
    connection = world.connect(world.ann, world.publish(planner), "files")
    stranger = sign_up("bo")
    expect stranger.get(connection).body == stranger.get("/connections/missing").body
    expect stranger.delete(connection).body == stranger.delete("/connections/missing").body
  })
}

test "no outsider can tell that Ann connected an app" with scenarios {
  set_time_limit(5m)
  outsider = each(Outsider.all)
  two_worlds.run(with_server, except: policy_writes, scene: worlds => {
    world = set_up_world()
    app = world.publish(planner)
    outsiders = [introduce(world, app, outsider)]
    _ = worlds.secretly(world.ann, outsiders, () => world.try_connect(world.ann, app, "calendar"))
  })
}

test "no outsider can tell what Ann agreed to, or what a migration took from her" with scenarios {
  set_time_limit(5m)
  outsider = each(Outsider.all)
  two_worlds.run(with_server, except: policy_writes, scene: worlds => {
    world = set_up_world()
    app = world.publish(planner)
    outsiders = [introduce(world, app, outsider)]
    connection = world.connect(world.ann, app, "files")
    _ = worlds.secretly_either(
      world.ann,
      outsiders,
      () => agree_to(world.ann, connection, "calendar"),
      () => withdraw_from(world.ann, connection, "calendar"),
    )

    ok(world.retire("calendar"))
    expect outsiders[0].put("/apps/{app}", app_json(["browse: files"])).status() == 403
    worlds.also_get(["connections", "effects"].map(list => "{world.company}/{list}?limit=1"))
  })
}
