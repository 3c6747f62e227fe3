import server/scenarios
import ./scenes { decision_json, ok, read_all, refusal, set_up_world, with_server }

test "an administrator makes, replaces and deletes decisions" with scenarios {
  with_server(() => {
    world = set_up_world()
    (first, second) = (world.publish([]), world.publish([]))
    ok(world.decide(second, "*"))
    for department in ["sales", "*", "legal"] { ok(world.decide(first, department, deny: "files")) }

    replaced = world.decide(first, "sales", allow: "files calendar files")
    expect replaced.status() == 200
    expect replaced.body
      == `{"app":"` + first + `","department":"sales","allow":["calendar","files"],"deny":[]}`

    path = "{world.company}/decisions"
    expect read_all<DecisionView>(world.admin, path) == [
      DecisionView { app: first, department: "*", allow: [], deny: ["files"] },
      DecisionView { app: first, department: "legal", allow: [], deny: ["files"] },
      DecisionView { app: first, department: "sales", allow: ["calendar", "files"], deny: [] },
      DecisionView { app: second, department: "*", allow: [], deny: [] },
    ]

    expect world.undecide(first, "*").status() == 204
    for app in [first[..], "nonesuch"] { expect world.undecide(app, "*").status() == 404 }
    expect world.admin.get(path).int_at("items.size") == 3
  })
}

test "a decision that's misspelled, incomplete or at odds with itself is refused" with scenarios {
  with_server(() => {
    world = set_up_world()
    app = world.publish([])
    for other in ["nonesuch", "*"] {
      expect refusal(world.decide(other, "*")) == "422 unknown_app"
    }

    expect refusal(world.decide(app, "nowhere")) == "422 unknown_department"
    expect refusal(world.decide(app, "*", allow: "nonesuch")) == "422 unknown_permission"
    expect refusal(world.decide(app, "*", deny: "nonesuch")) == "422 unknown_permission"
    expect refusal(world.decide(app, "*", "files", deny: "files")) == "422 allowed_and_denied"

    path = "{world.company}/decisions/{app}/*"
    for body in [`{"allow":[]}`, `{"deny":[]}`, `{"allow":[],"deny":null}`] {
      expect world.admin.put(path, body).status() == 400
    }

    expect world.admin.put("{path}?dry_run=true", decision_json("", "")).status() == 400

    ok(world.retire("files"))
    expect refusal(world.decide(app, "*", allow: "files")) == "409 retired_permission"
    expect refusal(world.decide(app, "*", deny: "files")) == "409 retired_permission"
    expect world.admin.get("{world.company}/decisions").json_at("items") == "[]"
  })
}

test "nobody but an administrator reads or changes decisions" with scenarios {
  with_server(() => {
    world = set_up_world()
    app = world.publish([])
    ok(world.decide(app, "*", deny: "files"))
    path = "{world.company}/decisions/{app}/*"
    for (client, status) in [(world.ann, 403), (world.publisher, 404), (world.platform, 404)] {
      expect client.put(path, decision_json("files", "")).status() == status
      expect client.delete(path).status() == status
      expect client.get("{world.company}/decisions").status() == status
    }
  })
}

test "a company has at most 10,000 decisions, and can still change those" with scenarios {
  set_time_limit(120s)
  with_server(() => {
    world = set_up_world()
    apps = List.filled_by(20, _ => world.publish([]))
    for department in 0..500 {
      ok(world.admin.put("{world.company}/departments/d{department}", ""))
      for app in apps { ok(world.decide(app, "d{department}", allow: "files")) }
    }

    expect refusal(world.decide(apps[0], "*")) == "409 too_many_decisions"
    ok(world.decide(apps[0], "d0", deny: "files"))
  })
}
