import server/scenarios
import ./catalog { Catalog }
import ./state { App, Ceiling, Decision, Employee }
import ./scenes { ok, read_all, set_up_world, with_server, World }

const planner: List<Str> = ["agenda: calendar", "browse: files"]

test "a line says who asks, for what, and which ceilings are in the way" with scenarios {
  with_server(() => {
    world = set_up_world()
    app = world.publish(planner)
    _ = world.connect(world.ann, app, "")
    path = "{world.company}/requests"
    expect world.admin.get(path).body == `{"items":[],"next":null}`

    for scope in ["acme/legal", "acme/*", "*/legal", "*/*"] { ok(world.limit(scope, "calendar")) }
    expect world.admin.get(path).body
      == `{"items":[{"app":"`
        + app
        + `","app_name":"Planner","publisher":"acme",`
        + `"department":"legal","permission":"files","connections":1,`
        + `"ceilings":["*/*","*/legal","acme/*","acme/legal"]}],"next":null}`

    for (client, status) in [(world.ann, 403), (world.publisher, 404), (world.platform, 404)] {
      expect client.get(path).status() == status
    }
  })
}

// Two apps ask for two permissions in two departments.
fn set_up_eight_lines() -> World {
  world = set_up_world()
  ok(world.limit("*/*", ""))
  for _ in 0..2 {
    app = world.publish(planner)
    for employee in [world.admin, world.ann] { _ = world.connect(employee, app, "") }
  }

  world
}

test "a page goes on after the last line, even if that has been answered" with scenarios {
  with_server(() => {
    world = set_up_eight_lines()
    path = "{world.company}/requests"
    all = read_all<Line>(world.admin, path)
    expect all.size == 8 and world.admin.get("{path}?limit=8").json_at("next") == "null"

    var from = ""
    for at, line in all {
      page = world.admin.get("{path}?limit=1&from={from}")
      expect page.json_at("items") == json.encode([line])
      ok(world.decide(line.app, line.department, allow: line.permission))
      if at < 7 { from = page.text_at("next") }
    }
  })
}

test "anything but one of the company's cursors gets the first page" with scenarios {
  with_server(() => {
    world = set_up_eight_lines()
    path = "{world.company}/requests"
    other_list = world.admin.get("{world.company}/connections?limit=1")
    for from in ["x", "~~~", "other~z~z~z", other_list.text_at("next")] {
      expect world.admin.get("{path}?from={from}").body == world.admin.get(path).body
    }
  })
}

// Three apps are each used in three departments, and only the last app still has to ask.
fn mostly_answered() -> State {
  var catalog = Catalog(), state = State()
  for name in ["read", "write"] { catalog.define(name, Set.of<Text>([name])) }
  state.set_catalog(catalog)
  state.ceilings.insert(("initech", "*", "*"), Ceiling { allowed: Set() })
  needs = Set.of<Text>(["read", "write"])
  for app in ["a", "b", "c"] {
    state.apps.insert(app, App {
      publisher: "acme",
      name: app,
      features: [Feature { name: "all", needs }],
    })

    if app != "c" {
      state.decisions.insert(("initech", app, "*"), Decision { allow: needs, deny: Set() })
    }

    for employee in ["ada", "ann", "bo"] {
      state.employees.put(("initech", employee), Employee { department: employee, is_admin: true })
      state.connections.insert("{app}-{employee}", Connection {
        company: "initech",
        employee,
        app,
        consent: Consent(),
      })
    }
  }

  state
}

test "a page that runs out of time ends early, and the pages still have each line once" {
  (state, limit, max_work) = (mostly_answered(), each(1..=7), each(0, 20, 50, 100))
  whole = queue_for(state, "ada", "initech", Wanted {})
  expect whole.items.size == 6 and whole.next is none

  var page = queue_for(state, "ada", "initech", Wanted { limit }, max_work), lines = copy page.items
  if max_work <= 50 { expect page.items.is_empty() }
  while page.next is some(from) {
    page = queue_for(state, "ada", "initech", Wanted { from, limit }, max_work)
    lines += page.items
  }

  expect lines == whole.items
}

test "checking each connection's essentials counts toward a page's work" {
  var state = mostly_answered()
  ids: List<Text> = ["a-ada", "a-ann"]
  state.employees.put(("initech", "ann"), Employee { department: "ada", is_admin: false })
  unmarked = gather(state, ids).weight()

  feature = Feature { name: "all", needs: Set.of<Text>(["read", "write"]), is_essential: true }
  state.apps.put("a", App { publisher: "acme", name: "a", features: [feature] })
  expect gather(state, ids).weight() == unmarked + ids.size * feature.needs.size
}
