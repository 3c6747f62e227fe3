// Compares the server with a plain model, written from the spec. The server stores operations, but
// the model stores the names of permissions, and a migration rewrites each list of them.
import json
import server/scenarios { TestClient }
import ./scenes {
  agree_to, app_json, define_permission, employ, ok, permission_json, register, set_up_world,
  with_server, withdraw_from, World,
}

type Names = List<Text>

data ModelFeature { name: Text, needs: Names, lost_a_permission: Bool = false }

data Person {
  client: TestClient,
  connection: Text,
  department: Text,
  agreed: Names = [],
  withdrawn: Names = [],
}

data Model {
  permissions: Map<Text, Names>,
  features: List<ModelFeature> = [],
  ceilings: Map<Text, Names> = Map(),
  people: List<Person>,
}

fn Model.is_allowed(self, person: Person, name: Str) -> Bool {
  @ceilings.all((scope, allowed) => {
    applies = not scope.starts_with("other/")
      and (scope.ends_with("/*") or scope.ends_with(person.department))
    not applies or allowed.has(name)
  })
}

fn Model.held(self, person: Person) -> Names {
  @permissions.keys().sorted().filter(name => {
    @features.any(feature => feature.needs.has(name))
      and person.agreed.has(name)
      and @is_allowed(person, name)
  })
}

fn Model.enabled(self, person: Person) -> List<Bool> {
  @features.map(it => not it.lost_a_permission and it.needs.all(name => @held(person).has(name)))
}

// What to ask the user for, and what to ask an administrator for.
fn Model.asks(self, person: Person) -> (Names, Names) {
  var user = Names(), admin = Names()
  for feature in @features {
    if feature.lost_a_permission or feature.needs.any(it => person.withdrawn.has(it)) { continue }
    blocked = feature.needs.filter(name => not @is_allowed(person, name))
    for name in blocked { admin.push_unique(name) }
    for name in feature.needs {
      if blocked.is_empty() and not person.agreed.has(name) { user.push_unique(name) }
    }
  }

  (user.sorted(), admin.sorted())
}

fn rewrite(edit names: Names, name: Str, successors: Names) {
  if names.has(name) { names = names.filter(it => it != name) + successors }
}

fn Model.migrate(edit self, name: Str, parts: [(Text, Names)]) {
  _ = @permissions.swap_remove(name)
  for (part, operations) in parts { @permissions[part] = operations }
  successors = parts.map(part => part.0)
  for edit feature in @features {
    if parts.is_empty() and feature.needs.has(name) { feature.lost_a_permission = true }
    rewrite(edit feature.needs, name, successors)
  }

  for scope in @ceilings.keys() { rewrite(edit @ceilings[scope], name, successors) }
  for edit person in @people {
    rewrite(edit person.agreed, name, successors)
    rewrite(edit person.withdrawn, name, successors)
  }
}

// The current permissions whose bits are set.
fn Model.pick(self, bits: u8) -> Names {
  var picked = Names()
  for at, name in @permissions.keys() {
    if ((Int(bits) >> at) & 1) == 1 { picked.push(name) }
  }

  picked
}

const scopes: List<Str> = ["*/*", "acme/*", "*/legal", "acme/legal", "*/sales", "other/*"]

type Who = Int where 0 <= it <= 1
type Scope = Int where 0 <= it <= 5
type Kind = rename | split | retire

type Step =
  | declare(u8, u8)
  | agree(Who, u8)
  | withdraw(Who, u8)
  | limit(Scope, u8)
  | lift(Scope)
  | move_ann(Bool)
  | migrate(Kind, u8)

fn take_migration(edit model: Model, world: World, kind: Kind, name: Str) {
  operations = copy model.permissions[name]
  parts: List<(Text, Names)> = match kind {
    :rename => [("{name}r", operations)]
    :split if operations.size < 2 => return
    :split => [("{name}a", copy operations[..1]), ("{name}b", copy operations[1..])]
    :retire => []
  }

  listed = parts.map(part => permission_json(part.0, part.1.join(" "))).join(",")
  body = if kind is :rename { "\{\"to\":\"{name}r\"}" } else { "\{\"into\":[{listed}]}" }
  reply = ok(world.platform.post("/permissions/{name}/{kind}", body))

  before = copy model
  model.migrate(name, parts)
  losing = before.people.count(person => kind is :retire and before.held(person).has(name))
  features_on = before.people.sum(person => before.enabled(person).count(it => it))
  features_left = model.people.sum(person => model.enabled(person).count(it => it))
  expect reply.int_at("report.grants") == before.people.count(person => person.agreed.has(name))
  expect reply.int_at("report.connections_losing_operations") == losing
  expect reply.int_at("report.features_disabled") == features_on - features_left
}

fn take_step(edit model: Model, world: World, app: Str, step: Step) {
  match step {
    :declare(first, second) => {
      model.features = [
        ModelFeature { name: "one", needs: model.pick(first) },
        ModelFeature { name: "two", needs: model.pick(second) },
      ]

      lines = model.features.map(feature => "{feature.name}: {feature.needs.join(" ")}")
      ok(world.publisher.put("/apps/{app}", app_json(lines.map(line => line[..]))))
    }
    :agree(who, bits) => {
      names = model.pick(bits)
      is_declared = names.all(name => model.features.any(feature => feature.needs.has(name)))
      edit person = model.people[who]
      status = agree_to(person.client, person.connection, names.join(" ")).status()
      expect status == if is_declared { 200 } else { 409 }
      if not is_declared { return }
      person.withdrawn.retain(name => not names.has(name))
      for name in names { person.agreed.push_unique(name) }
    }
    :withdraw(who, bits) => {
      names = model.pick(bits)
      edit person = model.people[who]
      ok(withdraw_from(person.client, person.connection, names.join(" ")))
      person.agreed.retain(name => not names.has(name))
      for name in names { person.withdrawn.push_unique(name) }
    }
    :limit(scope, bits) => {
      names = model.pick(bits)
      ok(world.limit(scopes[scope], names.join(" ")))
      model.ceilings[scopes[scope]] = names
    }
    :lift(scope) => {
      was_set = model.ceilings.swap_remove(scopes[scope]) is not none
      expect world.lift(scopes[scope]).status() == if was_set { 204 } else { 404 }
    }
    :move_ann(to_sales) => {
      model.people[0].department = if to_sales { "sales" } else { "legal" }
      ok(employ(world.admin, world.company, world.ann, model.people[0].department))
    }
    :migrate(kind, which) => {
      names = model.permissions.keys()
      if not names.is_empty() {
        take_migration(edit model, world, kind, names[Int(which) % names.size])
      }
    }
  }
}

fn compare(model: Model, person: Person) {
  seen = person.client.get(person.connection)
  (held, (ask_user, ask_admin)) = (model.held(person), model.asks(person))
  expect seen.json_at("permissions") == json.encode(held)
  expect seen.json_at("operations")
    == json.encode(held.flat_map(it => model.permissions[it]).sorted())
  expect seen.json_at("agreed") == json.encode(person.agreed.sorted())
  expect seen.json_at("withdrawn") == json.encode(person.withdrawn.sorted())
  expect seen.json_at("ask_user") == json.encode(ask_user)
  expect seen.json_at("ask_administrator") == json.encode(ask_admin)
  for at, is_enabled in model.enabled(person) {
    expect seen.json_at("features.{at}.is_enabled") == "{is_enabled}"
  }
}

test "the server agrees with the model after every step" (steps: List<Step>) with scenarios {
  set_time_limit(120s)
  with_server(() => {
    world = set_up_world()
    ok(register(world.publisher, "other"))
    ok(define_permission(world.platform, "mail", "mail.delete mail.read mail.send"))
    app = world.publish([])
    var model = Model {
      permissions: Map(),
      people: [
        Person {
          client: world.ann,
          connection: world.connect(world.ann, app, ""),
          department: "legal",
        },
        Person {
          client: world.admin,
          connection: world.connect(world.admin, app, ""),
          department: "sales",
        },
      ],
    }

    model.permissions["calendar"] = ["events.read", "events.write"]
    model.permissions["files"] = ["files.read"]
    model.permissions["mail"] = ["mail.delete", "mail.read", "mail.send"]

    // These give the generated steps something to take away.
    opening: List<Step> = [:declare(0b011, 0b110), :agree(0, 0b111), :agree(1, 0b001)]
    for step in opening + steps {
      take_step(edit model, world, app, step)
      for person in model.people { compare(model, person) }
    }
  })
}
