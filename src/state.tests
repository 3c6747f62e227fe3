// These tests break each rule in `State.rules` on purpose. The routes never do, so nothing else
// would notice if a rule were weakened or removed.

fn anns_connection() -> Connection {
  var consent = Consent()
  consent.withdraw(Set.of(["events.read"]))
  Connection { company: "initech", employee: "ann", app: "planner", consent }
}

fn unapproved(owner: Str) -> Publisher { Publisher { owner, is_approved: false } }

fn no_losses() -> Effect {
  Effect { app: "planner", lost_operations: [], disabled_features: [] }
}

fn dismiss_ann(edit state: State) {
  state.employees.remove(("initech", "ann"))
  state.connections.remove("anns")
}

fn sample_catalog() -> Catalog {
  var catalog = Catalog()
  catalog.define("calendar", Set.of(["events.read"]))
  catalog.define("files", Set.of(["files.read"]))
  catalog
}

fn sample_state() -> State {
  var state = State {}
  state.set_catalog(sample_catalog().migrated("files", :retire))
  state.publishers.insert("acme", Publisher { owner: "pat" })
  state.publishers.insert("acme-labs", Publisher { owner: "pat" })
  state.publishers.insert("zed", unapproved("pat"))
  state.apps.insert("planner", App { publisher: "acme", name: "Planner", features: [] })
  for (company, admin) in [("initech", "ada"), ("globex", "gil")] {
    state.companies.insert(company, Company { name: company, departments: Set.of(["sales"]) })
    state.employees.insert((company, admin), Employee { department: "sales", is_admin: true })
  }

  state.employees.insert(("initech", "ann"), Employee { department: "sales", is_admin: false })
  state.ceilings.insert(("initech", "*", "*"), Ceiling { allowed: Set() })
  state.decisions.insert(("initech", "planner", "*"), Decision { allow: Set(), deny: Set() })
  state.connections.insert("anns", anns_connection())
  state.effects.insert(("initech", "ann", "first", "anns"), no_losses())
  state
}

// Returns the first rule that this member would break by making this edit to the sample.
fn broken_rule(user_id: Str, make_edit: fn(edit State), role: Int = 0) -> Text? {
  before = sample_state()
  var after = copy before, tx = saved_state.fake_tx(user_id, Moment.epoch(), role)
  make_edit(edit after)
  saved_state.run_rules(before, after, edit tx)
  tx.broken_rule.map(rule => "{rule.text()}")
}

fn is_allowed(user_id: Str, make_edit: fn(edit State), role: Int = 0) -> Bool {
  broken_rule(user_id, make_edit, role) is none
}

test "a publisher stays with who registered it" {
  expect is_allowed("bo", state => state.publishers.put("new", unapproved("bo")))
  expect not is_allowed("bo", state => state.publishers.put("new", unapproved("pat")))
  expect not is_allowed("bo", state => state.publishers.put("acme", Publisher { owner: "bo" }))
  expect not is_allowed("pat", state => state.publishers.remove("acme"))
}

test "a publisher starts unapproved, and only the platform approves it, for good" {
  rule = "a publisher starts unapproved, and only the platform approves it, for good"
  user = each("pat", "ada", "root")
  role = if user == "root" { platform_role } else { 0 }
  approved = Publisher { owner: "pat", is_approved: true }
  expect broken_rule(user, state => state.publishers.put("zed", approved), role)
    == if user == "root" { none } else { some(rule) }

  own = Publisher { ..approved, owner: user }
  expect broken_rule(user, state => state.publishers.put("new", own), role) == rule
  expect broken_rule(user, state => state.publishers.put("acme", unapproved("pat")), role) == rule
}

test "only an approved publisher gets an app" {
  app = App { publisher: "zed", name: "Planner", features: [] }
  expect broken_rule("pat", state => state.apps.put("new", app))
    == "only an approved publisher gets an app"
}

test "only the platform changes permissions" {
  var catalog = sample_catalog().migrated("files", :retire)
  catalog.define("mail", Set.of(["mail.send"]))
  expect is_allowed("root", state => state.set_catalog(catalog), role: platform_role)
  expect not is_allowed("pat", state => state.set_catalog(catalog))
}

test "a name keeps its meaning, and what's retired stays retired" {
  var swapped = Catalog()
  swapped.define("files", Set.of(["events.read"]))
  swapped.define("calendar", Set.of(["files.read"]))
  catalog = each(Catalog(), sample_catalog(), swapped.migrated("calendar", :retire))
  expect not is_allowed("root", state => state.set_catalog(catalog), role: platform_role)
}

test "a change of permissions leaves grants alone" {
  edited = each("apps", "employees", "ceilings", "decisions", "connections")
  broken = broken_rule("ada", role: platform_role, make_edit: state => {
    state.set_catalog(state.catalog().migrated("calendar", :rename("events")))
    match edited {
      "apps" => state.apps.put("planner", App { publisher: "acme", name: "Agenda", features: [] })
      "employees" =>
        state.employees.put(("initech", "ann"), Employee { department: "legal", is_admin: false })
      "ceilings" => state.ceilings.remove(("initech", "*", "*"))
      "decisions" => state.decisions.remove(("initech", "planner", "*"))
      else => state.connections.remove("anns")
    }
  })

  expect broken == "a change of permissions leaves grants alone"
}

test "only its publisher declares an app" {
  renamed = App { publisher: "acme", name: "Agenda", features: [] }
  id = each("planner", "new")
  expect is_allowed("pat", state => state.apps.put(id, renamed))
  expect not is_allowed("bo", state => state.apps.put(id, renamed))

  moved = App { ..renamed, publisher: "acme-labs" }
  expect not is_allowed("pat", state => state.apps.put("planner", moved))
  expect not is_allowed("pat", state => state.apps.remove("planner"))
}

fn app_weighing(weight: Int) -> App {
  needs = Set.of(List.filled_by(weight - 1, i => "op{i}"))
  App { publisher: "acme", name: "Planner", features: [Feature { name: "all", needs }] }
}

test "a member's apps grow only within the allowance" {
  small = App { ..app_weighing(2), publisher: "acme-labs" }
  spare = each(1, 2)
  broken = broken_rule("pat", state => {
    state.apps.put("planner", app_weighing(allowance - spare))
    state.apps.put("new", small)
  })

  expect broken
    == if spare == 2 { none } else { some("a member's apps grow only within the allowance") }
}

test "only its administrators run a company" {
  user = each("ada", "ann", "gil", "root")
  role = if user == "root" { platform_role } else { 0 }
  admin = Employee { department: "sales", is_admin: true }
  expect is_allowed(user, state => state.employees.put(("initech", "ann"), admin), role)
    == (user == "ada")

  may_remove = user == "ada" or user == "ann"
  expect is_allowed(user, dismiss_ann, role) == may_remove

  company = Company { name: "New", departments: Set() }
  expect is_allowed(user, state => state.companies.put("initech", company), role) == (user == "ada")
  expect is_allowed(user, state => state.companies.put("new", company), role) == (user == "root")
}

test "a new name is legible" {
  rule = "a new name is legible"
  app = App { publisher: "acme", name: "Plan\nner", features: [] }
  expect broken_rule("pat", state => state.apps.put(each("planner", "new"), app)) == rule

  company = Company { name: " ", departments: Set() }
  expect broken_rule("ada", state => state.companies.put("initech", company)) == rule
  expect broken_rule("root", state => state.companies.put("new", company), platform_role) == rule
}

test "only an administrator changes a ceiling" {
  user = each("ada", "ann", "gil", "pat")
  ceiling = Ceiling { allowed: Set.of(["events.read"]) }
  key: (Text, Text, Text) = ("initech", each("*", "acme"), "*")
  expect is_allowed(user, state => state.ceilings.put(key, ceiling)) == (user == "ada")
  expect is_allowed(user, state => state.ceilings.remove(("initech", "*", "*"))) == (user == "ada")
}

test "only an administrator changes a decision" {
  user = each("ada", "ann", "gil", "pat")
  decision = Decision { allow: Set.of(["events.read"]), deny: Set() }
  key: (Text, Text, Text) = ("initech", "planner", each("*", "sales"))
  expect is_allowed(user, state => state.decisions.put(key, decision)) == (user == "ada")
  expect is_allowed(user, state => state.decisions.remove(("initech", "planner", "*")))
    == (user == "ada")
}

test "only its employee makes or edits a connection" {
  user = each("ada", "ann", "gil", "pat")
  var restored = anns_connection()
  restored.consent.agree(Set.of(["events.read"]))
  id = each("anns", "new")
  expect is_allowed(user, state => state.save_agreement(id, restored)) == (user == "ann")

  may_end = user == "ann" or user == "ada"
  expect is_allowed(user, state => state.connections.remove("anns")) == may_end

  handed_over = Connection { ..restored, employee: "ada" }
  expect not is_allowed(user, state => state.save_agreement("anns", handed_over))
}

test "only agreeing grants more, or ends a withdrawal" {
  rule = "only agreeing grants more, or ends a withdrawal"
  var more = anns_connection()
  more.consent.agree(Set.of([each("events.read", "mail.send")]))
  id = each("anns", "new")
  expect broken_rule("ann", state => state.connections.put(id, more)) == rule
  expect is_allowed("ann", state => state.save_agreement(id, more))

  forgetful = Connection { ..anns_connection(), consent: Consent() }
  expect broken_rule("ann", state => state.connections.put("anns", forgetful)) == rule
  expect broken_rule("ann", state => state.save_agreement("anns", forgetful)) == rule

  var less = anns_connection()
  less.consent.withdraw(Set.of(["mail.send"]))
  expect is_allowed("ann", state => state.connections.put("anns", less))
}

test "a change of ceilings leaves connections alone" {
  adas = Connection { ..anns_connection(), employee: "ada" }
  removes = each(false, true)
  broken = broken_rule("ada", state => {
    state.ceilings.remove(("initech", "*", "*"))
    if removes { state.connections.remove("anns") } else { state.save_agreement("adas", adas) }
  })

  expect broken == "a change of ceilings leaves connections alone"
}

test "a change of decisions leaves connections alone" {
  adas = Connection { ..anns_connection(), employee: "ada" }
  removes = each(false, true)
  broken = broken_rule("ada", state => {
    state.decisions.remove(("initech", "planner", "*"))
    if removes { state.connections.remove("anns") } else { state.save_agreement("adas", adas) }
  })

  expect broken == "a change of decisions leaves connections alone"
}

test "a connection has an employee and an app" {
  expect not is_allowed("ada", state => state.employees.remove(("initech", "ann")))
  stray = each(
    Connection { ..anns_connection(), company: "globex" },
    Connection { ..anns_connection(), app: "nothing" },
  )

  expect not is_allowed("ann", state => state.connections.put("new", stray))
}

test "a report's line is filed under its connection's employee, for good" {
  rule = "a report's line is filed under its connection's employee, for good"
  (company, employee, id) = (each("initech", "globex"), each("ann", "ada"), each("anns", "gone"))
  filed =
    broken_rule("", state => state.effects.insert((company, employee, "second", id), no_losses()))
  expect filed
    == if company == "initech" and employee == "ann" and id == "anns" { none } else { some(rule) }

  first: EffectKey = ("initech", "ann", "first", "anns")
  edited = Effect { ..no_losses(), lost_operations: ["events.read"] }
  expect broken_rule("ann", state => state.effects.put(first, edited)) == rule
  expect broken_rule("ann", state => state.effects.remove(first)) == rule
}

test "a report that's complete or abandoned stays as it is" {
  status = each("unfinished", "complete", "abandoned")
  progress = Progress { last_connection: "", resumes: Moment.epoch() }
  migration = Migration {
    at: Moment.epoch(),
    permission: "files",
    replaced_by: [],
    progress: if status == "unfinished" { progress } else { none },
    is_abandoned: status == "abandoned",
  }

  var before = sample_state(), tx = saved_state.fake_tx("", Moment.epoch())
  before.migrations.insert("second", migration)
  var after = copy before
  match each("line", "totals", "resume") {
    "line" => after.effects.insert(("initech", "ann", "second", "anns"), no_losses())
    "totals" => after.migrations.put("second", Migration { ..migration, grants: 1 })
    else => after.migrations.put("second", Migration { ..migration, progress, is_abandoned: false })
  }

  saved_state.run_rules(before, after, edit tx)
  rule = "a report that's complete or abandoned stays as it is"
  expect tx.broken_rule.map(it => "{it.text()}")
    == if status == "unfinished" { none } else { some(rule) }
}

test "a connection that's set aside is read back as it was, whatever is defined meanwhile" (
  answers: List<Bool?>,
) {
  operations = List.filled_by(answers.size, i => "op{i}")
  var catalog = sample_catalog(), connection = anns_connection()
  for operation in operations { catalog.define(operation, Set.of([operation])) }
  for at, answer in reverse answers {
    named = Set.of([operations[at]])
    if answer == true { connection.consent.agree(named) }
    if answer == false { connection.consent.withdraw(named) }
  }

  packed = connection.pack(catalog)
  catalog.define("later", Set.of(["later.read"]))
  expect packed.unpack(catalog.migrated("calendar", :retire)) == connection
}

test "a whole copy that an earlier build set aside reads the same once it's packed" {
  var state = sample_state()
  version = history.Version<Connection> { migration: "m", row: none, row_id: "n" }
  state.history.connections.packed.versions.insert("gone", history.Versions { list: [version] })
  state.history.connections.whole_copies.insert("n", anns_connection())
  expect state.connection_at("m", "gone") == anns_connection()

  state.pack_some_old_copies()
  expect not state.has_old_copies()
  expect state.connection_at("m", "gone") == anns_connection()
}
