// Compares the server with a plain model, written from the spec. The server stores operations, but
// the model stores the names of permissions, and a migration rewrites each list of them.
import json { Json }
import server/scenarios { kill, start, TestClient }
import ./scenes {
  agree_to, app_json, approve_publisher, connection_json, decision_json, define_permission, employ,
  fill_first_batch, found_company, id_of, migrate_and_hold_report, ok, permissions_json, read_all,
  refusal, register, rename_json, set_up_publisher, set_up_world, sign_up, split_json, with_server,
  withdraw_from,
}

type Names = List<Text>

// Ada always runs Initech and Gil always runs Globex. Any other job can come and go.
type Member = ann | ada | gil

table Company | boss: Member {
  initech     | :ada
  globex      | :gil
}

table App | publisher: Str {
  planner | "acme"
  notes   | "other"
}

data ModelFeature {
  name: Text,
  needs: Names,
  is_essential: Bool,
  retired_operations: List<Text> = [],
}

data Publisher is Json { name: Text, owner: Text, is_approved: Bool }
data Job { department: Text, is_admin: Bool }
data Answer { allow: Names = [], deny: Names = [] }
data SeenDecision is Json { app: Text, department: Text, allow: Names, deny: Names }

data Link {
  path: Text,
  company: Company,
  member: Member,
  app: App,
  agreed: Names = [],
  withdrawn: Names = [],
}

// A line of a report.
data Line {
  migration: Text,
  link: Link,
  lost_operations: List<Text>,
  disabled_features: List<Text>,
}

data Totals is Json { grants: Int, connections_losing_operations: Int, features_disabled: Int }

// What a migrated permission's name now stands for.
data OldName { successors: Names, lost_a_permission: Bool = false }

// The names that a request sends, and the current permissions that they come to.
data Choice { sent: Text, names: Names, lost_a_permission: Bool }

data Model {
  permissions: Map<Text, Names> = Map(),
  operation_count: Int = 0,  // This includes those that are retired.
  old_names: Map<Text, OldName> = Map(),
  publishers: Map<Text, Publisher> = Map(),
  features: [List<ModelFeature>; 2] = [[], []],  // By app.
  jobs: Map<(Company, Member), Job> = Map(),
  ceilings: Map<(Company, Text), Names> = Map(),
  decisions: Map<(Company, App, Text), Answer> = Map(),  // The text is a department or "*".
  links: List<Link> = [],
  lines: List<Line> = [],
  totals: Map<Text, Totals> = Map(),  // By migration.
  ended: List<Text> = [],             // The paths of connections that are gone.
}

// What the server calls the model's members, companies and apps.
data Cast {
  platform: TestClient,
  members: List<TestClient>,
  publishers: List<TestClient>,
  companies: List<Text>,
  apps: List<Text>,
  has_long_reports: Bool,  // If so, a report reaches the model's connections only at a pause.
}

fn Cast.client(self, member: Member) -> TestClient { @members[Int(member)] }
fn Cast.path(self, company: Company) -> Text { @companies[Int(company)] }

fn Model.department(self, link: Link) -> Text { @jobs[(link.company, link.member)].department }

fn Model.answer(self, link: Link, department: Str) -> Answer {
  @decisions.get((link.company, link.app, department)) else Answer {}
}

fn Model.is_denied(self, link: Link, name: Str) -> Bool {
  @answer(link, "*").deny.has(name) or @answer(link, @department(link)).deny.has(name)
}

// The ceilings that keep this permission from this connection.
fn Model.blockers(self, link: Link, name: Str) -> List<Text> {
  department = @department(link)
  var exempt = List<Text>()
  if @answer(link, "*").allow.has(name) { exempt.push("*/*") }
  if @answer(link, department).allow.has(name) { exempt += ["*/*", "*/{department}"] }
  @ceilings.filter_map(((company, scope), allowed) => {
    applies = company == link.company
      and (scope.starts_with("*/") or scope.starts_with(link.app.publisher))
      and (scope.ends_with("/*") or scope.ends_with(department))
    if applies and not allowed.has(name) and not exempt.has(scope) { some(scope) } else { none }
  })
}

fn Model.is_allowed(self, link: Link, name: Str) -> Bool {
  not @is_denied(link, name) and @blockers(link, name).is_empty()
}

fn Model.declares(self, app: App, name: Str) -> Bool {
  @features[Int(app)].any(feature => feature.needs.has(name))
}

fn Model.held(self, link: Link) -> Names {
  @permissions.keys().sorted().filter(name => {
    @declares(link.app, name) and link.agreed.has(name) and @is_allowed(link, name)
  })
}

fn Model.held_operations(self, link: Link) -> List<Text> {
  @held(link).flat_map(name => @permissions[name]).sorted()
}

// The names of the features that work.
fn Model.enabled(self, link: Link) -> List<Text> {
  held = @held(link)
  @features[Int(link.app)]
    .filter(it => it.retired_operations.is_empty() and it.needs.all(name => held.has(name)))
    .map(it => it.name)
}

// What to ask the user for, and what to ask an administrator for.
fn Model.asks(self, link: Link) -> (Names, Names) {
  var user = Names(), admin = Names()
  (declared, enabled) = (@features[Int(link.app)], @enabled(link))
  essential = declared.filter(it => it.is_essential)
  asking = if essential.any(it => not enabled.has(it.name)) { essential } else { declared }
  for feature in asking {
    if not feature.retired_operations.is_empty() { continue }
    if feature.needs.any(it => link.withdrawn.has(it) or @is_denied(link, it)) { continue }
    blocked = feature.needs.filter(name => not @is_allowed(link, name))
    for name in blocked { admin.push_unique(name) }
    for name in feature.needs {
      if blocked.is_empty() and not link.agreed.has(name) { user.push_unique(name) }
    }
  }

  (user.sorted(), admin.sorted())
}

fn rewrite(edit names: Names, name: Str, successors: Names) {
  if names.has(name) { names = names.filter(it => it != name) + successors }
}

fn Model.migrate(edit self, name: Str, parts: [(Text, Names)]) {
  whole = @permissions.swap_remove(name) else panic("only a current permission is migrated")
  for (part, operations) in parts { @permissions[part] = operations }
  successors = parts.map(part => part.0)
  for edit declared in @features {
    for edit feature in declared {
      if parts.is_empty() and feature.needs.has(name) { feature.retired_operations += whole }
      rewrite(edit feature.needs, name, successors)
    }
  }

  @old_names[name] = OldName { successors: [name] }
  for old_name in @old_names.keys() {
    edit meaning = @old_names[old_name]
    if parts.is_empty() and meaning.successors.has(name) { meaning.lost_a_permission = true }
    rewrite(edit meaning.successors, name, successors)
  }

  for scope in @ceilings.keys() { rewrite(edit @ceilings[scope], name, successors) }
  for key in @decisions.keys() {
    rewrite(edit @decisions[key].allow, name, successors)
    rewrite(edit @decisions[key].deny, name, successors)
  }

  for edit link in @links {
    rewrite(edit link.agreed, name, successors)
    rewrite(edit link.withdrawn, name, successors)
  }
}

fn Model.end_links(edit self, is_ended: fn(Link) -> Bool) {
  @ended += @links.filter(link => is_ended(link)).map(link => link.path)
  @links.retain(link => not is_ended(link))
}

// The low six bits choose among the current permissions. If the others aren't 0, they add one of
// the three latest old names.
fn Model.pick(self, bits: u8) -> Choice {
  var sent = Names()
  for at, name in @permissions.keys() {
    if ((Int(bits) >> (at % 6)) & 1) == 1 { sent.push(name) }
  }

  var names = copy sent, lost_a_permission = false
  if bits >= 64 and not @old_names.is_empty() {
    old_name = @old_names.keys().reversed()[(Int(bits) / 64 - 1) % @old_names.size]
    sent.push(old_name)
    for name in @old_names[old_name].successors { names.push_unique(name) }
    lost_a_permission = @old_names[old_name].lost_a_permission
  }

  Choice { sent: sent.join(" "), names, lost_a_permission }
}

const scopes: List<Str> = ["*/*", "acme/*", "*/legal", "acme/legal", "*/sales", "other/*"]

type Scope = Int where 0 <= it <= 5
type Kind = rename | split | retire
type Department = legal | sales
type Newcomer = labs | zed  // Publishers that aren't registered at first.

// `which` counts round the connections or the permissions that there are, and `bits` is for `pick`.
type Step =
  | register(Member, Newcomer)
  | approve(Newcomer)
  | declare(App, u8, u8)
  | declare_essentials(App, needs: [u8; 3], marks: u8)  // A bit marks each feature.
  | connect(Company, Member, App, bits: u8)
  | agree(which: u8, bits: u8)
  | withdraw(which: u8, bits: u8)
  | disconnect(which: u8)
  | limit(Company, Scope, bits: u8)
  | lift(Company, Scope)
  | decide(Company, App, Department?, allow: u8, deny: u8)
  | undecide(Company, App, Department?)
  | employ(Company, Member, Department, is_admin: Bool)
  | remove(Company, Member, by_themselves: Bool)
  | define
  | migrate(Kind, which: u8)
  | restart
  | pause

fn Model.take_definition(edit self, cast: Cast) {
  name = "new{@permissions.size + @old_names.size}"
  operations: Names = ["{name}.read", "{name}.write"]
  reply = define_permission(cast.platform, name, operations.join(" "))
  if @operation_count + operations.size > 5_000 {
    expect refusal(reply) == "409 too_many_operations"
    return
  }

  ok(reply)
  @operation_count += operations.size
  @permissions[name] = operations
}

fn Model.take_migration(edit self, cast: Cast, kind: Kind, name: Str) {
  operations = copy @permissions[name]

  // It stays short, however many migrations there are.
  stem = "{name.cut('-').0}-{@old_names.size}"
  parts: List<(Text, Names)> = match kind {
    :rename => [("{stem}r", operations)]
    :split if operations.size < 2 => return
    :split => [("{stem}a", copy operations[..1]), ("{stem}b", copy operations[1..])]
    :retire => []
  }

  listed = parts.map(part => "{part.0}: {part.1.join(" ")}")
  body: Text = match kind {
    :rename => rename_json("{stem}r")
    :split => split_json(listed.map(it => it[..]))
    :retire => ""
  }

  path = "/permissions/{name}/{kind}"
  reply = if cast.has_long_reports {
    migrate_and_hold_report(cast.platform, path, body)
  } else {
    ok(cast.platform.post(path, body))
  }

  before = copy self
  @migrate(name, parts)
  for at, link in before.links {
    if not link.agreed.has(name) { continue }
    (held, enabled) = (@held_operations(@links[at]), @enabled(@links[at]))
    @lines.push(Line {
      migration: reply.text_at("id"),
      link,
      lost_operations: before.held_operations(link).filter(it => not held.has(it)),
      disabled_features: before.enabled(link).filter(it => not enabled.has(it)),
    })
  }

  losing = before.links.count(link => kind is :retire and before.held(link).has(name))
  features_on = before.links.sum(link => before.enabled(link).size)
  features_left = @links.sum(link => @enabled(link).size)
  totals = Totals {
    grants: before.links.count(link => link.agreed.has(name)),
    connections_losing_operations: losing,
    features_disabled: features_on - features_left,
  }

  @totals[reply.text_at("id")] = totals
  expect reply.json_at("report.is_complete") == "{not cast.has_long_reports}"
  if not cast.has_long_reports {
    expect json.decode<Totals>(reply.json_at("report")) == totals
  }
}

fn Model.take_registration(edit self, cast: Cast, member: Member, name: Str) {
  (reply, owner) = (register(cast.client(member), name), id_of(cast.client(member)))
  is_new = not @publishers.has(name)
  if is_new {
    @publishers[name] = Publisher { name, owner, is_approved: false }
  }

  if @publishers[name].owner == owner {
    expect reply.status() == if is_new { 201 } else { 200 }
    expect reply.json_at("is_approved") == "{@publishers[name].is_approved}"
  } else {
    expect refusal(reply) == "409 name_taken"
  }

  @compare_publishers(cast)
}

fn Model.take_approval(edit self, cast: Cast, name: Str) {
  reply = approve_publisher(cast.platform, name)
  expect reply.status() == if @publishers.has(name) { 204 } else { 404 }
  if edit @publishers.get(name) is some(publisher) { publisher.is_approved = true }
  @compare_publishers(cast)
}

// The platform's list is the model's, and only an approved publisher's owner can create an app.
fn Model.compare_publishers(self, cast: Cast) {
  expect read_all<Publisher>(cast.platform, "/publishers")
    == @publishers.values().sorted_by(it => it.name)

  for name, publisher in @publishers {
    owner = cast.members.first_where(it => id_of(it) == publisher.owner) else continue
    reply = owner.post("/publishers/{name}/apps", app_json([]))
    if publisher.is_approved { ok(reply) } else { expect refusal(reply) == "403 not_approved" }
  }
}

fn Model.take_declaration(edit self, cast: Cast, app: App, needs: [u8], marks: u8 = 0) {
  var sent = List<Text>(), features = List<ModelFeature>()
  choices = needs.map(bits => @pick(bits))
  for at, choice in choices {
    (name, is_essential) = (["one", "two", "three"][at], ((Int(marks) >> at) & 1) == 1)
    sent.push("{name}{if is_essential { "!" } else { "" }}: {choice.sent}")
    features.push(ModelFeature { name, needs: choice.names, is_essential })
  }

  body = app_json(sent.map(it => it[..]))
  reply = cast.publishers[Int(app)].put("/apps/{cast.apps[Int(app)]}", body)
  if choices.any(it => it.lost_a_permission) {
    expect refusal(reply) == "409 retired_permission"
    return
  }

  ok(reply)
  @features[Int(app)] = features
}

fn Model.refusal_to_agree(self, app: App, choice: Choice) -> Str? {
  if choice.lost_a_permission { return "409 retired_permission" }
  if choice.names.all(name => @declares(app, name)) { none } else { "409 not_declared" }
}

fn Model.take_connection(
  edit self,
  cast: Cast,
  company: Company,
  member: Member,
  app: App,
  choice: Choice,
) {
  body = connection_json(cast.apps[Int(app)], choice.sent)
  reply = cast.client(member).post("{cast.path(company)}/connections", body)
  if not @jobs.has((company, member)) {
    expect reply.status() == 404
  } else if @refusal_to_agree(app, choice) is some(expected) {
    expect refusal(reply) == expected
  } else if @links.any(it => (it.company, it.member, it.app) == (company, member, app)) {
    expect refusal(reply) == "409 already_connected"
  } else {
    path = "/connections/{ok(reply).text_at("id")}"
    @links.push(Link { path, company, member, app, agreed: choice.names })
  }
}

fn Model.take_agreement(edit self, cast: Cast, at: Int, choice: Choice) {
  reply = agree_to(cast.client(@links[at].member), @links[at].path, choice.sent)
  if @refusal_to_agree(@links[at].app, choice) is some(expected) {
    expect refusal(reply) == expected
    return
  }

  expect reply.status() == 200
  edit link = @links[at]
  link.withdrawn.retain(name => not choice.names.has(name))
  for name in choice.names { link.agreed.push_unique(name) }
}

fn Model.take_withdrawal(edit self, cast: Cast, at: Int, choice: Choice) {
  edit link = @links[at]
  ok(withdraw_from(cast.client(link.member), link.path, choice.sent))
  link.agreed.retain(name => not choice.names.has(name))
  for name in choice.names { link.withdrawn.push_unique(name) }
}

fn Model.take_decision(
  edit self,
  cast: Cast,
  company: Company,
  app: App,
  department: Str,
  allow: Choice,
  deny: Choice,
) {
  path = "{cast.path(company)}/decisions/{cast.apps[Int(app)]}/{department}"
  reply = cast.client(company.boss).put(path, decision_json(allow.sent, deny.sent))
  if allow.lost_a_permission or deny.lost_a_permission {
    expect refusal(reply) == "409 retired_permission"
  } else if allow.names.any(name => deny.names.has(name)) {
    expect refusal(reply) == "422 allowed_and_denied"
  } else {
    expect reply.status() == 200
    @decisions[(company, app, department)] = Answer { allow: allow.names, deny: deny.names }
  }
}

fn Model.take_step(edit self, cast: Cast, step: Step) {
  match step {
    :register(member, publisher) => @take_registration(cast, member, publisher.name)
    :approve(publisher) => @take_approval(cast, publisher.name)
    :declare(app, first, second) => @take_declaration(cast, app, [first, second])
    :declare_essentials(app, needs, marks) => @take_declaration(cast, app, needs, marks)
    :connect(company, member, app, bits) =>
      @take_connection(cast, company, member, app, @pick(bits))
    :agree(_, _) | :withdraw(_, _) | :disconnect(_) if @links.is_empty() => {}
    :agree(which, bits) => @take_agreement(cast, Int(which) % @links.size, @pick(bits))
    :withdraw(which, bits) => @take_withdrawal(cast, Int(which) % @links.size, @pick(bits))
    :disconnect(which) => {
      link = @links[Int(which) % @links.size]
      ok(cast.client(link.member).delete(link.path))
      @end_links(it => it.path == link.path)
    }
    :limit(company, scope, bits) => {
      choice = @pick(bits)
      path = "{cast.path(company)}/ceilings/{scopes[scope]}"
      reply = cast.client(company.boss).put(path, permissions_json(choice.sent))
      expect reply.status() == if choice.lost_a_permission { 409 } else { 200 }
      if not choice.lost_a_permission { @ceilings[(company, scopes[scope])] = choice.names }
    }
    :lift(company, scope) => {
      was_set = @ceilings.swap_remove((company, scopes[scope])) is not none
      reply = cast.client(company.boss).delete("{cast.path(company)}/ceilings/{scopes[scope]}")
      expect reply.status() == if was_set { 204 } else { 404 }
    }
    :decide(company, app, department, allow, deny) => {
      // Most pairs of lists would overlap. These still can, by an old name or a seventh permission.
      (allowed, denied) = (@pick(allow), @pick(deny & ~allow))
      @take_decision(cast, company, app, department?.name else "*", allowed, denied)
    }
    :undecide(company, app, department) => {
      scope = department?.name else "*"
      was_made = @decisions.swap_remove((company, app, scope)) is not none
      path = "{cast.path(company)}/decisions/{cast.apps[Int(app)]}/{scope}"
      expect cast.client(company.boss).delete(path).status() == if was_made { 204 } else { 404 }
    }
    :employ(company, member, department, is_admin) => {
      job = Job { department: department.name, is_admin: is_admin or member == company.boss }
      (boss, hired) = (cast.client(company.boss), cast.client(member))
      ok(employ(boss, cast.path(company), hired, job.department, job.is_admin))
      @jobs[(company, member)] = job
    }
    :remove(company, member, _) if member == company.boss => {}
    :remove(company, member, by_themselves) => {
      had_job = @jobs.swap_remove((company, member)) is not none
      path = "{cast.path(company)}/employees/{id_of(cast.client(member))}"
      reply = cast.client(if by_themselves { member } else { company.boss }).delete(path)
      expect reply.status() == if had_job { 204 } else { 404 }
      @end_links(it => it.company == company and it.member == member)
    }
    :define => @take_definition(cast)
    :restart => {
      kill()
      start([])
    }
    :pause => @finish_reports(cast)
    :migrate(kind, which) => {
      names = @permissions.keys()
      if not names.is_empty() { @take_migration(cast, kind, names[Int(which) % names.size]) }
    }
  }
}

fn Model.compare_connection(self, cast: Cast, link: Link) {
  seen = cast.client(link.member).get(link.path)
  (held, (ask_user, ask_admin)) = (@held(link), @asks(link))
  expect seen.json_at("permissions") == json.encode(held)
  expect seen.json_at("operations") == json.encode(@held_operations(link))
  expect seen.json_at("agreed") == json.encode(link.agreed.sorted())
  expect seen.json_at("withdrawn") == json.encode(link.withdrawn.sorted())
  expect seen.json_at("ask_user") == json.encode(ask_user)
  expect seen.json_at("ask_administrator") == json.encode(ask_admin)
  enabled = @enabled(link)
  for at, feature in @features[Int(link.app)] {
    expect seen.json_at("features.{at}.is_essential") == "{feature.is_essential}"
    expect seen.json_at("features.{at}.is_enabled") == "{enabled.has(feature.name)}"
    expect seen.json_at("features.{at}.not_agreed")
      == json.encode(feature.needs.filter(it => not link.agreed.has(it)).sorted())
    expect seen.json_at("features.{at}.blocked")
      == json.encode(feature.needs.filter(it => not @is_allowed(link, it)).sorted())
    expect seen.json_at("features.{at}.denied")
      == json.encode(feature.needs.filter(it => @is_denied(link, it)).sorted())
    expect seen.json_at("features.{at}.retired_operations")
      == json.encode(feature.retired_operations.sorted())
  }
}

fn Model.compare_decisions(self, cast: Cast, company: Company) {
  made = @decisions.filter((key, _) => key.0 == company)
  expected = made.map(((_, app, department), answer) => SeenDecision {
    app: cast.apps[Int(app)],
    department,
    allow: answer.allow.sorted(),
    deny: answer.deny.sorted(),
  })

  expect read_all<SeenDecision>(cast.client(company.boss), "{cast.path(company)}/decisions")
    == expected.sorted_by(it => (it.app, it.department))
}

data SeenRequest is Json {
  app: Text,
  publisher: Text,
  department: Text,
  permission: Text,
  connections: Int,
  ceilings: List<Text>,
}

fn Model.compare_queue(self, cast: Cast, company: Company) {
  var lines = Map<(Text, Text, Text), SeenRequest>()
  for link in @links.filter(it => it.company == company) {
    (app, department) = (cast.apps[Int(link.app)], @department(link))
    for permission in @asks(link).1 {
      ceilings = @blockers(link, permission).sorted()
      new = SeenRequest {
        app,
        publisher: link.app.publisher,
        department,
        permission,
        connections: 0,
        ceilings,
      }

      lines.get_or_insert((app, department, permission), new).connections += 1
    }
  }

  expect read_all<SeenRequest>(cast.client(company.boss), "{cast.path(company)}/requests")
    == lines.keys().sorted().map(key => lines[key])
}

fn Model.may_list(self, member: Member, link: Link) -> Bool {
  @jobs.get((link.company, member)) is some(job) and (job.is_admin or member == link.member)
}

data SeenConnection is Json { id: Text }

data SeenLine is Json {
  migration: Text,
  connection: Text,
  lost_operations: List<Text>,
  disabled_features: List<Text>,
}

fn Line.seen(self) -> SeenLine {
  SeenLine {
    migration: @migration,
    connection: @link.path.trim_prefix("/connections/"),
    lost_operations: @lost_operations,
    disabled_features: @disabled_features,
  }
}

fn expect_lines(client: TestClient, path: Str, expected: List<Line>) {
  expect read_all<SeenLine>(client, path).sorted_by(it => (it.migration, it.connection))
    == expected.map(it => it.seen()).sorted_by(it => (it.migration, it.connection))
}

// Everyone gets just the connections and the report lines that they may see.
fn Model.compare_readers(self, cast: Cast) {
  for link in @links {
    for member in Member.all {
      status = cast.client(member).get(link.path).status()
      expect status == if @may_list(member, link) { 200 } else { 404 }
    }

    for app in App.all {
      status = cast.publishers[Int(app)].get(link.path).status()
      expect status == if app == link.app { 200 } else { 404 }
    }
  }

  for company in Company.all {
    for member in Member.all { @compare_lists(cast, company, member) }
  }

  for migration in Set.of(@lines.map(line => line.migration)) {
    lines = @lines.filter(line => line.migration == migration)
    expect_lines(cast.platform, "/migrations/{migration}/effects", lines)
  }
}

fn Model.finish_reports(self, cast: Cast) {
  if cast.has_long_reports { scenarios.wait(6m) }
  for migration, totals in @totals {
    reply = cast.platform.get("/migrations/{migration}")
    expect reply.json_at("report.is_complete") == "true"
    expect json.decode<Totals>(reply.json_at("report")) == totals
  }

  @compare_readers(cast)
}

fn Model.compare_lists(self, cast: Cast, company: Company, member: Member) {
  (client, path) = (cast.client(member), cast.path(company))
  if not @jobs.has((company, member)) {
    for list in ["connections", "effects"] { expect client.get("{path}/{list}").status() == 404 }
    return
  }

  links = @links.filter(link => link.company == company and @may_list(member, link))
  listed = read_all<SeenConnection>(client, "{path}/connections")
  expect listed.map(it => "/connections/{it.id}").sorted() == links.map(it => it.path).sorted()

  lines = @lines.filter(line => line.link.company == company and @may_list(member, line.link))
  expect_lines(client, "{path}/effects", lines)
}

fn set_up(has_long_reports: Bool) -> (Cast, Model) {
  world = set_up_world()
  if has_long_reports { fill_first_batch(world) }
  (gil, quinn) = (sign_up("gil"), sign_up("quinn"))
  ok(define_permission(world.platform, "mail", "mail.delete mail.read mail.send"))
  globex = found_company(world.platform, gil, "Globex")
  ok(gil.put("{globex}/departments/legal", ""))
  set_up_publisher(world.platform, quinn, "other")
  cast = Cast {
    platform: world.platform,
    members: [world.ann, world.admin, gil],
    publishers: [world.publisher, quinn],
    companies: [world.company, globex],
    apps: [world.publish([]), ok(quinn.post("/publishers/other/apps", app_json([]))).text_at("id")],
    has_long_reports,
  }

  var model = Model {}
  model.permissions["calendar"] = ["events.read", "events.write"]
  model.permissions["files"] = ["files.read"]
  model.permissions["mail"] = ["mail.delete", "mail.read", "mail.send"]
  model.operation_count = model.permissions.values().sum(it => it.size)
  if has_long_reports { model.operation_count += 4_000 }  // `fill_first_batch` defined these.
  model.jobs[(:initech, :ann)] = Job { department: "legal", is_admin: false }
  for company in Company.all {
    model.jobs[(company, company.boss)] = Job { department: "sales", is_admin: true }
  }

  for app in App.all {
    (name, owner) = (app.publisher, id_of(cast.publishers[Int(app)]))
    model.publishers[name] = Publisher { name, owner, is_approved: true }
  }

  (cast, model)
}

// These give later steps something to take away. Ann uses one app at both companies.
const opening: List<Step> = [
  :declare(:planner, 0b011, 0b110),
  :declare(:notes, 0b101, 0b001),
  :employ(:globex, :ann, :sales, is_admin: false),
  :connect(:initech, :ann, :planner, bits: 0b111),
  :connect(:initech, :ada, :planner, bits: 0b001),
  :connect(:initech, :ann, :notes, bits: 0b101),
  :connect(:globex, :ann, :planner, bits: 0b011),
]

fn play(steps: List<Step>, has_long_reports: Bool = false) {
  with_server(() => {
    var (cast, model) = set_up(has_long_reports)
    for step in opening + steps {
      model.take_step(cast, step)
      for link in model.links { model.compare_connection(cast, link) }
      for company in Company.all {
        model.compare_decisions(cast, company)
        model.compare_queue(cast, company)
      }

      for path in model.ended { expect cast.platform.get(path).status() == 404 }
      changes_readers = step is :employ(_, _, _, _) | :remove(_, _, _)
      if changes_readers and not has_long_reports { model.compare_readers(cast) }
    }

    model.finish_reports(cast)
  })
}

test "the server agrees with the model after every step" (steps: List<Step>) with scenarios {
  set_time_limit(120s)
  play(steps)
}

// Each of Ann's connections has something to lose, but for a ceiling on one of them.
const retirement: List<Step> = [:limit(:globex, 4, bits: 0b010), :migrate(:retire, which: 0)]

test "a long report is about the moment of its migration, whatever follows" (steps: List<Step>)
    with scenarios {
  set_time_limit(120s)
  play(retirement + steps, has_long_reports: true)
}

test "each kind of change leaves unfinished reports as they would have been" with scenarios {
  set_time_limit(120s)
  (calendar, files) = (u8(0b01_000000), u8(0b10))
  changes: List<List<Step>> = [
    [:declare(:planner, files, 0), :declare(:planner, 0, 0)],
    [:withdraw(which: 0, bits: calendar), :disconnect(which: 0)],
    [:migrate(:rename, which: 1), :agree(which: 1, bits: files)],
    [:connect(:globex, :gil, :planner, bits: files)],
    [:limit(:initech, 0, bits: 0), :limit(:initech, 0, bits: files)],
    [:lift(:globex, 4)],
    [:decide(:globex, :planner, none, 0b11, 0), :undecide(:globex, :planner, none)],
    [:decide(:globex, :planner, :sales, 0b11, 0), :decide(:initech, :planner, none, 0, 0b11)],
    [:employ(:globex, :ann, :legal, is_admin: false)],
    [:remove(:initech, :ann, by_themselves: false), :employ(:initech, :ann, :sales, false)],
  ]

  // The second report is about the rows as the change left them.
  change = changes[each(0..changes.size)]
  later: List<Step> = [:migrate(:retire, which: 1), :declare(:planner, 0, 0), :restart]
  play(retirement + change + later, has_long_reports: true)
}

test "one company's ceilings and dismissals don't reach another's connections" with scenarios {
  play([
    :limit(:globex, 0, bits: 0b001),
    :limit(:initech, 5, bits: 0b100),
    :withdraw(which: 0, bits: 0b010),
    :remove(:initech, :ann, by_themselves: false),
    :employ(:initech, :ann, :legal, is_admin: false),
    :connect(:initech, :ann, :planner, bits: 0b001),
    :disconnect(which: 1),
    :lift(:globex, 0),
    :connect(:globex, :ann, :planner, bits: 0),
  ])
}

test "an old name is followed through later migrations, in each kind of request" with scenarios {
  (latest, oldest) = (u8(0b01_000000), u8(0b11_000000))
  play([
    :migrate(:rename, which: 0),  // calendar
    :migrate(:split, which: 2),   // calendar-0r
    :withdraw(which: 0, bits: 0b10_000000),
    :agree(which: 0, bits: latest),
    :limit(:initech, 0, bits: latest),
    :define,
    :migrate(:retire, which: 2),  // calendar-1a
    :restart,
    :agree(which: 0, bits: oldest),
    :limit(:globex, 0, bits: oldest),
    :declare(:notes, oldest, 0),
    :connect(:globex, :gil, :planner, bits: oldest),
    :withdraw(which: 0, bits: oldest),
  ])
}

// Generated histories seldom have two decisions and a ceiling that all match one connection.
test "two decisions meet each kind of ceiling as the model says" with scenarios {
  set_time_limit(120s)
  var steps: List<Step> = [:limit(:initech, each(0..4), bits: 0)]
  answers: List<(u8, u8)> = [(0b001, 0), (0b010, 0b001), (0b111, 0), (0, 0b100), (0, 0)]
  for (allow, deny) in answers {
    steps.push(:decide(:initech, :planner, none, allow, deny))
    for (own_allow, own_deny) in answers {
      steps.push(:decide(:initech, :planner, :legal, own_allow, own_deny))
    }
  }

  play(steps)
}

test "a line counts those who still want any feature that needs its permission" with scenarios {
  set_time_limit(120s)
  bits = each(0..8)
  play([
    :limit(:initech, 0, bits: 0),
    :employ(:initech, :ada, :legal, is_admin: true),
    :withdraw(which: 0, bits: u8(bits)),
    :withdraw(which: 1, bits: 0b100),
    :decide(:initech, :planner, :legal, allow: 0, deny: 0b001),
  ])
}

// Planner's features need a permission each, and a ceiling blocks the last. Ann has agreed to all
// three, and Ada, who's in the same department, only to the first.
fn with_essentials(marks: u8) -> List<Step> {
  [
    :employ(:initech, :ada, :legal, is_admin: true),
    :limit(:initech, 0, bits: 0b011),
    :declare_essentials(:planner, needs: [0b001, 0b010, 0b100], marks: marks),
  ]
}

test "an app with an essential feature asks as the model says" (steps: List<Step>) with scenarios {
  set_time_limit(120s)
  play(with_essentials(0b001) + steps)
}

test "each way to disable a feature meets each choice of marks as the model says" with scenarios {
  set_time_limit(120s)
  marks = u8(each(0..8))
  steps: List<Step> = [
    :withdraw(which: 0, bits: 0b001),
    :agree(which: 0, bits: 0b001),
    :decide(:initech, :planner, none, allow: 0, deny: 0b001),
    :undecide(:initech, :planner, none),
    :limit(:initech, 1, bits: 0b110),
    :lift(:initech, 1),
    :declare_essentials(:planner, needs: [0b001, 0b110, 0b101], marks: marks),
    :migrate(:split, which: 2),
    :migrate(:retire, which: 0),
  ]

  play(with_essentials(marks) + steps)
}

test "a permission can be renamed again and again" with scenarios {
  set_time_limit(120s)
  play(List.filled(70, Step.migrate(:rename, which: 2)))
}

test "definitions stop at the platform's limit on operations" with scenarios {
  set_time_limit(120s)
  play(retirement + List.filled(512, Step.define), has_long_reports: true)
}

test "report lines follow who works where, and outlast their connections" with scenarios {
  play([
    :limit(:globex, 0, bits: 0b010),
    :migrate(:retire, which: 0),
    :migrate(:split, which: 0),
    :employ(:initech, :gil, :sales, is_admin: true),
    :employ(:initech, :gil, :sales, is_admin: false),
    :remove(:initech, :ann, by_themselves: true),
    :employ(:initech, :ann, :legal, is_admin: false),
  ])
}
