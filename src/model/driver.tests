// Takes each step on both the server and the model, and then compares them.
import json
import server/scenarios { kill, start }
import ../scenes {
  agree_to, app_json, approve_publisher, connection_json, decision_json, define_permission, employ,
  fill_first_batch, found_company, id_of, migrate_and_hold_report, ok, permissions_json, refusal,
  register, rename_json, set_up_publisher, set_up_world, sign_up, split_json, with_server,
  withdraw_from,
}
import ./compare { Cast }
import ./model {
  App, Company, Job, Line, Link, Member, Model, ModelDecision, ModelFeature, Names, Publisher,
  Totals,
}

// The names that a request sends, and the current permissions that they come to.
data Choice { sent: Text, names: Names, lost_a_permission: Bool }

// The low six bits choose among the current permissions. If the others aren't 0, they add one of
// the three latest old names.
fn Model.pick(self, bits: u8) -> Choice {
  var sent = Names()
  for at, name in @permissions.keys() {
    if ((Int(bits) >> (at % 6)) & 1) == 1 { sent.push(name) }
  }

  var names = copy sent, lost_a_permission = false
  if bits >= 64 and not @old_names.is_empty() {
    old_name = @old_names.keys().reversed()[(Int(bits) / 64 - 1) % @old_names.size]
    sent.push(old_name)
    for name in @old_names[old_name].successors { names.push_unique(name) }
    lost_a_permission = @old_names[old_name].lost_a_permission
  }

  Choice { sent: sent.join(" "), names, lost_a_permission }
}

const scopes: List<Str> = ["*/*", "acme/*", "*/legal", "acme/legal", "*/sales", "other/*"]

pub type Scope = Int where 0 <= it <= 5
pub type Kind = rename | split | retire
pub type Department = legal | sales
pub type Newcomer = labs | zed  // Publishers that aren't registered at first.

// `which` counts round the connections or the permissions that there are, and `bits` is for `pick`.
pub type Step =
  | register(Member, Newcomer)
  | approve(Newcomer)
  | declare(App, u8, u8)
  | declare_essentials(App, needs: [u8; 3], marks: u8)  // A bit marks each feature.
  | connect(Company, Member, App, bits: u8)
  | agree(which: u8, bits: u8)
  | withdraw(which: u8, bits: u8)
  | disconnect(which: u8)
  | limit(Company, Scope, bits: u8)
  | lift(Company, Scope)
  | decide(Company, App, Department?, allow: u8, deny: u8)
  | undecide(Company, App, Department?)
  | employ(Company, Member, Department, is_admin: Bool)
  | remove(Company, Member, by_themselves: Bool)
  | define
  | migrate(Kind, which: u8)
  | restart
  | pause

fn Model.take_definition(edit self, cast: Cast) {
  name = "new{@permissions.size + @old_names.size}"
  operations: Names = ["{name}.read", "{name}.write"]
  reply = define_permission(cast.platform, name, operations.join(" "))
  if @operation_count + operations.size > 5_000 {
    expect refusal(reply) == "409 too_many_operations"
    return
  }

  ok(reply)
  @operation_count += operations.size
  @permissions[name] = operations
}

fn Model.take_migration(edit self, cast: Cast, kind: Kind, name: Str) {
  operations = copy @permissions[name]

  // It stays short, however many migrations there are.
  stem = "{name.cut('-').0}-{@old_names.size}"
  parts: List<(Text, Names)> = match kind {
    :rename => [("{stem}r", operations)]
    :split if operations.size < 2 => return
    :split => [("{stem}a", copy operations[..1]), ("{stem}b", copy operations[1..])]
    :retire => []
  }

  listed = parts.map(part => "{part.0}: {part.1.join(" ")}")
  body: Text = match kind {
    :rename => rename_json("{stem}r")
    :split => split_json(listed.map(it => it[..]))
    :retire => ""
  }

  path = "/permissions/{name}/{kind}"
  reply = if cast.has_long_reports {
    migrate_and_hold_report(cast.platform, path, body)
  } else {
    ok(cast.platform.post(path, body))
  }

  before = copy self
  @migrate(name, parts)
  for at, link in before.links {
    if not link.agreed.has(name) { continue }
    (held, enabled) = (@held_operations(@links[at]), @enabled(@links[at]))
    @lines.push(Line {
      migration: reply.text_at("id"),
      link,
      lost_operations: before.held_operations(link).filter(it => not held.has(it)),
      disabled_features: before.enabled(link).filter(it => not enabled.has(it)),
    })
  }

  losing = before.links.count(link => kind is :retire and before.held(link).has(name))
  features_on = before.links.sum(link => before.enabled(link).size)
  features_left = @links.sum(link => @enabled(link).size)
  totals = Totals {
    grants: before.links.count(link => link.agreed.has(name)),
    connections_losing_operations: losing,
    features_disabled: features_on - features_left,
  }

  @totals[reply.text_at("id")] = totals
  expect reply.json_at("report.is_complete") == "{not cast.has_long_reports}"
  if not cast.has_long_reports {
    expect json.decode<Totals>(reply.json_at("report")) == totals
  }
}

fn Model.take_registration(edit self, cast: Cast, member: Member, name: Str) {
  (reply, owner) = (register(cast.client(member), name), id_of(cast.client(member)))
  is_new = not @publishers.has(name)
  if is_new {
    @publishers[name] = Publisher { name, owner, is_approved: false }
  }

  if @publishers[name].owner == owner {
    expect reply.status() == if is_new { 201 } else { 200 }
    expect reply.json_at("is_approved") == "{@publishers[name].is_approved}"
  } else {
    expect refusal(reply) == "409 name_taken"
  }

  cast.compare_publishers(self)
}

fn Model.take_approval(edit self, cast: Cast, name: Str) {
  reply = approve_publisher(cast.platform, name)
  expect reply.status() == if @publishers.has(name) { 204 } else { 404 }
  if edit @publishers.get(name) is some(publisher) { publisher.is_approved = true }
  cast.compare_publishers(self)
}

fn Model.take_declaration(edit self, cast: Cast, app: App, needs: [u8], marks: u8 = 0) {
  var sent = List<Text>(), features = List<ModelFeature>()
  choices = needs.map(bits => @pick(bits))
  for at, choice in choices {
    (name, is_essential) = (["one", "two", "three"][at], ((Int(marks) >> at) & 1) == 1)
    sent.push("{name}{if is_essential { "!" } else { "" }}: {choice.sent}")
    features.push(ModelFeature { name, needs: choice.names, is_essential })
  }

  body = app_json(sent.map(it => it[..]))
  reply = cast.publishers[Int(app)].put("/apps/{cast.apps[Int(app)]}", body)
  if choices.any(it => it.lost_a_permission) {
    expect refusal(reply) == "409 retired_permission"
    return
  }

  ok(reply)
  @features[Int(app)] = features
}

fn Model.refusal_to_agree(self, app: App, choice: Choice) -> Str? {
  if choice.lost_a_permission { return "409 retired_permission" }
  if choice.names.all(name => @declares(app, name)) { none } else { "409 not_declared" }
}

fn Model.take_connection(
  edit self,
  cast: Cast,
  company: Company,
  member: Member,
  app: App,
  choice: Choice,
) {
  body = connection_json(cast.apps[Int(app)], choice.sent)
  reply = cast.client(member).post("{cast.path(company)}/connections", body)
  if not @jobs.has((company, member)) {
    expect reply.status() == 404
  } else if @refusal_to_agree(app, choice) is some(expected) {
    expect refusal(reply) == expected
  } else if @links.any(it => (it.company, it.member, it.app) == (company, member, app)) {
    expect refusal(reply) == "409 already_connected"
  } else {
    path = "/connections/{ok(reply).text_at("id")}"
    @links.push(Link { path, company, member, app, agreed: choice.names })
  }
}

fn Model.take_agreement(edit self, cast: Cast, at: Int, choice: Choice) {
  reply = agree_to(cast.client(@links[at].member), @links[at].path, choice.sent)
  if @refusal_to_agree(@links[at].app, choice) is some(expected) {
    expect refusal(reply) == expected
    return
  }

  expect reply.status() == 200
  edit link = @links[at]
  link.withdrawn.retain(name => not choice.names.has(name))
  for name in choice.names { link.agreed.push_unique(name) }
}

fn Model.take_withdrawal(edit self, cast: Cast, at: Int, choice: Choice) {
  edit link = @links[at]
  ok(withdraw_from(cast.client(link.member), link.path, choice.sent))
  link.agreed.retain(name => not choice.names.has(name))
  for name in choice.names { link.withdrawn.push_unique(name) }
}

fn Model.take_decision(
  edit self,
  cast: Cast,
  company: Company,
  app: App,
  department: Str,
  allow: Choice,
  deny: Choice,
) {
  path = "{cast.path(company)}/decisions/{cast.apps[Int(app)]}/{department}"
  reply = cast.client(company.boss).put(path, decision_json(allow.sent, deny.sent))
  if allow.lost_a_permission or deny.lost_a_permission {
    expect refusal(reply) == "409 retired_permission"
  } else if allow.names.any(name => deny.names.has(name)) {
    expect refusal(reply) == "422 allowed_and_denied"
  } else {
    expect reply.status() == 200
    @decisions[(company, app, department)] = ModelDecision { allow: allow.names, deny: deny.names }
  }
}

fn Model.take_step(edit self, cast: Cast, step: Step) {
  match step {
    :register(member, publisher) => @take_registration(cast, member, publisher.name)
    :approve(publisher) => @take_approval(cast, publisher.name)
    :declare(app, first, second) => @take_declaration(cast, app, [first, second])
    :declare_essentials(app, needs, marks) => @take_declaration(cast, app, needs, marks)
    :connect(company, member, app, bits) =>
      @take_connection(cast, company, member, app, @pick(bits))
    :agree(_, _) | :withdraw(_, _) | :disconnect(_) if @links.is_empty() => {}
    :agree(which, bits) => @take_agreement(cast, Int(which) % @links.size, @pick(bits))
    :withdraw(which, bits) => @take_withdrawal(cast, Int(which) % @links.size, @pick(bits))
    :disconnect(which) => {
      link = @links[Int(which) % @links.size]
      ok(cast.client(link.member).delete(link.path))
      @end_links(it => it.path == link.path)
    }
    :limit(company, scope, bits) => {
      choice = @pick(bits)
      path = "{cast.path(company)}/ceilings/{scopes[scope]}"
      reply = cast.client(company.boss).put(path, permissions_json(choice.sent))
      expect reply.status() == if choice.lost_a_permission { 409 } else { 200 }
      if not choice.lost_a_permission { @ceilings[(company, scopes[scope])] = choice.names }
    }
    :lift(company, scope) => {
      was_set = @ceilings.swap_remove((company, scopes[scope])) is not none
      reply = cast.client(company.boss).delete("{cast.path(company)}/ceilings/{scopes[scope]}")
      expect reply.status() == if was_set { 204 } else { 404 }
    }
    :decide(company, app, department, allow, deny) => {
      // Most pairs of lists would overlap. These still can, by an old name or a seventh permission.
      (allowed, denied) = (@pick(allow), @pick(deny & ~allow))
      @take_decision(cast, company, app, department?.name else "*", allowed, denied)
    }
    :undecide(company, app, department) => {
      scope = department?.name else "*"
      was_made = @decisions.swap_remove((company, app, scope)) is not none
      path = "{cast.path(company)}/decisions/{cast.apps[Int(app)]}/{scope}"
      expect cast.client(company.boss).delete(path).status() == if was_made { 204 } else { 404 }
    }
    :employ(company, member, department, is_admin) => {
      job = Job { department: department.name, is_admin: is_admin or member == company.boss }
      (boss, hired) = (cast.client(company.boss), cast.client(member))
      ok(employ(boss, cast.path(company), hired, job.department, job.is_admin))
      @jobs[(company, member)] = job
    }
    :remove(company, member, _) if member == company.boss => {}
    :remove(company, member, by_themselves) => {
      had_job = @jobs.swap_remove((company, member)) is not none
      path = "{cast.path(company)}/employees/{id_of(cast.client(member))}"
      reply = cast.client(if by_themselves { member } else { company.boss }).delete(path)
      expect reply.status() == if had_job { 204 } else { 404 }
      @end_links(it => it.company == company and it.member == member)
    }
    :define => @take_definition(cast)
    :restart => {
      kill()
      start([])
    }
    :pause => cast.finish_reports(self)
    :migrate(kind, which) => {
      names = @permissions.keys()
      if not names.is_empty() { @take_migration(cast, kind, names[Int(which) % names.size]) }
    }
  }
}

fn set_up(has_long_reports: Bool) -> (Cast, Model) {
  world = set_up_world()
  if has_long_reports { fill_first_batch(world) }
  (gil, quinn) = (sign_up("gil"), sign_up("quinn"))
  ok(define_permission(world.platform, "mail", "mail.delete mail.read mail.send"))
  globex = found_company(world.platform, gil, "Globex")
  ok(gil.put("{globex}/departments/legal", ""))
  set_up_publisher(world.platform, quinn, "other")
  cast = Cast {
    platform: world.platform,
    members: [world.ann, world.admin, gil],
    publishers: [world.publisher, quinn],
    companies: [world.company, globex],
    apps: [world.publish([]), ok(quinn.post("/publishers/other/apps", app_json([]))).text_at("id")],
    has_long_reports,
  }

  var model = Model {}
  model.permissions["calendar"] = ["events.read", "events.write"]
  model.permissions["files"] = ["files.read"]
  model.permissions["mail"] = ["mail.delete", "mail.read", "mail.send"]
  model.operation_count = model.permissions.values().sum(it => it.size)
  if has_long_reports { model.operation_count += 4_000 }  // `fill_first_batch` defined these.
  model.jobs[(:initech, :ann)] = Job { department: "legal", is_admin: false }
  for company in Company.all {
    model.jobs[(company, company.boss)] = Job { department: "sales", is_admin: true }
  }

  for app in App.all {
    (name, owner) = (app.publisher, id_of(cast.publishers[Int(app)]))
    model.publishers[name] = Publisher { name, owner, is_approved: true }
  }

  (cast, model)
}

// These give later steps something to take away. Ann uses one app at both companies.
const opening: List<Step> = [
  :declare(:planner, 0b011, 0b110),
  :declare(:notes, 0b101, 0b001),
  :employ(:globex, :ann, :sales, is_admin: false),
  :connect(:initech, :ann, :planner, bits: 0b111),
  :connect(:initech, :ada, :planner, bits: 0b001),
  :connect(:initech, :ann, :notes, bits: 0b101),
  :connect(:globex, :ann, :planner, bits: 0b011),
]

pub fn play(steps: List<Step>, has_long_reports: Bool = false) {
  with_server(() => {
    var (cast, model) = set_up(has_long_reports)
    for step in opening + steps {
      model.take_step(cast, step)
      for link in model.links { cast.compare_connection(model, link) }
      for company in Company.all {
        cast.compare_decisions(model, company)
        cast.compare_queue(model, company)
      }

      for path in model.ended { expect cast.platform.get(path).status() == 404 }
      changes_readers = step is :employ(_, _, _, _) | :remove(_, _, _)
      if changes_readers and not has_long_reports { cast.compare_readers(model) }
    }

    cast.finish_reports(model)
  })
}
