// Reads the server's replies, and expects each to be what the model says.
import json { Json }
import server/scenarios { TestClient }
import ../scenes { app_json, id_of, ok, read_all, refusal }
import ./model { App, Company, Line, Link, Member, Model, Names, Publisher, Totals }

// What the server calls the model's members, companies and apps.
pub data Cast {
  platform: TestClient,
  members: List<TestClient>,
  publishers: List<TestClient>,
  companies: List<Text>,
  apps: List<Text>,
  has_long_reports: Bool,  // If so, a report reaches the model's connections only at a pause.
}

pub fn Cast.client(self, member: Member) -> TestClient { @members[Int(member)] }
pub fn Cast.path(self, company: Company) -> Text { @companies[Int(company)] }

// The platform's list is the model's, and only an approved publisher's owner can create an app.
pub fn Cast.compare_publishers(self, model: Model) {
  expect read_all<Publisher>(@platform, "/publishers")
    == model.publishers.values().sorted_by(it => it.name)

  for name, publisher in model.publishers {
    owner = @members.first_where(it => id_of(it) == publisher.owner) else continue
    reply = owner.post("/publishers/{name}/apps", app_json([]))
    if publisher.is_approved { ok(reply) } else { expect refusal(reply) == "403 not_approved" }
  }
}

pub fn Cast.compare_connection(self, model: Model, link: Link) {
  seen = @client(link.member).get(link.path)
  (held, (ask_user, ask_admin)) = (model.held(link), model.asks(link))
  expect seen.json_at("permissions") == json.encode(held)
  expect seen.json_at("operations") == json.encode(model.held_operations(link))
  expect seen.json_at("agreed") == json.encode(link.agreed.sorted())
  expect seen.json_at("withdrawn") == json.encode(link.withdrawn.sorted())
  expect seen.json_at("ask_user") == json.encode(ask_user)
  expect seen.json_at("ask_administrator") == json.encode(ask_admin)
  enabled = model.enabled(link)
  for at, feature in model.features[Int(link.app)] {
    expect seen.json_at("features.{at}.is_essential") == "{feature.is_essential}"
    expect seen.json_at("features.{at}.is_enabled") == "{enabled.has(feature.name)}"
    expect seen.json_at("features.{at}.not_agreed")
      == json.encode(feature.needs.filter(it => not link.agreed.has(it)).sorted())
    expect seen.json_at("features.{at}.blocked")
      == json.encode(feature.needs.filter(it => not model.is_allowed(link, it)).sorted())
    expect seen.json_at("features.{at}.denied")
      == json.encode(feature.needs.filter(it => model.is_denied(link, it)).sorted())
    expect seen.json_at("features.{at}.retired_operations")
      == json.encode(feature.retired_operations.sorted())
  }
}

data SeenDecision is Json { app: Text, department: Text, allow: Names, deny: Names }

pub fn Cast.compare_decisions(self, model: Model, company: Company) {
  made = model.decisions.filter((key, _) => key.0 == company)
  expected = made.map(((_, app, department), decision) => SeenDecision {
    app: @apps[Int(app)],
    department,
    allow: decision.allow.sorted(),
    deny: decision.deny.sorted(),
  })

  expect read_all<SeenDecision>(@client(company.boss), "{@path(company)}/decisions")
    == expected.sorted_by(it => (it.app, it.department))
}

data SeenRequest is Json {
  app: Text,
  publisher: Text,
  department: Text,
  permission: Text,
  connections: Int,
  ceilings: List<Text>,
}

pub fn Cast.compare_queue(self, model: Model, company: Company) {
  var lines = Map<(Text, Text, Text), SeenRequest>()
  for link in model.links.filter(it => it.company == company) {
    (app, department) = (@apps[Int(link.app)], model.department(link))
    for permission in model.asks(link).1 {
      ceilings = model.blockers(link, permission).sorted()
      new = SeenRequest {
        app,
        publisher: link.app.publisher,
        department,
        permission,
        connections: 0,
        ceilings,
      }

      lines.get_or_insert((app, department, permission), new).connections += 1
    }
  }

  expect read_all<SeenRequest>(@client(company.boss), "{@path(company)}/requests")
    == lines.keys().sorted().map(key => lines[key])
}

data SeenConnection is Json { id: Text }

data SeenLine is Json {
  migration: Text,
  connection: Text,
  lost_operations: List<Text>,
  disabled_features: List<Text>,
}

fn Line.seen(self) -> SeenLine {
  SeenLine {
    migration: @migration,
    connection: @link.path.trim_prefix("/connections/"),
    lost_operations: @lost_operations,
    disabled_features: @disabled_features,
  }
}

fn expect_lines(client: TestClient, path: Str, expected: List<Line>) {
  expect read_all<SeenLine>(client, path).sorted_by(it => (it.migration, it.connection))
    == expected.map(it => it.seen()).sorted_by(it => (it.migration, it.connection))
}

// Everyone gets just the connections and the report lines that they may see.
pub fn Cast.compare_readers(self, model: Model) {
  for link in model.links {
    for member in Member.all {
      status = @client(member).get(link.path).status()
      expect status == if model.may_list(member, link) { 200 } else { 404 }
    }

    for app in App.all {
      status = @publishers[Int(app)].get(link.path).status()
      expect status == if app == link.app { 200 } else { 404 }
    }
  }

  for company in Company.all {
    for member in Member.all { @compare_lists(model, company, member) }
  }

  for migration in Set.of(model.lines.map(line => line.migration)) {
    lines = model.lines.filter(line => line.migration == migration)
    expect_lines(@platform, "/migrations/{migration}/effects", lines)
  }
}

pub fn Cast.finish_reports(self, model: Model) {
  if @has_long_reports { scenarios.wait(6m) }
  for migration, totals in model.totals {
    reply = @platform.get("/migrations/{migration}")
    expect reply.json_at("report.is_complete") == "true"
    expect json.decode<Totals>(reply.json_at("report")) == totals
  }

  @compare_readers(model)
}

fn Cast.compare_lists(self, model: Model, company: Company, member: Member) {
  (client, path) = (@client(member), @path(company))
  if not model.jobs.has((company, member)) {
    for list in ["connections", "effects"] { expect client.get("{path}/{list}").status() == 404 }
    return
  }

  links = model.links.filter(link => link.company == company and model.may_list(member, link))
  listed = read_all<SeenConnection>(client, "{path}/connections")
  expect listed.map(it => "/connections/{it.id}").sorted() == links.map(it => it.path).sorted()

  lines =
    model.lines.filter(line => line.link.company == company and model.may_list(member, line.link))
  expect_lines(client, "{path}/effects", lines)
}
