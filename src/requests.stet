// The queue of what a company's connections ask an administrator for. Like a connection's standing,
// it's worked out on every request and never stored.
import json { Json }
import server/http { Request, Response, SignedIn }
import server/store
import server/verbs { Verbs }
import ./access
import ./catalog { Operations }
import ./consent { Consent }
import ./features { declared_by, Feature }
import ./paging { Wanted }
import ./standing { Standing }
import ./state { Connection, database, State }

// A company may have any number of connections that ask for nothing. So a page ends, even with no
// lines, once it has looked at this many operations, which takes a second or two.
const page_operations = 10_000_000

pub fn add_routes(edit router: http.Router<Text>) {
  router.read("GET /companies/:company/requests", list)
}

fn list(caller: SignedIn<Text>, request: Request, company: Str, wanted: Wanted) -> Response {
  claim before queue_for(_, user, _, _, _) { user == caller.id }

  paging.respond(database.read(request, state => queue_for(state, caller.id, company, wanted)))
}

// The connections to one app in one department. The same ceilings and decisions match them all, so
// what they ask an administrator for differs only by the features that each leaves out, because its
// employee turned them down or hasn't agreed to the essentials.
data Group {
  // That of a connection with the essentials agreed to and nothing withdrawn, which asks the most.
  standing: Standing,
  features: List<Feature>,     // Those that it asks on behalf of.
  left_out: List<List<Bool>>,  // By connection, and then by feature.
}

// Whether these are connections to one app, at one company and in one department.
spec fn are_alike(state: State, ids: [Text]) -> Bool {
  ids.size > 0 and state.connections.row(ids[0]) is some(first) and every id in ids {
    state.connections.row(id) is some(other)
      and (other.company, other.app) == (first.company, first.app)
      and state.employees.row((first.company, first.employee)) is some(first_job)
      and state.employees.row((other.company, other.employee)) is some(job)
      and job.department == first_job.department
  }
}

spec fn asks_for(state: State, id: Text, operation: Text) -> Bool {
  state.connections.row(id) is some(connection) and state.awaits_admin(connection, operation)
}

spec fn Group.wants(self, is_left_out: [Bool], operation: Text) -> Bool {
  any at, feature in @features {
    feature.needs.has(operation) and at < is_left_out.size and not is_left_out[at]
  }
}

// Whether the group has exactly what each of these connections asks for.
spec fn Group.stands_for(self, state: State, ids: [Text]) -> Bool {
  @left_out.size == ids.size and every at, id in ids {
    every operation: Text {
      asks_for(state, id, operation)
        == (@standing.awaits_admin(operation) and @wants(@left_out[at], operation))
    }
  }
}

fn essential_needs(features: [Feature]) -> Operations {
  claim every operation: Text {
    result.has(operation) == any it in features { it.is_essential and it.needs.has(operation) }
  }

  declared_by(features.filter(feature => feature.is_essential))
}

// Whether these answers let a connection ask on behalf of one of its group's features.
spec fn lets_ask(consent: Consent, feature: Feature, essentials: Operations) -> Bool {
  (feature.is_essential or every need in essentials { consent.agreed.has(need) })
    and every need in feature.needs { not consent.withdrawn.has(need) }
}

fn left_out_by(consent: Consent, features: [Feature], essentials: Operations) -> List<Bool> {
  claim result.size == features.size
  claim every at, feature in features { result[at] == not lets_ask(consent, feature, essentials) }

  has_essentials = consent.agreed.has_all(essentials)
  features.map(it => not (it.is_essential or has_essentials) or consent.withdrawn.has_any(it.needs))
}

// Whether this is the connection's standing, but for having agreed to just the essentials.
spec fn is_group_standing(
  standing: Standing,
  state: State,
  connection: Connection,
  essentials: Operations,
) -> Bool {
  state.apps.row(connection.app) is some(app)
    and identical(standing.features, app.features)
    and identical(standing.catalog, state.catalog())
    and every need: Text {
      standing.allows(need) == state.allows(connection, need)
        and standing.denies(need) == state.denies(connection, need)
        and standing.consent.agreed.has(need) == essentials.has(need)
        and not standing.consent.withdrawn.has(need)
        and essentials.has(need)
          == any it in app.features { it.is_essential and it.needs.has(need) }
    }
}

// A connection asks for what its group does, on behalf of the features that its answers leave in.
proof fn asks_within_group(
  standing: Standing,
  state: State,
  connection: Connection,
  essentials: Operations,
) {
  require is_group_standing(standing, state, connection, essentials)
  claim every operation: Text {
    state.awaits_admin(connection, operation)
      == (not standing.allows(operation) and any feature in standing.features {
        feature.needs.has(operation)
          and standing.asks_on_behalf_of(feature)
          and lets_ask(connection.consent, feature, essentials)
      })
  }

  prove state.holds_essentials(connection)
    == (standing.holds_essentials()
      and every need in essentials { connection.consent.agreed.has(need) })
}

// So a group that's worked out from the first connection stands for them all.
proof fn stands_for_each(group: Group, state: State, ids: [Text], essentials: Operations) {
  require are_alike(state, ids), group.left_out.size == ids.size
  require state.connections.row(ids[0]) is some(first)
    and is_group_standing(group.standing, state, first, essentials)
  require group.standing.asks_on_behalf_of_just(group.features)
  require every at, id in ids {
    state.connections.row(id) is some(it)
      and group.left_out[at].size == group.features.size
      and every which, feature in group.features {
        group.left_out[at][which] == not lets_ask(it.consent, feature, essentials)
      }
  }

  claim group.stands_for(state, ids)

  prove every at, id in ids {
    every operation: Text {
      asks_for(state, id, operation)
        == (group.standing.awaits_admin(operation) and group.wants(group.left_out[at], operation))
    }
  } by {
    if state.connections.row(id) is some(it) and state.connections.row(ids[0]) is some(first) {
      prove every need: Text { state.denies(it, need) == state.denies(first, need) }
      prove every need: Text { state.allows(it, need) == state.allows(first, need) }
      asks_within_group(group.standing, state, it, essentials)
    }
  }
}

fn gather(state: State, ids: [Text]) -> Group {
  claim if are_alike(state, ids) { result.stands_for(state, ids) }

  blank = state.connections.read(ids[0], it => Connection { ..it, consent: Consent() })
    else panic("an index has only stored rows")
  var standing = state.standing(blank)
  essentials = essential_needs(standing.features)
  standing.consent.agree(essentials)
  features = standing.features_to_ask_for()
  left_out = ids.map(id => {
    state.connections.read(id, it => left_out_by(it.consent, features, essentials))
      else panic("an index has only stored rows")
  })

  proof if are_alike(state, ids) {
    stands_for_each(Group { standing, features, left_out }, state, ids, essentials)
  }

  Group { standing, features, left_out }
}

// Looking a connection up takes about as long as ten operations do.
fn Group.weight(self) -> Int {
  essentials = @standing.features.sum(it => if it.is_essential { it.needs.size } else { 0 })
  @standing.weight() + @left_out.size * (10 + @features.size + essentials)
}

// How many of the connections ask on behalf of a feature that needs this operation.
fn Group.count_wanting(self, operation: Str) -> Int {
  claim result == @left_out.count(is_left_out => @wants(is_left_out, operation))

  var needing = List<Int>()
  for at, feature in @features {
    invariant every found in needing { 0 <= found < at and @features[found].needs.has(operation) }
    invariant every done in 0..at {
      needing.has(done) or not @features[done].needs.has(operation)
    }

    if feature.needs.has(operation) { needing.push(at) }
  }

  @left_out.count(is_left_out => needing.any(at => not is_left_out[at]))
}

// So an operation that the group asks for is counted once for each connection that asks for it, and
// no connection asks for any other.
pub proof fn counts_who_asks(state: State, ids: [Text], group: Group, operation: Text) {
  require group.stands_for(state, ids)
  claim if group.count_wanting(operation) returns count {
    ids.count(id => asks_for(state, id, operation))
      == if group.standing.awaits_admin(operation) { count } else { 0 }
  }
}

fn Group.ceilings_blocking(self, operation: Str) -> List<Text> {
  policy = @standing.policy
  blocking = policy.ceilings.filter(ceiling => policy.is_blocked_by(ceiling, operation))
  blocking.map(ceiling => "{ceiling.publisher}/{ceiling.department}").sorted()
}

// The first app that the company has a connection to, from this id on.
fn first_app(state: State, company: Str, from: Str) -> Text? {
  rows = state.connections.all_by(it => it.app).under(company).from((company, from))
  rows.first()?.walk_key().1
}

// The ids of the company's connections to this app, by their employees' departments.
fn by_department(state: State, company: Str, app: Str) -> Map<Text, List<Text>> {
  var groups = Map<Text, List<Text>>()
  for row in state.connections.all_with_key(it => it.app, (company, app)) {
    employee = state.employees.get((company, row.read(it => copy it.employee)))
      else panic("a connection ends when its employee leaves")
    groups.get_or_insert(employee.department, []).push(row.key())
  }

  groups
}

// An app, a department and a permission. The queue is in the order of these.
type Place = (Text, Text, Text)

fn cursor_at(company: Str, place: Place) -> Text { "{company}~{place.0}~{place.1}~{place.2}" }

// As in the other lists, anything but one of this company's cursors gets the first page.
fn place_of(company: Str, cursor: Str) -> Place {
  match cursor.split('~').list() {
    [owner, app, department, permission] if owner == company => (app, department, permission)
    else => ("", "", "")
  }
}

data Line is Json {
  app: Text,
  app_name: Text,
  publisher: Text,
  department: Text,
  permission: Text,
  connections: Int,
  ceilings: List<Text>,
}

fn queue_for(
  state: State,
  user: Str,
  company: Str,
  wanted: Wanted,
  max_work: Int = page_operations,
) -> store.Page<Line> {
  claim succeeds == state.is_admin(user, company)

  access.require_admin(state, user, company)
  catalog = state.catalog()
  var items = List<Line>(), last = place_of(company, wanted.from)
  var from = copy last.0, work = 0
  while first_app(state, company, from) is some(app) {
    (app_name, publisher) = state.apps.read(app, it => (copy it.name, copy it.publisher))
      else panic("an app is never removed")
    groups = by_department(state, company, app)
    for department in groups.keys().sorted() {
      if (app, department) < (last.0, last.1) { continue }
      if work > max_work {
        return store.Page { items, next: cursor_at(company, (app, department, "")) }
      }

      group = gather(state, groups[department])
      work += group.weight()
      for permission in catalog.permissions_for(group.standing.to_ask_admin()) {
        if (app, department, permission) <= last { continue }

        // All of a permission's operations fare alike.
        operation = catalog.first_operation_of(permission)
        connections = group.count_wanting(operation)
        if connections == 0 { continue }
        if items.size == wanted.limit {
          return store.Page { items, next: cursor_at(company, last) }
        }

        ceilings = group.ceilings_blocking(operation)
        items.push(Line { app, app_name, publisher, department, permission, connections, ceilings })
        last = (app, department, permission)
      }
    }

    from = app + "\0"  // No id comes between these two.
  }

  store.Page { items }
}
