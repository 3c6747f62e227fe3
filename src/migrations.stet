// The routes by which the platform renames, splits and retires permissions, and the reports on
// that.
import error
import json { Json }
import server/http { Created, Reply, Request, Response, SignedIn, Staff }
import server/store
import server/verbs { Verbs }
import ./access
import ./catalog { Change, Part }
import ./effects { transition_of }
import ./names { Name }
import ./paging { Wanted }
import ./reports
import ./revoking
import ./room { Room }
import ./state { Connection, database, Effect, EffectKey, Migration, State }
import ./writes { NoBody }

pub fn add_routes(edit router: http.Router<Text>) {
  // Only the platform reads the reports on all companies.
  claim before http.Router.adds(_, route, _) {
    route.entry is :staff or route.text == "GET /companies/:company/effects"
  }

  router.write("POST /permissions/:name/rename", rename)
  router.write("POST /permissions/:name/split", split)
  router.write("POST /permissions/:name/retire", retire)
  router.read("GET /migrations", list)
  router.read("GET /migrations/:id", show)
  router.read("GET /migrations/:id/effects", list_effects)
  router.read("GET /companies/:company/effects", list_company_effects)
  reports.add_job(edit router)
}

data Report {
  is_complete: Bool,
  is_abandoned: Bool?,  // It's left out unless it's true.
  grants: Int,
  connections_losing_operations: Int,
  features_disabled: Int,
}

data MigrationView is Json {
  id: Text,
  at: Moment,
  permission: Text,
  replaced_by: List<Text>,
  report: Report,
}

fn view(id: Str, migration: Migration) -> MigrationView {
  // An abandoned report never says that it's complete.
  claim if result.report.is_complete { migration.progress is none and not migration.is_abandoned }

  report = Report {
    is_complete: migration.progress is none and not migration.is_abandoned,
    is_abandoned: if migration.is_abandoned { true } else { none },
    grants: migration.grants,
    connections_losing_operations: migration.connections_losing_operations,
    features_disabled: migration.features_disabled,
  }

  MigrationView {
    id,
    at: migration.at,
    permission: migration.permission,
    replaced_by: migration.replaced_by,
    report,
  }
}

fn migrate(caller: Staff<Text>, request: Request, name: Str, change: Change) -> Response {
  has_room = room.measure()
  revoking.write(request, caller, takes_away: change is :retire, change: (state, tx) => {
    id = tx.new_id()
    Created(view(id, apply(edit state, id, tx.now, name, change, has_room))).respond()
  })
}

// Saves the new catalog and the start of the report, and returns the migration's row.
fn apply(
  edit state: State,
  id: Str,
  now: Moment,
  name: Str,
  change: Change,
  has_room: Room,
) -> Migration {
  // Every connection holds what it did before, apart from a retired permission's operations.
  claim if succeeds {
    (old state).catalog().has_name(name) and every connection: Connection {
      every operation: Text {
        state.holds(connection, operation)
          == ((old state).holds(connection, operation)
            and not (change is :retire and (old state).catalog().stands_for(name, operation)))
      }
    }
  }

  // It's refused only if the catalog refuses it, or it's a rename or a split that has no room.
  claim if (old state).catalog().migrated(name, change) returns after {
    if change is :retire or has_room.for_new_names {
      succeeds and identical(state.catalog(), Frozen.of(after))
    } else {
      fails and identical(state, old state)
    }
  }

  // It's put on record, and a retired permission has no successor.
  claim if succeeds {
    (old state).migrations.row(id) is none
      and state.migrations.row(id) is some(saved)
      and identical(saved, result)
      and result.permission == name
      and (change is not :retire or result.is_retirement())
  }

  // It touches no other report.
  claim if succeeds {
    state.migrations.differs_only_at((old state).migrations, id)
      and reports.only_files_lines(state, old state, id)
  }

  // The report compares the catalog that was there with the one that's saved. `begin` checks that
  // the id is the latest.
  claim before reports.begin(saved, _, _, transition, _) {
    if saved.precedes(id) {
      every operation: Text {
        transition.migrated.has(operation) == (old state).catalog().stands_for(name, operation)
          and transition.was_live(operation) == (old state).catalog().is_live(operation)
          and transition.live_after.has(operation) == saved.catalog().is_live(operation)
      }
    }
  }

  claim before reports.begin(_, _, migration, _, _) {
    (migration.grants, migration.connections_losing_operations, migration.features_disabled)
      == (0, 0, 0)
  }

  // Its first batch is about the rows that were there, and has the history that it needs for that.
  claim before reports.begin(saved, _, _, _, _) {
    saved.has_grants_of(old state) and saved.has_valid_history() == (old state).has_valid_history()
  }

  before = state.catalog()
  if not before.has_name(name) { fail error.not_found() }
  after = before.migrated(name, change) catch refusal { fail refusal.error() }

  // A retirement takes access away, so it goes ahead even if its report has to wait.
  if change is not :retire and not has_room.for_new_names { fail error.new(507, code: "full") }

  replaced_by = after.permissions_for(before.operations_of(name))
  prove if change is :retire and replaced_by.first() is some(first) { not replaced_by.has(first) }
  migration = Migration { at: now, permission: name, replaced_by }
  state.set_catalog(after)
  reports.begin(
    edit state,
    id,
    migration,
    transition_of(state, id, migration),
    has_room.for_reports,
  )
}

data Rename is Json { to: Name }

fn rename(caller: Staff<Text>, request: Request, name: Str, wanted: Rename) -> Response {
  claim before migrate(_, _, migrated, change) { migrated == name and change is :rename(_) }

  migrate(caller, request, name, :rename(wanted.to))
}

data NewPart { name: Name, operations: List<Name> }
data Split is Json { into: List<NewPart> }

fn split(caller: Staff<Text>, request: Request, name: Str, wanted: Split) -> Response {
  claim before migrate(_, _, migrated, change) { migrated == name and change is :split(_) }

  parts = wanted.into.map(part => Part { name: part.name, operations: Set.of(part.operations) })
  migrate(caller, request, name, :split(parts))
}

fn retire(caller: Staff<Text>, request: Request, name: Str, _: NoBody) -> Response {
  migrate(caller, request, name, :retire)
}

fn list(_: Staff<Text>, request: Request, wanted: Wanted) -> Response {
  paging.respond(database.read(request, state => {
    state.migrations.all().page(wanted.from, wanted.limit, (id, migration) => view(id, migration))
  }))
}

fn show(_: Staff<Text>, request: Request, id: Str) -> MigrationView {
  database.read(request, state => view(id, error.found(state.migrations.get(id))))
}

data EffectView is Json {
  migration: Text,
  permission: Text,
  replaced_by: List<Text>,
  connection: Text,
  company: Text,
  employee: Text,
  app: Text,
  lost_operations: List<Text>,
  disabled_features: List<Text>,
}

fn effect_view(state: State, key: EffectKey, effect: Effect) -> EffectView {
  claim (result.company, result.employee, result.migration, result.connection) == key
  claim result.app == effect.app
    and result.lost_operations == effect.lost_operations
    and result.disabled_features == effect.disabled_features

  (company, employee, id, connection) = key
  migration = state.migrations.get(id) else panic("a migration is never removed")
  EffectView {
    migration: id,
    permission: migration.permission,
    replaced_by: migration.replaced_by,
    connection,
    company,
    employee,
    app: effect.app,
    lost_operations: effect.lost_operations,
    disabled_features: effect.disabled_features,
  }
}

fn list_effects(_: Staff<Text>, request: Request, id: Str, wanted: Wanted) -> Response {
  paging.respond(database.read(request, state => {
    if not state.migrations.has(id) { fail error.new(404) }
    rows = state.effects.all_with_key(it => it.migration, id)
    rows.page(wanted.from, wanted.limit, (key, effect) => effect_view(state, key, effect))
  }))
}

fn list_company_effects(
  caller: SignedIn<Text>,
  request: Request,
  company: Str,
  wanted: Wanted,
) -> Response {
  claim before effects_for(_, user, _, _) { user == caller.id }

  paging.respond(database.read(request, state => effects_for(state, caller.id, company, wanted)))
}

fn effects_for(state: State, user: Str, company: Str, wanted: Wanted) -> store.Page<EffectView> {
  claim succeeds == state.employees.has((company, user))
  claim if succeeds {
    every item in result.items {
      item.company == company and access.may_list(state, user, company, item.employee)
    }
  }

  access.require_employee(state, user, company)
  rows = if access.sees_all_connections(state, user, company) {
    state.effects.all().under(company)
  } else {
    state.effects.all().under((company, user))
  }

  rows.page(wanted.from, wanted.limit, (key, line) => item_for(state, user, company, key, line))
}

fn item_for(state: State, user: Str, company: Str, key: EffectKey, line: Effect) -> EffectView? {
  claim if result is some(item) {
    access.is_listed(state, user, company, (item.company, item.employee))
  }

  if not access.is_listed(state, user, company, (key.0, key.1)) { return none }
  effect_view(state, key, line)
}
