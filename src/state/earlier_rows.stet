// What the five tables that decide a connection's grant held at each migration whose report is
// unfinished. history.stet says how one table's history is kept.
part of state

// The functions on this record take it apart by name, so a new field won't compile until they have
// it.
pub type Histories {
  apps: History<Text, App, App> = History {},
  employees: History<(Text, Text), Employee, Employee> = History {},
  ceilings: History<(Text, Text, Text), Ceiling, Ceiling> = History {},
  decisions: History<(Text, Text, Text), Decision, Decision> = History {},
  connections: ConnectionHistory = ConnectionHistory {},
}

pub Histories is store.Tables {
  apps as store.flat
  employees as store.flat
  ceilings as store.flat
  decisions as store.flat
  connections as store.flat
}

pub App is KeptRow {
  versions_table = "earlier_apps"
  rows_table = "replaced_apps"
}

pub Employee is KeptRow {
  versions_table = "earlier_employees"
  rows_table = "replaced_employees"
}

pub Ceiling is KeptRow {
  versions_table = "earlier_ceilings"
  rows_table = "replaced_ceilings"
}

pub Decision is KeptRow {
  versions_table = "earlier_decisions"
  rows_table = "replaced_decisions"
}

pub PackedConnection is KeptRow {
  versions_table = "earlier_connections"
  rows_table = "packed_connections"
}

// The number of rows that are kept for reports.
pub fn Histories.size(self) -> Int {
  Histories { apps, employees, ceilings, decisions, connections } = self
  apps.size() + employees.size() + ceilings.size() + decisions.size() + connections.size()
}

// The id of the first row that was set aside after this id, and is still kept.
pub fn Histories.first_after(self, id: Str) -> Text? {
  Histories { apps, employees, ceilings, decisions, connections } = self
  firsts = [
    apps.first_after(id),
    employees.first_after(id),
    ceilings.first_after(id),
    decisions.first_after(id),
    connections.first_after(id),
  ]

  firsts.filter_map(first => first).min()
}

spec fn Histories.is_older_than(self, migration: Text) -> Bool {
  Histories { apps, employees, ceilings, decisions, connections } = self
  apps.is_older_than(migration)
    and employees.is_older_than(migration)
    and ceilings.is_older_than(migration)
    and decisions.is_older_than(migration)
    and connections.packed.is_older_than(migration)
}

// Brings each history up to date with the change that led from `before` to this state.
fn State.update_history(edit self, before: State, edit tx: Tx) {
  claim if (old self).has_valid_history() { @has_valid_history() }

  reports = @unfinished_reports(before)
  Histories { apps: _, employees: _, ceilings: _, decisions: _, connections: _ } = @history
  @history.apps.update(before.apps, @apps, reports, edit tx, it => it)
  @history.employees.update(before.employees, @employees, reports, edit tx, it => it)
  @history.ceilings.update(before.ceilings, @ceilings, reports, edit tx, it => it)
  @history.decisions.update(before.decisions, @decisions, reports, edit tx, it => it)
  @history.connections.update(before, @connections, reports, edit tx)
}

fn State.unfinished_reports(self, before: State) -> Unfinished? {
  claim if result is some(reports) { @migrations.row(reports.latest_migration) is not none }

  oldest = try @unfinished_after("")
  [latest_migration] =
    @migrations.all().reversed().limit(1).keys() else panic("a report has a migration")
  Unfinished { oldest, is_oldest_new: not before.migrations.has(oldest), latest_migration }
}

// The first migration after this id whose report is unfinished.
pub fn State.unfinished_after(self, id: Str) -> Text? {
  @migrations.all_by(it => it.unfinished).after(id).limit(1).keys().min()
}

// A connection that's been set aside for a report. Each withdrawal may need room for one of these,
// so it doesn't have a copy of the operations' names.
pub data PackedConnection {
  company: Text,
  employee: Text,
  app: Text,
  agreed: List<Run>,
  withdrawn: List<Run>,
}

fn Connection.pack(self, catalog: Catalog) -> PackedConnection {
  PackedConnection {
    company: @company,
    employee: @employee,
    app: @app,
    agreed: catalog.pack(@consent.agreed),
    withdrawn: catalog.pack(@consent.withdrawn),
  }
}

fn PackedConnection.with_consent(self, take consent: Consent) -> Connection {
  Connection { company: @company, employee: @employee, app: @app, consent }
}

fn PackedConnection.unpack(self, catalog: Catalog) -> Connection {
  var consent = Consent()
  consent.withdraw(catalog.unpack(@withdrawn))
  consent.agree(catalog.unpack(@agreed))
  @with_consent(consent)
}

// These five return a row as it was at a migration whose report is unfinished.
pub fn State.app_at(self, migration: Str, id: Str) -> App? {
  row_at(@history.apps, @apps, migration, id)
}

pub fn State.employee_at(self, migration: Str, key: (Text, Text)) -> Employee? {
  row_at(@history.employees, @employees, migration, key)
}

pub fn State.ceiling_at(self, migration: Str, key: (Text, Text, Text)) -> Ceiling? {
  row_at(@history.ceilings, @ceilings, migration, key)
}

pub fn State.decision_at(self, migration: Str, key: (Text, Text, Text)) -> Decision? {
  row_at(@history.decisions, @decisions, migration, key)
}

pub fn State.connection_at(self, migration: Str, id: Str) -> Connection? {
  @history.connections.find(@connections, migration, id, it => it.unpack(@catalog()))
}

// The company and the employee of that connection. The rules ask this of every line of a report, so
// it skips unpacking the consent, which may have thousands of operations.
pub fn State.owner_at(self, migration: Str, id: Str) -> (Text, Text)? {
  found = @history.connections.find(@connections, migration, id, it => it.with_consent(Consent()))
  found.map(connection => (connection.company, connection.employee))
}

// The first id after `after` that a connection may have had at this migration.
pub fn State.next_connection_at(self, migration: Str, after: Str) -> Text? {
  claim if result is some(next) { after < next < migration }
  claim every key: Text {
    if @connection_at(migration, key) is not none and after < key < migration {
      result is some(next) and next <= key
    }
  }

  current = @connections.all().after(after).before(migration).limit(1).keys()
  changed =
    @history.connections.packed.versions.all().after(after).before(migration).limit(1).keys()
  (current + changed).min()
}

// Whether those five return the same in both states, given the same catalog.
pub spec fn State.has_grants_of(self, other: State) -> Bool {
  identical(@history, other.history)
    and identical(@apps, other.apps)
    and identical(@employees, other.employees)
    and identical(@ceilings, other.ceilings)
    and identical(@decisions, other.decisions)
    and identical(@connections, other.connections)
}

// Whether this id is later than that of every migration so far.
pub spec fn State.precedes(self, migration: Text) -> Bool {
  every id: Text {
    if @migrations.row(id) is not none { id < migration }
  }
}

// Nothing has been set aside for a migration that's yet to be made.
pub spec fn State.has_valid_history(self) -> Bool {
  every next: Text {
    if @precedes(next) { @history.is_older_than(next) }
  }
}

// So those five give a new migration the current rows.
pub proof fn starts_from_current_rows(state: State, migration: Text) {
  require state.has_valid_history(), state.precedes(migration)
  claim every id: Text { identical(state.app_at(migration, id), state.apps.row(id)) }
  claim every key: (Text, Text) {
    identical(state.employee_at(migration, key), state.employees.row(key))
  }

  claim every key: (Text, Text, Text) {
    identical(state.ceiling_at(migration, key), state.ceilings.row(key))
  }

  claim every key: (Text, Text, Text) {
    identical(state.decision_at(migration, key), state.decisions.row(key))
  }

  claim every id: Text {
    identical(state.connection_at(migration, id), state.connections.row(id))
  }
}
