// What the tables held at each migration whose report is unfinished.
part of state

// A connection that's been set aside for a report. Each withdrawal may need room for one of these,
// so it doesn't have a copy of the operations' names.
pub data PackedConnection {
  company: Text,
  employee: Text,
  app: Text,
  agreed: List<Run>,
  withdrawn: List<Run>,
}

fn Connection.pack(self, catalog: Catalog) -> PackedConnection {
  PackedConnection {
    company: @company,
    employee: @employee,
    app: @app,
    agreed: catalog.meanings.pack(@consent.agreed),
    withdrawn: catalog.meanings.pack(@consent.withdrawn),
  }
}

fn PackedConnection.with_consent(self, take consent: Consent) -> Connection {
  Connection { company: @company, employee: @employee, app: @app, consent }
}

fn PackedConnection.unpack(self, catalog: Catalog) -> Connection {
  var consent = Consent()
  consent.withdraw(catalog.meanings.unpack(@withdrawn))
  consent.agree(catalog.meanings.unpack(@agreed))
  @with_consent(consent)
}

// These five return a row as it was at a migration whose report is unfinished.
pub fn State.app_at(self, migration: Str, id: Str) -> App? {
  row_at(@earlier_apps, @apps, migration, id, it => @replaced_apps.get(it))
}

pub fn State.employee_at(self, migration: Str, key: (Text, Text)) -> Employee? {
  row_at(@earlier_employees, @employees, migration, key, it => @replaced_employees.get(it))
}

pub fn State.ceiling_at(self, migration: Str, key: (Text, Text, Text)) -> Ceiling? {
  row_at(@earlier_ceilings, @ceilings, migration, key, it => @replaced_ceilings.get(it))
}

pub fn State.decision_at(self, migration: Str, key: (Text, Text, Text)) -> Decision? {
  row_at(@earlier_decisions, @decisions, migration, key, it => @replaced_decisions.get(it))
}

pub fn State.connection_at(self, migration: Str, id: Str) -> Connection? {
  row_at(@earlier_connections, @connections, migration, id, it => {
    packed = @packed_connections.get(it) else return @replaced_connections.get(it)
    packed.unpack(@catalog())
  })
}

// The company and the employee of that connection, which don't need the catalog.
pub fn State.owner_at(self, migration: Str, id: Str) -> (Text, Text)? {
  found = row_at(@earlier_connections, @connections, migration, id, it => {
    packed = @packed_connections.get(it) else return @replaced_connections.get(it)
    packed.with_consent(Consent())
  })

  found.map(connection => (connection.company, connection.employee))
}

// Whether those five return the same in both states, given the same catalog.
pub spec fn State.has_grants_of(self, other: State) -> Bool {
  identical((@apps, @earlier_apps), (other.apps, other.earlier_apps))
    and identical((@employees, @earlier_employees), (other.employees, other.earlier_employees))
    and identical((@ceilings, @earlier_ceilings), (other.ceilings, other.earlier_ceilings))
    and identical((@decisions, @earlier_decisions), (other.decisions, other.earlier_decisions))
    and identical(
      (@connections, @earlier_connections),
      (other.connections, other.earlier_connections),
    )
    and identical(@replaced_apps, other.replaced_apps)
    and identical(@replaced_employees, other.replaced_employees)
    and identical(@replaced_ceilings, other.replaced_ceilings)
    and identical(@replaced_decisions, other.replaced_decisions)
    and identical(@replaced_connections, other.replaced_connections)
    and identical(@packed_connections, other.packed_connections)
}

// Whether this id is later than that of every migration so far.
pub spec fn State.precedes(self, migration: Text) -> Bool {
  every id: Text {
    if @migrations.row(id) is not none { id < migration }
  }
}

// Nothing has been set aside for a migration that's yet to be made.
pub spec fn State.has_valid_history(self) -> Bool {
  every next: Text {
    if @precedes(next) {
      is_older_than(@earlier_apps, next)
        and is_older_than(@earlier_employees, next)
        and is_older_than(@earlier_ceilings, next)
        and is_older_than(@earlier_decisions, next)
        and is_older_than(@earlier_connections, next)
    }
  }
}

// So those five give a new migration the current rows.
pub proof fn starts_from_current_rows(state: State, migration: Text) {
  require state.has_valid_history(), state.precedes(migration)
  claim every id: Text { identical(state.app_at(migration, id), state.apps.row(id)) }
  claim every key: (Text, Text) {
    identical(state.employee_at(migration, key), state.employees.row(key))
  }

  claim every key: (Text, Text, Text) {
    identical(state.ceiling_at(migration, key), state.ceilings.row(key))
  }

  claim every key: (Text, Text, Text) {
    identical(state.decision_at(migration, key), state.decisions.row(key))
  }

  claim every id: Text {
    identical(state.connection_at(migration, id), state.connections.row(id))
  }
}

// The first migration after this id whose report is unfinished.
pub fn State.unfinished_after(self, id: Str) -> Text? {
  @migrations.all_by(it => it.unfinished).after(id).limit(1).keys().min()
}

// The id of the first row that was set aside after this id, and is still kept.
pub fn State.set_aside_after(self, id: Str) -> Text? {
  firsts = @replaced_apps.all().after(id).limit(1).keys()
    + @replaced_employees.all().after(id).limit(1).keys()
    + @replaced_ceilings.all().after(id).limit(1).keys()
    + @replaced_decisions.all().after(id).limit(1).keys()
    + @replaced_connections.all().after(id).limit(1).keys()
    + @packed_connections.all().after(id).limit(1).keys()
  firsts.min()
}

pub fn State.has_old_copies(self) -> Bool { @replaced_connections.size() > 0 }

// Packs some of the whole connections that an earlier build set aside.
pub fn State.pack_old_copies(edit self) {
  catalog = @catalog()
  for (id, connection) in @replaced_connections.remove_range(:all, limit: 100) {
    @packed_connections.insert(id, connection.pack(catalog))
  }
}

// The number of rows that are kept for reports.
pub fn State.history_size(self) -> Int {
  sizes = [
    @earlier_apps.size(),
    @earlier_employees.size(),
    @earlier_ceilings.size(),
    @earlier_decisions.size(),
    @earlier_connections.size(),
    @replaced_apps.size(),
    @replaced_employees.size(),
    @replaced_ceilings.size(),
    @replaced_decisions.size(),
    @replaced_connections.size(),
    @packed_connections.size(),
  ]

  sizes.sum()
}

fn State.update_history(edit self, before: State, edit tx: Tx) {
  claim if (old self).has_valid_history() { @has_valid_history() }

  oldest = @unfinished_after("")
  history.forget_rows(edit @replaced_apps, oldest)
  history.forget_rows(edit @replaced_employees, oldest)
  history.forget_rows(edit @replaced_ceilings, oldest)
  history.forget_rows(edit @replaced_decisions, oldest)
  history.forget_rows(edit @replaced_connections, oldest)
  history.forget_rows(edit @packed_connections, oldest)

  // No version is for a migration that this change makes.
  if oldest is not some(id) or not before.migrations.has(id) {
    history.forget_versions(edit @earlier_apps)
    history.forget_versions(edit @earlier_employees)
    history.forget_versions(edit @earlier_ceilings)
    history.forget_versions(edit @earlier_decisions)
    history.forget_versions(edit @earlier_connections)
  }

  if oldest is none { return }
  [latest] = @migrations.all().reversed().limit(1).keys() else panic("a report has a migration")
  history.record(
    edit @earlier_apps,
    edit @replaced_apps,
    before.apps,
    @apps,
    latest,
    edit tx,
    it => it,
  )
  history.record(
    edit @earlier_employees,
    edit @replaced_employees,
    before.employees,
    @employees,
    latest,
    edit tx,
    it => it,
  )
  history.record(
    edit @earlier_ceilings,
    edit @replaced_ceilings,
    before.ceilings,
    @ceilings,
    latest,
    edit tx,
    it => it,
  )
  history.record(
    edit @earlier_decisions,
    edit @replaced_decisions,
    before.decisions,
    @decisions,
    latest,
    edit tx,
    it => it,
  )
  history.record(
    edit @earlier_connections,
    edit @packed_connections,
    before.connections,
    @connections,
    latest,
    edit tx,
    it => it.pack(before.catalog()),
  )
}
