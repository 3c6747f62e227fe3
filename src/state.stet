// The stored data, and the rules that every change to it follows.
import server/saved_state { Tx }
import server/store
import ./catalog { Catalog, Operations }
import ./consent { Consent }
import ./features { Feature }
import ./history { History, is_older_than, Replaced, row_at }
import ./meanings { Run }
import ./names { is_legible, wildcard }
import ./standing { MatchingCeiling, MatchingDecision, Standing }

// The role of the members who run the platform.
pub const platform_role = 1

// The default is for rows that were stored before publishers needed approval. The rules don't let a
// new one start that way.
pub data Publisher { owner: Text, is_approved: Bool = true }
pub data PublisherIndexes { owner: store.Index<Text> }

pub PublisherIndexes is store.Indexes<Text, Publisher> {
  fn add_keys(edit self, _name: Text, publisher: Publisher) { @owner.add(publisher.owner) }
}

pub data App { publisher: Text, name: Text, features: List<Feature> }
pub data AppIndexes { publisher: store.Index<Text> }

// Its features, and the operations that each needs. One of either takes about 100 bytes to keep.
pub fn App.weight(self) -> Size { @features.sum(feature => 1 + feature.needs.size) }

// Anyone can sign up and publish, so this limits the weight of all of one member's apps.
pub const allowance = 200_000

pub AppIndexes is store.Indexes<Text, App> {
  fn add_keys(edit self, _id: Text, app: App) { @publisher.add_amount(app.publisher, app.weight()) }
}

pub data Company { name: Text, departments: Set<Text> }

pub data Employee { department: Text, is_admin: Bool }
pub data EmployeeIndexes { member: store.Index<Text>, admins: store.Index<Text> }

pub EmployeeIndexes is store.Indexes<(Text, Text), Employee> {
  fn add_keys(edit self, key: (Text, Text), employee: Employee) {
    (company, member) = key
    @member.add(member)
    if employee.is_admin { @admins.add(company) }
  }
}

pub data Ceiling { allowed: Operations }
pub data Decision { allow: Operations, deny: Operations }

pub data Connection { company: Text, employee: Text, app: Text, consent: Consent }

// A connection that's been set aside for a report. Each withdrawal may need room for one of these,
// so it doesn't have a copy of the operations' names.
pub data PackedConnection {
  company: Text,
  employee: Text,
  app: Text,
  agreed: List<Run>,
  withdrawn: List<Run>,
}

fn Connection.pack(self, catalog: Catalog) -> PackedConnection {
  PackedConnection {
    company: @company,
    employee: @employee,
    app: @app,
    agreed: catalog.meanings.pack(@consent.agreed),
    withdrawn: catalog.meanings.pack(@consent.withdrawn),
  }
}

fn PackedConnection.with_consent(self, take consent: Consent) -> Connection {
  Connection { company: @company, employee: @employee, app: @app, consent }
}

fn PackedConnection.unpack(self, catalog: Catalog) -> Connection {
  var consent = Consent()
  consent.withdraw(catalog.meanings.unpack(@withdrawn))
  consent.agree(catalog.meanings.unpack(@agreed))
  @with_consent(consent)
}

pub data ConnectionIndexes {
  employee: store.Index<(Text, Text)>,
  app: store.Index<(Text, Text)>,
  employee_and_app: store.Index<(Text, Text, Text)>,
}

pub ConnectionIndexes is store.Indexes<Text, Connection> {
  fn add_keys(edit self, _id: Text, connection: Connection) {
    @employee.add((connection.company, connection.employee))
    @app.add((connection.company, connection.app))
    @employee_and_app.add_unique((connection.company, connection.employee, connection.app))
  }
}

pub data Migration {
  at: Moment,
  permission: Text,
  replaced_by: List<Text>,
  // The report's totals so far.
  grants: Int = 0,
  connections_losing_operations: Int = 0,
  features_disabled: Int = 0,
  progress: Progress? = none,  // This is none once the report is complete or abandoned.
  is_abandoned: Bool = false,
}

pub data Progress { last_connection: Text, resumes: Moment }
pub data MigrationIndexes { resumes: store.Due, unfinished: store.Index<Text> }

pub MigrationIndexes is store.Indexes<Text, Migration> {
  fn add_keys(edit self, id: Text, migration: Migration) {
    @resumes.add(migration.progress?.resumes)
    if migration.progress is not none { @unfinished.add(id) }
  }
}

// The company, the employee, the migration and the connection.
pub type EffectKey = (Text, Text, Text, Text)

pub data Effect { app: Text, lost_operations: List<Text>, disabled_features: List<Text> }
pub data EffectIndexes { migration: store.Index<Text> }

pub EffectIndexes is store.Indexes<EffectKey, Effect> {
  fn add_keys(edit self, key: EffectKey, _effect: Effect) { @migration.add(key.2) }
}

pub type State {
  // This has one row. It's a table so that a change which leaves the catalog alone doesn't copy it.
  catalogs: store.Table<Int, Frozen<Catalog>> = store.Table(),
  // By name.
  pub publishers: store.Table<Text, Publisher, store.InMemory, PublisherIndexes> = store.Table(),
  // By id.
  pub apps: store.Table<Text, App, store.InMemory, AppIndexes> = store.Table(),
  // By id.
  pub companies: store.Table<Text, Company> = store.Table(),
  // By company and member.
  pub employees: store.Table<(Text, Text), Employee, store.InMemory, EmployeeIndexes> =
    store.Table(),
  // By company, publisher and department.
  pub ceilings: store.Table<(Text, Text, Text), Ceiling> = store.Table(),
  // By company, app and department.
  pub decisions: store.Table<(Text, Text, Text), Decision> = store.Table(),
  // By id.
  pub connections: store.Table<Text, Connection, store.InMemory, ConnectionIndexes> = store.Table(),
  // By id, which is in the order that they were made.
  pub migrations: store.Table<Text, Migration, store.InMemory, MigrationIndexes> = store.Table(),
  // For unfinished reports, the rows that have changed since their migrations.
  earlier_apps: History<Text, App> = store.Table(),
  earlier_employees: History<(Text, Text), Employee> = store.Table(),
  earlier_ceilings: History<(Text, Text, Text), Ceiling> = store.Table(),
  earlier_decisions: History<(Text, Text, Text), Decision> = store.Table(),
  pub readonly earlier_connections: History<Text, Connection> = store.Table(),
  replaced_apps: Replaced<App> = store.Table(),
  replaced_employees: Replaced<Employee> = store.Table(),
  replaced_ceilings: Replaced<Ceiling> = store.Table(),
  replaced_decisions: Replaced<Decision> = store.Table(),
  replaced_connections: Replaced<Connection> = store.Table(),  // Only older data has any.
  packed_connections: Replaced<PackedConnection> = store.Table(),
  pub effects: store.Table<EffectKey, Effect, store.InMemory, EffectIndexes> = store.Table(),
  // One row counts the calls of `save_agreement`, so that the rules can tell which changes made
  // one.
  agreements: store.Table<Int, Int, store.Unsaved> = store.Table(),
}

pub State is store.Tables { removed = ["report_catalogs"] }

pub const database = saved_state.Database<State>.new()

pub fn State.new() -> State { State {} }

pub fn State.catalog(self) -> Frozen<Catalog> { @catalogs.get(0) else Frozen.of(Catalog()) }

pub fn State.set_catalog(edit self, take catalog: Catalog) { @catalogs.put(0, Frozen.of(catalog)) }

fn State.agreement_count(self) -> Int { @agreements.get(0) else 0 }

// The only way to save a connection that agrees to more than it did. main.stet says who may call
// it.
pub fn State.save_agreement(edit self, id: Str, connection: Connection) {
  @connections.put(id, connection)
  @agreements.put(0, @agreement_count() + 1)
}

pub fn State.owns_publisher(self, user: Str, publisher: Str) -> Bool {
  claim result == (@publishers.row(publisher) is some(row) and row.owner == user)

  @publishers.get(publisher) is some(found) and found.owner == user
}

pub fn State.is_approved(self, publisher: Str) -> Bool {
  claim result == (@publishers.row(publisher) is some(row) and row.is_approved)

  @publishers.get(publisher) is some(found) and found.is_approved
}

pub fn State.is_within_allowance(self, member: Str) -> Bool {
  owned = @publishers.all_with_key(it => it.owner, member).keys()
  owned.sum(publisher => @apps.sum_by(it => it.publisher, publisher)) <= allowance
}

pub fn State.is_admin(self, user: Str, company: Str) -> Bool {
  claim result == (@employees.row((company, user)) is some(row) and row.is_admin)

  @employees.get((company, user)) is some(employee) and employee.is_admin
}

// Whether the company denies this operation to the app, for the employee's department or for all.
pub spec fn State.denies(self, connection: Connection, operation: Text) -> Bool {
  @employees.row((connection.company, connection.employee)) is some(employee) and any scope: Text {
    (scope == employee.department or scope == "*")
      and @decisions.row((connection.company, connection.app, scope)) is some(decision)
      and decision.deny.has(operation)
  }
}

// Whether a decision exempts this operation from the ceiling `*/department`.
pub spec fn State.exempts(self, connection: Connection, department: Text, operation: Text) -> Bool {
  @employees.row((connection.company, connection.employee)) is some(employee) and any scope: Text {
    (scope == employee.department or scope == "*")
      and (department == scope or department == "*")
      and @decisions.row((connection.company, connection.app, scope)) is some(decision)
      and decision.allow.has(operation)
  }
}

// Whether no decision denies this operation, and it's in or exempt from each of the company's
// ceilings that matches the app's publisher and the employee's department.
pub spec fn State.allows(self, connection: Connection, operation: Text) -> Bool {
  @apps.row(connection.app) is some(app)
    and @employees.row((connection.company, connection.employee)) is some(employee)
    and not @denies(connection, operation)
    and every publisher: Text {
      every department: Text {
        if (publisher == app.publisher or publisher == "*")
            and (department == employee.department or department == "*")
            and @ceilings.row((connection.company, publisher, department)) is some(ceiling) {
          ceiling.allowed.has(operation)
            or (publisher == "*" and @exempts(connection, department, operation))
        }
      }
    }
}

// Whether the app declares this operation, the employee agreed to it and their company allows it.
pub spec fn State.permits(self, connection: Connection, operation: Text) -> Bool {
  @apps.row(connection.app) is some(app)
    and (any feature in app.features { feature.needs.has(operation) })
    and connection.consent.agreed.has(operation)
    and @allows(connection, operation)
}

// Whether the stored rows let this connection perform this operation.
pub spec fn State.holds(self, connection: Connection, operation: Text) -> Bool {
  @permits(connection, operation) and @catalog().is_live(operation)
}

// Whether the stored rows let this connection use every essential feature of its app.
pub spec fn State.holds_essentials(self, connection: Connection) -> Bool {
  @apps.row(connection.app) is some(app) and every feature in app.features {
    if feature.is_essential {
      every need in feature.needs { @holds(connection, need) }
    }
  }
}

// Whether the stored rows have this connection ask an administrator for this operation.
pub spec fn State.awaits_admin(self, connection: Connection, operation: Text) -> Bool {
  @apps.row(connection.app) is some(app)
    and not @allows(connection, operation)
    and any feature in app.features {
      is_due = feature.is_essential or @holds_essentials(connection)
      feature.needs.has(operation) and is_due and every need in feature.needs {
        @catalog().is_live(need)
          and not connection.consent.withdrawn.has(need)
          and not @denies(connection, need)
      }
    }
}

// Gathers the rows that decide what a connection can do.
pub fn State.standing(self, connection: Connection) -> Standing {
  claim identical(result.catalog, @catalog()) and identical(result.consent, connection.consent)
  claim @apps.row(connection.app) is some(app) and identical(result.features, app.features)
  claim every operation: Text { result.denies(operation) == @denies(connection, operation) }
  claim every operation: Text { result.allows(operation) == @allows(connection, operation) }
  claim every operation: Text { result.permits(operation) == @permits(connection, operation) }
  claim every operation: Text { result.holds(operation) == @holds(connection, operation) }
  claim result.holds_essentials() == @holds_essentials(connection)
  claim every operation: Text {
    result.awaits_admin(operation) == @awaits_admin(connection, operation)
  }

  claim if @is_valid() and connection.consent.is_whole(@catalog()) { result.is_whole() }

  app = @apps.get(connection.app) else panic("an app is never removed")
  employee = @employees.get((connection.company, connection.employee))
    else panic("a connection ends when its employee leaves")

  Standing {
    catalog: @catalog(),
    features: app.features,
    consent: connection.consent,
    ceilings: matching_ceilings(connection.company, app, employee, key => @ceilings.get(key)),
    decisions: matching_decisions(connection, employee, key => @decisions.get(key)),
  }
}

pub inline fn matching_ceilings(
  company: Str,
  app: App,
  employee: Employee,
  find: fn((Text, Text, Text)) -> Ceiling?,
) -> List<MatchingCeiling> {
  var ceilings = List<MatchingCeiling>()
  for publisher in [app.publisher[..], wildcard] {
    for department in [employee.department[..], wildcard] {
      if find((company, publisher, department)) is some(ceiling) {
        ceilings.push(MatchingCeiling { publisher, department, allowed: ceiling.allowed })
      }
    }
  }

  ceilings
}

pub inline fn matching_decisions(
  connection: Connection,
  employee: Employee,
  find: fn((Text, Text, Text)) -> Decision?,
) -> List<MatchingDecision> {
  var decisions = List<MatchingDecision>()
  for department in [employee.department[..], wildcard] {
    if find((connection.company, connection.app, department)) is some(decision) {
      decisions.push(MatchingDecision { department, allow: decision.allow, deny: decision.deny })
    }
  }

  decisions
}

// These five return a row as it was at a migration whose report is unfinished.
pub fn State.app_at(self, migration: Str, id: Str) -> App? {
  row_at(@earlier_apps, @apps, migration, id, it => @replaced_apps.get(it))
}

pub fn State.employee_at(self, migration: Str, key: (Text, Text)) -> Employee? {
  row_at(@earlier_employees, @employees, migration, key, it => @replaced_employees.get(it))
}

pub fn State.ceiling_at(self, migration: Str, key: (Text, Text, Text)) -> Ceiling? {
  row_at(@earlier_ceilings, @ceilings, migration, key, it => @replaced_ceilings.get(it))
}

pub fn State.decision_at(self, migration: Str, key: (Text, Text, Text)) -> Decision? {
  row_at(@earlier_decisions, @decisions, migration, key, it => @replaced_decisions.get(it))
}

pub fn State.connection_at(self, migration: Str, id: Str) -> Connection? {
  row_at(@earlier_connections, @connections, migration, id, it => {
    packed = @packed_connections.get(it) else return @replaced_connections.get(it)
    packed.unpack(@catalog())
  })
}

// The company and the employee of that connection, which don't need the catalog.
pub fn State.owner_at(self, migration: Str, id: Str) -> (Text, Text)? {
  found = row_at(@earlier_connections, @connections, migration, id, it => {
    packed = @packed_connections.get(it) else return @replaced_connections.get(it)
    packed.with_consent(Consent())
  })

  found.map(connection => (connection.company, connection.employee))
}

// Whether those five return the same in both states, given the same catalog.
pub spec fn State.has_grants_of(self, other: State) -> Bool {
  identical((@apps, @earlier_apps), (other.apps, other.earlier_apps))
    and identical((@employees, @earlier_employees), (other.employees, other.earlier_employees))
    and identical((@ceilings, @earlier_ceilings), (other.ceilings, other.earlier_ceilings))
    and identical((@decisions, @earlier_decisions), (other.decisions, other.earlier_decisions))
    and identical(
      (@connections, @earlier_connections),
      (other.connections, other.earlier_connections),
    )
    and identical(@replaced_apps, other.replaced_apps)
    and identical(@replaced_employees, other.replaced_employees)
    and identical(@replaced_ceilings, other.replaced_ceilings)
    and identical(@replaced_decisions, other.replaced_decisions)
    and identical(@replaced_connections, other.replaced_connections)
    and identical(@packed_connections, other.packed_connections)
}

// Whether this id is later than that of every migration so far.
pub spec fn State.precedes(self, migration: Text) -> Bool {
  every id: Text {
    if @migrations.row(id) is not none { id < migration }
  }
}

// Nothing has been set aside for a migration that's yet to be made.
pub spec fn State.has_valid_history(self) -> Bool {
  every next: Text {
    if @precedes(next) {
      is_older_than(@earlier_apps, next)
        and is_older_than(@earlier_employees, next)
        and is_older_than(@earlier_ceilings, next)
        and is_older_than(@earlier_decisions, next)
        and is_older_than(@earlier_connections, next)
    }
  }
}

// So those five give a new migration the current rows.
pub proof fn starts_from_current_rows(state: State, migration: Text) {
  require state.has_valid_history(), state.precedes(migration)
  claim every id: Text { identical(state.app_at(migration, id), state.apps.row(id)) }
  claim every key: (Text, Text) {
    identical(state.employee_at(migration, key), state.employees.row(key))
  }

  claim every key: (Text, Text, Text) {
    identical(state.ceiling_at(migration, key), state.ceilings.row(key))
  }

  claim every key: (Text, Text, Text) {
    identical(state.decision_at(migration, key), state.decisions.row(key))
  }

  claim every id: Text {
    identical(state.connection_at(migration, id), state.connections.row(id))
  }
}

// The first migration after this id whose report is unfinished.
pub fn State.unfinished_after(self, id: Str) -> Text? {
  @migrations.all_by(it => it.unfinished).after(id).limit(1).keys().min()
}

// The id of the first row that was set aside after this id, and is still kept.
pub fn State.set_aside_after(self, id: Str) -> Text? {
  firsts = @replaced_apps.all().after(id).limit(1).keys()
    + @replaced_employees.all().after(id).limit(1).keys()
    + @replaced_ceilings.all().after(id).limit(1).keys()
    + @replaced_decisions.all().after(id).limit(1).keys()
    + @replaced_connections.all().after(id).limit(1).keys()
    + @packed_connections.all().after(id).limit(1).keys()
  firsts.min()
}

pub fn State.has_old_copies(self) -> Bool { @replaced_connections.size() > 0 }

// Packs some of the whole connections that an earlier build set aside.
pub fn State.pack_old_copies(edit self) {
  catalog = @catalog()
  for (id, connection) in @replaced_connections.remove_range(:all, limit: 100) {
    @packed_connections.insert(id, connection.pack(catalog))
  }
}

// The number of rows that are kept for reports.
pub fn State.history_size(self) -> Int {
  sizes = [
    @earlier_apps.size(),
    @earlier_employees.size(),
    @earlier_ceilings.size(),
    @earlier_decisions.size(),
    @earlier_connections.size(),
    @replaced_apps.size(),
    @replaced_employees.size(),
    @replaced_ceilings.size(),
    @replaced_decisions.size(),
    @replaced_connections.size(),
    @packed_connections.size(),
  ]

  sizes.sum()
}

fn State.update_history(edit self, before: State, edit tx: Tx) {
  claim if (old self).has_valid_history() { @has_valid_history() }

  oldest = @unfinished_after("")
  history.forget_rows(edit @replaced_apps, oldest)
  history.forget_rows(edit @replaced_employees, oldest)
  history.forget_rows(edit @replaced_ceilings, oldest)
  history.forget_rows(edit @replaced_decisions, oldest)
  history.forget_rows(edit @replaced_connections, oldest)
  history.forget_rows(edit @packed_connections, oldest)

  // No version is for a migration that this change makes.
  if oldest is not some(id) or not before.migrations.has(id) {
    history.forget_versions(edit @earlier_apps)
    history.forget_versions(edit @earlier_employees)
    history.forget_versions(edit @earlier_ceilings)
    history.forget_versions(edit @earlier_decisions)
    history.forget_versions(edit @earlier_connections)
  }

  if oldest is none { return }
  [latest] = @migrations.all().reversed().limit(1).keys() else panic("a report has a migration")
  history.record(
    edit @earlier_apps,
    edit @replaced_apps,
    before.apps,
    @apps,
    latest,
    edit tx,
    it => it,
  )
  history.record(
    edit @earlier_employees,
    edit @replaced_employees,
    before.employees,
    @employees,
    latest,
    edit tx,
    it => it,
  )
  history.record(
    edit @earlier_ceilings,
    edit @replaced_ceilings,
    before.ceilings,
    @ceilings,
    latest,
    edit tx,
    it => it,
  )
  history.record(
    edit @earlier_decisions,
    edit @replaced_decisions,
    before.decisions,
    @decisions,
    latest,
    edit tx,
    it => it,
  )
  history.record(
    edit @earlier_connections,
    edit @packed_connections,
    before.connections,
    @connections,
    latest,
    edit tx,
    it => it.pack(before.catalog()),
  )
}

// Every declaration, agreement, withdrawal, ceiling and decision is made of whole permissions.
// Replies name a permission as soon as one of its operations is in a set, so otherwise they'd say
// too much.
pub spec fn State.is_valid(self) -> Bool {
  catalog = @catalog()
  catalog.is_valid()
    and (every id: Text {
      if @apps.row(id) is some(app) {
        every feature in app.features { catalog.is_whole(feature.needs) }
      }
    })
    and (every key: (Text, Text, Text) {
      if @ceilings.row(key) is some(ceiling) { catalog.is_whole(ceiling.allowed) }
    })
    and (every key: (Text, Text, Text) {
      if @decisions.row(key) is some(decision) {
        catalog.is_whole(decision.allow) and catalog.is_whole(decision.deny)
      }
    })
    and every id: Text {
      if @connections.row(id) is some(connection) { connection.consent.is_whole(catalog) }
    }
}

spec fn State.has_only_approved_apps(self) -> Bool {
  every id: Text {
    if @apps.row(id) is some(app) {
      @publishers.row(app.publisher) is some(publisher) and publisher.is_approved
    }
  }
}

pub proof fn new_state_is_valid() {
  claim State {}.is_valid()
  claim State {}.has_only_approved_apps()
  claim State {}.has_valid_history()
}

spec fn State.keeps_withdrawals(self, before: State) -> Bool {
  every id: Text {
    if before.connections.row(id) is some(earlier) and @connections.row(id) is some(later) {
      every operation in earlier.consent.withdrawn { later.consent.withdrawn.has(operation) }
    }
  }
}

spec fn State.adds_nothing_to(self, before: State) -> Bool {
  every id: Text {
    if @connections.row(id) is some(later) {
      before.connections.row(id) is some(earlier) and every operation: Text {
        if @holds(later, operation) { before.holds(earlier, operation) }
      }
    }
  }
}

spec fn State.records_retirements(self, before: State) -> Bool {
  every operation: Text {
    if before.catalog().is_live(operation) and not @catalog().is_live(operation) {
      any id: Text {
        before.migrations.row(id) is none
          and @migrations.row(id) is some(migration)
          and migration.replaced_by.is_empty()
          and before.catalog().stands_for(migration.permission, operation)
      }
    }
  }
}

// The platform sets a company up, and from then on only its administrators run it.
fn State.may_run(self, tx: Tx, company: Str) -> Bool {
  @is_admin(tx.user_id, company) or (tx.role >= platform_role and not @companies.has(company))
}

inline fn is_unchanged<K: store.SavedKey, V: Copy + Owned + Equal, In: store.Place<V>, By: store.Indexes<K, V>>(
  after: store.Table<K, V, In, By>,
  before: store.Table<K, V, In, By>,
) -> Bool {
  after.all_changes(before, (_, _, _) => false)
}

pub State is saved_state.Stored {
  keeps_members = true

  // This is part of every change, so no route has to know about unfinished reports.
  fn add_to_change(before: State, edit after: State, edit tx: Tx) {
    after.update_history(before, edit tx)
  }

  // This runs after every change, whichever route or job made it. If a rule is broken, nothing is
  // saved.
  fn rules(before: State, after: State, edit tx: Tx) {
    // A new table won't compile until it's listed here.
    State {
      catalogs,
      publishers,
      apps,
      companies,
      employees,
      ceilings,
      decisions,
      connections,
      migrations,
      earlier_apps: _,
      earlier_employees: _,
      earlier_ceilings: _,
      earlier_decisions: _,
      earlier_connections: _,
      replaced_apps: _,
      replaced_employees: _,
      replaced_ceilings: _,
      replaced_decisions: _,
      replaced_connections: _,
      packed_connections: _,
      effects,
      agreements: _,
    } = after

    by_platform = catalogs.all_changes(before.catalogs, (_, _, _) => tx.role >= platform_role)
    kept_by_platform = tx.keeps_rule("only the platform changes permissions", by_platform)
    proved require kept_by_platform

    meanings_stay = catalogs.all_changes(before.catalogs, (_, _, _) => {
      after.catalog().follows(before.catalog())
    })

    kept_meanings_stay =
      tx.keeps_rule("a name keeps its meaning, and what's retired stays retired", meanings_stay)
    proved require kept_meanings_stay

    // Grants are stored as operations, so a migration has nothing to rewrite.
    is_same_catalog = is_unchanged(catalogs, before.catalogs)
    grants_stay = is_same_catalog
      or (is_unchanged(apps, before.apps)
        and is_unchanged(employees, before.employees)
        and is_unchanged(ceilings, before.ceilings)
        and is_unchanged(decisions, before.decisions)
        and is_unchanged(connections, before.connections))
    kept_grants_stay = tx.keeps_rule("a change of permissions leaves grants alone", grants_stay)
    proved require kept_grants_stay

    // Ceilings name publishers, so a name that changed hands would inherit another's trust.
    publishers_stay = publishers.all_changes(before.publishers, (_, was, now) => {
      now is some(publisher) and publisher.owner == (was?.owner else tx.user_id)
    })

    kept_publishers_stay =
      tx.keeps_rule("a publisher stays with who registered it", publishers_stay)
    proved require kept_publishers_stay

    approved_by_platform = publishers.all_changes(
      before.publishers,
      (_, was, now) => match (was?.is_approved, now?.is_approved) {
        (none, some(true)) | (some(true), some(false)) => false
        (some(false), some(true)) => tx.role >= platform_role
        else => true
      },
    )

    kept_approved_by_platform = tx.keeps_rule(
      "a publisher starts unapproved, and only the platform approves it, for good",
      approved_by_platform,
    )
    proved require kept_approved_by_platform

    only_approved =
      apps.all_new_values(before.apps, it => it.publisher, it => after.is_approved(it))
    kept_only_approved = tx.keeps_rule("only an approved publisher gets an app", only_approved)
    proved require kept_only_approved

    // An app that moved to another publisher would escape the ceilings on the first.
    by_publisher = apps.all_changes(before.apps, (_, was, now) => {
      now is some(app)
        and before.owns_publisher(tx.user_id, app.publisher)
        and (was is none or was?.publisher == app.publisher)
    })

    kept_by_publisher = tx.keeps_rule("only its publisher declares an app", by_publisher)
    proved require kept_by_publisher

    // A member whose stored apps are already over it can still declare less.
    stays_within = apps.all_changes(before.apps, (_, was, now) => {
      (now?.weight() else 0) <= (was?.weight() else 0) or after.is_within_allowance(tx.user_id)
    })

    kept_stays_within =
      tx.keeps_rule("a member's apps grow only within the allowance", stays_within)
    proved require kept_stays_within

    by_admin = companies.all_changes(before.companies, (id, _, _) => before.may_run(tx, id))
      and employees.all_changes(before.employees, ((id, member), _, now) => {
        before.may_run(tx, id) or (member == tx.user_id and now is none)
      })

    kept_by_admin = tx.keeps_rule("only its administrators run a company", by_admin)
    proved require kept_by_admin

    // A name that was stored before this rule may stay.
    names_legible = apps.all_new_values(before.apps, it => it.name, name => is_legible(name))
      and companies.all_new_values(before.companies, it => it.name, name => is_legible(name))
    kept_names_legible = tx.keeps_rule("a new name is legible", names_legible)
    proved require kept_names_legible

    limits_by_admin = ceilings.all_changes(before.ceilings, ((company, _, _), _, _) => {
      before.is_admin(tx.user_id, company)
    })

    kept_limits_by_admin = tx.keeps_rule("only an administrator changes a ceiling", limits_by_admin)
    proved require kept_limits_by_admin

    decided_by_admin = decisions.all_changes(before.decisions, ((company, _, _), _, _) => {
      before.is_admin(tx.user_id, company)
    })

    kept_decided_by_admin =
      tx.keeps_rule("only an administrator changes a decision", decided_by_admin)
    proved require kept_decided_by_admin

    // This covers all of a connection, so nobody else can agree, or undo a withdrawal.
    by_employee = connections.all_changes(before.connections, (_, was, now) => match (was, now) {
      (none, some(new)) => new.employee == tx.user_id
      (some(earlier), some(new)) => earlier.employee == tx.user_id
        and (new.company, new.employee, new.app) == (earlier.company, earlier.employee, earlier.app)
      (some(ended), none) =>
        ended.employee == tx.user_id or before.is_admin(tx.user_id, ended.company)
      (none, none) => true
    })

    kept_by_employee = tx.keeps_rule("only its employee makes or edits a connection", by_employee)
    proved require kept_by_employee

    // The rule above isn't enough, since an administrator has connections of their own.
    is_agreeing = after.agreement_count() != before.agreement_count()
    only_by_agreeing = connections.all_changes(
      before.connections,
      (_, was, now) => match (was, now) {
        (some(earlier), some(new)) => new.consent.remembers(earlier.consent)
          and (is_agreeing or earlier.consent.agreed.has_all(new.consent.agreed))
        (none, some(new)) => is_agreeing or new.consent.agreed.is_empty()
        (_, none) => true
      },
    )

    kept_only_by_agreeing =
      tx.keeps_rule("only agreeing grants more, or ends a withdrawal", only_by_agreeing)
    proved require kept_only_by_agreeing

    // Removing a connection would forget its withdrawals.
    answers_stay =
      is_unchanged(ceilings, before.ceilings) or is_unchanged(connections, before.connections)
    kept_answers_stay = tx.keeps_rule("a change of ceilings leaves connections alone", answers_stay)
    proved require kept_answers_stay

    only_decides =
      is_unchanged(decisions, before.decisions) or is_unchanged(connections, before.connections)
    kept_only_decides =
      tx.keeps_rule("a change of decisions leaves connections alone", only_decides)
    proved require kept_only_decides

    only_employees = connections.all_changes(before.connections, (_, _, now) => {
      now is not some(new) or (employees.has((new.company, new.employee)) and apps.has(new.app))
    })

    none_left = employees.all_changes(before.employees, (key, _, now) => {
      now is not none or connections.count_by(it => it.employee, key) == 0
    })

    tx.guard_rule("a connection has an employee and an app", only_employees and none_left)

    // A line's key says who may read it.
    lines_stay = effects.all_changes(
      before.effects,
      ((company, employee, migration, id), was, _) => {
        was is none and before.owner_at(migration, id) == some((company, employee))
      },
    )

    kept_lines_stay = tx.keeps_rule(
      "a report's line is filed under its connection's employee, for good",
      lines_stay,
    )
    proved require kept_lines_stay

    ended_stay = migrations.all_old_rows(before.migrations, it => it.progress is not none)
      and effects.all_changes(before.effects, ((_, _, migration, _), _, _) => {
        before.migrations.get(migration) is not some(earlier) or earlier.progress is not none
      })

    kept_ended_stay =
      tx.keeps_rule("a report that's complete or abandoned stays as it is", ended_stay)
    proved require kept_ended_stay

    if not tx.skips_proof {
      proved require if before.is_valid() { after.is_valid() }
      proved require if before.has_valid_history() { after.has_valid_history() }

      // An unapproved publisher has no app.
      proved require if before.has_only_approved_apps() { after.has_only_approved_apps() }

      // Whatever else a change does, the app doesn't get back what the user withdrew.
      proved require is_agreeing or after.keeps_withdrawals(before)

      // Defining, renaming, splitting or retiring a permission lets no app do anything new.
      proved require if before.is_valid() { is_same_catalog or after.adds_nothing_to(before) }

      // An operation ends only with the retirement of its permission, which is put on record.
      proved require after.records_retirements(before)
    }
  }
}
