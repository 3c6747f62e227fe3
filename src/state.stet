// The stored data. This file has the tables, and the module's other parts are in state/.
part state/rows, state/permitted, state/earlier_rows, state/old_data, state/rules, state/invariants

import server/rules
import server/saved_state { Tx }
import server/store
import ./catalog { Catalog, Operations }
import ./consent { Consent }
import ./features { Feature }
import ./history { History, KeptRow, row_at, SetAside, Unfinished }
import ./meanings { Run }
import ./names { is_legible, wildcard }
import ./policy { MatchingCeiling, MatchingDecision, Policy }
import ./standing { Standing }

// The server library gives a new member the first of these roles. The second is for the platform.
pub const ordinary_role = 0
pub const platform_role = 1

pub type State {
  // This has one row. It's a table so that a change which leaves the catalog alone doesn't copy it.
  catalogs: store.Table<Int, Frozen<Catalog>> = store.Table(),
  // By name.
  pub publishers: store.Table<Text, Publisher, store.InMemory, PublisherIndexes> = store.Table(),
  // By id.
  pub apps: store.Table<Text, App, store.InMemory, AppIndexes> = store.Table(),
  // By id.
  pub companies: store.Table<Text, Company> = store.Table(),
  // By company and member.
  pub employees: store.Table<(Text, Text), Employee, store.InMemory, EmployeeIndexes> =
    store.Table(),
  // By company, publisher and department.
  pub ceilings: store.Table<(Text, Text, Text), Ceiling> = store.Table(),
  // By company, app and department.
  pub decisions: store.Table<(Text, Text, Text), Decision> = store.Table(),
  // By id.
  pub connections: Connections = store.Table(),
  // By id, which is in the order that they were made.
  pub migrations: store.Table<Text, Migration, store.InMemory, MigrationIndexes> = store.Table(),
  // For unfinished reports, the rows that have changed since their migrations.
  pub readonly history: Histories = Histories {},
  pub effects: store.Table<EffectKey, Effect, store.InMemory, EffectIndexes> = store.Table(),
  // One row counts the calls of `save_agreement`, so that the rules can tell which changes made
  // one.
  agreements: store.Table<Int, Int, store.Unsaved> = store.Table(),
}

pub State is store.Tables {
  history as store.flat
  removed = ["report_catalogs"]
}

pub const database = saved_state.Database<State>.new()

pub fn State.new() -> State { State {} }

pub fn State.catalog(self) -> Frozen<Catalog> { @catalogs.get(0) else Frozen.of(Catalog()) }

pub fn State.set_catalog(edit self, take catalog: Catalog) { @catalogs.put(0, Frozen.of(catalog)) }

fn State.agreement_count(self) -> Int { @agreements.get(0) else 0 }

// The only way to save a connection that agrees to more than it did. main.stet says who may call
// it.
pub fn State.save_agreement(edit self, id: Str, connection: Connection) {
  @connections.put(id, connection)
  @agreements.put(0, @agreement_count() + 1)
}

pub fn State.owns_publisher(self, user: Str, publisher: Str) -> Bool {
  claim result == (@publishers.row(publisher) is some(row) and row.owner == user)

  @publishers.get(publisher) is some(found) and found.owner == user
}

pub fn State.is_approved(self, publisher: Str) -> Bool {
  claim result == (@publishers.row(publisher) is some(row) and row.is_approved)

  @publishers.get(publisher) is some(found) and found.is_approved
}

pub fn State.is_within_allowance(self, member: Str) -> Bool {
  owned = @publishers.all_with_key(it => it.owner, member).keys()
  owned.sum(publisher => @apps.sum_by(it => it.publisher, publisher)) <= allowance
}

pub fn State.is_admin(self, user: Str, company: Str) -> Bool {
  claim result == (@employees.row((company, user)) is some(row) and row.is_admin)

  @employees.get((company, user)) is some(employee) and employee.is_admin
}
