// The rows of each table, and their indexes.
part of state

// The default is for rows that were stored before publishers needed approval. The rules don't let a
// new one start that way.
pub data Publisher { owner: Text, is_approved: Bool = true }
pub data PublisherIndexes { owner: store.Index<Text> }

pub PublisherIndexes is store.Indexes<Text, Publisher> {
  fn add_keys(edit self, _name: Text, publisher: Publisher) { @owner.add(publisher.owner) }
}

pub data App { publisher: Text, name: Text, features: List<Feature> }
pub data AppIndexes { publisher: store.Index<Text> }

// Its features, and the operations that each needs. One of either takes about 100 bytes to keep.
pub fn App.weight(self) -> Size { @features.sum(feature => 1 + feature.needs.size) }

// The limit on the weight of all of one member's apps, so that an approved publisher can't fill the
// store with them.
pub const allowance = 200_000

pub AppIndexes is store.Indexes<Text, App> {
  fn add_keys(edit self, _id: Text, app: App) { @publisher.add_amount(app.publisher, app.weight()) }
}

pub data Company { name: Text, departments: Set<Text> }

pub data Employee { department: Text, is_admin: Bool }
pub data EmployeeIndexes { member: store.Index<Text>, admins: store.Index<Text> }

pub EmployeeIndexes is store.Indexes<(Text, Text), Employee> {
  fn add_keys(edit self, key: (Text, Text), employee: Employee) {
    (company, member) = key
    @member.add(member)
    if employee.is_admin { @admins.add(company) }
  }
}

pub data Ceiling { allowed: Operations }
pub data Decision { allow: Operations, deny: Operations }

pub data Connection { company: Text, employee: Text, app: Text, consent: Consent }

pub data ConnectionIndexes {
  employee: store.Index<(Text, Text)>,
  app: store.Index<(Text, Text)>,
  employee_and_app: store.Index<(Text, Text, Text)>,
}

pub ConnectionIndexes is store.Indexes<Text, Connection> {
  fn add_keys(edit self, _id: Text, connection: Connection) {
    @employee.add((connection.company, connection.employee))
    @app.add((connection.company, connection.app))
    @employee_and_app.add_unique((connection.company, connection.employee, connection.app))
  }
}

pub type Connections = store.Table<Text, Connection, store.InMemory, ConnectionIndexes>

pub data Migration {
  at: Moment,
  permission: Text,
  replaced_by: List<Text>,
  // The report's totals so far.
  grants: Int = 0,
  connections_losing_operations: Int = 0,
  features_disabled: Int = 0,
  progress: Progress? = none,  // This is none once the report is complete or abandoned.
  is_abandoned: Bool = false,
}

// A rename or a split always leaves some permission in the old one's place.
pub fn Migration.is_retirement(self) -> Bool {
  claim result == @replaced_by.is_empty()

  @replaced_by.is_empty()
}

pub data Progress { last_connection: Text, resumes: Moment }
pub data MigrationIndexes { resumes: store.Due, unfinished: store.Index<Text> }

pub MigrationIndexes is store.Indexes<Text, Migration> {
  fn add_keys(edit self, id: Text, migration: Migration) {
    @resumes.add(migration.progress?.resumes)
    if migration.progress is not none { @unfinished.add(id) }
  }
}

// The company, the employee, the migration and the connection.
pub type EffectKey = (Text, Text, Text, Text)

pub data Effect { app: Text, lost_operations: List<Text>, disabled_features: List<Text> }
pub data EffectIndexes { migration: store.Index<Text> }

pub EffectIndexes is store.Indexes<EffectKey, Effect> {
  fn add_keys(edit self, key: EffectKey, _effect: Effect) { @migration.add(key.2) }
}
