// One table's rows as they were at a migration. A long report is written after its migration, while
// grants go on changing, so a change sets aside the rows that it replaces until no report needs
// them.
import server/saved_state { Tx }
import server/store

// What a key held at this migration, and at any others since its previous version.
pub data Version<V> {
  migration: Text,
  row: V?,               // This is none, except in old data (state/old_data.stet).
  row_id: Text? = none,  // This finds the row that was set aside, if the key had one.
}

// These are oldest first.
pub data Versions<V> { list: List<Version<V>> = [] }

fn Versions.at<V: Copy + Owned>(self, migration: Str) -> Version<V>? {
  @list.first_where(it => it.migration >= migration)
}

// Rows that were set aside, by ids of their own.
pub type SetAside<P: Copy + Owned> = store.Table<Text, P>

// The history of a table with keys K and rows V, which are set aside in the form P.
pub data History<K: store.SavedKey, V: Copy + Owned + Equal, P: Copy + Owned> {
  versions: store.Table<K, Versions<V>> = store.Table(),
  // These are kept apart, so that a change doesn't save all of a key's earlier rows again.
  rows: SetAside<P> = store.Table(),
}

// A form in which rows are set aside. It names its History's two tables in the store.
pub trait KeptRow {
  const versions_table: Str
  const rows_table: Str
}

pub History<K: store.SavedKey + store.Row, V: Copy + Owned + Equal + store.Row, P: KeptRow + Copy + Owned + store.Row> is store.Tables {
  versions as store.named(P.versions_table)
  rows as store.named(P.rows_table)
}

// Whether every version here is for a migration that came before this one.
pub spec fn History.is_older_than(self, migration: Text) -> Bool {
  every key: K {
    if @versions.row(key) is some(versions) {
      every version in versions.list { version.migration < migration }
    }
  }
}

// The row that this key had at a migration whose report is unfinished. `restore` returns one that
// was set aside, given its id.
pub inline fn History.find<K, V, P, By: store.Indexes<K, V>>(
  self,
  current: store.Table<K, V, store.InMemory, By>,
  migration: Str,
  key: K,
  restore: fn(Text) -> V?,
) -> V? {
  // This copies one version at most, since a batch of a report counts only that as its work.
  found = @versions.read(key, versions => versions.at(migration))
  some(some(version)) = found else return current.get(key)
  if version.row_id is some(id) { restore(id) } else { version.row }
}

// The same for a table whose rows are set aside as they are.
pub inline fn row_at<K: store.SavedKey, V: Copy + Owned + Equal, By: store.Indexes<K, V>>(
  history: History<K, V, V>,
  current: store.Table<K, V, store.InMemory, By>,
  migration: Str,
  key: K,
) -> V? {
  history.find(current, migration, key, id => history.rows.get(id))
}

pub fn History.size(self) -> Int { @versions.size() + @rows.size() }

// The id of the first row that was set aside after this id.
pub fn History.first_after(self, id: Str) -> Text? { first_after(@rows, id) }

pub fn first_after<P: Copy + Owned>(rows: SetAside<P>, id: Str) -> Text? {
  rows.all().after(id).limit(1).keys().min()
}

// The reports that a change leaves unfinished, by their migrations' ids.
pub data Unfinished {
  oldest: Text,
  is_oldest_new: Bool,  // Whether this change makes that migration.
  latest_migration: Text,
}

// A change drops up to this many rows of each table. What it leaves for later is harmless, since no
// report that's unfinished, or yet to come, reads it.
pub const forget_limit = 1_000

// Follows a change of the table from `before` to `after`. It drops what no report needs any more,
// and sets aside what one does. `pack` gives the form in which a row is kept.
pub fn History.update<K, V, P, By: store.Indexes<K, V>>(
  edit self,
  before: store.Table<K, V, store.InMemory, By>,
  after: store.Table<K, V, store.InMemory, By>,
  unfinished: Unfinished?,
  edit tx: Tx,
  pack: fn(V) -> P,
) {
  claim every next: Text {
    if (unfinished is not some(reports) or reports.latest_migration < next)
        and (old self).is_older_than(next) {
      @is_older_than(next)
    }
  }

  forget_rows(edit @rows, unfinished)

  // No version is for a migration that this change makes.
  if unfinished is not some(reports) or reports.is_oldest_new {
    _ = @versions.remove_range(:all, limit: forget_limit)
  }

  if unfinished is some(reports) {
    @record(before, after, reports.latest_migration, edit tx, pack)
  }
}

// Ids rise with time, so a report reads only the rows whose ids are later than its migration's.
pub fn forget_rows<P: Copy + Owned>(edit rows: SetAside<P>, unfinished: Unfinished?) {
  range: store.Range<Text> = if unfinished is some(it) { :before(it.oldest) } else { :all }
  _ = rows.remove_range(range, limit: forget_limit)
}

// Sets aside each row that a change adds, edits or removes, if that's its first change since the
// latest migration.
fn History.record<K, V, P, By: store.Indexes<K, V>>(
  edit self,
  before: store.Table<K, V, store.InMemory, By>,
  after: store.Table<K, V, store.InMemory, By>,
  latest_migration: Str,
  edit tx: Tx,
  pack: fn(V) -> P,
) {
  claim every next: Text {
    if latest_migration < next and (old self).is_older_than(next) { @is_older_than(next) }
  }

  _ = after.all_changes(before, (key, row, _) => {
    invariant every next: Text {
      if latest_migration < next and (old self).is_older_than(next) { @is_older_than(next) }
    }

    var versions = @versions.get(key) else Versions<V> {}
    if versions.list.last()?.migration != latest_migration {
      var version = Version<V> { migration: latest_migration, row: none }
      if row is some(was) {
        id = tx.new_id()
        @rows.insert(id, pack(was))
        version.row_id = id
      }

      versions.list.push(version)
      @versions.put(key, versions)
    }

    true
  })
}
