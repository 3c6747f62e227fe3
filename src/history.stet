// Rows as they were at a migration. A long report is written after its migration, while grants go
// on changing, so a change sets aside the rows that it replaces until no report needs them.
import server/saved_state { Tx }
import server/store

// What a key held at this migration, and at any others since its previous version. If that was a
// row, `row_id` finds it in `Replaced`. Only older data has the `row` itself.
pub data Version<V> { migration: Text, row: V?, row_id: Text? = none }

// These are oldest first.
pub data Versions<V> { list: List<Version<V>> = [] }

fn Versions.at<V: Copy + Owned>(self, migration: Str) -> Version<V>? {
  @list.first_where(it => it.migration >= migration)
}

pub type History<K: store.SavedKey, V: Copy + Owned> = store.Table<K, Versions<V>>

// The versions' rows are kept apart, so that a change doesn't save all of a key's earlier ones
// again.
pub type Replaced<V: Copy + Owned> = store.Table<Text, V>

// Whether every version here is for a migration that came before this one.
pub spec fn is_older_than<K: store.SavedKey, V: Copy + Owned>(
  history: History<K, V>,
  migration: Text,
) -> Bool {
  every key: K {
    if history.row(key) is some(versions) {
      every version in versions.list { version.migration < migration }
    }
  }
}

// The row that this key had at a migration whose report is unfinished. `replaced` finds one that
// was set aside, by its id.
pub inline fn row_at<K: store.SavedKey, V: Copy + Owned, By: store.Indexes<K, V>>(
  history: History<K, V>,
  current: store.Table<K, V, store.InMemory, By>,
  migration: Str,
  key: K,
  replaced: fn(Text) -> V?,
) -> V? {
  // This copies one version at most, since a batch of a report counts only that as its work.
  found = history.read(key, versions => versions.at(migration))
  some(some(version)) = found else return current.get(key)
  if version.row_id is some(id) { replaced(id) } else { version.row }
}

// Sets aside each row that a change adds, edits or removes, if that's its first change since the
// latest migration. `pack` gives the form in which it's kept.
pub fn record<K: store.SavedKey, V: Copy + Owned + Equal, By: store.Indexes<K, V>, P: Copy + Owned>(
  edit history: History<K, V>,
  edit replaced: Replaced<P>,
  before: store.Table<K, V, store.InMemory, By>,
  after: store.Table<K, V, store.InMemory, By>,
  latest_migration: Str,
  edit tx: Tx,
  pack: fn(V) -> P,
) {
  claim every next: Text {
    if latest_migration < next and is_older_than(old history, next) { is_older_than(history, next) }
  }

  _ = after.all_changes(before, (key, row, _) => {
    invariant every next: Text {
      if latest_migration < next and is_older_than(old history, next) {
        is_older_than(history, next)
      }
    }

    var versions = history.get(key) else Versions<V> {}
    if versions.list.last()?.migration != latest_migration {
      var version = Version<V> { migration: latest_migration, row: none }
      if row is some(was) {
        id = tx.new_id()
        replaced.insert(id, pack(was))
        version.row_id = id
      }

      versions.list.push(version)
      history.put(key, versions)
    }

    true
  })
}

// A change drops up to this many rows of each table. What it leaves for later is harmless, since no
// report that's unfinished, or yet to come, reads it.
pub const forget_limit = 1_000

// Call this when no report on an earlier migration is unfinished.
pub fn forget_versions<K: store.SavedKey, V: Copy + Owned>(edit history: History<K, V>) {
  _ = history.remove_range(:all, limit: forget_limit)
}

// Ids rise with time, so a report reads only the rows whose ids are later than its migration's.
pub fn forget_rows<V: Copy + Owned>(edit replaced: Replaced<V>, oldest_unfinished: Text?) {
  range: store.Range<Text> = if oldest_unfinished is some(id) { :before(id) } else { :all }
  _ = replaced.remove_range(range, limit: forget_limit)
}
