// What only the history that earlier builds wrote needs. They set rows aside in two other ways:
//
// - The first kept each row inside its version, as `history.Version.row`. Such a row is read where
//   it is, and is dropped with its version.
// - The next kept whole copies of connections, in a table of their own. Those are packed at the
//   start. That can fail on a full server, so any that are left are still read, counted and
//   dropped.
part of state

// The history of connections. It acts as `packed` alone would, but that it covers whole copies too.
pub type ConnectionHistory {
  packed: History<Text, Connection, PackedConnection> = History {},
  whole_copies: SetAside<Connection> = store.Table(),
}

pub ConnectionHistory is store.Tables {
  packed as store.flat
  whole_copies as "replaced_connections"
}

fn ConnectionHistory.size(self) -> Int { @packed.size() + @whole_copies.size() }

fn ConnectionHistory.first_after(self, id: Str) -> Text? {
  [@packed.first_after(id), history.first_after(@whole_copies, id)].filter_map(first => first).min()
}

inline fn ConnectionHistory.find(
  self,
  current: Connections,
  migration: Str,
  id: Str,
  unpack: fn(PackedConnection) -> Connection,
) -> Connection? {
  @packed.find(current, migration, id, row_id => {
    unpack(@packed.rows.get(row_id) else return @whole_copies.get(row_id))
  })
}

inline fn ConnectionHistory.update(
  edit self,
  before: State,
  after: Connections,
  unfinished: Unfinished?,
  edit tx: Tx,
) {
  history.forget_rows(edit @whole_copies, unfinished)
  @packed.update(before.connections, after, unfinished, edit tx, it => it.pack(before.catalog()))
}

fn State.has_old_copies(self) -> Bool { @history.connections.whole_copies.size() > 0 }

fn State.pack_some_old_copies(edit self) {
  catalog = @catalog()
  for (id, connection) in @history.connections.whole_copies.remove_range(:all, limit: 100) {
    @history.connections.packed.rows.insert(id, connection.pack(catalog))
  }
}

// Call this at the start. An earlier build's copies may have filled the server, and their reports
// would then be abandoned for room that they don't need.
pub fn pack_old_copies() {
  while database.state().has_old_copies() {
    database.change(rules.no_caller(), (state, tx) => {
      state.pack_some_old_copies()
      tx.allow_when_full()
    }) catch e {
      Log.line("couldn't pack the connections that are kept for reports: {e}")
      return
    }
  }
}
