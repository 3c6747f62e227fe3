// The routes by which the platform renames, splits and retires permissions.
import error
import json { Json }
import server/http { Created, Reply, Request, Response, Staff }
import server/verbs { Verbs }
import ./catalog { Change, Part }
import ./names { Name }
import ./paging { Wanted }
import ./state { database, Migration }

pub fn add_routes(edit router: http.Router<Text>) {
  router.write("POST /permissions/:name/rename", rename)
  router.write("POST /permissions/:name/split", split)
  router.write("POST /permissions/:name/retire", retire)
  router.read("GET /migrations", list)
  router.read("GET /migrations/:id", show)
}

data MigrationView is Json { id: Text, at: Moment, permission: Text, replaced_by: List<Text> }

fn view(id: Str, migration: Migration) -> MigrationView {
  Migration { at, permission, replaced_by } = migration
  MigrationView { id, at, permission, replaced_by }
}

fn migrate(caller: Staff<Text>, request: Request, name: Str, change: Change) -> Response {
  database.write(request, caller, (state, tx) => {
    before = state.catalog()
    whole = error.found(before.meanings.get(name))
    after = before.migrated(name, change) catch refusal { fail refusal.error() }
    migration = Migration {
      at: tx.now,
      permission: name,
      replaced_by: after.permissions_for(whole),
    }

    id = tx.new_id()
    state.migrations.insert(id, migration)
    state.set_catalog(after)
    Created(view(id, migration)).respond()
  })
}

data Rename is Json { to: Name }

fn rename(caller: Staff<Text>, request: Request, name: Str, wanted: Rename) -> Response {
  migrate(caller, request, name, :rename(wanted.to))
}

data NewPart { name: Name, operations: List<Name> }
data Split is Json { into: List<NewPart> }

fn split(caller: Staff<Text>, request: Request, name: Str, wanted: Split) -> Response {
  parts = wanted.into.map(part => Part { name: part.name, operations: Set.of(part.operations) })
  migrate(caller, request, name, :split(parts))
}

fn retire(caller: Staff<Text>, request: Request, name: Str) -> Response {
  migrate(caller, request, name, :retire)
}

fn list(_: Staff<Text>, request: Request, wanted: Wanted) -> Response {
  paging.respond(database.read(request, state => {
    state.migrations.all().page(wanted.from, wanted.limit, (id, migration) => view(id, migration))
  }))
}

fn show(_: Staff<Text>, request: Request, id: Str) -> MigrationView {
  database.read(request, state => view(id, error.found(state.migrations.get(id))))
}
