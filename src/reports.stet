// The report of what a migration did to each grant.
//
// A migration takes effect at once, but other writers wait for a change, so its report is written
// in batches. The first is part of the migration's own change, and a job does any others.
import server/http
import server/jobs
import server/saved_state { Tx }
import ./catalog { Catalog }
import ./standing { Standing }
import ./state { CatalogPair, database, Effect, Migration, Progress, State }

// A batch ends after this many connections, or once it has looked at this many operations.
const batch_connections = 1_000
const batch_operations = 100_000

pub fn add_job(edit router: http.Router<Text>) {
  router.background(
    () => jobs.when_due(database, s => s.migrations.times(it => it.resumes), resume)
  )
}

data Losses { operations: List<Text>, features: List<Text> }

fn losses(before: Standing, after: Standing) -> Losses {
  disabled = before.features.filter(it => before.is_enabled(it) and not after.is_enabled(it))
  Losses {
    operations: before.held().difference(after.held()).into_list().sorted(),
    features: disabled.map(feature => feature.name),
  }
}

// Reports on the next connections that are older than the migration.
fn write_batch(
  edit state: State,
  id: Str,
  edit migration: Migration,
  catalogs: CatalogPair,
  from: Progress,
) {
  whole = catalogs.before.meanings[migration.permission]
  keys =
    state.connections.all().after(from.last_connection).before(id).limit(batch_connections).keys()
  var work = 0
  migration.progress = none
  for at, key in keys {
    connection = state.connections.get(key) else panic("a key that was just listed has a row")
    work += connection.consent.agreed.size + connection.consent.withdrawn.size
    if connection.consent.agreed.has_any(whole) {
      standing = state.standing(connection)
      work += standing.features.sum(it => 1 + it.needs.size) + standing.ceilings.sum(it => it.size)
      lost = losses(standing.under(catalogs.before), standing.under(catalogs.after))
      migration.grants += 1
      if not lost.operations.is_empty() { migration.connections_losing_operations += 1 }
      migration.features_disabled += lost.features.size
      state.effects.insert((connection.company, connection.employee, id, key), Effect {
        app: connection.app,
        lost_operations: lost.operations,
        disabled_features: lost.features,
      })
    }

    if at + 1 == batch_connections or work >= batch_operations {
      migration.progress = Progress { last_connection: key, resumes: from.resumes + 1ms }
      return
    }
  }
}

// Saves a new migration, with as much of its report as fits in one batch, and returns its row.
pub fn begin(
  edit state: State,
  id: Str,
  take migration: Migration,
  catalogs: CatalogPair,
) -> ignorable Migration {
  write_batch(edit state, id, edit migration, catalogs, Progress {
    last_connection: "",
    resumes: migration.at,
  })

  if migration.progress is not none { state.report_catalogs.insert(id, catalogs) }
  state.migrations.insert(id, migration)
  migration
}

fn resume(edit state: State, edit _tx: Tx, id: Str) {
  var migration = state.migrations.get(id) else panic("a row that's due is there")
  from = migration.progress else panic("only an unfinished report is due")
  catalogs = state.report_catalogs.get(id) else panic("an unfinished report has its catalogs")
  write_batch(edit state, id, edit migration, catalogs, from)
  if migration.progress is none { state.report_catalogs.remove(id) }
  state.migrations.put(id, migration)
}
