// The report of what a migration did to each grant.
//
// A migration takes effect at once, but other writers wait for a change, so its report is written
// in batches. The first is part of the migration's own change, and a job does any others. Each
// reads the rows as they were at the migration. None is written while memory is short.
import tasks
import server/http
import server/jobs
import server/saved_state { Tx }
import server/store
import ./effects {
  ignores_other_lines, is_true_of, is_true_of_rows, line_for, reads_current_rows, Transition,
  transition_of,
}
import ./room
import ./state { database, EffectKey, Migration, Progress, starts_from_current_rows, State }

// A batch ends after this many connections, or once it has looked at this many operations.
const batch_connections = 1_000
const batch_operations = 100_000

pub fn add_job(edit router: http.Router<Text>) {
  router.background(() => {
    while tasks.may_wait() {
      if is_full() { wait_for_room() } else { write_until_full() }
    }
  })
}

fn is_full() -> Bool { not room.measure().for_reports }

fn wait_for_room() {
  Log.line("memory is too full for reports, so any that are unfinished wait. Raise STET_MEMORY")
  while is_full() and tasks.sleep(1s) is :woke {}
}

fn write_until_full() {
  tasks.cancel_when(
    () => jobs.when_due(database, s => s.migrations.times(it => it.resumes), resume),
    () => { _ = store.on_sync.wait_until(forever, is_full) },
  )
}

// Whether each line that's new since `before` is in this migration's report, and is true of a
// connection that had agreed to the permission.
pub spec fn has_true_lines(state: State, before: State, id: Text, transition: Transition) -> Bool {
  every key: EffectKey {
    if state.effects.row(key) is some(effect) and before.effects.row(key) is none {
      key.2 == id
        and before.connection_at(id, key.3) is some(connection)
        and connection.consent.agreed.has_any(transition.migrated)
        and is_true_of(effect, before, id, connection, transition)
    }
  }
}

// Whether the only lines that differ are new ones in this migration's report, each filed under its
// connection's employee.
pub spec fn only_files_lines(state: State, before: State, id: Text) -> Bool {
  every key: EffectKey {
    identical(state.effects.row(key), before.effects.row(key))
      or (key.2 == id
        and before.effects.row(key) is none
        and before.owner_at(id, key.3) == some((key.0, key.1)))
  }
}

// Whether a report's totals have gone up by just what the new lines add up to.
spec fn totals_follow(
  state: State,
  before: State,
  migration: Migration,
  earlier: Migration,
) -> Bool {
  state.effects.sum_change(before.effects, _ => 1) == migration.grants - earlier.grants
    and state.effects.sum_change(before.effects, it => if it.lost_operations.is_empty() {
      0
    } else {
      1
    }) == migration.connections_losing_operations - earlier.connections_losing_operations
    and state.effects.sum_change(before.effects, it => it.disabled_features.size)
      == migration.features_disabled - earlier.features_disabled
}

// Whether each grant after `from` that's older than the migration has a line, as far as the report
// has got.
pub spec fn skips_none(
  state: State,
  id: Text,
  migration: Migration,
  transition: Transition,
  from: Text,
) -> Bool {
  every key: Text {
    if state.connection_at(id, key) is some(connection)
        and from < key < id
        and (migration.progress is not some(progress) or key <= progress.last_connection)
        and connection.consent.agreed.has_any(transition.migrated) {
      state.effects.row((connection.company, connection.employee, id, key)) is not none
    }
  }
}

// Whether a report's first batch has a true line for each grant that it reached, and no others.
// Unlike the specs above, this reads the tables themselves, and not what was set aside from them.
pub spec fn starts_truly(
  state: State,
  before: State,
  id: Text,
  migration: Migration,
  transition: Transition,
) -> Bool {
  (every key: EffectKey {
    if state.effects.row(key) is some(effect) and before.effects.row(key) is none {
      key.2 == id
        and before.connections.row(key.3) is some(connection)
        and connection.consent.agreed.has_any(transition.migrated)
        and is_true_of_rows(effect, before, connection, transition)
    }
  })
    and every key: Text {
      if before.connections.row(key) is some(connection)
          and "" < key < id
          and (migration.progress is not some(progress) or key <= progress.last_connection)
          and connection.consent.agreed.has_any(transition.migrated) {
        state.effects.row((connection.company, connection.employee, id, key)) is not none
      }
    }
}

// Reports on up to `count` more connections that are older than the migration.
fn write_batch(
  edit state: State,
  id: Str,
  edit migration: Migration,
  transition: Transition,
  from: Progress,
  count: Int,
) {
  claim has_true_lines(state, old state, id, transition)
  claim only_files_lines(state, old state, id)
  claim totals_follow(state, old state, migration, old migration)
  claim migration.permission == old migration.permission
    and migration.replaced_by == old migration.replaced_by
  claim skips_none(state, id, migration, transition, from.last_connection)

  var last = copy from.last_connection, work = 0
  for _ in 0..count {
    // The lines so far are true and counted, and none is missing up to `last`.
    invariant has_true_lines(state, old state, id, transition)
    invariant only_files_lines(state, old state, id)
    invariant totals_follow(state, old state, migration, old migration)
    invariant every key: Text {
      if state.connection_at(id, key) is some(done)
          and from.last_connection < key <= last
          and done.consent.agreed.has_any(transition.migrated) {
        state.effects.row((done.company, done.employee, id, key)) is not none
      }
    }

    if work >= batch_operations { break }
    last = state.next_connection_at(id, last) else {
      migration.progress = none
      return
    }

    connection = state.connection_at(id, last) else continue  // It ended before the migration.
    work += connection.consent.agreed.size + connection.consent.withdrawn.size
    if connection.consent.agreed.has_any(transition.migrated) {
      (effect, line_work) = line_for(state, id, connection, transition)
      proof ignores_other_lines(effect, state, old state, id, connection, transition)
      work += line_work
      migration.grants += 1
      if not effect.lost_operations.is_empty() { migration.connections_losing_operations += 1 }
      migration.features_disabled += effect.disabled_features.size
      state.effects.insert((connection.company, connection.employee, id, last), effect)
    }
  }

  // `jobs.when_due` saves a step only if it gives its row another time. The next batch shouldn't
  // wait, so that time is barely later.
  migration.progress = Progress { last_connection: last, resumes: from.resumes + 1ms }
}

// Saves a new migration, with the first batch of its report if there's room, and returns its row.
pub fn begin(
  edit state: State,
  id: Str,
  take migration: Migration,
  transition: Transition,
  has_room: Bool,
) -> ignorable Migration {
  claim (old state).migrations.row(id) is none
  claim state.migrations.differs_only_at((old state).migrations, id)
  claim state.migrations.row(id) is some(saved) and identical(saved, result)
  claim result.permission == migration.permission and result.replaced_by == migration.replaced_by
  claim has_true_lines(state, old state, id, transition)
  claim only_files_lines(state, old state, id)
  claim totals_follow(state, old state, result, migration)
  claim skips_none(state, id, result, transition, "")
  claim if (old state).has_valid_history() {
    starts_truly(state, old state, id, result, transition)
  }

  if not state.migrations.all().from(id).limit(1).keys().is_empty() {
    panic("a new id is later than every other")
  }

  proof if state.has_valid_history() {
    starts_from_current_rows(state, id)
    reads_current_rows(state, id, transition)
  }

  // Without room, an empty batch writes no line, but still records where the job is to start.
  start = Progress { last_connection: "", resumes: migration.at }
  count = if has_room { batch_connections } else { 0 }
  write_batch(edit state, id, edit migration, transition, start, count)
  state.migrations.insert(id, migration)
  migration
}

fn resume(edit state: State, edit _tx: Tx, id: Str) {
  // It goes on from where the last batch ended.
  claim (old state).migrations.row(id) is some(earlier)
    and earlier.progress is some(last)
    and state.migrations.row(id) is some(later)
    and totals_follow(state, old state, later, earlier)
    and if transition_of(old state, id, earlier) returns transition {
      has_true_lines(state, old state, id, transition)
        and skips_none(state, id, later, transition, last.last_connection)
    }

  var migration = state.migrations.get(id) else panic("a row that's due is there")
  from = migration.progress else panic("only an unfinished report is due")
  transition = transition_of(state, id, migration)
  write_batch(edit state, id, edit migration, transition, from, batch_connections)
  state.migrations.put(id, migration)
}

// A point in time, given as the id of a migration or of a row that was set aside. Either will do,
// since both come from `tx.new_id`, whose ids rise with time.
pub type Cutoff = Text

// Gives up the unfinished reports on the migrations up to the cutoff. The same change begins to
// drop what was set aside for them alone.
pub fn abandon(edit state: State, edit tx: Tx, cutoff: Cutoff) {
  // Each keeps its totals and is marked, so that it can't pass for a complete one.
  claim every id: Text {
    identical(state.migrations.row(id), (old state).migrations.row(id))
      or (id <= cutoff
        and (old state).migrations.row(id) is some(earlier)
        and earlier.progress is not none
        and state.migrations.row(id) is some(later)
        and identical(later, Migration { ..earlier, progress: none, is_abandoned: true }))
  }

  for id in state.migrations.all_by(it => it.unfinished).through(cutoff).keys() {
    migration = state.migrations.get(id) else panic("a key that was listed has a row")
    state.migrations.put(id, Migration { ..migration, progress: none, is_abandoned: true })
    tx.log_after_commit(
      "the report on migration {id} is abandoned, to make room for taking access away. Raise STET_MEMORY"
    )
  }
}
