// Writes that take access away. These come before reports: if what's kept for unfinished ones
// leaves no room, they're abandoned, oldest first.
import error
import tasks
import server/http { Request, Response }
import server/rules
import server/saved_state { Author, Edit }
import ./history { forget_limit }
import ./reports
import ./room
import ./state { database, State }

// Like `database.write`, but if there's no room for the change, this tries it again with more and
// more reports abandoned. Pass `takes_away: false` for a request that can't take anything away.
pub inline fn write(
  request: Request,
  caller: any Author,
  change: Edit<State, Response>,
  takes_away: Bool = true,
) -> Response {
  var through = "", was_stopped = false
  loop {
    // This is chosen first, so that writes which are refused together all choose the same reports.
    next = next_to_abandon(database.state(), through)
    response = save(request, caller, was_stopped, (state, tx) => {
      reply = change(edit state, edit tx)
      reports.abandon(edit state, edit tx, through)
      reply
    }) catch e {
      refusal = match e {
        error.Error(failure) => failure
        tasks.StopReport(stop) => {
          was_stopped = true
          error_for(stop)
        }
      }

      if not takes_away or not is_for_room(refusal) { fail refusal }
      further = next else next_to_abandon(database.state(), through)
      if further is some(id) { through = id }

      // Reports are abandoned in the write's own change, so that none is lost to a write that's
      // refused anyway. But that frees nothing before it runs, and only so many rows.
      kept = database.state().history.size()
      if (was_stopped and kept > 0) or (further is none and kept > forget_limit) {
        abandon_now(through)
      } else if further is none {
        fail refusal
      }

      continue
    }

    if takes_away { keep_room_to_sign_in() }
    return response
  }
}

// While memory is short, the runtime stops a large change before the store sees it. So while a
// report waits, the change has a task of its own, whose stop fails with a `tasks.StopReport`.
inline fn save(
  request: Request,
  caller: any Author,
  was_stopped: Bool,
  change: Edit<State, Response>,
) -> Response {
  // The stop used up the request's one write, so this doesn't record its idempotency key.
  if was_stopped { return tasks.isolated(() => database.change(caller, change)) }

  if room.measure().for_reports or not has_room_to_give(database.state()) {
    return database.write(request, caller, change)
  }

  tasks.isolated(() => database.write(request, caller, change))
}

fn has_room_to_give(state: State) -> Bool {
  state.unfinished_after("") is not none or state.history.size() > 0
}

fn error_for(stop: tasks.StopReport) -> error.Error {
  if stop.had_side_effect { return error.new(500).as_partly_done() }
  if stop.reason is :memory { error.new(507, code: "memory") } else { error.new(500) }
}

fn is_for_room(e: error.Error) -> Bool {
  (e.status == 507 or e.status == 413) and e.had_no_effect()
}

// How far to abandon reports next: just far enough to drop another row, or else all the way. It's
// none if `through` already covers every migration.
fn next_to_abandon(state: State, through: Str) -> Text? {
  latest = try state.migrations.all().after(through).reversed().limit(1).keys().max()
  oldest = state.unfinished_after(through) else return latest
  state.history.first_after(oldest) else latest
}

// Abandons reports, and goes on making changes until one finds nothing more to drop.
fn abandon_now(through: Str) {
  loop {
    kept = database.state().history.size()
    database.change(rules.no_caller(), (state, tx) => {
      reports.abandon(edit state, edit tx, through)
      tx.allow_when_full()
    })

    if database.state().history.size() >= kept { return }
  }
}

// However full it is, the store accepts a change that makes a large row slightly larger. So it
// doesn't refuse every write whose history has no room.
fn keep_room_to_sign_in() {
  while database.state().history.first_after("") is some(first) and not room.measure().for_history {
    // The write is saved, so its caller mustn't be told that it failed.
    abandon_now(first) catch e {
      Log.line("couldn't drop the rows that are kept for reports: {e}")
      return
    }
  }
}
