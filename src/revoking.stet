// Writes that take access away. These come before reports: if what's kept for unfinished ones
// leaves no room, they're abandoned, oldest first.
import error
import tasks
import server/http { Request, Response }
import server/rules
import server/saved_state { Author, Edit }
import ./history { forget_limit }
import ./reports { Cutoff }
import ./room
import ./state { database, State }

// Like `database.write`, but if there's no room for the change, this tries it again with more and
// more reports abandoned. Pass `takes_away: false` for a request that can't take anything away.
pub inline fn write(
  request: Request,
  caller: any Author,
  change: Edit<State, Response>,
  takes_away: Bool = true,
) -> Response {
  var attempt = Attempt {}
  loop {
    // This is chosen first, so that writes which are refused together all choose the same reports.
    planned = next_cutoff(database.state(), attempt.cutoff)
    response = try_once(request, caller, edit attempt, change) catch refusal {
      if takes_away and is_for_room(refusal) and make_room(edit attempt, planned) { continue }
      fail refusal
    }

    if takes_away { keep_room_to_sign_in() }
    return response
  }
}

// What the next try of a write knows from the earlier ones.
data Attempt {
  cutoff: Cutoff? = none,     // How far it abandons reports, if at all.
  was_stopped: Bool = false,  // Whether the runtime has stopped a try before the store saw it.
}

// Reports are abandoned in the write's own change, so that none is lost to a write that's refused
// anyway.
inline fn try_once(
  request: Request,
  caller: any Author,
  edit attempt: Attempt,
  change: Edit<State, Response>,
) -> Response {
  save(request, caller, attempt.was_stopped, (state, tx) => {
    reply = change(edit state, edit tx)
    if attempt.cutoff is some(cutoff) { reports.abandon(edit state, edit tx, cutoff) }
    reply
  }) catch tasks.StopReport(stop) {
    attempt.was_stopped = true
    fail error_for(stop)
  }
}

// While memory is short, the runtime stops a large change before the store sees it. So while a
// report waits, the change has a task of its own, whose stop fails with a `tasks.StopReport`.
inline fn save(
  request: Request,
  caller: any Author,
  was_stopped: Bool,
  change: Edit<State, Response>,
) -> Response {
  // The stop used up the request's one write, so this doesn't record its idempotency key.
  if was_stopped { return tasks.isolated(() => database.change(caller, change)) }

  if room.measure().for_reports or not has_room_to_give(database.state()) {
    return database.write(request, caller, change)
  }

  tasks.isolated(() => database.write(request, caller, change))
}

fn has_room_to_give(state: State) -> Bool {
  state.unfinished_after("") is not none or state.history.size() > 0
}

fn error_for(stop: tasks.StopReport) -> error.Error {
  if stop.had_side_effect { return error.new(500).as_partly_done() }
  if stop.reason is :memory { error.new(507, code: "memory") } else { error.new(500) }
}

fn is_for_room(e: error.Error) -> Bool {
  (e.status == 507 or e.status == 413) and e.had_no_effect()
}

// Moves the attempt's cutoff on, after a try that lacked room. Returns false if another try would
// have no more.
fn make_room(edit attempt: Attempt, planned: Cutoff?) -> Bool {
  further = planned else next_cutoff(database.state(), attempt.cutoff)
  cutoff = further else attempt.cutoff else return false  // There has never been a migration.
  attempt.cutoff = cutoff
  if must_drop_first(database.state().history.size(), attempt.was_stopped, further is none) {
    abandon_now(cutoff)
    return true
  }

  further is not none
}

// Whether the rows that are kept have to be dropped before the next try. A write's own change frees
// nothing until it has run, which is no help to one that was stopped, and it drops only so many.
fn must_drop_first(kept: Int, was_stopped: Bool, has_tried_all_reports: Bool) -> Bool {
  (was_stopped and kept > 0) or (has_tried_all_reports and kept > forget_limit)
}

// The cutoff to try after this one. It's the id of the next row that's kept for a report, which is
// just far enough to drop that row. With no such row it's the latest migration's id, and if the
// cutoff already covers that, it's none.
fn next_cutoff(state: State, cutoff: Cutoff?) -> Cutoff? {
  covered = cutoff else ""  // Every id comes after "".
  latest = try state.migrations.all().after(covered).reversed().limit(1).keys().max()
  oldest = state.unfinished_after(covered) else return latest
  state.history.first_after(oldest) else latest
}

// Abandons reports, and goes on making changes until one finds nothing more to drop.
fn abandon_now(cutoff: Cutoff) {
  loop {
    kept = database.state().history.size()
    database.change(rules.no_caller(), (state, tx) => {
      reports.abandon(edit state, edit tx, cutoff)
      tx.allow_when_full()
    })

    if database.state().history.size() >= kept { return }
  }
}

// However full it is, the store accepts a change that makes a large row slightly larger. So it
// doesn't refuse every write whose history has no room.
fn keep_room_to_sign_in() {
  while database.state().history.first_after("") is some(first) and not room.measure().for_history {
    // The write is saved, so its caller mustn't be told that it failed.
    abandon_now(first) catch e {
      Log.line("couldn't drop the rows that are kept for reports: {e}")
      return
    }
  }
}
