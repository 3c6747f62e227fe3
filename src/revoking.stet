// Writes that take access away. These come before reports: if what's set aside for unfinished ones
// leaves no room, they're abandoned, oldest first.
import error
import server/http { Request, Response }
import server/rules
import server/saved_state
import ./reports
import ./room
import ./state { database, State }

// Like `database.write`. If the store has no room for the change, this tries it again, with more
// and more reports abandoned in that same change. So none is lost to a write that's refused anyway.
// Pass `takes_away: false` for a request to such a route that can't take anything away.
pub inline fn write(
  request: Request,
  caller: any saved_state.Author,
  change: saved_state.Edit<State, Response>,
  takes_away: Bool = true,
) -> Response {
  var through = ""
  loop {
    // This is chosen first, so that writes which are refused together all choose the same reports.
    next = next_to_abandon(database.state(), through)
    response = database.write(request, caller, (state, tx) => {
      reply = change(edit state, edit tx)
      reports.abandon(edit state, edit tx, through)
      reply
    }) catch e {
      if not takes_away or not is_for_room(e) { fail e }
      if (next else next_to_abandon(database.state(), through)) is some(further) {
        through = further
      } else if database.state().has_long_history() {
        abandon_now(through)  // One change may have been unable to free enough.
      } else {
        fail e
      }

      continue
    }

    if takes_away { keep_room_to_sign_in() }
    return response
  }
}

fn is_for_room(e: error.Error) -> Bool {
  (e.status == 507 or e.status == 413) and e.had_no_effect()
}

// How far to abandon reports next: just far enough to drop another row, or else all the way. It's
// none if `through` already covers every migration.
fn next_to_abandon(state: State, through: Str) -> Text? {
  latest = try state.migrations.all().after(through).reversed().limit(1).keys().max()
  oldest = state.unfinished_after(through) else return latest
  state.set_aside_after(oldest) else latest
}

fn abandon_now(through: Str) {
  database.change(rules.no_caller(), (state, tx) => {
    reports.abandon(edit state, edit tx, through)
    tx.allow_when_full()
  })
}

// However full it is, the store accepts a change that makes a large row slightly larger. So it
// doesn't refuse every write whose history has no room.
fn keep_room_to_sign_in() {
  while database.state().set_aside_after("") is some(first) and not room.measure().for_history {
    // The write is saved, so its caller mustn't be told that it failed.
    abandon_now(first) catch e {
      Log.line("couldn't drop the rows that are kept for reports: {e}")
      return
    }
  }
}
