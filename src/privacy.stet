// Proves that a connection can't be noticed by asking for it by id. Nothing calls this code.
import error
import ./access
import ./connection_view { ConnectionView }
import ./connections
import ./state { State }

type Outcome = shown(ConnectionView) | refused(error.Error)

fn outcome(state: State, user: Str, role: Int, id: Str) -> Outcome {
  :shown(connections.shown_to(state, user, role, id) catch refusal { return :refused(refusal) })
}

// Removing a connection that the user may not read makes no difference to the reply or the refusal
// that they get for any id. So neither does making one, or changing one.
pub fn hidden_connection_changes_no_reply(
  edit state: State,
  user: Str,
  role: Int,
  asked_id: Str,
  hidden_id: Str,
) -> ProofOnly<Bool> fails nothing {
  claim result

  hidden = state.connections.get(hidden_id) else return proof_only(true)
  spec is_readable = access.may_read(state, user, role, hidden)
  before = outcome(state, user, role, asked_id)
  state.connections.remove(hidden_id)
  after = outcome(state, user, role, asked_id)
  proof_only(is_readable or identical(before, after))
}
