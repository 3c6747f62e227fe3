// Proves that a connection can't be noticed by asking for it by id, and that a decision can't be
// noticed from a connection that it isn't for. Nothing calls this code.
import error
import ./access
import ./connection_view { ConnectionView }
import ./connections
import ./state { Connection, Decision, State }

type Outcome = shown(ConnectionView) | refused(error.Error)

fn outcome(state: State, user: Str, role: Int, id: Str) -> Outcome {
  :shown(connections.shown_to(state, user, role, id) catch refusal { return :refused(refusal) })
}

// Removing a connection that the user may not read makes no difference to the reply or the refusal
// that they get for any id. So neither does making one, or changing one.
pub fn hidden_connection_changes_no_reply(
  edit state: State,
  user: Str,
  role: Int,
  asked_id: Str,
  hidden_id: Str,
) -> ProofOnly<Bool> fails nothing {
  claim result

  hidden = state.connections.get(hidden_id) else return proof_only(true)
  spec is_readable = access.may_read(state, user, role, hidden)
  before = outcome(state, user, role, asked_id)
  state.connections.remove(hidden_id)
  after = outcome(state, user, role, asked_id)
  proof_only(is_readable or identical(before, after))
}

// Making, replacing or deleting a decision for another company, app or department makes no
// difference to a connection's standing, from which its reply is worked out.
pub fn other_decision_changes_no_standing(
  edit state: State,
  connection: Connection,
  key: (Text, Text, Text),
  decision: Decision?,
) -> ProofOnly<Bool> fails nothing {
  claim result

  (company, app, department) = key
  employee =
    state.employees.get((connection.company, connection.employee)) else return proof_only(true)
  is_its_own = company == connection.company
    and app == connection.app
    and (department == employee.department or department == "*")
  before = state.standing(connection)
  if decision is some(made) { state.decisions.put(key, made) } else { state.decisions.remove(key) }
  after = state.standing(connection)
  proof_only(is_its_own or identical(before, after))
}
