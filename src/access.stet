// Who may do what. Handlers don't test the caller themselves, but ask here.
import error
import server/saved_state { Tx }
import ./state { Connection, platform_role, State }

// Fails unless the user registered this publisher.
pub fn require_publisher(state: State, user: Str, publisher: Str) {
  claim succeeds == state.owns_publisher(user, publisher)

  if not state.publishers.has(publisher) { fail error.new(404) }
  if not state.owns_publisher(user, publisher) { fail error.forbidden(code: "not_the_publisher") }
}

// To anyone who doesn't work there, a company doesn't exist.
pub fn require_employee(state: State, user: Str, company: Str) {
  claim succeeds == state.employees.has((company, user))

  if not state.employees.has((company, user)) { fail error.new(404) }
}

// An administrator can add any member, so a member has to be able to leave.
pub fn require_may_remove(state: State, user: Str, company: Str, member: Str) {
  if user != member { require_admin(state, user, company) }
}

pub fn require_admin(state: State, user: Str, company: Str) {
  claim succeeds == state.is_admin(user, company)

  require_employee(state, user, company)
  if not state.is_admin(user, company) { fail error.forbidden(code: "not_an_administrator") }
}

// A connection is shown to its employee, their administrators, the app's publisher, and the
// platform, whose calendar and file servers enforce it. To anyone else it doesn't exist.
pub fn visible_connection(state: State, user: Str, role: Int, id: Str) -> Connection {
  connection = error.found(state.connections.get(id))
  may_see = connection.employee == user
    or state.is_admin(user, connection.company)
    or role >= platform_role
    or (state.apps.get(connection.app) is some(app) and state.owns_publisher(user, app.publisher))
  if not may_see { fail error.new(404) }
  connection
}

// Other employees see only their own.
pub fn sees_all_connections(state: State, user: Str, company: Str) -> Bool {
  state.is_admin(user, company)
}

// Returns a connection for its employee to change.
pub fn own_connection(state: State, tx: Tx, id: Str) -> Connection {
  claim if succeeds { result.employee == tx.user_id }

  connection = visible_connection(state, tx.user_id, tx.role, id)
  if connection.employee != tx.user_id { fail error.forbidden(code: "not_your_connection") }
  connection
}
