// Who may do what. Handlers don't test the caller themselves, but ask here.
import error
import server/saved_state { Tx }
import ./state { Connection, platform_role, State }

// Fails unless the user registered this publisher.
pub fn require_publisher(state: State, user: Str, publisher: Str) {
  claim succeeds == state.owns_publisher(user, publisher)

  if not state.publishers.has(publisher) { fail error.new(404) }
  if not state.owns_publisher(user, publisher) { fail error.forbidden(code: "not_the_publisher") }
}

// To anyone who doesn't work there, a company doesn't exist.
pub fn require_employee(state: State, user: Str, company: Str) {
  claim succeeds == state.employees.has((company, user))

  if not state.employees.has((company, user)) { fail error.new(404) }
}

// An administrator can add any member, so a member has to be able to leave.
pub fn require_may_remove(state: State, user: Str, company: Str, member: Str) {
  claim succeeds == (user == member or state.is_admin(user, company))

  if user != member { require_admin(state, user, company) }
}

pub fn require_admin(state: State, user: Str, company: Str) {
  claim succeeds == state.is_admin(user, company)

  require_employee(state, user, company)
  if not state.is_admin(user, company) { fail error.forbidden(code: "not_an_administrator") }
}

// Within a company, what's about an employee is for them and its administrators. These two read the
// rows themselves, so that a slip in the code's own lookups can't change them too.
pub spec fn may_list(state: State, user: Text, company: Text, employee: Text) -> Bool {
  state.employees.row((company, user)) is some(job) and (job.is_admin or user == employee)
}

// A connection is shown to its employee, their administrators, the app's publisher, and the
// platform, whose calendar and file servers enforce it.
pub spec fn may_read(state: State, user: Text, role: Int, connection: Connection) -> Bool {
  user == connection.employee
    or may_list(state, user, connection.company, connection.employee)
    or role >= platform_role
    or (state.apps.row(connection.app) is some(app)
      and state.publishers.row(app.publisher) is some(publisher)
      and publisher.owner == user)
}

// To anyone who may not read a connection, it doesn't exist.
pub fn visible_connection(state: State, user: Str, role: Int, id: Str) -> Connection {
  claim succeeds == (state.connections.row(id) is some(row) and may_read(state, user, role, row))
  claim if succeeds {
    state.connections.row(id) is some(row) and identical(row, result)
  }

  connection = error.found(state.connections.get(id))
  may_see = connection.employee == user
    or state.is_admin(user, connection.company)
    or role >= platform_role
    or (state.apps.get(connection.app) is some(app) and state.owns_publisher(user, app.publisher))
  if not may_see { fail error.not_found() }  // Its message has to be that of `found`, too.
  connection
}

// Other employees see only their own.
pub fn sees_all_connections(state: State, user: Str, company: Str) -> Bool {
  state.is_admin(user, company)
}

// Whether the user's list for a company may have a row that's about this job, which is a company
// and an employee. A list's keys already leave the others out, but a proof can't tell that of a
// page.
pub fn is_listed(state: State, user: Str, company: Str, job: (Str, Str)) -> Bool {
  claim if state.employees.has((company, user)) {
    result == (job.0 == company and may_list(state, user, company, job.1))
  }

  job.0 == company and (job.1 == user or sees_all_connections(state, user, company))
}

// Returns a connection for its employee to change.
pub fn own_connection(state: State, tx: Tx, id: Str) -> Connection {
  claim succeeds == (state.connections.row(id) is some(row) and row.employee == tx.user_id)
  claim if succeeds { result.employee == tx.user_id }

  connection = visible_connection(state, tx.user_id, tx.role, id)
  if connection.employee != tx.user_id { fail error.forbidden(code: "not_your_connection") }
  connection
}
