// The routes for connections. A connection is one employee's use of one app at one company.
import error
import json { Json }
import server/http { Created, Reply, Request, Response, SignedIn }
import server/saved_state { Tx }
import server/store
import server/verbs { Verbs }
import ./access
import ./catalog { Operations }
import ./connection_view { ConnectionView, view }
import ./consent { Consent }
import ./features { declared_by }
import ./names { Name }
import ./paging { Wanted }
import ./permissions
import ./revoking
import ./state { Connection, database, State }
import ./writes { NoBody }

const max_connections_per_employee = 500

pub fn add_routes(edit router: http.Router<Text>) {
  router.write("POST /companies/:company/connections", connect)
  router.read("GET /connections/:id", show)
  router.read("GET /companies/:company/connections", list)
  router.write("POST /connections/:id/agree", agree)
  router.write("POST /connections/:id/withdraw", withdraw)
  router.write("DELETE /connections/:id", disconnect)
}

fn show(caller: SignedIn<Text>, request: Request, id: Str) -> ConnectionView {
  claim before shown_to(_, user, role, _) { user == caller.id and role == caller.role }

  database.read(request, state => shown_to(state, caller.id, caller.role, id))
}

pub fn shown_to(state: State, user: Str, role: Int, id: Str) -> ConnectionView {
  claim succeeds
    == (state.connections.row(id) is some(row) and access.may_read(state, user, role, row))
  claim if succeeds {
    state.connections.row(id) is some(row) and result.is_about(row)
  }

  view(state, id, access.visible_connection(state, user, role, id))
}

fn list(caller: SignedIn<Text>, request: Request, company: Str, wanted: Wanted) -> Response {
  claim before listed_for(_, user, _, _) { user == caller.id }

  paging.respond(database.read(request, state => listed_for(state, caller.id, company, wanted)))
}

fn listed_for(state: State, user: Str, company: Str, wanted: Wanted) -> store.Page<ConnectionView> {
  claim succeeds == state.employees.has((company, user))
  claim if succeeds {
    every item in result.items {
      item.company == company and access.may_list(state, user, company, item.employee)
    }
  }

  access.require_employee(state, user, company)
  rows = state.connections.all_by(it => it.employee)
  visible = if access.sees_all_connections(state, user, company) {
    rows.under(company)
  } else {
    rows.under((company, user))
  }

  visible.page(wanted.from, wanted.limit, (id, row) => item_for(state, user, company, id, row))
}

fn item_for(state: State, user: Str, company: Str, id: Str, row: Connection) -> ConnectionView? {
  claim if result is some(item) {
    access.is_listed(state, user, company, (item.company, item.employee))
  }

  if not access.is_listed(state, user, company, (row.company, row.employee)) { return none }
  view(state, id, row)
}

// Returns the operations that agreeing to these permissions would grant. The app has to declare
// them, so that it can't collect agreements for features that nobody has seen.
fn operations_to_agree(state: State, app: Str, names: [Name]) -> Operations {
  // The user agrees to just the operations of the permissions that they named.
  claim if succeeds {
    every operation: Text {
      result.has(operation) == state.catalog().includes(names, operation)
    }
  }

  claim if succeeds and state.catalog().is_valid() { state.catalog().is_whole(result) }

  declared =
    declared_by((state.apps.get(app) else fail error.new(422, code: "unknown_app")).features)
  operations = permissions.resolve(state.catalog(), names, "permissions")
  if not declared.has_all(operations) { fail error.conflict(code: "not_declared") }
  operations
}

data NewConnection is Json { app: Text, permissions: List<Name> }

fn connect(caller: SignedIn<Text>, request: Request, company: Str, new: NewConnection) -> Response {
  // A new connection starts with just the permissions that were named.
  claim before State.save_agreement(state, _, connection) {
    connection.app == new.app and every operation: Text {
      connection.consent.agreed.has(operation)
        == state.catalog().includes(new.permissions, operation)
    }
  }

  database.write(request, caller, (state, tx) => {
    access.require_employee(state, tx.user_id, company)
    var consent = Consent()
    consent.agree(operations_to_agree(state, new.app, new.permissions))

    id = tx.new_id()
    connection = Connection { company, employee: tx.user_id, app: new.app, consent }
    if state.connections.has_conflict(id, connection) {
      fail error.conflict(code: "already_connected")
    }

    if state.connections.count_by(it => it.employee, (company, tx.user_id))
        >= max_connections_per_employee {
      fail error.conflict(code: "too_many_connections")
    }

    if state.connections.has(id) { panic("a new id isn't in use") }
    state.save_agreement(id, connection)
    Created(view(state, id, connection)).respond()
  })
}

data Answer is Json { permissions: List<Name> }

fn agree(caller: SignedIn<Text>, request: Request, id: Str, answer: Answer) -> Response {
  database.write(request, caller, (state, tx) => {
    connection = add_agreement(edit state, tx, id, answer.permissions)
    http.json_of(200, view(state, id, connection))
  })
}

// Returns the connection as it's saved.
fn add_agreement(edit state: State, tx: Tx, id: Str, names: [Name]) -> Connection {
  claim if succeeds {
    state.connections.row(id) is some(saved) and identical(saved, result)
  }

  claim state.connections.differs_only_at((old state).connections, id)

  // It grants just the permissions that were named, and ends no other withdrawal.
  claim if succeeds {
    (old state).connections.row(id) is some(earlier) and every operation: Text {
      is_named = (old state).catalog().includes(names, operation)
      result.consent.agreed.has(operation) == (earlier.consent.agreed.has(operation) or is_named)
        and result.consent.withdrawn.has(operation)
          == (earlier.consent.withdrawn.has(operation) and not is_named)
    }
  }

  var connection = access.own_connection(state, tx, id)
  connection.consent.agree(operations_to_agree(state, connection.app, names))
  state.save_agreement(id, connection)
  connection
}

fn withdraw(caller: SignedIn<Text>, request: Request, id: Str, answer: Answer) -> Response {
  revoking.write(request, caller, (state, tx) => {
    connection = add_withdrawal(edit state, tx, id, answer.permissions)
    tx.allow_when_full()
    http.json_of(200, view(state, id, connection))
  })
}

// Returns the connection as it's saved.
fn add_withdrawal(edit state: State, tx: Tx, id: Str, names: [Name]) -> Connection {
  claim if succeeds {
    state.connections.row(id) is some(saved) and identical(saved, result)
  }

  // Its employee can withdraw any permission that the platform has ever had, whether or not it's
  // agreed to, declared or allowed at the moment.
  claim succeeds
    == ((old state).connections.row(id) is some(earlier)
      and earlier.employee == tx.user_id
      and every name in names { (old state).catalog().has_name(name) })

  // It withdraws all that was named, and nothing else.
  claim if succeeds {
    (old state).connections.row(id) is some(earlier) and every operation: Text {
      is_named = (old state).catalog().includes(names, operation)
      result.consent.agreed.has(operation)
          == (earlier.consent.agreed.has(operation) and not is_named)
        and result.consent.withdrawn.has(operation)
          == (earlier.consent.withdrawn.has(operation) or is_named)
    }
  }

  var connection = access.own_connection(state, tx, id)
  connection.consent.withdraw(permissions.resolve_any(state.catalog(), names, "permissions"))
  state.connections.put(id, connection)
  connection
}

fn disconnect(caller: SignedIn<Text>, request: Request, id: Str, _: NoBody) -> Response {
  revoking.write(request, caller, (state, tx) => {
    _ = access.own_connection(state, tx, id)
    state.connections.remove(id)
    tx.allow_when_full()
    http.empty(204)
  })
}
