// The routes for connections. A connection is one employee's use of one app at one company.
import error
import json { Json }
import server/http { Created, Reply, Request, Response, SignedIn }
import server/verbs { Verbs }
import ./access
import ./catalog { Operations }
import ./connection_view { ConnectionView, view }
import ./consent { Consent }
import ./features { declared_by }
import ./names { Name }
import ./paging { Wanted }
import ./permissions
import ./state { Connection, database, State }

const max_connections_per_employee = 500

pub fn add_routes(edit router: http.Router<Text>) {
  router.write("POST /companies/:company/connections", connect)
  router.read("GET /connections/:id", show)
  router.read("GET /companies/:company/connections", list)
  router.write("POST /connections/:id/agree", agree)
  router.write("POST /connections/:id/withdraw", withdraw)
  router.write("DELETE /connections/:id", disconnect)
}

fn show(caller: SignedIn<Text>, request: Request, id: Str) -> ConnectionView {
  database.read(request, state => {
    view(state, id, access.visible_connection(state, caller.id, caller.role, id))
  })
}

fn list(caller: SignedIn<Text>, request: Request, company: Str, wanted: Wanted) -> Response {
  paging.respond(database.read(request, state => {
    access.require_employee(state, caller.id, company)
    rows = state.connections.all_by(it => it.employee)
    visible = if access.sees_all_connections(state, caller.id, company) {
      rows.under(company)
    } else {
      rows.under((company, caller.id))
    }

    visible.page(wanted.from, wanted.limit, (id, connection) => view(state, id, connection))
  }))
}

// Returns the operations that agreeing to these permissions would grant. The app has to declare
// them, so that it can't collect agreements for features that nobody has seen.
fn operations_to_agree(state: State, app: Str, names: [Name]) -> Operations {
  // The user agrees to no operation outside the permissions that they named.
  claim if succeeds {
    every operation in result {
      any name in names {
        state.catalog().meanings.get(name) is some(it) and it.has(operation)
      }
    }
  }

  claim if succeeds and state.catalog().is_valid() { state.catalog().is_whole(result) }

  declared =
    declared_by((state.apps.get(app) else fail error.new(422, code: "unknown_app")).features)
  operations = permissions.resolve(state.catalog(), names, "permissions")
  if not declared.has_all(operations) { fail error.conflict(code: "not_declared") }
  operations
}

data NewConnection is Json { app: Text, permissions: List<Name> }

fn connect(caller: SignedIn<Text>, request: Request, company: Str, new: NewConnection) -> Response {
  database.write(request, caller, (state, tx) => {
    access.require_employee(state, tx.user_id, company)
    var consent = Consent()
    consent.agree(operations_to_agree(state, new.app, new.permissions))

    id = tx.new_id()
    connection = Connection { company, employee: tx.user_id, app: new.app, consent }
    if state.connections.has_conflict(id, connection) {
      fail error.conflict(code: "already_connected")
    }

    if state.connections.count_by(it => it.employee, (company, tx.user_id))
        >= max_connections_per_employee {
      fail error.conflict(code: "too_many_connections")
    }

    state.connections.insert(id, connection)
    Created(view(state, id, connection)).respond()
  })
}

data Answer is Json { permissions: List<Name> }

fn agree(caller: SignedIn<Text>, request: Request, id: Str, answer: Answer) -> Response {
  database.write(request, caller, (state, tx) => {
    var connection = access.own_connection(state, tx, id)
    connection.consent.agree(operations_to_agree(state, connection.app, answer.permissions))
    state.connections.put(id, connection)
    http.json_of(200, view(state, id, connection))
  })
}

// A permission can be withdrawn whether or not it's agreed to, declared or allowed at the moment.
fn withdraw(caller: SignedIn<Text>, request: Request, id: Str, answer: Answer) -> Response {
  database.write(request, caller, (state, tx) => {
    var connection = access.own_connection(state, tx, id)
    connection.consent.withdraw(
      permissions.resolve_any(state.catalog(), answer.permissions, "permissions")
    )
    state.connections.put(id, connection)
    tx.allow_when_full()
    http.json_of(200, view(state, id, connection))
  })
}

fn disconnect(caller: SignedIn<Text>, request: Request, id: Str) -> Response {
  database.write(request, caller, (state, tx) => {
    _ = access.own_connection(state, tx, id)
    state.connections.remove(id)
    tx.allow_when_full()
    http.empty(204)
  })
}
