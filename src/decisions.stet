// The routes for decisions. A decision is an administrator's answer to one app, for a department's
// employees or `*` for all of them. policy.stet says what it does to a connection.
import error
import json { Json }
import server/http { Request, Response, SignedIn }
import server/verbs { Verbs }
import ./access
import ./catalog { Catalog }
import ./companies
import ./names { Name, wildcard }
import ./paging { Wanted }
import ./permissions
import ./revoking
import ./state { Connection, database, Decision, State }
import ./writes { NoBody }

const max_decisions = 10_000

pub fn add_routes(edit router: http.Router<Text>) {
  router.read("GET /companies/:company/decisions", list)
  router.write("PUT /companies/:company/decisions/:app/:department", set)
  router.write("DELETE /companies/:company/decisions/:app/:department", delete)
}

data DecisionView is Json { app: Text, department: Text, allow: List<Text>, deny: List<Text> }

fn view(catalog: Catalog, app: Str, department: Str, decision: Decision) -> DecisionView {
  DecisionView {
    app,
    department,
    allow: catalog.permissions_for(decision.allow),
    deny: catalog.permissions_for(decision.deny),
  }
}

fn list(caller: SignedIn<Text>, request: Request, company: Str, wanted: Wanted) -> Response {
  paging.respond(database.read(request, state => {
    access.require_admin(state, caller.id, company)
    catalog = state.catalog()
    rows = state.decisions.all().under(company)
    rows.page(wanted.from, wanted.limit, ((_, app, department), decision) => {
      view(catalog, app, department, decision)
    })
  }))
}

data NewDecision is Json { allow: List<Name>, deny: List<Name> }

fn resolve(catalog: Catalog, new: NewDecision) -> Decision {
  // It allows and denies just the permissions that were named.
  claim if succeeds {
    every operation: Text {
      result.allow.has(operation) == catalog.includes(new.allow, operation)
        and result.deny.has(operation) == catalog.includes(new.deny, operation)
    }
  }

  claim if succeeds and catalog.is_valid() {
    catalog.is_whole(result.allow) and catalog.is_whole(result.deny)
  }

  allow = permissions.resolve(catalog, new.allow, "allow")
  deny = permissions.resolve(catalog, new.deny, "deny")
  if allow.has_any(deny) { fail error.new(422, code: "allowed_and_denied") }
  Decision { allow, deny }
}

fn set(
  caller: SignedIn<Text>,
  request: Request,
  company: Str,
  app: Str,
  department: Str,
  new: NewDecision,
) -> Response {
  // Only a write that can take access away is worth abandoning a report for. A decision can if it
  // denies something, or if it replaces one that may have allowed more.
  takes_away = not new.deny.is_empty() or database.state().decisions.has((company, app, department))
  revoking.write(request, caller, takes_away: takes_away, change: (state, tx) => {
    access.require_admin(state, tx.user_id, company)
    if department != wildcard { companies.require_department(state, company, department) }
    if not state.apps.has(app) { fail error.new(422, code: "unknown_app") }

    catalog = state.catalog()
    decision = resolve(catalog, new)
    state.decisions.put((company, app, department), decision)
    if state.decisions.count_under(company) > max_decisions {
      fail error.conflict(code: "too_many_decisions")
    }

    tx.allow_when_full()  // Taking access away has to work even when the store is nearly full.
    http.json_of(200, view(catalog, app, department, decision))
  })
}

fn delete(
  caller: SignedIn<Text>,
  request: Request,
  company: Str,
  app: Str,
  department: Str,
  _: NoBody,
) -> Response {
  revoking.write(request, caller, (state, tx) => {
    access.require_admin(state, tx.user_id, company)
    if not state.decisions.has((company, app, department)) { fail error.new(404) }
    state.decisions.remove((company, app, department))
    tx.allow_when_full()  // This takes away what the decision allowed.
    http.empty(204)
  })
}

// Making, replacing or deleting a decision for another company, app or department makes no
// difference to a connection's standing, from which its reply is worked out. This is a proof,
// so nothing calls it.
pub fn other_decision_changes_no_standing(
  edit state: State,
  connection: Connection,
  key: (Text, Text, Text),
  decision: Decision?,
) -> ProofOnly<Bool> fails nothing {
  claim result

  (company, app, department) = key
  employee =
    state.employees.get((connection.company, connection.employee)) else return proof_only(true)
  is_its_own = company == connection.company
    and app == connection.app
    and (department == employee.department or department == "*")
  before = state.standing(connection)
  if decision is some(made) { state.decisions.put(key, made) } else { state.decisions.remove(key) }
  after = state.standing(connection)
  proof_only(is_its_own or identical(before, after))
}
