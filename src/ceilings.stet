// The routes for ceilings. A ceiling lists the only permissions that a publisher's apps may hold
// for a department's employees. Either of those can be `*`, for all of them.
import error
import json { Json }
import server/http { Request, Response, SignedIn }
import server/verbs { Verbs }
import ./access
import ./catalog { Catalog, Operations }
import ./companies
import ./names { Name, wildcard }
import ./paging { Wanted }
import ./permissions
import ./revoking
import ./state { Ceiling, database }
import ./writes { NoBody }

const max_ceilings = 10_000

pub fn add_routes(edit router: http.Router<Text>) {
  router.read("GET /companies/:company/ceilings", list)
  router.write("PUT /companies/:company/ceilings/:publisher/:department", set)
  router.write("DELETE /companies/:company/ceilings/:publisher/:department", lift)
}

data CeilingView is Json { publisher: Text, department: Text, permissions: List<Text> }

fn view(catalog: Catalog, publisher: Str, department: Str, allowed: Operations) -> CeilingView {
  CeilingView { publisher, department, permissions: catalog.permissions_for(allowed) }
}

fn list(caller: SignedIn<Text>, request: Request, company: Str, wanted: Wanted) -> Response {
  paging.respond(database.read(request, state => {
    access.require_admin(state, caller.id, company)
    catalog = state.catalog()
    rows = state.ceilings.all().under(company)
    rows.page(wanted.from, wanted.limit, ((_, publisher, department), ceiling) => {
      view(catalog, publisher, department, ceiling.allowed)
    })
  }))
}

data NewCeiling is Json { permissions: List<Name> }

fn set(
  caller: SignedIn<Text>,
  request: Request,
  company: Str,
  publisher: Str,
  department: Str,
  new: NewCeiling,
) -> Response {
  revoking.write(request, caller, (state, tx) => {
    access.require_admin(state, tx.user_id, company)
    if department != wildcard { companies.require_department(state, company, department) }
    if publisher != wildcard and not state.publishers.has(publisher) {
      fail error.new(422, code: "unknown_publisher")
    }

    catalog = state.catalog()
    allowed = permissions.resolve(catalog, new.permissions, "permissions")
    state.ceilings.put((company, publisher, department), Ceiling { allowed })
    if state.ceilings.count_under(company) > max_ceilings {
      fail error.conflict(code: "too_many_ceilings")
    }

    tx.allow_when_full()  // Taking access away has to work even when the store is nearly full.
    http.json_of(200, view(catalog, publisher, department, allowed))
  })
}

fn lift(
  caller: SignedIn<Text>,
  request: Request,
  company: Str,
  publisher: Str,
  department: Str,
  _: NoBody,
) -> Response {
  database.write(request, caller, (state, tx) => {
    access.require_admin(state, tx.user_id, company)
    if not state.ceilings.has((company, publisher, department)) { fail error.new(404) }
    state.ceilings.remove((company, publisher, department))
    http.empty(204)
  })
}
