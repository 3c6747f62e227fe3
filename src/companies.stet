// The routes for companies, their departments and their employees.
import error
import json { Json }
import server/http { Created, Reply, Request, Response, SignedIn, Staff }
import server/saved_state { Tx }
import server/verbs { Verbs }
import ./access
import ./names { Name, Title }
import ./paging { Wanted }
import ./revoking
import ./state { Company, database, Employee, State }
import ./writes { NoBody }

const max_departments = 1_000

pub fn add_routes(edit router: http.Router<Text>) {
  router.write("POST /companies", create)
  router.read("GET /companies/:company", show)
  router.write("PUT /companies/:company/departments/:department", add_department)
  router.read("GET /companies/:company/employees", list_employees)
  router.write("PUT /companies/:company/employees/:member", set_employee)
  router.write("DELETE /companies/:company/employees/:member", remove_employee)
}

data CompanyView is Json { id: Text, name: Text, departments: List<Text> }

fn view(id: Str, company: Company) -> CompanyView {
  CompanyView { id, name: company.name, departments: company.departments.keys().sorted() }
}

fn require_member(tx: Tx, member: Str) {
  if tx.members.get(member) is none { fail error.new(422, code: "unknown_member") }
}

// A ceiling on a misspelled department would limit nobody, so departments are added before use.
pub fn require_department(state: State, company: Str, department: Str) {
  if not error.found(state.companies.get(company)).departments.has(department) {
    fail error.new(422, code: "unknown_department")
  }
}

// `administrator` is the id of the company's first employee, who works in `department`.
data NewCompany is Json { name: Title, administrator: Text, department: Name }

fn create(caller: Staff<Text>, request: Request, new: NewCompany) -> Response {
  database.write(request, caller, (state, tx) => {
    require_member(tx, new.administrator)
    id = tx.new_id()
    company = Company { name: new.name, departments: Set.of([new.department]) }
    state.companies.insert(id, company)
    first = Employee { department: new.department, is_admin: true }
    state.employees.insert((id, new.administrator), first)
    Created(view(id, company)).respond()
  })
}

fn show(caller: SignedIn<Text>, request: Request, company: Str) -> CompanyView {
  database.read(request, state => {
    access.require_employee(state, caller.id, company)
    view(company, error.found(state.companies.get(company)))
  })
}

fn add_department(
  caller: SignedIn<Text>,
  request: Request,
  company: Str,
  department: Name,
  _: NoBody,
) -> Response {
  database.write(request, caller, (state, tx) => {
    access.require_admin(state, tx.user_id, company)
    var row = error.found(state.companies.get(company))
    row.departments.add(department)
    if row.departments.size > max_departments { fail error.conflict(code: "too_many_departments") }
    state.companies.put(company, row)
    http.empty(204)
  })
}

data EmployeeView is Json { member: Text, department: Text, is_admin: Bool }

fn list_employees(
  caller: SignedIn<Text>,
  request: Request,
  company: Str,
  wanted: Wanted,
) -> Response {
  paging.respond(database.read(request, state => {
    access.require_admin(state, caller.id, company)
    state.employees.all().under(company).page(wanted.from, wanted.limit, ((_, member), row) => {
      EmployeeView { member, department: row.department, is_admin: row.is_admin }
    })
  }))
}

// Call this after the edit, which a failure discards.
fn require_an_admin_left(state: State, company: Str) {
  if state.employees.count_by(it => it.admins, company) == 0 {
    fail error.conflict(code: "last_administrator")
  }
}

data Position is Json { department: Name, is_admin: Bool }

fn set_employee(
  caller: SignedIn<Text>,
  request: Request,
  company: Str,
  member: Str,
  new: Position,
) -> Response {
  database.write(request, caller, (state, tx) => {
    access.require_admin(state, tx.user_id, company)
    require_member(tx, member)
    require_department(state, company, new.department)

    // A retry gets its stored response with no check of who's asking, so that would still show a
    // former administrator the company's data. This makes all their earlier retries get 409
    // instead.
    if state.is_admin(member, company) and not new.is_admin { tx.withhold_stored_responses(member) }
    state.employees.put((company, member), Employee {
      department: new.department,
      is_admin: new.is_admin,
    })

    require_an_admin_left(state, company)
    http.empty(204)
  })
}

fn remove_employee(
  caller: SignedIn<Text>,
  request: Request,
  company: Str,
  member: Str,
  _: NoBody,
) -> Response {
  revoking.write(request, caller, (state, tx) => {
    access.require_may_remove(state, tx.user_id, company, member)
    if not state.employees.has((company, member)) { fail error.new(404) }
    state.employees.remove((company, member))
    require_an_admin_left(state, company)
    for id in state.connections.all_with_key(it => it.employee, (company, member)).keys() {
      state.connections.remove(id)
    }

    tx.withhold_stored_responses(member)  // The reason is the same as in `set_employee`.
    tx.allow_when_full()
    http.empty(204)
  })
}
