// Signing up, and logging in and out.
import json { Json }
import server/http { Anyone, NoLimit, Request, Response, SignedIn }
import server/members
import server/verbs { Verbs }
import ./state { database }

pub fn add_routes(edit router: http.Router<Text>) {
  router.read("GET /me", show_me)
  router.write("POST /logout", log_out)

  // These hash a password, so they get a longer time limit.
  router.with(members.slow, group => {
    group.write("POST /join", join)
    group.write("POST /login", log_in)
  })
}

// server/members limits the rate of these two itself.
fn join(_: Anyone<NoLimit>, request: Request) -> Response {
  members.sign_up_by_name(request, database)
}

fn log_in(_: Anyone<NoLimit>, request: Request) -> Response {
  members.log_in_by_name(request, database)
}

fn log_out(caller: SignedIn<Text>, request: Request) -> Response {
  members.log_out(request, caller, database)
}

data Job { company: Text, department: Text, is_admin: Bool }
data Me is Json { id: Text, companies: List<Job>, publishers: List<Text> }

fn show_me(caller: SignedIn<Text>, request: Request) -> Me {
  database.read(request, state => {
    jobs = state.employees.all_with_key(it => it.member, caller.id).to_list()
    companies = jobs.map((((company, _), row)) => {
      Job { company, department: row.department, is_admin: row.is_admin }
    })

    publishers = state.publishers.all_with_key(it => it.owner, caller.id).keys()
    Me { id: caller.id, companies, publishers }
  })
}
