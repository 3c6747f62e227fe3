// The routes for those who make apps.
import error
import json { Json }
import server/http { Created, Reply, Request, Response, SignedIn }
import server/verbs { Verbs }
import ./names { Name }
import ./state { database, Publisher }

const max_publishers_per_member = 20

pub fn add_routes(edit router: http.Router<Text>) {
  router.write("POST /publishers", add_publisher)
}

data Registration is Json { name: Name }

fn add_publisher(caller: SignedIn<Text>, request: Request, new: Registration) -> Response {
  database.write(request, caller, (state, tx) => {
    if state.publishers.get(new.name) is some(holder) {
      if holder.owner != tx.user_id { fail error.conflict(code: "name_taken") }
      return http.json_of(200, new)
    }

    if state.publishers.count_by(it => it.owner, tx.user_id) >= max_publishers_per_member {
      fail error.conflict(code: "too_many_publishers")
    }

    state.publishers.insert(new.name, Publisher { owner: tx.user_id, is_approved: false })
    Created(new).respond()
  })
}
