// The routes for those who make apps.
import error
import json { Json }
import server/http { Created, Reply, Request, Response, SignedIn, Staff }
import server/verbs { Verbs }
import ./names { Name }
import ./paging { Wanted }
import ./state { database, Publisher, State }
import ./writes { NoBody }

const max_publishers_per_member = 20

pub fn add_routes(edit router: http.Router<Text>) {
  // Any member may register a publisher, and the rest is for the platform.
  claim before http.Router.adds(_, route, _) {
    route.entry is :staff or route.text == "POST /publishers"
  }

  router.read("GET /publishers", list)
  router.write("POST /publishers", add_publisher)
  router.write("POST /publishers/:publisher/approve", approve)
}

data PublisherView is Json { name: Text, owner: Text, is_approved: Bool }

fn list(_: Staff<Text>, request: Request, wanted: Wanted) -> Response {
  paging.respond(database.read(request, state => {
    state.publishers.all().page(wanted.from, wanted.limit, (name, row) => {
      PublisherView { name, owner: row.owner, is_approved: row.is_approved }
    })
  }))
}

data Registration is Json { name: Name }
data Registered is Json { name: Text, is_approved: Bool }

fn add_publisher(caller: SignedIn<Text>, request: Request, new: Registration) -> Response {
  database.write(request, caller, (state, tx) => {
    if state.publishers.get(new.name) is some(holder) {
      if holder.owner != tx.user_id { fail error.conflict(code: "name_taken") }

      // This leaves its idempotency key unsaved, or anyone could store many of those.
      tx.rollback()
      return http.json_of(200, Registered { name: new.name, is_approved: holder.is_approved })
    }

    if state.publishers.count_by(it => it.owner, tx.user_id) >= max_publishers_per_member {
      fail error.conflict(code: "too_many_publishers")
    }

    publisher = Publisher { owner: tx.user_id, is_approved: false }
    state.publishers.insert(new.name, publisher)
    Created(Registered { name: new.name, is_approved: publisher.is_approved }).respond()
  })
}

fn approve(caller: Staff<Text>, request: Request, publisher: Str, _: NoBody) -> Response {
  database.write(request, caller, (state, _) => {
    mark_approved(edit state, publisher)
    http.empty(204)
  })
}

fn mark_approved(edit state: State, name: Str) {
  claim succeeds == (old state).publishers.has(name)
  claim if succeeds { state.is_approved(name) }

  // It's for this publisher alone, and not for its owner's others.
  claim state.publishers.differs_only_at((old state).publishers, name)

  publisher = error.found(state.publishers.get(name))
  state.publishers.put(name, Publisher { ..publisher, is_approved: true })
}
