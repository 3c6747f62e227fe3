// A write refuses whatever it doesn't take, since ignoring a part of a request, such as
// `dry_run=true`, may do what the caller didn't want. The library already refuses an unknown field
// in a body that a handler reads as a record, so this covers the query, and bodies that aren't
// wanted.
import error
import json
import server/http

// These ignore a query, as reads do.
const account_routes: List<Str> = ["/join", "/login", "/logout"]

// The usual order of a request's steps, with one more, since no write takes a query parameter.
pub data RefuseQueries {}

pub RefuseQueries is http.Order<Text> {
  fn answer(self, edit arrived: http.Arrived<Text>, steps: http.OrderSteps<Text>) -> http.Response {
    arrived.require_path()
    route = arrived.require_route()
    has_query = arrived.request().target().cut('?').1 is some(query) and not query.is_empty()
    if route.writes and has_query and not account_routes.has(arrived.pattern(route)) {
      arrived.require_caller()  // A 401 or a 403 comes first, as it does for a bad body.
      fail error.bad_request("this request takes no query parameters")
    }

    arrived.run(steps, route)
  }
}

fn asks_nothing(body: [u8]) -> Bool {
  body.is_empty() or (json.parse(body) catch _ { return false }).root().json() == "\{}"
}

// A handler that takes no body has a parameter of this type, so anything but `{}` gets 400.
pub type NoBody = http.Body where asks_nothing(it.bytes)
