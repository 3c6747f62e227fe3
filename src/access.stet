// Who may do what. Handlers don't test the caller themselves, but ask here.
import error
import ./state { State }

// Fails unless the user registered this publisher.
pub fn require_publisher(state: State, user: Str, publisher: Str) {
  claim succeeds == state.owns_publisher(user, publisher)

  if not state.publishers.has(publisher) { fail error.new(404) }
  if not state.owns_publisher(user, publisher) { fail error.forbidden(code: "not_the_publisher") }
}
