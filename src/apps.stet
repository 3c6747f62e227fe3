// The routes for apps, and the features that they declare.
import error
import json { Json }
import server/http { Created, Reply, Request, Response, SignedIn }
import server/verbs { Verbs }
import ./access
import ./catalog { Catalog }
import ./features { Feature }
import ./names { Name, Title }
import ./paging { Wanted }
import ./permissions
import ./state { App, database, State }

const max_apps_per_publisher = 200
const max_features = 100

// The limit on the operations that an app's features need, counted once for each feature. It bounds
// the work for one connection.
const max_needs = 5_000

pub fn add_routes(edit router: http.Router<Text>) {
  router.read("GET /apps", list)
  router.read("GET /apps/:id", show)
  router.write("POST /publishers/:publisher/apps", create)
  router.write("PUT /apps/:id", declare)
}

data FeatureView {
  name: Text,
  is_essential: Bool,
  permissions: List<Text>,
  retired_operations: List<Text>,
}

data AppView is Json { id: Text, name: Text, publisher: Text, features: List<FeatureView> }

fn view(catalog: Catalog, id: Str, app: App) -> AppView {
  features = app.features.map(feature => FeatureView {
    name: feature.name,
    is_essential: feature.is_essential,
    permissions: catalog.permissions_for(feature.needs),
    retired_operations: catalog.retired_among(feature.needs),
  })

  AppView { id, name: app.name, publisher: app.publisher, features }
}

fn list(_: SignedIn<Text>, request: Request, wanted: Wanted) -> Response {
  paging.respond(database.read(request, state => {
    catalog = state.catalog()
    state.apps.all().page(wanted.from, wanted.limit, (id, app) => view(catalog, id, app))
  }))
}

fn show(_: SignedIn<Text>, request: Request, id: Str) -> AppView {
  database.read(request, state => view(state.catalog(), id, error.found(state.apps.get(id))))
}

data DeclaredFeature { name: Name, permissions: List<Name>, is_essential: Bool = false }
data Declaration is Json { name: Title, features: List<DeclaredFeature> }

fn resolve_features(catalog: Catalog, declared: [DeclaredFeature]) -> List<Feature> {
  claim if succeeds and catalog.is_valid() {
    every feature in result { catalog.is_whole(feature.needs) }
  }

  if declared.size > max_features { fail error.new(422, code: "too_many_features") }

  var features = List<Feature>()
  for at, feature in declared {
    if features.any(earlier => earlier.name == feature.name) {
      fail error.with_field(error.new(422, code: "repeated_feature"), "features[{at}].name")
    }

    needs = permissions.resolve(catalog, feature.permissions, "features[{at}].permissions")
    features.push(Feature { name: feature.name, needs, is_essential: feature.is_essential })
    if features.sum(it => it.needs.size) > max_needs {
      fail error.new(422, code: "too_many_operations")
    }
  }

  features
}

fn save(edit state: State, owner: Str, id: Str, app: App) {
  grows = app.weight() > (state.apps.get(id)?.weight() else 0)
  state.apps.put(id, app)
  if grows and not state.is_within_allowance(owner) {
    fail error.conflict(code: "too_much_declared")
  }
}

fn create(caller: SignedIn<Text>, request: Request, publisher: Str, new: Declaration) -> Response {
  database.write(request, caller, (state, tx) => {
    access.require_publisher(state, tx.user_id, publisher)
    if not state.is_approved(publisher) { fail error.forbidden(code: "not_approved") }
    if state.apps.count_by(it => it.publisher, publisher) >= max_apps_per_publisher {
      fail error.conflict(code: "too_many_apps")
    }

    (id, catalog) = (tx.new_id(), state.catalog())
    app = App { publisher, name: new.name, features: resolve_features(catalog, new.features) }
    if state.apps.has(id) { panic("a new id isn't in use") }
    save(edit state, tx.user_id, id, app)
    Created(view(catalog, id, app)).respond()
  })
}

// Replaces the app's whole declaration.
fn declare(caller: SignedIn<Text>, request: Request, id: Str, new: Declaration) -> Response {
  database.write(request, caller, (state, tx) => {
    publisher = error.found(state.apps.get(id)).publisher
    access.require_publisher(state, tx.user_id, publisher)
    catalog = state.catalog()
    app = App { publisher, name: new.name, features: resolve_features(catalog, new.features) }
    save(edit state, tx.user_id, id, app)
    http.json_of(200, view(catalog, id, app))
  })
}
