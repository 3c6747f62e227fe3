// The routes for the platform's permissions.
import json { Json }
import server/http { Created, Reply, Request, Response, SignedIn, Staff }
import server/verbs { Verbs }
import ./catalog { Catalog }
import ./names { Name }
import ./state { database }

pub fn add_routes(edit router: http.Router<Text>) {
  router.read("GET /permissions", list)
  router.write("POST /permissions", define)
}

data PermissionView is Json { name: Text, operations: List<Text> }
data PermissionList is Json { permissions: List<PermissionView> }

fn view(catalog: Catalog, name: Str) -> PermissionView {
  PermissionView { name, operations: catalog.meanings[name].keys().sorted() }
}

fn list(_: SignedIn<Text>, request: Request) -> PermissionList {
  database.read(request, state => {
    catalog = state.catalog()
    PermissionList {
      permissions: catalog.meanings.keys().sorted().map(name => view(catalog, name)),
    }
  })
}

data NewPermission is Json { name: Name, operations: List<Name> }

fn define(caller: Staff<Text>, request: Request, new: NewPermission) -> Response {
  database.write(request, caller, (state, _) => {
    var catalog = state.catalog().into_owned()
    catalog.define(new.name, Set.of(new.operations)) catch refusal { fail refusal.error() }
    state.set_catalog(catalog)
    Created(view(catalog, new.name)).respond()
  })
}
