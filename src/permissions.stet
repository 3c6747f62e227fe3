// The routes for the platform's permissions.
import error
import json { Json }
import server/http { Created, Reply, Request, Response, SignedIn, Staff }
import server/verbs { Verbs }
import ./catalog { Catalog, Operations }
import ./names { Name }
import ./state { database }

pub fn add_routes(edit router: http.Router<Text>) {
  router.read("GET /permissions", list)
  router.write("POST /permissions", define)
}

// Returns the operations of the permissions that a request names in this field.
pub fn resolve(catalog: Catalog, names: [Name], field: Str) -> Operations {
  var operations = Set<Text>()
  for at, name in names {
    meaning = catalog.meaning(name) catch refusal {
      fail error.with_field(refusal.error(), "{field}[{at}]")
    }

    operations.add_all(meaning)
  }

  operations
}

data PermissionView is Json { name: Text, operations: List<Text> }
data PermissionList is Json { permissions: List<PermissionView> }

fn view(catalog: Catalog, name: Str) -> PermissionView {
  PermissionView { name, operations: catalog.meanings[name].keys().sorted() }
}

fn list(_: SignedIn<Text>, request: Request) -> PermissionList {
  database.read(request, state => {
    catalog = state.catalog()
    PermissionList {
      permissions: catalog.meanings.keys().sorted().map(name => view(catalog, name)),
    }
  })
}

data NewPermission is Json { name: Name, operations: List<Name> }

fn define(caller: Staff<Text>, request: Request, new: NewPermission) -> Response {
  database.write(request, caller, (state, _) => {
    var catalog = state.catalog().into_owned()
    catalog.define(new.name, Set.of(new.operations)) catch refusal { fail refusal.error() }
    state.set_catalog(catalog)
    Created(view(catalog, new.name)).respond()
  })
}
