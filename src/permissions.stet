// The routes for the platform's permissions.
import error
import json { Json }
import server/http { Created, Reply, Request, Response, SignedIn, Staff }
import server/verbs { Verbs }
import ./catalog { Catalog, Operations, Refusal }
import ./names { Name }
import ./state { database }

// This counts retired operations too. It bounds the size of every agreement and ceiling.
const max_operations = 5_000

pub fn add_routes(edit router: http.Router<Text>) {
  router.read("GET /permissions", list)
  router.write("POST /permissions", define)
}

// Returns the operations of the permissions that a request names in this field. The name of a
// migrated permission still stands for what it always did.
pub fn resolve_any(catalog: Catalog, names: [Name], field: Str) -> Operations {
  // Naming some permissions never stands for an operation of another.
  claim if succeeds {
    every operation: Text { result.has(operation) == catalog.includes(names, operation) }
  }

  claim succeeds == every name in names { catalog.has_name(name) }
  claim if succeeds and catalog.is_valid() { catalog.is_whole(result) }

  if names.find_where(name => not catalog.has_name(name)) is some(at) {
    fail error.with_field(Refusal.unknown_permission.error(), "{field}[{at}]")
  }

  // A name that's repeated costs no more work.
  var operations = Set<Text>()
  for name in Set.of(names) { catalog.add_operations_of(name, edit operations) }

  operations
}

// The same for a request that grants or needs the operations, which mustn't be retired.
pub fn resolve(catalog: Catalog, names: [Name], field: Str) -> Operations {
  operations = resolve_any(catalog, names, field)
  if operations.has_any(catalog.retired) {
    fail error.with_field(error.conflict(code: "retired_permission"), field)
  }

  operations
}

type Status = current | replaced | retired

// `replaced_by` follows later migrations too, so it lists only current permissions.
data PermissionView is Json {
  name: Text,
  operations: List<Text>,
  status: Status,
  replaced_by: List<Text>,
}

data PermissionList is Json { permissions: List<PermissionView> }

fn view(catalog: Catalog, name: Str) -> PermissionView {
  operations = catalog.operations_of(name)
  current = catalog.permissions_for(operations)
  status: Status = if current.has(name) {
    :current
  } else if current.is_empty() {
    :retired
  } else {
    :replaced
  }

  PermissionView {
    name,
    operations: operations.into_list().sorted(),
    status,
    replaced_by: current.filter(other => other != name),
  }
}

fn list(_: SignedIn<Text>, request: Request) -> PermissionList {
  database.read(request, state => {
    catalog = state.catalog()
    PermissionList { permissions: catalog.names().sorted().map(name => view(catalog, name)) }
  })
}

data NewPermission is Json { name: Name, operations: List<Name> }

fn define(caller: Staff<Text>, request: Request, new: NewPermission) -> Response {
  database.write(request, caller, (state, _) => {
    var catalog = state.catalog().into_owned()
    catalog.define(new.name, Set.of(new.operations)) catch refusal { fail refusal.error() }
    if catalog.operation_count() > max_operations {
      fail error.conflict(code: "too_many_operations")
    }

    state.set_catalog(catalog)
    Created(view(catalog, new.name)).respond()
  })
}
