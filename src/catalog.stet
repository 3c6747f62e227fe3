// The platform's permissions. A permission is a name for a set of operations, which are the single
// things that an app can do, such as reading an event.
import error
import server/store

pub type Operations = Set<Text>

pub type Catalog {
  // What each permission stands for.
  pub readonly meanings: Map<Text, Operations> = Map(),
  // The one permission that covers each operation.
  covered_by: Map<Text, Text> = Map(),
}

pub Catalog is store.Row
pub Catalog is Equal

pub fn Catalog.new() -> Catalog { Catalog {} }

pub table Refusal    | status: u16 {
  name_taken         | 409
  operation_taken    | 409
  no_operations      | 422
  unknown_permission | 422
}

pub fn Refusal.error(self) -> error.Error { error.new(@status, code: "{self}") }

// Whether the platform offers this operation.
pub fn Catalog.is_live(self, operation: Str) -> Bool { @covered_by.has(operation) }

pub fn Catalog.meaning(self, name: Str) -> Operations {
  @meanings.get(name) else fail Refusal.unknown_permission
}

// The permissions that cover these operations, sorted by name.
pub fn Catalog.permissions_for(self, operations: Operations) -> List<Text> {
  var names = Set<Text>()
  for operation in operations {
    if @covered_by.get(operation) is some(name) { names.add(name) }
  }

  names.into_list().sorted()
}

// Adds a permission for operations that the platform has never had, so that no grant covers it yet.
pub fn Catalog.define(edit self, name: Str, operations: Operations) {
  claim if succeeds {
    every operation in operations { not (old self).is_live(operation) }
  }

  claim if succeeds {
    every operation: Text {
      @is_live(operation) == ((old self).is_live(operation) or operations.has(operation))
    }
  }

  if @meanings.has(name) { fail Refusal.name_taken }
  if operations.is_empty() { fail Refusal.no_operations }
  if operations.any(operation => @is_live(operation)) { fail Refusal.operation_taken }

  @meanings[name] = operations
  for operation in operations { @covered_by[operation] = name }
}
