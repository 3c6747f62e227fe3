// The platform's permissions. A permission is a name for a set of operations, which are the single
// things that an app can do, such as reading an event.
//
// Declarations, agreements and ceilings are all stored as operations, and get their permissions'
// names from the catalog. So a migration, which only changes the catalog, moves all of them at
// once, and has no way to add an operation to one.
import error
import server/store

pub type Operations = Set<Text>

pub type Catalog {
  // What each permission stands for, including those that have been migrated.
  pub readonly meanings: Map<Text, Operations> = Map(),
  // The one current permission that covers each live operation.
  covered_by: Map<Text, Text> = Map(),
  // Old grants still list these, so they must never be live again.
  pub readonly retired: Operations = Set(),
}
  claim every operation in @retired { not @covered_by.has(operation) }

pub Catalog is store.Row
pub Catalog is Equal

pub fn Catalog.new() -> Catalog { Catalog {} }

pub table Refusal    | status: u16 {
  name_taken         | 409
  operation_taken    | 409
  no_operations      | 422
  unknown_permission | 422
  already_migrated   | 409
  adds_operation     | 422
  repeats_operation  | 422
  omits_operation    | 422
}

pub fn Refusal.error(self) -> error.Error { error.new(@status, code: "{self}") }

// Whether the platform offers this operation.
pub fn Catalog.is_live(self, operation: Str) -> Bool { @covered_by.has(operation) }

pub fn Catalog.operation_count(self) -> Int { @covered_by.size + @retired.size }

pub fn Catalog.meaning(self, name: Str) -> Operations {
  @meanings.get(name) else fail Refusal.unknown_permission
}

// The current permissions that cover these operations, sorted by name.
pub fn Catalog.permissions_for(self, operations: Operations) -> List<Text> {
  var names = Set<Text>()
  for operation in operations {
    if @covered_by.get(operation) is some(name) { names.add(name) }
  }

  names.into_list().sorted()
}

// Those of these operations that have been retired, sorted.
pub fn Catalog.retired_among(self, operations: Operations) -> List<Text> {
  operations.intersection(@retired).into_list().sorted()
}

// Whether this catalog can take over from an earlier one without changing what any grant means.
pub fn Catalog.follows(self, earlier: Catalog) -> Bool {
  @retired.has_all(earlier.retired)
    and earlier.covered_by.all((operation, _) => @is_live(operation) or @retired.has(operation))
    and earlier.meanings.all((name, operations) => @meanings.get(name) == operations)
}

// Makes a new name the current permission for these operations.
fn Catalog.name_operations(edit self, name: Str, operations: Operations) {
  proved require every operation in operations { not @retired.has(operation) }
  claim @retired == old @retired
  claim every operation: Text {
    @is_live(operation)
      == ((old self).is_live(operation) or (succeeds and operations.has(operation)))
  }

  if @meanings.has(name) { fail Refusal.name_taken }
  if operations.is_empty() { fail Refusal.no_operations }

  @meanings[name] = operations
  for operation in operations { @covered_by[operation] = name }
}

// Adds a permission for operations that the platform has never had, so that no grant covers it yet.
pub fn Catalog.define(edit self, name: Str, operations: Operations) {
  claim if succeeds {
    every operation in operations {
      not (old self).is_live(operation) and not (old @retired).has(operation)
    }
  }

  claim if succeeds {
    every operation: Text {
      @is_live(operation) == ((old self).is_live(operation) or operations.has(operation))
    }
  }

  if operations.any(operation => @is_live(operation) or @retired.has(operation)) {
    fail Refusal.operation_taken
  }

  @name_operations(name, operations)
}

pub data Part { name: Text, operations: Operations }
pub type Change = rename(Text) | split(List<Part>) | retire

// Fails unless each operation of `whole` is in exactly one part, and the parts have no others.
// Leaving one out would retire it, which has to be asked for.
fn check_partition(whole: Operations, parts: [Part]) {
  claim if succeeds {
    every part in parts { whole.has_all(part.operations) }
  }

  var left = copy whole
  for part in parts {
    if not whole.has_all(part.operations) { fail Refusal.adds_operation }
    for operation in part.operations {
      if not left.swap_remove(operation) { fail Refusal.repeats_operation }
    }
  }

  if not left.is_empty() { fail Refusal.omits_operation }
}

spec fn Catalog.only_adds_names_within(self, earlier: Catalog, whole: Operations) -> Bool {
  (every name, operations in earlier.meanings {
    @meanings.get(name) is some(now) and identical(now, operations)
  })
    and every name, operations in @meanings {
      earlier.meanings.has(name) or whole.has_all(operations)
    }
}

// Returns the catalog as it is after this change to a current permission.
pub fn Catalog.migrated(self, name: Str, change: Change) -> Catalog {
  // The only operations that change are those of a retired permission, which end.
  claim if succeeds {
    @meanings.get(name) is some(whole) and every operation: Text {
      result.is_live(operation)
        == (@is_live(operation) and not (change is :retire and whole.has(operation)))
    }
  }

  // Each name means what it did before, or if it's new, no more than the old permission did.
  claim if succeeds {
    @meanings.get(name) is some(whole) and result.only_adds_names_within(self, whole)
  }

  whole = @meaning(name)
  if not whole.all(operation => @covered_by.get(operation) == name) {
    fail Refusal.already_migrated
  }

  var after = copy self
  match change {
    :rename(new_name) => after.name_operations(new_name, whole)
    :split(parts) => {
      check_partition(whole, parts)
      for part in parts {
        invariant after.only_adds_names_within(self, whole)

        after.name_operations(part.name, part.operations)
      }
    }
    :retire => {
      after.covered_by.retain((operation, _) => not whole.has(operation))
      after.retired.add_all(whole)
    }
  }

  after
}
