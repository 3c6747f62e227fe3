// The platform's permissions. A permission is a name for a set of operations, which are the single
// things that an app can do, such as reading an event.
//
// Declarations, agreements, ceilings and decisions are all stored as operations, and get their
// permissions' names from the catalog. So a migration, which only changes the catalog, moves all of
// them at once, and has no way to add an operation to one.
part catalog_proofs

import error
import server/store
import ./meanings { Meanings, Run }

pub type Operations = Set<Text>

// The order in which replies list names and operations.
pub fn sorted(take names: Set<Text>) -> List<Text> {
  claim every name: Text { result.has(name) == names.has(name) }

  names.into_list().sorted()
}

pub type Catalog {
  // What each permission stands for, including those that have been migrated.
  meanings: Meanings = Meanings(),
  // The one current permission that covers each live operation.
  covered_by: Map<Text, Text> = Map(),
  // Old grants still list these, so they must never be live again.
  pub readonly retired: Operations = Set(),
}
  claim every operation in @retired { not @covered_by.has(operation) }

pub Catalog is store.Row {
  version = 2
  fn upgrade(take old: CatalogV1) -> Catalog {
    var meanings = Meanings()
    for name, operations in old.meanings { meanings.add(name, operations) }
    Catalog { meanings, covered_by: old.covered_by, retired: old.retired }
  }
}

pub Catalog is Equal

// The catalog as it was saved when each name had its own copy of its operations.
type CatalogV1 {
  meanings: Map<Text, Operations> = Map(),
  covered_by: Map<Text, Text> = Map(),
  retired: Operations = Set(),
}
  claim every operation in @retired { not @covered_by.has(operation) }

pub CatalogV1 is store.Row

// Every change of permissions saves the whole catalog, and one reply lists it all, so renames and
// splits stop at this many names, or once those stand for this many operations between them.
const max_names = 20_000
const max_total_size = 600_000

pub fn Catalog.new() -> Catalog { Catalog {} }

// Whether the platform has ever had this operation.
pub spec fn Catalog.knows(self, operation: Text) -> Bool {
  @covered_by.has(operation) or @retired.has(operation)
}

// Whether one current permission covers both.
pub spec fn Catalog.are_together(self, operation: Text, other: Text) -> Bool {
  @covered_by.has(other) and @covered_by.get(operation) == @covered_by.get(other)
}

// Whether these are known operations, with either all or none of each current permission.
pub spec fn Catalog.is_whole(self, operations: Operations) -> Bool {
  (every operation in operations { @knows(operation) }) and every operation in operations {
    every other: Text {
      if @are_together(operation, other) { operations.has(other) }
    }
  }
}

pub spec fn Catalog.stands_for(self, name: Text, operation: Text) -> Bool {
  @meanings.stands_for(name, operation)
}

// A current permission covers just the operations that it stands for, and every name, old or
// current, stands for whole permissions. This isn't a claim on the type, since that would be tested
// on each catalog that's read from disk, at a cost that's quadratic in its size.
pub spec fn Catalog.is_valid(self) -> Bool {
  (every operation, name in @covered_by {
    @stands_for(name, operation) and every other: Text {
      if @stands_for(name, other) { @covered_by.get(other) == name }
    }
  })
    and every name: Text {
      every operation: Text {
        if @stands_for(name, operation) {
          @knows(operation) and every other: Text {
            if @are_together(operation, other) { @stands_for(name, other) }
          }
        }
      }
    }
}

// Whether this catalog forgets none of an earlier one's operations, and puts none of them in a
// permission with an operation that it wasn't already with.
pub spec fn Catalog.refines(self, earlier: Catalog) -> Bool {
  (every operation: Text {
    if earlier.knows(operation) { @knows(operation) }
  })
    and every operation, name in @covered_by {
      every other, other_name in @covered_by {
        if name == other_name and earlier.knows(operation) {
          earlier.covered_by.has(other)
            and earlier.covered_by.get(operation) == earlier.covered_by.get(other)
        }
      }
    }
}

pub table Refusal     | status: u16 {
  name_taken          | 409
  operation_taken     | 409
  no_operations       | 422
  unknown_permission  | 422
  already_migrated    | 409
  adds_operation      | 422
  repeats_operation   | 422
  omits_operation     | 422
  too_many_migrations | 409
}

pub fn Refusal.error(self) -> error.Error { error.new(@status, code: "{self}") }

// Whether the platform offers this operation.
pub fn Catalog.is_live(self, operation: Str) -> Bool { @covered_by.has(operation) }

pub fn Catalog.live_operations(self) -> Operations {
  claim every operation: Text { result.has(operation) == @is_live(operation) }

  Set.of(@covered_by.keys())
}

pub fn Catalog.operation_count(self) -> Int { @covered_by.size + @retired.size }

// Whether a permission has ever had this name.
pub inline fn Catalog.has_name(self, name: Str) -> Bool { @meanings.has(name) }

// Every name, old or current.
pub inline fn Catalog.names(self) -> List<Text> { @meanings.names() }

// These three panic unless the catalog has the name.
pub inline fn Catalog.operations_of(self, name: Str) -> Operations { @meanings.operations_of(name) }

pub inline fn Catalog.first_operation_of(self, name: Str) -> Text {
  @meanings.first_operation_of(name)
}

pub inline fn Catalog.add_operations_of(self, name: Str, edit into: Operations) {
  @meanings.gather(name, edit into)
}

// A small form of a set of known operations, which this catalog or any later one can unpack.
pub inline fn Catalog.pack(self, operations: Operations) -> List<Run> { @meanings.pack(operations) }

pub inline fn Catalog.unpack(self, runs: [Run]) -> Operations { @meanings.unpack(runs) }

// Whether one of these names stands for this operation.
pub spec fn Catalog.includes(self, names: [Text], operation: Text) -> Bool {
  opaque
  any name in names { @stands_for(name, operation) }
}

// The current permissions that cover these operations, sorted by name.
pub fn Catalog.permissions_for(self, operations: Operations) -> List<Text> {
  claim every name: Text {
    result.has(name) == any operation in operations { @covered_by.get(operation) == name }
  }

  // The names of whole permissions stand for their live operations, and no others.
  claim if @is_valid() and @is_whole(operations) {
    every operation: Text {
      @includes(result, operation) == (operations.has(operation) and @is_live(operation))
    }
  }

  var names = Set<Text>()
  for operation in operations {
    invariant every name in names {
      any done in operations { @covered_by.get(done) == name }
    }

    invariant every done in operations {
      if not _rest.has(done) and @covered_by.get(done) is some(name) { names.has(name) }
    }

    if @covered_by.get(operation) is some(name) { names.add(name) }
  }

  sorted(names)
}

// Those of these operations that have been retired, sorted.
pub fn Catalog.retired_among(self, operations: Operations) -> List<Text> {
  claim every operation: Text {
    result.has(operation) == (operations.has(operation) and @retired.has(operation))
  }

  sorted(operations.intersection(@retired))
}

// Whether this catalog can take over from an earlier one without changing what any grant means.
pub fn Catalog.follows(self, earlier: Catalog) -> Bool {
  @retired.has_all(earlier.retired)
    and earlier.covered_by.all((operation, _) => @is_live(operation) or @retired.has(operation))
    and @meanings.extends(earlier.meanings)
}

// Makes a new name the current permission for these operations.
fn Catalog.name_operations(edit self, name: Str, operations: Operations) {
  proved require every operation in operations { not @retired.has(operation) }
  claim identical(@retired, old @retired)
  claim every operation: Text {
    @covered_by.get(operation)
      == if succeeds and operations.has(operation) {
        some(name)
      } else {
        (old @covered_by).get(operation)
      }
  }

  claim if succeeds {
    not (old self).has_name(name)
      and @has_name(name)
      and every operation: Text { @stands_for(name, operation) == operations.has(operation) }
  }

  claim @meanings.only_adds_to(old @meanings)
  claim every other: Text {
    other == name
      or (@has_name(other) == (old self).has_name(other) and every operation: Text {
        @stands_for(other, operation) == (old self).stands_for(other, operation)
      })
  }

  if @has_name(name) { fail Refusal.name_taken }
  if operations.is_empty() { fail Refusal.no_operations }

  @meanings.add(name, operations)
  for operation in operations { @covered_by[operation] = name }
}

// Adds a permission for operations that the platform has never had, so that no grant covers it yet.
pub fn Catalog.define(edit self, name: Str, operations: Operations) {
  claim if succeeds {
    every operation in operations {
      not (old self).is_live(operation) and not (old @retired).has(operation)
    }
  }

  claim if succeeds {
    every operation: Text {
      @is_live(operation) == ((old self).is_live(operation) or operations.has(operation))
    }
  }

  // Existing grants are still made of whole permissions.
  claim if succeeds and (old self).is_valid() { @is_valid() and @refines(old self) }

  if operations.any(operation => @is_live(operation) or @retired.has(operation)) {
    fail Refusal.operation_taken
  }

  @name_operations(name, operations)
}

pub data Part { name: Text, operations: Operations }
pub type Change = rename(Text) | split(List<Part>) | retire

spec fn are_apart(first: Part, second: Part) -> Bool {
  every operation in first.operations { not second.operations.has(operation) }
}

// Fails unless each operation of `whole` is in exactly one part, and the parts have no others.
// Leaving one out would retire it, which has to be asked for.
fn check_partition(whole: Operations, parts: [Part]) {
  claim if succeeds {
    every part in parts { whole.has_all(part.operations) }
  }

  claim if succeeds {
    every operation in whole {
      any part in parts { part.operations.has(operation) }
    }
  }

  claim if succeeds {
    every later in 0..parts.size {
      every earlier in 0..later { are_apart(parts[earlier], parts[later]) }
    }
  }

  var unplaced = copy whole
  for at, part in parts {
    invariant every operation: Text {
      unplaced.has(operation)
        == (whole.has(operation) and every i in 0..at { not parts[i].operations.has(operation) })
    }

    invariant every later in 0..at {
      every earlier in 0..later { are_apart(parts[earlier], parts[later]) }
    }

    if not whole.has_all(part.operations) { fail Refusal.adds_operation }
    spec at_first = unplaced
    for operation in part.operations {
      invariant every other: Text {
        unplaced.has(other)
          == (at_first.has(other) and (_rest.has(other) or not part.operations.has(other)))
      }

      invariant every done in part.operations { _rest.has(done) or at_first.has(done) }

      if not unplaced.swap_remove(operation) { fail Refusal.repeats_operation }
    }
  }

  if not unplaced.is_empty() { fail Refusal.omits_operation }
}

spec fn Catalog.only_adds_names_within(self, earlier: Catalog, migrated: Text) -> Bool {
  @meanings.only_adds_to(earlier.meanings) and every name: Text {
    every operation: Text {
      if earlier.has_name(name) {
        @stands_for(name, operation) == earlier.stands_for(name, operation)
      } else if @stands_for(name, operation) {
        earlier.stands_for(migrated, operation)
      }
    }
  }
}

// Returns the catalog as it is after this change to a current permission.
pub fn Catalog.migrated(self, name: Str, change: Change) -> Catalog {
  // The only operations that change are those of a retired permission, which end.
  claim if succeeds {
    @has_name(name) and every operation: Text {
      result.is_live(operation)
        == (@is_live(operation) and not (change is :retire and @stands_for(name, operation)))
    }
  }

  claim if succeeds {
    every operation: Text {
      if @stands_for(name, operation) { @is_live(operation) }
    }
  }

  // Each name means what it did before, or if it's new, no more than the old permission did.
  claim if succeeds { result.only_adds_names_within(self, name) }

  // Whatever came before, the permission that covers a live operation can be retired.
  claim if change is :retire and @is_valid() and any _, current in @covered_by { current == name } {
    succeeds
  }

  claim if succeeds { result.follows(self) }

  // Existing grants are still made of whole permissions.
  claim if succeeds and @is_valid() { result.is_valid() and result.refines(self) }

  if not @has_name(name) { fail Refusal.unknown_permission }
  whole = @operations_of(name)
  if not whole.all(operation => @covered_by.get(operation) == name) {
    fail Refusal.already_migrated
  }

  var after = copy self
  match change {
    :rename(new_name) => {
      after.name_operations(new_name, whole)
      proof dividing_is_valid(self, after, name)
    }
    :split(parts) => {
      check_partition(whole, parts)
      for at, part in parts {
        invariant after.divides(self, name)
        invariant every i in 0..at {
          every operation in parts[i].operations { after.has_new_name(self, operation) }
        }

        invariant every i in at..parts.size {
          every operation in parts[i].operations { after.covered_by.get(operation) == name }
        }

        after.name_operations(part.name, part.operations)
      }

      proof dividing_is_valid(self, after, name)
    }
    :retire => {
      after.covered_by.retain((operation, _) => not whole.has(operation))
      after.retired.add_all(whole)
      proof retiring_is_valid(self, after, name)
    }
  }

  is_too_large =
    after.meanings.name_count() > max_names or after.meanings.total_size() > max_total_size
  if change is not :retire and is_too_large { fail Refusal.too_many_migrations }
  after
}
