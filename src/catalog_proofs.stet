// Why a migration leaves every grant made of whole permissions.
part of catalog

// So a grant that was stored under an earlier catalog is still made of whole permissions.
pub proof fn stays_whole(earlier: Catalog, later: Catalog, operations: Operations) {
  about later.refines(earlier), earlier.is_whole(operations)
  claim if later.refines(earlier) and earlier.is_whole(operations) { later.is_whole(operations) }
}

spec fn Catalog.has_new_name(self, earlier: Catalog, operation: Text) -> Bool {
  @covered_by.get(operation) is some(name)
    and not earlier.has_name(name)
    and @stands_for(name, operation)
}

// Whether this is `earlier`, with new current permissions for some parts of the migrated one.
spec fn Catalog.divides(self, earlier: Catalog, migrated: Text) -> Bool {
  @only_adds_names_within(earlier, migrated)
    and identical(@retired, earlier.retired)
    and (every operation: Text {
      @covered_by.has(operation) == earlier.covered_by.has(operation)
        and (earlier.stands_for(migrated, operation)
          or @covered_by.get(operation) == earlier.covered_by.get(operation))
    })
    and every name: Text {
      every operation: Text {
        if @stands_for(name, operation) and not earlier.has_name(name) {
          @covered_by.get(operation) == name
        }
      }
    }
}

proof fn dividing_is_valid(earlier: Catalog, later: Catalog, name: Text) {
  require later.divides(earlier, name)
  require every operation: Text {
    if earlier.stands_for(name, operation) {
      earlier.covered_by.get(operation) == name and later.has_new_name(earlier, operation)
    }
  }

  claim if earlier.is_valid() { later.refines(earlier) }
  claim if earlier.is_valid() { later.is_valid() }
}

proof fn retiring_is_valid(earlier: Catalog, later: Catalog, name: Text) {
  require identical(later.meanings, earlier.meanings)
  require every operation: Text {
    if earlier.stands_for(name, operation) {
      earlier.covered_by.get(operation) == name
        and later.retired.has(operation)
        and not later.covered_by.has(operation)
    } else {
      later.retired.has(operation) == earlier.retired.has(operation)
        and later.covered_by.get(operation) == earlier.covered_by.get(operation)
    }
  }

  claim if earlier.is_valid() { later.refines(earlier) }
  claim if earlier.is_valid() { later.is_valid() }
}
