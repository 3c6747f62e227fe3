// Why a migration leaves every grant made of whole permissions.
part of catalog

// So a grant that was stored under an earlier catalog is still made of whole permissions.
pub proof fn stays_whole(earlier: Catalog, later: Catalog, operations: Operations) {
  about later.refines(earlier), earlier.is_whole(operations)
  claim if later.refines(earlier) and earlier.is_whole(operations) { later.is_whole(operations) }
}

spec fn Catalog.has_new_name(self, earlier: Catalog, operation: Text) -> Bool {
  @covered_by.get(operation) is some(name)
    and not earlier.meanings.has(name)
    and @meanings.get(name) is some(meaning)
    and meaning.has(operation)
}

// Whether this is `earlier`, with new current permissions for some parts of `whole`.
spec fn Catalog.divides(self, earlier: Catalog, whole: Operations) -> Bool {
  @only_adds_names_within(earlier, whole)
    and identical(@retired, earlier.retired)
    and (every operation: Text {
      @covered_by.has(operation) == earlier.covered_by.has(operation)
        and (whole.has(operation)
          or @covered_by.get(operation) == earlier.covered_by.get(operation))
    })
    and every name, meaning in @meanings {
      earlier.meanings.has(name)
        or every operation in meaning { @covered_by.get(operation) == name }
    }
}

proof fn dividing_is_valid(earlier: Catalog, later: Catalog, name: Text, whole: Operations) {
  require later.divides(earlier, whole)
  require earlier.meanings.get(name) is some(meaning) and identical(meaning, whole)
  require every operation in whole {
    earlier.covered_by.get(operation) == name and later.has_new_name(earlier, operation)
  }

  claim if earlier.is_valid() { later.refines(earlier) }
  claim if earlier.is_valid() { later.is_valid() }
}

proof fn retiring_is_valid(earlier: Catalog, later: Catalog, name: Text, whole: Operations) {
  require identical(later.meanings, earlier.meanings)
  require every operation in whole { earlier.covered_by.get(operation) == name }
  require earlier.meanings.get(name) is some(meaning) and identical(meaning, whole)
  require every operation: Text {
    later.retired.has(operation) == (earlier.retired.has(operation) or whole.has(operation))
      and later.covered_by.get(operation)
        == if whole.has(operation) { none } else { earlier.covered_by.get(operation) }
  }

  claim if earlier.is_valid() { later.refines(earlier) }
  claim if earlier.is_valid() { later.is_valid() }
}
