// What one employee has said about one app. It's kept apart from ceilings and declarations, so no
// change to those can alter it.
import server/store
import ./catalog { Catalog, Operations }

pub type Consent { pub readonly agreed: Operations, pub readonly withdrawn: Operations }
  // What's withdrawn is never also agreed to.
  claim every operation in @withdrawn { not @agreed.has(operation) }

pub Consent is store.Row
pub Consent is Equal

pub spec fn Consent.is_whole(self, catalog: Catalog) -> Bool {
  catalog.is_whole(@agreed) and catalog.is_whole(@withdrawn)
}

pub fn Consent.new() -> Consent {
  claim result.agreed.is_empty() and result.withdrawn.is_empty()

  Consent { agreed: Set(), withdrawn: Set() }
}

// Whether all that was withdrawn earlier is still withdrawn, or has been agreed to since.
pub fn Consent.remembers(self, earlier: Consent) -> Bool {
  claim result
    == every operation in earlier.withdrawn { @withdrawn.has(operation) or @agreed.has(operation) }

  earlier.withdrawn.all(operation => @withdrawn.has(operation) or @agreed.has(operation))
}

pub fn Consent.agree(edit self, operations: Operations) {
  claim every operation: Text {
    @agreed.has(operation) == ((old @agreed).has(operation) or operations.has(operation))
  }

  claim every operation: Text {
    @withdrawn.has(operation) == ((old @withdrawn).has(operation) and not operations.has(operation))
  }

  claim every catalog: Catalog {
    if (old self).is_whole(catalog) and catalog.is_whole(operations) { @is_whole(catalog) }
  }

  @withdrawn.remove_all(operations)
  @agreed.add_all(operations)
}

// This also declines operations that were never agreed to.
pub fn Consent.withdraw(edit self, operations: Operations) {
  claim every operation: Text {
    @agreed.has(operation) == ((old @agreed).has(operation) and not operations.has(operation))
  }

  claim every operation: Text {
    @withdrawn.has(operation) == ((old @withdrawn).has(operation) or operations.has(operation))
  }

  claim every catalog: Catalog {
    if (old self).is_whole(catalog) and catalog.is_whole(operations) { @is_whole(catalog) }
  }

  @agreed.remove_all(operations)
  @withdrawn.add_all(operations)
}
