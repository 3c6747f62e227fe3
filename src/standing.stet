// What a connection can do now. This is worked out on every request and never stored, so it can't
// be out of date.
import ./catalog { Catalog, Change, Operations }
import ./consent { Consent }
import ./features { Feature, declared_by }
import ./policy { Policy }

// All that decides what one connection can do.
pub data Standing {
  catalog: Frozen<Catalog>,
  features: List<Feature>,
  consent: Consent,
  policy: Policy,
}

// Whether all of this is made of whole permissions, as it is in a valid State.
pub spec fn Standing.is_whole(self) -> Bool {
  @catalog.is_valid()
    and @consent.is_whole(@catalog)
    and (every feature in @features { @catalog.is_whole(feature.needs) })
    and (every ceiling in @policy.ceilings { @catalog.is_whole(ceiling.allowed) })
    and every decision in @policy.decisions {
      @catalog.is_whole(decision.allow) and @catalog.is_whole(decision.deny)
    }
}

pub spec fn Standing.declares(self, operation: Text) -> Bool {
  any feature in @features { feature.needs.has(operation) }
}

pub spec fn Standing.permits(self, operation: Text) -> Bool {
  @declares(operation) and @consent.agreed.has(operation) and @allows(operation)
}

// An app holds exactly what it declares, the user agreed to, the company allows and the platform
// offers.
pub spec fn Standing.holds(self, operation: Text) -> Bool {
  @permits(operation) and @catalog.is_live(operation)
}

pub spec fn Standing.holds_essentials(self) -> Bool {
  every feature in @features {
    if feature.is_essential {
      every need in feature.needs { @holds(need) }
    }
  }
}

// Whether it's this feature's turn to be asked for.
pub spec fn Standing.is_due(self, feature: Feature) -> Bool {
  feature.is_essential or @holds_essentials()
}

// It's this feature's turn, and it could still be turned on.
pub spec fn Standing.asks_on_behalf_of(self, feature: Feature) -> Bool {
  @is_due(feature) and every need in feature.needs {
    @catalog.is_live(need) and not @consent.withdrawn.has(need) and not @denies(need)
  }
}

pub spec fn Standing.asks_on_behalf_of_just(self, asking: [Feature]) -> Bool {
  (every feature in asking {
    @asks_on_behalf_of(feature) and any it in @features { identical(it, feature) }
  })
    and every feature in @features {
      if @asks_on_behalf_of(feature) {
        any it in asking { identical(it, feature) }
      }
    }
}

// The user hasn't answered, and a due feature that needs this operation lacks only their answers.
pub spec fn Standing.awaits_user(self, operation: Text) -> Bool {
  not @consent.agreed.has(operation) and any feature in @features {
    feature.needs.has(operation) and @is_due(feature) and every need in feature.needs {
      @catalog.is_live(need) and @allows(need) and not @consent.withdrawn.has(need)
    }
  }
}

// A ceiling blocks this operation, and a due feature that needs it could still be turned on.
pub spec fn Standing.awaits_admin(self, operation: Text) -> Bool {
  not @allows(operation) and any feature in @features {
    feature.needs.has(operation) and @is_due(feature) and every need in feature.needs {
      @catalog.is_live(need) and not @consent.withdrawn.has(need) and not @denies(need)
    }
  }
}

pub fn Standing.denies(self, operation: Str) -> Bool { @policy.denies(operation) }
pub fn Standing.allows(self, operation: Str) -> Bool { @policy.allows(operation) }

// Ceilings and decisions treat all of a permission's operations alike.
proof fn allows_whole_permissions(standing: Standing) {
  require standing.is_whole()
  claim every operation: Text {
    every other: Text {
      if standing.catalog.are_together(operation, other) {
        standing.allows(operation) == standing.allows(other)
          and standing.denies(operation) == standing.denies(other)
      }
    }
  } by {
    if standing.catalog.are_together(operation, other) { allows_alike(standing, operation, other) }
  }
}

proof fn allows_alike(standing: Standing, operation: Text, other: Text) {
  require standing.is_whole(), standing.catalog.are_together(operation, other)
  claim standing.denies(operation) == standing.denies(other)
  claim standing.allows(operation) == standing.allows(other)

  prove every decision in standing.policy.decisions {
    decision.allow.has(operation) == decision.allow.has(other)
      and decision.deny.has(operation) == decision.deny.has(other)
  }
}

// Those of these operations that a decision denies.
pub fn Standing.denied_among(self, operations: Operations) -> Operations {
  claim every operation: Text {
    result.has(operation) == (operations.has(operation) and @denies(operation))
  }

  claim if @is_whole() and @catalog.is_whole(operations) { @catalog.is_whole(result) }

  proof if @is_whole() { allows_whole_permissions(self) }
  operations.filter(operation => @denies(operation))
}

// Those of these operations that a ceiling blocks or a decision denies.
pub fn Standing.blocked_among(self, operations: Operations) -> Operations {
  claim every operation: Text {
    result.has(operation) == (operations.has(operation) and not @allows(operation))
  }

  claim if @is_whole() and @catalog.is_whole(operations) { @catalog.is_whole(result) }

  proof if @is_whole() { allows_whole_permissions(self) }
  operations.filter(operation => not @allows(operation))
}

// Those of these operations that the user hasn't agreed to.
pub fn Standing.not_agreed_among(self, operations: Operations) -> Operations {
  claim every operation: Text {
    result.has(operation) == (operations.has(operation) and not @consent.agreed.has(operation))
  }

  claim if @is_whole() and @catalog.is_whole(operations) { @catalog.is_whole(result) }

  operations.difference(@consent.agreed)
}

// Whether the app holds this operation, supposing that it declares it.
fn Standing.grants(self, operation: Str) -> Bool {
  @catalog.is_live(operation) and @consent.agreed.has(operation) and @allows(operation)
}

// The operations that the app may perform.
pub fn Standing.held(self) -> Operations {
  claim every operation: Text { result.has(operation) == @holds(operation) }
  claim if @is_whole() { @catalog.is_whole(result) }

  // Whatever the company allows, it holds nothing that the user withdrew.
  claim every operation in @consent.withdrawn { not result.has(operation) }

  proof if @is_whole() { allows_whole_permissions(self) }
  declared_by(@features).filter(operation => @grants(operation))
}

// About how many operations it takes to gather this, or to work anything out from it.
pub fn Standing.weight(self) -> Int { @features.sum(it => 1 + it.needs.size) + @policy.weight() }

// For any connection, a migration never adds an operation, and takes away only those of a
// permission that it retires.
pub proof fn migration_adds_no_operation(
  before: Standing,
  name: Str,
  change: Change,
  operation: Str,
) {
  claim if before.catalog.migrated(name, change) returns catalog {
    is_held = Standing { ..before, catalog: Frozen.of(catalog) }.held().has(operation)
    is_retired = change is :retire and before.catalog.stands_for(name, operation)
    is_held == (before.held().has(operation) and not is_retired)
  }
}

pub fn Standing.is_enabled(self, feature: Feature) -> Bool {
  claim if every need in feature.needs { @declares(need) } {
    result == every need in feature.needs { @holds(need) }
  }

  feature.needs.all(operation => @grants(operation))
}

// However an app's features are marked, it holds the same operations, and the same features work.
pub proof fn marks_change_nothing_held(before: Standing, features: List<Feature>) {
  require features.size == before.features.size
  require every at, feature in features { identical(feature.needs, before.features[at].needs) }
  claim every operation: Text {
    Standing { ..before, features }.held().has(operation) == before.held().has(operation)
  }

  claim every at, feature in features {
    Standing { ..before, features }.is_enabled(feature) == before.is_enabled(before.features[at])
  }
}

// Whether asking could turn this feature on, without going back to anyone who has said no.
pub fn Standing.is_worth_asking_for(self, feature: Feature) -> Bool {
  feature.needs.all(need => {
    @catalog.is_live(need) and not @consent.withdrawn.has(need) and not @denies(need)
  })
}

// The features that the app asks on behalf of. The others wait until every essential one works.
pub fn Standing.features_to_ask_for(self) -> List<Feature> {
  claim @asks_on_behalf_of_just(result)

  essentials_work = @features.all(feature => not feature.is_essential or @is_enabled(feature))
  prove essentials_work == @holds_essentials()
  @features.filter(it => (it.is_essential or essentials_work) and @is_worth_asking_for(it))
}

// What the app should ask the user for next.
pub fn Standing.to_ask_user(self) -> Operations {
  claim every operation: Text { result.has(operation) == @awaits_user(operation) }
  claim if @is_whole() { @catalog.is_whole(result) }

  // The user isn't asked for what they've already answered.
  claim every operation in result {
    not @consent.agreed.has(operation) and not @consent.withdrawn.has(operation)
  }

  // Agreeing to all of it turns on, for each operation, a feature that needs it.
  claim every operation in result {
    any feature in @features {
      feature.needs.has(operation) and every need in feature.needs {
        @catalog.is_live(need) and @allows(need) and (@consent.agreed.has(need) or result.has(need))
      }
    }
  }

  // Nothing is left out for a due feature that only lacks the user's answer.
  claim every feature in @features {
    if @is_due(feature) and every need in feature.needs {
      @catalog.is_live(need) and @allows(need) and not @consent.withdrawn.has(need)
    } {
      every need in feature.needs { @consent.agreed.has(need) or result.has(need) }
    }
  }

  within_reach =
    @features_to_ask_for().filter(feature => { feature.needs.all(operation => @allows(operation)) })

  prove every feature in within_reach {
    (any declared in @features { identical(declared, feature) })
      and every need in feature.needs { @catalog.is_live(need) and @allows(need) }
  }

  @not_agreed_among(declared_by(within_reach))
}

// What an administrator would have to allow, before the user is asked for the rest of a feature.
pub fn Standing.to_ask_admin(self) -> Operations {
  claim every operation: Text { result.has(operation) == @awaits_admin(operation) }
  claim if @is_whole() { @catalog.is_whole(result) }

  // Allowing all of it leaves no such feature blocked.
  claim every feature in @features {
    if @is_due(feature) and every need in feature.needs {
      @catalog.is_live(need) and not @consent.withdrawn.has(need) and not @denies(need)
    } {
      every need in feature.needs { @allows(need) or result.has(need) }
    }
  }

  @blocked_among(declared_by(@features_to_ask_for()))
}
