// What a connection can do now. This is worked out on every request and never stored, so it can't
// be out of date.
import ./catalog { Catalog, Change, Operations }
import ./consent { Consent }
import ./features { Feature, declared_by }

// All that decides what one connection can do.
pub data Standing {
  catalog: Frozen<Catalog>,
  features: List<Feature>,
  consent: Consent,
  ceilings: List<Operations>,  // Just those that apply to this connection.
}

pub fn Standing.allows(self, operation: Str) -> Bool {
  @ceilings.all(ceiling => ceiling.has(operation))
}

// Whether the app holds this operation, supposing that it declares it.
fn Standing.grants(self, operation: Str) -> Bool {
  @consent.agreed.has(operation) and @catalog.is_live(operation) and @allows(operation)
}

// The operations that the app may perform.
pub fn Standing.held(self) -> Operations {
  // An app holds exactly what it declares, the user agreed to, every ceiling allows and the
  // platform offers.
  claim every operation: Text {
    result.has(operation)
      == ((any feature in @features { feature.needs.has(operation) })
        and @consent.agreed.has(operation)
        and (every ceiling in @ceilings { ceiling.has(operation) })
        and @catalog.is_live(operation))
  }

  // Whatever the ceilings are, it holds nothing that the user withdrew.
  claim every operation in @consent.withdrawn { not result.has(operation) }

  declared_by(@features).filter(operation => @grants(operation))
}

// The same connection under another catalog.
pub fn Standing.under(self, catalog: Frozen<Catalog>) -> Standing { Standing { ..self, catalog } }

// For any connection, a migration never adds an operation, and takes away only those of a
// permission that it retires.
pub proof fn migration_adds_no_operation(
  before: Standing,
  name: Str,
  change: Change,
  operation: Str,
) {
  claim if before.catalog.migrated(name, change) returns catalog {
    is_held = before.under(Frozen.of(catalog)).held().has(operation)
    is_retired = change is :retire
      and before.catalog.meanings.get(name) is some(whole)
      and whole.has(operation)
    is_held == (before.held().has(operation) and not is_retired)
  }
}

pub fn Standing.is_enabled(self, feature: Feature) -> Bool {
  claim if @features.has(feature) and @held() returns held {
    result == every operation in feature.needs { held.has(operation) }
  }

  feature.needs.all(operation => @grants(operation))
}

// Whether asking could turn this feature on, without going back to a user who has said no.
fn Standing.is_worth_asking_for(self, feature: Feature) -> Bool {
  feature.needs.all(
    operation => @catalog.is_live(operation) and not @consent.withdrawn.has(operation)
  )
}

// What the app should ask the user for next.
pub fn Standing.to_ask_user(self) -> Operations {
  // The user isn't asked for what they've already answered.
  claim every operation in result {
    not @consent.agreed.has(operation) and not @consent.withdrawn.has(operation)
  }

  // Agreeing to all of it turns on, for each operation, a feature that needs it.
  claim every operation in result {
    any feature in @features {
      feature.needs.has(operation) and every need in feature.needs {
        @catalog.is_live(need) and @allows(need) and (@consent.agreed.has(need) or result.has(need))
      }
    }
  }

  // Nothing is left out for a feature that only lacks the user's answer.
  claim every feature in @features {
    if every need in feature.needs {
      @catalog.is_live(need) and @allows(need) and not @consent.withdrawn.has(need)
    } {
      every need in feature.needs { @consent.agreed.has(need) or result.has(need) }
    }
  }

  within_reach = @features.filter(feature => {
    @is_worth_asking_for(feature) and feature.needs.all(operation => @allows(operation))
  })

  declared_by(within_reach).difference(@consent.agreed)
}

// What an administrator would have to allow, before the user is asked for the rest of a feature.
pub fn Standing.to_ask_admin(self) -> Operations {
  // Each operation is blocked, and is needed by a feature that could still be turned on.
  claim every operation in result {
    not @allows(operation) and any feature in @features {
      feature.needs.has(operation) and every need in feature.needs {
        @catalog.is_live(need) and not @consent.withdrawn.has(need)
      }
    }
  }

  // Allowing all of it leaves no such feature blocked.
  claim every feature in @features {
    if every need in feature.needs { @catalog.is_live(need) and not @consent.withdrawn.has(need) } {
      every need in feature.needs { @allows(need) or result.has(need) }
    }
  }

  wanted = declared_by(@features.filter(feature => @is_worth_asking_for(feature)))
  wanted.filter(operation => not @allows(operation))
}
