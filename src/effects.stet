// What one line of a report says: the effect of a migration on one connection.
import ./catalog { Operations, sorted }
import ./consent { Consent }
import ./features { declared_by }
import ./policy { Policy }
import ./state {
  App, Connection, Effect, matching_policy, Migration, starts_from_current_rows, State,
}

// All that a report needs to know of the catalog: the operations of the permission that was
// migrated, and those that the platform still offered afterward.
pub data Transition { migrated: Operations, live_after: Operations }

pub fn Transition.was_live(self, operation: Str) -> Bool {
  @migrated.has(operation) or @live_after.has(operation)
}

fn Transition.ends(self, operation: Str) -> Bool {
  @migrated.has(operation) and not @live_after.has(operation)
}

// Whether the migration with this id is a retirement of this operation.
spec fn retires(state: State, id: Text, operation: Text) -> Bool {
  state.migrations.row(id) is some(migration)
    and migration.is_retirement()
    and state.catalog().stands_for(migration.permission, operation)
}

// Each batch of a report works this out again, so an unfinished one stores nothing but its place.
// `live_after` may also have operations that were defined later, but no app needed those at the
// time.
pub fn transition_of(state: State, id: Str, migration: Migration) -> Transition {
  claim every operation: Text {
    result.migrated.has(operation) == state.catalog().stands_for(migration.permission, operation)
  }

  // Later retirements make no difference to it.
  claim every operation: Text {
    result.live_after.has(operation)
      == (state.catalog().is_live(operation)
        or any later: Text { id < later and retires(state, later, operation) })
  }

  catalog = state.catalog()
  var live_after = catalog.live_operations()
  later_ids = state.migrations.all().after(id).keys()
  for done, later_id in later_ids {
    invariant every operation: Text {
      live_after.has(operation)
        == (catalog.is_live(operation)
          or any i in 0..done { retires(state, later_ids[i], operation) })
    }

    later = state.migrations.get(later_id) else panic("a key that was listed has a row")
    if later.is_retirement() { catalog.add_operations_of(later.permission, edit live_after) }
  }

  Transition { migrated: catalog.operations_of(migration.permission), live_after }
}

// Whether, at this migration, a decision that matched denied this operation.
spec fn was_denied(state: State, id: Text, connection: Connection, operation: Text) -> Bool {
  state.employee_at(id, (connection.company, connection.employee)) is some(employee)
    and any scope: Text {
      (scope == employee.department or scope == "*")
        and state.decision_at(id, (connection.company, connection.app, scope)) is some(decision)
        and decision.deny.has(operation)
    }
}

// Whether, at this migration, a decision exempted this operation from the ceiling `*/department`.
spec fn was_exempt(
  state: State,
  id: Text,
  connection: Connection,
  department: Text,
  operation: Text,
) -> Bool {
  state.employee_at(id, (connection.company, connection.employee)) is some(employee)
    and any scope: Text {
      (scope == employee.department or scope == "*")
        and (department == scope or department == "*")
        and state.decision_at(id, (connection.company, connection.app, scope)) is some(decision)
        and decision.allow.has(operation)
    }
}

// Whether, at this migration, the app declared this operation, the employee had agreed to it, no
// decision denied it, and it was in or exempt from every ceiling that matched.
spec fn was_permitted(state: State, id: Text, connection: Connection, operation: Text) -> Bool {
  state.app_at(id, connection.app) is some(app)
    and state.employee_at(id, (connection.company, connection.employee)) is some(employee)
    and (any feature in app.features { feature.needs.has(operation) })
    and connection.consent.agreed.has(operation)
    and not was_denied(state, id, connection, operation)
    and every publisher: Text {
      every department: Text {
        if (publisher == app.publisher or publisher == "*")
            and (department == employee.department or department == "*")
            and state.ceiling_at(id, (connection.company, publisher, department)) is some(ceiling) {
          ceiling.allowed.has(operation)
            or (publisher == "*" and was_exempt(state, id, connection, department, operation))
        }
      }
    }
}

// Whether a line lists exactly the operations and the features that this migration took from this
// connection.
pub spec fn is_true_of(
  effect: Effect,
  state: State,
  id: Text,
  connection: Connection,
  transition: Transition,
) -> Bool {
  opaque
  effect.app == connection.app
    and (every operation: Text {
      effect.lost_operations.has(operation)
        == (was_permitted(state, id, connection, operation)
          and transition.was_live(operation)
          and not transition.live_after.has(operation))
    })
    and state.app_at(id, connection.app) is some(app)
    and every name: Text {
      effect.disabled_features.has(name) == any feature in app.features {
        feature.name == name
          and (every need in feature.needs {
            was_permitted(state, id, connection, need) and transition.was_live(need)
          })
          and any need in feature.needs { not transition.live_after.has(need) }
      }
    }
}

// The same of the apps, jobs, ceilings and decisions that are stored now.
pub spec fn is_true_of_rows(
  effect: Effect,
  state: State,
  connection: Connection,
  transition: Transition,
) -> Bool {
  opaque
  effect.app == connection.app
    and (every operation: Text {
      effect.lost_operations.has(operation)
        == (state.permits(connection, operation)
          and transition.was_live(operation)
          and not transition.live_after.has(operation))
    })
    and state.apps.row(connection.app) is some(app)
    and every name: Text {
      effect.disabled_features.has(name) == any feature in app.features {
        feature.name == name
          and (every need in feature.needs {
            state.permits(connection, need) and transition.was_live(need)
          })
          and any need in feature.needs { not transition.live_after.has(need) }
      }
    }
}

// For a migration that's being made, the two agree.
pub proof fn reads_current_rows(state: State, id: Text, transition: Transition) {
  require state.has_valid_history(), state.precedes(id)
  claim every effect: Effect {
    every connection: Connection {
      is_true_of(effect, state, id, connection, transition)
        == is_true_of_rows(effect, state, connection, transition)
    }
  }

  starts_from_current_rows(state, id)
  prove every connection: Connection {
    every operation: Text {
      was_permitted(state, id, connection, operation) == state.permits(connection, operation)
    }
  }
}

// Other lines make no difference to what's true of a connection.
pub proof fn ignores_other_lines(
  effect: Effect,
  state: State,
  before: State,
  id: Text,
  connection: Connection,
  transition: Transition,
) {
  require state.has_grants_of(before)
  claim is_true_of(effect, state, id, connection, transition)
    == is_true_of(effect, before, id, connection, transition)

  prove every operation: Text {
    was_permitted(state, id, connection, operation)
      == was_permitted(before, id, connection, operation)
  }
}

// The rows that decided what a connection was permitted just before a migration. Unlike a Standing,
// it has no catalog, so it can't say what was held. A Transition says what was live.
data EarlierGrant { app: App, consent: Consent, policy: Policy }

fn EarlierGrant.is_agreed_and_allowed(self, operation: Str) -> Bool {
  @consent.agreed.has(operation) and @policy.allows(operation)
}

spec fn EarlierGrant.permits(self, operation: Text) -> Bool {
  (any feature in @app.features { feature.needs.has(operation) })
    and @is_agreed_and_allowed(operation)
}

fn lost_operations(grant: EarlierGrant, transition: Transition) -> List<Text> {
  claim every operation: Text {
    result.has(operation)
      == (grant.permits(operation)
        and transition.was_live(operation)
        and not transition.live_after.has(operation))
  }

  ended = declared_by(grant.app.features).filter(it => transition.ends(it))
  sorted(ended.filter(it => grant.is_agreed_and_allowed(it)))
}

fn disabled_features(grant: EarlierGrant, transition: Transition) -> List<Text> {
  claim every name: Text {
    result.has(name) == any feature in grant.app.features {
      feature.name == name
        and (every need in feature.needs { grant.permits(need) and transition.was_live(need) })
        and any need in feature.needs { not transition.live_after.has(need) }
    }
  }

  disabled = grant.app.features.filter(feature => {
    feature.needs.any(need => transition.ends(need))
      and feature.needs.all(it => transition.was_live(it) and grant.is_agreed_and_allowed(it))
  })

  disabled.map(feature => feature.name)
}

fn grant_at(state: State, id: Str, connection: Connection) -> EarlierGrant {
  claim state.app_at(id, connection.app) is some(app) and identical(result.app, app)
  claim every operation: Text {
    result.permits(operation) == was_permitted(state, id, connection, operation)
  }

  app = state.app_at(id, connection.app) else panic("a connection had an app")
  employee = state.employee_at(id, (connection.company, connection.employee))
    else panic("a connection had an employee")
  policy = matching_policy(
    connection,
    app,
    employee,
    key => state.ceiling_at(id, key),
    key => state.decision_at(id, key),
  )
  EarlierGrant { app, consent: connection.consent, policy }
}

// Returns a connection's line, and about how many operations that looked at.
pub fn line_for(
  state: State,
  id: Str,
  connection: Connection,
  transition: Transition,
) -> (Effect, Int) {
  claim is_true_of(result.0, state, id, connection, transition)

  grant = grant_at(state, id, connection)
  effect = Effect {
    app: connection.app,
    lost_operations: lost_operations(grant, transition),
    disabled_features: disabled_features(grant, transition),
  }

  (effect, grant.app.weight() + grant.policy.weight())
}
