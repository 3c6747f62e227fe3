// What one line of a report says: the effect of a migration on one connection.
import ./catalog { sorted }
import ./standing { Standing }
import ./state {
  CatalogPair, Connection, Effect, matching_ceilings, matching_decisions, starts_from_current_rows,
  State,
}

// Whether, at this migration, a decision that matched denied this operation.
spec fn was_denied(state: State, id: Text, connection: Connection, operation: Text) -> Bool {
  state.employee_at(id, (connection.company, connection.employee)) is some(employee)
    and any scope: Text {
      (scope == employee.department or scope == "*")
        and state.decision_at(id, (connection.company, connection.app, scope)) is some(decision)
        and decision.deny.has(operation)
    }
}

// Whether, at this migration, a decision exempted this operation from the ceiling `*/department`.
spec fn was_exempt(
  state: State,
  id: Text,
  connection: Connection,
  department: Text,
  operation: Text,
) -> Bool {
  state.employee_at(id, (connection.company, connection.employee)) is some(employee)
    and any scope: Text {
      (scope == employee.department or scope == "*")
        and (department == scope or department == "*")
        and state.decision_at(id, (connection.company, connection.app, scope)) is some(decision)
        and decision.allow.has(operation)
    }
}

// Whether, at this migration, the app declared this operation, the employee had agreed to it, no
// decision denied it, and it was in or exempt from every ceiling that matched.
spec fn was_permitted(state: State, id: Text, connection: Connection, operation: Text) -> Bool {
  state.app_at(id, connection.app) is some(app)
    and state.employee_at(id, (connection.company, connection.employee)) is some(employee)
    and (any feature in app.features { feature.needs.has(operation) })
    and connection.consent.agreed.has(operation)
    and not was_denied(state, id, connection, operation)
    and every publisher: Text {
      every department: Text {
        if (publisher == app.publisher or publisher == "*")
            and (department == employee.department or department == "*")
            and state.ceiling_at(id, (connection.company, publisher, department)) is some(ceiling) {
          ceiling.allowed.has(operation)
            or (publisher == "*" and was_exempt(state, id, connection, department, operation))
        }
      }
    }
}

// Whether a line lists exactly the operations and the features that this migration, in going from
// one catalog to the other, took from this connection.
pub spec fn is_true_of(
  effect: Effect,
  state: State,
  id: Text,
  connection: Connection,
  catalogs: CatalogPair,
) -> Bool {
  opaque
  (before, after) = (catalogs.before, catalogs.after)
  effect.app == connection.app
    and (every operation: Text {
      effect.lost_operations.has(operation)
        == (was_permitted(state, id, connection, operation)
          and before.is_live(operation)
          and not after.is_live(operation))
    })
    and state.app_at(id, connection.app) is some(app)
    and every name: Text {
      effect.disabled_features.has(name) == any feature in app.features {
        feature.name == name
          and (every need in feature.needs {
            was_permitted(state, id, connection, need) and before.is_live(need)
          })
          and any need in feature.needs { not after.is_live(need) }
      }
    }
}

// The same of the apps, jobs, ceilings and decisions that are stored now.
pub spec fn is_true_of_rows(
  effect: Effect,
  state: State,
  connection: Connection,
  catalogs: CatalogPair,
) -> Bool {
  opaque
  (before, after) = (catalogs.before, catalogs.after)
  effect.app == connection.app
    and (every operation: Text {
      effect.lost_operations.has(operation)
        == (state.permits(connection, operation)
          and before.is_live(operation)
          and not after.is_live(operation))
    })
    and state.apps.row(connection.app) is some(app)
    and every name: Text {
      effect.disabled_features.has(name) == any feature in app.features {
        feature.name == name
          and (every need in feature.needs {
            state.permits(connection, need) and before.is_live(need)
          })
          and any need in feature.needs { not after.is_live(need) }
      }
    }
}

// For a migration that's being made, the two agree.
pub proof fn reads_current_rows(state: State, id: Text, catalogs: CatalogPair) {
  require state.has_valid_history(), state.precedes(id)
  claim every effect: Effect {
    every connection: Connection {
      is_true_of(effect, state, id, connection, catalogs)
        == is_true_of_rows(effect, state, connection, catalogs)
    }
  }

  starts_from_current_rows(state, id)
  prove every connection: Connection {
    every operation: Text {
      was_permitted(state, id, connection, operation) == state.permits(connection, operation)
    }
  }
}

// Other lines make no difference to what's true of a connection.
pub proof fn ignores_other_lines(
  effect: Effect,
  state: State,
  before: State,
  id: Text,
  connection: Connection,
  catalogs: CatalogPair,
) {
  require state.has_grants_of(before)
  claim is_true_of(effect, state, id, connection, catalogs)
    == is_true_of(effect, before, id, connection, catalogs)

  prove every operation: Text {
    was_permitted(state, id, connection, operation)
      == was_permitted(before, id, connection, operation)
  }
}

fn lost_operations(standing: Standing, catalogs: CatalogPair) -> List<Text> {
  claim every operation: Text {
    result.has(operation)
      == (standing.permits(operation)
        and catalogs.before.is_live(operation)
        and not catalogs.after.is_live(operation))
  }

  sorted(standing.under(catalogs.before).held().filter(it => not catalogs.after.is_live(it)))
}

fn disabled_features(standing: Standing, catalogs: CatalogPair) -> List<Text> {
  claim every name: Text {
    result.has(name) == any feature in standing.features {
      feature.name == name
        and (every need in feature.needs {
          standing.permits(need) and catalogs.before.is_live(need)
        })
        and any need in feature.needs { not catalogs.after.is_live(need) }
    }
  }

  before = standing.under(catalogs.before)
  disabled = before.features.filter(feature => {
    before.is_enabled(feature) and feature.needs.any(need => not catalogs.after.is_live(need))
  })

  disabled.map(feature => feature.name)
}

// Gathers the rows that decided what a connection could do just before this migration.
fn standing_at(state: State, id: Str, connection: Connection, catalogs: CatalogPair) -> Standing {
  claim state.app_at(id, connection.app) is some(app) and identical(result.features, app.features)
  claim every operation: Text {
    result.permits(operation) == was_permitted(state, id, connection, operation)
  }

  app = state.app_at(id, connection.app) else panic("a connection had an app")
  employee = state.employee_at(id, (connection.company, connection.employee))
    else panic("a connection had an employee")
  ceilings = matching_ceilings(connection.company, app, employee, key => state.ceiling_at(id, key))
  Standing {
    catalog: catalogs.before,
    features: app.features,
    consent: connection.consent,
    ceilings,
    decisions: matching_decisions(connection, employee, key => state.decision_at(id, key)),
  }
}

// Returns a connection's line, and about how many operations that looked at.
pub fn line_for(
  state: State,
  id: Str,
  connection: Connection,
  catalogs: CatalogPair,
) -> (Effect, Int) {
  claim is_true_of(result.0, state, id, connection, catalogs)

  standing = standing_at(state, id, connection, catalogs)
  effect = Effect {
    app: connection.app,
    lost_operations: lost_operations(standing, catalogs),
    disabled_features: disabled_features(standing, catalogs),
  }

  (effect, standing.weight())
}
