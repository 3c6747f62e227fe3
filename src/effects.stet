// What one line of a report says: the effect of a migration on one connection.
import ./catalog { sorted }
import ./standing { Standing }
import ./state { CatalogPair, Connection, Effect, State }

// Whether a line lists exactly the operations and the features that going from one catalog to the
// other takes from this connection.
pub spec fn is_true_of(
  effect: Effect,
  state: State,
  connection: Connection,
  catalogs: CatalogPair,
) -> Bool {
  opaque
  (before, after) = (catalogs.before, catalogs.after)
  effect.app == connection.app
    and (every operation: Text {
      effect.lost_operations.has(operation)
        == (state.permits(connection, operation)
          and before.is_live(operation)
          and not after.is_live(operation))
    })
    and state.apps.row(connection.app) is some(app)
    and every name: Text {
      effect.disabled_features.has(name) == any feature in app.features {
        feature.name == name
          and (every need in feature.needs {
            state.permits(connection, need) and before.is_live(need)
          })
          and any need in feature.needs { not after.is_live(need) }
      }
    }
}

// Other lines make no difference to what's true of a connection.
pub proof fn ignores_other_lines(
  effect: Effect,
  state: State,
  before: State,
  connection: Connection,
  catalogs: CatalogPair,
) {
  require identical(state.apps, before.apps), identical(state.employees, before.employees)
  require identical(state.ceilings, before.ceilings)
  claim is_true_of(effect, state, connection, catalogs)
    == is_true_of(effect, before, connection, catalogs)

  prove every operation: Text {
    state.permits(connection, operation) == before.permits(connection, operation)
  }
}

fn lost_operations(standing: Standing, catalogs: CatalogPair) -> List<Text> {
  claim every operation: Text {
    result.has(operation)
      == (standing.permits(operation)
        and catalogs.before.is_live(operation)
        and not catalogs.after.is_live(operation))
  }

  sorted(standing.under(catalogs.before).held().filter(it => not catalogs.after.is_live(it)))
}

fn disabled_features(standing: Standing, catalogs: CatalogPair) -> List<Text> {
  claim every name: Text {
    result.has(name) == any feature in standing.features {
      feature.name == name
        and (every need in feature.needs {
          standing.permits(need) and catalogs.before.is_live(need)
        })
        and any need in feature.needs { not catalogs.after.is_live(need) }
    }
  }

  before = standing.under(catalogs.before)
  disabled = before.features.filter(feature => {
    before.is_enabled(feature) and feature.needs.any(need => not catalogs.after.is_live(need))
  })

  disabled.map(feature => feature.name)
}

// Returns a connection's line, and about how many operations that looked at.
pub fn line_for(state: State, connection: Connection, catalogs: CatalogPair) -> (Effect, Int) {
  claim is_true_of(result.0, state, connection, catalogs)

  standing = state.standing(connection)
  effect = Effect {
    app: connection.app,
    lost_operations: lost_operations(standing, catalogs),
    disabled_features: disabled_features(standing, catalogs),
  }

  (effect, standing.features.sum(it => 1 + it.needs.size) + standing.ceilings.sum(it => it.size))
}
