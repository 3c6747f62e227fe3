// What a reply says about a connection.
import json { Json }
import ./catalog { sorted }
import ./features { Feature }
import ./standing { Standing }
import ./state { Connection, State }

// The lists say why a feature is disabled, and are all empty if it's enabled.
pub data FeatureView {
  name: Text,
  is_essential: Bool,
  is_enabled: Bool,
  not_agreed: List<Text>,
  blocked: List<Text>,
  denied: List<Text>,  // These are in `blocked` too.
  retired_operations: List<Text>,
}

pub data ConnectionView {
  id: Text,
  company: Text,
  employee: Text,
  app: Text,
  operations: List<Text>,
  permissions: List<Text>,
  agreed: List<Text>,
  withdrawn: List<Text>,
  features: List<FeatureView>,
  ask_user: List<Text>,
  ask_administrator: List<Text>,
}

pub ConnectionView is Json

// Each list stands for exactly the needs that are missing for its reason.
spec fn FeatureView.explains(self, standing: Standing, feature: Feature) -> Bool {
  catalog = standing.catalog
  every operation: Text {
    is_live_need = feature.needs.has(operation) and catalog.is_live(operation)
    catalog.includes(@not_agreed, operation)
        == (is_live_need and not standing.consent.agreed.has(operation))
      and catalog.includes(@blocked, operation) == (is_live_need and not standing.allows(operation))
      and catalog.includes(@denied, operation) == (is_live_need and standing.denies(operation))
      and @retired_operations.has(operation)
        == (feature.needs.has(operation) and catalog.retired.has(operation))
  }
}

fn feature_view(standing: Standing, feature: Feature) -> FeatureView {
  claim result.name == feature.name and result.is_essential == feature.is_essential
  claim if every need in feature.needs { standing.declares(need) } {
    result.is_enabled == every need in feature.needs { standing.holds(need) }
  }

  claim if standing.is_whole() and standing.catalog.is_whole(feature.needs) {
    result.explains(standing, feature)
  }

  (catalog, needs) = (standing.catalog, feature.needs)
  FeatureView {
    name: feature.name,
    is_essential: feature.is_essential,
    is_enabled: standing.is_enabled(feature),
    not_agreed: catalog.permissions_for(standing.not_agreed_among(needs)),
    blocked: catalog.permissions_for(standing.blocked_among(needs)),
    denied: catalog.permissions_for(standing.denied_among(needs)),
    retired_operations: catalog.retired_among(needs),
  }
}

fn feature_views(standing: Standing) -> List<FeatureView> {
  claim result.size == standing.features.size
  claim every at, feature in standing.features {
    result[at].name == feature.name
      and result[at].is_essential == feature.is_essential
      and result[at].is_enabled == every need in feature.needs { standing.holds(need) }
  }

  claim if standing.is_whole() {
    every at, feature in standing.features { result[at].explains(standing, feature) }
  }

  standing.features.map(feature => feature_view(standing, feature))
}

fn describe(standing: Standing, id: Str, connection: Connection) -> ConnectionView {
  claim result.id == id and result.is_about(connection)
  claim result.shows_holdings(standing)
  claim if standing.is_whole() { result.shows_permissions(standing) }

  // The user is never asked for a permission of which they withdrew any part.
  claim if standing.is_whole() {
    every operation in standing.consent.withdrawn {
      not standing.catalog.includes(result.ask_user, operation)
    }
  }

  // While it shows an essential feature as disabled, nobody is asked for what only the others need.
  claim if standing.is_whole()
      and any it in result.features { it.is_essential and not it.is_enabled } {
    every operation: Text {
      if standing.catalog.includes(result.ask_user, operation)
          or standing.catalog.includes(result.ask_administrator, operation) {
        any feature in standing.features { feature.is_essential and feature.needs.has(operation) }
      }
    }
  }

  (catalog, held) = (standing.catalog, standing.held())
  ConnectionView {
    id,
    company: connection.company,
    employee: connection.employee,
    app: connection.app,
    operations: sorted(copy held),
    permissions: catalog.permissions_for(held),
    agreed: catalog.permissions_for(standing.consent.agreed),
    withdrawn: catalog.permissions_for(standing.consent.withdrawn),
    features: feature_views(standing),
    ask_user: catalog.permissions_for(standing.to_ask_user()),
    ask_administrator: catalog.permissions_for(standing.to_ask_admin()),
  }
}

pub spec fn ConnectionView.is_about(self, connection: Connection) -> Bool {
  @company == connection.company and @employee == connection.employee and @app == connection.app
}

// It lists exactly the operations that are held, and each declared feature, which is enabled just
// if all that it needs is in that list.
pub spec fn ConnectionView.shows_holdings(self, standing: Standing) -> Bool {
  (every operation: Text { @operations.has(operation) == standing.holds(operation) })
    and @features.size == standing.features.size
    and every at, feature in standing.features {
      @features[at].name == feature.name
        and @features[at].is_essential == feature.is_essential
        and @features[at].is_enabled == every need in feature.needs { @operations.has(need) }
    }
}

// Each list of permissions stands for exactly the operations that it should.
pub spec fn ConnectionView.shows_permissions(self, standing: Standing) -> Bool {
  (catalog, consent) = (standing.catalog, standing.consent)
  (every operation: Text {
    catalog.includes(@permissions, operation) == standing.holds(operation)
      and catalog.includes(@agreed, operation)
        == (consent.agreed.has(operation) and catalog.is_live(operation))
      and catalog.includes(@withdrawn, operation)
        == (consent.withdrawn.has(operation) and catalog.is_live(operation))
      and catalog.includes(@ask_user, operation) == standing.awaits_user(operation)
      and catalog.includes(@ask_administrator, operation) == standing.awaits_admin(operation)
  })
    and @features.size == standing.features.size
    and every at, feature in standing.features { @features[at].explains(standing, feature) }
}

pub fn view(state: State, id: Str, connection: Connection) -> ConnectionView {
  claim result.id == id and result.is_about(connection)
  claim every operation: Text {
    result.operations.has(operation) == state.holds(connection, operation)
  }

  claim if state.standing(connection) returns standing { result.shows_holdings(standing) }
  claim if state.is_valid()
      and connection.consent.is_whole(state.catalog())
      and state.standing(connection) returns standing {
    result.shows_permissions(standing)
  }

  // What an administrator denied is never held, and nobody is asked for it.
  claim every operation: Text {
    if state.denies(connection, operation) { not result.operations.has(operation) }
  }

  claim if state.is_valid() and connection.consent.is_whole(state.catalog()) {
    every operation: Text {
      if state.denies(connection, operation) {
        not state.catalog().includes(result.ask_user, operation)
          and not state.catalog().includes(result.ask_administrator, operation)
      }
    }
  }

  describe(state.standing(connection), id, connection)
}
