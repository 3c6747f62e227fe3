// What the stored rows let a connection do. The specs say that in terms of the tables, and
// `State.standing` is proved to gather rows from which standing.stet works out the same.
part of state

// Whether the company denies this operation to the app, for the employee's department or for all.
pub spec fn State.denies(self, connection: Connection, operation: Text) -> Bool {
  @employees.row((connection.company, connection.employee)) is some(employee) and any scope: Text {
    (scope == employee.department or scope == "*")
      and @decisions.row((connection.company, connection.app, scope)) is some(decision)
      and decision.deny.has(operation)
  }
}

// Whether a decision exempts this operation from the ceiling `*/department`.
pub spec fn State.exempts(self, connection: Connection, department: Text, operation: Text) -> Bool {
  @employees.row((connection.company, connection.employee)) is some(employee) and any scope: Text {
    (scope == employee.department or scope == "*")
      and (department == scope or department == "*")
      and @decisions.row((connection.company, connection.app, scope)) is some(decision)
      and decision.allow.has(operation)
  }
}

// Whether no decision denies this operation, and it's in or exempt from each of the company's
// ceilings that matches the app's publisher and the employee's department.
pub spec fn State.allows(self, connection: Connection, operation: Text) -> Bool {
  @apps.row(connection.app) is some(app)
    and @employees.row((connection.company, connection.employee)) is some(employee)
    and not @denies(connection, operation)
    and every publisher: Text {
      every department: Text {
        if (publisher == app.publisher or publisher == "*")
            and (department == employee.department or department == "*")
            and @ceilings.row((connection.company, publisher, department)) is some(ceiling) {
          ceiling.allowed.has(operation)
            or (publisher == "*" and @exempts(connection, department, operation))
        }
      }
    }
}

// Whether the app declares this operation, the employee agreed to it and their company allows it.
pub spec fn State.permits(self, connection: Connection, operation: Text) -> Bool {
  @apps.row(connection.app) is some(app)
    and (any feature in app.features { feature.needs.has(operation) })
    and connection.consent.agreed.has(operation)
    and @allows(connection, operation)
}

// Whether the stored rows let this connection perform this operation.
pub spec fn State.holds(self, connection: Connection, operation: Text) -> Bool {
  @permits(connection, operation) and @catalog().is_live(operation)
}

// Whether the stored rows let this connection use every essential feature of its app.
pub spec fn State.holds_essentials(self, connection: Connection) -> Bool {
  @apps.row(connection.app) is some(app) and every feature in app.features {
    if feature.is_essential {
      every need in feature.needs { @holds(connection, need) }
    }
  }
}

// Whether the stored rows have this connection ask an administrator for this operation.
pub spec fn State.awaits_admin(self, connection: Connection, operation: Text) -> Bool {
  @apps.row(connection.app) is some(app)
    and not @allows(connection, operation)
    and any feature in app.features {
      is_due = feature.is_essential or @holds_essentials(connection)
      feature.needs.has(operation) and is_due and every need in feature.needs {
        @catalog().is_live(need)
          and not connection.consent.withdrawn.has(need)
          and not @denies(connection, need)
      }
    }
}

// Gathers the rows that decide what a connection can do.
pub fn State.standing(self, connection: Connection) -> Standing {
  claim identical(result.catalog, @catalog()) and identical(result.consent, connection.consent)
  claim @apps.row(connection.app) is some(app) and identical(result.features, app.features)
  claim every operation: Text { result.denies(operation) == @denies(connection, operation) }
  claim every operation: Text { result.allows(operation) == @allows(connection, operation) }
  claim every operation: Text { result.permits(operation) == @permits(connection, operation) }
  claim every operation: Text { result.holds(operation) == @holds(connection, operation) }
  claim result.holds_essentials() == @holds_essentials(connection)
  claim every operation: Text {
    result.awaits_admin(operation) == @awaits_admin(connection, operation)
  }

  claim if @is_valid() and connection.consent.is_whole(@catalog()) { result.is_whole() }

  app = @apps.get(connection.app) else panic("an app is never removed")
  employee = @employees.get((connection.company, connection.employee))
    else panic("a connection ends when its employee leaves")

  policy = matching_policy(
    connection,
    app,
    employee,
    key => @ceilings.get(key),
    key => @decisions.get(key),
  )
  Standing { catalog: @catalog(), features: app.features, consent: connection.consent, policy }
}

// Looks up the four ceilings and two decisions that could match a connection.
pub inline fn matching_policy(
  connection: Connection,
  app: App,
  employee: Employee,
  find_ceiling: fn((Text, Text, Text)) -> Ceiling?,
  find_decision: fn((Text, Text, Text)) -> Decision?,
) -> Policy {
  var ceilings = List<MatchingCeiling>()
  for publisher in [app.publisher[..], wildcard] {
    for department in [employee.department[..], wildcard] {
      if find_ceiling((connection.company, publisher, department)) is some(ceiling) {
        ceilings.push(MatchingCeiling { publisher, department, allowed: ceiling.allowed })
      }
    }
  }

  var decisions = List<MatchingDecision>()
  for department in [employee.department[..], wildcard] {
    if find_decision((connection.company, connection.app, department)) is some(decision) {
      decisions.push(MatchingDecision { department, allow: decision.allow, deny: decision.deny })
    }
  }

  Policy { ceilings, decisions }
}
