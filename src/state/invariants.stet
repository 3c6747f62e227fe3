// What rules.stet proves of every change, beyond the rules that run. Nothing here is checked as the
// server runs.
part of state

// Every declaration, agreement, withdrawal, ceiling and decision is made of whole permissions.
// Replies name a permission as soon as one of its operations is in a set, so otherwise they'd say
// too much.
pub spec fn State.is_valid(self) -> Bool {
  catalog = @catalog()
  catalog.is_valid()
    and (every id: Text {
      if @apps.row(id) is some(app) {
        every feature in app.features { catalog.is_whole(feature.needs) }
      }
    })
    and (every key: (Text, Text, Text) {
      if @ceilings.row(key) is some(ceiling) { catalog.is_whole(ceiling.allowed) }
    })
    and (every key: (Text, Text, Text) {
      if @decisions.row(key) is some(decision) {
        catalog.is_whole(decision.allow) and catalog.is_whole(decision.deny)
      }
    })
    and every id: Text {
      if @connections.row(id) is some(connection) { connection.consent.is_whole(catalog) }
    }
}

spec fn State.has_only_approved_apps(self) -> Bool {
  every id: Text {
    if @apps.row(id) is some(app) {
      @publishers.row(app.publisher) is some(publisher) and publisher.is_approved
    }
  }
}

pub proof fn new_state_is_valid() {
  claim State {}.is_valid()
  claim State {}.has_only_approved_apps()
  claim State {}.has_valid_history()
}

spec fn State.keeps_withdrawals(self, before: State) -> Bool {
  every id: Text {
    if before.connections.row(id) is some(earlier) and @connections.row(id) is some(later) {
      every operation in earlier.consent.withdrawn { later.consent.withdrawn.has(operation) }
    }
  }
}

spec fn State.adds_nothing_to(self, before: State) -> Bool {
  every id: Text {
    if @connections.row(id) is some(later) {
      before.connections.row(id) is some(earlier) and every operation: Text {
        if @holds(later, operation) { before.holds(earlier, operation) }
      }
    }
  }
}

spec fn State.records_retirements(self, before: State) -> Bool {
  every operation: Text {
    if before.catalog().is_live(operation) and not @catalog().is_live(operation) {
      any id: Text {
        before.migrations.row(id) is none
          and @migrations.row(id) is some(migration)
          and migration.is_retirement()
          and before.catalog().stands_for(migration.permission, operation)
      }
    }
  }
}
