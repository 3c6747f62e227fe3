// The rules that every change follows.
part of state

// Every declaration, agreement, withdrawal, ceiling and decision is made of whole permissions.
// Replies name a permission as soon as one of its operations is in a set, so otherwise they'd say
// too much.
pub spec fn State.is_valid(self) -> Bool {
  catalog = @catalog()
  catalog.is_valid()
    and (every id: Text {
      if @apps.row(id) is some(app) {
        every feature in app.features { catalog.is_whole(feature.needs) }
      }
    })
    and (every key: (Text, Text, Text) {
      if @ceilings.row(key) is some(ceiling) { catalog.is_whole(ceiling.allowed) }
    })
    and (every key: (Text, Text, Text) {
      if @decisions.row(key) is some(decision) {
        catalog.is_whole(decision.allow) and catalog.is_whole(decision.deny)
      }
    })
    and every id: Text {
      if @connections.row(id) is some(connection) { connection.consent.is_whole(catalog) }
    }
}

spec fn State.has_only_approved_apps(self) -> Bool {
  every id: Text {
    if @apps.row(id) is some(app) {
      @publishers.row(app.publisher) is some(publisher) and publisher.is_approved
    }
  }
}

pub proof fn new_state_is_valid() {
  claim State {}.is_valid()
  claim State {}.has_only_approved_apps()
  claim State {}.has_valid_history()
}

spec fn State.keeps_withdrawals(self, before: State) -> Bool {
  every id: Text {
    if before.connections.row(id) is some(earlier) and @connections.row(id) is some(later) {
      every operation in earlier.consent.withdrawn { later.consent.withdrawn.has(operation) }
    }
  }
}

spec fn State.adds_nothing_to(self, before: State) -> Bool {
  every id: Text {
    if @connections.row(id) is some(later) {
      before.connections.row(id) is some(earlier) and every operation: Text {
        if @holds(later, operation) { before.holds(earlier, operation) }
      }
    }
  }
}

spec fn State.records_retirements(self, before: State) -> Bool {
  every operation: Text {
    if before.catalog().is_live(operation) and not @catalog().is_live(operation) {
      any id: Text {
        before.migrations.row(id) is none
          and @migrations.row(id) is some(migration)
          and migration.replaced_by.is_empty()
          and before.catalog().stands_for(migration.permission, operation)
      }
    }
  }
}

// The platform sets a company up, and from then on only its administrators run it.
fn State.may_run(self, tx: Tx, company: Str) -> Bool {
  @is_admin(tx.user_id, company) or (tx.role >= platform_role and not @companies.has(company))
}

inline fn is_unchanged<K: store.SavedKey, V: Copy + Owned + Equal, In: store.Place<V>, By: store.Indexes<K, V>>(
  after: store.Table<K, V, In, By>,
  before: store.Table<K, V, In, By>,
) -> Bool {
  after.all_changes(before, (_, _, _) => false)
}

pub State is saved_state.Stored {
  keeps_members = true

  // This is part of every change, so no route has to know about unfinished reports.
  fn add_to_change(before: State, edit after: State, edit tx: Tx) {
    after.update_history(before, edit tx)
  }

  // This runs after every change, whichever route or job made it. If a rule is broken, nothing is
  // saved.
  fn rules(before: State, after: State, edit tx: Tx) {
    // A new table won't compile until it's listed here.
    State {
      catalogs,
      publishers,
      apps,
      companies,
      employees,
      ceilings,
      decisions,
      connections,
      migrations,
      history: _,
      effects,
      agreements: _,
    } = after

    by_platform = catalogs.all_changes(before.catalogs, (_, _, _) => tx.role >= platform_role)
    kept_by_platform = tx.keeps_rule("only the platform changes permissions", by_platform)
    proved require kept_by_platform

    meanings_stay = catalogs.all_changes(before.catalogs, (_, _, _) => {
      after.catalog().follows(before.catalog())
    })

    kept_meanings_stay =
      tx.keeps_rule("a name keeps its meaning, and what's retired stays retired", meanings_stay)
    proved require kept_meanings_stay

    // Grants are stored as operations, so a migration has nothing to rewrite.
    is_same_catalog = is_unchanged(catalogs, before.catalogs)
    grants_stay = is_same_catalog
      or (is_unchanged(apps, before.apps)
        and is_unchanged(employees, before.employees)
        and is_unchanged(ceilings, before.ceilings)
        and is_unchanged(decisions, before.decisions)
        and is_unchanged(connections, before.connections))
    kept_grants_stay = tx.keeps_rule("a change of permissions leaves grants alone", grants_stay)
    proved require kept_grants_stay

    // Ceilings name publishers, so a name that changed hands would inherit another's trust.
    publishers_stay = publishers.all_changes(before.publishers, (_, was, now) => {
      now is some(publisher) and publisher.owner == (was?.owner else tx.user_id)
    })

    kept_publishers_stay =
      tx.keeps_rule("a publisher stays with who registered it", publishers_stay)
    proved require kept_publishers_stay

    approved_by_platform = publishers.all_changes(
      before.publishers,
      (_, was, now) => match (was?.is_approved, now?.is_approved) {
        (none, some(true)) | (some(true), some(false)) => false
        (some(false), some(true)) => tx.role >= platform_role
        else => true
      },
    )

    kept_approved_by_platform = tx.keeps_rule(
      "a publisher starts unapproved, and only the platform approves it, for good",
      approved_by_platform,
    )
    proved require kept_approved_by_platform

    only_approved =
      apps.all_new_values(before.apps, it => it.publisher, it => after.is_approved(it))
    kept_only_approved = tx.keeps_rule("only an approved publisher gets an app", only_approved)
    proved require kept_only_approved

    // An app that moved to another publisher would escape the ceilings on the first.
    by_publisher = apps.all_changes(before.apps, (_, was, now) => {
      now is some(app)
        and before.owns_publisher(tx.user_id, app.publisher)
        and (was is none or was?.publisher == app.publisher)
    })

    kept_by_publisher = tx.keeps_rule("only its publisher declares an app", by_publisher)
    proved require kept_by_publisher

    // A member whose stored apps are already over it can still declare less.
    stays_within = apps.all_changes(before.apps, (_, was, now) => {
      (now?.weight() else 0) <= (was?.weight() else 0) or after.is_within_allowance(tx.user_id)
    })

    kept_stays_within =
      tx.keeps_rule("a member's apps grow only within the allowance", stays_within)
    proved require kept_stays_within

    by_admin = companies.all_changes(before.companies, (id, _, _) => before.may_run(tx, id))
      and employees.all_changes(before.employees, ((id, member), _, now) => {
        before.may_run(tx, id) or (member == tx.user_id and now is none)
      })

    kept_by_admin = tx.keeps_rule("only its administrators run a company", by_admin)
    proved require kept_by_admin

    // A name that was stored before this rule may stay.
    names_legible = apps.all_new_values(before.apps, it => it.name, name => is_legible(name))
      and companies.all_new_values(before.companies, it => it.name, name => is_legible(name))
    kept_names_legible = tx.keeps_rule("a new name is legible", names_legible)
    proved require kept_names_legible

    limits_by_admin = ceilings.all_changes(before.ceilings, ((company, _, _), _, _) => {
      before.is_admin(tx.user_id, company)
    })

    kept_limits_by_admin = tx.keeps_rule("only an administrator changes a ceiling", limits_by_admin)
    proved require kept_limits_by_admin

    decided_by_admin = decisions.all_changes(before.decisions, ((company, _, _), _, _) => {
      before.is_admin(tx.user_id, company)
    })

    kept_decided_by_admin =
      tx.keeps_rule("only an administrator changes a decision", decided_by_admin)
    proved require kept_decided_by_admin

    // This covers all of a connection, so nobody else can agree, or undo a withdrawal.
    by_employee = connections.all_changes(before.connections, (_, was, now) => match (was, now) {
      (none, some(new)) => new.employee == tx.user_id
      (some(earlier), some(new)) => earlier.employee == tx.user_id
        and (new.company, new.employee, new.app) == (earlier.company, earlier.employee, earlier.app)
      (some(ended), none) =>
        ended.employee == tx.user_id or before.is_admin(tx.user_id, ended.company)
      (none, none) => true
    })

    kept_by_employee = tx.keeps_rule("only its employee makes or edits a connection", by_employee)
    proved require kept_by_employee

    // The rule above isn't enough, since an administrator has connections of their own.
    is_agreeing = after.agreement_count() != before.agreement_count()
    only_by_agreeing = connections.all_changes(
      before.connections,
      (_, was, now) => match (was, now) {
        (some(earlier), some(new)) => new.consent.remembers(earlier.consent)
          and (is_agreeing or earlier.consent.agreed.has_all(new.consent.agreed))
        (none, some(new)) => is_agreeing or new.consent.agreed.is_empty()
        (_, none) => true
      },
    )

    kept_only_by_agreeing =
      tx.keeps_rule("only agreeing grants more, or ends a withdrawal", only_by_agreeing)
    proved require kept_only_by_agreeing

    // Removing a connection would forget its withdrawals.
    answers_stay =
      is_unchanged(ceilings, before.ceilings) or is_unchanged(connections, before.connections)
    kept_answers_stay = tx.keeps_rule("a change of ceilings leaves connections alone", answers_stay)
    proved require kept_answers_stay

    only_decides =
      is_unchanged(decisions, before.decisions) or is_unchanged(connections, before.connections)
    kept_only_decides =
      tx.keeps_rule("a change of decisions leaves connections alone", only_decides)
    proved require kept_only_decides

    only_employees = connections.all_changes(before.connections, (_, _, now) => {
      now is not some(new) or (employees.has((new.company, new.employee)) and apps.has(new.app))
    })

    none_left = employees.all_changes(before.employees, (key, _, now) => {
      now is not none or connections.count_by(it => it.employee, key) == 0
    })

    tx.guard_rule("a connection has an employee and an app", only_employees and none_left)

    // A line's key says who may read it.
    lines_stay = effects.all_changes(
      before.effects,
      ((company, employee, migration, id), was, _) => {
        was is none and before.owner_at(migration, id) == some((company, employee))
      },
    )

    kept_lines_stay = tx.keeps_rule(
      "a report's line is filed under its connection's employee, for good",
      lines_stay,
    )
    proved require kept_lines_stay

    ended_stay = migrations.all_old_rows(before.migrations, it => it.progress is not none)
      and effects.all_changes(before.effects, ((_, _, migration, _), _, _) => {
        before.migrations.get(migration) is not some(earlier) or earlier.progress is not none
      })

    kept_ended_stay =
      tx.keeps_rule("a report that's complete or abandoned stays as it is", ended_stay)
    proved require kept_ended_stay

    if not tx.skips_proof {
      proved require if before.is_valid() { after.is_valid() }
      proved require if before.has_valid_history() { after.has_valid_history() }

      // An unapproved publisher has no app.
      proved require if before.has_only_approved_apps() { after.has_only_approved_apps() }

      // Whatever else a change does, the app doesn't get back what the user withdrew.
      proved require is_agreeing or after.keeps_withdrawals(before)

      // Defining, renaming, splitting or retiring a permission lets no app do anything new.
      proved require if before.is_valid() { is_same_catalog or after.adds_nothing_to(before) }

      // An operation ends only with the retirement of its permission, which is put on record.
      proved require after.records_retirements(before)
    }
  }
}
