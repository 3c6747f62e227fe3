// The rules that every change follows. Each is checked on every write, and one that has a `proved
// require` is also proved of every route and job.
part of state

pub State is saved_state.Stored {
  keeps_members = true

  // This is part of every change, so no route has to know about unfinished reports.
  fn add_to_change(before: State, edit after: State, edit tx: Tx) {
    after.update_history(before, edit tx)
  }

  // This runs after every change, whichever route or job made it. If a rule is broken, nothing is
  // saved.
  fn rules(before: State, after: State, edit tx: Tx) {
    // A new table won't compile until it's listed here, as a reminder to give it rules.
    State {
      catalogs: _,
      publishers: _,
      apps: _,
      companies: _,
      employees: _,
      ceilings: _,
      decisions: _,
      connections: _,
      migrations: _,
      history: _,
      effects: _,
      agreements: _,
    } = after

    check_permissions(before, after, edit tx)
    check_publishers(before, after, edit tx)
    check_apps(before, after, edit tx)
    check_companies(before, after, edit tx)
    check_consent(before, after, edit tx)
    check_connections(before, after, edit tx)
    check_reports(before, after, edit tx)

    if not tx.skips_proof {
      proved require if before.is_valid() { after.is_valid() }
      proved require if before.has_valid_history() { after.has_valid_history() }

      // An unapproved publisher has no app.
      proved require if before.has_only_approved_apps() { after.has_only_approved_apps() }

      // Whatever else a change does, the app doesn't get back what the user withdrew.
      proved require after.is_agreeing(before) or after.keeps_withdrawals(before)

      // Defining, renaming, splitting or retiring a permission lets no app do anything new.
      proved require if before.is_valid() {
        after.has_catalog_of(before) or after.adds_nothing_to(before)
      }

      // An operation ends only with the retirement of its permission, which is put on record.
      proved require after.records_retirements(before)
    }
  }
}

inline fn check_permissions(before: State, after: State, edit tx: Tx) {
  by_platform = after.catalogs.all_changes(before.catalogs, (_, _, _) => tx.role >= platform_role)
  kept_by_platform = tx.keeps_rule("only the platform changes permissions", by_platform)
  proved require kept_by_platform

  meanings_stay = after.catalogs.all_changes(before.catalogs, (_, _, _) => {
    after.catalog().follows(before.catalog())
  })

  kept_meanings_stay =
    tx.keeps_rule("a name keeps its meaning, and what's retired stays retired", meanings_stay)
  proved require kept_meanings_stay

  // Grants are stored as operations, so a migration has nothing to rewrite.
  grants_stay = after.has_catalog_of(before)
    or (is_unchanged(after.apps, before.apps)
      and is_unchanged(after.employees, before.employees)
      and is_unchanged(after.ceilings, before.ceilings)
      and is_unchanged(after.decisions, before.decisions)
      and is_unchanged(after.connections, before.connections))
  kept_grants_stay = tx.keeps_rule("a change of permissions leaves grants alone", grants_stay)
  proved require kept_grants_stay
}

inline fn check_publishers(before: State, after: State, edit tx: Tx) {
  // Ceilings name publishers, so a name that changed hands would inherit another's trust.
  publishers_stay = after.publishers.all_changes(before.publishers, (_, was, now) => {
    now is some(publisher) and publisher.owner == (was?.owner else tx.user_id)
  })

  kept_publishers_stay = tx.keeps_rule("a publisher stays with who registered it", publishers_stay)
  proved require kept_publishers_stay

  approved_by_platform = after.publishers.all_changes(
    before.publishers,
    (_, was, now) => match (was?.is_approved, now?.is_approved) {
      (none, some(true)) | (some(true), some(false)) => false
      (some(false), some(true)) => tx.role >= platform_role
      else => true
    },
  )

  kept_approved_by_platform = tx.keeps_rule(
    "a publisher starts unapproved, and only the platform approves it, for good",
    approved_by_platform,
  )
  proved require kept_approved_by_platform
}

inline fn check_apps(before: State, after: State, edit tx: Tx) {
  only_approved =
    after.apps.all_new_values(before.apps, it => it.publisher, it => after.is_approved(it))
  kept_only_approved = tx.keeps_rule("only an approved publisher gets an app", only_approved)
  proved require kept_only_approved

  // An app that moved to another publisher would escape the ceilings on the first.
  by_publisher = after.apps.all_changes(before.apps, (_, was, now) => {
    now is some(app)
      and before.owns_publisher(tx.user_id, app.publisher)
      and (was is none or was?.publisher == app.publisher)
  })

  kept_by_publisher = tx.keeps_rule("only its publisher declares an app", by_publisher)
  proved require kept_by_publisher

  // A member whose stored apps are already over it can still declare less.
  within_allowance = after.apps.all_changes(before.apps, (_, was, now) => {
    (now?.weight() else 0) <= (was?.weight() else 0) or after.is_within_allowance(tx.user_id)
  })

  kept_within_allowance =
    tx.keeps_rule("a member's apps grow only within the allowance", within_allowance)
  proved require kept_within_allowance
}

inline fn check_companies(before: State, after: State, edit tx: Tx) {
  by_admin = after.companies.all_changes(before.companies, (id, _, _) => before.may_run(tx, id))
    and after.employees.all_changes(before.employees, ((id, member), _, now) => {
      before.may_run(tx, id) or (member == tx.user_id and now is none)
    })

  kept_by_admin = tx.keeps_rule("only its administrators run a company", by_admin)
  proved require kept_by_admin

  // A name that was stored before this rule may stay.
  names_legible = after.apps.all_new_values(before.apps, it => it.name, name => is_legible(name))
    and after.companies.all_new_values(before.companies, it => it.name, name => is_legible(name))
  kept_names_legible = tx.keeps_rule("a new name is legible", names_legible)
  proved require kept_names_legible

  ceilings_by_admin = after.ceilings.all_changes(before.ceilings, ((company, _, _), _, _) => {
    before.is_admin(tx.user_id, company)
  })

  kept_ceilings_by_admin =
    tx.keeps_rule("only an administrator changes a ceiling", ceilings_by_admin)
  proved require kept_ceilings_by_admin

  decisions_by_admin = after.decisions.all_changes(before.decisions, ((company, _, _), _, _) => {
    before.is_admin(tx.user_id, company)
  })

  kept_decisions_by_admin =
    tx.keeps_rule("only an administrator changes a decision", decisions_by_admin)
  proved require kept_decisions_by_admin
}

inline fn check_consent(before: State, after: State, edit tx: Tx) {
  // This covers all of a connection, so nobody else can agree, or undo a withdrawal.
  by_employee = after.connections.all_changes(
    before.connections,
    (_, was, now) => match (was, now) {
      (none, some(new)) => new.employee == tx.user_id
      (some(earlier), some(new)) => earlier.employee == tx.user_id
        and (new.company, new.employee, new.app) == (earlier.company, earlier.employee, earlier.app)
      (some(ended), none) =>
        ended.employee == tx.user_id or before.is_admin(tx.user_id, ended.company)
      (none, none) => true
    },
  )

  kept_by_employee = tx.keeps_rule("only its employee makes or edits a connection", by_employee)
  proved require kept_by_employee

  // The rule above isn't enough, since an administrator has connections of their own.
  is_agreeing = after.is_agreeing(before)
  only_by_agreeing = after.connections.all_changes(
    before.connections,
    (_, was, now) => match (was, now) {
      (some(earlier), some(new)) => new.consent.remembers(earlier.consent)
        and (is_agreeing or earlier.consent.agreed.has_all(new.consent.agreed))
      (none, some(new)) => is_agreeing or new.consent.agreed.is_empty()
      (_, none) => true
    },
  )

  kept_only_by_agreeing =
    tx.keeps_rule("only agreeing grants more, or ends a withdrawal", only_by_agreeing)
  proved require kept_only_by_agreeing
}

inline fn check_connections(before: State, after: State, edit tx: Tx) {
  // Removing a connection would forget its withdrawals, so neither a ceiling nor a decision may.
  ceilings_spare_connections = is_unchanged(after.ceilings, before.ceilings)
    or is_unchanged(after.connections, before.connections)
  kept_ceilings_spare_connections =
    tx.keeps_rule("a change of ceilings leaves connections alone", ceilings_spare_connections)
  proved require kept_ceilings_spare_connections

  decisions_spare_connections = is_unchanged(after.decisions, before.decisions)
    or is_unchanged(after.connections, before.connections)
  kept_decisions_spare_connections =
    tx.keeps_rule("a change of decisions leaves connections alone", decisions_spare_connections)
  proved require kept_decisions_spare_connections

  have_employee_and_app = after.connections.all_changes(before.connections, (_, _, now) => {
    now is not some(new)
      or (after.employees.has((new.company, new.employee)) and after.apps.has(new.app))
  })

  leavers_have_none = after.employees.all_changes(before.employees, (key, _, now) => {
    now is not none or after.connections.count_by(it => it.employee, key) == 0
  })

  tx.guard_rule(
    "a connection has an employee and an app",
    have_employee_and_app and leavers_have_none,
  )
}

inline fn check_reports(before: State, after: State, edit tx: Tx) {
  // A line's key says who may read it.
  lines_stay = after.effects.all_changes(
    before.effects,
    ((company, employee, migration, id), was, _) => {
      was is none and before.owner_at(migration, id) == some((company, employee))
    },
  )

  kept_lines_stay =
    tx.keeps_rule("a report's line is filed under its connection's employee, for good", lines_stay)
  proved require kept_lines_stay

  totals_stay = after.migrations.all_old_rows(before.migrations, it => it.progress is not none)
  ended_reports_stay = totals_stay
    and after.effects.all_changes(before.effects, ((_, _, migration, _), _, _) => {
      before.migrations.get(migration) is not some(earlier) or earlier.progress is not none
    })

  kept_ended_reports_stay =
    tx.keeps_rule("a report that's complete or abandoned stays as it is", ended_reports_stay)
  proved require kept_ended_reports_stay
}

// The platform sets a company up, and from then on only its administrators run it.
fn State.may_run(self, tx: Tx, company: Str) -> Bool {
  @is_admin(tx.user_id, company) or (tx.role >= platform_role and not @companies.has(company))
}

// Whether the change from `before` called `save_agreement`.
inline fn State.is_agreeing(self, before: State) -> Bool {
  @agreement_count() != before.agreement_count()
}

inline fn State.has_catalog_of(self, before: State) -> Bool {
  is_unchanged(@catalogs, before.catalogs)
}

inline fn is_unchanged<K: store.SavedKey, V: Copy + Owned + Equal, In: store.Place<V>, By: store.Indexes<K, V>>(
  after: store.Table<K, V, In, By>,
  before: store.Table<K, V, In, By>,
) -> Bool {
  after.all_changes(before, (_, _, _) => false)
}
