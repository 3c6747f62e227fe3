// Reads migrations' reports, waits for them and checks them. Each function takes the platform's
// client.
import json { Json }
import tasks
import web
import ./driver { call }
import ./office { Employee }

pub data Report is Json {
  is_complete: Bool,
  is_abandoned: Bool? = none,
  grants: Int,
  connections_losing_operations: Int,
  features_disabled: Int,
}

pub fn Report.has_ended(self) -> Bool { @is_complete or @is_abandoned is not none }

pub fn report_json(platform: web.Client, migration: Str) -> Text {
  call(platform, "GET", "/migrations/{migration}").at("report").json()
}

pub fn report_of(platform: web.Client, migration: Str) -> Report {
  json.decode<Report>(report_json(platform, migration))
}

// Returns the report once it's complete or abandoned, or `limit` has passed, or it has stood still
// for as long as `patience`.
pub fn wait_for_report(
  platform: web.Client,
  migration: Str,
  limit: Duration = forever,
  patience: Duration = forever,
) -> ignorable Report {
  began = Clock.monotonic()
  var last = report_of(platform, migration), moved_at = began
  while not last.has_ended()
      and Clock.monotonic() - began < limit
      and Clock.monotonic() - moved_at < patience {
    _ = tasks.sleep(50ms)
    report = report_of(platform, migration)
    if report != last { moved_at = Clock.monotonic() }
    last = report
  }

  last
}

// Waits up to two minutes for all of these reports, which each have to have these totals.
pub fn expect_reports(platform: web.Client, migrations: [Text], grants: Int, losing: Int) {
  deadline = Clock.monotonic() + 2m
  for id in migrations {
    report = wait_for_report(platform, id, limit: deadline - Clock.monotonic())
    if not report.is_complete { panic("a report isn't finished") }
    if report.grants != grants or report.connections_losing_operations != losing {
      panic("a report is wrong")
    }
  }
}

data Line { connection: Text, lost_operations: List<Text>, disabled_features: List<Text> }
data Page is Json { items: List<Line>, next: Text? }

// Waits for a retirement's report to be complete or abandoned. Either way, each line has to say
// that its connection lost this operation, and the totals have to add up.
pub fn expect_true_report(
  platform: web.Client,
  migration: Str,
  employees: [Employee],
  lost: Text,
  is_first: Bool = true,
) -> ignorable Report {
  report = wait_for_report(platform, migration, limit: 2m)
  if not report.has_ended() { panic("a report isn't finished") }

  disabled: List<Text> = if is_first { ["all"] } else { [] }
  var unlisted = Set.of(employees.flat_map(it => it.connections)), count = 0, from = ""
  loop {
    page = call(platform, "GET", "/migrations/{migration}/effects?limit=200&from={from}")
      .root().decode<Page>()
    for line in page.items {
      if not unlisted.swap_remove(line.connection) { panic("a line has no connection of its own") }
      if line.lost_operations != [lost] or line.disabled_features != disabled {
        panic("a line is wrong")
      }
    }

    count += page.items.size
    from = page.next else break
  }

  if report.is_complete and not unlisted.is_empty() { panic("a complete report lacks a line") }
  expected = Report {
    is_complete: report.is_complete,
    is_abandoned: if report.is_complete { none } else { some(true) },
    grants: count,
    connections_losing_operations: count,
    features_disabled: count * disabled.size,
  }

  if report != expected { panic("a report's totals are wrong") }
  report
}
