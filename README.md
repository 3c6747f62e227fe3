# Connected App Permissions

An HTTP service that tracks what outside apps may do with each employee's company calendars and
files. Apps declare features and the permissions that those need, employees agree to some, and
administrators set ceilings by publisher and department. For each connection, the service says what
it can do now, which features are disabled and why, and what to ask for next. Administrators see a
queue of what apps ask them for, and answer with a decision that allows or denies it to one app.

A *permission* is a name for a set of *operations*. Declarations, agreements, ceilings and decisions
are stored as operations, so renaming, splitting or retiring a permission moves all of them at once.
Each such migration comes with a report of what it did to every grant.

## Run it

    stet build
    PLATFORM_NAME=platform PLATFORM_PASSWORD='a long password' tmp/main

Those two settings make the platform's account. The server listens on `HOST`
(127.0.0.1) and `PORT` (8080), and keeps its data in `DATA` (data/). To serve it under a domain name,
put that in `HOSTS`. In another shell:

```sh
call() { curl -s -X "$2" "127.0.0.1:8080$3" -H "Authorization: Bearer $1" ${4:+--json "$4"}; echo; }
field() { python3 -c "import json, sys; print(json.load(sys.stdin)['$1'])"; }
enter() { curl -s "127.0.0.1:8080/$1" -d "name=$2&password=a long password" | field token; }
platform=$(enter login platform) pat=$(enter join pat) ann=$(enter join ann)

# The platform defines a permission and sets up Ann's company, and approves Pat to publish an app.
call $platform POST /permissions '{"name":"calendar","operations":["events.read","events.write"]}'
company=$(call $platform POST /companies \
  '{"name":"Initech","department":"legal","administrator":"'$(call $ann GET /me | field id)'"}' | field id)
call $pat POST /publishers '{"name":"acme"}'
call $platform POST /publishers/acme/approve
app=$(call $pat POST /publishers/acme/apps \
  '{"name":"Planner","features":[{"name":"booking","permissions":["calendar"]}]}' | field id)

# Ann connects it under a ceiling that allows nothing, so it asks her for calendar. She allows that.
call $ann PUT "/companies/$company/ceilings/*/*" '{"permissions":[]}'
id=$(call $ann POST /companies/$company/connections '{"app":"'$app'","permissions":["calendar"]}' | field id)
call $ann GET /companies/$company/requests | field items
# [{'app': '…', 'app_name': 'Planner', 'publisher': 'acme', 'department': 'legal',
#   'permission': 'calendar', 'connections': 1, 'ceilings': ['*/*']}]
call $ann PUT /companies/$company/decisions/$app/legal '{"allow":["calendar"],"deny":[]}'
call $pat GET /connections/$id | field permissions    # ['calendar']

# The platform splits the permission.
call $platform POST /permissions/calendar/split '{"into":[
  {"name":"calendar.read","operations":["events.read"]},
  {"name":"calendar.write","operations":["events.write"]}]}'

# Ann withdraws one part under a ceiling on the publisher. Lifting that restores only the other.
call $ann PUT "/companies/$company/ceilings/acme/*" '{"permissions":[]}'
call $ann POST /connections/$id/withdraw '{"permissions":["calendar.write"]}'
call $ann DELETE "/companies/$company/ceilings/acme/*"
call $pat GET /connections/$id | field operations    # ['events.read']
```

## If the platform's password leaks

The platform has one account. When the server starts with a `PLATFORM_NAME` that makes a new platform
account, or that names one, every other becomes an ordinary member for good, even with the tokens that
it already has. If the name is missing or is an ordinary member's, or its account can't be made,
nobody's role changes. **A new `PLATFORM_PASSWORD` alone changes nothing,** so after a leak:

1. Choose a name that no account has, and a new password. Anyone can sign up under a name that they
   can guess.
2. Restart the server with those as `PLATFORM_NAME` and `PLATFORM_PASSWORD`.
3. Check that `GET /migrations` gets 200 for the new account, and 403 for the old. If not, the new one
   wasn't made, so look in the log and try another name or password.
4. Look through `/migrations`, `/permissions` and `/publishers` for what the thief did, which stays
   done. The old account can still log in, and keeps any jobs and publishers that it has. A company's
   administrators can end its job there.

## Routes

| Route | Who | Body |
|-|-|-|
| `POST /join`, `POST /login` | anyone | `name`, `password`. The reply has a bearer `token` |
| `POST /logout`, `GET /me` | any member | |
| `GET /permissions`, `GET /apps`, `GET /apps/:id` | any member | |
| `POST /publishers` | any member | `name`. The reply also has `is_approved` |
| `GET /publishers` | the platform | It lists `name`, `owner` and `is_approved`, by name |
| `POST /publishers/:publisher/approve` | the platform | |
| `POST /publishers/:publisher/apps`, `PUT /apps/:id` | the publisher, once it's approved | `name`, `features: [{name, permissions, is_essential}]` |
| `POST /permissions` | the platform | `name`, `operations` |
| `POST /permissions/:name/rename` | the platform | `to` |
| `POST /permissions/:name/split` | the platform | `into: [{name, operations}]` |
| `POST /permissions/:name/retire` | the platform | |
| `GET /migrations`, `/migrations/:id`, `/migrations/:id/effects` | the platform | |
| `POST /companies` | the platform | `name`, `administrator` (a member's id), `department` |
| `GET /companies/:company` | an employee | |
| `PUT /companies/:company/departments/:department` | an administrator | |
| `GET /companies/:company/employees` | an administrator | |
| `PUT /companies/:company/employees/:member` | an administrator | `department`, `is_admin` |
| `DELETE /companies/:company/employees/:member` | an administrator, or that member | |
| `GET /companies/:company/ceilings` | an administrator | |
| `PUT /companies/:company/ceilings/:publisher/:department` | an administrator | `permissions`, the only ones allowed. `*` in the path means all |
| `DELETE /companies/:company/ceilings/:publisher/:department` | an administrator | |
| `GET /companies/:company/decisions` | an administrator | |
| `PUT /companies/:company/decisions/:app/:department` | an administrator | `allow` and `deny`, two lists of permissions. The department may be `*` |
| `DELETE /companies/:company/decisions/:app/:department` | an administrator | |
| `GET /companies/:company/requests` | an administrator | |
| `POST /companies/:company/connections` | an employee | `app`, `permissions` |
| `GET /companies/:company/connections`, `/companies/:company/effects` | an employee sees their own, and an administrator all | |
| `GET /connections/:id` | its employee, their administrators, its publisher, the platform | |
| `POST /connections/:id/agree`, `/connections/:id/withdraw` | its employee | `permissions` |
| `DELETE /connections/:id` | its employee | |
| `GET /healthz` | anyone | |

A connection has the `operations` and `permissions` that it holds now, what was `agreed` and
`withdrawn`, and what to `ask_user` and `ask_administrator` for. Each of its `features` has
`is_essential`, `is_enabled`, and what stops it: `not_agreed`, `blocked` by a ceiling or a decision,
or `retired_operations`. Its `denied` lists the blocked permissions that a decision denies.

To have a feature asked for first, its publisher marks it in the app's declaration, as in
`{"name":"agenda","permissions":["calendar"],"is_essential":true}`. Any number may be marked, and a
mark that's left out is false. While an essential feature is disabled, even by a withdrawal, a denial
or a retirement, the connection asks only for what essential features lack. An employee can still
agree to the rest, and the other features work as soon as they have what they need.

A denial outranks everything. What a decision allows is exempt from the ceiling `*/*`, and from `*/`
its own department, but never from one that names a publisher. The queue, `requests`, has a line for
each app, department and permission that's in some connection's `ask_administrator`. The line says
how many `connections` ask, and which `ceilings` still block it.

Lists other than `/permissions` reply with `items` and `next`. Pass that as `?from=`, with a `limit`
of up to 200, until it's null: at a very large company, a page of the queue can be empty and not the
last. An error has a code in `error`. Send an `idempotency-key` header with a write that you may
retry. For a day, a repeat then does nothing, so a repeated agreement can't undo a withdrawal.

A write gets 400 and changes nothing if it has a query parameter, or a field that isn't listed above.
One that takes no body accepts an empty one or `{}`. Reads, `/join`, `/login` and `/logout` ignore
what they don't take.

Anyone can sign up. Until the platform approves one of its publishers, or an administrator gives it
a job, an account can store only itself, 20 sessions, 20 publishers and the idempotency key that
registered each. At the longest names, that measured 12 KB of memory and 15 KB on disk. So it would
take some 50,000 accounts to fill a store of 1 GB, and one address may make about 600 an hour. Once
it's approved, its apps can take about 18 MB, and a day's idempotency keys 35 MB or more.

## Room for migrations

Old names are kept for good, so renames and splits have a limit. One gets 409 `too_many_migrations`,
and changes nothing, if the platform would then have over 20,000 names of permissions, old or current,
or if those would stand for over 600,000 operations, counting an operation once for each of its names.
That allows 119 renames or splits of a permission with 5,000 operations. The limit never refuses a
retirement or a new permission.

Reports are kept for good, in memory. A report has a line for each connection that had agreed to the
permission. A line takes about 140 bytes of memory and 200 on disk, and a retirement's also has the
names of the operations and features that were lost. So a report on 20,000 connections takes about
3 MB, and a server with `STET_MEMORY=256M` has room for some 35 of those. Give the disk five times
the size of the data.

| Once this much of the memory limit is in use | What happens |
|-|-|
| 50% | A rename or a split gets 507 `full`, and changes nothing |
| 60% | Reports wait, with `is_complete` false, and the log says so. A retirement still takes effect at once |
| 75% | Other writes that add data get 507, except small ones that take access away |
| 76% | After a write that takes access away, reports that keep earlier rows are abandoned |
| 77% | Writes that take access away get 507 too, if they add data |

When room runs out, start the server again with a larger `STET_MEMORY`, and it finishes the reports
that were waiting. Don't put that off: while one waits, the server also keeps the earlier version of
each row that changes. That's a few hundred bytes for most connections, even very large ones, and a
whole copy of an app, a ceiling or a decision.

### Abandoned reports

Taking access away comes first. So unfinished reports are abandoned, for good, if a withdrawal, a
ceiling, a decision, a disconnect, the removal of an employee or a retirement has no room while they're
kept, or leaves memory over 76% while they keep earlier rows. The oldest go first, until there's room.
Waiting alone never abandons one, and nor does a restart.

An abandoned report keeps the lines that it has, and its totals are what those add up to. Its
`is_complete` stays false, its `report` also has `"is_abandoned": true`, and the log names it. The
migration itself stays in effect.

To avoid that, keep memory under 60%, and raise `STET_MEMORY` as soon as the log says that reports are
waiting.

## What's proved, and what isn't

The proofs take the server library's word for who is signed in, for which handler a request reaches
and for the store. They cover calls that don't panic. That a handler passes on the request's path and
body, and sends the reply that was worked out, is only tested.

Nothing proves that a write gets saved. The store can refuse any write, even a withdrawal or a
retirement, if it's full (507) or the change is too large (413). That write then changes nothing.

**Proved of every change that a route or a job saves:**
- Only an employee's own request to agree or to connect adds to what they've agreed to, or ends a
  withdrawal. No change of a ceiling or a decision changes either. This is about one connection, so
  it says nothing of an app that's connected again after a disconnect or after its employee was
  removed.
- Defining, renaming, splitting or retiring a permission gives no connection a new operation. Old
  names keep their meaning, a retired operation never returns, and an operation ends only by a
  retirement that's on record.
- Only a company's administrators change its ceilings and decisions, only an app's publisher
  declares its features, and only the platform changes permissions.
- A publisher starts unapproved, only the platform approves it, and nothing undoes that. An
  unapproved publisher gets no app.
- Every new name of an app or a company has passed the check on names. That the check refuses what
  NOTES.md forbids is only tested, on every character.
- A declaration, agreement, withdrawal, ceiling or decision has all of a permission's operations, or
  none. That's proved from an empty store onward, and isn't checked of data that's loaded. The lists
  of permissions in a reply rest on it, as does the rule that a new permission gives an app nothing.
- A member's apps never grow past the limit on features and needed operations. Adding those up is
  only tested.
- A line of a migration's report is filed under its connection's company and employee, and never
  changes.
- A report that's complete or abandoned gets no more lines, and its totals and status never change.

**Proved of requests:**
- Agreeing or connecting grants just the permissions that are named, and agreeing ends no other
  withdrawal. That a valid agreement is accepted is only tested.
- An employee can withdraw any known permission from their connection, and that withdraws all of it
  and nothing else.
- The platform can approve any registered publisher, and that changes no other.
- After a migration, each connection holds what it did before, less the operations of a retired
  permission. No new name stands for more than the one that it replaces. That a valid migration is
  accepted is only tested.
- However many renames and splits came before, their limit doesn't refuse the retirement of a current
  permission, and nor does a lack of room for its report. That the retirement is then small enough for
  the store is only tested.

**Proved of a connection's reply,** up to the record that's written as JSON:
- Its `operations` are exactly those that the app declares, the employee agreed to, no matching
  decision denies, no matching ceiling blocks without an exemption, and the platform hasn't retired.
  Its `permissions` stand for exactly those, and `agreed` and `withdrawn` for exactly the employee's
  answers, less what's retired.
- It has each declared feature, which `is_enabled` just if all that it needs is in `operations`.
  Its `is_essential` is the stored mark, and its lists of what stops it are exact.
- Whichever features are marked essential, the same operations are held and the same features work.
- While an essential feature is disabled, the connection asks on behalf of essential features alone,
  and otherwise on behalf of all. Either way, it skips a feature that needs something withdrawn,
  denied or retired.
- `ask_administrator` is exactly what's blocked for those features. `ask_user` is exactly what isn't
  yet agreed to, for those of them that have nothing blocked. So neither list has anything that's
  withdrawn or denied.
- A decision for another company, app or department makes no difference to the reply.

**Proved of the queue:** given the connections to one app in one department, the count for an
operation is exactly how many of them ask an administrator for it. Finding those connections, making
the counts into lines and pages, and a line's `ceilings` are only tested.

**Proved of a migration's report,** which is written in batches of up to 1,000 connections:
- Each line lists exactly the operations and features that the migration takes from its connection,
  going by the data that the batch reads. The totals go up by what the lines add up to.
- The first batch reads the data as it is at the migration, even while other reports are unfinished.
  That's proved from an empty store onward, and each migration checks that its id is the latest. That
  later batches read the data as it was then is only tested.
- A batch starts where the last one ended, and skips no connection that had agreed to the permission
  and has an earlier id than the migration. That ids rise with time, and that the report gets
  finished, are only tested.
- A batch counts as live whatever is live now, or was ended by a later retirement that's on record.
- Abandoning a report marks it and keeps its totals, and a marked report never says that it's complete.
  Which reports are abandoned, and when, is only tested.

**Proved of who can read:**
- `GET /connections/:id` shows a connection to just its employee, their administrators, its
  publisher and the platform. For anyone else, no reply or refusal of that route depends on it.
- A company's lists of connections and of report lines are for its employees, and have only their
  own rows unless they're an administrator. The `/migrations` routes and `GET /publishers` are for
  the server's staff role alone, and a company's queue is for its administrators alone.
- Only tested: that only the platform has that role, that those lists leave nothing out, and that
  their cursors and the other routes give nothing away. The last test compares an outsider's replies
  with and without a secret, and leaves out the four routes that change ceilings and decisions.
  Nothing covers how long a reply takes.

**Checked on every write, and not proved:** no connection outlives its employee's job.

**Only tested:** that every write refuses a query or a field that it doesn't take, that a
declaration, a ceiling or a decision stores the permissions and marks that were sent, that a
disconnect ends the connection, the replies about publishers, apps, ceilings, decisions, permissions
and migrations, the order of lists, the limits, what an unapproved account can store, what survives
a race, a crash or a full disk, how much memory a restart needs, that reports leave or give up room to
take access away, and that the platform's old account loses its role.

The tests compare the server with a separate model on generated histories, with two companies,
several publishers, decisions, essential features, old names, leavers and restarts. test/run.stet
runs the built program at its largest sizes, and test/approval.stet runs it on data from before
publishers needed approval or features had marks. test/upgrade.stet does that for older data with
unfinished reports. The other scripts in test/ run it through hundreds of migrations, with restarts
and limits on its memory. Those in slow/ take over a minute each, so run them by hand, with the built
program's path in `PROGRAM`, and a free `PORT` and its `URL`.
