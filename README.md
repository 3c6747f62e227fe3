# Connected App Permissions

This HTTP service keeps track of what outside apps may do with each employee's company calendars and
files. An app holds only what it declares, the employee has agreed to and their company allows. For
each connection between an employee and an app, the service says what the app can do now, which of its
features are disabled and why, and what it should ask for next.

- The **platform** runs the service. It defines *permissions*, each of which is a name for a set of
  *operations*. It can rename, split or retire one, which is called a *migration*. A migration moves
  every grant at once, and comes with a *report* of what it did to each.
- A **publisher** declares an app's *features*, and the permissions that each one needs.
- An **employee** connects an app, and agrees to permissions or withdraws them.
- An **administrator** sets *ceilings*, which list the only permissions that are allowed for a
  publisher and a department. They also get a *queue* of what apps ask for, and answer it with
  *decisions*, which allow or deny permissions to one app.

NOTES.md has the exact rules, and AGENTS.md is a guide to the code.

## Run it

    stet build
    PLATFORM_NAME=platform PLATFORM_PASSWORD='a long password' tmp/main

Those two settings make the platform's account. The server listens on `HOST` (127.0.0.1) and `PORT`
(8080), and keeps its data in `DATA` (data/). To serve it under a domain name, put that in `HOSTS`.

This example needs a new server, curl and Python. Run it in another shell.

```sh
call() { curl -s -X "$2" "127.0.0.1:8080$3" -H "Authorization: Bearer $1" ${4:+--json "$4"}; echo; }
field() { python3 -c "import json, sys; print(json.load(sys.stdin)['$1'])"; }
enter() { curl -s "127.0.0.1:8080/$1" -d "name=$2&password=a long password" | field token; }
platform=$(enter login platform) pat=$(enter join pat) ann=$(enter join ann)

# The platform defines a permission and sets up Ann's company, and approves Pat to publish an app.
call $platform POST /permissions '{"name":"calendar","operations":["events.read","events.write"]}'
company=$(call $platform POST /companies \
  '{"name":"Initech","department":"legal","administrator":"'$(call $ann GET /me | field id)'"}' | field id)
call $pat POST /publishers '{"name":"acme"}'
call $platform POST /publishers/acme/approve
app=$(call $pat POST /publishers/acme/apps \
  '{"name":"Planner","features":[{"name":"booking","permissions":["calendar"]}]}' | field id)

# Ann connects it under a ceiling that allows nothing, so it asks her for calendar. She allows that.
call $ann PUT "/companies/$company/ceilings/*/*" '{"permissions":[]}'
id=$(call $ann POST /companies/$company/connections '{"app":"'$app'","permissions":["calendar"]}' | field id)
call $ann GET /companies/$company/requests | field items
# [{'app': '…', 'app_name': 'Planner', 'publisher': 'acme', 'department': 'legal',
#   'permission': 'calendar', 'connections': 1, 'ceilings': ['*/*']}]
call $ann PUT /companies/$company/decisions/$app/legal '{"allow":["calendar"],"deny":[]}'
call $pat GET /connections/$id | field permissions    # ['calendar']

# The platform splits the permission.
call $platform POST /permissions/calendar/split '{"into":[
  {"name":"calendar.read","operations":["events.read"]},
  {"name":"calendar.write","operations":["events.write"]}]}'

# Ann withdraws one part under a ceiling on the publisher. Lifting that restores only the other.
call $ann PUT "/companies/$company/ceilings/acme/*" '{"permissions":[]}'
call $ann POST /connections/$id/withdraw '{"permissions":["calendar.write"]}'
call $ann DELETE "/companies/$company/ceilings/acme/*"
call $pat GET /connections/$id | field operations    # ['events.read']
```

## Routes

| Route | Who | Body |
|-|-|-|
| `POST /join`, `POST /login` | anyone | `name`, `password`. The reply has a bearer `token` |
| `POST /logout`, `GET /me` | any member | |
| `GET /permissions`, `GET /apps`, `GET /apps/:id` | any member | |
| `POST /publishers` | any member | `name`. The reply also has `is_approved` |
| `GET /publishers` | the platform | It lists `name`, `owner` and `is_approved`, by name |
| `POST /publishers/:publisher/approve` | the platform | |
| `POST /publishers/:publisher/apps`, `PUT /apps/:id` | the publisher, once it's approved | `name`, `features: [{name, permissions, is_essential}]` |
| `POST /permissions` | the platform | `name`, `operations` |
| `POST /permissions/:name/rename` | the platform | `to` |
| `POST /permissions/:name/split` | the platform | `into: [{name, operations}]` |
| `POST /permissions/:name/retire` | the platform | |
| `GET /migrations`, `/migrations/:id`, `/migrations/:id/effects` | the platform | |
| `POST /companies` | the platform | `name`, `administrator` (a member's id), `department` |
| `GET /companies/:company` | an employee | |
| `PUT /companies/:company/departments/:department` | an administrator | |
| `GET /companies/:company/employees` | an administrator | |
| `PUT /companies/:company/employees/:member` | an administrator | `department`, `is_admin` |
| `DELETE /companies/:company/employees/:member` | an administrator, or that member | |
| `GET /companies/:company/ceilings` | an administrator | |
| `PUT /companies/:company/ceilings/:publisher/:department` | an administrator | `permissions`, the only ones allowed. `*` in the path means all |
| `DELETE /companies/:company/ceilings/:publisher/:department` | an administrator | |
| `GET /companies/:company/decisions` | an administrator | |
| `PUT /companies/:company/decisions/:app/:department` | an administrator | `allow` and `deny`, two lists of permissions. The department may be `*` |
| `DELETE /companies/:company/decisions/:app/:department` | an administrator | |
| `GET /companies/:company/requests` | an administrator | |
| `POST /companies/:company/connections` | an employee | `app`, `permissions` |
| `GET /companies/:company/connections`, `/companies/:company/effects` | an employee sees their own, and an administrator all | |
| `GET /connections/:id` | its employee, their administrators, its publisher, the platform | |
| `POST /connections/:id/agree`, `/connections/:id/withdraw` | its employee | `permissions` |
| `DELETE /connections/:id` | its employee | |
| `GET /healthz` | anyone | |

A connection's reply has the `operations` and `permissions` that it holds now, what was `agreed` and
`withdrawn`, and what to `ask_user` and `ask_administrator` for. Each of its `features` says whether it
`is_enabled`. If it isn't, `not_agreed`, `blocked` and `retired_operations` say why, and `denied` lists
the blocked permissions that a decision denies. A publisher can mark features with
`"is_essential":true`, and the app then asks for those first.

The queue, `requests`, has a line for each app, department and permission that an administrator is
asked for. The line says how many `connections` ask, and which `ceilings` block it.

Every list but `/permissions` replies with `items` and `next`. Pass `next` as `?from=` until it's null,
even after an empty page. A page has up to 50 items, or a `limit` from 1 to 200.

An error has a code in `error`. A write gets 400 if it has a query parameter, or a field that isn't
listed above. If you may retry a write, send an `idempotency-key` header with it. For a day, a repeat
then does nothing, so a repeated agreement can't undo a withdrawal.

## Memory

The server keeps all of its data in memory, up to the limit in `STET_MEMORY`. Give the disk five times
the size of the data. Reports are kept for good, and one on 20,000 connections takes about 3 MB, so
`STET_MEMORY=256M` has room for some 35 of those. A retirement's takes more, since it names what was
lost.

| Memory in use | What happens |
|-|-|
| 50% | A rename or a split gets 507 `full`. |
| 60% | Reports wait, with `is_complete` false, and the log says so. A retirement still takes effect at once. |
| 75% | Other writes that add data get 507, except small ones that take access away. |
| 76% | After a write that takes access away, reports that keep earlier rows are abandoned. |
| 77% | Writes that take access away get 507 too, if they add data. |

**Keep memory under 60%.** As soon as the log says that reports are waiting, restart the server with a
larger `STET_MEMORY`, and it will finish them. While a report waits, the server also keeps the earlier
version of each row that changes. That takes a few hundred bytes for most connections, and a whole copy
for an app, a ceiling or a decision.

Taking access away comes before reports. If a withdrawal, a ceiling, a decision, a disconnect, the
removal of an employee or a retirement has no room, unfinished reports are abandoned for good, oldest
first, until it does. Waiting alone never abandons one, and nor does a restart. An abandoned report
keeps the lines and the totals that it has. It shows `"is_abandoned": true` and is never complete, and
the log names it. Its migration stays in effect.

## If the platform's password leaks

**A new `PLATFORM_PASSWORD` alone changes nothing,** so you have to replace the platform's account.
When the server starts with a `PLATFORM_NAME` that makes a new platform account, or names one, every
other becomes an ordinary member for good, even with the tokens that it already has.

1. Choose a name that no account has, and a new password. Anyone can sign up under a name that they
   can guess.
2. Restart the server with those as `PLATFORM_NAME` and `PLATFORM_PASSWORD`.
3. Check that `GET /migrations` gets 200 for the new account, and 403 for the old. If not, the new one
   wasn't made, so look in the log and try another name or password.
4. Look through `/migrations`, `/permissions` and `/publishers` for what the thief did, which stays
   done. The old account can still log in, and keeps any jobs and publishers that it has. A company's
   administrators can end its job there.

## Known limits

- Nothing limits what a company stores, so one company can fill the server.
- An approved account's apps can take about 18 MB, and its idempotency keys far more than 35 MB. One
  measurement found about 490 MB for 99,000 keys.
- Anyone can sign up. Until an account has a job or an approved publisher, it can store only about
  12 KB. It would take some 50,000 of those to fill 1 GB, and one address may make about 600 an hour.
- After a member leaves a company or stops administering it, their earlier retries get 409
  `already_done`, even those that have nothing to do with that company.
- No route changes a password.
- On a nearly full server, signing up or in can get 503. With as little as 96 MB, so can a very large
  write.
- Once other data has filled the server to 75%, a large new ceiling or denial gets 507, with or without
  reports. With 256 MB, so does a withdrawal from a connection that has thousands of permissions.
- Rule 17 in NOTES.md says that a report never costs the room to take access away, and it has a known
  exception. If the store would refuse a large write even without the rows that are kept for reports,
  and there are at most 1,000 of those, the reports aren't abandoned. So if just those rows took memory
  past 75%, the write gets a 507 that it wouldn't otherwise have had.
- Rarely, with 96 MB, dropping the rows that are kept for reports runs out of memory too. The write that
  needed their room then gets 500, and has to be sent again. This is a bug against the same rule.
- Old names are kept for good. A rename or a split gets 409 `too_many_migrations` if the platform would
  then have over 20,000 names, or if those would stand for over 600,000 operations between them. That
  limit never refuses a retirement or a new permission.

## What is proved, and what is only tested

`stet prove --thorough` runs the proofs. They cover calls that don't panic, and they trust the server
library for signing in, routing and storage. It's only tested that a handler passes on the request and
sends the reply that was worked out. Nothing proves that a write gets saved, since the store can refuse
one if it's full (507) or the change is too large (413). A write that's refused changes nothing.

**What an app holds**
- Proved: A connection's reply lists exactly the operations that the app declares, the employee agreed
  to, the company allows and the platform hasn't retired. A feature is enabled just if it has all that
  it needs, and its reasons are exact. Essential marks, and decisions for other apps, departments or
  companies, make no difference to what's held.
- Only tested: Declarations, ceilings and decisions store what was sent.

**What it asks for**
- Proved: `ask_user` and `ask_administrator` are exactly what the rules call for. Essential features
  come first, and nobody is asked for what's withdrawn or denied. Given one app's connections in one
  department, the queue's count is exact.
- Only tested: The queue finds those connections, and makes the right lines and pages.

**Consent**
- Proved: Only an employee's own request adds to what they agreed to or ends a withdrawal, and it grants
  just what it names. They can withdraw any known permission, and that withdraws all of it and nothing
  else. No change of a ceiling or a decision alters an agreement or a withdrawal. All of this is about
  one connection, and not an app that's connected again.
- Only tested: A valid agreement is accepted, and a disconnect ends the connection.

**Migrations**
- Proved: Each connection holds what it did before, less what's retired. Old names keep their meaning, a
  retired operation never returns, and every retirement is on record. Neither the limit on names nor a
  lack of room for its report refuses a retirement.
- Only tested: A valid rename or split is accepted, and a retirement is small enough for the store.

**Reports**
- Proved: Each line is exact for the rows that its batch reads, and the totals add up. The first batch
  reads the rows as they were at the migration, and no batch skips a connection that had agreed and has
  an earlier id. A line never changes, and nor does a complete or abandoned report. An abandoned one
  never says that it's complete.
- Only tested: Later batches read the rows as they were, ids rise with time, and a report gets finished.
  Reports are abandoned only as described above.

**Who may change things**
- Proved: Only a company's administrators change its ceilings and decisions, and only an app's publisher
  declares its features. Only the platform changes permissions or approves a publisher, and an
  unapproved publisher gets no app.
- Only tested: Only the platform's current account has the platform's role.

**Who may read**
- Proved: A connection is shown to just its employee, their administrators, its publisher and the
  platform. A company's connections and report lines are listed only for the employee they're about and
  its administrators, and its queue only for its administrators. Only the platform lists migrations and
  publishers.
- Only tested: Those lists leave nothing out. Cursors and other routes give nothing away, though that
  test leaves out the routes that change ceilings and decisions, and how long a reply takes.

**Limits**
- Proved: A member's apps never grow past their allowance, and each new name of an app or a company has
  passed the check on names.
- Only tested: The allowance is added up correctly, the check refuses the right characters, and the
  other limits hold.

The proofs about a reply's lists of permissions, a new permission and a report's first batch rest on
facts that are proved from an empty store onward, and aren't checked of data that's loaded. That no
connection outlives its employee's job is checked on every write, and isn't proved. Everything else is
only tested, including memory use, and what survives a race, a crash or a full disk.

`stet test --thorough --scripts` runs the tests. Those in src/ run the server on a simulated machine,
and compare it with a separate model on generated histories. The scripts in test/ run the built program
at its largest sizes, on old data and with little memory. Those in slow/ take over a minute each, so run
them by hand, with the built program's path in `PROGRAM`, and a free `PORT` and its `URL`.
