# Notes

## Rules that must always hold
1. An app can do only what it declares now, I agreed to, and my company allows. It never holds what my
   administrator denied it.
2. Renaming, splitting or retiring a permission never lets an app do something new. A rename or a split
   takes nothing away, and a retirement takes only its own operations.
3. What I withdrew from a connection stays withdrawn until I agree to it again, whatever ceiling is
   lifted or decision is made.
4. Nobody agrees for me. Only my company's administrators set its ceilings and decisions, only an
   app's publisher declares its features, and only the platform changes permissions.
5. A permission's name is never reused, and a retired operation is never defined again.
6. Nobody is asked for something that I withdrew, that my administrator denied, or that wouldn't turn a
   feature on.
7. Nobody at another company, and no other publisher, sees my connections.
8. Only the platform approves a publisher, and an unapproved publisher has no app.
9. A write that asks for something that the service doesn't understand changes nothing.
10. A report's lines are true of the moment of its migration, and one that says it's complete has
    them all.
11. A decision affects only its own app, company and department.
12. A company always keeps an administrator.
13. The queue has exactly what my company's connections ask an administrator for.
14. Marking a feature essential never changes what an app can do.
15. Until an app's essential features work for me, my connection asks for nothing that only its other
    features need.
16. A restart never leaves the service stuck on data that it was serving with the same settings.
17. Earlier migrations and their reports, finished or not, never stop me from withdrawing a
    permission. Nor is an unfinished report why a ceiling, a denial, a disconnect or the removal of an
    employee lacks room. README.md gives a known exception, among its limits.
18. Once the platform's account is replaced, the old one can do nothing that an ordinary member can't.

## Other rules

### Names and sizes
- Names of permissions, operations, features, publishers and departments are 1 to 64 of a-z, 0-9,
  `.`, `_` and `-`, and start with a letter.
- The name of an app or a company is 1 to 200 bytes in any script, and needn't be unique. It can't be
  only spaces (U+0020), and just these characters are refused: U+0000–001F, U+007F–009F, U+202A–202E
  and U+2066–2069. A stored name that breaks this still shows, but an app has to drop it when it's next
  declared.
- The limits are 5,000 operations on the platform, 20 sessions and 20 publishers for a member, 200 apps
  for a publisher, 100 features for an app that need 5,000 operations between them, 1,000 departments,
  10,000 ceilings and 10,000 decisions for a company, 500 connections for an employee, and 1 MiB for a
  request.
- All of a member's apps may have 200,000 features and needed operations between them. Past that, a
  declaration that's larger than the one it replaces gets 409 `too_much_declared`.

### Accounts, publishers and companies
- `PLATFORM_NAME` ignores case, as a login does, and naming an existing account needs no password. If
  it's missing, is an ordinary member's or can't be made into an account, nobody's role changes.
- An approval is for one publisher, and for good. Until then, its name is its owner's and a ceiling
  may name it. Publishers that were stored before approvals existed count as approved.
- Registering one's own publisher again changes nothing, and doesn't use up its `idempotency-key`.
- A member needn't accept a job. An administrator can add any member whose id they have, and that
  member can leave, unless they're the company's last administrator.
- Departments, publishers, apps, companies and accounts are never removed.

### Connections
- An employee has one connection to an app at each company. One that someone may not read gets them
  the same 404 as one that doesn't exist.
- An employee can agree only to what the app declares. If a ceiling or a denial blocks it, the app gets
  it once that's lifted.
- An agreement stays on record while the app doesn't declare that permission, and counts if it does
  again. It can be withdrawn meanwhile.
- Withdrawing something that was never agreed to declines it.
- Disconnecting, or leaving the company, forgets both agreements and withdrawals, so a new connection
  starts with nothing.

### Ceilings and decisions
- With no ceiling, a company allows whatever its employees agree to. Every matching ceiling applies, so
  a narrower one can't exempt anything from a wider one.
- A department or a publisher has to exist before a ceiling names it.
- A permission that's defined after a ceiling was set is blocked by that ceiling. An earlier decision
  says nothing of it.
- A decision matches one app's connections at its company, where the employee is now in its
  department, or all of them for `*`. What any matching decision denies is blocked.
- What a decision allows is exempt from the ceiling `*/*`, and if it's for a department, from `*/` that
  department too. A ceiling that names a publisher always applies. It makes no difference which came
  first.
- A decision may name what its app doesn't declare, but can't both allow and deny an operation. It
  stops listing what's retired.

### Asking
- Nobody is asked for anything on behalf of a feature that needs something withdrawn, denied or retired.
  If it's essential, the features that aren't still wait for it, and the other essential ones still ask.
- If a ceiling blocks part of a feature, the administrator is asked first, and the user afterward.
- The essential features are those that the app's latest declaration marks, for existing connections
  too. Any number may be marked, and a mark that's left out is false. While they're disabled, an
  employee can still agree to the other features, and those work.
- A page of the queue ends early, even with no lines, once it has looked at 10 million operations.
- A line of the queue is in order by its permission's current name, so a rename or a split between two
  pages can move it past the cursor.

### Permissions and migrations
- No two permissions share an operation.
- A split puts each of the permission's operations in exactly one part. To drop some, split them off
  and retire that part. A migration can't be undone.
- The name of a renamed or split permission still works in requests, and means what it did, even in
  data that's over the limit on names. Once any of its operations is retired, it can only be withdrawn.
- A permission's `replaced_by` follows later migrations, and it's `retired` once that's empty. A
  migration's `replaced_by` never changes.
- A feature that needs a retired operation is disabled until its publisher declares it without that.
- A report has a line for each connection that had agreed to the permission. Beyond 1,000 connections,
  or fewer very large ones, it's finished in the background, and `is_complete` is false until then.
- While reports have no room, a migration's report waits even if it would have no lines.
- For abandoning reports, every ceiling that's set counts as taking access away. So does setting or
  deleting a decision, unless it's a new one that denies nothing.

### Requests
- A write that takes no body accepts an empty one or `{}`. Reads, `/join`, `/login` and `/logout` ignore
  what they don't take.
- An object in a request's body may have `"stet_version":1`, which the JSON reader takes as the version
  of its format. It changes nothing, and a write that takes no body refuses it.
- A repeat after more than a day counts as a new request, so that of an agreement ends a withdrawal that
  came between.
- A write that ran out of memory, and worked once room was freed from reports, doesn't use up its
  `idempotency-key`. So a repeat of it is done again.
