# Notes

## Open questions
- **Should other data leave more room for taking access away?** Nothing limits it, and on a server that
  it has filled to 75%, a large new ceiling or denial gets 507, reports or no reports. With 256 MB, so
  does a withdrawal from a connection that has thousands of permissions.
- **Should a write that's too large for a full store still cost the reports?** If the store refuses it
  even without all that's kept for them, and that's under 1,000 rows, they aren't abandoned. So if just
  those rows took memory past 75%, the write gets a 507 that it wouldn't have had, against rule 17.

## Rules that must always hold
1. An app can do only what it declares now, I agreed to, and my company allows.
2. Renaming, splitting or retiring a permission never lets an app do something new.
3. What I withdrew from a connection stays withdrawn until I agree to it again, whatever ceiling is
   lifted or decision is made.
4. Nobody agrees for me. Only my company's administrators set its ceilings and decisions, only an
   app's publisher declares its features, and only the platform changes permissions.
5. A rename or a split takes nothing away, and a retirement takes only its own operations.
6. I'm not asked for something that I withdrew, or that wouldn't turn a feature on.
7. Nobody at another company, and no other publisher, sees my connections.
8. Only the platform approves a publisher, and an unapproved publisher has no app.
9. A write that asks for something that the service doesn't understand changes nothing.
10. A report's lines are true of the moment of its migration, and one that says it's complete has
    them all.
11. A decision affects only its own app, company and department, and never gives an app what it
    doesn't declare or I haven't agreed to.
12. An app never holds what my administrator denied it, and nobody is asked for that.
13. The queue has exactly what my company's connections ask an administrator for.
14. Marking a feature essential never changes what an app can do.
15. Until an app's essential features work for me, my connection asks for nothing that only its other
    features need.
16. A restart never leaves the service stuck on data that it was serving with the same settings.
17. Earlier migrations and their reports, finished or not, never stop me from withdrawing a
    permission. Nor is an unfinished report why a ceiling, a denial, a disconnect or the removal of an
    employee lacks room.
18. Once the platform's account is replaced, the old one can do nothing that an ordinary member can't.

## Other rules
- Names of permissions, operations, features, publishers and departments are 1 to 64 of a-z, 0-9,
  `.`, `_` and `-`, and start with a letter.
- Registering one's own publisher again changes nothing, and doesn't use up its `idempotency-key`.
- The name of an app or a company is 1 to 200 bytes in any script. It can't be only spaces (U+0020),
  or have a character in U+0000–001F, U+007F–009F, U+202A–202E or U+2066–2069. Names that were stored
  before this rule still show, but an app has to drop such a name when it's next declared.
- No other character is refused, even one that doesn't show, and two apps may share a name.
- An approval is for one publisher, and for good. Until then, its name is its owner's and a ceiling
  may name it. Publishers that were stored before approvals existed count as approved.
- No two permissions share an operation.
- A permission's name is never reused, and a retired operation can't be defined again.
- A split puts each of the permission's operations in exactly one part. To drop some, split them off
  and retire that part. A migration can't be undone.
- The name of a renamed or split permission still works in requests, and means what it did. Once
  any of its operations is retired, it can only be withdrawn.
- A feature that needs a retired operation is disabled until its publisher declares it without that.
- Every matching ceiling applies, so a narrower one can't exempt anything from a wider one.
- With no ceiling, a company allows whatever its employees agree to.
- A permission that's defined after a ceiling was set is blocked by that ceiling. An earlier decision
  says nothing of it.
- A decision matches one app's connections at its company, where the employee is now in its
  department, or all of them for `*`. What any matching decision denies is blocked.
- What a decision allows is exempt from the ceiling `*/*`, and if it's for a department, from `*/` that
  department too. A ceiling that names a publisher always applies. It makes no difference which came
  first.
- A decision may name what its app doesn't declare, but can't both allow and deny an operation. It
  follows a rename or a split, and stops listing what's retired.
- Nobody is asked for anything on behalf of a feature that needs something denied.
- An employee can agree only to what the app declares. They can agree to something that a ceiling
  blocks, and the app then gets it if the ceiling is lifted. The same goes for a denial.
- An agreement stays on record while the app doesn't declare that permission, and counts if it does
  again. It can be withdrawn meanwhile.
- Withdrawing something that was never agreed to declines it. Nobody is then asked for anything on
  behalf of a feature that needs it.
- If a ceiling blocks part of a feature, the administrator is asked first, and the user afterward.
- An essential feature that needs something withdrawn, denied or retired is still disabled. Nobody is
  asked on its behalf (rules 6 and 12), or for the features that aren't essential (rule 15). The app's
  other essential features still ask.
- The essential features are those of the app's latest declaration, for existing connections too. A
  migration changes no mark, and an app that was stored before there were marks has none.
- A page of the queue ends early, even with no lines, once it has looked at 10 million operations. Only
  a null `next` means that there are no more.
- A line of the queue is in order by its permission's current name, so a rename or a split between two
  pages can move it past the cursor.
- An employee has one connection to an app at each company.
- A withdrawal ends with its connection. Disconnecting, or leaving the company, forgets both
  agreements and withdrawals, so a new connection starts with nothing.
- A retry is recognized for a day. A later repeat of an agreement counts as a new one, and ends a
  withdrawal that came between.
- An object in a request's body may have `"stet_version":1`, which the JSON reader takes as the version
  of its format. It changes nothing, and a write that takes no body refuses it.
- A connection that someone may not read gets them the same 404 as one that doesn't exist.
- A member needn't accept a job. An administrator can add any member whose id they have, and that
  member can leave, unless they're the company's last administrator.
- A company always keeps an administrator.
- A department or a publisher has to exist before a ceiling names it. Departments, publishers, apps,
  companies and accounts are never removed.
- A report has a line for each connection that had agreed to the permission, and is kept for good.
- A migration takes effect at once, but beyond 1,000 connections, or fewer very large ones, its report
  is finished in the background, and `is_complete` is false until then.
- `PLATFORM_NAME` ignores case, as a login does. Naming an existing account needs no password.
- Data from before the limit on renames and splits may be over it. All of its names still work.
- While reports have no room, a migration's report waits even if it would have no lines.
- For abandoning reports, every ceiling that's set counts as taking access away. So does setting or
  deleting a decision, unless it's a new one that denies nothing.
- A write that ran out of memory, and worked once room was freed from reports, doesn't use up its
  `idempotency-key`. So a repeat of it is done again.
- The limits are 5,000 operations on the platform, 20 publishers for a member, 200 apps for a
  publisher, 100 features for an app that need 5,000 operations between them, 1,000 departments,
  10,000 ceilings and 10,000 decisions for a company, 500 connections for an employee, and 1 MiB for a
  request.
- All of a member's apps may have 200,000 features and needed operations between them. Past that, a
  declaration that's larger than the one it replaces gets 409 `too_much_declared`.
