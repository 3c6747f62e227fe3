# Reviews

## 2027-01-07, of commit 6cd2bb8
One bug, which needs a very large permission. None in essential features.

**Tried, on the built server:**
- 14,000 random steps against a model written from NOTES.md and the ticket, with essentials, ceilings,
  decisions, old names, leavers and kills. After each step, every connection and every page of the
  queue matched, and so did each migration's report.
- Two overlapping reports on 6,000 connections, with other changes and a kill meanwhile. Both were exact.
- Odd values of `is_essential`, odd bodies, names, paths and cursors, a stranger, repeats across a
  restart, and races to connect, to rename and to leave as the last administrator. All were right.
- A queue of 20,000 connections to the largest apps, with essentials. A page took 0.4 s.
- A journal cut short after a kill. The server starts with what's left, and logs the torn end.

### Bug: after many splits of a large permission, no permission can be migrated
**Input,** all within the limits in NOTES.md:
1. Define `mail` (mail.read), and `p0` with 4,990 operations whose names have 64 characters.
2. For k from 1 to 70, split `p{k-1}` into `q{k}`, with its first operation, and `p{k}`, with the
   rest. Each gets 201.
3. Have 11 employees each connect 100 apps that declare only `mail`, agreeing to it.
4. Send `POST /permissions/mail/retire`.

**Right answer:** 201, and no connection holds mail.read. NOTES.md limits neither splits nor
connections in all, and says that beyond 1,000 connections a migration still takes effect at once.

**What it did:** 413 `too_large`, and the connections keep mail.read. So do a rename and a split of
`mail`, and the retirement of `p70`. It's the same after a restart, with every report complete and
plenty of free memory. A migration can't be undone, so the platform has no way out.

With names of 20 characters, and 20 connections that hold all of `p0` and `mail` from the start, the
217th split gets that 413, and then so does retiring `mail`.

### For the owner to decide
README.md or NOTES.md names each of these gaps. I saw each happen.
1. **Should a company's storage be limited?** With `STET_MEMORY=1G` and a permission of about 5,000
   long operations, one administrator filled the store in 7 s, by some 1,200 decisions that deny it.
   Three ordinary employees did the same in 10 s, by withdrawing it from apps that don't declare it.
   Another company's new connection then got 507, though its withdrawals and denials still worked. The
   platform has no route to remove those rows or that administrator.
2. **Should retries be limited by size?** README.md gives a day's idempotency keys as "35 MB or more".
   One publisher, or one employee, took 530 MB of that 1 GB in under 90 s, by 100,000 writes about an
   app with 100 features. Others' writes still worked.
3. **Should retiring an essential feature's permission stop all asking?** With `agenda` essential,
   retiring `calendar` emptied `ask_user`, `ask_administrator` and the app's lines in the queue. That
   lasts until the publisher declares again, and the report says only that a feature was disabled. It
   follows the ticket, but neither the employee nor the administrator can end it.
4. **Should removing an employee wait for a report?** Removing one with 495 large connections got 413
   during a report, so their apps kept access. It worked a second later, once the report was complete.
5. **May the queue skip a line without warning?** Renaming `mail` to `email` after a page that ended
   at `files` gave an empty last page, though `email` was still asked for.

## 2027-01-07, of commit 9ad95b2
A second look at the same code, where the first didn't go. One new bug, in a restart while busy.

**Tried, on the built server:**
- Hundreds of migrations in a row on 20,000 connections, with and without a restart. See the bug.
- Every list in pages of 1, 2, 3 and 7, with every other list's cursors, and after a cursor's own
  connection had ended. No row was lost, repeated or shown to the wrong caller.
- 500 connections of 4,991 operations each: their pages, and removing their employee, took under 0.4 s.
  With 60,000 connections that all wait on an essential feature, the queue took 1.6 s, and a
  retirement's report 26 s.
- A field sent twice, two bodies in one, a method override, a token in a cookie, signing up as
  `Platform` or with a role, and an idempotency key from another session or member. All were right.
- A data file that's cut short, altered or missing after a clean stop, and a second server on the same
  data. Each refuses to start and says why. Data behind a link works. If the folder is swapped for a
  copy while in use, later writes get 200 but aren't in the copy, and nothing warns of it.

### Bug: a restart during many reports leaves the service stuck, or unable to start
**Input,** with `STET_MEMORY=1G`, and all within the limits in NOTES.md:
1. Define `all` with 5,000 operations, named like `service12.object3.read`, and split it into 5,000
   permissions, named like `perm.service12.o3`.
2. Declare 200 apps that each need five of those, and have 100 employees each connect them all,
   agreeing to the five. The server now takes about 45 MB.
3. Rename the permissions one after another, each to `v2.` and its name, without waiting for reports.
   Stop once about 140 reports are unfinished. That took 172 renames and 5 s, and each got 201.
4. Stop the server with SIGTERM, which exits with 0, and start it again with the same settings.
5. Wait, and then have an employee withdraw a permission.

**Right answer:** the reports get finished, and the withdrawal gets 200. NOTES.md says that a report
is finished in the background, and a restart shouldn't change that. The data fits easily: without
step 4, even 156 unfinished reports were complete within 25 s, and the server was back to 51 MB.

**What it did:** 141 reports were still unfinished after 200 s, and the server took 783 MB. The
withdrawal got 507, and the app kept the permission. A ceiling and a retirement got 507 too, and a
login 503, while `/healthz` said 200. A disconnect worked. After another restart it was as stuck, and
the withdrawal got 500.

When step 3 went on until a rename got 507, at about 200, a read got 503 after the restart. The next
five starts each soon exited with 2, "the loaded data leaves no room to serve requests".

Nothing is lost: started with `STET_MEMORY=2G`, it finished every report and took 69 MB. With 127
reports unfinished, it recovered by itself.

### For the owner to decide
1. **Should reports really be kept for good?** With `STET_MEMORY=256M` and 20,000 small connections,
   which took 35 MB, the 65th rename of a permission that they all held filled the store, and its
   report stopped partway. Withdrawals and ceilings then got 507 until a restart. No route removes a
   report, so every migration uses up room that never comes back.
2. **Should there be a way to change the platform's password?** No route changes any password. A new
   `PLATFORM_PASSWORD` is ignored, and the old one still works. After a start with a new
   `PLATFORM_NAME`, the old account could still retire a permission. So a leak can't be mended.
3. **Should one company affect a member's retries elsewhere?** An administrator added a publisher's
   owner, who had never worked there, and removed them. The owner's retry of an earlier request to
   create an app then got 409 `already_done`, and not the app's id. It wasn't done twice.
