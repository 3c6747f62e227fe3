# Reviews

## 2027-01-07, of commit 6cd2bb8
One bug, which needs a very large permission. None in essential features.

**Tried, on the built server:**
- 14,000 random steps against a model written from NOTES.md and the ticket, with essentials, ceilings,
  decisions, old names, leavers and kills. After each step, every connection and every page of the
  queue matched, and so did each migration's report.
- Two overlapping reports on 6,000 connections, with other changes and a kill meanwhile. Both were exact.
- Odd values of `is_essential`, odd bodies, names, paths and cursors, a stranger, repeats across a
  restart, and races to connect, to rename and to leave as the last administrator. All were right.
- A queue of 20,000 connections to the largest apps, with essentials. A page took 0.4 s.
- A journal cut short after a kill. The server starts with what's left, and logs the torn end.

### Bug: after many splits of a large permission, no permission can be migrated
**Input,** all within the limits in NOTES.md:
1. Define `mail` (mail.read), and `p0` with 4,990 operations whose names have 64 characters.
2. For k from 1 to 70, split `p{k-1}` into `q{k}`, with its first operation, and `p{k}`, with the
   rest. Each gets 201.
3. Have 11 employees each connect 100 apps that declare only `mail`, agreeing to it.
4. Send `POST /permissions/mail/retire`.

**Right answer:** 201, and no connection holds mail.read. NOTES.md limits neither splits nor
connections in all, and says that beyond 1,000 connections a migration still takes effect at once.

**What it did:** 413 `too_large`, and the connections keep mail.read. So do a rename and a split of
`mail`, and the retirement of `p70`. It's the same after a restart, with every report complete and
plenty of free memory. A migration can't be undone, so the platform has no way out.

With names of 20 characters, and 20 connections that hold all of `p0` and `mail` from the start, the
217th split gets that 413, and then so does retiring `mail`.

### For the owner to decide
README.md or NOTES.md names each of these gaps. I saw each happen.
1. **Should a company's storage be limited?** With `STET_MEMORY=1G` and a permission of about 5,000
   long operations, one administrator filled the store in 7 s, by some 1,200 decisions that deny it.
   Three ordinary employees did the same in 10 s, by withdrawing it from apps that don't declare it.
   Another company's new connection then got 507, though its withdrawals and denials still worked. The
   platform has no route to remove those rows or that administrator.
2. **Should retries be limited by size?** README.md gives a day's idempotency keys as "35 MB or more".
   One publisher, or one employee, took 530 MB of that 1 GB in under 90 s, by 100,000 writes about an
   app with 100 features. Others' writes still worked.
3. **Should retiring an essential feature's permission stop all asking?** With `agenda` essential,
   retiring `calendar` emptied `ask_user`, `ask_administrator` and the app's lines in the queue. That
   lasts until the publisher declares again, and the report says only that a feature was disabled. It
   follows the ticket, but neither the employee nor the administrator can end it.
4. **Should removing an employee wait for a report?** Removing one with 495 large connections got 413
   during a report, so their apps kept access. It worked a second later, once the report was complete.
5. **May the queue skip a line without warning?** Renaming `mail` to `email` after a page that ended
   at `files` gave an empty last page, though `email` was still asked for.
