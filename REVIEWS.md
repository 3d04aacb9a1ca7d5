# Reviews

## 2027-01-07, at 1f11e58
**No bug found.** The questions below are gaps that could hurt someone, and each was seen to happen.

### What was tried
README.md's first alert under `stet run`, and then two built servers on one Postgres, with a
scripted SMTP relay.
- **Input:** 29 odd expiries, broken JSON, control and invisible characters, odd addresses, ids,
  filters and paging. 590 random headlines and texts all arrived unchanged. Nothing got a 500.
- **Strangers and repeats:** no token, a false one, one that a demotion ended, ended invitations, an
  admin disabling themselves, and one `Idempotency-Key` reused, shared and sent eight times at once.
- **Callers at once:** 400 rounds of drafting, copying, approving and following, by 4 and then 16
  callers. No list got a mail twice or after its follow-up. Two of about 4,400 requests got 503.
- **Restarts while mailing 600 lists:** SIGTERM, SIGKILL and cut database connections. Each list got
  one mail. Only SIGKILL left any `unknown`.
- **The relay:** down, slow, and 15 kinds of odd reply or hang-up. No status was wrong.
- **Size:** 3,000 lists were mailed in 4 s, and their waiting mail expired within 16 s. With 100,000
  alerts, the list's slowest filter took 0.14 s, or 1.8 s before Postgres had analyzed the tables.

### For the owner to decide, worst first
1. **Should a restore hold back the mail that was waiting?** Queue "Flood warning" while the relay
   is down, and take a backup. Queue its follow-up "All clear", which the list then gets. Restore as
   README.md says, and start the server. The list now gets "Flood warning" too, as its last word.
   NOTES.md says that mail may go again, but not that a warning that was called off may go. Its
   Message-ID is new to the list, so the list won't drop it.
2. **Should a list that serves two areas get both an alert and its copy?** Put one address on
   Riverside and Hilltop. Queue an alert and its copy, and it gets the same words twice. Then make
   another copy, queue the original's "All clear", and queue that copy. The address gets "Flood
   warning" after "All clear". The ticket makes copies separate, but doesn't mention shared lists.
3. **Should mail wait longer for a slow relay?** With a working relay that takes 25 s to greet, or
   13 s over each reply, every try timed out. The mail was still `waiting` after 150 s and several
   tries, and `/healthz` doesn't check the relay. No setting lengthens the wait.
4. **Should removing a list and adding it back lose its mail?** Have the relay put a mail off with
   451, remove the list, and add the same address again. The delivery shows `waiting` for five more
   minutes, and then `canceled`. The alert is then `current` with `undelivered` 0, though nobody got
   it, and a retry sends nothing.
5. **Should the database guard a stored delivery against changes by hand?** After revision 2 was
   sent, `update delivery set status = 'waiting', due_at = now()` mailed it again. Adding
   `revision = 1` mailed text that nobody had approved. No route can do this. README.md said that
   the database refuses any delivery of an unapproved revision, but it only refuses to add one.

### Where NOTES.md says too much
It says that anyone who asks for a code for an invited address has a new invitation mailed there.
None was mailed just after the invitation, or once that had been ended by a disabling or by giving
the role of author. That's the safer behavior, so it's the sentence that should change.
