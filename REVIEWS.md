# Reviews

## 2027-01-07, at 1ece209
**One small bug found,** in invitations. This review looked where the one below didn't, and that
one's questions are still open.

### The bug: an invitation that hasn't been mailed yet can't be ended
- **Input:** With the relay down, the admin sends `POST /people` with a new address and the role of
  supervisor. They then send `PUT /people/:id/role` with `{"role": "author"}`, which gets 204. The
  relay comes back, and the invitation arrives. Its reader sends the code to `POST /password`.
- **The right answer:** No code that works, so 403 `bad_code` or no mail at all. NOTES.md says that
  giving someone the role of author ends "any unused invitation". With the relay up, the same steps
  do get 403.
- **What it did:** The code got 204. That person signed in as an author, and drafted an alert.
- Disabling and then enabling the person, in place of the `PUT`, differs in the same way. With the
  relay up, the code gets 403. With it down, the code works, and they sign in as a supervisor.

### What was tried
Up to three built servers on one Postgres, with a scripted relay, and a proxy that could slow or cut
the database. Nothing here was wrong, apart from the bug and the questions.
- **Changes in the middle of a large mailing:** a follow-up with up to 3,000 lists, an expiry with
  2,000, and removing 400 of 1,000 lists. The follow-up was queued within 0.4 s, and no list got a
  mail twice or out of order.
- **Retrying 3,000 refused mails:** 0.9 s, or 15 s with the database 2 ms away. Retrying up to 1,500
  also worked while other mail was going out.
- **The database lost for 5 to 40 s** as the relay answered, and a relay that takes 90 s to answer.
- **A relay with STARTTLS and a login,** by PLAIN and by LOGIN. With an untrusted certificate or no
  STARTTLS, neither the password nor any mail was sent.
- **People:** inviting again with another role, 18 odd addresses, other spellings of an admin's own
  id, and guessing passwords behind a proxy. Demotions and disablings are in the log, for a restore.
- **Starting:** three servers at once on an empty database, 40 kills in the first 0.3 s, and 17 odd
  settings. An upgrade from the build at 672af54 kept sessions, approvals, keys and waiting mail.
- **Depth:** a chain of 1,500 follow-ups, and 1,500 copies of copies. The last of each took under
  30 ms, and the first writer still couldn't approve the last copy.

### For the owner to decide, worst first
1. **Should a correction that expired unsent be easier to notice?** "Boil water" is sent. With the
   relay down, queue its follow-up "Do not drink, even boiled", and let that expire. The list's last
   word is still "Boil water". Both alerts show `undelivered` 0, and `?has_undelivered=true` finds
   nothing. Only the follow-up's own page shows that its mail never went. The ticket asked for this.
2. **Should a mail be lost when a server only loses the database for a while?** Run two servers, and
   cut the one that's sending off from the database for 30 s, just as the relay answers 451. Its
   four mails ended `unknown`, no list got them, and a retry sent nothing, though that server never
   stopped and knew that they hadn't gone. Also, with both cut off for 30 s and a relay that took
   70 s to accept "Flood", its follow-up "All clear" was accepted first, and "Flood" stayed
   `unknown`. NOTES.md allows this for an `unknown` mail, but only names a crash as a cause.
3. **Should a wrong relay password pause all mail?** With a wrong `SMTP_LOGIN` and an alert to 200
   lists, the desk made 600 failed logins in 130 s, since each mail tries for itself. A hosted relay
   may lock the account for that, and then mending the password wouldn't get the alert out.
4. **Should new mail go ahead of mail that keeps timing out?** Have the relay stall for 25 s on each
   of one area's 40 addresses, and queue an alert there. A later alert to another area's 100 working
   lists took 2 minutes, in place of 3 s, as it took turns with those retries. NOTES.md says that
   mail may wait for a connection, but also that it never waits for an unrelated alert's retries.

## 2027-01-07, at 1f11e58
**No bug found.** The questions below are gaps that could hurt someone, and each was seen to happen.

### What was tried
README.md's first alert under `stet run`, and then two built servers on one Postgres, with a
scripted SMTP relay.
- **Input:** 29 odd expiries, broken JSON, control and invisible characters, odd addresses, ids,
  filters and paging. 590 random headlines and texts all arrived unchanged. Nothing got a 500.
- **Strangers and repeats:** no token, a false one, one that a demotion ended, ended invitations, an
  admin disabling themselves, and one `Idempotency-Key` reused, shared and sent eight times at once.
- **Callers at once:** 400 rounds of drafting, copying, approving and following, by 4 and then 16
  callers. No list got a mail twice or after its follow-up. Two of about 4,400 requests got 503.
- **Restarts while mailing 600 lists:** SIGTERM, SIGKILL and cut database connections. Each list got
  one mail. Only SIGKILL left any `unknown`.
- **The relay:** down, slow, and 15 kinds of odd reply or hang-up. No status was wrong.
- **Size:** 3,000 lists were mailed in 4 s, and their waiting mail expired within 16 s. With 100,000
  alerts, the list's slowest filter took 0.14 s, or 1.8 s before Postgres had analyzed the tables.

### For the owner to decide, worst first
1. **Should a restore hold back the mail that was waiting?** Queue "Flood warning" while the relay
   is down, and take a backup. Queue its follow-up "All clear", which the list then gets. Restore as
   README.md says, and start the server. The list now gets "Flood warning" too, as its last word.
   NOTES.md says that mail may go again, but not that a warning that was called off may go. Its
   Message-ID is new to the list, so the list won't drop it.
2. **Should a list that serves two areas get both an alert and its copy?** Put one address on
   Riverside and Hilltop. Queue an alert and its copy, and it gets the same words twice. Then make
   another copy, queue the original's "All clear", and queue that copy. The address gets "Flood
   warning" after "All clear". The ticket makes copies separate, but doesn't mention shared lists.
3. **Should mail wait longer for a slow relay?** With a working relay that takes 25 s to greet, or
   13 s over each reply, every try timed out. The mail was still `waiting` after 150 s and several
   tries, and `/healthz` doesn't check the relay. No setting lengthens the wait.
4. **Should removing a list and adding it back lose its mail?** Have the relay put a mail off with
   451, remove the list, and add the same address again. The delivery shows `waiting` for five more
   minutes, and then `canceled`. The alert is then `current` with `undelivered` 0, though nobody got
   it, and a retry sends nothing.
5. **Should the database guard a stored delivery against changes by hand?** After revision 2 was
   sent, `update delivery set status = 'waiting', due_at = now()` mailed it again. Adding
   `revision = 1` mailed text that nobody had approved. No route can do this. README.md said that
   the database refuses any delivery of an unapproved revision, but it only refuses to add one.

### Where NOTES.md says too much
It says that anyone who asks for a code for an invited address has a new invitation mailed there.
None was mailed just after the invitation, or once that had been ended by a disabling or by giving
the role of author. That's the safer behavior, so it's the sentence that should change.
