# Alert Desk Approvals

This is an HTTP service for a county warning desk, which issues public alerts about floods, closures
and boil-water notices. Authors draft an alert, and supervisors approve it. Once it has enough
approvals from people who didn't write it, the service mails it to the subscriber lists for its
area. Any edit voids the approvals that it had. The data is kept in Postgres.

Start with [a first alert](#a-first-alert). The later parts are about [using the
desk](#using-the-desk), [operating it](#operating-the-desk), and [what's proved and what's only
tested](#whats-proved-and-whats-only-tested). NOTES.md has the finer rules.

## A first alert
You need Stet, curl, and Postgres 14 or later. In this folder, start the server:

    export ADMIN_EMAIL=admin@county.example ADMIN_PASSWORD='choose a long one'
    export SMTP=log MAIL_FROM=alerts@county.example REQUIRED_APPROVALS=1
    stet run 2>&1 | tee desk.log

It uses a development database, asks for only one approval, and prints its mail to the log instead
of sending it. Wait until it prints `ready 8080`.

Open another shell in the same folder, and define three helpers. The last one invites a person,
finds the code that was mailed to them in the log, and uses it to choose their password.

    api() {
      curl -s "127.0.0.1:8080$2" -H "Authorization: Bearer $1" ${3:+--json} ${3:+"$3"}
      echo
    }
    log_in() {
      api '' /login "{\"email\": \"$1@county.example\", \"password\": \"$2\"}" |
        sed 's/.*"token":"\([^"]*\)".*/\1/'
    }
    invite() {
      api $admin /people "{\"email\": \"$1@county.example\", \"role\": \"$2\"}"
      sleep 2
      code=$(awk '/ mail: / { last = $NF } END { print last }' desk.log)
      api '' /password "{\"code\": \"$code\", \"password\": \"$3\"}"
    }

As the admin, give the area Riverside a list, and invite an author and a supervisor:

    admin=$(log_in admin 'choose a long one')
    api $admin /lists '{"area": "Riverside", "address": "riverside@lists.example"}'
    invite ann author 'chosen by ann'
    invite sam supervisor 'chosen by sam'

Now Ann drafts an alert, and Sam approves its first revision:

    ann=$(log_in ann 'chosen by ann') sam=$(log_in sam 'chosen by sam')
    api $ann /alerts '{"headline": "Flood warning", "area": "Riverside", "text": "Leave now."}'
    api $sam /alerts/1/revisions/1/approvals '{}'

The reply to Sam says that the alert is queued:

```text
{"id":1,"revision":1,"approvals":1,"required_approvals":1,"is_queued":true}
```

Within a second, the mail appears in the first shell, with the time before each line. It says "not
sent" only because `SMTP` is `log`.

```text
mail: not sent, to "riverside@lists.example": "Flood warning"
mail:   "Leave now."
```

The alert's page shows who wrote and approved each revision, and what became of the mail:

    sleep 1; api $ann /alerts/1

It ends with `"deliveries":[{"address":"riverside@lists.example","status":"sent","tries":1}]}`.

Stop the server with Ctrl-C. To run the example again, first remove the database's folder, which
`stet run` names as it starts.

## Using the desk
### Who may approve
Only a supervisor approves. Nobody can approve an alert that they wrote or edited, or a copy that
was made of it afterward. Words aren't traced from one alert to another in any other way. So if
someone else retypes or pastes a supervisor's words into a new alert, that supervisor can approve
it.

### Following up, and expiry
To correct a queued alert or call it off, draft a follow-up. It's a new alert for the same area, and
needs its own approvals. Once it's queued, the earlier alert is superseded: its waiting mail is
never sent, and nor is any other follow-up of it. To say more after that, follow the follow-up.

**A follow-up must make sense alone.** A list may never get the earlier alert, and nothing is added
to the mail. So write "Riverside's water is safe to drink again", and not "Ignore our last message".

If an earlier mail in the chain is already `sending`, the follow-up waits for it to end, at that
address only. **An `unknown` mail holds nothing back,** so if the relay did take it and is slow to
pass it on, it can still arrive after the follow-up. The desk only orders what it hands to the
relay.

A draft, a follow-up or an edit may give `expires_at`, as in `2099-01-01T12:00:00-05:00`. It's
approved with the words, so repeat it in each edit. From that time on, the draft can't be approved
until it's edited, and no more of the alert's mail begins to go. The mail doesn't mention it, so say
in the text when the alert ends.

### Copying to another area
To give another area the same warning, copy the alert. This goes on from the example above:

    api $admin /lists '{"area": "Hilltop", "address": "hilltop@lists.example"}'
    api $ann /alerts/1/copies '{"area": "Hilltop"}'

That makes a new draft in your name, with the headline, text and `expires_at` of the latest
revision. It needs its own approvals. The list and its page show the original's id as `copied_from`,
which is null for any other alert. A superseded or expired alert can't be copied.

The two are separate from then on. **Following one doesn't correct or call off the other,** so
follow each. The words are copied exactly, so edit any that name the first area.

### Where an alert stands
The list of alerts and each alert's own page have these fields:

| Field | Meaning |
|-|-|
| `state` | The first that applies of `superseded`, `expired`, `current` (it's queued) and `draft` |
| `follows` | The earlier alert's id, or null |
| `superseded_by` | The id of the follow-up that superseded it, or null |
| `expires_at` | In UTC, or null. Each revision shows its own too |
| `undelivered` | How many of its deliveries are `waiting`, `sending`, `refused`, `unknown` or `expired` |

A delivery is `waiting`, `sending`, `sent` (the relay accepted it), `refused`, `canceled` (its list
was removed), `superseded` or `expired` (its alert was, before it could go) or `unknown` (it may
have gone, so it's never sent again).

### Routes
Bodies are JSON. Send the token from `/login` as `Authorization: Bearer TOKEN`.

| Route | Who | Body, or what it does |
|-|-|-|
| `POST /login` | Anyone | `email`, `password` |
| `POST /password-codes` | Anyone | `email`. Mails a code for a forgotten password |
| `POST /password` | Anyone | `code`, `password` |
| `GET /healthz` | Anyone | 200, or 503 while the database can't be reached. It doesn't check the relay |
| `GET /me`, `POST /logout` | Signed in | Shows the caller, or ends this session |
| `GET /alerts` | Signed in | Newest first. Narrow it by `?state=`, or by `?is_queued=` or `?has_undelivered=`, which are `true` or `false` |
| `GET /alerts/:id` | Signed in | Every revision, approval and delivery |
| `GET /lists` | Signed in | The subscriber lists |
| `POST /alerts` | Author, supervisor | `headline`, `area`, `text`, and optionally `expires_at` |
| `POST /alerts/:id/revisions` | Author, supervisor | The same, and `replaces_revision` |
| `POST /alerts/:id/follow-ups` | Author, supervisor | `headline`, `text`, and optionally `expires_at` |
| `POST /alerts/:id/copies` | Author, supervisor | `area`, which can't be the alert's own |
| `POST /alerts/:id/revisions/:number/approvals` | Supervisor | Approves that revision |
| `POST /alerts/:id/retry` | Supervisor | Tries the refused deliveries again, unless the alert is superseded or expired |
| `POST /lists`, `DELETE /lists/:id` | Admin | `area`, `address` |
| `GET /people`, `POST /people` | Admin | `email`, `role`, which is `author` or `supervisor` |
| `PUT /people/:id/role` | Admin | `role` |
| `POST /people/:id/disable`, `POST /people/:id/enable` | Admin | Shuts someone else out, even an admin, or lets them back |

Alerts and lists come 100 at a time: pass a reply's `next` as `?after=`. To make a write to an alert
or a list safe to repeat, send an `Idempotency-Key` header. An error has an `error` and often a
`code`, such as `own_text`, `already_approved`, `stale_revision`, `already_queued`, `no_lists`,
`not_queued`, `wrong_area`, `same_area`, `superseded` or `expired`.

## Operating the desk
### Running it in production
The command `stet release` writes the program to out/. Serve it behind a proxy that does TLS and
sends `X-Forwarded-For`, and set `STET_BEHIND_PROXY`. Otherwise all callers count as one, and a
stranger's wrong passwords can keep a supervisor from signing in.

Any number of servers can share the database. Each reads these environment variables:

| Setting | Meaning |
|-|-|
| `DATABASE_URL` | The Postgres database |
| `ADMIN_EMAIL`, `ADMIN_PASSWORD` | An admin, who is added the first time that address is seen |
| `REQUIRED_APPROVALS` | How many approvals an alert needs. The default is 2. Raising it covers old drafts too |
| `MAIL_FROM` | The sender's address |
| `SMTP` | The relay, as `HOST:PORT` |
| `SMTP_LOGIN` | `user:password@HOST`, if the relay needs a login. That needs TLS |
| `SMTP_TLS` | `false` for a relay on the same machine that has no TLS |
| `HOST`, `PORT`, `HOSTS` | Where to listen, and the names to answer to |
| `STET_BEHIND_PROXY` | `https` behind such a proxy |

### The relay
For an alert's mail, **the relay has at least 65 seconds for its greeting and for each reply.** A
try ends once it has waited 195 seconds for one of those, or for three replies that it pipelined, or
10 minutes for the one that accepts the mail. Connecting and the TLS handshake get 10 seconds each.
Invitations and codes only wait 20 seconds for the greeting.

Each server opens up to 16 connections for alerts: 8 for first tries, and 8 for retries. So
addresses at which the relay gets stuck can hold up a new alert during their own first tries, but
not after. Every 8 of them add 195 seconds, so on one server **24 stuck addresses hold up a new
alert for nearly 10 minutes.** If the relay only gets stuck once it has the whole mail, every 8 add
10 minutes.

### Restoring a backup
A backup brings back the roles, passwords and sessions of its time, and can't tell what was mailed
since.
1. Before any server starts on it, run `update st_origin set is_copy = true` there.
2. Start this build, since an older one would use up that mark. The first start makes every
   `waiting` or `sending` delivery `unknown`, before any mail goes. It also ends the sessions, codes
   and invitations, whether or not they were mailed.
3. Repeat any later demotions and disablings, which are in the log, and send again any invitations
   that you still want.
4. **Look over the `unknown` mail, and follow it up.** None of it will go, and the lists may or may
   not have had it. `GET /alerts?has_undelivered=true` finds those alerts.

Approving a restored draft, or retrying restored mail that was `refused`, may repeat a mail that
went after the backup was taken.

### Replacing an admin
1. Restart with the new admin's address in `ADMIN_EMAIL`, and their password in `ADMIN_PASSWORD`.
   The address can't already have an account.
2. Sign in as the new admin, and find the old one's `id` in `GET /people`.
3. `POST /people/:id/disable`. That ends their sessions and keeps them out, even if a server starts
   with their address in `ADMIN_EMAIL`. If they disable the new admin first, begin again with
   another address.
4. Look over who has a role in `GET /people`, including the other admins and anyone who is only
   invited. The people whom the old admin invited or promoted keep their roles, so disable any that
   you can't vouch for. Look over `GET /lists` too.

### Upgrading
When you upgrade from a build without follow-ups or copying, replace every running server before
anyone gives an expiry, drafts a follow-up or copies an alert. That build won't start again on the
database.

When you upgrade from a build that had 8 connections to the relay, stop its servers before you start
this one. Otherwise they cut each other's tries short, which can leave mail `unknown`. That build
won't start again either. If it ended an invitation whose mail has yet to go, end that again.

### Limits
- A list that's in two areas gets both an alert and its copy, even after the other is called off.
- Adding a removed list back doesn't bring back its mail.
- If the relay's login is wrong, each mail tries it for itself, so the relay may see many failures.
- Losing the database for a while can leave mail `unknown`.

## What's proved and what's only tested
### The rules in SPEC.md
1. **An alert is sent only after it has the required number of approvals, all from different
   people.** It's proved that an alert is queued exactly when its latest revision has that many
   approvals, from different accounts and not withdrawn, and that its mail is only asked for once
   it's queued. Reading the setting and finding who is signed in are only tested.
2. **None of the approvers wrote or edited the text.** It's proved that no approval counts if it's
   from the author of any of the alert's revisions. It's also proved that those who were found to
   have written a copy's original can't approve the copy. Finding them is only tested.
3. **Every edit makes a new revision, and earlier approvals no longer count.** It's proved that new
   words are always the next revision, that they start with no approvals, and that only approvals of
   the latest revision count.
4. **The text that's mailed is exactly the approved revision's.** This is proved in part. No
   revision is rewritten, and only the approved one is asked to be mailed. A mail has the headline
   and text that were loaded for it, and nothing else. Loading the right words, and their arriving
   unchanged over SMTP, are only tested.
5. **An alert is mailed at most once to each list, even when a send is retried.** This is proved for
   one delivery. A try sends one mail at most, and only hands it to the relay if the delivery has
   become `sending` for that try. Only a `waiting` delivery becomes `sending`, and only for its
   latest try. It can only go again if that same try learns that the relay didn't accept it. The
   database refuses a second delivery of an alert to one address. That the mail library obeys, and
   reads the relay's replies rightly, is only tested. So is the whole rule from end to end, with
   crashes, lost replies, outages and a try that's been replaced.
6. **A supervisor's sessions end at once when their role is taken away.** It's proved that a
   demotion or a disabling always runs the step that ends them. What that step does is only tested.
7. **Everyone can see who approved which revision.** It's proved that no approval is erased, or
   moved to another person or revision. What an alert's page shows is only tested.

### Where the proofs stop
The proofs cover the rules that decide what may happen to an alert or a mail. **What's given to
those rules, and saving what they decide, is only tested.** That includes:
- Passing on a request's words, expiry and revision number, the caller, the time and the setting.
- Looking up an area's lists, who has lost their role, the alert that's followed or copied and who
  wrote it, and whether a mail is superseded, expired or held behind an earlier one.
- Adding a new alert, with its `follows` and `copied_from`, and locking, loading and saving one. The
  proofs start from a stored alert that keeps the rules.

### What else is proved
Whichever route changes an alert:
- It's never queued on fewer approvals than the setting or its own number. That number rises to the
  setting, and never falls.
- It isn't queued once its expiry has come.
- Only a supervisor adds an approval, in their own name and to the latest revision.
- A draft's approval is withdrawn exactly when its giver has lost the role since, and it stays so.
- A revision is always in its writer's name, and an admin never writes one.
- Once the alert is queued, its revisions and approvals don't change at all.
- Its mail is only asked for in the approved revision's area. That every list there gets a delivery
  is only tested.
- A follow-up has the earlier alert's area, and can only be written if that alert was queued. Once
  one follow-up is queued, the others can't be edited, approved or queued.
- Queuing a follow-up always runs two steps: one supersedes the earlier alert's waiting mail, and
  one holds the follow-up's mail behind any that's `sending`. What they do is only tested.

For an edit, an approval and a copy:
- The rules accept an edit or an approval exactly when it's allowed, so they never turn down a fair
  one. They accept a writer's copy exactly when it's for another area, and the original is neither
  superseded nor expired, and has words that a new draft could have.
- The new revision has exactly the words and expiry that the rules were given. For a copy, those are
  the original's, with the new area, and no approval counts for it yet.
- An edit or a copy is only saved once its area has passed the check for lists.
- Copying only changes the new alert, which follows nothing.

For mail:
- A mail goes to its delivery's address alone.
- No try begins, and no mail becomes `sending`, while its alert is superseded or expired, or while
  it's held behind an earlier mail.
- A delivery that's `superseded` or `expired` is never tried again, and a `refused` one stays so
  once its alert is either.
- A mail is only called `sent` if the mail library said that the relay accepted it.
- A mail that's put off goes back to `waiting`, unless its alert is superseded or expired. **That
  it's tried again, and how soon, is only tested.**
- A mail is always marked as a retry before it's tried again, and never before its first try. That
  retries have their own connections is only tested.
- A try only cancels a mail if its list has been removed.
- Nothing else sends mail, apart from invitations and password codes.

Marking all of an alert's waiting mail as superseded or expired at once is only tested.

For people:
- A demotion or a disabling always runs two more steps, which end any code that has yet to be mailed
  to the person, and withdraw their approvals. What they do is only tested.
- An admin can't disable their own account.

### What's checked as it runs
At each commit, whoever makes it, the database refuses:
- To change an alert to queued with no delivery, or without enough approvals of its latest revision
  from different people who are supervisors at that moment and aren't disabled, or on an approval
  whose giver has lost the role since.
- To add a delivery of anything but a queued alert's approved revision, or a second delivery of one
  alert to one address.
- To queue an alert whose expiry has come, or a second follow-up of one alert.
- To change a delivery to `sending` once its alert has expired or has a queued follow-up, or while
  the mail that it was set to wait for is `sending`.
- To change or delete a revision or the record of a lost role, to delete an approval or a delivery,
  or to change an approval other than by withdrawing it.
- To disable or demote the last enabled admin.

It doesn't stop someone who changes a delivery by hand from sending it again, or from pointing it at
a revision that wasn't approved.

### What else is only tested
The tests cover each of these, and the proofs don't:
- Signing in, finding the caller's role, and how long sessions, invitations and codes last.
- That an invitation works exactly until it's ended, even if the relay is down or slow.
- Who may call each route. A new route fails the tests until it's in src/main.tests's table.
- That a disabled admin can do nothing, that no admin's role changes, and that only one of two
  admins who disable each other succeeds.
- That the public can't tell a draft or an account exists, and that a code only reaches its owner.
- Finding a former supervisor's approvals, to withdraw them. Signing that person out takes the same
  work however many drafts they approved, and succeeds with 10,000 that are being edited.
- That a new headline or text has something that can be seen, and that older ones without still
  open.
- Reading the setting, and what the list of alerts and an alert's history show. Those and the mail
  are compared with a plain model of the desk, after each step of generated days, which include
  follow-ups, copies, expiry, relay outages, restores, and restarts with other settings.
- Locking and saving, with requests that race on one server and on two.
- That a list never gets an alert after its follow-up, with crashes, races and two servers, and that
  only the chain's later mail to that address waits.
- Reading `expires_at`, that waiting mail shows `expired` within a minute, which mail counts as
  `undelivered`, and the list's filters.
- That a copy has all of one revision, even if it races with an edit on one server or on two, and
  that the original's page stays as it was.
- That alerts from before follow-ups can be followed and copied.
- That mail gets through a relay that takes a minute at each step, and that no slower one gets a
  mail twice, after its expiry or after its follow-up.
- That a first try doesn't wait for stuck retries, and that a server keeps to 16 connections.
- That a restore sends none of the mail that its backup held, even if two servers start at once.
- That a mail's Message-ID tells it from other alerts, even across a restore.
- That `/healthz` tells of a database that refuses, hangs or hangs up, and recovers with it.
- That generated requests never get a 500.

### Running the checks
`stet prove --thorough` and `stet test --thorough --scripts` run the proofs and the tests. The
scripts need Python 3, `psql` and `pg_dump`.
