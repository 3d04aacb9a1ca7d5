# Notes

## Open questions
None.

## Rules that must always hold
1. No alert goes out until the required number of different supervisors have approved it.
2. Nobody's approval counts for an alert that they wrote or edited, or for a copy made of it since.
3. Every edit makes a new revision, and approvals of earlier revisions stop counting.
4. The text that is mailed is exactly the text that was approved.
5. No list gets the same alert twice, whatever is retried and however slow the relay is.
6. A supervisor whose role is taken away is signed out at once.
7. The record of who wrote and who approved each revision is never rewritten.
8. No alert is queued on fewer approvals than the setting asks for at that moment, or than the
   draft's own number.
9. Disabling never leaves the desk without an enabled admin, and a disabled admin can do nothing
   from that moment on.
10. Once a follow-up is queued, no mail of an earlier alert in its chain becomes `sending`, and the
    follow-up isn't handed to the relay for an address while an earlier one's mail to it is
    `sending`. That includes retries, crashes, a slow relay and several copies of the server.
11. An alert never has two queued follow-ups.
12. No alert is queued, and none of its mail becomes `sending`, once its expiry has come.
13. A copy starts with exactly the headline, text and expiry of one revision of the alert, even if
    that alert is being edited at the time.
14. Copying changes nothing about the alert that's copied, and none of its approvals counts for the
    copy.
15. After a restore, no alert's mail goes until someone approves or retries it.
16. An invitation that has been ended never lets anyone in.

## Other rules
- A draft needs its own number of approvals or the current setting, whichever is higher, and
  replies, the list and its page show that. The setting is 2 by default. If copies of the server
  have different settings, the one that takes the request decides.
- A draft's own number starts at the setting, and never falls. Each edit or approval that succeeds
  raises it to the setting, before approvals are counted. Those already given still count. A queued
  alert keeps its number. A repeat under an `Idempotency-Key` gets its first reply, number and all.
- An admin can't write or approve alerts, or disable or enable themselves, and no admin's role can
  be changed.
- An admin can disable and enable another, as they can anyone else. The people whom that one invited
  are unaffected. If two disable each other at once, one succeeds and the other gets 401.
- A disabling waits for a write that the person has already begun, so none is saved after its 204.
- A person is an account, one for each email address. The admin is trusted not to give one person two.
- Someone who has left is disabled and never deleted, so their name stays on what they did.
- Giving someone the role of author ends their sessions and any unused invitation, whatever their
  role was. So does disabling them, even if they're then enabled. A promotion doesn't.
- Either also ends a code for a forgotten password. A code or an invitation that's ended before it
  has been mailed is dropped. The log says that the person has a new name, though it's the same.
- Losing the role, by a demotion or a disabling, withdraws that person's approvals of drafts.
- A withdrawn approval stays on show, and doesn't count again if the role comes back. Its giver can
  then approve afresh.
- A session lasts 24 hours, or 12 if it's left idle. An invitation lasts a week, and a code for a
  forgotten password an hour.
- Asking for a code for an invited address mails a new invitation there, which ends the old one and
  lasts another week. But nothing is mailed within 10 minutes of an invitation, or once it has
  ended or expired.
- Any author or supervisor can edit any draft. An edit that changes nothing is still a revision.
- The author of any revision can't approve that alert, even if none of their words are left. Words
  that are retyped or pasted into another alert aren't traced.
- The "everyone" who sees alerts and approvals is everyone who is signed in, and not the public.
- No revision, approval or delivery is ever deleted. The database refuses that, even by hand.
- A queued alert can't be edited. It's corrected or called off by a follow-up. Editing or approving
  it gets `already_queued`, even once it's superseded or expired. A draft can't be discarded.
- A follow-up keeps the earlier alert's area, and starts with no approvals. Having written the
  earlier alert doesn't stop anyone from approving it.
- Only a queued alert can be followed. It may have expired, but can't be superseded. Following an
  expired draft gets `not_queued`, and following one that lost to a rival gets `superseded`.
- A follow-up that's held behind a mail that a crash left `sending` waits until that's found to be
  `unknown`, which takes about 20 seconds. It takes longer if all 8 connections for that mail's kind
  of try are busy, so stuck retries can then delay the follow-up to that address by minutes.
- Drafting a follow-up stops nothing. Queuing it supersedes the earlier alert and its other
  follow-ups for good, even if it later expires with its own mail unsent.
- A superseded alert's `waiting` mail is `superseded` at once. An expired alert's is `expired`
  within a minute, and stays so if the alert is then followed. Mail that's `sending` runs to its
  end, and if it's put off, takes the alert's state.
- An expiry has to be in the future, and is part of the revision. An edit that leaves it out, or
  gives null, has none. It's kept to the microsecond, and has come at that very time. An offset
  needs its colon and minutes, as in `-05:00`.
- A draft or a current alert can be copied, to any area but that of its latest revision. Of
  `superseded`, `expired`, `same_area` and `no_lists`, a refusal gives the first that applies.
- A copy is a separate alert, and follows nothing. Its first revision is in the caller's name, and
  its own number starts at the setting. It can be edited like any draft, even to the original's area.
- Whoever wrote or edited an alert can't approve a copy made of it since, even if someone else made
  the copy, and gets 403 `own_text`. That goes back through copies of copies. Editing the original
  afterward bars nobody from the copy.
- An empty `?state=` or `?has_undelivered=` gets 400, though an empty `?is_queued=` filters nothing.
- Retrying a superseded or expired alert gets 409 even if none of its mail was refused. Any that was
  stays `refused`.
- An alert has at most 100 revisions. A headline has up to 200 characters, an area 100 and a text
  10,000. Control characters and direction marks are refused, apart from a text's tabs and line endings.
- A new headline or text needs a character that's neither white space nor default ignorable in
  Unicode, or it gets 400. Invisible ones, such as a zero-width space, are accepted beside it and
  mailed unchanged. An alert that was stored without one can still be read, edited and approved.
  A copy of it would be a new draft, so that gets the 400.
- The mail's subject is the headline, and its body is the text, with nothing added. The area only
  chooses the lists. Mail may turn line endings into CR LF, and add one at the end.
- A list is one ASCII address, whose own server reaches the subscribers. Addresses that differ only
  in case are the same list. An area's name has to match exactly.
- A draft, a copy, an edit or a last approval is refused while its area has no lists.
- An alert goes to the lists that its area has when it's queued. Removing a list cancels its waiting
  mail, unless a try is already under way.
- While the relay is down or puts a mail off, it's tried again every few minutes or sooner, with no
  end, unless it expires or is superseded. So an alert can arrive late. A mail is only `refused` if
  the relay blames its address or its content, such as its size. After another refusal, as for spam
  or a quota, it stays `waiting`.
- A mail's first try never waits for an unrelated alert's retries, even ones that are under way. So
  a list can get alerts out of order, unless they're in one chain of follow-ups. A follow-up does
  wait for an earlier mail to its address that's `sending`, even on a retry, as rule 10 requires.
- A first try may wait for other first tries, so an alert to hundreds of lists can delay the next
  while its own mails go out. A retry may wait for anything. Every try after a mail's first is a
  retry, even if a crash cut the first short, or a supervisor asked for it.
- A mail that may have arrived is never sent again, so the list may never get it. Its delivery is
  shown as `unknown` on that alert's own page, and nobody is told.
- A restore makes mail `unknown` even if it had never been tried, or its alert has expired since.
- A mail that's repeated after a restore keeps its Message-ID, so a list can drop it. A different
  alert never has the same one.
- `/healthz` answers 503, with no details, if the database doesn't answer it within 3 seconds, even
  if that's only from load. An answer can be a second old. A server that's starting doesn't listen
  at all until it has reached the database.
