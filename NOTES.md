# Notes

## Open questions
None.

## Rules that must always hold
1. No alert is queued or mailed until enough different supervisors have approved it. That's at least
   as many as the setting asks for when it's queued, and at least the draft's own number.
2. Nobody's approval counts for an alert that they wrote or edited, even if none of their words are
   left. Nor does it count for a copy made of it since, whoever made that, or for a copy of such a
   copy. Editing the original afterward bars nobody from a copy.
3. Every edit makes a new revision, and approvals of earlier revisions stop counting.
4. The text that is mailed is exactly the text that was approved.
5. No list gets the same alert twice, whatever is retried and however slow the relay is.
6. A supervisor whose role is taken away is signed out at once.
7. The record of who wrote and who approved each revision is never rewritten.
8. Disabling never leaves the desk without an enabled admin, and a disabled admin can do nothing
   from that moment on.
9. Once a follow-up is queued, no mail of an earlier alert in its chain becomes `sending`, and the
   follow-up isn't handed to the relay for an address while an earlier one's mail to it is
   `sending`. That includes retries, crashes, a slow relay and several servers.
10. An alert never has two queued follow-ups.
11. No alert is queued, and none of its mail becomes `sending`, once its expiry has come.
12. A copy starts with exactly the headline, text and expiry of one revision of its original, even
    if that's being edited at the time. None of the original's approvals counts for it, and copying
    changes nothing about the original.
13. After a restore, no alert's mail goes until someone approves or retries it.
14. An invitation that has been ended never lets anyone in.

## Other rules
These are the ones that neither SPEC.md nor README.md gives.

### People
- A person is an account, one for each email address. The admin is trusted not to give anyone two.
- Someone who has left is disabled and never deleted, so their name stays on what they did.
- Of two admins who disable each other at once, the one who loses gets 401.
- A disabling waits for a write that the person has already begun, so none is saved after its 204.
- Giving someone the role of author, whatever their role was, ends their sessions, any unused
  invitation and any code for a forgotten password. So does disabling them, even if they're then
  enabled. A promotion doesn't. A code or an invitation that has yet to be mailed is dropped, and
  the log says that the person has a new name, though it's the same.
- A session lasts 24 hours, or 12 if it's left idle. An invitation lasts a week, and a code for a
  forgotten password an hour.
- Asking for a code for an invited address mails a new invitation there, which ends the old one and
  lasts another week. But nothing is mailed within 10 minutes of an invitation, or once it has
  ended or expired.

### Drafts and approvals
- Any author or supervisor can edit any draft. An edit that changes nothing is still a revision. A
  draft can't be discarded.
- A draft needs its own number of approvals or the current setting, whichever is higher, and
  replies, the list and its page show that. If servers have different settings, the one that takes
  the request decides.
- A draft's own number starts at the setting, even for a copy. Each edit or approval that succeeds
  raises it to the setting, before approvals are counted. Those already given still count. A queued
  alert keeps its number. A repeat under an `Idempotency-Key` gets its first reply, number and all.
- An approval that was withdrawn when its giver lost the role stays on show. If the role comes back,
  they can approve afresh.
- Editing or approving a queued alert gets `already_queued`, even once it's superseded or expired.
- A draft, a copy, an edit or a last approval is refused while its area has no lists.
- An alert has at most 100 revisions. A headline has up to 200 characters, an area 100 and a text
  10,000. Control characters and direction marks are refused, apart from a text's tabs and line
  endings.
- A new headline or text needs a character that's neither white space nor default ignorable in
  Unicode, or it gets 400. Invisible ones, such as a zero-width space, are accepted beside it and
  mailed unchanged. An alert that was stored without one can still be read, edited and approved.
  A copy of it would be a new draft, so that gets the 400.
- An empty `?state=` or `?has_undelivered=` gets 400, though an empty `?is_queued=` filters nothing.

### Follow-ups, expiry and copies
- Having written an alert doesn't stop anyone from approving its follow-up.
- A queued alert can be followed even once it has expired, but not once it's superseded. Following
  an expired draft gets `not_queued`, and following one that lost to a rival gets `superseded`.
- Drafting a follow-up stops nothing. Queuing it supersedes the earlier alert and its other
  follow-ups for good, even if it later expires with its own mail unsent.
- A superseded alert's `waiting` mail is `superseded` at once. An expired alert's is `expired`
  within a minute, and stays so if the alert is then followed. Mail that's `sending` runs to its
  end, and if it's put off, takes the alert's state.
- An expiry has to be in the future, and is part of the revision. An edit that leaves it out, or
  gives null, has none. It's kept to the microsecond, and has come at that very time. An offset
  needs its colon and minutes, as in `-05:00`.
- A draft or a current alert can be copied, to any area but that of its latest revision. Of
  `superseded`, `expired`, `same_area` and `no_lists`, a refusal gives the first that applies.
- A copy can be edited like any draft, even to the original's area.

### Mail
- The mail's subject is the headline, and its body is the text, with nothing added. The area only
  chooses the lists. Mail may turn line endings into CR LF, and add one at the end.
- A list is one ASCII address, whose own server reaches the subscribers. Addresses that differ only
  in case are the same list. An area's name has to match exactly.
- An alert goes to the lists that its area has when it's queued. Removing a list cancels its waiting
  mail, unless a try is already under way.
- While the relay is down or puts a mail off, it's tried again every few minutes or sooner, with no
  end, unless it expires or is superseded. So an alert can arrive late. A mail is only `refused` if
  the relay blames its address or its content, such as its size. After another refusal, as for spam
  or a quota, it stays `waiting`.
- Retrying a superseded or expired alert gets 409 even if none of its mail was refused.
- Every try after a mail's first is a retry, even if a crash cut the first short, or a supervisor
  asked for it. A first try doesn't wait for an unrelated alert's retries, so a list can get alerts
  out of order, unless they're in one chain of follow-ups.
- A first try may wait for other first tries, so an alert to hundreds of lists can delay the next
  while its own mails go out. A retry may wait for anything.
- A follow-up that's held behind a mail that a crash left `sending` waits until that's found to be
  `unknown`, which takes about 20 seconds. It takes longer if all 8 connections for that mail's kind
  of try are busy, so stuck retries can then delay the follow-up to that address by minutes.
- Nobody is told when a mail becomes `unknown`, though the list may never have had it.
- A restore makes mail `unknown` even if it had never been tried, or its alert has expired since.
- A mail that's repeated after a restore keeps its Message-ID, so a list can drop it. A different
  alert never has the same one.

### The health check
- `/healthz` answers 503, with no details, if the database doesn't answer it within 3 seconds, even
  if that's only from load. An answer can be a second old. A server that's starting doesn't listen
  at all until it has reached the database.
