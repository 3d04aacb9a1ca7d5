# Notes

## Open questions
- **How many approvals are required?** The spec gives no number. It's a setting, 2 by default, and
  an alert keeps the number that applied when it was drafted.
- **Does an approval outlast its giver's role?** The spec only ends their sessions. We chose the
  safer reading: their approvals of alerts that are still drafts are withdrawn too.
- **Who has "written or edited the text that gets sent"?** We count the author of any revision of
  the alert, even if none of their words are left.
- **Who is the "everyone" who sees approvals?** Everyone who is signed in. The public can't, since
  it would then see drafts that nobody has approved.
- **What if the relay may have taken a mail, but never said so?** "At most once" wins: the mail
  isn't sent again, and the list may never get it. The delivery is shown as `unknown`.

## Rules that must always hold
1. No alert goes out until the required number of different supervisors have approved it.
2. Nobody's approval counts for an alert that they wrote or edited.
3. Every edit makes a new revision, and approvals of earlier revisions stop counting.
4. The text that is mailed is exactly the text that was approved.
5. No list gets the same alert twice, whatever is retried.
6. A supervisor whose role is taken away is signed out at once.
7. The record of who wrote and who approved each revision is never rewritten.
