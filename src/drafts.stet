// The routes that draft, follow up, copy, edit and approve alerts.
import json { Json }
import server/db { Tx }
import server/http { Created }
import server/verbs { Verbs }
import ./access { Supervisor, Writer }
import ./alert { Alert }
import ./alert_store
import ./expiry { Expiry }
import ./lineage
import ./lists
import ./wording { Area, NewBody, NewHeadline, NewWording, Wording }

pub fn add_routes(edit router: http.Router<Text>) {
  router.change("POST /alerts", draft)
  router.change("POST /alerts/:id/follow-ups", follow_up)
  router.change("POST /alerts/:id/copies", copy_alert)
  router.change("POST /alerts/:id/revisions", edit_draft)
  router.change("POST /alerts/:id/revisions/:number/approvals", approve)
}

data Outcome is Json {
  id: Int,
  revision: Int,
  approvals: Int,
  required_approvals: Int,
  is_queued: Bool,
}

fn outcome(id: Int, saved: Alert) -> Outcome {
  Outcome {
    id,
    revision: saved.progress.revision,
    approvals: Int(saved.approval_count()),
    required_approvals: saved.progress.required_approvals,
    is_queued: saved.progress.is_queued,
  }
}

// Each body lists its own fields. Sharing them through a `format.Flat` would change which bad field
// a 400 names.
data Draft is Json { headline: NewHeadline, area: Area, text: NewBody, expires_at: Expiry? = none }

fn draft(writer: Writer, edit tx: Tx, sent: Draft) -> Created<Outcome> {
  wording = Wording { headline: sent.headline, area: sent.area, text: sent.text }
  id = alert_store.add(edit tx, :fresh)
  Created(add_revision(edit tx, writer, id, 0, wording, sent.expires_at))
}

data FollowUp is Json { headline: NewHeadline, text: NewBody, expires_at: Expiry? = none }

fn follow_up(writer: Writer, edit tx: Tx, id: Int, sent: FollowUp) -> Created<Outcome> {
  area = lineage.as_earlier(edit tx, id).area
  wording = Wording { headline: sent.headline, area, text: sent.text }
  new_id = alert_store.add(edit tx, :follow_up_of(id))
  Created(add_revision(edit tx, writer, new_id, 0, wording, sent.expires_at))
}

data Destination is Json { area: Area }

fn copy_alert(writer: Writer, edit tx: Tx, id: Int, sent: Destination) -> Created<Outcome> {
  // It only changes the alert that it has just added, which follows nothing.
  claim never uses db.Db.write except [alert_store.add, alert_store.update]
  claim before alert_store.update(_, changed, _, _) {
    last alert_store.add(_, origin) returned added and added == changed and origin is :copy_of(_, _)
  }

  claim if succeeds { lists.check_has_lists(area: sent.area) returned _ }

  original = lineage.as_original(edit tx, id)
  new_id = alert_store.add(edit tx, :copy_of(original.id, original.revision))
  saved = alert_store.update(
    edit tx,
    new_id,
    writer.actor,
    (stored, who, context) => stored.start_as_copy(who, original, sent.area, context),
  )

  lists.check_has_lists(edit tx, sent.area)
  Created(outcome(new_id, saved))
}

data Edit is Json {
  replaces_revision: Int,
  headline: NewHeadline,
  area: Area,
  text: NewBody,
  expires_at: Expiry? = none,
}

fn edit_draft(writer: Writer, edit tx: Tx, id: Int, sent: Edit) -> Created<Outcome> {
  wording = Wording { headline: sent.headline, area: sent.area, text: sent.text }
  Created(add_revision(edit tx, writer, id, sent.replaces_revision, wording, sent.expires_at))
}

fn add_revision(
  edit tx: Tx,
  writer: Writer,
  id: Int,
  seen: Int,
  wording: NewWording,
  expires: Expiry?,
) -> Outcome {
  claim if succeeds { lists.check_has_lists(area: wording.area) returned _ }

  saved = alert_store.update(
    edit tx,
    id,
    writer.actor,
    (stored, who, context) => stored.revise(who, seen, wording, expires?.at, context),
  )

  // Catch a misspelled area now, since mending it later would void the approvals.
  lists.check_has_lists(edit tx, wording.area)
  outcome(id, saved)
}

fn approve(supervisor: Supervisor, edit tx: Tx, id: Int, number: Int) -> Created<Outcome> {
  saved = alert_store.update(
    edit tx,
    id,
    supervisor.actor,
    (stored, who, context) => stored.approve(who, number, context),
  )
  Created(outcome(id, saved))
}
