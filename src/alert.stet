// An alert with its revisions and approvals, as a plain value, and the changes that it allows.
import maps
import sql { Row }
import ./access { Actor }
import ./expiry
import ./wording { Area, NewBody, NewHeadline, NewWording, Wording, can_be_seen }

// Every change loads all of an alert's revisions, so their number needs a limit.
pub const max_revisions = 100

pub type RequiredApprovals = Int where it >= 1

// `revision` is the latest revision's number, which is 0 only while the alert is being created.
pub data Progress { required_approvals: RequiredApprovals, revision: Int, is_queued: Bool }
pub Progress is Row

pub data Revision { author_id: Text, wording: Wording, expires_at: Moment? = none }
pub Revision is Row

pub data Approval { revision: Int, approver_id: Text, is_withdrawn: Bool = false }
pub Approval is Row

// Revisions are keyed by their numbers, and approvals by their rows' ids.
pub data Alert {
  progress: Progress,
  revisions: Map<Int, Revision> = Map(),
  approvals: Map<Int, Approval> = Map(),
}

pub fn unwritten(required_approvals: RequiredApprovals) -> Alert {
  claim result.is_valid()

  Alert { progress: Progress { required_approvals, revision: 0, is_queued: false } }
}

// ## What holds for every stored alert

pub fn Alert.counts(self, approval: Approval) -> Bool {
  approval.revision == @progress.revision and not approval.is_withdrawn
}

pub fn Alert.approval_count(self) -> i128 { maps.count(@approvals, approval => @counts(approval)) }

// Without this, an edit could replace a revision, or begin with approvals.
fn Alert.has_nothing_ahead(self) -> Bool {
  @revisions.all((number, _) => number <= @progress.revision)
    and @approvals.all((_, approval) => approval.revision <= @progress.revision)
}

fn Alert.has_different_approvers(self) -> Bool {
  every id, approval in @approvals {
    every other_id, other in @approvals {
      id == other_id
        or not @counts(approval)
        or not @counts(other)
        or approval.approver_id != other.approver_id
    }
  }
}

fn Alert.has_no_writer_approving(self) -> Bool {
  every _, approval in @approvals {
    every _, revision in @revisions {
      not @counts(approval) or approval.approver_id != revision.author_id
    }
  }
}

pub fn Alert.is_valid(self) -> Bool {
  @has_nothing_ahead()
    and @has_different_approvers()
    and @has_no_writer_approving()
    and @progress.is_queued == (@approval_count() >= @progress.required_approvals)
}

// ## Changes

// The alert that a follow-up follows.
pub data Earlier { id: Int, area: Area, is_queued: Bool, is_superseded: Bool }
pub Earlier is Row

// An alert that's being copied, with its latest revision.
pub data Original {
  id: Int,
  revision: Int,
  wording: Wording,
  expires_at: Moment?,
  is_superseded: Bool,
}

pub Original is Row

// What a change depends on, besides the alert's own rows. For a copy, `original_writers` has the
// ids of those who wrote its words before they were copied.
pub data Context { now: Moment, earlier: Earlier? = none, original_writers: List<Text> = [] }

// Whether this is a draft, and another follow-up of the same alert has been queued.
fn Alert.is_superseded_draft(self, context: Context) -> Bool {
  not @progress.is_queued and context.earlier is some(earlier) and earlier.is_superseded
}

pub type Refusal =
  | wrong_role
  | already_queued
  | no_such_revision
  | stale_revision
  | too_many_revisions
  | own_text
  | already_approved
  | past_expiry
  | expired
  | wrong_area
  | not_queued
  | superseded
  | same_area
  | invisible_headline
  | invisible_text
  | retry_of_expired
  | retry_of_superseded

// `seen` is the revision that the author was looking at, so they can't overwrite an edit unseen.
pub fn Alert.revise(
  edit self,
  author: Actor,
  seen: Int,
  new: NewWording,
  expires_at: Moment?,
  context: Context,
) {
  claim succeeds
    == (author.role is :author | :supervisor
      and not old @progress.is_queued
      and seen == old @progress.revision
      and seen < max_revisions
      and (if context.earlier is some(earlier) {
        earlier.is_queued and not earlier.is_superseded and new.area == earlier.area
      })
      and (if expires_at is some(ends) { context.now < ends }))

  claim if succeeds { @progress.revision == seen + 1 }
  claim if succeeds {
    @revisions.get(seen + 1) is some(added)
      and added.wording.headline == new.headline
      and added.wording.area == new.area
      and added.wording.text == new.text
      and added.expires_at == expires_at
      and added.author_id == author.id
  }

  // No approval carries over to the new text.
  claim if succeeds and (old self).is_valid() { @approval_count() == 0 and not @progress.is_queued }

  if author.role is :admin { fail Refusal.wrong_role }
  if expiry.has_come(expires_at, context.now) { fail Refusal.past_expiry }
  if @progress.is_queued { fail Refusal.already_queued }
  if @is_superseded_draft(context) { fail Refusal.superseded }
  if seen != @progress.revision { fail Refusal.stale_revision }
  if seen >= max_revisions { fail Refusal.too_many_revisions }
  if context.earlier is some(earlier) {
    if not earlier.is_queued { fail Refusal.not_queued }
    if new.area != earlier.area { fail Refusal.wrong_area }
  }

  @progress.revision += 1
  @revisions[@progress.revision] = Revision { author_id: author.id, wording: new, expires_at }
}

// Gives a new alert the original's words and expiry, as its first revision.
pub fn Alert.start_as_copy(
  edit self,
  author: Actor,
  original: Original,
  area: Area,
  context: Context,
) {
  claim if identical(old self, unwritten(old @progress.required_approvals))
      and context.earlier is none {
    succeeds
      == (author.role is :author | :supervisor
        and not original.is_superseded
        and (if original.expires_at is some(ends) { context.now < ends })
        and area != original.wording.area
        and NewHeadline.of(original.wording.headline) is not none
        and NewBody.of(original.wording.text) is not none)
  }

  claim if succeeds {
    @progress.revision == 1
      and @revisions.get(1) is some(first)
      and first.wording.headline == original.wording.headline
      and first.wording.text == original.wording.text
      and first.expires_at == original.expires_at
      and first.wording.area == area
      and first.author_id == author.id
  }

  claim if succeeds and (old self).is_valid() { @approval_count() == 0 and not @progress.is_queued }

  if original.is_superseded { fail Refusal.superseded }
  if expiry.has_come(original.expires_at, context.now) { fail Refusal.expired }
  if area == original.wording.area { fail Refusal.same_area }

  // An earlier build may have stored words that a new draft can't have.
  if not can_be_seen(original.wording.headline) { fail Refusal.invisible_headline }
  if not can_be_seen(original.wording.text) { fail Refusal.invisible_text }
  @revise(author, 0, Wording { ..original.wording, area }, original.expires_at, context)
}

// An approval names its revision, so it can't land on text that the approver hasn't seen.
pub fn Alert.approve(edit self, approver: Actor, revision: Int, context: Context) {
  claim succeeds
    == (approver.role is :supervisor
      and (old @revisions).get(revision) is some(named)
      and (if named.expires_at is some(ends) { context.now < ends })
      and (if context.earlier is some(earlier) { not earlier.is_superseded })
      and revision == old @progress.revision
      and not old @progress.is_queued
      and (every _, written in old @revisions { written.author_id != approver.id })
      and not context.original_writers.has(approver.id)
      and (every _, given in old @approvals {
        given.revision != revision or given.is_withdrawn or given.approver_id != approver.id
      }))

  claim if succeeds { @approval_count() == (old self).approval_count() + 1 }

  if approver.role is not :supervisor { fail Refusal.wrong_role }
  expires_at = (@revisions.get(revision) else fail Refusal.no_such_revision).expires_at
  if @is_superseded_draft(context) { fail Refusal.superseded }
  if revision != @progress.revision { fail Refusal.stale_revision }
  if @progress.is_queued { fail Refusal.already_queued }
  if expiry.has_come(expires_at, context.now) { fail Refusal.expired }

  // The latest text may keep words from any earlier revision, so all of their authors wrote it.
  if @revisions.any((_, written) => written.author_id == approver.id) { fail Refusal.own_text }
  if context.original_writers.has(approver.id) { fail Refusal.own_text }
  if @approvals.any((_, given) => @counts(given) and given.approver_id == approver.id) {
    fail Refusal.already_approved
  }

  maps.add(edit @approvals, Approval { revision, approver_id: approver.id })
  @progress.is_queued = @approval_count() >= @progress.required_approvals
}

// A draft's number never falls, and a queued alert keeps the one that it met.
pub fn Alert.require_at_least(edit self, approvals: RequiredApprovals) {
  if @progress.is_queued { return }
  @progress.required_approvals = max(@progress.required_approvals, approvals)
}

// Stops the approvals with these ids from counting. A queued alert keeps all that it has.
pub fn Alert.withdraw(edit self, ids: [Int]) {
  claim every id, approval in old @approvals {
    @approvals.get(id) == some(Approval {
      ..approval,
      is_withdrawn: approval.is_withdrawn or (ids.has(id) and not @progress.is_queued),
    })
  }

  if @progress.is_queued { return }
  for id, edit approval in @approvals {
    if ids.has(id) { approval.is_withdrawn = true }
  }
}
