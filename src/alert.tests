import ./access { acting }

const today = Context { now: Moment.epoch() }

fn saying(text: wording.NewBody) -> NewWording {
  Wording { headline: "Flood", area: "Riverside", text }
}

fn drafted_by(author: Str) -> Alert {
  var alert = unwritten(2)
  alert.revise(acting(author), 0, saying("Leave now."), none, today)
  alert
}

test "an alert is queued by its second approver, and then can't change" {
  var alert = drafted_by("ann")
  alert.approve(acting("sam"), 1, today)
  expect alert.approve(acting("sam"), 1, today) fails :already_approved
  expect not alert.progress.is_queued

  alert.approve(acting("sue"), 1, today)
  expect alert.progress.is_queued
  expect alert.approve(acting("sid"), 1, today) fails :already_queued
  expect alert.revise(acting("ann"), 1, saying("Stay home."), none, today) fails :already_queued
}

test "an edit voids the approvals, even if it changes nothing" {
  var alert = drafted_by("ann")
  alert.approve(acting("sam"), 1, today)
  alert.revise(acting("ann"), 1, saying(each("Leave now.", "Stay home.")), none, today)
  expect alert.approve(acting("sue"), 1, today) fails :stale_revision
  expect alert.approve(acting("sue"), each(-1, 0, 3), today) fails :no_such_revision

  alert.approve(acting("sue"), 2, today)
  expect not alert.progress.is_queued
  alert.approve(acting("sam"), 2, today)
  expect alert.progress.is_queued
}

test "someone who wrote an earlier revision can't approve a later one" {
  var alert = drafted_by("sam")
  alert.revise(acting("sue"), 1, saying("Stay home."), none, today)
  alert.revise(acting("ann"), 2, saying("Stay upstairs."), none, today)
  expect alert.approve(acting(each("sam", "sue", "ann")), 3, today) fails :own_text
}

test "each change needs its role" {
  var alert = unwritten(1)
  expect alert.revise(
    acting("admin", :admin),
    0,
    saying("Leave now."),
    none,
    today,
  ) fails :wrong_role
  alert.revise(acting("ann", :author), 0, saying("Leave now."), none, today)
  expect alert.approve(acting("abe", each(:author, :admin)), 1, today) fails :wrong_role
}

test "an expiry has come at that very time" {
  var alert = drafted_by("ann")
  (words, ends) = (saying("Stay home."), today.now + 1s)
  (just_before, on_time) = (Context { now: ends - 1us }, Context { now: ends })
  expect alert.revise(acting("ann"), 1, words, ends, on_time) fails :past_expiry
  alert.revise(acting("ann"), 1, words, ends, just_before)
  expect alert.approve(acting("sam"), 2, on_time) fails :expired
  alert.approve(acting("sam"), 2, just_before)
}

type Person = ann | sam | sue | sid
type Step = edits(Person) | approves(Person) | loses_role(Person)

// The model keeps two sets, straight from the spec's words.
test "any steps queue an alert exactly when the spec says" (steps: List<Step>) {
  var alert = drafted_by("ann"), writers = Set.of([Person.ann]), approvers = Set<Person>()
  for step in steps.first_items(max_revisions - 1) {
    if approvers.size == 2 { break }
    match step {
      :edits(person) => {
        alert.revise(
          acting(person.name),
          alert.progress.revision,
          saying("Stay home."),
          none,
          today,
        )
        writers.add(person)
        approvers = Set()
      }
      :approves(person) => {
        alert.approve(acting(person.name), alert.progress.revision, today) catch _ {}
        if not writers.has(person) { approvers.add(person) }
      }
      :loses_role(person) => {
        alert.withdraw(
          alert.approvals.filter_map((id, given) => if given.approver_id == person.name {
            some(id)
          } else {
            none
          })
        )
        approvers.retain(approver => approver != person)
      }
    }

    expect alert.is_valid() and alert.approval_count() == approvers.size
    expect alert.progress.is_queued == (approvers.size == 2)
  }
}
