fn saying(text: wording.Body) -> Wording { Wording { headline: "Flood", area: "Riverside", text } }

fn drafted_by(author: Str) -> Alert {
  var alert = unwritten(2)
  alert.revise(author, 0, saying("Leave now."))
  alert
}

test "an alert is queued by its second approver, and then can't change" {
  var alert = drafted_by("ann")
  alert.approve("sam", 1)
  expect alert.approve("sam", 1) fails :already_approved
  expect not alert.progress.is_queued

  alert.approve("sue", 1)
  expect alert.progress.is_queued
  expect alert.approve("sid", 1) fails :already_queued
  expect alert.revise("ann", 1, saying("Stay home.")) fails :already_queued
}

test "an edit voids the approvals, even if it changes nothing" {
  var alert = drafted_by("ann")
  alert.approve("sam", 1)
  alert.revise("ann", 1, saying(each("Leave now.", "Stay home.")))
  expect alert.approve("sue", 1) fails :stale_revision
  expect alert.approve("sue", each(-1, 0, 3)) fails :no_such_revision

  alert.approve("sue", 2)
  expect not alert.progress.is_queued
  alert.approve("sam", 2)
  expect alert.progress.is_queued
}

test "someone who wrote an earlier revision can't approve a later one" {
  var alert = drafted_by("sam")
  alert.revise("sue", 1, saying("Stay home."))
  alert.revise("ann", 2, saying("Stay upstairs."))
  expect alert.approve(each("sam", "sue", "ann"), 3) fails :own_text
}

type Person = ann | sam | sue | sid
type Step = edits(Person) | approves(Person) | loses_role(Person)

// The model keeps two sets, straight from the spec's words.
test "any steps queue an alert exactly when the spec says" (steps: List<Step>) {
  var alert = drafted_by("ann"), writers = Set.of([Person.ann]), approvers = Set<Person>()
  for step in steps.first_items(max_revisions - 1) {
    if approvers.size == 2 { break }
    match step {
      :edits(person) => {
        alert.revise(person.name, alert.progress.revision, saying("Stay home."))
        writers.add(person)
        approvers = Set()
      }
      :approves(person) => {
        alert.approve(person.name, alert.progress.revision) catch _ {}
        if not writers.has(person) { approvers.add(person) }
      }
      :loses_role(person) => {
        alert.withdraw(person.name)
        approvers.retain(approver => approver != person)
      }
    }

    expect alert.is_valid() and alert.approval_count() == approvers.size
    expect alert.progress.is_queued == (approvers.size == 2)
  }
}
