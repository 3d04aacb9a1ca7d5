// Runs a day at the desk on both the server and a plain model, which is written from SPEC.md and
// NOTES.md and shares no code with it. After each step, they have to show and have mailed the same.
import json { Json }
import random
import server/scenarios { Checkpoint, TestClient, checkpoint, wait }
import ./desk {
  email_of, give_role, hire, id_of, post_approval, post_edit, restart_requiring, sign_in, subscribe,
  with_server,
}
import ./access

with scenarios

const names: List<Text> = ["ann", "sam", "sue", "sid"]
const areas: List<Text> = ["Riverside", "Hilltop"]
const addresses: List<Text> = ["one@lists.example", "two@lists.example"]

// The names of the fields are those that the routes show.
data Revision is Json { number: Int, headline: Text, area: Text, text: Text, author: Text }
data Approval is Json { revision: Int, approver: Text, is_withdrawn: Bool, counts: Bool }
data Delivery is Json { address: Text, status: Text }

data Alert is Json {
  id: Int,
  required_approvals: Int,
  is_queued: Bool,
  revisions: List<Revision>,
  approvals: List<Approval>,
  deliveries: List<Delivery>,
}

data Summary is Json {
  id: Int,
  revision: Int,
  headline: Text,
  area: Text,
  required_approvals: Int,
  is_queued: Bool,
}

data Summaries is Json { items: List<Summary> }

data Person { name: Text, client: TestClient, is_supervisor: Bool }
data SubscriberList { id: Int, area: Text, address: Text }

// Each of `alerts` has its own number of required approvals, which may be less than it shows.
data Model {
  admin: TestClient,
  people: List<Person>,
  setting: Int = 2,
  lists: List<SubscriberList> = [],
  alerts: List<Alert> = [],
}

fn Alert.latest(self) -> Revision { @revisions[@revisions.size - 1] }

fn Alert.needs(self, setting: Int) -> Int {
  if @is_queued { @required_approvals } else { max(@required_approvals, setting) }
}

// No two steps write the same words.
fn revision(number: Int, author: Person, area: Str, step: Int) -> Revision {
  Revision {
    number,
    headline: "Headline {step}",
    area,
    text: "Text {step}",
    author: email_of(author.name),
  }
}

fn Model.has_lists(self, area: Str) -> Bool { @lists.any(list => list.area == area) }

fn Model.draft(edit self, who: Int, area: Str, step: Int) {
  first = revision(1, @people[who], area, step)
  body = json.object().put("headline", first.headline).put("area", area).put("text", first.text)
  reply = @people[who].client.post("/alerts", body.finish())
  expect reply.status() == if @has_lists(area) { 201 } else { 409 }
  if reply.status() != 201 { return }

  id = reply.int_at("id")
  @alerts.push(Alert {
    id,
    required_approvals: @setting,
    is_queued: false,
    revisions: [first],
    approvals: [],
    deliveries: [],
  })
}

fn Model.revise(edit self, who: Int, at: Int, area: Str, step: Int) {
  has_lists = @has_lists(area)
  edit alert = @alerts[at]
  next = revision(alert.revisions.size + 1, @people[who], area, step)
  reply = post_edit(@people[who].client, alert.id, next.number - 1, next.text, area, next.headline)
  expect reply.status() == if has_lists and not alert.is_queued { 201 } else { 409 }
  if reply.status() != 201 { return }

  alert.required_approvals = alert.needs(@setting)
  expect reply.int_at("required_approvals") == alert.required_approvals
  alert.revisions.push(next)
  for edit approval in alert.approvals { approval.counts = false }
}

fn Model.approve(edit self, who: Int, at: Int) {
  edit alert = @alerts[at]
  (person, latest) = (@people[who], alert.latest())
  approver = email_of(person.name)
  is_last = alert.approvals.count(approval => approval.counts) + 1 >= alert.needs(@setting)
  lists = @lists.filter(list => list.area == latest.area)
  is_allowed = person.is_supervisor
    and not alert.is_queued
    and alert.revisions.all(written => written.author != approver)
    and not alert.approvals.any(given => given.counts and given.approver == approver)
    and not (is_last and lists.is_empty())

  reply = post_approval(person.client, alert.id, latest.number)
  if not is_allowed {
    expect reply.status() is 403 | 409
    return
  }

  alert.required_approvals = alert.needs(@setting)
  expect reply.status() == 201 and reply.int_at("required_approvals") == alert.required_approvals
  alert.approvals.push(Approval {
    revision: latest.number,
    approver,
    is_withdrawn: false,
    counts: true,
  })

  if is_last {
    alert.is_queued = true
    alert.deliveries = lists.map(list => Delivery { address: list.address, status: "sent" })
    wait(1s)  // The mail goes out in this time.
  }
}

fn Model.switch_role(edit self, who: Int) {
  edit person = @people[who]
  person.is_supervisor = not person.is_supervisor
  role = if person.is_supervisor { access.Role.supervisor } else { :author }
  expect give_role(@admin, id_of(person.client), role).status() == 204
  if person.is_supervisor { return }

  expect person.client.get("/me").status() == 401
  person.client = sign_in(person.name)
  for edit alert in @alerts {
    for edit approval in alert.approvals {
      if not alert.is_queued and approval.counts and approval.approver == email_of(person.name) {
        approval.is_withdrawn = true
        approval.counts = false
      }
    }
  }
}

fn Model.switch_list(edit self, area: Str, address: Str) {
  if @lists.find_where(list => list.area == area and list.address == address) is some(at) {
    expect @admin.delete("/lists/{@lists.remove(at).id}").status() == 204
  } else {
    @lists.push(SubscriberList { id: subscribe(@admin, area, address).int_at("id"), area, address })
  }
}

fn Model.restart(edit self, setting: Int) {
  restart_requiring(setting)
  @setting = setting
}

fn Model.expect_same(self, since: Checkpoint) {
  expect json.decode<Summaries>(@admin.get("/alerts").body).items
    == @alerts.reversed().map(alert => Summary {
      id: alert.id,
      revision: alert.latest().number,
      headline: alert.latest().headline,
      area: alert.latest().area,
      required_approvals: alert.needs(@setting),
      is_queued: alert.is_queued,
    })

  for alert in @alerts {
    expect json.decode<Alert>(@admin.get("/alerts/{alert.id}").body)
      == Alert { ..alert, required_approvals: alert.needs(@setting) }
  }

  for address in addresses {
    mailed = since.outgoing_calls("MAIL {address}")
      .map(mail => "{mail.header("subject")}: {mail.body.trim()}")
    approved = @alerts
      .filter(alert => alert.deliveries.any(sent => sent.address == address))
      .map(alert => "{alert.latest().headline}: {alert.latest().text}")
    expect mailed.sorted() == approved.sorted()
  }
}

test "the server agrees with a plain model of the desk" (seed: u64) {
  set_time_limit(5m)
  with_server(() => {
    admin = sign_in("admin")
    people = names.map(name => Person {
      name,
      client: hire(admin, name, :supervisor),
      is_supervisor: true,
    })

    var model = Model { admin, people }, rng = random.new(seed)
    for area in areas { model.switch_list(area, addresses[0]) }
    model.draft(0, areas[0], 0)

    since = checkpoint()
    for step in 1..=45 {
      (who, area) = (rng.below(names.size), areas[rng.below(areas.size)])
      recent = max(model.alerts.size - 1 - rng.below(2), 0)
      match rng.below(18) {
        0..=1 => model.draft(who, area, step)
        2..=3 => model.revise(who, recent, area, step)
        4..=5 => model.switch_role(who)
        6..=7 => model.switch_list(area, addresses[rng.below(addresses.size)])
        8..=9 => model.restart(1 + rng.below(3))
        else => model.approve(who, recent)
      }

      model.expect_same(since)
    }
  })
}
