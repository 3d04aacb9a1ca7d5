// Runs a day at the desk on both the server and a plain model, which is written from SPEC.md and
// NOTES.md and shares no code with it. After each step, they have to show and have mailed the same.
import json { Json }
import random
import server/scenarios { Checkpoint, TestClient, checkpoint, kill, move_clock, set_peer, wait }
import ./desk {
  email_of, give_role, hire, id_of, post_approval, post_copy, refusal_of, restart_requiring,
  sign_in, start_as_restored, subscribe, wait_for_mailer, with_server,
}
import ./access

with scenarios

const names: List<Text> = ["ann", "sam", "sue", "sid"]
const areas: List<Text> = ["Riverside", "Hilltop"]
const addresses: List<Text> = ["one@lists.example", "two@lists.example"]

// The names of the fields are those that the routes show.
data Revision is Json {
  number: Int,
  headline: Text,
  area: Text,
  text: Text,
  expires_at: Moment?,
  author: Text,
}

data Approval is Json { revision: Int, approver: Text, is_withdrawn: Bool, counts: Bool }
data Delivery is Json { address: Text, status: Text }

data Alert is Json {
  id: Int,
  required_approvals: Int,
  is_queued: Bool,
  follows: Int? = none,
  copied_from: Int? = none,
  superseded_by: Int? = none,
  revisions: List<Revision>,
  approvals: List<Approval>,
  deliveries: List<Delivery>,
}

data Summary is Json {
  id: Int,
  revision: Int,
  headline: Text,
  area: Text,
  required_approvals: Int,
  is_queued: Bool,
  state: Text,
  follows: Int?,
  copied_from: Int?,
  superseded_by: Int?,
  expires_at: Moment?,
  undelivered: Int,
}

data Summaries is Json { items: List<Summary> }

data Person { name: Text, client: TestClient, is_supervisor: Bool }
data SubscriberList { id: Int, area: Text, address: Text }

// Each of `alerts` has its own number of required approvals, which may be less than it shows.
// `original_writers` has, for each copy's id, those who wrote its words before they were copied.
data Model {
  admin: TestClient,
  people: List<Person>,
  setting: Int = 2,
  lists: List<SubscriberList> = [],
  alerts: List<Alert> = [],
  original_writers: Map<Int, List<Text>> = Map(),
  is_relay_down: Bool = false,
}

fn Alert.latest(self) -> Revision { @revisions[@revisions.size - 1] }

fn Alert.needs(self, setting: Int) -> Int {
  if @is_queued { @required_approvals } else { max(@required_approvals, setting) }
}

fn now() -> Moment { Moment.from_ms(checkpoint().at) }

fn Alert.state(self) -> Text {
  if @superseded_by is not none { return "superseded" }
  if @latest().expires_at is some(at) and at <= now() { return "expired" }
  if @is_queued { "current" } else { "draft" }
}

fn Alert.end_waiting(edit self, status: Str) {
  for edit delivery in @deliveries {
    if delivery.status == "waiting" { delivery.status = status }
  }
}

// No two steps write the same words. A third of them expire, once the clock has skipped a day.
fn revision(number: Int, author: Person, area: Str, step: Int) -> Revision {
  Revision {
    number,
    headline: "Headline {step}",
    area,
    text: "Text {step}",
    expires_at: if step % 3 == 2 { now() + 12h } else { none },
    author: email_of(author.name),
  }
}

fn Revision.words(self) -> json.Writer {
  body = json.object().put("headline", @headline).put("text", @text)
  if @expires_at is some(at) { body.put("expires_at", at) } else { body }
}

fn Model.has_lists(self, area: Str) -> Bool { @lists.any(list => list.area == area) }

fn Model.draft(edit self, who: Int, area: Str, step: Int) {
  first = revision(1, @people[who], area, step)
  reply = @people[who].client.post("/alerts", first.words().put("area", area).finish())
  expect reply.status() == if @has_lists(area) { 201 } else { 409 }
  if reply.status() == 201 { @add(reply.int_at("id"), first, follows: none) }
}

fn Model.follow_up(edit self, who: Int, at: Int, step: Int) {
  earlier = @alerts[at]
  first = revision(1, @people[who], earlier.latest().area, step)
  reply = @people[who].client.post("/alerts/{earlier.id}/follow-ups", first.words().finish())
  is_allowed = earlier.is_queued and earlier.state() != "superseded" and @has_lists(first.area)
  expect reply.status() == if is_allowed { 201 } else { 409 }
  if is_allowed { @add(reply.int_at("id"), first, follows: earlier.id) }
}

fn Model.writers(self, alert: Alert) -> List<Text> {
  alert.revisions.map(written => copy written.author) + (@original_writers.get(alert.id) else [])
}

fn Model.copy_to(edit self, who: Int, at: Int, area: Str) {
  original = @alerts[at]
  reply = post_copy(@people[who].client, original.id, area)
  if original.state() is "superseded" | "expired" {
    expect refusal_of(reply) == "409 {original.state()}"
  } else if area == original.latest().area {
    expect refusal_of(reply) == "409 same_area"
  } else if not @has_lists(area) {
    expect refusal_of(reply) == "409 no_lists"
  } else {
    expect reply.status() == 201
    first = Revision { ..original.latest(), number: 1, area, author: email_of(@people[who].name) }
    @original_writers[reply.int_at("id")] = @writers(original)
    @add(reply.int_at("id"), first, follows: none, copied_from: original.id)
  }
}

fn Model.add(edit self, id: Int, first: Revision, follows: Int?, copied_from: Int? = none) {
  @alerts.push(Alert {
    id,
    required_approvals: @setting,
    is_queued: false,
    follows,
    copied_from,
    revisions: [first],
    approvals: [],
    deliveries: [],
  })
}

fn Model.revise(edit self, who: Int, at: Int, area: Str, step: Int) {
  has_lists = @has_lists(area)
  edit alert = @alerts[at]
  next = revision(alert.revisions.size + 1, @people[who], area, step)
  body = next.words().put("area", area).put("replaces_revision", next.number - 1)
  reply = @people[who].client.post("/alerts/{alert.id}/revisions", body.finish())
  is_allowed = has_lists
    and not alert.is_queued
    and alert.state() != "superseded"
    and (alert.follows is none or area == alert.latest().area)
  expect reply.status() == if is_allowed { 201 } else { 409 }
  if reply.status() != 201 { return }

  alert.required_approvals = alert.needs(@setting)
  expect reply.int_at("required_approvals") == alert.required_approvals
  alert.revisions.push(next)
  for edit approval in alert.approvals { approval.counts = false }
}

fn Model.approve(edit self, who: Int, at: Int) {
  writers = @writers(@alerts[at])
  edit alert = @alerts[at]
  (person, latest) = (@people[who], alert.latest())
  approver = email_of(person.name)
  is_last = alert.approvals.count(approval => approval.counts) + 1 >= alert.needs(@setting)
  lists = @lists.filter(list => list.area == latest.area)
  is_allowed = person.is_supervisor
    and alert.state() == "draft"
    and not writers.has(approver)
    and not alert.approvals.any(given => given.counts and given.approver == approver)
    and not (is_last and lists.is_empty())

  reply = post_approval(person.client, alert.id, latest.number)
  if not is_allowed {
    expect reply.status() is 403 | 409
    return
  }

  alert.required_approvals = alert.needs(@setting)
  expect reply.status() == 201 and reply.int_at("required_approvals") == alert.required_approvals
  alert.approvals.push(Approval {
    revision: latest.number,
    approver,
    is_withdrawn: false,
    counts: true,
  })

  if is_last {
    alert.is_queued = true
    status = if @is_relay_down { "waiting" } else { "sent" }
    alert.deliveries = lists.map(list => Delivery { address: list.address, status })
    if alert.follows is some(earlier_id) { @supersede(earlier_id, alert.id) }
    wait_for_mailer()
  }
}

fn Model.supersede(edit self, earlier_id: Int, winner_id: Int) {
  for edit alert in @alerts {
    if alert.id == earlier_id or (alert.follows == earlier_id and alert.id != winner_id) {
      alert.superseded_by = winner_id
      alert.end_waiting("superseded")
    }
  }
}

// Makes all of the waiting mail due, and lets it be tried.
fn skip(time: Duration) {
  // A try that ended after the jump would put its mail off from the new time.
  wait(1s)
  move_clock(time)
  wait(3s)
}

fn Model.sign_in_again(edit self) {
  @admin = sign_in("admin")
  for edit person in @people { person.client = sign_in(person.name) }
}

fn Model.skip_a_day(edit self) {
  skip(24h)
  @sign_in_again()
  for edit alert in @alerts {
    if alert.state() == "expired" { alert.end_waiting("expired") }
  }
}

fn Model.switch_relay(edit self) {
  @is_relay_down = not @is_relay_down
  set_peer("smtp", if @is_relay_down { :down } else { :ok }, optional: true)
  if @is_relay_down { return }

  skip(5m)
  for edit alert in @alerts { alert.end_waiting("sent") }
}

fn Model.switch_role(edit self, who: Int) {
  edit person = @people[who]
  person.is_supervisor = not person.is_supervisor
  role = if person.is_supervisor { access.Role.supervisor } else { :author }
  expect give_role(@admin, id_of(person.client), role).status() == 204
  if person.is_supervisor { return }

  expect person.client.get("/me").status() == 401
  person.client = sign_in(person.name)
  for edit alert in @alerts {
    for edit approval in alert.approvals {
      if not alert.is_queued and approval.counts and approval.approver == email_of(person.name) {
        approval.is_withdrawn = true
        approval.counts = false
      }
    }
  }
}

fn Model.switch_list(edit self, area: Str, address: Str) {
  if @lists.find_where(list => list.area == area and list.address == address) is some(at) {
    expect @admin.delete("/lists/{@lists.remove(at).id}").status() == 204
    if @is_relay_down { skip(5m) }
    for edit alert in @alerts {
      if alert.latest().area != area { continue }
      for edit delivery in alert.deliveries {
        if delivery == Delivery { address, status: "waiting" } { delivery.status = "canceled" }
      }
    }
  } else {
    @lists.push(SubscriberList { id: subscribe(@admin, area, address).int_at("id"), area, address })
  }
}

fn Model.restart(edit self, setting: Int) {
  restart_requiring(setting)
  @setting = setting
}

// As with a backup that was taken just now.
fn Model.restore(edit self) {
  kill()
  start_as_restored()
  @sign_in_again()
  for edit alert in @alerts { alert.end_waiting("unknown") }
}

fn Model.expect_same(self, since: Checkpoint) {
  expect json.decode<Summaries>(@admin.get("/alerts").body).items
    == @alerts.reversed().map(alert => Summary {
      id: alert.id,
      revision: alert.latest().number,
      headline: alert.latest().headline,
      area: alert.latest().area,
      required_approvals: alert.needs(@setting),
      is_queued: alert.is_queued,
      state: alert.state(),
      follows: alert.follows,
      copied_from: alert.copied_from,
      superseded_by: alert.superseded_by,
      expires_at: alert.latest().expires_at,
      undelivered: alert.deliveries.count(
        delivery => delivery.status is not "sent" | "superseded" | "canceled"
      ),
    })

  for alert in @alerts {
    expect json.decode<Alert>(@admin.get("/alerts/{alert.id}").body)
      == Alert { ..alert, required_approvals: alert.needs(@setting) }
  }

  for address in addresses {
    mailed = since.outgoing_calls("MAIL {address}")
      .map(mail => "{mail.header("subject")}: {mail.body.trim()}")
    approved = @alerts
      .filter(alert => alert.deliveries.has(Delivery { address, status: "sent" }))
      .map(alert => "{alert.latest().headline}: {alert.latest().text}")
    expect mailed.sorted() == approved.sorted()
  }
}

test "the server agrees with a plain model of the desk" (seed: u64) {
  set_time_limit(5m)
  with_server(() => {
    admin = sign_in("admin")
    people = names.map(name => Person {
      name,
      client: hire(admin, name, :supervisor),
      is_supervisor: true,
    })

    var model = Model { admin, people }, rng = random.new(seed)
    for area in areas { model.switch_list(area, addresses[0]) }
    model.draft(0, areas[0], 0)

    since = checkpoint()
    if seed % 2 == 0 { model.switch_relay() }
    for step in 1..=70 {
      (who, area) = (rng.below(names.size), areas[rng.below(areas.size)])
      recent = max(model.alerts.size - 1 - rng.below(2), 0)
      match rng.below(33) {
        0..=1 => model.draft(who, area, step)
        2..=3 => model.revise(who, recent, area, step)
        4..=5 => model.switch_role(who)
        6..=7 => model.switch_list(area, addresses[rng.below(addresses.size)])
        8..=9 => model.restart(1 + rng.below(3))
        10..=13 => model.follow_up(
          who,
          model.alerts.find_last_where(alert => alert.is_queued) else recent,
          step,
        )
        14 => model.follow_up(who, rng.below(model.alerts.size), step)
        15 => model.skip_a_day()
        16 => model.switch_relay()
        17..=18 => model.copy_to(who, recent, area)
        19 => model.copy_to(who, rng.below(model.alerts.size), area)
        20 => model.restore()
        else => model.approve(who, recent)
      }

      model.expect_same(since)
    }
  })
}
