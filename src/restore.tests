// A restored database has forgotten what was sent since its backup, and gives out the same ids
// again. The lists remember, and many drop a mail whose Message-ID they've seen.
import server/scenarios {
  PeerResponse, becomes_true, checkpoint, kill, move_clock, set_peer, start, wait,
}
import server/test_db
import ./desk {
  Team, commit, from_now, mailed, post_approval, post_draft, post_follow_up, river_list,
  second_river_list, sign_in_team, start_as_restored, wait_for_mailer, with_areas, with_team,
}

with scenarios

fn back_up() {
  commit("""
    do $$ declare name text; begin
      foreach name in array array['alert', 'revision', 'approval', 'delivery'] loop
        execute format('drop table if exists saved_%1$s; create table saved_%1$s as table %1$s', name);
      end loop;
    end $$
    """)
}

// Stops the server, and puts back the alerts of the last backup.
fn load_backup() {
  kill()
  commit("""
    do $$ declare name text; begin
      foreach name in array array['delivery', 'approval', 'revision', 'alert'] loop
        execute format('alter table %1$s disable trigger user; delete from %1$s', name);
      end loop;
      foreach name in array array['alert', 'revision', 'approval', 'delivery'] loop
        execute format('insert into %1$s table saved_%1$s; alter table %1$s enable trigger user', name);
      end loop;
      foreach name in array array['alert', 'approval', 'delivery'] loop
        execute format('select setval(''%1$s_id_seq'', coalesce(max(id), 0) + 1, false) from %1$s', name);
      end loop;
    end $$
    """)
}

// Returns the team, who have to sign in again.
fn restore() -> Team {
  load_backup()
  start_as_restored()
  sign_in_team()
}

test "a warning that was called off since the backup isn't mailed after a restore" {
  with_areas(before => {
    lists = [river_list, second_river_list]
    since = checkpoint()
    road = before.queue(post_draft(before.ann, "Road closed"))
    wait_for_mailer()
    set_peer("smtp", :down)
    a = before.queue(post_draft(before.ann, "Flood warning"))
    wait(1s)
    back_up()
    _ = before.queue(post_follow_up(before.ann, a, "All clear"))
    set_peer("smtp", :ok)
    wait(10s)

    team = restore()
    wait(2m)
    for list in lists { expect mailed(since, list) == ["Road closed", "All clear"] }
    shown = team.ann.get("/alerts/{a}")
    expect shown.text_at("state") == "current" and shown.int_at("undelivered") == 2
    expect team.statuses(a) == ["unknown", "unknown"] and team.statuses(road) == ["sent", "sent"]
    expect team.sam.post("/alerts/{a}/retry", "").int_at("retried") == 0

    _ = team.queue(post_follow_up(team.ann, a, "Still clear"))
    wait(10s)
    for list in lists {
      expect mailed(since, list) == ["Road closed", "All clear", "Still clear"]
    }
  })
}

test "only the first start after a restore gives up the waiting mail" {
  with_areas(before => {
    back_up()
    (team, since) = (restore(), checkpoint())
    set_peer("smtp", :down)
    b = team.queue(post_draft(team.ann, "B"))
    wait(1s)
    kill()
    start([])
    expect team.statuses(b) == ["waiting", "waiting"]

    set_peer("smtp", :ok)
    wait(1m)
    for list in [river_list, second_river_list] { expect mailed(since, list) == ["B"] }
  })
}

test "a restore leaves refused mail to be retried, and makes mail unknown even if it has expired" {
  with_team(before => {
    set_peer("smtp", :status(552))
    h = before.queue(post_draft(before.ann, "H"))
    expect becomes_true(10s, () => before.statuses(h) == ["refused"])
    set_peer("smtp", :down)
    j = before.queue(post_draft(before.ann, expires_at: from_now(5s)))
    back_up()
    wait(5s)

    since = checkpoint()
    set_peer("smtp", :ok)
    team = restore()
    wait(20s)
    expect mailed(since, river_list).is_empty()
    expect team.statuses(h) == ["refused"] and team.statuses(j) == ["unknown"]
    expect team.ann.get("/alerts/{j}").text_at("state") == "expired"

    expect team.sam.post("/alerts/{h}/retry", "").int_at("retried") == 1
    wait(20s)
    expect mailed(since, river_list) == ["H"]
  })
}

type Relay = works | is_down | stalls | defers | refuses

// Queues an alert, or a follow-up of the newest, while the relay is like that.
data Mailing { relay: Relay, follows_up: Bool, expires: Bool }

fn Mailing.play(self, team: Team) {
  response: PeerResponse = match @relay {
    :works => :ok
    :is_down => :down
    :stalls => :stall
    :defers => :status(451)
    :refuses => :status(552)
  }

  set_peer("smtp", response, optional: true)
  newest = team.ann.get("/alerts")
  _ = team.queue(
    if @follows_up and newest.int_at("items.size") > 0 {
      post_follow_up(team.ann, newest.int_at("items.0.id"), "All clear.")
    } else {
      post_draft(team.ann, expires_at: from_now(if @expires { 2s } else { 24h }))
    }
  )

  wait_for_mailer()
}

fn stored_statuses() -> List<Text> {
  test_db.rows("select status from delivery order by id").map(row => row[0] else panic("not null"))
}

test "after a restore nothing is mailed, and no mail is left looking as if it will go" (
  before: [Mailing; 4],
  after: [Mailing; 2],
) {
  with_team(team => {
    for mailing in before { mailing.play(team) }
    back_up()
    for mailing in after { mailing.play(team) }

    load_backup()
    (saved, since) = (stored_statuses(), checkpoint())
    set_peer("smtp", :ok, optional: true)
    start_as_restored()
    expect stored_statuses()
      == saved.map(status => if status is "waiting" | "sending" { "unknown" } else { copy status })

    move_clock(10m)  // Any wait or lease is over by then.
    wait(10s)
    expect since.outgoing_calls("MAIL").is_empty()
  })
}

// Approves a draft, and returns the Message-ID of its mail.
fn approve_and_mail(team: Team, id: Int) -> Text {
  since = checkpoint()
  for supervisor in [team.sam, team.sue] { expect post_approval(supervisor, id, 1).status() == 201 }
  wait_for_mailer()
  [mail] = since.outgoing_calls("MAIL {river_list}") else panic("the list gets one mail")
  mail.header("message-id")
}

test "a new alert after a restore doesn't look like a repeat of one that the restore forgot" {
  with_team(team => {
    back_up()
    forgotten = approve_and_mail(team, post_draft(team.ann, "Leave now.").int_at("id"))
    load_backup()
    start([])
    expect approve_and_mail(team, post_draft(team.ann, "Boil water.").int_at("id")) != forgotten
  })
}

type Step = drafts | approves_oldest | approves_newest | backs_up | restores

// Unlike an id, `step` is never given out again.
data Draft { id: Int, step: Int }

fn expect_one_message_id_for_each_alert(steps: [Step]) {
  with_team(team => {
    var drafts = List<Draft>(), saved = List<Draft>(), mailed = List<(Draft, Text)>()
    back_up()
    for step, action in steps {
      match action {
        :drafts => drafts.push(Draft { id: post_draft(team.ann, "Leave now.").int_at("id"), step })
        :approves_oldest | :approves_newest => if not drafts.is_empty() {
          draft = drafts.remove(if action is :approves_oldest { 0 } else { drafts.size - 1 })
          message_id = approve_and_mail(team, draft.id)
          for (earlier, its_id) in mailed { expect (its_id == message_id) == (earlier == draft) }
          mailed.push((draft, message_id))
        }
        :backs_up => {
          back_up()
          saved = copy drafts
        }
        :restores => {
          load_backup()
          start([])
          drafts = copy saved
        }
      }
    }
  })
}

test "two mails to a list share a Message-ID exactly if they're the same alert" (
  before: List<Step>,
  after: List<Step>,
) {
  // These make sure that a restore forgets a mail, and that another follows it.
  middle: List<Step> = [:drafts, :drafts, :backs_up, :approves_oldest, :restores]
  expect_one_message_id_for_each_alert(
    before.first_items(4) + middle + after.first_items(4) + [:approves_newest, :approves_oldest]
  )
}
