// A restored database gives out the same ids again, but the lists remember what they were sent.
// Many lists and mailboxes drop a mail whose Message-ID they've seen.
import sql
import server/db { Db }
import server/scenarios { becomes_true, checkpoint, kill, start, wait }
import server/test_db
import ./desk { Team, post_approval, post_draft, river_list, with_team }

with scenarios

fn commit(statement: sql.Statement) {
  with db.Pool = db.new_pool(), Db = test_db.of_scene() {
    db.transaction(tx => tx.execute(statement))
  }
}

fn back_up() {
  commit("""
    do $$ declare name text; begin
      foreach name in array array['alert', 'revision', 'approval', 'delivery'] loop
        execute format('drop table if exists saved_%1$s; create table saved_%1$s as table %1$s', name);
      end loop;
    end $$
    """)
}

fn restore() {
  kill()
  commit("""
    do $$ declare name text; begin
      foreach name in array array['delivery', 'approval', 'revision', 'alert'] loop
        execute format('alter table %1$s disable trigger user; delete from %1$s', name);
      end loop;
      foreach name in array array['alert', 'revision', 'approval', 'delivery'] loop
        execute format('insert into %1$s table saved_%1$s; alter table %1$s enable trigger user', name);
      end loop;
      foreach name in array array['alert', 'approval', 'delivery'] loop
        execute format('select setval(''%1$s_id_seq'', coalesce(max(id), 0) + 1, false) from %1$s', name);
      end loop;
    end $$
    """)
  start([])
}

// Approves a draft, and returns the Message-ID of its mail.
fn approve_and_mail(team: Team, id: Int) -> Text {
  since = checkpoint()
  for supervisor in [team.sam, team.sue] { expect post_approval(supervisor, id, 1).status() == 201 }
  wait(1s)  // The mail goes out in this time.
  [mail] = since.outgoing_calls("MAIL {river_list}") else panic("the list gets one mail")
  mail.header("message-id")
}

test "a new alert after a restore doesn't look like a repeat of one that the restore forgot" {
  with_team(team => {
    back_up()
    forgotten = approve_and_mail(team, post_draft(team.ann, "Leave now.").int_at("id"))
    restore()
    expect approve_and_mail(team, post_draft(team.ann, "Boil water.").int_at("id")) != forgotten
  })
}

type Step = drafts | approves_oldest | approves_newest | backs_up | restores

// Unlike an id, `step` is never given out again.
data Draft { id: Int, step: Int }

fn expect_one_message_id_for_each_alert(steps: [Step]) {
  with_team(team => {
    var drafts = List<Draft>(), saved = List<Draft>(), mailed = List<(Draft, Text)>()
    back_up()
    for step, action in steps {
      match action {
        :drafts => drafts.push(Draft { id: post_draft(team.ann, "Leave now.").int_at("id"), step })
        :approves_oldest | :approves_newest => if not drafts.is_empty() {
          draft = drafts.remove(if action is :approves_oldest { 0 } else { drafts.size - 1 })
          message_id = approve_and_mail(team, draft.id)
          for (earlier, its_id) in mailed { expect (its_id == message_id) == (earlier == draft) }
          mailed.push((draft, message_id))
        }
        :backs_up => {
          back_up()
          saved = copy drafts
        }
        :restores => {
          restore()
          drafts = copy saved
        }
      }
    }
  })
}

test "two mails to a list share a Message-ID exactly if they're the same alert" (
  before: List<Step>,
  after: List<Step>,
) {
  // These make sure that a restore forgets a mail, and that another follows it.
  middle: List<Step> = [:drafts, :drafts, :backs_up, :approves_oldest, :restores]
  expect_one_message_id_for_each_alert(
    before.first_items(4) + middle + after.first_items(4) + [:approves_newest, :approves_oldest]
  )
}
