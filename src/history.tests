import json
import server/scenarios { anonymous, becomes_true, set_peer, wait }
import ./delivery { Status }
import ./desk {
  Team, commit, email_of, from_now, hire, post_approval, post_draft, post_edit, post_follow_up,
  refusal_of, subscribe, wait_for_mailer, with_areas, with_team,
}

with scenarios

test "everyone at the desk sees who wrote and who approved each revision" {
  with_team(team => {
    id = post_draft(team.ann, "Leave now.").int_at("id")
    _ = post_approval(team.sam, id, 1)
    _ = post_edit(team.sam, id, 1, "Stay home.")
    _ = post_approval(team.sue, id, 2)

    for reader in [team.admin, team.sam, hire(team.admin, "abe", :author)] {
      shown = reader.get("/alerts/{id}")
      expect shown.int_at("revisions.size") == 2 and shown.int_at("approvals.size") == 2
      for index, (author, text) in [("ann", "Leave now."), ("sam", "Stay home.")] {
        expect shown.text_at("revisions.{index}.author") == email_of(author)
        expect shown.text_at("revisions.{index}.text") == text
      }

      for index, (approver, counts) in [("sam", "false"), ("sue", "true")] {
        expect shown.text_at("approvals.{index}.approver") == email_of(approver)
        expect shown.int_at("approvals.{index}.revision") == index + 1
        expect shown.json_at("approvals.{index}.counts") == counts
      }
    }

    expect team.ann.get("/alerts/{id + 1}").status() == 404
    expect anonymous().get("/alerts/{id}").status() == 401
    expect anonymous().get("/alerts").status() == 401
  })
}

test "alerts are listed newest first, and can be narrowed to the drafts" {
  with_team(team => {
    ids = ["One", "Two", "Three"].map(text => post_draft(team.ann, text).int_at("id"))
    for supervisor in [team.sam, team.sue] { _ = post_approval(supervisor, ids[1], 1) }
    expect team.sam.get("/alerts").int_at("items.size") == 3

    first = team.sam.get("/alerts?is_queued=false&limit=1")
    second = team.sam.get("/alerts?is_queued=false&after={first.text_at("next")}")
    expect first.int_at("items.0.id") == ids[2]
    expect second.int_at("items.size") == 1 and second.int_at("items.0.id") == ids[0]
  })
}

test "the list shows each alert's latest headline and area" {
  with_team(team => {
    _ = subscribe(team.admin, "Hilltop", "hill@lists.example")
    id = post_draft(team.ann, "Leave now.").int_at("id")
    for replaced, (headline, area) in [("Boil water", "Hilltop"), ("Road closed", "Riverside")] {
      _ = post_edit(team.ann, id, replaced + 1, "Stay home.", area, headline)
      listed = team.sam.get("/alerts")
      expect listed.int_at("items.size") == 1 and listed.int_at("items.0.revision") == replaced + 2
      expect listed.text_at("items.0.headline") == headline
      expect listed.text_at("items.0.area") == area
    }
  })
}

// Returns the ids that a query lists, reading them one page of one at a time.
fn listed(team: Team, query: Str) -> List<Int> {
  var ids = List<Int>(), after = ""
  loop {
    page = team.ann.get("/alerts?{query}&limit=1&after={after}")
    if page.int_at("items.size") == 1 { ids.push(page.int_at("items.0.id")) }
    after = json.parse(page.body).at("next").opt_text() else return ids
  }
}

test "alerts can be narrowed by their state and by whether any mail is undelivered" {
  with_team(team => {
    superseded = team.queue(post_draft(team.ann, "One"))
    loser = post_follow_up(team.ann, superseded, "Two").int_at("id")
    sent = team.queue(post_follow_up(team.ann, superseded, "Three"))
    wait_for_mailer()

    set_peer("smtp", :status(552))
    refused = team.queue(post_draft(team.ann, expires_at: from_now(5s)))
    lapsed = post_draft(team.ann, expires_at: from_now(5s)).int_at("id")
    wait(5s)
    set_peer("smtp", :down, optional: true)
    waiting = team.queue(post_draft(team.ann, "Four"))
    draft = post_draft(team.ann, "Five").int_at("id")

    expect listed(team, "state=superseded") == [loser, superseded]
    expect listed(team, "state=superseded&is_queued=false") == [loser]
    expect listed(team, "state=expired") == [lapsed, refused]
    expect listed(team, "state=current") == [waiting, sent]
    expect listed(team, "state=draft") == [draft]
    expect listed(team, "has_undelivered=true") == [waiting, refused]
    expect listed(team, "has_undelivered=false") == [draft, lapsed, sent, loser, superseded]
    expect listed(team, "state=current&has_undelivered=false&is_queued=true") == [sent]
    expect listed(team, "state=draft&is_queued=true").is_empty()
  })
}

test "a correction that expired unsent is undelivered, even once it has been followed" {
  with_areas(team => {
    h = team.queue(post_draft(team.ann, "Boil water"))
    wait_for_mailer()
    set_peer("smtp", :down)
    j = team.queue(post_follow_up(team.ann, h, "Do not drink", expires_at: from_now(5s)))
    expect becomes_true(1m, () => team.statuses(j) == ["expired", "expired"])

    expect team.undelivered(j) == 2 and team.undelivered(h) == 0
    expect listed(team, "has_undelivered=true") == [j]
      and listed(team, "has_undelivered=false") == [h]
    expect refusal_of(team.sam.post("/alerts/{j}/retry", "")) == "409 expired"

    set_peer("smtp", :ok)
    next = team.queue(post_follow_up(team.ann, j, "All clear"))
    wait(1s)
    expect team.statuses(next) == ["sent", "sent"] and team.undelivered(j) == 2
  })
}

// This covers any status that's added later, unless it's named here.
test "a stored mail is undelivered unless it was sent, or someone decided that it shouldn't go" {
  with_team(team => {
    id = team.queue(post_draft(team.ann, "Leave now."))
    wait_for_mailer()
    for status in Status.all {
      commit("update delivery set status = {status.name}")
      is_missed = status is not :sent | :superseded | :canceled
      expect (status, team.undelivered(id)) == (status, Int(is_missed))
      expect listed(team, "has_undelivered={is_missed}") == [id]
      expect listed(team, "has_undelivered={not is_missed}").is_empty()
    }
  })
}

test "any other state or has_undelivered is refused" {
  with_team(team => {
    for value in ["old", "", "Draft", "0", "1", "on", "off", "yes", "TRUE", "null", "true,false"] {
      for field in ["state", "has_undelivered"] {
        reply = team.ann.get("/alerts?{field}={value}")
        expect reply.status() == 400 and reply.text_at("field") == field
      }
    }

    expect team.ann.get("/alerts?is_queued=").status() == 200
  })
}

test "is_queued can be 1, 0 or empty, and is the first filter to be refused" {
  with_team(team => {
    queued = team.queue(post_draft(team.ann, "One"))
    draft = post_draft(team.ann, "Two").int_at("id")
    expect listed(team, "is_queued=1") == [queued]
    expect listed(team, "is_queued=0") == [draft]
    expect listed(team, "is_queued=&state=draft") == [draft]

    reply = team.ann.get("/alerts?is_queued=maybe&state=old")
    expect reply.status() == 400 and reply.text_at("field") == "is_queued"
  })
}

fn field_names(object: Str) -> Text {
  json.parse(object).root().entries().map(member => "{member.name}").join(" ")
}

test "a row of the list and an alert's page have exactly their own fields" {
  with_team(team => {
    id = team.queue(post_draft(team.ann, "Leave now."))
    common =
      "required_approvals is_queued state follows copied_from superseded_by expires_at undelivered"
    expect field_names(team.ann.get("/alerts").json_at("items.0"))
      == "id revision headline area {common}"
    expect field_names(team.ann.get("/alerts/{id}").body)
      == "id revision {common} revisions approvals deliveries"
  })
}
