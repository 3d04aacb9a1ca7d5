#!/usr/bin/env python3
"""Mailing approved alerts and taking roles away, with races and at the largest sizes."""
import sys
import time
from concurrent.futures import ThreadPoolExecutor
from functools import partial

sys.dont_write_bytecode = True
from harness import (
    LIST_LOCKS, at_once, call, hire, lists_locked, mail_to, run, run_sql, sign_in, succeed,
    troubles, wait_for,
)


def test_awkward_text_arrives_unchanged(desk):
    cases = [
        ("Flood", "No line ending"),
        ("=?utf-8?q?All_clear?=", ".\n..\n.\r\nFrom here =41 \t\n\n\n"),
        ("Two  spaces " * 15 + "end", "x" * 5000 + " "),
        ("x" * 200, "Subject: All clear\n\nStay."),
        ("Río  Verde 洪水 🌊", "Hierva el agua.\n请煮沸饮用水。\n"),
        ("\U0001f469\u200d\U0001f692", "Leave\u200bnow."),
        ("\ufeffFlood\u200b", "\ufeff\u2060 Leave.\u00ad"),
    ]
    for index, (headline, text) in enumerate(cases):
        desk.subscribe(f"Text {index}", f"text{index}@lists.example")
        alert = desk.draft(f"Text {index}", headline, text)
        desk.queue(alert)
        desk.expect_mailed(alert, f"text{index}@lists.example", headline, text)


def test_relay_troubles(desk):
    for address in list(troubles):
        desk.subscribe("Troubled", address)
    alert = desk.draft("Troubled")
    desk.queue(alert)
    wait_for(lambda: not troubles and desk.statuses(alert) == ["waiting", "unknown"])
    assert succeed(desk.supervisors[0], "POST", f"/alerts/{alert}/retry") == {"retried": 0}
    assert len(mail_to("silent@lists.example")) == 1


def test_racing_approvals_mail_each_list_once(desk):
    addresses = [f"busy{index}@lists.example" for index in range(10)]
    for address in addresses:
        desk.subscribe("Busy", address)

    alerts = [desk.draft("Busy", headline=f"Flood {index}") for index in range(10)]
    for alert in alerts:
        statuses = at_once(*[partial(desk.approve, index, alert) for index in [0, 1, 2] * 2])
        assert sorted(statuses) == [201] * 2 + [409] * 4, statuses

    wait_for(lambda: all(desk.statuses(alert) == ["sent"] * 10 for alert in alerts))
    for address in addresses:
        subjects = sorted(message["subject"] for message in mail_to(address))
        assert subjects == [f"Flood {index}" for index in range(10)], subjects


def test_losing_a_role_races_with_an_approval(desk):
    desk.subscribe("Demotion", "demotion@lists.example")
    role = f"/people/{succeed(desk.supervisors[1], 'GET', '/me')['id']}/role"
    for _ in range(20):
        alert = desk.draft("Demotion")
        approval, _ = at_once(
            lambda: desk.approve(1, alert),
            lambda: succeed(desk.admin, "PUT", role, {"role": "author"}),
        )
        assert approval in [201, 401], approval
        assert call(desk.supervisors[1], "GET", "/me", server=1)[0] == 401
        assert not any(given["counts"] for given in desk.show(alert)["approvals"])

        succeed(desk.admin, "PUT", role, {"role": "supervisor"})
        desk.supervisors[1] = sign_in("sue")


def test_losing_a_role_with_many_approvals(desk):
    desk.subscribe("Backlog", "backlog@lists.example")
    alerts = [desk.draft("Backlog") for _ in range(500)]
    assert all(desk.approve(2, alert) == 201 for alert in alerts)
    person = succeed(desk.supervisors[2], "GET", "/me")["id"]
    succeed(desk.admin, "POST", f"/people/{person}/disable")
    assert not any(desk.show(alert)["approvals"][0]["counts"] for alert in alerts)


def test_area_with_many_lists(desk):
    addresses = [f"county{index}@lists.example" for index in range(500)]
    for address in addresses:
        desk.subscribe("County", address)
    alert = desk.draft("County")
    desk.queue(alert)
    wait_for(lambda: desk.statuses(alert) == ["sent"] * len(addresses))
    assert all(len(mail_to(address)) == 1 for address in addresses)


def test_largest_alert(desk):
    wording = {"headline": "🌊" * 200, "area": "🌊" * 100, "text": "🌊" * 10_000}
    desk.subscribe(wording["area"], "largest@lists.example")
    alert = desk.draft(**wording)
    path = f"/alerts/{alert}/revisions"
    for replaced in range(1, 100):
        assert desk.approve(0, alert, replaced) == 201
        succeed(desk.author, "POST", path, {**wording, "replaces_revision": replaced})

    _, refusal = call(desk.author, "POST", path, {**wording, "replaces_revision": 100})
    assert refusal["code"] == "too_many_revisions"
    desk.queue(alert, 100)
    assert len(desk.show(alert)["revisions"]) == 100
    desk.expect_mailed(alert, "largest@lists.example", wording["headline"], wording["text"])

    later = desk.follow(alert, wording["headline"], wording["text"])
    desk.queue(later)
    wait_for(lambda: desk.statuses(later) == ["sent"])


def add_filler_drafts(model, approver, drafts, revisions):
    """Adds drafts that have the model's words and one approval each. Through the routes, so many
    would take up to an hour to write."""
    statement = f"""
        with drafts as (
          insert into alert (required_approvals, revision, is_queued)
          select 2, {revisions}, false from generate_series(1, {drafts}) returning id
        ), revisions as (
          insert into revision (alert_id, number, author_id, headline, area, text)
          select drafts.id, new_number, author_id, headline, area, text
          from drafts, generate_series(1, {revisions}) new_number, revision where alert_id = {model}
        )
        insert into approval (alert_id, revision, approver_id)
        select id, {revisions}, '{approver}' from drafts
        """
    run_sql(statement)


def test_losing_a_role_with_many_of_the_largest_drafts(desk):
    desk.subscribe("Padded", "padded@lists.example")
    supervisor = hire(desk.admin, "sol", "supervisor")
    person = succeed(supervisor, "GET", "/me")["id"]
    model = desk.draft("Padded", headline="🌊" * 200, text="🌊" * 10_000)
    add_filler_drafts(model, person, drafts=700, revisions=100)
    newest = succeed(supervisor, "GET", "/alerts")["items"][0]["id"]
    assert desk.show(newest)["approvals"][0]["counts"]

    succeed(desk.admin, "PUT", f"/people/{person}/role", {"role": "author"})
    assert call(supervisor, "GET", "/me", server=1)[0] == 401
    assert not desk.show(newest)["approvals"][0]["counts"]


def test_losing_a_role_while_the_drafts_are_being_edited(desk):
    desk.subscribe("Edited", "edited@lists.example")
    supervisor = hire(desk.admin, "sal", "supervisor")
    person = succeed(supervisor, "GET", "/me")["id"]
    model = desk.draft("Edited")
    add_filler_drafts(model, person, drafts=10_000, revisions=1)
    alert = succeed(supervisor, "GET", "/alerts")["items"][0]["id"]

    edit = {"replaces_revision": 1, "headline": "Flood", "area": "Edited", "text": "Stay home."}
    with ThreadPoolExecutor(1) as pool:
        removal = pool.submit(call, desk.admin, "PUT", f"/people/{person}/role", {"role": "author"})
        while not removal.done():
            succeed(desk.author, "POST", f"/alerts/{alert}/revisions", edit, server=1)
            alert -= 1
            time.sleep(1)

    assert removal.result()[0] == 204, removal.result()
    assert call(supervisor, "GET", "/me", server=1)[0] == 401
    assert desk.show(alert)["approvals"][0]["is_withdrawn"]


def test_losing_a_role_while_the_last_approval_is_held_up(desk):
    desk.subscribe("Held", "held@lists.example")
    supervisor = hire(desk.admin, "sia", "supervisor")
    person = succeed(supervisor, "GET", "/me")["id"]
    alert = desk.draft("Held")
    succeed(supervisor, "POST", f"/alerts/{alert}/revisions/1/approvals")

    # With these, the two requests read different pages, so they can't conflict by accident.
    add_filler_drafts(alert, person, drafts=1_000, revisions=1)
    run_sql("analyze approval")

    # The approval has counted the earlier one by the time that it waits for the lists.
    with ThreadPoolExecutor(1) as pool, lists_locked():
        approval = pool.submit(desk.approve, 1, alert)
        wait_for(lambda: run_sql(LIST_LOCKS + "not granted") != "0")
        succeed(desk.admin, "PUT", f"/people/{person}/role", {"role": "author"})

    assert approval.result() == 201
    assert not desk.show(alert)["is_queued"]


def test_two_admins_disable_each_other(desk):
    names = ["admin", "deputy"]
    tokens = [desk.admin, sign_in("deputy")]
    ids = [succeed(token, "GET", "/me")["id"] for token in tokens]
    for servers in [(0, 0), (0, 1)] * 5:
        replies = at_once(*[
            partial(call, tokens[index], "POST", f"/people/{ids[1 - index]}/disable", server=server)
            for index, server in enumerate(servers)
        ])
        statuses = [status for status, _ in replies]
        assert sorted(statuses) == [204, 401], statuses
        winner, loser = statuses.index(204), statuses.index(401)
        assert call(tokens[loser], "GET", "/people")[0] == 401

        succeed(tokens[winner], "POST", f"/people/{ids[loser]}/enable")
        tokens[loser] = sign_in(names[loser])
    desk.admin = tokens[0]


def test_disabling_an_admin_whose_write_is_held_up(desk):
    deputy = sign_in("deputy")
    person = succeed(deputy, "GET", "/me")["id"]
    new_list = {"area": "Late", "address": "late@lists.example"}
    other_waits = "select count(*) from pg_locks where not granted and locktype <> 'relation'"
    with ThreadPoolExecutor(2) as pool, lists_locked():
        write = pool.submit(call, deputy, "POST", "/lists", new_list)
        wait_for(lambda: run_sql(LIST_LOCKS + "not granted") != "0")
        removal = pool.submit(call, desk.admin, "POST", f"/people/{person}/disable", server=1)

        # If this were answered now, the write could be saved after its admin was shut out.
        wait_for(lambda: removal.done() or run_sql(other_waits) != "0")
        assert not removal.done()

    assert [write.result()[0], removal.result()[0]] == [201, 204]
    assert call(deputy, "POST", "/lists", new_list)[0] == 401
    succeed(desk.admin, "POST", f"/people/{person}/enable")


run(globals())
