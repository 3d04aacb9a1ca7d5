#!/usr/bin/env python3
"""Follow-ups and expiry."""
import queue
import sys
import time
from concurrent.futures import ThreadPoolExecutor
from functools import partial

sys.dont_write_bytecode = True
from harness import (
    at_once, call, from_now, held_answers, lists_locked, mail_to, recipient_replies, run,
    subjects_to, succeed, wait_for,
)


def test_follow_up_waits_for_the_mail_that_is_sending(desk):
    endings = [("defer", "superseded"), (None, "sent"), ("keep and hang up", "unknown")]
    for trouble, status in endings:
        held, other = f"held-{status}@lists.example", f"other-{status}@lists.example"
        for address in [held, other]:
            desk.subscribe(status, address)
        answer = held_answers[held] = queue.Queue()
        earlier = desk.draft(status)
        desk.queue(earlier)
        wait_for(lambda: desk.statuses(earlier) == ["sending", "sent"])

        later = desk.follow(earlier)
        desk.queue(later)
        wait_for(lambda: desk.statuses(later)[1] == "sent")
        time.sleep(1.5)
        assert desk.statuses(later) == ["waiting", "sent"] and not mail_to(held)

        answer.put(trouble)
        wait_for(lambda: desk.statuses(later) == ["sent", "sent"], seconds=10)
        assert desk.statuses(earlier) == [status, "sent"]
        assert subjects_to(held) == ([] if trouble == "defer" else ["Flood"]) + ["All clear"]
        assert subjects_to(other) == ["Flood", "All clear"]


def test_racing_follow_ups_queue_one(desk):
    desk.subscribe("Rivals", "rivals@lists.example")
    current = desk.draft("Rivals")
    desk.queue(current)
    winners = []
    for turn, servers in enumerate([(0, 0), (0, 1)] * 10):
        rivals = [desk.follow(current, f"{turn} {name}") for name in "JK"]
        assert [desk.approve(0, rival) for rival in rivals] == [201, 201]
        replies = at_once(*[
            partial(call, token, "POST", f"/alerts/{rival}/revisions/1/approvals", server=server)
            for token, rival, server in zip(desk.supervisors[1:], rivals, servers)
        ])
        outcomes = [(status, reply.get("code")) for status, reply in replies]
        assert sorted(outcomes) == [(201, None), (409, "superseded")], replies

        won = outcomes.index((201, None))
        loser = desk.show(rivals[1 - won])
        assert desk.show(current)["superseded_by"] == loser["superseded_by"] == rivals[won]
        assert len(loser["approvals"]) == 1 and not loser["is_queued"]
        current = rivals[won]
        winners.append(f"{turn} {'JK'[won]}")

    # Some were superseded before they could go.
    wait_for(lambda: desk.statuses(current) == ["sent"])
    subjects = subjects_to("rivals@lists.example")
    assert subjects == [subject for subject in ["Flood"] + winners if subject in subjects], subjects


def test_follow_ups_while_many_lists_are_being_mailed(desk):
    addresses = [f"region{index}@lists.example" for index in range(500)]
    for address in addresses:
        desk.subscribe("Region", address)
    chain = [desk.draft("Region", headline="0")]
    desk.queue(chain[0])
    for number in range(1, 4):
        chain.append(desk.follow(chain[-1], headline=str(number)))
        wait_for(lambda: "sent" in desk.statuses(chain[-2]))
        desk.queue(chain[-1])
        assert "waiting" not in desk.statuses(chain[-2])

    wait_for(lambda: desk.statuses(chain[-1]) == ["sent"] * len(addresses))
    statuses = [desk.statuses(alert) for alert in chain]
    for index, address in enumerate(addresses):
        sent = [str(number) for number in range(4) if statuses[number][index] == "sent"]
        assert subjects_to(address) == sent, (address, subjects_to(address), sent)


def test_expiry_of_refused_and_deferred_mail(desk):
    addresses = ["gone@lists.example", "full@lists.example"]
    for address, reply in zip(addresses, [b"550 5.1.1 no such user\r\n", b"451 later\r\n"]):
        desk.subscribe("Expiring", address)
        recipient_replies[address] = reply

    def is_listed(query):
        page = succeed(desk.author, "GET", f"/alerts?{query}")
        return alert in [item["id"] for item in page["items"]]

    def retry():
        status, reply = call(desk.supervisors[0], "POST", f"/alerts/{alert}/retry")
        return status, reply["code"]

    alert = desk.draft("Expiring", expires_at=from_now(10))
    desk.queue(alert)
    wait_for(lambda: desk.statuses(alert) == ["refused", "waiting"])
    assert desk.show(alert)["undelivered"] == 2 and is_listed("state=current&has_undelivered=true")

    wait_for(lambda: desk.statuses(alert) == ["refused", "expired"])
    assert desk.show(alert)["undelivered"] == 2
    assert is_listed("state=expired") and not is_listed("state=current")
    assert retry() == (409, "expired")

    recipient_replies.clear()
    later = desk.follow(alert)
    desk.queue(later)
    wait_for(lambda: desk.statuses(later) == ["sent", "sent"])
    assert desk.show(alert)["state"] == "superseded" and retry() == (409, "superseded")
    assert desk.statuses(alert) == ["refused", "expired"]
    assert all(subjects_to(address) == ["All clear"] for address in addresses)


def test_expiry_while_the_last_approval_is_held_up(desk):
    desk.subscribe("Too late", "too-late@lists.example")
    alert = desk.draft("Too late", expires_at=from_now(5))
    assert desk.approve(0, alert) == 201
    path = f"/alerts/{alert}/revisions/1/approvals"
    with ThreadPoolExecutor(1) as pool, lists_locked():
        approval = pool.submit(call, desk.supervisors[1], "POST", path)
        wait_for(lambda: desk.show(alert)["state"] == "expired")

    status, reply = approval.result()
    assert (status, reply["code"]) == (409, "expired")
    assert not desk.show(alert)["is_queued"]


run(globals())
