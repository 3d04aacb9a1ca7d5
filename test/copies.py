#!/usr/bin/env python3
"""Copying an alert."""
import sys
from concurrent.futures import ThreadPoolExecutor
from functools import partial

sys.dont_write_bytecode = True
from harness import LIST_LOCKS, at_once, call, hire, lists_locked, run, run_sql, succeed, wait_for

FIRST = {"headline": "One", "text": "First.", "expires_at": "2099-01-01T00:00:00.000Z"}
SECOND = {"headline": "Two", "text": "Second.", "expires_at": None}


def copy(token, alert, area, server=0):
    return succeed(token, "POST", f"/alerts/{alert}/copies", {"area": area}, server=server)["id"]


def edit(token, alert, area, words, replaced=1):
    body = {**words, "area": area, "replaces_revision": replaced}
    succeed(token, "POST", f"/alerts/{alert}/revisions", body)


def words_of(desk, alert):
    [revision] = desk.show(alert)["revisions"]
    return {field: revision[field] for field in FIRST}


def test_copying_races_with_an_edit(desk):
    al = hire(desk.admin, "al", "author")
    for area in ["Riverside", "Hilltop"]:
        desk.subscribe(area, f"{area}@lists.example")
    for server in [0, 1] * 20:
        original = desk.draft("Riverside", **FIRST)
        _, copied = at_once(
            partial(edit, desk.supervisors[0], original, "Riverside", SECOND),
            partial(copy, al, original, "Hilltop", server),
        )

        # The editor can only approve the copy if it has none of their words.
        outcome = (words_of(desk, copied), desk.approve(0, copied))
        assert outcome in [(FIRST, 201), (SECOND, 403)], outcome


def test_copying_while_an_edit_is_held_up(desk):
    for area in ["Upper", "Lower"]:
        desk.subscribe(area, f"{area}@lists.example")
    original = desk.draft("Upper", **FIRST)

    # Each has written its revision by the time that it waits for the lists.
    with ThreadPoolExecutor(2) as pool, lists_locked():
        revision = pool.submit(edit, desk.supervisors[0], original, "Upper", SECOND)
        wait_for(lambda: run_sql(LIST_LOCKS + "not granted") == "1")
        copied = pool.submit(copy, desk.author, original, "Lower", server=1)
        wait_for(lambda: run_sql(LIST_LOCKS + "not granted") == "2")

    revision.result()
    outcome = (words_of(desk, copied.result()), desk.approve(0, copied.result()))
    assert outcome in [(FIRST, 201), (SECOND, 403)], outcome


def test_copying_to_many_areas_races_with_the_last_approval(desk):
    areas = [f"Ward{index}" for index in range(9)]
    for area in areas:
        desk.subscribe(area, f"{area}@lists.example")
    original = desk.draft(areas[0])
    assert desk.approve(0, original) == 201
    approval, *copies = at_once(
        partial(desk.approve, 1, original),
        *[partial(copy, desk.author, original, areas[index], index % 2) for index in range(1, 9)],
    )

    assert approval == 201
    for area, alert in zip(areas[1:], copies):
        assert desk.show(alert)["approvals"] == []
        desk.queue(alert)
    for area, alert in zip(areas, [original, *copies]):
        desk.expect_mailed(alert, f"{area}@lists.example", "Flood", "Leave now.")


def test_long_line_of_copies_of_the_largest_alert(desk):
    words, areas = {"headline": "🌊" * 200, "text": "🌊" * 10_000}, ["🌊" * 100, "🌧" * 100]
    for index, area in enumerate(areas):
        desk.subscribe(area, f"largest{index}@lists.example")
    alert = desk.draft(areas[0], **words)
    for replaced in range(1, 100):
        edit(desk.supervisors[2], alert, areas[0], words, replaced)
    for number in range(1, 501):
        alert = copy(desk.author, alert, areas[number % 2])

    assert desk.approve(2, alert) == 403
    desk.queue(alert)
    desk.expect_mailed(alert, "largest0@lists.example", words["headline"], words["text"])


run(globals())
