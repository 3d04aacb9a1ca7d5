#!/usr/bin/env python3
"""Restoring a real backup."""
import os
import subprocess
import sys
import time

sys.dont_write_bytecode = True
from harness import (
    outage, run, run_sql, start_servers, stop_servers, subjects_to, succeed, wait_for,
)


def back_up():
    return subprocess.check_output(["pg_dump", "--clean", os.environ["DATABASE_URL"]])


def restore(backup):
    stop_servers()
    psql = ["psql", "-q", "-v", "ON_ERROR_STOP=1", os.environ["DATABASE_URL"]]
    subprocess.run(psql, input=backup, stdout=subprocess.DEVNULL, check=True)
    run_sql("update st_origin set is_copy = true")
    start_servers(0, 1)


def test_a_warning_that_was_called_off_is_not_mailed(desk):
    addresses = [f"r{index}@lists.example" for index in range(200)]
    for address in addresses:
        desk.subscribe("Riverside", address)

    def all_are(alert, status):
        return desk.statuses(alert) == [status] * len(addresses)

    road = desk.draft("Riverside", "Road closed")
    desk.queue(road)
    wait_for(lambda: all_are(road, "sent"))
    outage.set()
    warning = desk.draft("Riverside", "Flood warning")
    desk.queue(warning)
    backup = back_up()
    all_clear = desk.follow(warning)
    desk.queue(all_clear)
    outage.clear()
    wait_for(lambda: all_are(all_clear, "sent"))

    restore(backup)
    desk.sign_in_again()
    assert all_are(road, "sent") and all_are(warning, "unknown")
    assert desk.show(warning)["undelivered"] == len(addresses)
    assert succeed(desk.supervisors[0], "POST", f"/alerts/{warning}/retry") == {"retried": 0}

    # This mail has the ids that the restore forgot, and has to outlast a plain restart.
    outage.set()
    later = desk.follow(warning, "Still clear")
    desk.queue(later)
    time.sleep(1)
    stop_servers()
    start_servers(0, 1)
    assert all_are(later, "waiting")
    outage.clear()
    wait_for(lambda: all_are(later, "sent"))
    for address in addresses:
        assert subjects_to(address) == ["Road closed", "All clear", "Still clear"]


run(globals())
