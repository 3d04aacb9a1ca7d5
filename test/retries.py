#!/usr/bin/env python3
"""Mailing an alert while another's retries hang."""
import socket
import sys
import time

sys.dont_write_bytecode = True
from harness import outage, run, stalled, stuck, subjects_to, wait_for


def test_stuck_retries_hold_up_no_first_try(desk):
    river = [f"r{index}@lists.example" for index in range(24)]
    hill = [f"h{index}@lists.example" for index in range(100)]
    for area, addresses in [("Riverside", river), ("Hilltop", hill)]:
        for address in addresses:
            desk.subscribe(area, address)

    # An outage ends the first tries sooner than a stall would.
    outage.set()
    earlier = desk.draft("Riverside", "K")
    desk.queue(earlier)
    wait_for(lambda: all(delivery["tries"] for delivery in desk.show(earlier)["deliveries"]))
    time.sleep(1)
    stuck.update(river)
    outage.clear()
    wait_for(lambda: len(stalled) == 16)

    desk.queue(desk.draft("Hilltop", "L"))
    wait_for(lambda: all(subjects_to(address) == ["L"] for address in hill), seconds=15)
    assert desk.statuses(earlier) == ["waiting"] * 24

    # With first tries stuck too, each of the two servers has all its 16 open, and no more.
    later = desk.draft("Riverside", "M")
    desk.queue(later)
    wait_for(lambda: len(stalled) == 32)
    time.sleep(2)
    assert len(stalled) == 32

    stuck.clear()
    for connection in list(stalled):
        connection.shutdown(socket.SHUT_RDWR)
    wait_for(lambda: desk.statuses(earlier) == desk.statuses(later) == ["sent"] * 24)
    for address in river:
        assert sorted(subjects_to(address)) == ["K", "M"]


run(globals())
