#!/usr/bin/env python3
"""Piles up the longest emails on the built server while its relay hangs, and checks that answering
stays quick, and that each email arrives once after a restart. It takes about two minutes.

    stet build && slow/mail_backlog.py tmp/main
"""
import sys
import time
from pathlib import Path

sys.path.insert(0, str(Path(__file__).resolve().parent.parent / "test"))
from harness.person import CONNECTIONS
from harness.relay import Relay, wait_until
from harness.server import serving, store
from harness.steps import LONGEST_NOTE, LONGEST_TITLE, add_to_team, ask, log_time, start_project, take_new_task

BACKLOG = 16_000


def pile_up_answers(server):
    """Returns how many seconds the slowest answer took."""
    ann, bo = server.join("ann"), server.join("bo")
    museum = start_project(ann, LONGEST_TITLE)
    add_to_team(ann, museum, bo, "bo@example.com")
    task_ids, waits = [take_new_task(ann, museum, bo, LONGEST_TITLE, 1) for _ in range(CONNECTIONS)], []
    for task_id in task_ids:
        log_time(bo, museum, task_id, 1)

    def ask_and_decline(person, lane):
        person.cookie = bo.cookie
        seen = ask(person, museum, task_ids[lane], 1_000_000, "All")
        person.cookie, began = ann.cookie, time.monotonic()
        person.call("decisions/decline", seen=seen, reason=LONGEST_NOTE, **museum)
        waits.append(time.monotonic() - began)

    server.relay.may_greet.clear()
    ann.pile_up(ask_and_decline, BACKLOG)
    return max(waits)


def main(program):
    with store() as folder, Relay() as hanging, Relay() as relay:
        with serving(folder, hanging, program) as server:
            slowest = pile_up_answers(server)
        print(f"the slowest of {BACKLOG:,} answers took {slowest * 1000:.0f} ms")
        assert slowest < 5

        began = time.monotonic()
        with serving(folder, relay, program):
            wait_until(lambda: len(relay.mails) >= BACKLOG, seconds=900)
        print(f"their emails went in {time.monotonic() - began:.0f} s")

        assert len({relay.mail(at)["message-id"] for at in range(BACKLOG)}) == len(relay.mails) == BACKLOG
        assert relay.mail(0)["subject"] == f"Declined: {LONGEST_TITLE}"
        assert LONGEST_NOTE in relay.mail(0).get_content()


main(sys.argv[1])
