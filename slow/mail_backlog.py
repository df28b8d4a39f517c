#!/usr/bin/env python3
"""Piles up the longest emails on the built server while its relay hangs, and checks that answering
stays quick, and that each email arrives once after a restart. It takes about two minutes.

    stet build && slow/mail_backlog.py tmp/main
"""
import socket
import sys
import tempfile
import time

sys.dont_write_bytecode = True
from floods import CONNECTIONS, LONGEST_NOTE, question_on, start_project
from mail_relay import Relay, serving, wait_until

LONGEST_TITLE = "😀" * 100
BACKLOG = 16_000


def pile_up_answers(port, relay):
    """Returns how many seconds the slowest answer took."""
    ann, bo = (relay.join(port, name) for name in ["ann", "bo"])
    museum = {"project_id": start_project(ann, LONGEST_TITLE)}
    ann.call("team/invite", to="bo@example.com", **museum)
    bo.call("team/accept", **museum)

    def begin_task():
        plan = {"title": LONGEST_TITLE, "description": "", "hours": 1, "worker_id": None}
        task_id = ann.call("planning/add_task", plan=plan, **museum)
        bo.call("planning/take_task", id=task_id, **museum)
        bo.call("work/log_time", task_id=task_id, hours=1, day="2026-01-01", note="", **museum)
        return task_id

    task_ids, waits = [begin_task() for _ in range(CONNECTIONS)], []

    def ask_and_decline(person, lane):
        person.cookie = bo.cookie
        person.call("decisions/ask", task_id=task_ids[lane], hours=1_000_000, left_to_do="All", **museum)
        seen = question_on(person.call("board/card", id=task_ids[lane], **museum))
        person.cookie, began = ann.cookie, time.monotonic()
        person.call("decisions/decline", seen=seen, reason=LONGEST_NOTE, **museum)
        waits.append(time.monotonic() - began)

    relay.forget()
    relay.may_greet.clear()
    ann.pile_up(ask_and_decline, times=BACKLOG)
    return max(waits)


def main(program):
    with socket.create_server(("127.0.0.1", 0)) as free:
        port = free.getsockname()[1]
    with tempfile.TemporaryDirectory() as folder, Relay() as hanging, Relay() as relay:
        with serving(program, port, folder, hanging):
            slowest = pile_up_answers(port, hanging)
        print(f"the slowest of {BACKLOG:,} answers took {slowest * 1000:.0f} ms")
        assert slowest < 5

        began = time.monotonic()
        with serving(program, port, folder, relay):
            wait_until(lambda: len(relay.mails) >= BACKLOG, seconds=900)
        print(f"their emails went in {time.monotonic() - began:.0f} s")

        assert len({relay.mail(at)["message-id"] for at in range(BACKLOG)}) == len(relay.mails) == BACKLOG
        assert relay.mail(0)["subject"] == f"Declined: {LONGEST_TITLE}"
        assert LONGEST_NOTE in relay.mail(0).get_content()


main(sys.argv[1])
