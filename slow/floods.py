#!/usr/bin/env python3
"""Has a worker and a stranger pile up rows on the built server, and checks that the lead's screens
still get small answers. It takes about five minutes.

    stet build && slow/floods.py tmp/main
"""
import sys
import time
from pathlib import Path

sys.path.insert(0, str(Path(__file__).resolve().parent.parent / "test"))
from harness.person import CONNECTIONS
from harness.server import serving, store
from harness.steps import LONGEST_NOTE, LONGEST_TITLE, add_to_team, ask, crowd_out, log_time
from harness.steps import question_on, start_project, take_new_task

# This many of the longest notes are more than one request may hold in memory.
PILE = 70_000
LARGEST_ANSWER = 200_000


def gets_small_answer(person, export, **arguments):
    began = time.monotonic()
    status, body = person.post(export, **arguments)
    print(f"{export}: {status}, {len(body):,} bytes, {(time.monotonic() - began) * 1000:.0f} ms")
    return status == 200 and len(body) <= LARGEST_ANSWER


def check_screens(ann, bo, stranger):
    museum = start_project(ann, "Museum site")
    add_to_team(ann, museum, bo, "bo@example.com")

    def task_for_bo(hours):
        return take_new_task(ann, museum, bo, "Design", hours)

    def ask_and_withdraw(worker, task_id):
        worker.call("decisions/withdraw", seen=ask(worker, museum, task_id, 1, LONGEST_NOTE), **museum)

    def leave_time_unfunded(worker, task_id):
        entry = {"hours": 1_000_000, "day": "2026-01-01", "note": LONGEST_NOTE}
        asking = {"hours": 1_000_000, "left_to_do": LONGEST_NOTE}
        card = worker.call("board/card", id=task_id, **museum)
        offered = {"fits": 1, "request": None, "revision": card["standing"]["revision"], "unfunded": card["unfunded"]}
        worker.call("work/log_past_ceiling", task_id=task_id, offered=offered, asking=asking, **entry, **museum)
        seen = question_on(worker.call("board/card", id=task_id, **museum))
        worker.call("decisions/decline", seen=seen, reason=LONGEST_NOTE, **museum)

        # Taking back the hour that fitted makes room for the next entry.
        _, fitted = worker.call("work/entries", task_id=task_id, at_most=2, **museum)
        worker.call("work/take_back", seen={"id": fitted["id"], "hours": fitted["hours"]}, **museum)

    def invite_ann(lead):
        lead.call("team/invite", to="ann@example.com", **start_project(lead, LONGEST_TITLE))

    untouched, logged_on = task_for_bo(1), task_for_bo(PILE / 100)
    asked_about = [task_for_bo(1) for _ in range(CONNECTIONS)]
    run_past = [task_for_bo(1) for _ in range(CONNECTIONS)]
    for task_id in asked_about:
        log_time(bo, museum, task_id, 1, LONGEST_NOTE)

    bo.pile_up(lambda worker, _: log_time(worker, museum, logged_on, 0.01, LONGEST_NOTE), PILE)
    bo.pile_up(lambda worker, lane: ask_and_withdraw(worker, asked_about[lane]), PILE)
    ann.pile_up(lambda lead, lane: leave_time_unfunded(lead, run_past[lane]), PILE // 4)
    stranger.pile_up(lambda lead, _: invite_ann(lead), PILE)
    crowd_out(stranger.reconnected(), ann.reconnected(), "ann@example.com", PILE)

    ann = ann.reconnected()
    return all([
        gets_small_answer(ann, "history/of_task", task_id=untouched, **museum),
        gets_small_answer(ann, "history/of_task", task_id=asked_about[0], **museum),
        gets_small_answer(ann, "work/entries", task_id=untouched, **museum),
        gets_small_answer(ann, "work/entries", task_id=logged_on, **museum),
        gets_small_answer(ann, "history/of_task", task_id=run_past[0], **museum),
        gets_small_answer(ann, "history/latest_answer", task_id=run_past[0], **museum),
        gets_small_answer(ann, "work/entries", task_id=run_past[0], **museum),
        gets_small_answer(ann, "board/cards", **museum),
        gets_small_answer(ann, "projects/one", **museum),
        gets_small_answer(ann, "reserve/report", **museum),
        gets_small_answer(ann, "team/my_invitations"),
        gets_small_answer(ann, "projects/mine"),
        gets_small_answer(ann, "board/desk"),
    ])


with store() as folder, serving(folder, program=sys.argv[1]) as server:
    has_passed = check_screens(*map(server.join, ["ann", "bo", "mal"]))
sys.exit(0 if has_passed else "a screen's answer was refused, or too large")
