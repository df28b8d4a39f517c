#!/usr/bin/env python3
"""Has the built server send through a relay that's slow to greet it.

The lead's answers don't wait for that, and someone who is removed meanwhile gets no email.
"""
import os
import sys
import tempfile
from pathlib import Path

HERE = Path(__file__).resolve().parent
sys.dont_write_bytecode = True
sys.path.insert(0, str(HERE.parent / "slow"))
from floods import question_on, start_project
from mail_relay import Relay, serving, wait_until


def join_and_ask(relay, port, lead, project, name):
    worker = relay.join(port, name)
    lead.call("team/invite", to=f"{name}@example.com", **project)
    worker.call("team/accept", **project)
    plan = {"title": f"For {name}", "description": "", "hours": 10, "worker_id": None}
    task_id = lead.call("planning/add_task", plan=plan, **project)
    worker.call("planning/take_task", id=task_id, **project)
    worker.call("work/log_time", task_id=task_id, hours=8, day="2026-01-01", note="", **project)
    worker.call("decisions/ask", task_id=task_id, hours=5, left_to_do="The rest", **project)
    return question_on(worker.call("board/card", id=task_id, **project))


port = int(os.environ["PORT"])
with tempfile.TemporaryDirectory() as folder, Relay() as relay:
    with serving(os.environ["PROGRAM"], port, folder, relay):
        ann = relay.join(port, "ann")
        museum = {"project_id": start_project(ann, "Museum site")}
        bos, cys = (join_and_ask(relay, port, ann, museum, name) for name in ["bo", "cy"])

        relay.forget()
        relay.may_greet.clear()
        for question in [bos, cys]:
            ann.call("decisions/grant", seen=question, hours=5, reason="", **museum)
        wait_until(lambda: relay.begun == 2)
        ann.call("team/remove", person_id=bos["request"]["asker_id"], **museum)

        relay.may_greet.set()
        wait_until(lambda: relay.ended >= 2)
        assert relay.headings() == [("cy@example.com", "Granted: For cy")], relay.headings()
