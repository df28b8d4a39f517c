#!/usr/bin/env python3
"""Has the built server send through a relay that's slow to greet it.

The lead's answers don't wait for that, and someone who is removed meanwhile gets no email.
"""
from harness.relay import Relay, wait_until
from harness.server import serving, store
from harness.steps import add_to_team, ask, log_time, start_project, take_new_task


def join_and_ask(server, lead, project, name):
    worker = server.join(name)
    add_to_team(lead, project, worker, f"{name}@example.com")
    task_id = take_new_task(lead, project, worker, f"For {name}", 10)
    log_time(worker, project, task_id, 8)
    return ask(worker, project, task_id, 5, "The rest")


with store() as folder, Relay() as relay, serving(folder, relay) as server:
    ann = server.join("ann")
    museum = start_project(ann, "Museum site")
    bos, cys = (join_and_ask(server, ann, museum, name) for name in ["bo", "cy"])

    relay.may_greet.clear()
    for question in [bos, cys]:
        ann.call("decisions/grant", seen=question, hours=5, reason="", **museum)
    wait_until(lambda: relay.begun == 2)
    ann.call("team/remove", person_id=bos["request"]["asker_id"], **museum)

    relay.may_greet.set()
    wait_until(lambda: relay.ended >= 2)
    assert relay.headings() == [("cy@example.com", "Granted: For cy")], relay.headings()
