#!/usr/bin/env python3
"""Has a stranger give Bo 36,000 of the longest tasks, make him the lead and leave."""
from harness.relay import Relay
from harness.server import serving, store
from harness.steps import crowd_out, start_project, take_new_task

with store() as folder, Relay() as relay, serving(folder, relay) as server:
    bo, mal = server.join("bo"), server.join("mal")
    museum = start_project(bo, "Museum site")
    take_new_task(bo, museum, bo, "Insulation", 10)
    crowded = crowd_out(mal, bo, "bo@example.com", 36_000)["project_id"]

    bo = bo.reconnected()
    assert [float(it["budget"]["allotted"]) for it in bo.call("projects/mine")] == [360, 10]
    desk = bo.call("board/desk")
    assert [card["project_id"] for card in desk["own_tasks"]] == [museum["project_id"]] + [crowded] * 25
    assert desk["more_own_tasks"] == [{"project_id": crowded, "count": 35_975}], desk["more_own_tasks"]
