#!/usr/bin/env python3
"""Has a stranger give Bo 36,000 of the longest tasks, make him the lead and leave."""
import os
import sys
import tempfile
from pathlib import Path

sys.dont_write_bytecode = True
sys.path.insert(0, str(Path(__file__).resolve().parent.parent / "slow"))
from floods import Person, crowd_out, start_project
from mail_relay import Relay, serving

port = int(os.environ["PORT"])
with tempfile.TemporaryDirectory() as folder, Relay() as relay:
    with serving(os.environ["PROGRAM"], port, folder, relay):
        bo, mal = relay.join(port, "bo"), relay.join(port, "mal")
        museum = {"project_id": start_project(bo, "Museum site")}
        plan = {"title": "Insulation", "description": "", "hours": 10, "worker_id": None}
        bo.call("planning/take_task", id=bo.call("planning/add_task", plan=plan, **museum), **museum)
        crowded = crowd_out(mal, bo, "bo@example.com", 36_000)

        bo = Person(port, bo.cookie)
        assert [float(it["budget"]["allotted"]) for it in bo.call("projects/mine")] == [360, 10]
        desk = bo.call("board/desk")
        assert [card["project_id"] for card in desk["own_tasks"]] == [museum["project_id"]] + [crowded] * 25
        assert desk["more_own_tasks"] == [{"project_id": crowded, "count": 35_975}], desk["more_own_tasks"]
