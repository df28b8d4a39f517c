#!/usr/bin/env python3
"""Starts the built server on a store that the release before held time saved.

In it Ann leads a project of 100 h, and Bo has logged all 10 h of a task and asked for 5 more.
"""
from harness.server import serving, store
from harness.steps import question_on


def check(answer, details, figures):
    with store(copy_of="before_held_time") as folder, serving(folder) as server:
        ann = server.sign_in("ann@example.com")
        [card] = ann.call("board/desk")["requests"]
        request = card["standing"]["request"]
        assert float(request["hours"]) == 5 and request.get("held") is None, request

        project = {"project_id": card["project_id"]}
        ann.call(f"decisions/{answer}", seen=question_on(card), **details, **project)
        overview = ann.call("projects/one", **project)
        budget = [float(overview["budget"][part]) for part in ["spent", "allotted", "reserve"]]
        assert budget == figures and float(overview["unfunded"]) == 0, overview
        assert ann.call("board/desk")["requests"] == []


check("grant", {"hours": 5, "reason": ""}, [10, 5, 85])
check("decline", {"reason": "Leave out the loft"}, [10, 0, 90])
