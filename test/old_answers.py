#!/usr/bin/env python3
"""Starts the built server on a store that the release before email saved.

In it Bo has logged 8 h of a task's 10. Ann declined his request for 5 h, and one for 2 h waits.
"""
import time

from harness.relay import Relay, wait_until
from harness.server import serving, store
from harness.steps import question_on

with store(copy_of="before_email") as folder, Relay() as relay:
    with serving(folder, relay) as server:
        ann = server.sign_in("ann@example.com")
        [card] = ann.call("board/desk")["requests"]
        time.sleep(2)
        assert relay.begun == 0

        project_id = card["project_id"]
        ann.call("decisions/grant", project_id=project_id, seen=question_on(card), hours=2, reason="")
        wait_until(lambda: relay.ended > 0)

    assert relay.headings() == [("bo@example.com", "Granted: Insulation")], relay.headings()
    assert relay.mail(0).get_content_type() == "text/plain"
    lines = relay.mail(0).get_content().splitlines()
    assert lines == [
        "ann granted your request.",
        "",
        "Project: Museum site",
        "Task: Insulation",
        "Asked for: 2 h",
        "Granted: 2 h",
        "Left under the ceiling: 4 h",
        "",
        "Open the task:",
        f"http://127.0.0.1:{server.port}/projects/{project_id}/board/{card['id']}",
    ], lines
