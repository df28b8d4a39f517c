#!/usr/bin/env python3
"""Starts the built server on a store that the release before email saved.

In it Bo has logged 8 h of a task's 10. Ann declined his request for 5 h, and one for 2 h waits.
"""
import os
import sys
import tarfile
import tempfile
import time
from pathlib import Path

HERE = Path(__file__).resolve().parent
sys.dont_write_bytecode = True
sys.path.insert(0, str(HERE.parent / "slow"))
from floods import Person, question_on
from mail_relay import Relay, serving, wait_until

port = int(os.environ["PORT"])
with tempfile.TemporaryDirectory() as folder, Relay() as relay:
    data = Path(folder, "data")
    data.mkdir(mode=0o700)
    with tarfile.open(HERE / "data/before_email.tar.gz") as saved:
        saved.extractall(data)

    with serving(os.environ["PROGRAM"], port, folder, relay):
        ann = Person(port)
        ann.call("account/sign_in", email="ann@example.com", password="a-password")
        [card] = ann.call("board/desk")["requests"]
        time.sleep(2)
        assert relay.begun == 0

        project_id = card["project_id"]
        ann.call("decisions/grant", project_id=project_id, seen=question_on(card), hours=2, reason="")
        wait_until(lambda: relay.ended > 0)

    assert relay.headings() == [("bo@example.com", "Granted: Insulation")], relay.headings()
    assert relay.mail(0).get_content_type() == "text/plain"
    lines = relay.mail(0).get_content().splitlines()
    assert lines == [
        "ann granted your request.",
        "",
        "Project: Museum site",
        "Task: Insulation",
        "Asked for: 2 h",
        "Granted: 2 h",
        "Left under the ceiling: 4 h",
        "",
        "Open the task:",
        f"http://127.0.0.1:{port}/projects/{project_id}/board/{card['id']}",
    ], lines
