#!/usr/bin/env python3
"""Starts the built server on a store that the release before held time saved.

In it Ann leads a project of 100 h, and Bo has logged all 10 h of a task and asked for 5 more.
"""
import os
import subprocess
import sys
import tarfile
import tempfile
from contextlib import contextmanager
from pathlib import Path

HERE = Path(__file__).resolve().parent
sys.dont_write_bytecode = True
sys.path.insert(0, str(HERE.parent / "slow"))
from floods import Person, question_on, wait_for


@contextmanager
def ann_on_the_old_store():
    with tempfile.TemporaryDirectory() as folder:
        data, log = Path(folder, "data"), Path(folder, "log")
        data.mkdir(mode=0o700)
        with tarfile.open(HERE / "data/before_held_time.tar.gz") as saved:
            saved.extractall(data)
        settings = os.environ | {"DATA": str(data), "DATA_THERE": "1", "SMTP": "log"}
        with log.open("w") as output:
            server = subprocess.Popen([os.environ["PROGRAM"]], env=settings, stdout=output, stderr=output)
        try:
            wait_for(log, "ready")
            ann = Person(int(os.environ["PORT"]))
            ann.call("account/sign_in", email="ann@example.com", password="a-password")
            yield ann
        finally:
            server.terminate()
            server.wait()


def check(answer, details, figures):
    with ann_on_the_old_store() as ann:
        [card] = ann.call("board/desk")["requests"]
        request = card["standing"]["request"]
        assert float(request["hours"]) == 5 and request.get("held") is None, request

        project = {"project_id": card["project_id"]}
        ann.call(f"decisions/{answer}", seen=question_on(card), **details, **project)
        overview = ann.call("projects/one", **project)
        budget = [float(overview["budget"][part]) for part in ["spent", "allotted", "reserve"]]
        assert budget == figures and float(overview["unfunded"]) == 0, overview
        assert ann.call("board/desk")["requests"] == []


check("grant", {"hours": 5, "reason": ""}, [10, 5, 85])
check("decline", {"reason": "Leave out the loft"}, [10, 0, 90])
