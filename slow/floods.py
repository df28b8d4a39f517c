#!/usr/bin/env python3
"""Has a worker and a stranger pile up rows on the built server, and checks that the lead's screens
still get small answers. It takes about five minutes.

    stet build && slow/floods.py tmp/main
"""
import http.client
import json
import os
import re
import socket
import subprocess
import sys
import tempfile
import time
from concurrent.futures import ThreadPoolExecutor
from pathlib import Path

LONGEST_NOTE = "😀" * 1000

# This many of the longest notes are more than one request may hold in memory.
PILE = 70_000
CONNECTIONS = 16
LARGEST_ANSWER = 200_000


class Person:
    def __init__(self, port, cookie=""):
        self.port, self.cookie = port, cookie
        self.connection = http.client.HTTPConnection("127.0.0.1", port, timeout=60)

    def post(self, export, **arguments):
        headers = {
            "content-type": "application/json",
            "cookie": self.cookie,
            "origin": f"http://127.0.0.1:{self.port}",
        }
        body = json.dumps(arguments, ensure_ascii=False).encode()
        self.connection.request("POST", f"/_calls/{export}", body, headers)
        reply = self.connection.getresponse()
        cookies = [cookie.split(";")[0] for cookie in reply.headers.get_all("set-cookie", [])]
        self.cookie = "; ".join(cookies) or self.cookie
        return reply.status, reply.read()

    def call(self, export, **arguments):
        status, body = self.post(export, **arguments)
        assert status == 200, (export, status, body)
        return json.loads(body)

    def pile_up(self, step, times=PILE):
        """Calls step(person, lane) that many times, with a lane for each connection."""

        def run(lane):
            person = Person(self.port, self.cookie)
            for _ in range(times // CONNECTIONS):
                step(person, lane)

        with ThreadPoolExecutor(CONNECTIONS) as pool:
            list(pool.map(run, range(CONNECTIONS)))

    def gets_small_answer(self, export, **arguments):
        began = time.monotonic()
        status, body = self.post(export, **arguments)
        print(f"{export}: {status}, {len(body):,} bytes, {(time.monotonic() - began) * 1000:.0f} ms")
        return status == 200 and len(body) <= LARGEST_ANSWER


def wait_for(log, pattern):
    for _ in range(100):
        if found := re.search(pattern, log.read_text()):
            return found
        time.sleep(0.1)
    sys.exit(f"the server never printed {pattern}")


def join(port, log, name):
    person = Person(port)
    account = {"name": name, "email": f"{name}@example.com", "password": "a-password"}
    person.call("account/join", code=None, **account)
    code = wait_for(log, rf'to "{name}@.*\n.*mail: +(\S+)')[1]
    person.call("account/join", code=code, **account)
    return person


def start_project(lead, title):
    return lead.call("projects/start", details={"title": title, "description": ""}, total=1000)


def question_on(card):
    return {part: card["standing"][part] for part in ["id", "request", "revision"]}


def crowd_out(stranger, victim, address, times):
    """Leaves the victim leading a project with that many of the longest tasks, and returns its id."""
    project = {"project_id": start_project(stranger, "A crowded project")}
    stranger.call("team/invite", to=address, **project)
    victim.call("team/accept", **project)
    ids = {member["is_me"]: member["id"] for member in stranger.call("team/list", **project)["members"]}
    plan = {"title": "😀" * 100, "description": LONGEST_NOTE, "hours": 0.01, "worker_id": ids[False]}
    stranger.pile_up(lambda lead, _: lead.call("planning/add_task", plan=plan, **project), times)

    stranger = Person(stranger.port, stranger.cookie)
    stranger.call("team/hand_over", person_id=ids[False], **project)
    stranger.call("team/remove", person_id=ids[True], **project)
    return project["project_id"]


def check_screens(ann, bo, stranger):
    museum = {"project_id": start_project(ann, "Museum site")}
    ann.call("team/invite", to="bo@example.com", **museum)
    bo.call("team/accept", **museum)

    def take_new_task(hours):
        plan = {"title": "Design", "description": "", "hours": hours, "worker_id": None}
        task_id = ann.call("planning/add_task", plan=plan, **museum)
        bo.call("planning/take_task", id=task_id, **museum)
        return task_id

    def log_time(worker, task_id, hours):
        entry = {"hours": hours, "day": "2026-01-01", "note": LONGEST_NOTE}
        worker.call("work/log_time", task_id=task_id, **entry, **museum)

    def ask_and_withdraw(worker, task_id):
        worker.call("decisions/ask", task_id=task_id, hours=1, left_to_do=LONGEST_NOTE, **museum)
        seen = question_on(worker.call("board/card", id=task_id, **museum))
        worker.call("decisions/withdraw", seen=seen, **museum)

    def leave_time_unfunded(worker, task_id):
        entry = {"hours": 1_000_000, "day": "2026-01-01", "note": LONGEST_NOTE}
        asking = {"hours": 1_000_000, "left_to_do": LONGEST_NOTE}
        card = worker.call("board/card", id=task_id, **museum)
        offered = {"fits": 1, "request": None, "revision": card["standing"]["revision"], "unfunded": card["unfunded"]}
        worker.call("work/log_past_ceiling", task_id=task_id, offered=offered, asking=asking, **entry, **museum)
        seen = question_on(worker.call("board/card", id=task_id, **museum))
        worker.call("decisions/decline", seen=seen, reason=LONGEST_NOTE, **museum)

        # Taking back the hour that fitted makes room for the next entry.
        _, fitted = worker.call("work/entries", task_id=task_id, at_most=2, **museum)
        worker.call("work/take_back", seen={"id": fitted["id"], "hours": fitted["hours"]}, **museum)

    def invite_ann(lead):
        lead.call("team/invite", project_id=start_project(lead, "😀" * 100), to="ann@example.com")

    untouched, logged_on = take_new_task(1), take_new_task(PILE / 100)
    asked_about = [take_new_task(1) for _ in range(CONNECTIONS)]
    run_past = [take_new_task(1) for _ in range(CONNECTIONS)]
    for task_id in asked_about:
        log_time(bo, task_id, 1)

    bo.pile_up(lambda worker, _: log_time(worker, logged_on, 0.01))
    bo.pile_up(lambda worker, lane: ask_and_withdraw(worker, asked_about[lane]))
    ann.pile_up(lambda lead, lane: leave_time_unfunded(lead, run_past[lane]), times=PILE // 4)
    stranger.pile_up(lambda lead, _: invite_ann(lead))
    crowd_out(Person(stranger.port, stranger.cookie), Person(ann.port, ann.cookie), "ann@example.com", PILE)

    # The server may have closed Ann's idle connection by now.
    ann = Person(ann.port, ann.cookie)
    return all([
        ann.gets_small_answer("history/of_task", task_id=untouched, **museum),
        ann.gets_small_answer("history/of_task", task_id=asked_about[0], **museum),
        ann.gets_small_answer("work/entries", task_id=untouched, **museum),
        ann.gets_small_answer("work/entries", task_id=logged_on, **museum),
        ann.gets_small_answer("history/of_task", task_id=run_past[0], **museum),
        ann.gets_small_answer("history/latest_answer", task_id=run_past[0], **museum),
        ann.gets_small_answer("work/entries", task_id=run_past[0], **museum),
        ann.gets_small_answer("board/cards", **museum),
        ann.gets_small_answer("projects/one", **museum),
        ann.gets_small_answer("reserve/report", **museum),
        ann.gets_small_answer("team/my_invitations"),
        ann.gets_small_answer("projects/mine"),
        ann.gets_small_answer("board/desk"),
    ])


def main(program):
    with socket.create_server(("127.0.0.1", 0)) as free:
        port = free.getsockname()[1]
    with tempfile.TemporaryDirectory() as folder:
        log = Path(folder, "log")
        settings = {"PORT": str(port), "DATA": f"{folder}/data", "SMTP": "log"}
        with log.open("w") as output:
            server = subprocess.Popen([program], env=os.environ | settings, stdout=output, stderr=output)
        try:
            wait_for(log, "ready")
            return check_screens(*(join(port, log, name) for name in ["ann", "bo", "mal"]))
        finally:
            server.terminate()
            server.wait()


if __name__ == "__main__":
    sys.exit(0 if main(sys.argv[1]) else "a screen's answer was refused, or too large")
