#!/usr/bin/env python3
"""Starts the built server on a store in which addresses at müller.de are saved in both spellings.

Jo's is saved as it's typed, and Al's as Chromium used to send it. Ed has an account under each.
"""
import os
import sys
import tarfile
import tempfile
from pathlib import Path

HERE = Path(__file__).resolve().parent
sys.dont_write_bytecode = True
sys.path.insert(0, str(HERE.parent / "slow"))
from floods import Person, question_on, start_project
from mail_relay import Relay, serving, wait_until

OWNERS = {"jo@müller.de": "Jo", "al@müller.de": "Al", "ed@müller.de": "Ed", "ed@xn--mller-kva.de": "Other Ed"}
port = int(os.environ["PORT"])


def signed_in(address, password):
    person = Person(port)
    person.call("account/sign_in", email=address, password=password)
    return person


def text_mailed_to(address):
    """This relay takes only ASCII addresses."""
    wait_until(lambda: relay.mails)
    assert relay.mail(0)["to"] == address.replace("müller", "xn--mller-kva"), relay.headings()
    text = relay.mail(0).get_content()
    relay.forget()
    return text


def check_account(address, name):
    assert signed_in(address, "a-password").call("account/my_name") == name

    visitor, new_password = Person(port), f"a password for {name}"
    visitor.call("reset/send_link", email=address)
    link = text_mailed_to(address).split()[0]
    visitor.call("reset/set_password", code=link.split("#")[1], password=new_password)

    account = {"name": "Another", "email": address, "password": "a-password"}
    visitor.call("account/join", code=None, **account)
    status, reply = visitor.post("account/join", code=text_mailed_to(address).split()[0], **account)
    assert status == 400 and b"already has an account" in reply, (status, reply)
    assert signed_in(address, new_password).call("account/my_name") == name


def check_answer_is_emailed(lead, worker, address):
    project = {"project_id": start_project(lead, "Museum site")}
    lead.call("team/invite", to=address, **project)
    worker.call("team/accept", **project)
    plan = {"title": "Insulation", "description": "", "hours": 1, "worker_id": None}
    task_id = lead.call("planning/add_task", plan=plan, **project)
    worker.call("planning/take_task", id=task_id, **project)
    worker.call("work/log_time", task_id=task_id, hours=1, day="2026-01-01", note="", **project)
    worker.call("decisions/ask", task_id=task_id, hours=1, left_to_do="The eaves", **project)
    seen = question_on(lead.call("board/card", id=task_id, **project))
    lead.call("decisions/grant", seen=seen, hours=1, reason="", **project)
    assert "granted your request" in text_mailed_to(address)


with tempfile.TemporaryDirectory() as folder, Relay() as relay:
    data = Path(folder, "data")
    data.mkdir(mode=0o700)
    with tarfile.open(HERE / "data/before_typed_addresses.tar.gz") as saved:
        saved.extractall(data)

    with serving(os.environ["PROGRAM"], port, folder, relay):
        ed, jo = signed_in("ed@müller.de", "a-password"), signed_in("jo@müller.de", "a-password")
        check_answer_is_emailed(ed, jo, "jo@müller.de")
        for address, name in OWNERS.items():
            check_account(address, name)
