#!/usr/bin/env python3
"""Starts the built server on a store in which addresses at müller.de are saved in both spellings.

Jo's is saved as it's typed, and Al's as Chromium used to send it. Ed has an account under each.
"""
from harness.relay import Relay
from harness.server import PASSWORD, serving, store
from harness.steps import add_to_team, ask, log_time, start_project, take_new_task

OWNERS = {"jo@müller.de": "Jo", "al@müller.de": "Al", "ed@müller.de": "Ed", "ed@xn--mller-kva.de": "Other Ed"}


def text_mailed_to(address):
    """This relay takes only ASCII addresses."""
    recipient, text = relay.take_text()
    assert recipient == address.replace("müller", "xn--mller-kva"), recipient
    return text


def check_account(address, name):
    assert server.sign_in(address).call("account/my_name") == name

    visitor, new_password = server.visitor(), f"a password for {name}"
    visitor.call("reset/send_link", email=address)
    link = text_mailed_to(address).split()[0]
    visitor.call("reset/set_password", code=link.split("#")[1], password=new_password)

    account = {"name": "Another", "email": address, "password": PASSWORD}
    visitor.call("account/join", code=None, **account)
    status, reply = visitor.post("account/join", code=text_mailed_to(address).split()[0], **account)
    assert status == 400 and b"already has an account" in reply, (status, reply)
    assert server.sign_in(address, new_password).call("account/my_name") == name


def check_answer_is_emailed(lead, worker, address):
    project = start_project(lead, "Museum site")
    add_to_team(lead, project, worker, address)
    task_id = take_new_task(lead, project, worker, "Insulation", 1)
    log_time(worker, project, task_id, 1)
    seen = ask(worker, project, task_id, 1, "The eaves")
    lead.call("decisions/grant", seen=seen, hours=1, reason="", **project)
    assert "granted your request" in text_mailed_to(address)


with store(copy_of="before_typed_addresses") as folder, Relay() as relay, serving(folder, relay) as server:
    check_answer_is_emailed(server.sign_in("ed@müller.de"), server.sign_in("jo@müller.de"), "jo@müller.de")
    for address, name in OWNERS.items():
        check_account(address, name)
