"""The steps that several scripts take. A `project` is the argument that names one in a call."""

LONGEST_TITLE = "😀" * 100
LONGEST_NOTE = "😀" * 1000


def start_project(lead, title):
    details = {"title": title, "description": ""}
    return {"project_id": lead.call("projects/start", details=details, total=1000)}


def add_to_team(lead, project, person, address):
    lead.call("team/invite", to=address, **project)
    person.call("team/accept", **project)


def take_new_task(lead, project, worker, title, hours):
    """Has the lead add a task and the worker take it, and returns its id."""
    plan = {"title": title, "description": "", "hours": hours, "worker_id": None}
    task_id = lead.call("planning/add_task", plan=plan, **project)
    worker.call("planning/take_task", id=task_id, **project)
    return task_id


def log_time(worker, project, task_id, hours, note=""):
    worker.call("work/log_time", task_id=task_id, hours=hours, day="2026-01-01", note=note, **project)


def ask(worker, project, task_id, hours, left_to_do):
    """Returns the question, which an answer or a withdrawal has to send."""
    worker.call("decisions/ask", task_id=task_id, hours=hours, left_to_do=left_to_do, **project)
    return question_on(worker.call("board/card", id=task_id, **project))


def question_on(card):
    return {part: card["standing"][part] for part in ["id", "request", "revision"]}


def crowd_out(stranger, victim, address, times):
    """Leaves the victim leading a project with that many of the longest tasks, and returns it."""
    project = start_project(stranger, "A crowded project")
    add_to_team(stranger, project, victim, address)
    ids = {member["is_me"]: member["id"] for member in stranger.call("team/list", **project)["members"]}
    plan = {"title": LONGEST_TITLE, "description": LONGEST_NOTE, "hours": 0.01, "worker_id": ids[False]}
    stranger.pile_up(lambda lead, _: lead.call("planning/add_task", plan=plan, **project), times)

    stranger = stranger.reconnected()
    stranger.call("team/hand_over", person_id=ids[False], **project)
    stranger.call("team/remove", person_id=ids[True], **project)
    return project
