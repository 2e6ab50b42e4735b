#!/usr/bin/env python3
"""Ticks a new circumstance on 1,000 projects in one save, and looks for them after a restart. Each
project has the longest summary allowed, and one lesson cites them all."""
import tempfile
from harness import Client, running_server

PROJECTS = 1000


def tick_every_project(client):
    lesson = client.write_lesson("Fees")
    for number in range(PROJECTS):
        project = client.record_project([], f"Project {number}", "\N{DROPLET}" * 2000, [])
        client.cite_project(lesson, "Fees", project, "supports", "It held.")
    metered = client.add_circumstance("Metered")
    checklist = client.timed_call("ticking/checklist", circumstance_id=metered)
    boxes = {project["id"]: True for project in checklist["projects"]}
    assert client.timed_call("ticking/save", seen=checklist["circumstance"], boxes=boxes) == PROJECTS


def check_ticks(client):
    [usage] = client.call("circumstances/usage")
    assert usage["project_count"] == PROJECTS
    [entry] = client.call("book/contents")
    newest = client.call("lessons/one", id=entry["lesson"]["id"])["history"][:PROJECTS]
    assert sorted(event["deed"]["corrected"] for event in newest) == sorted(
        [f"Project {number}", ["Metered"], []] for number in range(PROJECTS))


with tempfile.TemporaryDirectory() as folder:
    with running_server(DATA=folder):
        tick_every_project(Client("admin"))
    with running_server(DATA=folder):
        check_ticks(Client("admin"))
