#!/usr/bin/env python3
"""Ticks a new circumstance on 1,000 projects in one save, and looks for them after a restart. Each
project has the longest summary allowed, and one lesson cites them all."""
import tempfile
from large_book import EMAIL, PASSWORD, PROJECTS, run_on_server


def sign_in(client):
    client.wait_for_server()
    client.call("account/sign_in", email=EMAIL, password=PASSWORD)


def tick_every_project(client):
    sign_in(client)
    lesson = client.call("lessons/write", statement=dict(claim="Fees", sector="water", reasoning=""))
    for number in range(PROJECTS):
        facts = dict(name=f"Project {number}", country="Malawi", sector="water", finished_in=2020,
                     summary="\N{DROPLET}" * 2000, circumstance_ids=[])
        project = client.call("projects/record", seen=[], facts=facts)
        client.call("citations/cite", seen=dict(lesson_id=lesson, claim="Fees"), project_id=project,
                    seen_project=client.call("projects/profile", id=project),
                    finding=dict(stance="supports", note="It held."))
    metered = client.call("circumstances/add", wording=dict(name="Metered", meaning="", theme="money"))
    checklist = client.timed_call("ticking/checklist", circumstance_id=metered)
    boxes = {project["id"]: True for project in checklist["projects"]}
    assert client.timed_call("ticking/save", seen=checklist["circumstance"], boxes=boxes) == PROJECTS


def check_ticks(client):
    sign_in(client)
    [usage] = client.call("circumstances/usage")
    assert usage["project_count"] == PROJECTS
    [entry] = client.call("book/contents")
    newest = client.call("lessons/one", id=entry["lesson"]["id"])["history"][:PROJECTS]
    assert sorted(event["deed"]["corrected"] for event in newest) == sorted(
        [f"Project {number}", ["Metered"], []] for number in range(PROJECTS))


with tempfile.TemporaryDirectory() as folder:
    run_on_server(tick_every_project, DATA=folder)
    run_on_server(check_ticks, DATA=folder)
