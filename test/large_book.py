#!/usr/bin/env python3
"""Fills the built server with a large random book, and compares the clean dividers and a planner's
risks and matches with those that are worked out here. It prints how long the widest calls take."""
import random
from harness import Client, running_server

CIRCUMSTANCES, PROJECTS, LESSONS, PLANS = 40, 1000, 200, 50


def record_projects(client, circumstances):
    """Returns each project's circumstances, by its id."""
    projects, seen = {}, client.call("circumstances/list")
    for number in range(PROJECTS):
        had = random.sample(circumstances, 12)
        projects[client.record_project(seen, f"Project {number}", "word " * 300, had)] = set(had)
    return projects


def write_lesson(client, claim, projects):
    """Returns the lesson's id, and the circumstances of the projects on each side."""
    lesson = client.write_lesson(claim)
    sides = {"supports": [], "contradicts": []}
    for project in random.sample(list(projects), random.choice([0, 1, 2, 3, 4, 12, 40])):
        stance = random.choice(list(sides))
        client.cite_project(lesson, claim, project, stance, "word " * 40)
        sides[stance].append(projects[project])
    return lesson, (sides["supports"], sides["contradicts"])


def check_dividers(client, names, lessons):
    entries = client.timed_call("book/contents")
    assert len(entries) == LESSONS and any(entry["unused_dividers"] for entry in entries)
    for entry in entries:
        supporting, contrary = lessons[entry["lesson"]["id"]]
        clean = set()
        if supporting and contrary:
            clean = set.intersection(*supporting) - set.union(*contrary)
        assert sorted(entry["unused_dividers"]) == sorted(names[id] for id in clean), entry


def find_risks(ticked, lessons):
    """Returns the circumstances that make each lesson a risk, by its id. None has a limit."""
    risks = {}
    for id, (supporting, contrary) in lessons.items():
        if len(supporting) >= 2 and len(contrary) >= 2:
            clean = set.intersection(*supporting) - set.union(*contrary)
            warnings = set.intersection(*contrary) - set.union(*supporting)
            if reasons := (clean - set(ticked)) | (warnings & set(ticked)):
                risks[id] = reasons
    return risks


def check_matches(client, ticked, lessons):
    expected, risks = {}, find_risks(ticked, lessons)
    for id, sides in lessons.items():
        counts = [sum(len(had & set(ticked)) >= 2 for had in side) for side in sides]
        if any(counts) or id in risks:
            expected[id] = [(count, len(side) - count) for count, side in zip(counts, sides)]
    briefing = client.timed_call("planning/briefing", ticked_ids=ticked, likeness="most")
    assert risks and risks == {
        it["advice"]["lesson"]["id"]: {reason["circumstance"]["id"] for reason in it["reasons"]}
        for it in briefing["risks"]
    }
    advice = [it["advice"] for it in briefing["risks"]] + briefing["advice"]
    assert expected == {
        it["lesson"]["id"]: [(len(it["matching"][side]), it[f"other_{side}"])
                             for side in ("supporting", "contrary")]
        for it in advice
    }


def check_answers(client, names, lessons):
    """Saves as many plans as one person may, and answers all but one risk of each at full length."""
    expected = {}
    for number in range(PLANS):
        ticked = sorted(random.sample(list(names), 12), key=names.get)
        plan = client.call("plans/save", name=f"Plan {number}", sector="water",
                           ticked=[dict(id=id, name=names[id], meaning="") for id in ticked])
        for risk in client.call("answers/sheet", plan_id=plan)["risks"][1:]:
            client.answer_risk(plan, risk, "\N{DROPLET}" * 1000)
        count = len(find_risks(ticked, lessons))
        expected[plan] = (max(count - 1, 0), count)
    listed = client.timed_call("plans/mine")
    assert expected == {it["id"]: (it["answered_count"], it["risk_count"]) for it in listed}
    client.timed_call("answers/sheet", plan_id=plan)


def check_large_book(client):
    names = {}
    for number in range(CIRCUMSTANCES):
        name = f"Circumstance {number}"
        names[client.add_circumstance(name)] = name
    projects = record_projects(client, list(names))
    lessons = dict(write_lesson(client, f"Lesson {number}", projects) for number in range(LESSONS))
    check_dividers(client, names, lessons)
    check_matches(client, list(names)[:3], lessons)
    check_answers(client, names, lessons)
    assert len(client.timed_call("projects/list")) == PROJECTS
    client.timed_call("circumstances/set_retired", id=next(iter(names)), is_retired=True)


random.seed(1)
with running_server():
    check_large_book(Client("admin"))
