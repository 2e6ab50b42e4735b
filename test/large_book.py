#!/usr/bin/env python3
"""Fills the built server with a large random book, and compares the clean dividers and a planner's
risks and matches with those that are worked out here. It prints how long the widest calls take."""
import http.client, json, os, random, subprocess, time, uuid

CIRCUMSTANCES, PROJECTS, LESSONS, PLANS = 40, 1000, 200, 50
EMAIL, PASSWORD = "admin@example.com", "a-long-test-password"


class Client:
    def __init__(self):
        self.connection = http.client.HTTPConnection("127.0.0.1", int(os.environ["PORT"]))
        self.cookie = ""

    def wait_for_server(self):
        for _ in range(300):
            try:
                return self.connection.connect()
            except ConnectionRefusedError:
                time.sleep(0.1)
        raise SystemExit("The server didn't start.")

    def call(self, export, **arguments):
        headers = {
            "content-type": "application/json",
            "origin": os.environ["URL"].rstrip("/"),
            "cookie": self.cookie,
            "idempotency-key": str(uuid.uuid4()),
        }
        self.connection.request("POST", f"/_calls/{export}", json.dumps(arguments), headers)
        reply = self.connection.getresponse()
        body = reply.read()
        assert reply.status == 200, (export, reply.status, body)
        if cookies := reply.headers.get_all("set-cookie"):
            self.cookie = "; ".join(cookie.split(";")[0] for cookie in cookies)
        return json.loads(body)

    def timed_call(self, export, **arguments):
        start = time.monotonic()
        result = self.call(export, **arguments)
        print(f"{export} took {time.monotonic() - start:.3f} s")
        return result


def record_projects(client, circumstances):
    """Returns each project's circumstances, by its id."""
    projects, seen = {}, client.call("circumstances/list")
    for number in range(PROJECTS):
        had = random.sample(circumstances, 12)
        facts = dict(name=f"Project {number}", country="Malawi", sector="water", finished_in=2020,
                     summary="word " * 300, circumstance_ids=had)
        projects[client.call("projects/record", seen=seen, facts=facts)] = set(had)
    return projects


def write_lesson(client, claim, projects):
    """Returns the lesson's id, and the circumstances of the projects on each side."""
    lesson = client.call("lessons/write", statement=dict(claim=claim, sector="water", reasoning=""))
    sides = {"supports": [], "contradicts": []}
    for project in random.sample(list(projects), random.choice([0, 1, 2, 3, 4, 12, 40])):
        stance = random.choice(list(sides))
        client.call("citations/cite", seen=dict(lesson_id=lesson, claim=claim), project_id=project,
                    seen_project=client.call("projects/profile", id=project),
                    finding=dict(stance=stance, note="word " * 40))
        sides[stance].append(projects[project])
    return lesson, (sides["supports"], sides["contradicts"])


def check_dividers(client, names, lessons):
    entries = client.timed_call("book/contents")
    assert len(entries) == LESSONS and any(entry["unused_dividers"] for entry in entries)
    for entry in entries:
        supporting, contrary = lessons[entry["lesson"]["id"]]
        clean = set()
        if supporting and contrary:
            clean = set.intersection(*supporting) - set.union(*contrary)
        assert sorted(entry["unused_dividers"]) == sorted(names[id] for id in clean), entry


def find_risks(ticked, lessons):
    """Returns the circumstances that make each lesson a risk, by its id. None has a limit."""
    risks = {}
    for id, (supporting, contrary) in lessons.items():
        if len(supporting) >= 2 and len(contrary) >= 2:
            clean = set.intersection(*supporting) - set.union(*contrary)
            warnings = set.intersection(*contrary) - set.union(*supporting)
            if reasons := (clean - set(ticked)) | (warnings & set(ticked)):
                risks[id] = reasons
    return risks


def check_matches(client, ticked, lessons):
    expected, risks = {}, find_risks(ticked, lessons)
    for id, sides in lessons.items():
        counts = [sum(len(had & set(ticked)) >= 2 for had in side) for side in sides]
        if any(counts) or id in risks:
            expected[id] = [(count, len(side) - count) for count, side in zip(counts, sides)]
    briefing = client.timed_call("planning/briefing", ticked_ids=ticked, likeness="most")
    assert risks and risks == {
        it["advice"]["lesson"]["id"]: {reason["circumstance"]["id"] for reason in it["reasons"]}
        for it in briefing["risks"]
    }
    advice = [it["advice"] for it in briefing["risks"]] + briefing["advice"]
    assert expected == {
        it["lesson"]["id"]: [(len(it["matching"][side]), it[f"other_{side}"])
                             for side in ("supporting", "contrary")]
        for it in advice
    }


def answer_risk(client, plan, risk, text):
    client.call("answers/save", seen=risk["basis"], plan_id=plan,
                lesson_id=risk["advice"]["lesson"]["id"], change=dict(was=None, now=text))


def check_answers(client, names, lessons):
    """Saves as many plans as one person may, and answers all but one risk of each at full length."""
    expected = {}
    for number in range(PLANS):
        ticked = sorted(random.sample(list(names), 12), key=names.get)
        plan = client.call("plans/save", name=f"Plan {number}", sector="water",
                           ticked=[dict(id=id, name=names[id], meaning="") for id in ticked])
        for risk in client.call("answers/sheet", plan_id=plan)["risks"][1:]:
            answer_risk(client, plan, risk, "\N{DROPLET}" * 1000)
        count = len(find_risks(ticked, lessons))
        expected[plan] = (max(count - 1, 0), count)
    listed = client.timed_call("plans/mine")
    assert expected == {it["id"]: (it["answered_count"], it["risk_count"]) for it in listed}
    client.timed_call("answers/sheet", plan_id=plan)


def check_large_book(client):
    client.wait_for_server()
    client.call("account/sign_in", email=EMAIL, password=PASSWORD)
    names = {}
    for number in range(CIRCUMSTANCES):
        wording = dict(name=f"Circumstance {number}", meaning="", theme="setting")
        names[client.call("circumstances/add", wording=wording)] = wording["name"]
    projects = record_projects(client, list(names))
    lessons = dict(write_lesson(client, f"Lesson {number}", projects) for number in range(LESSONS))
    check_dividers(client, names, lessons)
    check_matches(client, list(names)[:3], lessons)
    check_answers(client, names, lessons)
    assert len(client.timed_call("projects/list")) == PROJECTS
    client.timed_call("circumstances/set_retired", id=next(iter(names)), is_retired=True)


def run_on_server(check, **more_settings):
    settings = dict(os.environ, ADMIN_EMAIL=EMAIL, ADMIN_PASSWORD=PASSWORD, **more_settings)
    with open("server.log", "w") as log:
        server = subprocess.Popen([os.environ["PROGRAM"]], env=settings, stdout=log, stderr=log)
        try:
            check(Client())
        finally:
            server.terminate()
            server.wait()


if __name__ == "__main__":
    random.seed(1)
    run_on_server(check_large_book)
