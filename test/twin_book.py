#!/usr/bin/env python3
"""Opens a book that was saved by the build whose last record of types is saved/0010. It has names
that are now refused, and names that now count as the same. Bo recorded the projects."""
from harness import Client, running_saved_book

PROJECTS = ["Wells", "Wells\u2800", "İzmir Port", "izmir port", "North\nRoad"]

with running_saved_book("twin_book.tar.gz"):
    assert [Client(it).call("account/me")["name"] for it in ["ed1", "ed2"]] == ["Ed", "Ed\0"]
    bo = Client("bo")
    assert [plan["name"] for plan in bo.call("plans/mine")] == ["\0"]
    seen = bo.call("circumstances/list")
    assert [it["wording"]["name"] for it in seen] == ["Rural", "Rural\u2800"]

    for project in bo.call("projects/list"):
        was = bo.call("projects/one", id=project["id"])["project"]["facts"]
        change = dict(was=was, now=dict(was, finished_in=2019))
        bo.call("projects/correct", seen=seen, id=project["id"], change=change)
    years = {it["name"]: it["finished_in"] for it in bo.call("projects/list")}
    assert years == dict.fromkeys(PROJECTS, 2019)

    was = seen[1]["wording"]
    change = dict(was=was, now=dict(was, theme="money"))
    Client("ed2").call("circumstances/reword", id=seen[1]["id"], change=change)
