#!/usr/bin/env python3
"""Opens a book that was saved by the build whose last record of types is saved/0007. Its lesson is
limited to Staged, and its admin has a plan that ticks only Rural."""
from harness import Client, running_saved_book

with running_saved_book("limited_book.tar.gz"):
    client = Client("admin")
    [entry] = client.call("book/contents")
    [limit] = entry["limits"]
    assert (limit["name"], limit["kind"], limit["is_in_doubt"]) == ("Staged", "ordinary", False)

    [plan] = client.call("plans/mine")
    assert (plan["answered_count"], plan["risk_count"]) == (0, 1)
    sheet = client.call("answers/sheet", plan_id=plan["id"])
    assert sheet["plan"]["ticked"] == ["Rural"] and sheet["plan"]["answers"] == []
    assert sheet["plan"]["opened"].get("sector") is None

    [risk] = sheet["risks"]
    client.answer_risk(plan["id"], risk, "It's one small site.")
    assert client.call("plans/mine")[0]["answered_count"] == 1
