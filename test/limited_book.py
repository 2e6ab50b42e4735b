#!/usr/bin/env python3
"""Opens a book that was saved by the build whose last record of types is saved/0007. Its lesson is
limited to Staged, and its admin has a plan that ticks only Rural."""
import pathlib, shutil, tempfile
from large_book import EMAIL, PASSWORD, answer_risk, run_on_server


def check_limited_book(client):
    client.wait_for_server()
    client.call("account/sign_in", email=EMAIL, password=PASSWORD)
    [entry] = client.call("book/contents")
    [limit] = entry["limits"]
    assert (limit["name"], limit["kind"], limit["is_in_doubt"]) == ("Staged", "ordinary", False)

    [plan] = client.call("plans/mine")
    assert (plan["answered_count"], plan["risk_count"]) == (0, 1)
    sheet = client.call("answers/sheet", plan_id=plan["id"])
    assert sheet["plan"]["ticked"] == ["Rural"] and sheet["plan"]["answers"] == []
    assert sheet["plan"]["opened"].get("sector") is None

    [risk] = sheet["risks"]
    answer_risk(client, plan["id"], risk, "It's one small site.")
    assert client.call("plans/mine")[0]["answered_count"] == 1


with tempfile.TemporaryDirectory() as folder:
    shutil.unpack_archive(pathlib.Path(__file__).with_suffix(".tar.gz"), folder)
    run_on_server(check_limited_book, DATA=folder)
