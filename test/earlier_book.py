#!/usr/bin/env python3
"""Opens a book that was saved by the build whose last record of types is saved/0004. It has two
people named Bo, and the second has a plan that ticks Rural and Coastal."""
import pathlib, shutil, tempfile
from large_book import PASSWORD, Client, run_on_server


def check_earlier_book(client):
    client.wait_for_server()
    for email in ["bo1@example.com", "bo2@example.com"]:
        bo = Client()
        bo.call("account/sign_in", email=email, password=PASSWORD)
        assert bo.call("account/me")["name"] == "Bo"
    names = {it["id"]: it["wording"]["name"] for it in bo.call("circumstances/list")}
    [plan] = bo.call("plans/mine")
    opened = bo.call("plans/open", id=plan["id"])
    assert [names[id] for id in opened["ticked_ids"]] == ["Rural", "Coastal"]
    assert opened["rewordings"] == []


with tempfile.TemporaryDirectory() as folder:
    shutil.unpack_archive(pathlib.Path(__file__).with_suffix(".tar.gz"), folder)
    run_on_server(check_earlier_book, DATA=folder)
