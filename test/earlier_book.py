#!/usr/bin/env python3
"""Opens a book that was saved by the build whose last record of types is saved/0004. It has two
people named Bo, and the second has a plan that ticks Rural and Coastal."""
from harness import Client, running_saved_book

with running_saved_book("earlier_book.tar.gz"):
    for mailbox in ["bo1", "bo2"]:
        bo = Client(mailbox)
        assert bo.call("account/me")["name"] == "Bo"
    names = {it["id"]: it["wording"]["name"] for it in bo.call("circumstances/list")}
    [plan] = bo.call("plans/mine")
    opened = bo.call("plans/open", id=plan["id"])
    assert [names[id] for id in opened["ticked_ids"]] == ["Rural", "Coastal"]
    assert opened["rewordings"] == []
