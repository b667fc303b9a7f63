#!/usr/bin/env python3
"""Works on years of a network's history, which takes minutes to load. After `stet build`, run:

    DATA=$(mktemp -d) PORT=8080 PROGRAM=tmp/main kit/bin/with-database slow/long_history.py
"""
import os
import sys
import time

sys.path.insert(0, os.path.join(os.path.dirname(__file__), "..", "test"))
from harness import MANAGER, Network, all_pages, call, kiosk_paying, timed
from history import afresh


def in_seconds(what, work):
    start = time.monotonic()
    result = timed(what, work)
    assert time.monotonic() - start < 15, f"{what} took too long"
    return result


def draw(kiosk_id):
    return call(MANAGER, "/sheets", {"kiosk_id": kiosk_id})


def drawing_while_another_pays(history):
    first, second, *_ = history.grow_network(days=1000)
    token = call(MANAGER, f"/accounts/{first}/token", {})["token"]
    with kiosk_paying(token, draw(first), list(range(1, 501)), pause=1):
        sheet = in_seconds("drawing", lambda: draw(second))
    assert sheet["total_kobo"] == 100_000_000
    entries = all_pages(f"/sheets/{sheet['id']}/entries?limit=100")
    assert [(one["collector_id"], one["kobo"]) for one in entries] == [
        (who, 200_000) for who in range(501, 1001)
    ]


def listing_the_balances(history):
    history.grow_network(days=600)
    balances = in_seconds("listing the balances", lambda: all_pages("/balances?limit=100"))
    assert [(one["collector_id"], one["owed_kobo"]) for one in balances] == [
        (who, 120_000) for who in range(1, 20_001)
    ]

    for who in range(1, 151):
        call(MANAGER, "/payouts", {"collector_id": who, "reference": f"P-{who}", "kobo": 120_000})
    page = call(MANAGER, "/balances")
    assert [one["collector_id"] for one in page["items"]] == list(range(151, 251))
    assert in_seconds("listing the rest", lambda: all_pages("/balances?limit=100")) == balances[150:]


if __name__ == "__main__":
    for scene in [drawing_while_another_pays, listing_the_balances]:
        with afresh() as history:
            Network(collectors=0)
            scene(history)
