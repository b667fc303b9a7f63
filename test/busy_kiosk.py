#!/usr/bin/env python3
"""Runs the matching and voids a receipt while a kiosk is at work, at sizes where those could take
long enough to lose to the kiosk every time."""
from harness import MANAGER, Network, all_pages, call, kiosk_at_work, kiosk_paying, timed
from history import afresh

RATE = {"bonus_kobo_per_kg": 1000}


def run_matching(what):
    run = timed(what, lambda: call(MANAGER, "/matching", {}))
    issued = [(one["number"], one["bale_id"], one["grams"]) for one in run["certificates"]]
    return issued, run["has_more"]


def distant_database(history):
    network = Network(collectors=100)
    payees = sorted(network.collector_ids)
    history.deliver(f"""
        select 1 as lot, {network.kiosk_id} as kiosk_id, id as collector_id, 1000 as grams,
          date '2020-01-15' as day from collector""")
    history.certify_all()
    sheet = call(MANAGER, "/sheets", {"kiosk_id": network.kiosk_id})
    history.deliver(f"""
        select lot, {network.kiosk_id} as kiosk_id, collector_id, 1000 as grams, date '2020-02-15' as day
        from generate_series(1, 1000) lot, generate_series(1, 20) collector_id""")
    network.order("pet", [20_000_000], **RATE)

    # The bale that earned the sheet was the first, and has the first certificate.
    history.link.delay = 0.008
    with kiosk_paying(network.kiosk, sheet, payees, pause=1):
        first = run_matching("a run while a kiosk pays")
    with kiosk_at_work(network, pause=1, material="pp"):
        second = run_matching("a run while it delivers")
    assert first == ([(n, n, 20_000) for n in range(2, 102)], True)
    assert second == ([(n, n, 20_000) for n in range(102, 202)], True)


def lines_that_nothing_fits(history):
    network = Network(collectors=1)
    history.deliver(f"""
        select lot, {network.kiosk_id} as kiosk_id, 1 as collector_id, 1000 as grams,
          date '2020-10-31' + later as day
        from generate_series(1, 2000) lot, generate_series(0, 1) later""")
    for _ in range(60):
        network.order("pet", [1000] * 100, first_day="2020-10-01", last_day="2020-10-31", **RATE)
    last = network.order("pet", [1000], first_day="2020-10-01", last_day="2020-12-31", **RATE)

    with kiosk_at_work(network, pause=0.5, material="pp"):
        assert run_matching("a run past 6,000 lines") == ([(1, 1, 1000)], False)
    assert call(MANAGER, "/certificates/1")["order_id"] == last["id"]


def much_divided_bale(history):
    network = Network(collectors=1)
    history.deliver(f"""
        select 1 as lot, {network.kiosk_id} as kiosk_id, 1 as collector_id, 10000000 as grams,
          date '2020-02-15' as day""")
    history.certify_all(lines_per_bale=20_000)
    with kiosk_at_work(network, pause=0.5, material="pp"):
        timed("voiding", lambda: call(MANAGER, "/receipts/1/void", {"reason": "forged"}))
    assert len(all_pages("/certificates?status=withdrawn")) == 20_000
    assert call(MANAGER, "/collectors/1/balance")["earned_kobo"] == 0


if __name__ == "__main__":
    for scene in [distant_database, lines_that_nothing_fits, much_divided_bale]:
        with afresh() as history:
            scene(history)
