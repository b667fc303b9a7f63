#!/usr/bin/env python3
"""Draws sheets of 5,000 entries from 200,000 bonus shares, and pays from them, on two copies of the
built server while two kiosks buy and bundle."""
import copy
from concurrent.futures import ThreadPoolExecutor

from harness import (
    MANAGER, Network, all_pages, call, in_parallel, kiosk_at_work, match_all, timed, two_servers,
)

DUE = 10**10


def earn_bonuses(network):
    """Five bales of 1,000 collectors each fill 40 lines, which gives each collector DUE."""
    slip_ids = in_parallel(lambda who: network.buy(who, "pet", 10**7), network.collector_ids)
    for at in range(0, 5000, 1000):
        network.deliver(slip_ids[at:at + 1000], 10**10)
    for _ in range(2):
        network.order("pet", [10**10 // 40] * 100)
    assert len(match_all()) == 200


def draw(network):
    return call(MANAGER, "/sheets", {"kiosk_id": network.kiosk_id})


def close(sheet):
    return call(MANAGER, f"/sheets/{sheet['id']}/close", {})


def pay(network, sheet, collector_ids):
    path = f"/sheets/{sheet['id']}/pay"
    return in_parallel(
        lambda who: call(network.kiosk, path, {"collector_id": who})["paid_kobo"], collector_ids
    )


def largest_sheet(network):
    """200 of its entries are paid, and the rest are released for the next sheet."""
    ids = sorted(network.collector_ids)
    sheet = timed("drawing 5,000 entries", lambda: draw(network))
    assert sheet["total_kobo"] == 5000 * DUE
    assert timed("paying 200", lambda: pay(network, sheet, ids[:200])) == [DUE] * 200

    entries = timed("listing them", lambda: all_pages(f"/sheets/{sheet['id']}/entries?limit=100"))
    assert [(one["collector_id"], one["kobo"]) for one in entries] == [(who, DUE) for who in ids]
    assert [one["status"] for one in entries] == ["paid"] * 200 + ["waiting"] * 4800

    balances = timed("listing the balances", lambda: all_pages("/balances?limit=100"))
    assert [(one["collector_id"], one["owed_kobo"], one["held_kobo"]) for one in balances] == [
        (who, DUE, DUE) for who in ids[200:]
    ]

    assert timed("closing it", lambda: close(sheet))["paid_kobo"] == 200 * DUE
    assert len(all_pages(f"/payouts?sheet_id={sheet['id']}")) == 200


def drawing_while_another_pays(network, other):
    sellers = sorted(network.collector_ids)[:200]
    other.deliver(in_parallel(lambda who: other.buy(who, "pp", 1000), sellers), 200_000)
    other.order("pp", [200_000])
    match_all()

    small = draw(other)
    with ThreadPoolExecutor(1) as pool:
        paying = pool.submit(pay, other, small, sellers)
        large = timed("drawing while another kiosk pays", lambda: draw(network))
        assert paying.result() == [10**6] * 200
    assert large["total_kobo"] == 4800 * DUE


def main():
    with two_servers():
        network = timed("registering 5,000 collectors", lambda: Network(collectors=5000))
        other = copy.copy(network)
        other.kiosk_id, other.kiosk = network.add_account(role="kiosk", area_id=network.area_id)
        timed("earning 200,000 shares", lambda: earn_bonuses(network))
        with kiosk_at_work(network, pause=0.01), kiosk_at_work(other, pause=0.01):
            largest_sheet(network)
            drawing_while_another_pays(network, other)


if __name__ == "__main__":
    main()
