#!/usr/bin/env python3
"""Runs two copies of the built server on one database. It sends them the largest requests that the
limits allow while a kiosk is at work, since a long transaction can lose to short ones every time,
and then a busy day's work from several callers at once."""
from harness import (
    MANAGER, Network, all_pages, call, in_parallel, kiosk_at_work, match_all, timed, two_servers,
)


def withdraw_and_restore(certificate, what):
    path = f"/certificates/{certificate['number']}"
    call(MANAGER, f"{path}/withdraw", {"reason": "a slip of the finger"})
    restored = timed(what, lambda: call(MANAGER, f"{path}/restore", {}))
    assert restored.pop("restored_at") and restored == certificate


def largest_requests(network):
    """One bale of 1000 collectors' heaviest slips fills 100 lines, with 100,000 bonuses."""
    slip_ids = in_parallel(lambda who: network.buy(who, "pet", 10**7), network.collector_ids)
    receipt = timed("the largest bale", lambda: network.deliver(slip_ids, 10**12))
    timed("the largest order", lambda: network.order("pet", [10**8] * 99 + [10**12]))
    certificates = timed("matching them", match_all)
    assert [one["grams"] for one in certificates] == [10**8] * 100

    balance = f"/collectors/{network.collector_ids[0]}/balance"
    assert call(MANAGER, balance)["owed_kobo"] == 10**10
    withdraw_and_restore(certificates[0], "restoring one with 1,000 shares")
    assert call(MANAGER, balance)["owed_kobo"] == 10**10
    void = f"/receipts/{receipt['id']}/void"
    timed("voiding its receipt", lambda: call(MANAGER, void, {"reason": "é" * 1000}))
    assert call(MANAGER, balance)["owed_kobo"] == 0
    timed("unbundling it", lambda: call(MANAGER, f"/bales/{receipt['bale_id']}/unbundle", {}))
    held = timed("listing its slips", lambda: all_pages(f"/slips?bale_id={receipt['bale_id']}"))
    assert [slip["id"] for slip in held] == sorted(slip_ids)

    in_parallel(lambda _: network.order("ps", [10**12] * 100), range(100))
    page = timed("the largest page", lambda: call(MANAGER, "/orders?status=unfilled"))
    assert sum(len(order["lines"]) for order in page["items"]) == 10_000


def busy_day(network):
    """Callers deliver 300 bales and run the matching, all at once."""
    network.order("hdpe", [2500] * 100)

    def deliver_and_match(n):
        network.deliver([network.buy(who, "hdpe", 500) for who in network.collector_ids[n:n + 2]], 800)
        if n % 5 == 0:
            call(MANAGER, "/matching", {})

    timed("a busy day", lambda: in_parallel(deliver_and_match, range(300)))
    match_all()

    certificates = all_pages("/certificates?limit=100")
    assert [one["number"] for one in certificates] == list(range(1, len(certificates) + 1))
    by_bale = {}
    for one in certificates:
        if one["status"] == "in_force":
            by_bale[one["bale_id"]] = by_bale.get(one["bale_id"], 0) + one["grams"]
    assert list(by_bale.values()) == [800] * 300


def most_divided_bale(network):
    """One bale fills 12,000 small lines. One of those certificates is restored and one retired, and
    then the receipt is voided."""
    receipt = network.deliver([network.buy(network.collector_ids[0], "pvc", 10**7)], 10**7)
    orders = [network.order("pvc", [100] * 100) for _ in range(120)]
    certificates = timed("matching 12,000 lines", match_all)
    assert len(certificates) == 12_000

    call(MANAGER, f"/orders/{orders[-1]['id']}/cancel", {})
    with kiosk_at_work(network, pause=0.01):
        withdraw_and_restore(certificates[-1], "restoring one, of a canceled order")

    withdraw = f"/certificates/{certificates[0]['number']}/withdraw"
    timed("retiring one", lambda: call(MANAGER, withdraw, {"reason": "sold", "retire": True}))

    void = f"/receipts/{receipt['id']}/void"
    timed("withdrawing them at once", lambda: call(MANAGER, void, {"reason": "forged"}))
    bale = call(MANAGER, f"/bales/{receipt['bale_id']}")
    assert (bale["certified_grams"], bale["retired_grams"]) == (0, 100)
    for order in orders:
        lines = call(MANAGER, f"/orders/{order['id']}")["lines"]
        assert [line["filled_grams"] for line in lines] == [0] * 100

    call(MANAGER, f"/orders/{orders[0]['id']}/cancel", {})
    timed("entering an order again", lambda: network.order("pvc", [100] * 100, orders[0]["reference"]))


def main():
    with two_servers():
        network = Network()
        with kiosk_at_work(network):
            largest_requests(network)
        busy_day(network)
        most_divided_bale(network)


if __name__ == "__main__":
    main()
