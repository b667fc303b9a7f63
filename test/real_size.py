#!/usr/bin/env python3
"""Runs two copies of the built server on one database. It sends them the largest requests that the
limits allow while a kiosk is at work, since a long transaction can lose to short ones every time,
and then a busy day's work from several callers at once."""
import contextlib
import itertools
import json
import os
import subprocess
import threading
import time
import urllib.error
import urllib.request
from concurrent.futures import ThreadPoolExecutor

MANAGER = "the-first-managers-token-for-tests"
PORTS = [int(os.environ["PORT"]), int(os.environ["PORT"]) + 1]
serials = itertools.count()


def call(token, path, body=None):
    """Sends a GET, or a POST if there's a body, to each copy in turn."""
    request = urllib.request.Request(
        f"http://127.0.0.1:{PORTS[next(serials) % 2]}{path}",
        data=None if body is None else json.dumps(body).encode(),
        headers={"authorization": f"Bearer {token}", "content-type": "application/json"},
    )
    try:
        with urllib.request.urlopen(request, timeout=60) as reply:
            return json.load(reply)
    except urllib.error.HTTPError as refusal:
        raise AssertionError(f"{path}: {refusal.code} {refusal.read()}") from None


def timed(what, work):
    start = time.monotonic()
    result = work()
    print(f"{what}: {time.monotonic() - start:.2f} s", flush=True)
    return result


def in_parallel(work, items):
    with ThreadPoolExecutor(8) as pool:
        return list(pool.map(work, items))


def all_pages(path):
    page = call(MANAGER, path)
    items = page["items"]
    while page.get("next"):
        page = call(MANAGER, f"{path}&after={page['next']}")
        items += page["items"]
    return items


def match_all():
    """Runs the matching until nothing is left, and returns the certificates that it issued."""
    certificates = []
    while True:
        run = call(MANAGER, "/matching", {})
        certificates += run["certificates"]
        if not run["has_more"]:
            return certificates


def wait_until_ready(port):
    for _ in range(300):
        try:
            return urllib.request.urlopen(f"http://127.0.0.1:{port}/healthz", timeout=5).close()
        except OSError:
            time.sleep(0.1)
    raise AssertionError("the server didn't start")


class Network:
    def __init__(self, collectors=1000):
        self.area_id = call(MANAGER, "/areas", {"name": "Ikeja"})["id"]
        self.kiosk_id, self.kiosk = self.add_account(role="kiosk", area_id=self.area_id)
        self.recycler_id, self.recycler = self.add_account(role="recycler")
        self.sponsor_id, _ = self.add_account(role="sponsor")
        self.collector_ids = in_parallel(
            lambda n: call(self.kiosk, "/collectors", {"name": f"Collector {n}"})["id"],
            range(collectors),
        )

    def add_account(self, **fields):
        account_id = call(MANAGER, "/accounts", {"name": "A name", **fields})["id"]
        return account_id, call(MANAGER, f"/accounts/{account_id}/token", {})["token"]

    def buy(self, collector_id, material, grams):
        return call(self.kiosk, "/slips", {
            "reference": f"S-{next(serials)}", "collector_id": collector_id, "material": material,
            "grams": grams, "paid_kobo": 10**10, "purchased_on": "2020-02-15",
        })["id"]

    def deliver(self, slip_ids, accepted_grams):
        bale = call(self.kiosk, "/bales", {"recycler_id": self.recycler_id, "slip_ids": slip_ids})
        return call(self.recycler, "/receipts", {
            "bale_id": bale["id"], "reference": f"W-{next(serials)}", "accepted_grams": accepted_grams,
        })

    def order(self, material, line_grams, reference=None, **terms):
        lines = [{
            "material": material, "area_id": self.area_id, "first_day": "2020-02-01",
            "last_day": "2020-02-29", "grams": grams, "bonus_kobo_per_kg": 10**6, **terms,
        } for grams in line_grams]
        return call(MANAGER, "/orders", {
            "sponsor_id": self.sponsor_id, "reference": reference or f"O-{next(serials)}",
            "lines": lines,
        })


@contextlib.contextmanager
def meanwhile(step, pause):
    """Takes a step at once, and again after each pause. It fails if any of them does."""
    is_closed = threading.Event()

    def work():
        step()
        while not is_closed.wait(pause):
            step()

    with ThreadPoolExecutor(1) as pool:
        working = pool.submit(work)
        try:
            yield
        finally:
            is_closed.set()
        working.result()


def kiosk_at_work(network, pause=0.2, material="ldpe"):
    """Meanwhile, small bales that nobody has ordered are delivered."""
    return meanwhile(
        lambda: network.deliver([network.buy(network.collector_ids[0], material, 500)], 400), pause
    )


def kiosk_paying(token, sheet, collector_ids, pause):
    """Meanwhile, a sheet's entries are paid. Each of `collector_ids` is taken as it's paid."""
    path = f"/sheets/{sheet['id']}/pay"
    return meanwhile(lambda: call(token, path, {"collector_id": collector_ids.pop(0)}), pause)


def withdraw_and_restore(certificate, what):
    path = f"/certificates/{certificate['number']}"
    call(MANAGER, f"{path}/withdraw", {"reason": "a slip of the finger"})
    restored = timed(what, lambda: call(MANAGER, f"{path}/restore", {}))
    assert restored.pop("restored_at") and restored == certificate


def largest_requests(network):
    """One bale of 1000 collectors' heaviest slips fills 100 lines, with 100,000 bonuses."""
    slip_ids = in_parallel(lambda who: network.buy(who, "pet", 10**7), network.collector_ids)
    receipt = timed("the largest bale", lambda: network.deliver(slip_ids, 10**12))
    timed("the largest order", lambda: network.order("pet", [10**8] * 99 + [10**12]))
    certificates = timed("matching them", match_all)
    assert [one["grams"] for one in certificates] == [10**8] * 100

    balance = f"/collectors/{network.collector_ids[0]}/balance"
    assert call(MANAGER, balance)["owed_kobo"] == 10**10
    withdraw_and_restore(certificates[0], "restoring one with 1,000 shares")
    assert call(MANAGER, balance)["owed_kobo"] == 10**10
    void = f"/receipts/{receipt['id']}/void"
    timed("voiding its receipt", lambda: call(MANAGER, void, {"reason": "é" * 1000}))
    assert call(MANAGER, balance)["owed_kobo"] == 0
    timed("unbundling it", lambda: call(MANAGER, f"/bales/{receipt['bale_id']}/unbundle", {}))
    held = timed("listing its slips", lambda: all_pages(f"/slips?bale_id={receipt['bale_id']}"))
    assert [slip["id"] for slip in held] == sorted(slip_ids)

    in_parallel(lambda _: network.order("ps", [10**12] * 100), range(100))
    page = timed("the largest page", lambda: call(MANAGER, "/orders?status=unfilled"))
    assert sum(len(order["lines"]) for order in page["items"]) == 10_000


def busy_day(network):
    """Callers deliver 300 bales and run the matching, all at once."""
    network.order("hdpe", [2500] * 100)

    def deliver_and_match(n):
        network.deliver([network.buy(who, "hdpe", 500) for who in network.collector_ids[n:n + 2]], 800)
        if n % 5 == 0:
            call(MANAGER, "/matching", {})

    timed("a busy day", lambda: in_parallel(deliver_and_match, range(300)))
    match_all()

    certificates = all_pages("/certificates?limit=100")
    assert [one["number"] for one in certificates] == list(range(1, len(certificates) + 1))
    by_bale = {}
    for one in certificates:
        if one["status"] == "in_force":
            by_bale[one["bale_id"]] = by_bale.get(one["bale_id"], 0) + one["grams"]
    assert list(by_bale.values()) == [800] * 300


def most_divided_bale(network):
    """One bale fills 12,000 small lines. One of those certificates is restored and one retired, and
    then the receipt is voided."""
    receipt = network.deliver([network.buy(network.collector_ids[0], "pvc", 10**7)], 10**7)
    orders = [network.order("pvc", [100] * 100) for _ in range(120)]
    certificates = timed("matching 12,000 lines", match_all)
    assert len(certificates) == 12_000

    call(MANAGER, f"/orders/{orders[-1]['id']}/cancel", {})
    with kiosk_at_work(network, pause=0.01):
        withdraw_and_restore(certificates[-1], "restoring one, of a canceled order")

    withdraw = f"/certificates/{certificates[0]['number']}/withdraw"
    timed("retiring one", lambda: call(MANAGER, withdraw, {"reason": "sold", "retire": True}))

    void = f"/receipts/{receipt['id']}/void"
    timed("withdrawing them at once", lambda: call(MANAGER, void, {"reason": "forged"}))
    bale = call(MANAGER, f"/bales/{receipt['bale_id']}")
    assert (bale["certified_grams"], bale["retired_grams"]) == (0, 100)
    for order in orders:
        lines = call(MANAGER, f"/orders/{order['id']}")["lines"]
        assert [line["filled_grams"] for line in lines] == [0] * 100

    call(MANAGER, f"/orders/{orders[0]['id']}/cancel", {})
    timed("entering an order again", lambda: network.order("pvc", [100] * 100, orders[0]["reference"]))


@contextlib.contextmanager
def two_servers(**overrides):
    servers = []
    try:
        for port in PORTS:
            settings = {**os.environ, "PORT": str(port), "ADMIN_TOKEN": MANAGER, **overrides}
            with open(f"server-{port}.log", "w") as log:
                servers.append(subprocess.Popen([os.environ["PROGRAM"]], env=settings, stderr=log))
        for port in PORTS:
            wait_until_ready(port)
        yield
    finally:
        for server in servers:
            server.terminate()
            server.wait()


def main():
    with two_servers():
        network = Network()
        with kiosk_at_work(network):
            largest_requests(network)
        busy_day(network)
        most_divided_bale(network)


if __name__ == "__main__":
    main()
