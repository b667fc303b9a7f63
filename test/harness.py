"""What the scripts share: two copies of the built server, a client for them, a network to work in,
and kiosks that keep working meanwhile."""
import contextlib
import itertools
import json
import os
import subprocess
import threading
import time
import urllib.error
import urllib.request
from concurrent.futures import ThreadPoolExecutor

MANAGER = "the-first-managers-token-for-tests"
PORTS = [int(os.environ["PORT"]), int(os.environ["PORT"]) + 1]
serials = itertools.count()


def call(token, path, body=None):
    """Sends a GET, or a POST if there's a body, to each copy in turn."""
    request = urllib.request.Request(
        f"http://127.0.0.1:{PORTS[next(serials) % 2]}{path}",
        data=None if body is None else json.dumps(body).encode(),
        headers={"authorization": f"Bearer {token}", "content-type": "application/json"},
    )
    try:
        with urllib.request.urlopen(request, timeout=60) as reply:
            return json.load(reply)
    except urllib.error.HTTPError as refusal:
        raise AssertionError(f"{path}: {refusal.code} {refusal.read()}") from None


def timed(what, work):
    start = time.monotonic()
    result = work()
    print(f"{what}: {time.monotonic() - start:.2f} s", flush=True)
    return result


def in_parallel(work, items):
    with ThreadPoolExecutor(8) as pool:
        return list(pool.map(work, items))


def all_pages(path):
    page = call(MANAGER, path)
    items = page["items"]
    while page.get("next"):
        page = call(MANAGER, f"{path}&after={page['next']}")
        items += page["items"]
    return items


def match_all():
    """Runs the matching until nothing is left, and returns the certificates that it issued."""
    certificates = []
    while True:
        run = call(MANAGER, "/matching", {})
        certificates += run["certificates"]
        if not run["has_more"]:
            return certificates


def wait_until_ready(port):
    for _ in range(300):
        try:
            return urllib.request.urlopen(f"http://127.0.0.1:{port}/healthz", timeout=5).close()
        except OSError:
            time.sleep(0.1)
    raise AssertionError("the server didn't start")


@contextlib.contextmanager
def two_servers(**overrides):
    servers = []
    try:
        for port in PORTS:
            settings = {**os.environ, "PORT": str(port), "ADMIN_TOKEN": MANAGER, **overrides}
            with open(f"server-{port}.log", "w") as log:
                servers.append(subprocess.Popen([os.environ["PROGRAM"]], env=settings, stderr=log))
        for port in PORTS:
            wait_until_ready(port)
        yield
    finally:
        for server in servers:
            server.terminate()
            server.wait()


class Network:
    def __init__(self, collectors=1000):
        self.area_id = call(MANAGER, "/areas", {"name": "Ikeja"})["id"]
        self.kiosk_id, self.kiosk = self.add_account(role="kiosk", area_id=self.area_id)
        self.recycler_id, self.recycler = self.add_account(role="recycler")
        self.sponsor_id, _ = self.add_account(role="sponsor")
        self.collector_ids = in_parallel(
            lambda n: call(self.kiosk, "/collectors", {"name": f"Collector {n}"})["id"],
            range(collectors),
        )

    def add_account(self, **fields):
        account_id = call(MANAGER, "/accounts", {"name": "A name", **fields})["id"]
        return account_id, call(MANAGER, f"/accounts/{account_id}/token", {})["token"]

    def buy(self, collector_id, material, grams):
        return call(self.kiosk, "/slips", {
            "reference": f"S-{next(serials)}", "collector_id": collector_id, "material": material,
            "grams": grams, "paid_kobo": 10**10, "purchased_on": "2020-02-15",
        })["id"]

    def deliver(self, slip_ids, accepted_grams):
        bale = call(self.kiosk, "/bales", {"recycler_id": self.recycler_id, "slip_ids": slip_ids})
        return call(self.recycler, "/receipts", {
            "bale_id": bale["id"], "reference": f"W-{next(serials)}", "accepted_grams": accepted_grams,
        })

    def order(self, material, line_grams, reference=None, **terms):
        lines = [{
            "material": material, "area_id": self.area_id, "first_day": "2020-02-01",
            "last_day": "2020-02-29", "grams": grams, "bonus_kobo_per_kg": 10**6, **terms,
        } for grams in line_grams]
        return call(MANAGER, "/orders", {
            "sponsor_id": self.sponsor_id, "reference": reference or f"O-{next(serials)}",
            "lines": lines,
        })


@contextlib.contextmanager
def meanwhile(step, pause):
    """Takes a step at once, and again after each pause. It fails if any of them does."""
    is_closed = threading.Event()

    def work():
        step()
        while not is_closed.wait(pause):
            step()

    with ThreadPoolExecutor(1) as pool:
        working = pool.submit(work)
        try:
            yield
        finally:
            is_closed.set()
        working.result()


def kiosk_at_work(network, pause=0.2, material="ldpe"):
    """Meanwhile, small bales that nobody has ordered are delivered."""
    return meanwhile(
        lambda: network.deliver([network.buy(network.collector_ids[0], material, 500)], 400), pause
    )


def kiosk_paying(token, sheet, collector_ids, pause):
    """Meanwhile, a sheet's entries are paid. Each of `collector_ids` is taken as it's paid."""
    path = f"/sheets/{sheet['id']}/pay"
    return meanwhile(lambda: call(token, path, {"collector_id": collector_ids.pop(0)}), pause)
