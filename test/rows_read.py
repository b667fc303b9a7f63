#!/usr/bin/env python3
"""Counts the rows that requests have Postgres read. A request that reads more than its answer needs
gets slower as the network grows, and a count shows that at a size where a clock wouldn't."""
import time

from harness import MANAGER, Network, all_pages, call
from history import History


def total_read(history, table):
    """A connection's counts may not be reported until it ends."""
    while history.sql("""select pid from pg_stat_activity where pid <> pg_backend_pid()
            and datname = current_database() and backend_type = 'client backend'"""):
        time.sleep(0.05)
    return int(history.sql(f"""
        select seq_tup_read + (select sum(idx_tup_read) from pg_stat_user_indexes where relid = counts.relid)
        from pg_stat_user_tables counts where relid = '{table}'::regclass"""))


def reads_at_most(history, most, table, what, work):
    before = total_read(history, table)
    with history.servers():
        work()
    count = total_read(history, table) - before
    print(f"{what}: {count:,} rows of {table}", flush=True)
    assert 0 < count <= most, f"{what} should read at most {most:,} rows of {table}"


def lines_and_bales(history):
    """No two of 1,000 bales have the same days, and only the last of 1,001 lines fits any."""
    with history.servers():
        network = Network(collectors=1)
        history.deliver(f"""
            select lot, {network.kiosk_id} as kiosk_id, 1 as collector_id, 1000 as grams,
              date '2010-01-01' + lot + later as day
            from generate_series(1, 1000) lot, unnest(array[0, 2000]) later""")
        for day in range(1, 11):
            network.order("pet", [1000] * 100, first_day=f"2009-01-{day:02}", last_day="2014-12-31")
        network.order("pet", [1000], first_day="2010-01-01")

    history.sql("analyze bale")
    reads_at_most(history, 10 * 1000, "bale", "a run", lambda: call(MANAGER, "/matching", {}))


def money(history, analyzed):
    """A request reads the shares of the collectors that it's about, a few times at most. Each of the
    20,000 collectors has 10. Postgres has statistics for only the `analyzed` tables."""
    with history.servers():
        history.sql("alter table certificate set (autovacuum_enabled = false)")
        Network(collectors=0)
        kiosk_id = history.grow_network(days=50)[0]
        kiosk = call(MANAGER, f"/accounts/{kiosk_id}/token", {})["token"]

    history.sql(f"analyze {analyzed}")
    payout = {"collector_id": 501, "reference": "P-1", "kobo": 1}
    for what, collectors, work in [
        ("a drawing", 500, lambda: call(MANAGER, "/sheets", {"kiosk_id": kiosk_id})),
        ("a payment", 1, lambda: call(kiosk, "/sheets/1/pay", {"collector_id": 1})),
        ("a direct payout", 1, lambda: call(MANAGER, "/payouts", payout)),
        ("a balance", 1, lambda: call(MANAGER, "/collectors/1/balance")),
        ("a page of balances", 100, lambda: call(MANAGER, "/balances")),
        ("all the balances", 20_000, lambda: all_pages("/balances?limit=100")),
    ]:
        reads_at_most(history, 5 * 10 * collectors, "bonus", what, work)


if __name__ == "__main__":
    lines_and_bales(History())
    for analyzed in ["bonus", "bonus, certificate, bale, collector"]:
        money(History(), analyzed)
