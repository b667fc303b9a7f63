"""Gives a scene tables of its own, and writes its history there by SQL, since the routes would
take hours. A link to the database can be made slow."""
import asyncio
import contextlib
import itertools
import os
import subprocess
import threading
import urllib.parse

from harness import MANAGER, call, two_servers

DATABASE = urllib.parse.urlsplit(os.environ["DATABASE_URL"])
schemas = itertools.count()


class Link:
    """A proxy in front of the database, whose round trips take `delay` seconds more."""

    def __init__(self):
        self.delay = 0
        self.loop = asyncio.new_event_loop()
        server = self.loop.run_until_complete(asyncio.start_server(self.connect, "127.0.0.1", 0))
        self.port = server.sockets[0].getsockname()[1]
        threading.Thread(target=self.loop.run_forever, daemon=True).start()

    async def connect(self, from_app, to_app):
        from_database, to_database = await asyncio.open_connection(DATABASE.hostname, DATABASE.port)

        async def carry(source, sink):
            due = 0
            with contextlib.suppress(OSError):
                while data := await source.read(1 << 20):
                    due = max(due + 1e-6, self.loop.time() + self.delay / 2)
                    self.loop.call_at(due, sink.write, data)
            self.loop.call_at(due + 1e-6, sink.close)

        await asyncio.gather(carry(from_app, to_database), carry(from_database, to_app))


class History:
    def __init__(self):
        self.schema, self.link = f"scene_{os.getpid()}_{next(schemas)}", Link()
        self.sql(f"create schema {self.schema}")

    def servers(self):
        login = DATABASE.netloc.rpartition("@")[0]
        url = DATABASE._replace(
            netloc=f"{login}@127.0.0.1:{self.link.port}", query=f"sslmode=disable&schema={self.schema}"
        )
        return two_servers(DATABASE_URL=url.geturl())

    def sql(self, statements):
        return subprocess.run(
            ["psql", "-XAtq1", "-v", "ON_ERROR_STOP=1", "-f", "-", DATABASE.geturl()],
            input=f"set search_path = {self.schema}; set work_mem = '64MB'; {statements}",
            stdout=subprocess.PIPE, text=True, check=True,
        ).stdout

    def load(self, statements):
        """The rules would check each row, so they're off meanwhile. Foreign keys are checked after."""
        keys = self.sql("""
            select conrelid::regclass, conname, pg_get_constraintdef(oid) from pg_constraint
            where contype = 'f' and connamespace = current_schema()::regnamespace""")
        keys = [line.split("|") for line in keys.splitlines()]
        tables = sorted({table for table, _, _ in keys})
        self.sql(";".join([
            *(f"alter table {table} drop constraint {name}" for table, name, _ in keys),
            *(f"alter table {table} disable trigger user" for table in tables),
            statements,
            *(f"alter table {table} enable trigger user" for table in tables),
            *(f"alter table {table} add constraint {name} {key}" for table, name, key in keys),
        ]))

    def deliver(self, slips):
        """Adds a received bale of PET for each `lot` in a query, which gives each slip's lot,
        kiosk_id, collector_id, grams and day. Lots are numbered from 1."""
        self.load(f"""
            create temp table bought as
              select (select coalesce(max(id), 0) from bale) + lot as bale_id, * from ({slips}) slips;
            insert into bale (kiosk_id, recycler_id, area_id, material, first_day, last_day,
                purchased_grams, accepted_grams, status)
              select kiosk_id, (select id from account where role = 'recycler'), 1, 'pet', min(day),
                max(day), sum(grams), sum(grams), 'received'
              from bought group by bale_id, kiosk_id order by bale_id;
            with added as (
              insert into slip (kiosk_id, reference, collector_id, material, grams, paid_kobo,
                  purchased_on, status, bale_id)
                select kiosk_id, 'H-' || bale_id || '-' || row_number() over (), collector_id, 'pet',
                  grams, 0, day, 'baled', bale_id
                from bought returning bale_id, id)
            insert into bale_slip select * from added;
            insert into receipt (bale_id, recycler_id, reference, accepted_grams)
              select id, recycler_id, 'H-' || id, accepted_grams from bale
              where id in (select bale_id from bought) order by id""")

    def certify_all(self, lines_per_bale=1):
        """Divides each bale evenly among new lines, 100 to an order, at 1,000 kobo a kilogram."""
        self.load(f"""
            create temp table part as
              select row_number() over (order by id, n) as number, bale.*,
                purchased_grams / {lines_per_bale} as grams
              from bale, generate_series(1, {lines_per_bale}) n;
            insert into sponsor_order (sponsor_id, reference)
              select (select id from account where role = 'sponsor'), 'H-' || number from part
              where number % 100 = 1 order by number;
            insert into order_line (order_id, material, area_id, first_day, last_day, grams,
                filled_grams, bonus_kobo_per_kg)
              select (number + 99) / 100, material, area_id, first_day, last_day, grams, grams, 1000
              from part order by number;
            insert into certificate (number, grams, sponsor_id, order_id, line_id, bale_id, receipt_id,
                material, area_id, first_day, last_day, purchased_grams, accepted_grams, bonus_kobo)
              select number, grams, (select id from account where role = 'sponsor'),
                (number + 99) / 100, number, id, id, material, area_id, first_day, last_day,
                purchased_grams, accepted_grams, grams
              from part order by number;
            insert into bonus
              select number, collector_id, slip.grams, slip.grams / {lines_per_bale}
              from part join slip on slip.bale_id = part.id order by number, collector_id;
            update bale set certified_grams = purchased_grams""")

    def grow_network(self, days):
        """Adds 40 kiosks with 500 collectors each, and returns their ids. Each kiosk has had a bale
        certified every day, with 1,000 g from each of 100 collectors, who take turns."""
        self.sql("insert into collector (name) select 'No. ' || n from generate_series(1, 20000) n")
        body = {"name": "A kiosk", "role": "kiosk", "area_id": 1}
        kiosk_ids = [call(MANAGER, "/accounts", body)["id"] for _ in range(40)]
        self.deliver(f"""
            select day * 40 + kiosk + 1 as lot, {kiosk_ids[0]} + kiosk as kiosk_id,
              kiosk * 500 + day % 5 * 100 + n as collector_id, 1000 as grams,
              date '2020-01-01' + day as day
            from generate_series(0, {days - 1}) day, generate_series(0, 39) kiosk,
              generate_series(1, 100) n
            order by 1, 3""")
        self.certify_all()
        return kiosk_ids


@contextlib.contextmanager
def afresh():
    """Runs two copies of the server on empty tables."""
    history = History()
    with history.servers():
        yield history
