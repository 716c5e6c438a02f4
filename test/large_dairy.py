#!/usr/bin/env python3
"""Asks for a day's list and reports, at a dairy that's been tested every second day for five years.

slow/large_dairy.sh runs it with 4,000 farms, where each request has to beat the server's 30 s.
"""
import os
import subprocess

from client import call, hire, load, running_server, timed

FARMS = int(os.environ.get("FARMS", 250))
SUSPENDED = list(range(100, FARMS + 1, 100))
DAY = "from=2026-12-31&to=2026-12-31"


def ask(query):
    return subprocess.check_output(["psql", "-qAt", os.environ["DATABASE_URL"], "-c", query])


def load_dairy(manager):
    """Every hundredth farm always fails, and farm 1's last test is positive."""
    load(f"""
        insert into farm (supplier_number, name, joined_on)
          select n, 'Farm ' || n, '2022-01-01' from generate_series(1, {FARMS}) n;
        insert into lab_result
            (reference, revision, farm_id, sampled_on, cells, bacteria, is_withdrawn, entered_by,
             received_at)
          select id || '/' || n, 1, id, joined_on + n,
            case id % 100 when 0 then 900000 else 150000 + n end, 20000, false, 1, joined_on + n
          from generate_series(0, 1824, 2) n, farm order by n, id;
        insert into residue_test
            (reference, revision, farm_id, sampled_on, is_positive, is_withdrawn, entered_by,
             received_at)
          select id || '/' || n, 1, id, joined_on + n, id = 1 and n = 1824, false, 1, joined_on + n
          from generate_series(0, 1824, 2) n, farm order by n, id;
        insert into pickup
            (farm_id, collected_at, day, liters, driver_id, standing_at_the_time, load)
          select id, '2026-12-31 07:00Z', '2026-12-31', 2000, 1, 'good', 'D' || (id - 1) / 25
          from farm order by id""")
    for first in range(1, FARMS, 25):
        farm_ids = list(range(first, first + 25))
        plan = dict(name=f"From {first}", weekdays=list(range(1, 8)), farm_ids=farm_ids)
        call(manager, "POST", "/routes", plan)


def skipped_farms(manager):
    lists = timed(manager, "GET", "/collection-lists/2027-01-08")
    skipped = [stop["farm_id"] for route in lists for stop in route["skip"]]
    assert sum(len(route["visit"]) for route in lists) == FARMS - len(skipped)
    return skipped


def check_answers(manager):
    assert len(timed(manager, "GET", "/routes/1/collection-lists/2027-01-08")["visit"]) == 24
    assert skipped_farms(manager) == [1] + SUSPENDED

    total, suspended = 2000 * FARMS, 2000 * len(SUSPENDED)
    liters = timed(manager, "GET", f"/reports/liters?{DAY}")["liters"]
    assert liters == dict(good=total - suspended, warning=0, suspended=suspended, total=total)

    stopped = timed(manager, "GET", f"/reports/stopped-pickups?{DAY}")
    assert [each["farm_id"] for pickups in stopped.values() for each in pickups] == [1] + SUSPENDED

    spoiled = timed(manager, "GET", f"/reports/spoiled-loads?{DAY}")["loads"]
    assert [(each["liters"], each["held_farm_ids"]) for each in spoiled] == [(50_000, [1])]


with running_server():
    manager = hire("manager")
    load_dairy(manager)
    ask("vacuum analyze lab_result, residue_test, pickup, farm")
    check_answers(manager)
