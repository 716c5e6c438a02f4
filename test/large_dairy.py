#!/usr/bin/env python3
"""Asks for a day's list and reports, at a dairy that's been tested every second day for five years.

slow/large_dairy.sh runs it with 4,000 farms, where each request has to beat the server's 30 s. The
dairy that `make_untidy` leaves is already at that limit, and may get 504. At any size, it checks
that Postgres doesn't visit the tables for each of a farm's records.
"""
import os
import subprocess
import time

from client import call, hire, load, running_server, timed

FARMS = int(os.environ.get("FARMS", 125))
TESTS_PER_FARM = 913
SUSPENDED = list(range(100, FARMS + 1, 100))
DAY = "from=2026-12-31&to=2026-12-31"


def ask(query):
    return subprocess.check_output(["psql", "-qAt", os.environ["DATABASE_URL"], "-c", query])


def load_dairy(manager):
    """Every hundredth farm always fails, and farm 1's last test is positive."""
    load(f"""
        insert into farm (supplier_number, name, joined_on)
          select n, 'Farm ' || n, '2022-01-01' from generate_series(1, {FARMS}) n;
        insert into lab_result
            (reference, revision, farm_id, sampled_on, cells, bacteria, is_withdrawn, entered_by,
             received_at)
          select id || '/' || n, 1, id, joined_on + n,
            case id % 100 when 0 then 900000 else 150000 + n end, 20000, false, 1, joined_on + n
          from generate_series(0, 1824, 2) n, farm order by n, id;
        insert into residue_test
            (reference, revision, farm_id, sampled_on, is_positive, is_withdrawn, entered_by,
             received_at)
          select id || '/' || n, 1, id, joined_on + n, id = 1 and n = 1824, false, 1, joined_on + n
          from generate_series(0, 1824, 2) n, farm order by n, id;
        insert into pickup
            (farm_id, collected_at, day, liters, driver_id, standing_at_the_time, load)
          select id, '2026-12-31 07:00Z', '2026-12-31', 2000, 1, 'good', 'D' || (id - 1) / 25
          from farm order by id""")
    for first in range(1, FARMS, 25):
        farm_ids = list(range(first, first + 25))
        plan = dict(name=f"From {first}", weekdays=list(range(1, 8)), farm_ids=farm_ids)
        call(manager, "POST", "/routes", plan)


def make_untidy():
    """Corrects one record in 25, which changes no answer.

    Every average then has a count that's over its limit, and every farm has had holds.
    """
    load("""
        insert into lab_result
            (reference, revision, farm_id, sampled_on, cells, bacteria, is_withdrawn, entered_by)
          select reference, 2, farm_id, sampled_on, cells + 500000, 300000, false, 1
          from lab_result where (sampled_on - '2022-01-01') % 50 = 20;
        insert into residue_test
            (reference, revision, farm_id, sampled_on, is_positive, is_withdrawn, entered_by)
          select reference, 2, farm_id, sampled_on, true, false, 1
          from residue_test where (sampled_on - '2022-01-01') % 50 = 20""")


def skipped_farms(manager):
    lists = timed(manager, "GET", "/collection-lists/2027-01-08")
    skipped = [stop["farm_id"] for route in lists for stop in route["skip"]]
    assert sum(len(route["visit"]) for route in lists) == FARMS - len(skipped)
    return skipped


def check_answers(manager):
    assert len(timed(manager, "GET", "/routes/1/collection-lists/2027-01-08")["visit"]) == 24
    assert skipped_farms(manager) == [1] + SUSPENDED

    total, suspended = 2000 * FARMS, 2000 * len(SUSPENDED)
    liters = timed(manager, "GET", f"/reports/liters?{DAY}")["liters"]
    assert liters == dict(good=total - suspended, warning=0, suspended=suspended, total=total)

    stopped = timed(manager, "GET", f"/reports/stopped-pickups?{DAY}")
    assert [each["farm_id"] for pickups in stopped.values() for each in pickups] == [1] + SUSPENDED

    spoiled = timed(manager, "GET", f"/reports/spoiled-loads?{DAY}")["loads"]
    assert [(each["liters"], each["held_farm_ids"]) for each in spoiled] == [(50_000, [1])]


def vacuum():
    """Vacuuming leaves new rows alone while an older transaction runs, even in another database."""
    unfinished = """
        select count(*) from pg_class
        where relname in ('lab_result', 'residue_test') and relallvisible < relpages"""
    for _ in range(120):
        ask("vacuum analyze lab_result, residue_test, pickup, farm")
        if int(ask(unfinished)) == 0:
            return
        time.sleep(2)
    raise SystemExit("the tables couldn't be vacuumed")


def table_rows_read():
    """Postgres only has a connection's counts for certain once that has ended."""
    others = """
        select count(*) from pg_stat_activity
        where datname = current_database() and usename = current_user and pid <> pg_backend_pid()"""
    for _ in range(300):
        if int(ask(others)) == 0:
            return int(ask("""
                select sum(seq_tup_read + idx_tup_fetch) from pg_stat_user_tables
                where relname in ('lab_result', 'residue_test')"""))
        time.sleep(0.1)
    raise SystemExit("the server's connections didn't end")


def check_answers_and_work(manager):
    """A farm's rows are scattered, so each that's read from a table costs a page of its own."""
    vacuum()
    before = table_rows_read()
    with running_server():
        check_answers(manager)
    per_farm = (table_rows_read() - before) // FARMS
    assert per_farm < TESTS_PER_FARM // 10, f"Postgres read {per_farm} table rows for each farm"


def late_results_show_at_once(manager, laboratory):
    for day in range(1, 29):
        call(laboratory, "POST", "/results",
             dict(reference=f"LATE/{day}", farm_id=2, sampled_on=f"2026-12-{day:02}",
                  cells=1_000_000_000, bacteria=1_000_000_000))
    call(laboratory, "POST", "/residue-tests",
         dict(reference="1/1824", revision=2, farm_id=3, sampled_on="2026-12-30", is_positive=True,
              changes_farm=True))
    assert skipped_farms(manager) == [2, 3] + SUSPENDED


with running_server():
    manager, laboratory = hire("manager"), hire("laboratory")
    load_dairy(manager)
check_answers_and_work(manager)
make_untidy()
check_answers_and_work(manager)
with running_server():
    late_results_show_at_once(manager, laboratory)
