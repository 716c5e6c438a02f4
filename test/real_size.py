#!/usr/bin/env python3
"""Runs the built server on a whole dairy's records, and on the longest history of one farm.

slow/real_size.sh runs it with 1,000 farms.
"""
import os
import time
from concurrent.futures import ThreadPoolExecutor

from client import call, conflict, hire, load, running_server, timed

FARMS = int(os.environ.get("FARMS", 250))
POLICY = dict(mean="geometric", cell_limit=400_000, cell_window_days=366, bacteria_limit=100_000,
              bacteria_window_days=366, warning_days=30, recovery_samples=3, max_gap_days=31)


def whole_dairy(manager, driver):
    """Five years of weekly samples, and 183 pickups a farm in 2025.

    Each result passes, and arrives two days after its sample. Then all of every tenth farm's are
    corrected to failures.
    """
    load(f"""
        insert into farm (supplier_number, name, joined_on)
          select n, 'Farm ' || n, '2021-01-01' from generate_series(1, {FARMS}) n;
        insert into lab_result
            (reference, revision, farm_id, sampled_on, cells, bacteria, is_withdrawn, entered_by,
             received_at)
          select id || '/' || week, 1, id, joined_on + 7 * week, 150000 + week, 20000, false, 1,
            joined_on + 7 * week + 2
          from generate_series(0, 260) week, farm order by week;
        insert into lab_result
            (reference, revision, farm_id, sampled_on, cells, bacteria, is_withdrawn, entered_by)
          select reference, 2, farm_id, sampled_on, 900000, bacteria, false, 1
          from lab_result where farm_id % 10 = 0;
        insert into pickup (farm_id, collected_at, day, liters, driver_id, standing_at_the_time)
          select id, day + interval '7 hours', day, 2000, 1, 'good'
          from generate_series(timestamp '2025-01-01', '2025-12-31', '2 days') day, farm order by day;
        analyze""")
    for first in range(1, FARMS, 25):
        plan = dict(name=f"From {first}", weekdays=[3], farm_ids=list(range(first, first + 25)))
        call(manager, "POST", "/routes", plan)

    assert len(timed(driver, "GET", "/routes/1/collection-lists/2025-12-31")["visit"]) == 23
    lists = timed(driver, "GET", "/collection-lists/2025-12-31")
    visited = [stop["farm_id"] for route in lists for stop in route["visit"]]
    assert visited == [n for n in range(1, FARMS + 1) if n % 10 != 0]

    total = FARMS * 183 * 2000
    liters = timed(manager, "GET", "/reports/liters?from=2000-01-01&to=2099-12-31")["liters"]
    assert liters == dict(good=total * 9 // 10, warning=0, suspended=total // 10, total=total)
    stopped = timed(manager, "GET", "/reports/stopped-pickups?from=2000-01-01&to=2099-12-31")
    assert len(stopped["found_late"]) == FARMS * 183 // 10

    lists = timed(driver, "GET", "/collection-lists/2099-12-30")
    assert sum(len(route["skip"]) for route in lists) == FARMS


def whole_dairy_tested(manager, driver):
    """A residue test of every farm each week of 2025, in which only farm 1 is ever positive.

    One driver made all of the pickups, with no dockets, so that spoils every one of them.
    """
    load("""
        insert into residue_test
            (reference, revision, farm_id, sampled_on, is_positive, is_withdrawn, entered_by)
          select id || '/' || week, 1, id, date '2025-01-01' + 7 * week, id = 1, false, 1
          from generate_series(0, 51) week, farm order by week;
        analyze residue_test""")
    lists = timed(driver, "GET", "/collection-lists/2025-12-31")
    assert [stop["farm_id"] for route in lists for stop in route["skip"] if stop["is_held"]] == [1]

    spoiled = timed(manager, "GET", "/reports/spoiled-loads?from=2000-01-01&to=2099-12-31")
    assert spoiled["liters"] == FARMS * 183 * 2000
    assert [len(each["pickups"]) for each in spoiled["loads"]] == [FARMS] * 183


def longest_history(manager, driver):
    """A sample every day for 26 years, under the widest windows that a policy may have.

    For 1,000 days, only the geometric mean of its cells is within the limit.
    """
    call(manager, "PUT", "/policies/2000-01-01", POLICY)
    farm = call(manager, "POST", "/farms",
                dict(supplier_number="OLDEST", name="Oldest", joined_on="2000-01-01"))["id"]
    load(f"""
        insert into lab_result
            (reference, revision, farm_id, sampled_on, cells, bacteria, is_withdrawn, entered_by)
          select 'OLD/' || n, 1, {farm}, date '2000-01-01' + n,
            case when n < 1000 then 200000 + n % 2 * 590000 else 390000 + n % 3 * 9000 end,
            90000 + n % 3 * 9000, false, 1
          from generate_series(0, 9496) n""")

    periods = timed(manager, "GET", f"/farms/{farm}/history")["periods"]
    assert (periods[0]["standing"], periods[0]["last_day"]) == ("good", "2026-01-31")
    timed(driver, "POST", "/pickups",
          dict(farm_id=farm, collected_at=time.strftime("%FT%TZ", time.gmtime(time.time() + 1)),
               liters=1_000_000))
    return farm


def most_pickups(manager, driver, farm):
    """A pickup every day for 26 years, all but the last day's in one of 950 dry periods."""
    load(f"""
        insert into dry_period
          select {farm}, date '2000-01-01' + n, date '2000-01-01' + least(n + 9, 9495)
          from generate_series(0, 9495, 10) n;
        insert into pickup (farm_id, collected_at, day, liters, driver_id, standing_at_the_time)
          select {farm}, day + interval '7 hours', day, 2000, 1, 'good'
          from generate_series(timestamp '2000-01-01', '2025-12-31', '1 day') day""")
    period = f"/farms/{farm}/dry-periods/2000-01-01"
    assert "2025-12-31" in conflict(manager, "PUT", period, {})
    timed(manager, "PUT", period, dict(last_day="2025-12-30"))

    pickup = dict(farm_id=farm, collected_at="2025-12-31T19:00:00Z", liters=24_000)
    call(manager, "DELETE", f"/pickups/{timed(driver, 'POST', '/pickups', pickup)['id']}")
    assert "was canceled" in conflict(driver, "POST", "/pickups", pickup)


def most_results(laboratory, farm):
    """The real clock has microseconds, and a time that a reply shows still makes a repeat."""
    result = dict(reference="NEW", farm_id=farm, sampled_on="2025-12-31", cells=1, bacteria=1)
    entry = timed(laboratory, "POST", "/results", result)
    repeat = dict(result, reported_at=entry["reported_at"])
    assert call(laboratory, "POST", "/results", repeat) == entry
    assert len(timed(laboratory, "GET", f"/farms/{farm}/results?limit=500")["items"]) == 500


def most_residue_tests(manager, driver, laboratory, farm):
    """A test every day for 26 years. Every other one is positive, and half of each kind are late.

    A late negative leaves its own morning's milk held.
    """
    load(f"""
        insert into residue_test
            (reference, revision, farm_id, sampled_on, is_positive, is_withdrawn, entered_by,
             reported_at)
          select 'OLD/' || n, 1, {farm}, date '2000-01-01' + n, n % 2 = 0, false, 1,
            date '2000-01-01' + n + (6 + n % 4) * interval '1 hour'
          from generate_series(0, 9495) n;
        update pickup set load = 'D' || id where farm_id = {farm}""")
    test = dict(reference="NEW", farm_id=farm, sampled_on="2025-12-31", is_positive=False)
    timed(laboratory, "POST", "/residue-tests", test)
    assert len(timed(laboratory, "GET", f"/farms/{farm}/residue-tests?limit=500")["items"]) == 500
    assert len(timed(manager, "GET", f"/farms/{farm}/history")["holds"]) == 4748

    scope = f"from=2000-01-01&to=2025-12-31&farm_id={farm}"
    assert len(timed(manager, "GET", f"/reports/spoiled-loads?{scope}")["loads"]) == 4748 + 2374
    pickup = dict(farm_id=farm, collected_at="2025-12-29T19:00:00Z", liters=1, load="D" * 100)
    assert timed(driver, "POST", "/pickups", pickup)["held_at_the_time"]

    # With no suspension, each pickup's list depends on the tests that had been reported by then.
    call(manager, "PUT", "/policies/2000-01-01", dict(POLICY, warning_days=10_000))
    stopped = timed(manager, "GET", f"/reports/stopped-pickups?{scope}")
    sizes = {name: len(pickups) for name, pickups in stopped.items()}
    assert sizes == dict(found_late=2374, already_suspended=1, found_otherwise=2374 + 2374)


def most_corrections(manager, driver, farm):
    """Every pickup has been corrected once, and one of them 100,000 times."""
    sent = dict(farm_id=farm, collected_at="2025-12-31T20:00:00Z", liters=999_999, load="D21")
    pickup = call(driver, "POST", "/pickups", sent)
    path = f"/pickups/{pickup['id']}"
    load(f"""
        insert into former_value (pickup_id, farm_id, collected_at, liters)
          select id, farm_id, collected_at, n
          from pickup, generate_series(1, case id when {pickup['id']} then 100000 else 1 end) n;
        analyze former_value""")

    with ThreadPoolExecutor(8) as pool:
        replies = pool.map(lambda n: call(manager, "PATCH", path, dict(liters=n)), range(1, 41))
        assert list(replies) == [dict(pickup, liters=n) for n in range(1, 41)]

    largest = dict(liters=1_000_000, load="D" * 100)
    assert timed(manager, "PATCH", path, largest) == dict(pickup, **largest)
    assert timed(driver, "POST", "/pickups", sent) == dict(pickup, **largest)
    call(manager, "DELETE", path)
    assert "was canceled" in conflict(driver, "POST", "/pickups", sent)


with running_server():
    staff = hire("manager"), hire("driver")
    laboratory = hire("laboratory")
    whole_dairy(*staff)
    whole_dairy_tested(*staff)
    oldest = longest_history(*staff)
    most_pickups(*staff, oldest)
    most_results(laboratory, oldest)
    most_residue_tests(*staff, laboratory, oldest)
    most_corrections(*staff, oldest)
