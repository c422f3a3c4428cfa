#!/usr/bin/env python3
"""Closes a recall of 20,000 lenses, under the plans that Postgres might choose. The server fails
any request that takes over 30 s or 1 GiB. FEATURES sets how many measurements each lens has, and
LATE_CHECKS how many chains judge its doubt and its retest."""
import os
from collections import Counter
from concurrent.futures import ThreadPoolExecutor

from service import call, hire, read_page, run_sql, running

FEATURES = int(os.environ.get("FEATURES", 10))
LATE_CHECKS = int(os.environ.get("LATE_CHECKS", 30))
LENSES = range(1, 20001)

# Gauges 1 and 2 are references, and 3 and 4 are checked against one each. Gauge 3 passes each lens
# by only 0.05, as the measurement with the lens's number, and finds its other features well inside.
HISTORY = f"""
insert into gauge (name, unit, tier)
select 'G' || n, 'mm', (n > 2)::int from generate_series(1, 4) n;

insert into calibration
  (gauge_id, certificate, valid_from, valid_until, own_uncertainty, total_uncertainty, recorded_by)
select n, 'NPL-' || n, '2009-01-01Z', '2100-01-01Z', 0.003, 0.003, 1 from generate_series(1, 2) n;

insert into calibration (gauge_id, master_id, master_calibration_id, valid_from, valid_until,
  own_uncertainty, total_uncertainty, recorded_by)
select n + 2, n, n, '2010-01-01Z', '2100-01-01Z', 0.004, 0.005, 1 from generate_series(1, 2) n;

insert into measurement
  (lens, feature, gauge_id, calibration_id, taken_at, value, lower_limit, upper_limit, recorded_by)
select 'L' || 100000 + n, 'F' || feature, 3, 3, '2011-01-01Z',
  case when feature = 1 then 10.95 else 10 end, 9, 11, 1
from generate_series(1, {FEATURES}) feature, generate_series(1, 20000) n order by feature, n;

analyze gauge, calibration, measurement, decision, decision_withdrawal;
"""

# Lens n is measured again, and fails if n ends in 1. If it ends in 2 or 3, it passes too narrowly,
# and those that end in 2 are released, up to lens 19,000.
REWORK = f"""
insert into measurement
  (lens, feature, gauge_id, calibration_id, taken_at, value, lower_limit, upper_limit, recorded_by)
select 'L' || 100000 + n, 'F1', 4, 4, '2012-01-01Z',
  case when n % 10 = 1 then 11.5 when n % 10 in (2, 3) then 11 else 10 end, 9, 11, 1
from generate_series(1, 20000) n;

insert into calibration (gauge_id, master_id, master_calibration_id, valid_from, valid_until,
  own_uncertainty, total_uncertainty, recorded_by)
select n + 2, n, n, timestamptz '2010-01-01Z' + hours * interval '1 hour', '2100-01-01Z',
  0.004, 0.005, 1
from generate_series(1, {LATE_CHECKS}) hours, generate_series(1, 2) n order by hours;

insert into decision (action, lens, measurement_id, up_to, reason, recorded_by)
select 'release', 'L' || 100000 + n, n, 0.105, 'agreed', 1 from generate_series(2, 19000, 10) n;
"""

SCRAPPED = [1, 10000, 20000]

PLANNERS = [
    "-c plan_cache_mode=force_custom_plan",
    "-c plan_cache_mode=force_generic_plan",
    "-c enable_hashjoin=off -c enable_mergejoin=off",
]


def serial(n):
    return f"L{100000 + n}"


def status_of(n):
    if n in SCRAPPED:
        return "scrapped"
    return {1: "failed", 2: "released", 3: "open"}.get(n % 10, "cleared")


def read_all(status, pages):
    lenses, after = [], ""
    for _ in range(pages):
        page = read_page(manager, f"/drifts/1/lenses?status={status}&after={after}")
        assert all(item["status"] == status for item in page["items"])
        lenses += [item["lens"] for item in page["items"]]
        after = page.get("next")
    assert after is None
    assert lenses == [serial(n) for n in LENSES if status_of(n) == status]


def check_summary(path):
    assert read_page(manager, path) == {"lenses": 20000, **Counter(map(status_of, LENSES))}


def decide(body):
    call(manager, "/decisions", {**body, "reason": "agreed"})


with running():
    technician, inspector, manager = map(hire, ["technician", "inspector", "quality_manager"])
    run_sql(HISTORY)
    call(technician, "/drifts", {
        "gauge_id": 1, "amount": 0.1,
        "since": "2010-01-01T00:00:00Z", "found_at": "2011-06-01T00:00:00Z",
    })
    assert read_page(manager, "/drifts/1/summary")["open"] == 20000

    run_sql(REWORK)
    with ThreadPoolExecutor(8) as managers:
        list(managers.map(decide, [
            {"action": "release", "measurement_id": n, "up_to": 0.105}
            for n in range(19002, 20000, 10)
        ] + [{"action": "scrap", "lens": serial(n)} for n in SCRAPPED]))

    check_summary("/doubtful-lenses/summary")
    read_all("open", pages=20)
    read_all("scrapped", pages=1)
    assert len(read_page(manager, "/decisions")["items"]) == 100

for planner in PLANNERS:
    print(planner)
    with running(planner):
        check_summary("/drifts/1/summary")
        assert len(read_page(manager, "/drifts/1/lenses")["items"]) == 100
        for n in LENSES[-10:]:
            assert read_page(inspector, f"/lens-status?lens={serial(n)}")["status"] == status_of(n)
