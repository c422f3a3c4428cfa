#!/usr/bin/env python3
"""Closes a recall of 20,000 lenses, under the plans that Postgres might choose. The server fails
any request that takes over 30 s or 1 GiB. FEATURES sets how many measurements each lens has, and
LATE_CHECKS how many chains judge its doubt and its retest."""
import os
from collections import Counter
from concurrent.futures import ThreadPoolExecutor

from history import checks, gauges, measurements, record, references
from service import PLANNERS, call, hire, read_page, report_drift, run_sql, running

FEATURES = int(os.environ.get("FEATURES", 10))
LATE_CHECKS = int(os.environ.get("LATE_CHECKS", 30))
LENSES = range(1, 20001)

# Gauges 1 and 2 are references, and 3 and 4 are checked against one each. Gauge 3 passes each lens
# by only 0.05, as the measurement with the lens's number, and finds its other features well inside.
HISTORY = [
    gauges(4, tier="(n > 2)::int"),
    references(2, "'2009-01-01Z'"),
    checks("generate_series(1, 2) n", "n + 2", "'2010-01-01Z'", master="n", master_calibration="n"),
    measurements(
        f"generate_series(1, {FEATURES}) feature, generate_series(1, 20000) n order by feature, n",
        lens="'L' || 100000 + n", feature="'F' || feature", taken_at="'2011-01-01Z'",
        value="case when feature = 1 then 10.95 else 10 end", gauge=3, calibration=3,
    ),
    "analyze gauge, calibration, measurement, decision, decision_withdrawal;",
]

# Lens n is measured again, and fails if n ends in 1. If it ends in 2 or 3, it passes too narrowly,
# and those that end in 2 are released, up to lens 19,000.
REWORK = [
    measurements(
        "generate_series(1, 20000) n",
        lens="'L' || 100000 + n", feature="'F1'", taken_at="'2012-01-01Z'", gauge=4, calibration=4,
        value="case when n % 10 = 1 then 11.5 when n % 10 in (2, 3) then 11 else 10 end",
    ),
    checks(
        f"generate_series(1, {LATE_CHECKS}) hours, generate_series(1, 2) n order by hours",
        "n + 2", valid_from="timestamptz '2010-01-01Z' + hours * interval '1 hour'",
        master="n", master_calibration="n",
    ),
    record(
        "decision", "generate_series(2, 19000, 10) n", action="'release'",
        lens="'L' || 100000 + n", measurement_id="n", up_to=0.105, reason="'agreed'",
    ),
]

SCRAPPED = [1, 10000, 20000]


def serial(n):
    return f"L{100000 + n}"


def status_of(n):
    if n in SCRAPPED:
        return "scrapped"
    return {1: "failed", 2: "released", 3: "open"}.get(n % 10, "cleared")


def read_all(status, pages):
    lenses, after = [], ""
    for _ in range(pages):
        page = read_page(manager, f"/drifts/1/lenses?status={status}&after={after}")
        assert all(item["status"] == status for item in page["items"])
        lenses += [item["lens"] for item in page["items"]]
        after = page.get("next")
    assert after is None
    assert lenses == [serial(n) for n in LENSES if status_of(n) == status]


def check_summary(path):
    assert read_page(manager, path) == {"lenses": 20000, **Counter(map(status_of, LENSES))}


def decide(body):
    call(manager, "/decisions", {**body, "reason": "agreed"})


with running():
    technician, inspector, manager = map(hire, ["technician", "inspector", "quality_manager"])
    run_sql(*HISTORY)
    report_drift(technician, 1, "2010-01-01T00:00:00Z", "2011-06-01T00:00:00Z")
    assert read_page(manager, "/drifts/1/summary")["open"] == 20000

    run_sql(*REWORK)
    with ThreadPoolExecutor(8) as managers:
        list(managers.map(decide, [
            {"action": "release", "measurement_id": n, "up_to": 0.105}
            for n in range(19002, 20000, 10)
        ] + [{"action": "scrap", "lens": serial(n)} for n in SCRAPPED]))

    check_summary("/doubtful-lenses/summary")
    read_all("open", pages=20)
    read_all("scrapped", pages=1)
    assert len(read_page(manager, "/decisions")["items"]) == 100

for planner in PLANNERS:
    print(planner)
    with running(planner):
        check_summary("/drifts/1/summary")
        assert len(read_page(manager, "/drifts/1/lenses")["items"]) == 100
        for n in LENSES[-10:]:
            assert read_page(inspector, f"/lens-status?lens={serial(n)}")["status"] == status_of(n)
