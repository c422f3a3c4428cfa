#!/usr/bin/env python3
"""Reads from a factory that measures many lenses between checks and seldom passes one narrowly,
under the plans that Postgres might choose. The server fails any request that takes over 30 s."""
from history import checks, gauges, measurements, references
from service import PLANNERS, hire, read_lenses, read_page, report_drift, run_sql, running

# Fifty probes are checked weekly against the reference, for 100 weeks, and measure 60 lenses a
# week. After one check in ten, a lens passes by only 0.05. Serial numbers rise with time.
HISTORY = [
    gauges(51, tier="(n > 1)::int"),
    references(1, "'2010-01-01Z'"),
    checks(
        """generate_series(timestamptz '2010-01-02Z', '2011-11-26Z', '7 days') checked_at,
        generate_series(2, 51) probe order by checked_at""",
        "probe", valid_from="checked_at", valid_until="checked_at + interval '10 days'",
    ),
    measurements(
        "calibration, generate_series(1, 60) n where master_id = 1 order by id, n",
        lens="'L' || 10000000 + 100 * id + n", taken_at="valid_from + n * interval '1 hour'",
        value="case when n = 1 and id % 10 = 0 then 10.95 else 10 end",
    ),
    "analyze gauge, calibration, measurement;",
]

NARROW_PASSES = [f"L{10000000 + 100 * check + 1}" for check in range(10, 5001, 10)]

with running():
    technician, manager = map(hire, ["technician", "quality_manager"])
    run_sql(*HISTORY)
    drift = report_drift(technician, 1, "2010-01-01T00:00:00Z", "2012-01-01T00:00:00Z")

    # Postgres may plan a statement differently once a connection has sent it five times.
    for _ in range(8):
        assert read_lenses(manager, f"/drifts/{drift}/lenses") == NARROW_PASSES

for planner in PLANNERS:
    print(planner)
    with running(planner):
        for path in [f"/drifts/{drift}/lenses", "/doubtful-lenses"]:
            assert read_lenses(manager, path) == NARROW_PASSES

        for path, size in [
            (f"/drifts/{drift}/checks", 100), ("/drifts", 1), ("/gauges", 51),
            ("/gauges/51/calibrations", 100), ("/measurements", 100),
            (f"/measurements?lens={NARROW_PASSES[-1]}", 1),
        ]:
            assert len(read_page(manager, path)["items"]) == size

        for path in ["/measurements/300000/chain", "/gauges/51/chain?at=2011-01-01T00:00:00Z"]:
            assert len(read_page(manager, path)) == 2
