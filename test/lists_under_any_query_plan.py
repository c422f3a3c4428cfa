#!/usr/bin/env python3
"""Reads from a factory that measures many lenses between checks and seldom passes one narrowly,
under the plans that Postgres might choose. The server fails any request that takes over 30 s."""
from service import call, hire, read_lenses, read_page, run_sql, running

# Fifty probes are checked weekly against the reference, for 100 weeks, and measure 60 lenses a
# week. After one check in ten, a lens passes by only 0.05. Serial numbers rise with time.
HISTORY = """
insert into gauge (name, unit, tier)
select 'G' || n, 'mm', (n > 1)::int from generate_series(1, 51) n;

insert into calibration
  (gauge_id, certificate, valid_from, valid_until, own_uncertainty, total_uncertainty, recorded_by)
values (1, 'NPL-1', '2010-01-01Z', '2100-01-01Z', 0.003, 0.003, 1);

insert into calibration (gauge_id, master_id, master_calibration_id, valid_from, valid_until,
  own_uncertainty, total_uncertainty, recorded_by)
select probe, 1, 1, checked_at, checked_at + interval '10 days', 0.004, 0.005, 1
from generate_series(timestamptz '2010-01-02Z', '2011-11-26Z', '7 days') checked_at,
  generate_series(2, 51) probe
order by checked_at;

insert into measurement
  (lens, feature, gauge_id, calibration_id, taken_at, value, lower_limit, upper_limit, recorded_by)
select 'L' || 10000000 + 100 * id + n, 'thickness', gauge_id, id,
  valid_from + n * interval '1 hour', case when n = 1 and id % 10 = 0 then 10.95 else 10 end,
  9, 11, 1
from calibration, generate_series(1, 60) n where master_id = 1 order by id, n;

analyze gauge, calibration, measurement;
"""

NARROW_PASSES = [f"L{10000000 + 100 * check + 1}" for check in range(10, 5001, 10)]

PLANNERS = [
    "-c plan_cache_mode=force_custom_plan",
    "-c plan_cache_mode=force_generic_plan",
    # This is what it prefers whenever it expects too few rows.
    "-c enable_hashjoin=off -c enable_mergejoin=off",
]

with running():
    technician, manager = map(hire, ["technician", "quality_manager"])
    run_sql(HISTORY)
    drift = call(technician, "/drifts", {
        "gauge_id": 1, "amount": 0.1,
        "since": "2010-01-01T00:00:00Z", "found_at": "2012-01-01T00:00:00Z",
    })["id"]

    # Postgres may plan a statement differently once a connection has sent it five times.
    for _ in range(8):
        assert read_lenses(manager, f"/drifts/{drift}/lenses") == NARROW_PASSES

for planner in PLANNERS:
    print(planner)
    with running(planner):
        for path in [f"/drifts/{drift}/lenses", "/doubtful-lenses"]:
            assert read_lenses(manager, path) == NARROW_PASSES

        for path, size in [
            (f"/drifts/{drift}/checks", 100), ("/drifts", 1), ("/gauges", 51),
            ("/gauges/51/calibrations", 100), ("/measurements", 100),
            (f"/measurements?lens={NARROW_PASSES[-1]}", 1),
        ]:
            assert len(read_page(manager, path)["items"]) == size

        for path in ["/measurements/300000/chain", "/gauges/51/chain?at=2011-01-01T00:00:00Z"]:
            assert len(read_page(manager, path)) == 2
