#!/usr/bin/env python3
"""Lists the doubtful lenses of a factory whose gauges are checked at each shift, and have often
been found to drift. The server fails any request that takes over 30 s or 1 GiB."""
from service import call, hire, read_page, run_sql, running

# Twenty probes are checked against the reference every eight hours, for three years. Each check is
# valid for a month, and is followed by a lens that passes by only 0.05. One check in ten finds that
# its probe has drifted since the last.
HISTORY = """
insert into gauge (name, unit, tier)
select 'G' || n, 'mm', (n > 1)::int from generate_series(1, 21) n;

insert into calibration
  (gauge_id, certificate, valid_from, valid_until, own_uncertainty, total_uncertainty, recorded_by)
values (1, 'NPL-1', '2010-01-01Z', '2100-01-01Z', 0.003, 0.003, 1);

insert into calibration (gauge_id, master_id, master_calibration_id, valid_from, valid_until,
  own_uncertainty, total_uncertainty, recorded_by)
select probe, 1, 1, checked_at, checked_at + interval '30 days', 0.004, 0.005, 1
from generate_series(timestamptz '2010-01-01Z', '2013-01-01Z', '8 hours') checked_at,
  generate_series(2, 21) probe
order by checked_at, probe;

insert into measurement
  (lens, feature, gauge_id, calibration_id, taken_at, value, lower_limit, upper_limit, recorded_by)
select 'L' || 100000 + id, 'thickness', gauge_id, id, valid_from + interval '1 hour',
  10.95, 9, 11, 1
from calibration where master_id = 1;

insert into drift (gauge_id, amount, since, found_at, recorded_by)
select probe, 0.1, since, since + interval '8 hours', 1
from generate_series(timestamptz '2010-01-01Z', '2013-01-01Z', '80 hours') since,
  generate_series(2, 21) probe;

analyze gauge, calibration, measurement, drift;
"""


def first_lenses(manager, path):
    return [item["lens"] for item in read_page(manager, path)["items"]]


def lenses_of(shifts):
    return [f"L{100000 + 20 * shift + probe}" for shift in shifts for probe in range(2, 22)]


with running():
    technician, manager = map(hire, ["technician", "quality_manager"])
    run_sql(HISTORY)
    assert first_lenses(manager, "/doubtful-lenses") == lenses_of(range(0, 50, 10))

    drift = call(technician, "/drifts", {
        "gauge_id": 1, "amount": 0.1,
        "since": "2010-01-01T00:00:00Z", "found_at": "2014-01-01T00:00:00Z",
    })["id"]
    for path in [f"/drifts/{drift}/lenses", "/doubtful-lenses"]:
        assert first_lenses(manager, path) == lenses_of(range(5))
