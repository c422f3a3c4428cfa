#!/usr/bin/env python3
"""Runs the built server on a large factory's history, with inspectors at work, and pages through a
list of doubtful lenses. WEEKS sets the length of the history, and each week adds 1,020 checks and
10,000 measurements."""
import os
from concurrent.futures import ThreadPoolExecutor

from service import call, hire, read_lenses, read_page, run_sql, running

WEEKS = int(os.environ.get("WEEKS", 20))

# Gauge 1 is the reference, 2 to 21 are masters, and the other 1,000 are probes, whose uncertainty
# comes to 0.013. In each week, one probe in a hundred passes a lens by only 0.05.
HISTORY = f"""
insert into gauge (name, unit, tier)
select 'G' || n, 'mm', (n > 1)::int + (n > 21)::int from generate_series(1, 1021) n;

insert into calibration
  (gauge_id, certificate, valid_from, valid_until, own_uncertainty, total_uncertainty, recorded_by)
values (1, 'NPL-1', '2010-01-01Z', '2100-01-01Z', 0.003, 0.003, 1);

insert into calibration (gauge_id, master_id, master_calibration_id, valid_from, valid_until,
  own_uncertainty, total_uncertainty, recorded_by)
select master, 1, 1, timestamptz '2010-01-02Z' + week * interval '7 days', '2100-01-01Z',
  0.004, 0.005, 1
from generate_series(1, {WEEKS}) week, generate_series(2, 21) master order by week;

insert into calibration (gauge_id, master_id, master_calibration_id, valid_from, valid_until,
  own_uncertainty, total_uncertainty, recorded_by)
select gauge_id + 20 * n, gauge_id, id, valid_from + interval '1 day', valid_until, 0.012, 0.013, 1
from calibration, generate_series(1, 50) n where master_id = 1 order by valid_from;

insert into measurement
  (lens, feature, gauge_id, calibration_id, taken_at, value, lower_limit, upper_limit, recorded_by)
select 'L' || id || '-' || n, 'thickness', gauge_id, id, valid_from + n * interval '1 hour',
  case when n = 1 and gauge_id % 100 = 0 then 10.95 else 10 end, 9, 11, 1
from calibration, generate_series(1, 10) n where master_id > 1;

analyze gauge, calibration, measurement;
"""


def check_factory():
    technician, inspector, manager = map(hire, ["technician", "inspector", "quality_manager"])
    run_sql(HISTORY)

    def measure(n):
        call(inspector, "/measurements", {
            "lens": f"new-{n % 50}", "feature": "thickness", "gauge_id": 22 + n % 4,
            "taken_at": "2025-01-01T00:00:00Z", "value": 9.05, "lower_limit": 9, "upper_limit": 11,
        })

    def report_drift(amount):
        return call(technician, "/drifts", {
            "gauge_id": 1, "amount": amount,
            "since": "2010-01-01T00:00:00Z", "found_at": "2025-01-02T00:00:00Z",
        })["id"]

    with ThreadPoolExecutor(16) as inspectors:
        measured = inspectors.map(measure, range(1000))
        small = report_drift(0.1)
        list(measured)

    lenses = read_lenses(manager, f"/drifts/{small}/lenses")
    assert len(lenses) == len(set(lenses)) == 10 * WEEKS + 50, len(lenses)
    assert len(read_page(manager, f"/drifts/{small}/checks")["items"]) == 100

    report_drift(5)  # This puts every lens in doubt.
    assert len(read_page(manager, "/doubtful-lenses")["items"]) == 100


with running():
    check_factory()
