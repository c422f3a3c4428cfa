#!/usr/bin/env python3
"""Counts and filters a recall of 150,000 lenses, after a year of checks were entered late. Each
answer has to come within 10 s."""
import time

from service import call, hire, read_page, run_sql, running

LENSES = 150000

# Gauge 1 is the reference, and the other twenty are checked against it on 1 January. Each gauge's
# first calibration has the gauge's own id.
GAUGES = """
insert into gauge (name, unit, tier)
select 'G' || n, 'mm', (n > 1)::int from generate_series(1, 21) n;

insert into calibration
  (gauge_id, certificate, valid_from, valid_until, own_uncertainty, total_uncertainty, recorded_by)
values (1, 'NPL-1', '2026-01-01Z', '2028-01-01Z', 0.0003, 0.0003, 1);

insert into calibration (gauge_id, master_id, master_calibration_id, valid_from, valid_until,
  own_uncertainty, total_uncertainty, recorded_by)
select n, 1, 1, '2026-01-01Z', '2028-01-01Z', 0.0004, 0.0005, 1 from generate_series(2, 21) n;
"""

# Each lens passes by only 0.001. They're spread evenly over the gauges and the year.
READINGS = f"""
insert into measurement
  (lens, feature, gauge_id, calibration_id, taken_at, value, lower_limit, upper_limit, recorded_by)
select 'L' || 100000 + n, 'thickness', 2 + n % 20, 2 + n % 20,
  timestamptz '2026-01-01Z' + n * interval '210 seconds', 2.009, 1.99, 2.01, 1
from generate_series(0, {LENSES - 1}) n;
"""

# Each gauge gets a check for every 8 hours of the year. The trigger would take 45 s in all to find
# what they're late for, so this fills that in for it.
LATE_CHECKS = """
alter table calibration disable trigger check_new;

insert into calibration (gauge_id, master_id, master_calibration_id, valid_from, valid_until,
  own_uncertainty, total_uncertainty, recorded_by, late_for, late_until)
select gauge_id, 1, 1, checked_at, '2028-01-01Z', 0.0004, 0.0005, 1,
  array(select gauge_id where checked_at < until), case when checked_at < until then until end
from generate_series(1, 1094) shift,
  lateral (select timestamptz '2026-01-01Z' + shift * interval '8 hours' as checked_at) dated,
  (select gauge_id, max(taken_at) + interval '1 microsecond' as until
    from measurement group by gauge_id) used
order by shift;

alter table calibration enable trigger check_new;
analyze gauge, calibration, measurement;
"""


def read_in_time(path):
    began = time.monotonic()
    answer = read_page(manager, path)
    assert time.monotonic() - began < 10
    return answer


with running():
    technician, manager = map(hire, ["technician", "quality_manager"])
    run_sql(GAUGES + READINGS + LATE_CHECKS)
    call(technician, "/drifts", {
        "gauge_id": 1, "amount": 0.002,
        "since": "2026-01-01T00:00:00Z", "found_at": "2027-01-01T00:00:00Z",
    })

    assert read_in_time("/drifts/1/summary") == {
        "lenses": LENSES, "open": LENSES, "failed": 0, "cleared": 0, "released": 0, "scrapped": 0,
    }
    assert read_in_time("/drifts/1/lenses?status=failed&limit=1") == {"items": []}
