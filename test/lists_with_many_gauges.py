#!/usr/bin/env python3
"""Runs the built server on a large factory's history, with inspectors at work, and pages through a
list of doubtful lenses. WEEKS sets the length of the history, and each week adds 1,020 checks and
10,000 measurements."""
import os
from concurrent.futures import ThreadPoolExecutor

from history import checks, gauges, measurements, references
from service import hire, measure, read_lenses, read_page, report_drift, run_sql, running

WEEKS = int(os.environ.get("WEEKS", 20))

# Gauge 1 is the reference, 2 to 21 are masters, and the other 1,000 are probes, whose uncertainty
# comes to 0.013. In each week, one probe in a hundred passes a lens by only 0.05.
HISTORY = [
    gauges(1021, tier="(n > 1)::int + (n > 21)::int"),
    references(1, "'2010-01-01Z'"),
    checks(
        f"generate_series(1, {WEEKS}) week, generate_series(2, 21) master order by week",
        "master", valid_from="timestamptz '2010-01-02Z' + week * interval '7 days'",
    ),
    checks(
        "calibration, generate_series(1, 50) n where master_id = 1 order by valid_from",
        "gauge_id + 20 * n", valid_from="valid_from + interval '1 day'",
        master="gauge_id", master_calibration="id", own=0.012, total=0.013,
    ),
    measurements(
        "calibration, generate_series(1, 10) n where master_id > 1",
        lens="'L' || id || '-' || n", taken_at="valid_from + n * interval '1 hour'",
        value="case when n = 1 and gauge_id % 100 = 0 then 10.95 else 10 end",
    ),
    "analyze gauge, calibration, measurement;",
]

ALL_ALONG = ("2010-01-01T00:00:00Z", "2025-01-02T00:00:00Z")


def pass_narrowly(n):
    measure(inspector, f"new-{n % 50}", 22 + n % 4, "2025-01-01T00:00:00Z", 9.05)


with running():
    technician, inspector, manager = map(hire, ["technician", "inspector", "quality_manager"])
    run_sql(*HISTORY)

    with ThreadPoolExecutor(16) as inspectors:
        measured = inspectors.map(pass_narrowly, range(1000))
        small = report_drift(technician, 1, *ALL_ALONG)
        list(measured)

    lenses = read_lenses(manager, f"/drifts/{small}/lenses")
    assert len(lenses) == len(set(lenses)) == 10 * WEEKS + 50, len(lenses)
    assert len(read_page(manager, f"/drifts/{small}/checks")["items"]) == 100

    report_drift(technician, 1, *ALL_ALONG, amount=5)  # This puts every lens in doubt.
    assert len(read_page(manager, "/doubtful-lenses")["items"]) == 100
