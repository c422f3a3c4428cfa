#!/usr/bin/env python3
"""Lists the doubtful lenses of a factory whose gauges are checked at each shift, and have often
been found to drift. The server fails any request that takes over 30 s or 1 GiB."""
from history import checks, drifts, gauges, measurements, references
from service import first_lenses, hire, report_drift, run_sql, running

# Twenty probes are checked against the reference every eight hours, for three years. Each check is
# valid for a month, and is followed by a lens that passes by only 0.05. One check in ten finds that
# its probe has drifted since the last.
HISTORY = [
    gauges(21, tier="(n > 1)::int"),
    references(1, "'2010-01-01Z'"),
    checks(
        """generate_series(timestamptz '2010-01-01Z', '2013-01-01Z', '8 hours') checked_at,
        generate_series(2, 21) probe order by checked_at, probe""",
        "probe", valid_from="checked_at", valid_until="checked_at + interval '30 days'",
    ),
    measurements(
        "calibration where master_id = 1",
        lens="'L' || 100000 + id", taken_at="valid_from + interval '1 hour'",
    ),
    drifts(
        """generate_series(timestamptz '2010-01-01Z', '2013-01-01Z', '80 hours') since,
        generate_series(2, 21) probe""",
        "probe", since="since", found_at="since + interval '8 hours'",
    ),
    "analyze gauge, calibration, measurement, drift;",
]


def lenses_of(shifts):
    return [f"L{100000 + 20 * shift + probe}" for shift in shifts for probe in range(2, 22)]


with running():
    technician, manager = map(hire, ["technician", "quality_manager"])
    run_sql(*HISTORY)
    assert first_lenses(manager, "/doubtful-lenses") == lenses_of(range(0, 50, 10))

    drift = report_drift(technician, 1, "2010-01-01T00:00:00Z", "2014-01-01T00:00:00Z")
    for path in [f"/drifts/{drift}/lenses", "/doubtful-lenses"]:
        assert first_lenses(manager, path) == lenses_of(range(5))
