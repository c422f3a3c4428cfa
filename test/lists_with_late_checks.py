#!/usr/bin/env python3
"""Lists the doubtful lenses of a factory whose checks are entered late, each after the next lens or
a year of them at once. The server fails any request that takes over 30 s or 1 GiB."""
from history import checks, drifts, gauges, measurements, references
from service import call, first_lenses, hire, read_page, report_drift, run_sql, running

REFERENCES = [gauges(8, tier="(n > 2)::int"), references(2, "'2009-01-01Z'")]


def daily_checks(probes, days, reference):
    """The total rises for 100 days at a time, so the largest is on days 99, 199 and so on."""
    return checks(
        f"generate_series({days}) day, generate_series({probes}) probe order by day, probe",
        "probe", valid_from="timestamptz '2010-01-01Z' + day * interval '24 hours'",
        master=reference, master_calibration=reference, total="0.005 + day % 100 * 0.00001",
    )


# Probes 3 to 7 pass a lens by only 0.05 each day, for three years, and each day's check is entered
# after it. One check in ten finds that its probe has drifted since the last.
ALWAYS_LATE = [
    daily_checks("3, 7", "0, 0", 1),
    "do $$ begin for today in 1..1100 loop ",
    measurements(
        "calibration order by id desc limit 5",
        lens="'A' || 100000 + 10 * today + gauge_id", taken_at="valid_from + interval '25 hours'",
    ),
    daily_checks("3, 7", "today, today", 1),
    "end loop; end $$;",
    drifts(
        """generate_series(timestamptz '2010-01-01Z', '2013-01-01Z', '240 hours') since,
        generate_series(3, 7) probe""",
        "probe", since="since", found_at="since + interval '24 hours'",
    ),
]

# Probe 8 passes 100,000 lenses by only 0.05 in a year, under one check. Its daily checks against
# the other reference are only entered afterward, so each lens is judged by up to 366 chains.
BACKLOG = [
    daily_checks("8, 8", "0, 0", 1),
    measurements(
        "calibration, generate_series(1, 100000) n where gauge_id = 8",
        lens="'B' || 200000 - n", taken_at="valid_from + n * interval '316 seconds'",
    ),
    daily_checks("8, 8", "1, 365", 2),
]

with running():
    technician, manager = map(hire, ["technician", "quality_manager"])
    run_sql(*REFERENCES, *ALWAYS_LATE, *BACKLOG, "analyze gauge, calibration, measurement, drift;")

    # A spoiled check judges its own day's lens, which came before it, and the next day's.
    days = [day for day in range(1, 102) if day % 10 < 2][:20]
    assert first_lenses(manager, "/doubtful-lenses") == [
        f"A{100000 + 10 * day + probe}" for day in days for probe in range(3, 8)
    ]

    drift = report_drift(technician, 2, "2010-01-01T00:00:00Z", "2014-01-01T00:00:00Z")
    items = read_page(manager, f"/drifts/{drift}/lenses")["items"]
    assert [item["lens"] for item in items] == [f"B{100000 + n}" for n in range(100)]

    day_99 = call(manager, "/gauges/8/chain?at=2010-04-10T00:00:00Z")[0]
    for item in items:
        assert [doubt["calibration_id"] for doubt in item["doubts"]] == [day_99["id"]]
