#!/usr/bin/env python3
"""Lists the doubtful lenses of a factory whose checks all run out and are extended, and goes on
using a gauge that has been extended 100,000 times. The server fails any request that takes over
30 s."""
from history import checks, extensions, gauges, measurements, references
from service import call, hire, measure, read_page, report_drift, run_sql, running

# A hundred probes are checked weekly against the reference, for 200 weeks. Each check runs out
# after five days and is extended for two more, in which a lens passes by only 0.05.
HISTORY = [
    gauges(101, tier="(n > 1)::int"),
    references(1, "'2010-01-01Z'", valid_until="'2020-01-01Z'"),
    checks(
        """generate_series(0, 199) week, generate_series(2, 101) probe,
        lateral (select timestamptz '2010-01-01Z' + week * interval '168 hours' as checked_at) dated
        order by week, probe""",
        "probe", valid_from="checked_at", valid_until="checked_at + interval '120 hours'",
    ),
    extensions(
        "calibration where master_id = 1",
        "id", granted_at="valid_until", valid_until="valid_until + interval '48 hours'",
    ),
    measurements(
        "calibration where master_id = 1",
        lens="'L' || 100000 + id", taken_at="valid_until + interval '24 hours'",
    ),
]

# The reference's certificate is extended by a second at a time, until 03:46:40 on 2 January.
ONE_SECOND_MORE = extensions(
    "generate_series(1, 100000) n", calibration=1,
    granted_at="'2019-12-31Z'", valid_until="timestamptz '2020-01-01Z' + n * interval '1 second'",
)

FOUND_AT = "2020-02-01T00:00:00Z"

with running():
    technician, inspector, manager = map(hire, ["technician", "inspector", "quality_manager"])
    run_sql(*HISTORY, ONE_SECOND_MORE, "analyze gauge, calibration, extension, measurement;")

    # This one begins on the sixth day, when the probe's first check had run out.
    of_probe = report_drift(technician, 2, "2010-01-06T12:00:00Z", FOUND_AT)
    assert read_page(manager, f"/drifts/{of_probe}/summary")["open"] == 200

    of_reference = report_drift(technician, 1, "2010-01-01T00:00:00Z", FOUND_AT)
    assert read_page(manager, "/doubtful-lenses/summary")["open"] == 20000
    items = read_page(manager, f"/drifts/{of_reference}/lenses")["items"]
    assert [item["lens"] for item in items] == [f"L{100002 + n}" for n in range(100)]
    reached = read_page(manager, f"/drifts/{of_reference}/checks")["items"]
    assert [check["extended_until"] for check in reached] == ["2010-01-08T00:00:00.000Z"] * 100

    assert len(read_page(inspector, "/calibrations/1/extensions")["items"]) == 100
    call(manager, "/calibrations/1/extensions", {
        "granted_at": "2020-01-02T00:00:00Z", "valid_until": "2020-01-31T00:00:00Z",
        "reason": "busy",
    })
    chain = read_page(inspector, "/gauges/1/chain?at=2020-01-30T00:00:00Z")
    assert chain[0]["extended_until"] == "2020-01-31T00:00:00.000Z"
    measure(inspector, "last", 1, "2020-01-30T00:00:00Z", 10.95)
    assert read_page(inspector, "/lens-status?lens=last")["status"] == "open"
