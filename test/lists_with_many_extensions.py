#!/usr/bin/env python3
"""Lists the doubtful lenses of a factory whose checks all run out and are extended, and goes on
using a gauge that has been extended 100,000 times. The server fails any request that takes over
30 s."""
from service import call, hire, read_page, run_sql, running

# A hundred probes are checked weekly against the reference, for 200 weeks. Each check runs out
# after five days and is extended for two more, in which a lens passes by only 0.05.
HISTORY = """
insert into gauge (name, unit, tier)
select 'G' || n, 'mm', (n > 1)::int from generate_series(1, 101) n;

insert into calibration
  (gauge_id, certificate, valid_from, valid_until, own_uncertainty, total_uncertainty, recorded_by)
values (1, 'NPL-1', '2010-01-01Z', '2020-01-01Z', 0.003, 0.003, 1);

insert into calibration (gauge_id, master_id, master_calibration_id, valid_from, valid_until,
  own_uncertainty, total_uncertainty, recorded_by)
select probe, 1, 1, checked_at, checked_at + interval '120 hours', 0.004, 0.005, 1
from generate_series(0, 199) week, generate_series(2, 101) probe,
  lateral (select timestamptz '2010-01-01Z' + week * interval '168 hours' as checked_at) dated
order by week, probe;

insert into extension (calibration_id, granted_at, valid_until, reason, recorded_by)
select id, valid_until, valid_until + interval '48 hours', 'busy', 1
from calibration where master_id = 1;

insert into measurement
  (lens, feature, gauge_id, calibration_id, taken_at, value, lower_limit, upper_limit, recorded_by)
select 'L' || 100000 + id, 'thickness', gauge_id, id, valid_until + interval '24 hours',
  10.95, 9, 11, 1
from calibration where master_id = 1;
"""

# The reference's certificate is extended by a second at a time, until 03:46:40 on 2 January.
ONE_SECOND_MORE = """
insert into extension (calibration_id, granted_at, valid_until, reason, recorded_by)
select 1, '2019-12-31Z', timestamptz '2020-01-01Z' + n * interval '1 second', 'busy', 1
from generate_series(1, 100000) n;
"""

with running():
    technician, inspector, manager = map(hire, ["technician", "inspector", "quality_manager"])
    run_sql(HISTORY + ONE_SECOND_MORE + "analyze gauge, calibration, extension, measurement;")

    def report_drift(gauge, since):
        return call(technician, "/drifts", {
            "gauge_id": gauge, "amount": 0.1, "since": since, "found_at": "2020-02-01T00:00:00Z",
        })["id"]

    # This one begins on the sixth day, when the probe's first check had run out.
    of_probe = report_drift(2, "2010-01-06T12:00:00Z")
    assert read_page(manager, f"/drifts/{of_probe}/summary")["open"] == 200

    of_reference = report_drift(1, "2010-01-01T00:00:00Z")
    assert read_page(manager, "/doubtful-lenses/summary")["open"] == 20000
    items = read_page(manager, f"/drifts/{of_reference}/lenses")["items"]
    assert [item["lens"] for item in items] == [f"L{100002 + n}" for n in range(100)]
    checks = read_page(manager, f"/drifts/{of_reference}/checks")["items"]
    assert [check["extended_until"] for check in checks] == ["2010-01-08T00:00:00.000Z"] * 100

    assert len(read_page(inspector, "/calibrations/1/extensions")["items"]) == 100
    call(manager, "/calibrations/1/extensions", {
        "granted_at": "2020-01-02T00:00:00Z", "valid_until": "2020-01-31T00:00:00Z", "reason": "busy",
    })
    chain = read_page(inspector, "/gauges/1/chain?at=2020-01-30T00:00:00Z")
    assert chain[0]["extended_until"] == "2020-01-31T00:00:00.000Z"
    call(inspector, "/measurements", {
        "lens": "last", "feature": "thickness", "gauge_id": 1, "taken_at": "2020-01-30T00:00:00Z",
        "value": 10.95, "lower_limit": 9, "upper_limit": 11,
    })
    assert read_page(inspector, "/lens-status?lens=last")["status"] == "open"
