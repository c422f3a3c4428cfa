#!/usr/bin/env python3
"""Lists the doubtful lenses of a factory whose checks are entered late, each after the next lens or
a year of them at once. The server fails any request that takes over 30 s or 1 GiB."""
from service import call, hire, read_page, run_sql, running

REFERENCES = """
insert into gauge (name, unit, tier)
select 'G' || n, 'mm', (n > 2)::int from generate_series(1, 8) n;

insert into calibration
  (gauge_id, certificate, valid_from, valid_until, own_uncertainty, total_uncertainty, recorded_by)
select n, 'NPL-' || n, '2009-01-01Z', '2100-01-01Z', 0.003, 0.003, 1 from generate_series(1, 2) n;
"""


def add_checks(probes, days, reference):
    """The total rises for 100 days at a time, so the largest is on days 99, 199 and so on."""
    return f"""
    insert into calibration (gauge_id, master_id, master_calibration_id, valid_from, valid_until,
      own_uncertainty, total_uncertainty, recorded_by)
    select probe, {reference}, {reference}, timestamptz '2010-01-01Z' + day * interval '24 hours',
      '2100-01-01Z', 0.004, 0.005 + day % 100 * 0.00001, 1
    from generate_series({days}) day, generate_series({probes}) probe order by day, probe;
    """


# Probes 3 to 7 pass a lens by only 0.05 each day, for three years, and each day's check is entered
# after it. One check in ten finds that its probe has drifted since the last.
ALWAYS_LATE = add_checks("3, 7", "0, 0", 1) + f"""
do $$ begin for today in 1..1100 loop
  insert into measurement
    (lens, feature, gauge_id, calibration_id, taken_at, value, lower_limit, upper_limit, recorded_by)
  select 'A' || 100000 + 10 * today + gauge_id, 'thickness', gauge_id, id,
    valid_from + interval '25 hours', 10.95, 9, 11, 1
  from calibration order by id desc limit 5;
  {add_checks("3, 7", "today, today", 1)}
end loop; end $$;

insert into drift (gauge_id, amount, since, found_at, recorded_by)
select probe, 0.1, since, since + interval '24 hours', 1
from generate_series(timestamptz '2010-01-01Z', '2013-01-01Z', '240 hours') since,
  generate_series(3, 7) probe;
"""

# Probe 8 passes 100,000 lenses by only 0.05 in a year, under one check. Its daily checks against
# the other reference are only entered afterward, so each lens is judged by up to 366 chains.
BACKLOG = add_checks("8, 8", "0, 0", 1) + """
insert into measurement
  (lens, feature, gauge_id, calibration_id, taken_at, value, lower_limit, upper_limit, recorded_by)
select 'B' || 200000 - n, 'thickness', gauge_id, id, valid_from + n * interval '316 seconds',
  10.95, 9, 11, 1
from calibration, generate_series(1, 100000) n where gauge_id = 8;
""" + add_checks("8, 8", "1, 365", 2)

with running():
    technician, manager = map(hire, ["technician", "quality_manager"])
    run_sql(REFERENCES + ALWAYS_LATE + BACKLOG + "analyze gauge, calibration, measurement, drift;")

    # A spoiled check judges its own day's lens, which came before it, and the next day's.
    days = [day for day in range(1, 102) if day % 10 < 2][:20]
    assert [item["lens"] for item in read_page(manager, "/doubtful-lenses")["items"]] == [
        f"A{100000 + 10 * day + probe}" for day in days for probe in range(3, 8)
    ]

    drift = call(technician, "/drifts", {
        "gauge_id": 2, "amount": 0.1,
        "since": "2010-01-01T00:00:00Z", "found_at": "2014-01-01T00:00:00Z",
    })["id"]
    items = read_page(manager, f"/drifts/{drift}/lenses")["items"]
    assert [item["lens"] for item in items] == [f"B{100000 + n}" for n in range(100)]

    day_99 = call(manager, "/gauges/8/chain?at=2010-04-10T00:00:00Z")[0]
    for item in items:
        assert [doubt["calibration_id"] for doubt in item["doubts"]] == [day_99["id"]]
