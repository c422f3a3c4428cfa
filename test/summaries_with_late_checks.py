#!/usr/bin/env python3
"""Counts and filters recalls of 150,000 lenses, in factories where a year of checks were entered
late. However those checks fall, each answer has to come within 10 s."""
import time

from service import call, hire, read_page, run_sql, running

LENSES = 150000

# The factories' references are gauges 1, 22 and 43. The twenty after each are checked against it on
# 1 January, and each gauge's first calibration has the gauge's own id.
GAUGES = """
insert into gauge (name, unit, tier)
select 'G' || n, 'mm', (n % 21 <> 1)::int from generate_series(1, 63) n;

insert into calibration (gauge_id, certificate, master_id, master_calibration_id, valid_from,
  valid_until, own_uncertainty, total_uncertainty, recorded_by)
select id, case when tier = 0 then 'NPL' end, master, master, '2026-01-01Z', '2028-01-01Z',
  0.0003 + tier * 0.0001, 0.0003 + tier * 0.0002, 1
from gauge, lateral (select nullif(id - (id - 1) % 21, id) as master) above order by id;
"""

YEAR_END = "'2026-12-31 23:00Z'"


def readings(reference, count=LENSES, serial="n", value="2.009",
             taken_at="timestamptz '2026-01-01Z' + n * interval '210 seconds'"):
    """They're spread evenly over the gauges and the year, and each passes by only 0.001."""
    return f"""
    insert into measurement
      (lens, feature, gauge_id, calibration_id, taken_at, value, lower_limit, upper_limit, recorded_by)
    select {reference} || '-' || 100000 + {serial}, 'thickness', gauge, (
        select id from calibration where gauge_id = gauge and valid_from <= taken_at
        order by valid_from desc limit 1),
      taken_at, {value}, 1.99, 2.01, 1
    from generate_series(0::bigint, {count - 1}) n,
      lateral (select {reference} + 1 + n % 20 as gauge, ({taken_at})::timestamptz as taken_at) made;
    """


def late_checks(reference, total="0.0005"):
    """Each gauge gets a check for every 8 hours of the year. The trigger would take 45 s in all to
    find what they're late for, so this fills that in for it."""
    return f"""
    alter table calibration disable trigger check_new;

    insert into calibration (gauge_id, master_id, master_calibration_id, valid_from, valid_until,
      own_uncertainty, total_uncertainty, recorded_by, late_for, late_until)
    select gauge_id, {reference}, {reference}, checked_at, '2028-01-01Z', 0.0004, {total}, 1,
      array(select gauge_id where checked_at < until), case when checked_at < until then until end
    from generate_series(1, 1094) shift,
      lateral (select timestamptz '2026-01-01Z' + shift * interval '8 hours' as checked_at) dated,
      (select gauge_id, max(taken_at) + interval '1 microsecond' as until
        from measurement where gauge_id > {reference} group by gauge_id) used
    order by shift;

    alter table calibration enable trigger check_new;
    analyze gauge, calibration, measurement;
    """


# The checks are all alike, and the serial numbers follow the dates.
PLAIN = readings(1) + late_checks(1)

# The serial numbers are shuffled, each check is less certain than the last, and each gauge drifts
# by 0.0001 now and then. So by the year's end, a reading may be off by 0.001594 + 0.002 + 0.0001.
# A fifth of the lenses are retested then, and half of those pass by that much.
SHUFFLED = f"n * 7919 % {LENSES}"
WORSENING = (
    readings(22, serial=SHUFFLED)
    + readings(22, LENSES // 5, SHUFFLED, "2.01 - 0.003693 - n % 2 * 0.000001", YEAR_END)
    + late_checks(22, total="0.0005 + shift * 0.000001")
    + """
    insert into drift (gauge_id, amount, since, found_at, recorded_by)
    select gauge, 0.0001, found_at - interval '8 hours', found_at, 1
    from generate_series(timestamptz '2027-01-01Z', '2026-01-02Z', '-720 hours') found_at,
      generate_series(23, 42) gauge;
    """
)

# The year is entered after each gauge's last reading, so every check is late, but only for that.
BACKFILLED = readings(43, 20, value="2", taken_at=YEAR_END) + late_checks(43) + readings(43)


def read_in_time(path):
    began = time.monotonic()
    answer = read_page(manager, path)
    assert time.monotonic() - began < 10
    return answer


def check_recall(reference, history, cleared):
    run_sql(history + "analyze measurement, drift;")
    drift = call(technician, "/drifts", {
        "gauge_id": reference, "amount": 0.002,
        "since": "2026-01-01T00:00:00Z", "found_at": "2027-01-01T00:00:00Z",
    })["id"]

    assert read_in_time(f"/drifts/{drift}/summary") == {
        "lenses": LENSES, "open": LENSES - cleared, "cleared": cleared,
        "failed": 0, "released": 0, "scrapped": 0,
    }
    assert read_in_time(f"/drifts/{drift}/lenses?status=failed&limit=1") == {"items": []}


with running():
    technician, manager = map(hire, ["technician", "quality_manager"])
    run_sql(GAUGES)
    check_recall(1, PLAIN, cleared=0)
    check_recall(22, WORSENING, cleared=LENSES // 10)
    check_recall(43, BACKFILLED, cleared=20)
