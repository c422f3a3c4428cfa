#!/usr/bin/env python3
"""Counts and filters recalls of 150,000 lenses, in factories where a year of checks were entered
late. However those checks fall, each answer has to come within 10 s."""
import time

from history import certificates, checks, drifts, gauges, measurements
from service import hire, read_page, report_drift, run_sql, running

LENSES = 150000

YEAR_START, YEAR_END, DUE = "'2026-01-01Z'", "'2026-12-31 23:00Z'", "'2028-01-01Z'"


def first_calibrations(reference):
    """Certifies a factory's reference, and checks the next twenty gauges against it, on 1 January.
    The factories come in order, so that each gauge's first calibration has the gauge's own id."""
    return certificates(f"gauge where id = {reference}", "id", YEAR_START, DUE, 0.0003) + checks(
        f"generate_series({reference + 1}, {reference + 20}) probe", "probe", YEAR_START, DUE,
        master=reference, master_calibration=reference, own=0.0004, total=0.0005,
    )


# The three factories' references are gauges 1, 22 and 43.
GAUGES = [gauges(63, tier="(n % 21 <> 1)::int"), *map(first_calibrations, [1, 22, 43])]


def readings(reference, count=LENSES, serial="n", value="2.009",
             taken_at="timestamptz '2026-01-01Z' + n * interval '210 seconds'"):
    """They're spread evenly over the gauges and the year, and each passes by only 0.001."""
    return measurements(
        f"""generate_series(0::bigint, {count - 1}) n, lateral (
        select {reference} + 1 + n % 20 as gauge, ({taken_at})::timestamptz as taken_at) made""",
        lens=f"{reference} || '-' || 100000 + {serial}", taken_at="taken_at",
        value=value, limits=(1.99, 2.01), gauge="gauge",
        calibration="""(select id from calibration where gauge_id = gauge and valid_from <= taken_at
        order by valid_from desc limit 1)""",
    )


def late_checks(reference, total="0.0005"):
    """Each gauge gets a check for every 8 hours of the year. The trigger would take 45 s in all to
    find what they're late for, so this fills that in for it."""
    added = checks(
        f"""generate_series(1, 1094) shift,
        lateral (select timestamptz '2026-01-01Z' + shift * interval '8 hours' as checked_at) dated,
        (select gauge_id, max(taken_at) + interval '1 microsecond' as until
          from measurement where gauge_id > {reference} group by gauge_id) used
        order by shift""",
        "gauge_id", valid_from="checked_at", valid_until=DUE,
        master=reference, master_calibration=reference, own=0.0004, total=total,
        late_for="array(select gauge_id where checked_at < until)",
        late_until="case when checked_at < until then until end",
    )
    return f"""
    alter table calibration disable trigger check_new;
    {added}
    alter table calibration enable trigger check_new;
    analyze gauge, calibration, measurement;
    """


# The checks are all alike, and the serial numbers follow the dates.
PLAIN = readings(1) + late_checks(1)

# The serial numbers are shuffled, each check is less certain than the last, and each gauge drifts
# by 0.0001 now and then. So by the year's end, a reading may be off by 0.001594 + 0.002 + 0.0001.
# A fifth of the lenses are retested then, and half of those pass by that much.
SHUFFLED = f"n * 7919 % {LENSES}"
WORSENING = (
    readings(22, serial=SHUFFLED)
    + readings(22, LENSES // 5, SHUFFLED, "2.01 - 0.003693 - n % 2 * 0.000001", YEAR_END)
    + late_checks(22, total="0.0005 + shift * 0.000001")
    + drifts(
        """generate_series(timestamptz '2027-01-01Z', '2026-01-02Z', '-720 hours') found_at,
        generate_series(23, 42) gauge""",
        "gauge", since="found_at - interval '8 hours'", found_at="found_at", amount=0.0001,
    )
)

# The year is entered after each gauge's last reading, so every check is late, but only for that.
BACKFILLED = readings(43, 20, value="2", taken_at=YEAR_END) + late_checks(43) + readings(43)


def read_in_time(path):
    began = time.monotonic()
    answer = read_page(manager, path)
    assert time.monotonic() - began < 10
    return answer


def check_recall(reference, history, cleared):
    run_sql(history, "analyze measurement, drift;")
    since, found_at = "2026-01-01T00:00:00Z", "2027-01-01T00:00:00Z"
    drift = report_drift(technician, reference, since, found_at, amount=0.002)

    assert read_in_time(f"/drifts/{drift}/summary") == {
        "lenses": LENSES, "open": LENSES - cleared, "cleared": cleared,
        "failed": 0, "released": 0, "scrapped": 0,
    }
    assert read_in_time(f"/drifts/{drift}/lenses?status=failed&limit=1") == {"items": []}


with running():
    technician, manager = map(hire, ["technician", "quality_manager"])
    run_sql(*GAUGES)
    check_recall(1, PLAIN, cleared=0)
    check_recall(22, WORSENING, cleared=LENSES // 10)
    check_recall(43, BACKFILLED, cleared=20)
