"""SQL that loads a large factory's history. Each function adds a row for each that `rows` gives,
which is what follows `from` in a query. The other arguments are SQL expressions over those."""

FAR_OFF = "'2100-01-01Z'"


def insert(table, rows, **columns):
    values = ", ".join(str(value) for value in columns.values())
    return f"insert into {table} ({', '.join(columns)}) select {values} from {rows};\n"


def record(table, rows, **columns):
    return insert(table, rows, **columns, recorded_by=1)


def gauges(count, tier):
    """Their ids are n, from 1."""
    rows = f"generate_series(1, {count}) n"
    return insert("gauge", rows, name="'G' || n", unit="'mm'", tier=tier)


def certificates(rows, gauge, valid_from, valid_until=FAR_OFF, uncertainty=0.003):
    return record(
        "calibration", rows, gauge_id=gauge, certificate="'NPL'", valid_from=valid_from,
        valid_until=valid_until, own_uncertainty=uncertainty, total_uncertainty=uncertainty,
    )


def references(count, valid_from, valid_until=FAR_OFF):
    """Certifies the first gauges, so that reference n's certificate is calibration n."""
    return certificates(f"generate_series(1, {count}) n", "n", valid_from, valid_until)


def checks(rows, gauge, valid_from, valid_until=FAR_OFF, master=1, master_calibration=1,
           own=0.004, total=0.005, **others):
    return record(
        "calibration", rows, gauge_id=gauge, master_id=master,
        master_calibration_id=master_calibration, valid_from=valid_from, valid_until=valid_until,
        own_uncertainty=own, total_uncertainty=total, **others,
    )


def extensions(rows, calibration, granted_at, valid_until):
    return record(
        "extension", rows, calibration_id=calibration, granted_at=granted_at,
        valid_until=valid_until, reason="'busy'",
    )


def measurements(rows, lens, taken_at, value=10.95, limits=(9, 11), feature="'thickness'",
                 gauge="calibration.gauge_id", calibration="calibration.id"):
    """By default each passes by only 0.05, and relies on the calibration in its row."""
    return record(
        "measurement", rows, lens=lens, feature=feature, gauge_id=gauge, calibration_id=calibration,
        taken_at=taken_at, value=value, lower_limit=limits[0], upper_limit=limits[1],
    )


def drifts(rows, gauge, since, found_at, amount=0.1):
    return record("drift", rows, gauge_id=gauge, amount=amount, since=since, found_at=found_at)
