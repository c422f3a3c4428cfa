import server/row_ids { Id }
import ../tests/helpers/factory { day, master, probe, reference }

fn calibrated(gauge: Int, on: Int) -> Calibration {
  Calibration {
    id: Id(gauge),
    gauge_id: Id(gauge),
    certificate: none,
    master_id: none,
    master_calibration_id: none,
    valid_from: day(on),
    valid_until: day(365),
    own_uncertainty: 0.01,
    total_uncertainty: 0.01,
    recorded_by: 1,
    recorded_at: day(on),
  }
}

fn sample_chain() -> List<Calibration> {
  [calibrated(probe, on: 20), calibrated(master, on: 10), calibrated(reference, on: 0)]
}

fn drifted(gauge: Int, amount: StatedError, since: Int, found: Int = 40) -> Drift {
  Drift { gauge_id: Id(gauge), amount, since: day(since), found_at: day(found) }
}

fn drift_on_day_30(drifts: [Drift]) -> Quantity {
  JudgingChain(sample_chain(), DriftIndex(drifts)).total_drift(day(30))
}

test "a master's drift counts if it had begun at the check, and a gauge's own at the measurement" {
  expect drift_on_day_30([]) == 0
  expect drift_on_day_30([drifted(master, 0.1, since: 20)]) == 0.1
  expect drift_on_day_30([drifted(master, 0.1, since: 21)]) == 0
  expect drift_on_day_30([drifted(probe, 0.1, since: 30)]) == 0.1
  expect drift_on_day_30([drifted(probe, 0.1, since: 31)]) == 0
}

test "a drift lasts until the first calibration from when it was found" {
  expect drift_on_day_30([drifted(master, 0.1, since: 5, found: 11)]) == 0.1
  expect drift_on_day_30([drifted(master, 0.1, since: 5, found: 10)]) == 0
}

test "the drifts of two gauges add up, and two reports on one gauge don't" {
  expect drift_on_day_30([drifted(master, 0.1, since: 5), drifted(reference, 0.2, since: 5)]) == 0.3
  expect drift_on_day_30([drifted(master, 0.2, since: 5), drifted(master, 0.1, since: 5)]) == 0.2
}

test "a later start moves the bands that began before it, and keeps them all" {
  drifts = DriftIndex([drifted(probe, 0.2, since: 25), drifted(master, 0.1, since: 5)])
  expect drifts.guard_bands(sample_chain(), day(22), day(365))
    == [GuardBand { since: day(22), width: 0.11 }, GuardBand { since: day(25), width: 0.31 }]
}

test "the guard band widens when the gauge itself begins to drift" {
  drifts = [drifted(probe, 0.2, since: 25), drifted(master, 0.1, since: 5)]
  expect guard_bands(sample_chain(), drifts, day(20), day(365))
    == [GuardBand { since: day(20), width: 0.11 }, GuardBand { since: day(25), width: 0.31 }]
}

test "reports from before a calibration share one band, and those from after it have none" {
  drifts = [5, 15, 20, 30].map(since => drifted(probe, Quantity.units(since * 10_000), since))
  expect DriftIndex(drifts).guard_bands(sample_chain(), day(5), day(30))
    == [GuardBand { since: day(20), width: 0.21 }]
}
