import server/row_ids { Id }
import ../tests/helpers/factory { day, master, probe, reference }

fn calibrated(gauge: Int, on: Int) -> Calibration {
  Calibration {
    id: Id(gauge),
    gauge_id: Id(gauge),
    certificate: none,
    master_id: none,
    master_calibration_id: none,
    valid_from: day(on),
    valid_until: day(365),
    own_uncertainty: 0.01,
    total_uncertainty: 0.01,
    recorded_by: 1,
    recorded_at: day(on),
  }
}

pub fn sample_chain() -> List<Calibration> {
  [calibrated(probe, on: 20), calibrated(master, on: 10), calibrated(reference, on: 0)]
}

pub fn drifted(gauge: Int, amount: StatedError, since: Int, found: Int = 40) -> Drift {
  Drift { gauge_id: Id(gauge), amount, since: day(since), found_at: day(found) }
}

fn drift_on_day_30(drifts: [Drift]) -> Quantity {
  JudgingChain(sample_chain(), DriftIndex(drifts)).total_drift(day(30))
}

test "a master's drift counts if it had begun at the check, and a gauge's own at the measurement" {
  expect drift_on_day_30([]) == 0
  expect drift_on_day_30([drifted(master, 0.1, since: 20)]) == 0.1
  expect drift_on_day_30([drifted(master, 0.1, since: 21)]) == 0
  expect drift_on_day_30([drifted(probe, 0.1, since: 30)]) == 0.1
  expect drift_on_day_30([drifted(probe, 0.1, since: 31)]) == 0
}

test "a drift lasts until the first calibration from when it was found" {
  expect drift_on_day_30([drifted(master, 0.1, since: 5, found: 11)]) == 0.1
  expect drift_on_day_30([drifted(master, 0.1, since: 5, found: 10)]) == 0
}

test "the drifts of two gauges add up, and two reports on one gauge don't" {
  expect drift_on_day_30([drifted(master, 0.1, since: 5), drifted(reference, 0.2, since: 5)]) == 0.3
  expect drift_on_day_30([drifted(master, 0.2, since: 5), drifted(master, 0.1, since: 5)]) == 0.2
}
