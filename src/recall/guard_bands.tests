import ../tests/helpers/factory { day, master, probe }
import ./chain_drift { drifted, sample_chain }

test "a later start moves the bands that began before it, and keeps them all" {
  drifts = DriftIndex([drifted(probe, 0.2, since: 25), drifted(master, 0.1, since: 5)])
  expect of_chain(sample_chain(), drifts, day(22), day(365))
    == [GuardBand { since: day(22), width: 0.11 }, GuardBand { since: day(25), width: 0.31 }]
}

test "the guard band widens when the gauge itself begins to drift" {
  drifts = [drifted(probe, 0.2, since: 25), drifted(master, 0.1, since: 5)]
  expect under_drifts(sample_chain(), drifts, day(20), day(365))
    == [GuardBand { since: day(20), width: 0.11 }, GuardBand { since: day(25), width: 0.31 }]
}

test "reports from before a calibration share one band, and those from after it have none" {
  drifts = [5, 15, 20, 30].map(since => drifted(probe, Quantity.units(since * 10_000), since))
  expect of_chain(sample_chain(), DriftIndex(drifts), day(5), day(30))
    == [GuardBand { since: day(20), width: 0.21 }]
}
