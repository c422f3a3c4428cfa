// What the register says of particular lenses, which is worked out from all of their measurements.
import format
import json { Json }
import sql { Row }
import server/db { Tx }
import ./access { CalibrationId }
import ./calibrations
import ./chains { Lineage }
import ./doubt { DriftIndex }
import ./measurements { Measurement }
import ./quantities { Quantity }

pub data DoubtfulLens is Json { lens: Text, doubts: List<Doubt> }

// A measurement that passed by less than `uncertainty` plus `drift`.
pub data Doubt {
  measurement: Measurement,
  calibration_id: CalibrationId,  // The first of the chain that the figures come from.
  uncertainty: Quantity,
  drift: Quantity,
} where drift > 0 and 0 <= measurement.margin < uncertainty + drift

// A measurement, and the calibrations whose chains judge it.
data Judged is Row { measurement: format.Flat<Measurement>, judges: List<CalibrationId> }

// Returns those of the lenses that are doubtful, in order, each with all of its doubts.
pub fn assess(edit tx: Tx, lenses: [Text], all_drifts: DriftIndex) -> List<DoubtfulLens> {
  // A measurement relies on the latest calibration that had begun, of those entered before it. So
  // one that's dated between that and the measurement was entered afterward.
  history = tx.all<Judged>("""
    select measurement.*, array(
      select judge.id from {access.calibrations()} judge
      where judge.gauge_id = measurement.gauge_id and judge.valid_from <= measurement.taken_at
        and judge.valid_from >= (
          select own.valid_from from {access.calibrations()} own
          where own.id = measurement.calibration_id)) as judges
    from {access.measurements()} where lens = any({lenses}) order by lens, id
    """)
  lineage = calibrations.lineage(edit tx, Set.of(history.flat_map(each => each.judges)).keys())

  group_by_lens(history.filter_map(each => {
    worst_doubt(each.measurement.value, each.judges, lineage, all_drifts)
  }))
}

// Of the chains that make a measurement doubtful, picks the one with the largest uncertainty plus
// drift, or on a tie the earliest.
fn worst_doubt(
  measurement: Measurement,
  judges: [CalibrationId],
  lineage: Lineage,
  all_drifts: DriftIndex,
) -> Doubt? {
  claim if result is some(worst) {
    judges.has(worst.calibration_id)
      and doubt_by(measurement, worst.calibration_id, lineage, all_drifts) == result
  }

  // One chain is enough, and no other can take its doubt away or lessen it.
  claim every id in judges {
    if doubt_by(measurement, id, lineage, all_drifts) is some(other) {
      result is some(worst)
        and other.uncertainty + other.drift <= worst.uncertainty + worst.drift
        and if other.uncertainty + other.drift == worst.uncertainty + worst.drift {
          lineage[worst.calibration_id].valid_from <= lineage[id].valid_from
        }
    }
  }

  doubts = judges.filter_map(id => doubt_by(measurement, id, lineage, all_drifts))
  doubts.min_by(each => (-(each.uncertainty + each.drift), lineage[each.calibration_id].valid_from))
}

// Judges a measurement by one chain alone.
fn doubt_by(
  measurement: Measurement,
  id: CalibrationId,
  lineage: Lineage,
  all_drifts: DriftIndex,
) -> Doubt? {
  claim (result is not none)
    == (measurement.margin >= 0
      and doubt.is_too_narrow(
        chains.follow(lineage, id),
        measurement.taken_at,
        measurement.margin.units,
        all_drifts.all,
      ))

  claim if result is some(found) {
    found.measurement == measurement
      and found.calibration_id == id
      and found.uncertainty == lineage[id].total_uncertainty
      and found.drift.units
        == doubt.whole_drift(chains.follow(lineage, id), measurement.taken_at, all_drifts.all)
  }

  chain = chains.follow(lineage, id)
  uncertainty = chain[0].total_uncertainty
  drift = doubt.total_drift(chain, measurement.taken_at, all_drifts.along(chain))
  if drift == 0 or not 0 <= measurement.margin < uncertainty + drift { return none }
  Doubt { measurement, calibration_id: id, uncertainty, drift }
}

fn group_by_lens(doubts: [Doubt]) -> List<DoubtfulLens> {
  // Each doubtful measurement's lens is listed, and no lens is listed twice.
  claim every each in doubts {
    any listed in result { listed.lens == each.measurement.lens }
  }

  claim every i in 0..result.size {
    every j in 0..i { result[i].lens != result[j].lens }
  }

  // A lens has all of its own doubts and no others, and isn't listed without one.
  claim every listed in result {
    listed.doubts.size > 0
      and listed.doubts == doubts.filter(each => each.measurement.lens == listed.lens)
  }

  groups = doubts.group_by(each => each.measurement.lens)
  groups.entry_list().map(group => DoubtfulLens { lens: group.key, doubts: group.value })
}
