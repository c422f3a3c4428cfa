// Which measurements are doubtful, and how far each doubt has been answered.
import ../access { CalibrationId, MeasurementId }
import ../measurements { Measurement }
import ../quantities { Quantity }
import ./chain_drift
import ./error_bounds { BoundsById }
import ./retests
import ./standing_decisions { StandingDecisions }
import ./status { DoubtStatus }
import ./worst_by_date { Figures }

// A measurement that passed by less than `uncertainty` plus `drift`.
pub data Doubt {
  measurement: Measurement,
  calibration_id: CalibrationId,  // The first of the chain that the figures come from.
  uncertainty: Quantity,
  drift: Quantity,
  status: DoubtStatus,
  retest_id: MeasurementId?,
} where drift > 0 and 0 <= measurement.margin < uncertainty + drift

// `history` has every measurement of some lenses.
pub fn doubts_in(
  history: [Measurement],
  bounds: BoundsById,
  decided: StandingDecisions,
) -> List<Doubt> {
  // Every doubtful measurement is here, whatever has been measured or decided since.
  claim every each in history {
    if bounds[each.calibration_id].worst_doubt(each) is not none {
      any found in result { found.measurement == each }
    }
  }

  // There are no others, and each has its worst chain's figures.
  claim every found in result {
    history.has(found.measurement)
      and bounds[found.measurement.calibration_id].worst_doubt(found.measurement) is some(worst)
      and found.calibration_id == worst.calibration_id
      and found.uncertainty == worst.uncertainty
      and found.drift == worst.drift
  }

  // None passes for settled without an answer.
  claim every found in result {
    if found.status is :cleared | :released { is_answered(found, history, bounds, decided) }
  }

  positions = retests.index(history, bounds)
  history.filter_map(each => {
    worst = try bounds[each.calibration_id].worst_doubt(each)
    explain(each, worst, retests.retest_of(each, history, bounds, positions), bounds, decided)
  })
}

fn explain(
  measurement: Measurement,
  worst: Figures,
  retest: Measurement?,
  bounds: BoundsById,
  decided: StandingDecisions,
) -> Doubt {
  claim result.measurement == measurement and result.retest_id == retest?.id

  // Its status is the first of these that fits, or else open.
  claim (result.status == :failed) == (retest is some(later) and later.margin < 0)
  claim (result.status == :cleared) == (retest is some(later) and is_safe(later, bounds))
  claim (result.status == :released)
    == (result.status is not :failed | :cleared and is_released(result, decided))

  Doubt {
    measurement,
    calibration_id: worst.calibration_id,
    uncertainty: worst.uncertainty,
    drift: worst.drift,
    status: status.of_doubt(
      worst.error(),
      retest.map(later => status.Retest {
        margin: later.margin,
        error: bounds[later.calibration_id].largest_error(later.taken_at),
      }),
      decided.released.get((measurement.lens, measurement.id)),
    ),
    retest_id: retest?.id,
  }
}

// ## What answers a doubt, as the claims state it

// No chain that judges it could put it outside its limits.
spec fn is_safe(retest: Measurement, bounds: BoundsById) -> Bool {
  retest.margin >= 0
    and bounds.get(retest.calibration_id) is some(own)
    and every chain in own.chains {
      first = chain.links[0]
      if first.valid_from <= retest.taken_at {
        retest.margin.units
          >= first.total_uncertainty.units
            + chain_drift.whole_drift(chain.links, retest.taken_at, chain.drifts)
      }
    }
}

spec fn is_released(found: Doubt, decided: StandingDecisions) -> Bool {
  decided.released.get((found.measurement.lens, found.measurement.id)) is some(up_to)
    and up_to.units >= found.uncertainty.units + found.drift.units
}

spec fn is_answered(
  found: Doubt,
  history: [Measurement],
  bounds: BoundsById,
  decided: StandingDecisions,
) -> Bool {
  is_released(found, decided) or any later in history {
    retests.is_retest(later, found.measurement, history, bounds) and is_safe(later, bounds)
  }
}
