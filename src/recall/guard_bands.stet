// The dates and margins that one chain makes doubtful, in a form that SQL can search for.
import ../chains { Calibration }
import ../quantities { Quantity }
import ./chain_drift {
  Drift, DriftIndex, affects, gauge_drift, inherited_drift, is_too_narrow, passed_down, worst,
}

// From `since` on, a lens that passed by less than `width` can't be trusted.
pub data GuardBand { since: Moment, width: Quantity }

// Describes the doubtful measurements under one chain, from `start` until just before `end`, so
// that the database can find them without sending us the rest.
fn under_drifts(
  chain: [Calibration],
  drifts: [Drift],
  start: Moment,
  end: Moment,
) -> List<GuardBand> {
  require chain.size > 0
  claim every taken_at: Moment {
    every margin: Int {
      if taken_at < end {
        is_in_band(result, taken_at, margin)
          == (start <= taken_at and is_too_narrow(chain, taken_at, margin, drifts))
      }
    }
  }

  // A report only adds a band to the period that it began in, so years of them don't multiply.
  claim result.size
    <= 1 + drifts.count(drift => drift.gauge_id == chain[0].gauge_id and start < drift.since < end)

  calibration = chain[0]
  inherited = inherited_drift(chain, drifts)
  base = calibration.total_uncertainty + inherited
  at_start = gauge_drift(calibration, start, drifts)
  var bands = List<GuardBand>()
  if inherited + at_start > 0 {
    bands.push(GuardBand { since: start, width: base + at_start })
  }

  for i, drift in drifts {
    invariant every taken_at: Moment {
      every margin: Int {
        own = max(at_start.units, worst(calibration, taken_at, drifts[..i]))
        if taken_at < end {
          is_in_band(bands, taken_at, margin)
            == (start <= taken_at and inherited.units + own > 0 and margin < base.units + own)
        }
      }
    }

    if drift.spoils(calibration) and start < drift.since < end {
      bands.push(GuardBand { since: drift.since, width: base + drift.amount })
    }
  }

  bands
}

// Returns a chain's bands under all the drifts, for the part of a period after its calibration
// began.
pub fn of_chain(
  chain: [Calibration],
  drifts: DriftIndex,
  start: Moment,
  end: Moment,
) -> List<GuardBand> {
  require chain.size > 0
  claim every taken_at: Moment {
    every margin: Int {
      if taken_at < end {
        is_in_band(result, taken_at, margin)
          == (max(start, chain[0].valid_from) <= taken_at
            and is_too_narrow(chain, taken_at, margin, drifts.all))
      }
    }
  }

  under_drifts(chain, drifts.along(chain), max(start, chain[0].valid_from), end)
}

spec fn is_in_band(bands: [GuardBand], taken_at: Moment, margin: Int) -> Bool {
  any band in bands { band.since <= taken_at and margin < band.width.units }
}

// ## The harm that must never happen

spec fn time_of_use(chain: [Calibration], link: Int, taken_at: Moment) -> Moment {
  if 1 <= link <= chain.size { chain[link - 1].valid_from } else { taken_at }
}

// Each gauge's true error is within some report that covers its use, or else it has none.
spec fn are_as_reported(
  errors: [Int],
  chain: [Calibration],
  taken_at: Moment,
  drifts: [Drift],
) -> Bool {
  errors.size == chain.size and every i, error in errors {
    error == 0 or any drift in drifts {
      affects(drift, chain[i], time_of_use(chain, i, taken_at))
        and -drift.amount.units <= error <= drift.amount.units
    }
  }
}

// However the gauges really erred, a lens that their errors put outside its limits is in a band.
pub proof fn no_bad_lens_escapes(
  chain: [Calibration],
  drifts: [Drift],
  start: Moment,
  end: Moment,
  taken_at: Moment,
  errors: [Int],
  noise: Int,
  value: Int,
  lower: Int,
  upper: Int,
) {
  require chain.size > 0, start <= taken_at < end
  require are_as_reported(errors, chain, taken_at, drifts), errors.sum() != 0
  require -chain[0].total_uncertainty.units <= noise <= chain[0].total_uncertainty.units
  require not lower <= value + noise + errors.sum() <= upper

  claim is_in_band(
    under_drifts(chain, drifts, start, end),
    taken_at,
    min(value - lower, upper - value),
  )

  errors_are_bounded(chain, drifts, taken_at, errors, chain.size)
}

proof fn errors_are_bounded(
  chain: [Calibration],
  drifts: [Drift],
  taken_at: Moment,
  errors: [Int],
  links: Int,
) {
  require 1 <= links <= chain.size, are_as_reported(errors, chain, taken_at, drifts)

  claim max(errors[..links].sum(), -errors[..links].sum())
    <= worst(chain[0], taken_at, drifts) + passed_down(chain, links, drifts)

  if links > 1 {
    errors_are_bounded(chain, drifts, taken_at, errors, links - 1)
  }
}

// A reading is never doubted if no gauge in its chain had drifted when it was used.
pub proof fn no_false_alarm(
  chain: [Calibration],
  drifts: [Drift],
  start: Moment,
  end: Moment,
  taken_at: Moment,
  margin: Int,
) {
  require chain.size > 0, taken_at < end, is_untouched(chain, taken_at, drifts)

  claim not is_in_band(under_drifts(chain, drifts, start, end), taken_at, margin)
}

spec fn is_untouched(chain: [Calibration], taken_at: Moment, drifts: [Drift]) -> Bool {
  every i, calibration in chain {
    every drift in drifts {
      not affects(drift, calibration, time_of_use(chain, i, taken_at))
    }
  }
}

// ## Where a list starts
// A list is for some drifts, its `causes`, and has only the measurements that they reach.

spec fn reaches(drift: Drift, chain: [Calibration], taken_at: Moment) -> Bool {
  any i, calibration in chain { affects(drift, calibration, time_of_use(chain, i, taken_at)) }
}

// This is what `drifts.reach` has to find: when the first of the causes to reach a chain began.
spec fn is_earliest_cause(start: Moment, chain: [Calibration], causes: [Drift]) -> Bool {
  (any cause in causes { cause.since == start and reaches(cause, chain, cause.since) })
    and every cause in causes {
      if reaches(cause, chain, cause.since) { start <= cause.since }
    }
}

// Each gauge was used after its calibration began, which the database checks on each write.
spec fn is_in_order(chain: [Calibration], taken_at: Moment) -> Bool {
  every i, calibration in chain { calibration.valid_from <= time_of_use(chain, i, taken_at) }
}

// Starting the bands there loses no reading that a cause reaches, and keeps no other. That's
// because every gauge in a chain was used by the time of the reading.
pub proof fn start_loses_nothing(
  start: Moment,
  end: Moment,
  chain: [Calibration],
  causes: [Drift],
  drifts: DriftIndex,
  taken_at: Moment,
  margin: Int,
) {
  require chain.size > 0, is_in_order(chain, taken_at), is_earliest_cause(start, chain, causes)
  require taken_at < end

  claim is_in_band(of_chain(chain, drifts, start, end), taken_at, margin)
    == (is_too_narrow(chain, taken_at, margin, drifts.all)
      and any cause in causes { reaches(cause, chain, taken_at) })
}
