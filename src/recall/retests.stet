// Which measurement is a doubt's retest.
import ../measurements { Measurement }
import ../quantities { Quantity }
import ./error_bounds { BoundsById }
import ./latest

// What a retest has in common with the measurement that it repeats.
pub data Subject {
  lens: Text,
  feature: Text,
  unit: Text,
  lower_limit: Quantity,
  upper_limit: Quantity,
}

fn subject_of(measurement: Measurement, bounds: BoundsById) -> Subject {
  Subject {
    lens: measurement.lens,
    feature: measurement.feature,
    unit: bounds[measurement.calibration_id].unit,
    lower_limit: measurement.lower_limit,
    upper_limit: measurement.upper_limit,
  }
}

// Returns the position of each subject's latest measurement.
pub fn index(history: [Measurement], bounds: BoundsById) -> Map<Subject, Int> {
  claim is_index(result, history, bounds)

  latest.by_key(history, each => subject_of(each, bounds))
}

pub fn retest_of(
  doubtful: Measurement,
  history: [Measurement],
  bounds: BoundsById,
  positions: Map<Subject, Int>,
) -> Measurement? {
  proved require history.has(doubtful), is_index(positions, history, bounds)
  claim match result {
    some(later) => is_retest(later, doubtful, history, bounds)
    none => every other in history {
      if are_alike(other, doubtful, bounds) { other.taken_at <= doubtful.taken_at }
    }
  }

  last = history[positions[subject_of(doubtful, bounds)]]
  if last.taken_at > doubtful.taken_at { last } else { none }
}

// ## The rule, as the claims state it

spec fn are_alike(one: Measurement, other: Measurement, bounds: BoundsById) -> Bool {
  one.lens == other.lens
    and one.feature == other.feature
    and bounds.get(one.calibration_id)?.unit == bounds.get(other.calibration_id)?.unit
    and one.lower_limit == other.lower_limit
    and one.upper_limit == other.upper_limit
}

pub spec fn is_retest(
  later: Measurement,
  doubtful: Measurement,
  history: [Measurement],
  bounds: BoundsById,
) -> Bool {
  history.has(later)
    and are_alike(later, doubtful, bounds)
    and later.taken_at > doubtful.taken_at
    and latest.is_latest(later, history, other => are_alike(other, later, bounds))
}

spec fn is_index(positions: Map<Subject, Int>, history: [Measurement], bounds: BoundsById) -> Bool {
  (every each in history { bounds.has(each.calibration_id) })
    and latest.has_each_latest(positions, history, each => subject_of(each, bounds))
}
