// What a calibration is, and when one may be recorded or relied on.
import json { Json }
import sql { Row }
import ./access { CalibrationId, GaugeId }
import ./quantities { StatedError, Uncertainty }

// A reference standard's certificate, or a check of a gauge against a master.
pub data Calibration is Json, Row {
  id: CalibrationId,
  gauge_id: GaugeId,
  certificate: Text?,
  master_id: GaugeId?,
  master_calibration_id: CalibrationId?,  // The master's, as it was in force at the check.
  valid_from: Moment,                     // For a check, this is when it was made.
  valid_until: Moment,
  own_uncertainty: StatedError,
  total_uncertainty: Uncertainty,
  recorded_by: Int,
  recorded_at: Moment,
}

// The part of an extension that decides what's in force, since a check may have to read thousands.
// It lets a calibration be used past its due date, from `granted_at` until just before
// `valid_until`. It doesn't reach back before it was granted, since that would repair a use.
pub data ExtensionPeriod is Row {
  calibration_id: CalibrationId,
  granted_at: Moment,
  valid_until: Moment,
}

// ## What's in force

// Returns a gauge's calibration at a moment, given the latest one that had begun by then. Each one
// replaces the last, so an older one doesn't come back when a newer one expires.
pub fn in_force(latest: Calibration?, periods: [ExtensionPeriod], at: Moment) -> Calibration? {
  claim every history: List<Calibration> {
    every calibration: Calibration {
      if is_latest_begun(history, latest, at) {
        (result == some(calibration)) == was_in_force(history, periods, calibration, at)
      }
    }
  }

  calibration = try latest
  is_valid = at < calibration.valid_until or periods.any(period => {
    period.calibration_id == calibration.id and period.granted_at <= at < period.valid_until
  })

  if calibration.valid_from <= at and is_valid { calibration } else { none }
}

// When a gauge was last calibrated, last used as a master, and last used on a lens.
pub data LastEvents is Row { calibrated: Moment?, used_as_master: Moment?, measured: Moment? }

// A gauge's history only grows at its end, and never changes what a check relied on. It may reach
// back past measurements, which keep their own calibration, but has to cover the last of them.
pub fn is_backdated(valid_from: Moment, valid_until: Moment, last: LastEvents) -> Bool {
  claim result
    == ((last.calibrated is some(calibrated) and valid_from <= calibrated)
      or (last.used_as_master is some(used) and valid_from <= used)
      or (last.measured is some(measured) and valid_until <= measured))

  not (is_after(valid_from, last.calibrated)
    and is_after(valid_from, last.used_as_master)
    and is_after(valid_until, last.measured))
}

fn is_after(moment: Moment, event: Moment?) -> Bool { moment > (event else return true) }

// A history is all the calibrations of one gauge, in any order.
spec fn was_in_force(
  history: [Calibration],
  periods: [ExtensionPeriod],
  calibration: Calibration,
  at: Moment,
) -> Bool {
  was_replaced = any other in history { calibration.valid_from < other.valid_from <= at }
  history.has(calibration)
    and calibration.valid_from <= at
    and (at < calibration.valid_until or was_extended(calibration, periods, at))
    and not was_replaced
}

pub spec fn was_extended(calibration: Calibration, periods: [ExtensionPeriod], at: Moment) -> Bool {
  any period in periods {
    period.calibration_id == calibration.id and period.granted_at <= at and at < period.valid_until
  }
}

// This is what the query behind `in_force` has to find. No two of a gauge's begin together.
spec fn is_latest_begun(history: [Calibration], latest: Calibration?, at: Moment) -> Bool {
  match latest {
    none => every other in history { at < other.valid_from }
    some(found) => history.has(found) and found.valid_from <= at and every other in history {
      other == found or other.valid_from < found.valid_from or at < other.valid_from
    }
  }
}

// A calibration that's accepted changes nothing about what was in force at an earlier check, or
// before its own date.
pub proof fn later_ones_never_repair(
  history: [Calibration],
  periods: [ExtensionPeriod],
  last: LastEvents,
  new: Calibration,
  used_at: Moment,
  calibration: Calibration,
) {
  require not is_backdated(new.valid_from, new.valid_until, last)
  require used_at < new.valid_from or (last.used_as_master is some(used) and used_at <= used)

  claim was_in_force(history + [new], periods, calibration, used_at)
    == was_in_force(history, periods, calibration, used_at)
}

// Nor does it leave a recorded measurement at a time when its gauge had no calibration.
pub proof fn late_ones_leave_no_gap(
  history: [Calibration],
  periods: [ExtensionPeriod],
  last: LastEvents,
  new: Calibration,
  taken_at: Moment,
) {
  require not is_backdated(new.valid_from, new.valid_until, last)
  require every other in history {
    last.calibrated is some(latest) and other.valid_from <= latest
  }

  require last.measured is some(measured) and new.valid_from <= taken_at <= measured

  claim was_in_force(history + [new], periods, new, taken_at)
}

// ## Extensions

const longest_extension = 720h

pub type Verdict = allowed | not_later | too_long

// The limit is counted from the calibration's own date, so that extensions can't add up past it.
pub fn judge_extension(
  calibration: Calibration,
  others: [ExtensionPeriod],
  granted_at: Moment,
  valid_until: Moment,
) -> Verdict {
  // It's only turned away as needless if the gauge could do without it for its whole period.
  claim (result == :not_later) == every at: Moment {
    if granted_at <= at < valid_until { is_covered(calibration, others, at) }
  }

  claim (result == :too_long)
    == (result != :not_later and is_over_30_days_past(calibration, valid_until))

  if valid_until <= first_gap(calibration, others, granted_at) { return :not_later }
  if valid_until - calibration.valid_until > longest_extension { :too_long } else { :allowed }
}

// Returns the first moment, from `start` on, at which a calibration is overdue with no extension.
fn first_gap(calibration: Calibration, periods: [ExtensionPeriod], start: Moment) -> Moment {
  claim start <= result and not is_covered(calibration, periods, result)
  claim every at: Moment {
    if start <= at < result { is_covered(calibration, periods, at) }
  }

  var gap = max(start, calibration.valid_until)
  in_order = periods.sorted_by(period => period.granted_at)
  for i, period in in_order {
    // All the time before `gap` is covered, and no extension so far runs past it.
    invariant max(start, calibration.valid_until) <= gap
    invariant every at: Moment {
      if start <= at < gap { is_covered(calibration, periods, at) }
    }

    invariant every seen in in_order[..i] {
      seen.calibration_id != calibration.id or seen.valid_until <= gap
    }

    if gap < period.granted_at { break }
    if period.calibration_id == calibration.id { gap = max(gap, period.valid_until) }
  }

  gap
}

spec fn is_covered(calibration: Calibration, periods: [ExtensionPeriod], at: Moment) -> Bool {
  at < calibration.valid_until or was_extended(calibration, periods, at)
}

pub spec fn is_over_30_days_past(calibration: Calibration, at: Moment) -> Bool {
  at.micros() - calibration.valid_until.micros() > 30 * 24 * 60 * 60 * 1_000_000
}

// A gauge is only used past its due date under an extension, and however many were allowed, and
// whatever had been recorded before each, never over 30 days past it.
pub proof fn overdue_use_is_bounded(
  calibration: Calibration,
  periods: [ExtensionPeriod],
  at: Moment,
) {
  require in_force(calibration, periods, at) is not none
  require every period in periods {
    if period.calibration_id == calibration.id {
      any others: List<ExtensionPeriod> {
        judge_extension(calibration, others, period.granted_at, period.valid_until) == :allowed
      }
    }
  }

  claim at < calibration.valid_until
    or any period in periods { period.calibration_id == calibration.id }
  claim not is_over_30_days_past(calibration, at)
}

// An extension changes nothing before it was granted, and takes no calibration out of force.
pub proof fn extensions_never_repair(
  latest: Calibration?,
  periods: [ExtensionPeriod],
  new: ExtensionPeriod,
  at: Moment,
  with_new: [ExtensionPeriod],
) {
  require with_new == periods + [new]
  require at < new.granted_at or in_force(latest, periods, at) is not none

  claim in_force(latest, with_new, at) == in_force(latest, periods, at)
}

// ## Following a chain

// Some calibrations, along with all those above them.
pub type Lineage = Map<CalibrationId, Calibration>

// Returns a calibration, then its master's, and so on up to a certificate.
pub fn follow(lineage: Lineage, id: CalibrationId) -> List<Calibration> {
  claim result.size > 0 and lineage.get(id) == some(result[0])
  claim every i in 1..result.size { is_below(lineage, result[i - 1], result[i]) }
  claim result.last() is some(top) and top.master_calibration_id is none

  var chain: List<Calibration> = [lineage.get(id) else panic("the lineage was loaded for this id")]
  while chain[chain.size - 1].master_calibration_id is some(above) {
    chain.push(lineage.get(above) else panic("a lineage has every master's calibration"))
  }

  chain
}

spec fn is_below(lineage: Lineage, check: Calibration, master: Calibration) -> Bool {
  check.master_calibration_id is some(id) and lineage.get(id) == some(master)
}
