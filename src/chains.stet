// What a calibration is, and when one may be recorded or relied on.
import json { Json }
import sql { Row }
import ./access { CalibrationId, GaugeId }
import ./quantities { StatedError, Uncertainty }

// A reference standard's certificate, or a check of a gauge against a master.
pub data Calibration is Json, Row {
  id: CalibrationId,
  gauge_id: GaugeId,
  certificate: Text?,
  master_id: GaugeId?,
  master_calibration_id: CalibrationId?,  // The master's, as it was in force at the check.
  valid_from: Moment,                     // For a check, this is when it was made.
  valid_until: Moment,
  own_uncertainty: StatedError,
  total_uncertainty: Uncertainty,
  recorded_by: Int,
  recorded_at: Moment,
}

pub fn Calibration.covers(self, at: Moment) -> Bool { @valid_from <= at < @valid_until }

// A gauge's history only grows at its end. A calibration that began at or before its last
// calibration or use would change what was in force for something that's already recorded.
pub fn extends_history(valid_from: Moment, last_event: Moment?) -> Bool {
  valid_from > (last_event else return true)
}

// Some calibrations, along with all those above them.
pub type Lineage = Map<CalibrationId, Calibration>

// Returns a calibration, then its master's, and so on up to a certificate.
pub fn follow(lineage: Lineage, id: CalibrationId) -> List<Calibration> {
  claim result.size > 0 and lineage.get(id) == some(result[0])
  claim every i in 1..result.size { is_below(lineage, result[i - 1], result[i]) }
  claim result.last() is some(top) and top.master_calibration_id is none

  var chain: List<Calibration> = [lineage.get(id) else panic("the lineage was loaded for this id")]
  while chain[chain.size - 1].master_calibration_id is some(above) {
    chain.push(lineage.get(above) else panic("a lineage has every master's calibration"))
  }

  chain
}

spec fn is_below(lineage: Lineage, check: Calibration, master: Calibration) -> Bool {
  check.master_calibration_id is some(id) and lineage.get(id) == some(master)
}
