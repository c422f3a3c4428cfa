// What a calibration is, and when one may be recorded or relied on.
import json { Json }
import sql { Row }
import ./access { CalibrationId, GaugeId }
import ./quantities { StatedError, Uncertainty }

// A reference standard's certificate, or a check of a gauge against a master.
pub data Calibration is Json, Row {
  id: CalibrationId,
  gauge_id: GaugeId,
  certificate: Text?,
  master_id: GaugeId?,
  master_calibration_id: CalibrationId?,  // The master's, as it was in force at the check.
  valid_from: Moment,                     // For a check, this is when it was made.
  valid_until: Moment,
  own_uncertainty: StatedError,
  total_uncertainty: Uncertainty,
  recorded_by: Int,
  recorded_at: Moment,
}

pub fn Calibration.covers(self, at: Moment) -> Bool { @valid_from <= at < @valid_until }

// A gauge's history only grows at its end. A calibration that began at or before its last
// calibration or use would change what was in force for something that's already recorded.
pub fn extends_history(valid_from: Moment, last_event: Moment?) -> Bool {
  valid_from > (last_event else return true)
}
