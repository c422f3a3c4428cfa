// The routes for measurements of lenses.
import error
import json { Json }
import sql { Row }
import server/db { Page, Tx }
import server/http { Created, SignedIn }
import server/row
import server/verbs { Verbs }
import ./access { CalibrationId, GaugeId, Inspector, MeasurementId }
import ./calibrations
import ./gauges
import ./inputs { Label, Paging, Time, VisibleLabel }
import ./quantities { Quantity, Reading }

pub fn add_routes(edit router: http.Router<Text>) {
  router.change("POST /measurements", add_measurement)
  router.read("GET /measurements", list_measurements)
  router.query("GET /measurements/:id/chain", show_chain)
}

pub data Measurement is Json, Row {
  id: MeasurementId,
  lens: Text,  // Its serial number.
  feature: Text,
  gauge_id: GaugeId,
  calibration_id: CalibrationId,  // The gauge's, as it was in force when this was taken.
  taken_at: Moment,
  value: Reading,
  lower_limit: Reading,
  upper_limit: Reading,
  margin: Quantity,  // The distance to the nearer limit, which is negative if the lens failed.
  recorded_by: Int,
  recorded_at: Moment,
}

// Fails with 404 if there's no such measurement.
pub fn find(edit tx: Tx, id: MeasurementId) -> Measurement {
  error.found(tx.find<Measurement>(access.measurements(), id))
}

// Fails with 404 if the lens was never measured.
pub fn check_measured(edit tx: Tx, lens: Str) {
  _ = error.found(tx.one<Int>("select id from {access.measurements()} where lens = {lens} limit 1"))
}

data NewMeasurement is Json {
  lens: VisibleLabel,
  feature: VisibleLabel,
  gauge_id: GaugeId,
  taken_at: Time,
  value: Reading,
  lower_limit: Reading,
  upper_limit: Reading,
}

fn add_measurement(by: Inspector, edit tx: Tx, new: NewMeasurement) -> Created<Measurement> {
  inputs.refuse_future("taken_at", new.taken_at)
  if new.lower_limit > new.upper_limit {
    fail error.bad_request("lower_limit can't be above upper_limit.", code: "limits_reversed")
  }

  gauge = gauges.find(edit tx, new.gauge_id)
  calibration = calibrations.in_force(edit tx, gauge.id, new.taken_at)
  Created(row.required(tx.execute_one<Measurement>("""
    insert into {access.measurements_to_write(by)}
      (lens, feature, gauge_id, calibration_id, taken_at, value, lower_limit, upper_limit,
       recorded_by)
    values
      ({new.lens}, {new.feature}, {gauge.id}, {calibration.id}, {new.taken_at}, {new.value},
       {new.lower_limit}, {new.upper_limit}, {by.account_id})
    returning *
    """)))
}

data Filter is http.Query { lens: Label? = none }

fn list_measurements(_: SignedIn<Text>, filter: Filter, paging: Paging) -> Page<Measurement> {
  var rows = access.measurements()
  if filter.lens is some(lens) { rows = rows.where("lens = {lens}") }
  db.page<Measurement>(rows, "id", paging.page())
}

fn show_chain(
  _: SignedIn<Text>,
  edit tx: Tx,
  id: MeasurementId,
) -> List<calibrations.ShownCalibration> {
  measurement = find(edit tx, id)
  calibrations.chain(edit tx, measurement.calibration_id)
}
