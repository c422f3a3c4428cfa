// The routes for reports of drift, and the search for the calibrations that they reach.
import error
import json { Json }
import sql { Row }
import server/db { Page, Tx }
import server/http { Created, SignedIn }
import server/row
import server/verbs { Verbs }
import ./access { CalibrationId, GaugeId, Technician }
import ./chains { Calibration }
import ./gauges
import ./inputs { Paging }
import ./quantities { StatedError }

pub fn add_routes(edit router: http.Router<Text>) {
  router.change("POST /drifts", add_report)
  router.read("GET /drifts", list_reports)
  router.query("GET /drifts/:id/checks", list_affected_checks)
}

data Report is Json, Row {
  id: Int,
  gauge_id: GaugeId,
  amount: StatedError,
  since: Moment,
  found_at: Moment,
  recorded_by: Int,
  recorded_at: Moment,
}

// `since` has no default. A drift is often found during a calibration, so the date of the latest
// one would leave out every lens at risk.
data NewReport is Json { gauge_id: GaugeId, amount: StatedError, since: Moment, found_at: Moment }

fn add_report(by: Technician, edit tx: Tx, new: NewReport) -> Created<Report> {
  inputs.refuse_future("found_at", new.found_at)
  if new.found_at <= new.since {
    fail error.bad_request("found_at must be after since.", code: "empty_period")
  }

  gauge = gauges.find(edit tx, new.gauge_id)
  Created(row.required(tx.execute_one<Report>("""
    insert into {access.drifts_to_report(by)} (gauge_id, amount, since, found_at, recorded_by)
    values ({gauge.id}, {new.amount}, {new.since}, {new.found_at}, {by.account_id})
    returning *
    """)))
}

fn list_reports(_: SignedIn<Text>, paging: Paging) -> Page<Report> {
  db.page<Report>(access.drifts(), "id", paging.page())
}

// A calibration whose gauge can't be trusted from `since` on.
pub data Reached is Row { id: CalibrationId, since: Moment }

// Starts at the drifted gauges' own calibrations, and follows the checks that relied on them.
fn reach(edit tx: Tx, reports: sql.Rows<access.Drifts>) -> List<Reached> {
  tx.all<Reached>("""
    with recursive reached as (
      select calibration.id, drift.since from {reports}
      join {access.calibrations()} on calibration.gauge_id = drift.gauge_id
      where calibration.valid_from < drift.found_at and calibration.valid_until > drift.since
      union
      select calibration.id, reached.since from reached
      join {access.calibrations()} on calibration.master_calibration_id = reached.id
      where calibration.valid_from >= reached.since)
    select id, min(since) as since from reached group by id order by id
    """)
}

pub fn reach_of(edit tx: Tx, id: Int) -> List<Reached> {
  report = error.found(tx.find<Report>(access.drifts(), id))
  reach(edit tx, access.drifts().where("id = {report.id}"))
}

pub fn reach_of_all(edit tx: Tx) -> List<Reached> { reach(edit tx, access.drifts()) }

fn list_affected_checks(
  _: SignedIn<Text>,
  edit tx: Tx,
  id: Int,
  paging: Paging,
) -> Page<Calibration> {
  ids = reach_of(edit tx, id).map(reached => reached.id)
  checks = access.calibrations()
    .where("id = any({ids})")
    .where("gauge_id <> (select drift.gauge_id from {access.drifts()} where drift.id = {id})")
  tx.page<Calibration>(checks, "id", paging.page())
}
