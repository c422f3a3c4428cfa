// The routes for reports of drift, and the search for the calibrations that they reach.
import error
import format
import json { Json }
import sql { Row }
import server/db { Page, Tx }
import server/http { Created, SignedIn }
import server/row
import server/verbs { Verbs }
import ./access { CalibrationId, GaugeId, QualityManager, Technician }
import ./calibrations
import ./gauges
import ./inputs { NewWithdrawal, Paging, Time }
import ./quantities { StatedError }
import ./recall/chain_drift { Drift, DriftIndex }

pub fn add_routes(edit router: http.Router<Text>) {
  router.change("POST /drifts", add_report)
  router.read("GET /drifts", list_reports)
  router.query("GET /drifts/:id/checks", list_affected_checks)
  router.change("POST /drifts/:id/withdrawal", withdraw)
}

// ## Reports

data Report is Json, Row {
  id: Int,
  gauge_id: GaugeId,
  amount: StatedError,
  since: Moment,
  found_at: Moment,
  recorded_by: Int,
  recorded_at: Moment,
}

// `since` has no default. A drift is often found during a calibration, so the date of the latest
// one would leave out every lens at risk.
data NewReport is Json { gauge_id: GaugeId, amount: StatedError, since: Time, found_at: Time }

fn add_report(by: Technician, edit tx: Tx, new: NewReport) -> Created<Report> {
  inputs.refuse_future("found_at", new.found_at)
  inputs.refuse_empty_period("since", new.since, "found_at", new.found_at)

  gauge = gauges.find(edit tx, new.gauge_id)
  Created(row.required(tx.execute_one<Report>("""
    insert into {access.drifts_to_write(by)} (gauge_id, amount, since, found_at, recorded_by)
    values ({gauge.id}, {new.amount}, {new.since}, {new.found_at}, {by.account_id})
    returning *
    """)))
}

// A mistaken report would otherwise put lenses in doubt forever. It stays on record.
fn withdraw(by: QualityManager, edit tx: Tx, id: Int, withdrawal: NewWithdrawal) {
  check_stands(edit tx, id)
  tx.execute("""
    insert into {access.drift_withdrawals_to_write(by)} (drift_id, withdrawn_because, withdrawn_by)
    values ({id}, {withdrawal.reason}, {by.account_id})
    """)
}

data ShownReport is Json, Row {
  report: format.Flat<Report>,
  withdrawn_because: Text?,
  withdrawn_by: Int?,
  withdrawn_at: Moment?,
}

fn list_reports(_: SignedIn<Text>, paging: Paging) -> Page<ShownReport> {
  reports: sql.Rows<ShownReport> = """
    select drift.*, withdrawn_because, withdrawn_by, withdrawn_at
    from {access.drifts()} left join {access.drift_withdrawals()} on withdrawal.drift_id = drift.id
    """
  db.page<ShownReport>(reports, "id", paging.page())
}

// The reports that haven't been withdrawn.
fn standing() -> sql.Rows<access.Drifts> {
  access.drifts().where(
    "not exists (select 1 from {access.drift_withdrawals()} where withdrawal.drift_id = drift.id)"
  )
}

pub fn index(edit tx: Tx) -> DriftIndex { DriftIndex(tx.all<Drift>("select * from {standing()}")) }

fn check_stands(edit tx: Tx, id: Int) {
  _ = error.found(tx.find<Report>(access.drifts(), id))
  if tx.find<Report>(standing(), id) is none {
    fail error.conflict("That report has been withdrawn.", code: "withdrawn")
  }
}

// ## Following a drift downward

// A calibration whose gauge can't be trusted from `since` on. Its chain judges its own
// measurements, and those since its date that rely on one in `late_for`. All were taken before
// `until`.
pub data Reached is Row {
  id: CalibrationId,
  late_for: List<CalibrationId>,
  since: Moment,
  until: Moment,
}

// Starts at the calibrations that the gauges had while they drifted, and follows the checks that
// relied on them. `offset 0` makes Postgres find each report's few in the index.
//
// A calibration takes over from the earlier ones at its `valid_from`, or if it was late, at its
// `late_until`, since they still judge the measurements that were recorded before it. One that has
// been extended is in use until its last extension ends.
fn reach(edit tx: Tx, reports: sql.Rows<access.Drifts>) -> List<Reached> {
  tx.all<Reached>("""
    with recursive reached (id, gauge_id, valid_from, valid_until, late_for, late_until, since) as (
      select own.id, own.gauge_id, valid_from, valid_until, late_for, late_until, min(drift.since)
      from {reports}
      cross join lateral (
        select * from {access.calibrations()}
        where calibration.gauge_id = drift.gauge_id
          and calibration.valid_from < drift.found_at
          and (calibration.valid_until > drift.since or exists (
            select 1 from {access.extensions()}
            where extension.calibration_id = calibration.id and extension.valid_until > drift.since))
          and calibration.valid_from >= (
            select coalesce(max(begun.valid_from), drift.since) from {access.calibrations()} begun
            where begun.gauge_id = drift.gauge_id and begun.valid_from <= drift.since
              and coalesce(begun.late_until <= drift.since, true))
        offset 0) as own
      group by own.id, own.gauge_id, valid_from, valid_until, late_for, late_until
      union
      select below.id, below.gauge_id, below.valid_from, below.valid_until, below.late_for,
        below.late_until, reached.since
      from reached join {access.calibrations()} below on below.master_calibration_id = reached.id
      where below.valid_from >= reached.since)
    select id, late_for, min(since) as since,
      least(
        greatest(valid_until, (
          select max(extension.valid_until) from {access.extensions()}
          where extension.calibration_id = reached.id)),
        lead(coalesce(late_until, valid_from))
          over (partition by gauge_id order by valid_from)) as until
    from reached group by gauge_id, valid_from, valid_until, id, late_for, late_until order by id
    """)
}

pub fn reach_of(edit tx: Tx, id: Int) -> List<Reached> {
  check_stands(edit tx, id)
  reach(edit tx, standing().where("id = {id}"))
}

pub fn reach_of_all(edit tx: Tx) -> List<Reached> { reach(edit tx, standing()) }

fn list_affected_checks(
  _: SignedIn<Text>,
  edit tx: Tx,
  id: Int,
  paging: Paging,
) -> Page<calibrations.ShownCalibration> {
  ids = reach_of(edit tx, id).map(reached => reached.id)
  checks = calibrations.shown()
    .where("id = any({ids})")
    .where("gauge_id <> (select drift.gauge_id from {access.drifts()} where drift.id = {id})")
  tx.page<calibrations.ShownCalibration>(checks, "id", paging.page())
}
