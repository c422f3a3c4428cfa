// The routes for certificates and checks, and the lookups that follow them up a chain.
import error
import format
import json { Json }
import sql { Row }
import server/db { Page, Tx }
import server/http { Created, SignedIn }
import server/row
import server/verbs { Verbs }
import ./access { CalibrationId, GaugeId, Technician }
import ./chains { Calibration, ExtensionPeriod, LastEvents }
import ./gauges
import ./inputs { Label, Paging, Time }
import ./quantities { StatedError, Uncertainty }

pub fn add_routes(edit router: http.Router<Text>) {
  router.change("POST /gauges/:id/certificates", add_certificate)
  router.change("POST /gauges/:id/checks", add_check)
  router.query("GET /gauges/:id/calibrations", list_calibrations)
  router.query("GET /gauges/:id/chain", show_chain)
}

// ## Recording

data NewCertificate is Json {
  certificate: Label,
  uncertainty: StatedError,
  valid_from: Time,
  valid_until: Time,
}

fn add_certificate(
  by: Technician,
  edit tx: Tx,
  id: GaugeId,
  new: NewCertificate,
) -> Created<Calibration> {
  if not gauges.find(edit tx, id).is_reference() {
    fail error.conflict("Only a gauge of tier 0 has a certificate.", code: "not_a_reference")
  }

  Created(append(edit tx, by, Entry {
    gauge_id: id,
    certificate: new.certificate,
    valid_from: new.valid_from,
    valid_until: new.valid_until,
    own_uncertainty: new.uncertainty,
    total_uncertainty: new.uncertainty,
  }))
}

data NewCheck is Json {
  master_id: GaugeId,
  uncertainty: StatedError,
  valid_from: Time,
  valid_until: Time,
}

fn add_check(by: Technician, edit tx: Tx, id: GaugeId, new: NewCheck) -> Created<Calibration> {
  // The check relies on what its master had when it was made, and is less certain than that.
  claim before append(_, _, entry) {
    any in_force(_, gauge_id, at) returned above {
      entry.master_id == some(gauge_id)
        and at == entry.valid_from
        and entry.master_calibration_id == some(above.id)
        and entry.total_uncertainty
          == quantities.accumulate(above.total_uncertainty, new.uncertainty)
    }
  }

  gauge = gauges.find(edit tx, id)
  master = gauges.find(edit tx, new.master_id)
  if not master.is_better_than(gauge) {
    fail error.conflict("The master must have a lower tier.", code: "master_not_better")
  }

  if master.unit != gauge.unit {
    fail error.conflict("The master must have the same unit.", code: "units_differ")
  }

  above = in_force(edit tx, master.id, new.valid_from)
  Created(append(edit tx, by, Entry {
    gauge_id: id,
    master_id: master.id,
    master_calibration_id: above.id,
    valid_from: new.valid_from,
    valid_until: new.valid_until,
    own_uncertainty: new.uncertainty,
    total_uncertainty: quantities.accumulate(above.total_uncertainty, new.uncertainty),
  }))
}

// A calibration that's about to be recorded.
data Entry {
  gauge_id: GaugeId,
  certificate: Text? = none,
  master_id: GaugeId? = none,
  master_calibration_id: CalibrationId? = none,
  valid_from: Moment,
  valid_until: Moment,
  own_uncertainty: StatedError,
  total_uncertainty: Uncertainty,
}

fn append(edit tx: Tx, by: Technician, entry: Entry) -> Calibration {
  claim before access.calibrations_to_write(_) {
    any last_events(_, gauge_id) returned last {
      gauge_id == entry.gauge_id
        and not chains.is_backdated(entry.valid_from, entry.valid_until, last)
    }
  }

  inputs.refuse_future("valid_from", entry.valid_from)
  inputs.refuse_empty_period("valid_from", entry.valid_from, "valid_until", entry.valid_until)

  last = last_events(edit tx, entry.gauge_id)
  if chains.is_backdated(entry.valid_from, entry.valid_until, last) {
    fail error.conflict(
      "The gauge was calibrated or used as a master since valid_from, or used since valid_until.",
      code: "backdated",
    )
  }

  row.required(tx.execute_one<Calibration>("""
    insert into {access.calibrations_to_write(by)}
      (gauge_id, certificate, master_id, master_calibration_id, valid_from, valid_until,
       own_uncertainty, total_uncertainty, recorded_by)
    values
      ({entry.gauge_id}, {entry.certificate}, {entry.master_id}, {entry.master_calibration_id},
       {entry.valid_from}, {entry.valid_until}, {entry.own_uncertainty}, {entry.total_uncertainty},
       {by.account_id})
    returning *
    """))
}

fn last_events(edit tx: Tx, id: GaugeId) -> LastEvents {
  row.required(tx.one<LastEvents>("""
    select
      (select max(valid_from) from {access.calibrations()} where gauge_id = {id}) as calibrated,
      (select max(valid_from) from {access.calibrations()} where master_id = {id}) as used_as_master,
      (select max(taken_at) from {access.measurements()} where gauge_id = {id}) as measured
    """))
}

// ## Reading

// A calibration as it's shown, with the latest of its extensions' due dates.
pub data ShownCalibration is Json, Row {
  calibration: format.Flat<Calibration>,
  extended_until: Moment?,
}

pub fn shown() -> sql.Rows<ShownCalibration> {
  """
    select calibration.*, (
      select max(extension.valid_until) from {access.extensions()}
      where extension.calibration_id = calibration.id) as extended_until
    from {access.calibrations()}
    """
}

// Fails with 404 if there's no such calibration.
pub fn find(edit tx: Tx, id: CalibrationId) -> ShownCalibration {
  error.found(tx.one<ShownCalibration>("select * from {shown()} where id = {id}"))
}

// Returns the gauge's calibration at a moment, or fails with 409.
pub fn in_force(edit tx: Tx, id: GaugeId, at: Moment) -> Calibration {
  claim if succeeds { result.valid_from <= at }
  claim if succeeds and result.valid_until <= at {
    any extension_periods(_, _) returned found { chains.was_extended(result, found, at) }
  }

  claim if succeeds { latest_begun(_, id, at) returned some(result) }

  latest = latest_begun(edit tx, id, at)
  periods: List<ExtensionPeriod> = match latest {
    some(due) if due.valid_until <= at => extension_periods(edit tx, due.id)
    else => []
  }

  chains.in_force(latest, periods, at) else fail error.conflict(
    "Gauge {id.value} had no calibration in force then.",
    code: "not_calibrated",
  )
}

fn latest_begun(edit tx: Tx, id: GaugeId, at: Moment) -> Calibration? {
  tx.one<Calibration>("""
    select * from {access.calibrations()} where gauge_id = {id} and valid_from <= {at}
    order by valid_from desc limit 1
    """)
}

pub fn extension_periods(edit tx: Tx, id: CalibrationId) -> List<ExtensionPeriod> {
  tx.all<ExtensionPeriod>("""
    select calibration_id, granted_at, valid_until from {access.extensions()}
    where calibration_id = {id}
    """)
}

pub fn lineage(edit tx: Tx, ids: [CalibrationId]) -> chains.Lineage {
  found = tx.all<Calibration>("""
    with recursive above as (
      select * from {access.calibrations()} where id = any({ids})
      union
      select calibration.* from {access.calibrations()}
      join above on calibration.id = above.master_calibration_id)
    select * from above
    """)
  Map.of(found, calibration => (calibration.id, calibration))
}

pub fn chain(edit tx: Tx, id: CalibrationId) -> List<ShownCalibration> {
  ids = chains.follow(lineage(edit tx, [id]), id).map(link => link.id)
  found = tx.all<ShownCalibration>("select * from {shown()} where id = any({ids})")
  by_id = Map.of(found, link => (link.calibration.value.id, link))
  ids.map(each => by_id[each])
}

data When is http.Query { at: Moment? = none }

fn show_chain(_: SignedIn<Text>, edit tx: Tx, id: GaugeId, when: When) -> List<ShownCalibration> {
  gauge = gauges.find(edit tx, id)
  calibration = in_force(edit tx, gauge.id, when.at else Clock.now())
  chain(edit tx, calibration.id)
}

fn list_calibrations(
  _: SignedIn<Text>,
  edit tx: Tx,
  id: GaugeId,
  paging: Paging,
) -> Page<ShownCalibration> {
  gauge = gauges.find(edit tx, id)
  tx.page<ShownCalibration>(shown().where("gauge_id = {gauge.id}"), "id", paging.page())
}
