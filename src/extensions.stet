// The routes for extensions, by which the quality manager puts off a calibration's due date.
import error
import json { Json }
import sql { Row }
import server/db { Page, Tx }
import server/http { Created, SignedIn }
import server/row
import server/verbs { Verbs }
import ./access { CalibrationId, ExtensionId, QualityManager }
import ./calibrations
import ./chains
import ./inputs { Paging, Reason, Time }

pub fn add_routes(edit router: http.Router<Text>) {
  router.change("POST /calibrations/:id/extensions", add_extension)
  router.query("GET /calibrations/:id/extensions", list_extensions)
}

data Extension is Json, Row {
  id: ExtensionId,
  calibration_id: CalibrationId,
  granted_at: Moment,
  valid_until: Moment,
  reason: Text,
  recorded_by: Int,
  recorded_at: Moment,
}

data NewExtension is Json { granted_at: Time, valid_until: Time, reason: Reason }

fn add_extension(
  by: QualityManager,
  edit tx: Tx,
  id: CalibrationId,
  new: NewExtension,
) -> Created<Extension> {
  claim before access.extensions_to_write(_) {
    any calibrations.find(_, extended) returned so_far {
      any calibrations.extension_periods(_, of) returned others {
        extended == id
          and of == id
          and new.granted_at < new.valid_until
          and chains.judge_extension(
            so_far.calibration.value, others, new.granted_at, new.valid_until,
          ) == :allowed
      }
    }
  }

  inputs.refuse_future("granted_at", new.granted_at)
  inputs.refuse_empty_period("granted_at", new.granted_at, "valid_until", new.valid_until)

  calibration = calibrations.find(edit tx, id).calibration.value
  periods = calibrations.extension_periods(edit tx, id)
  match chains.judge_extension(calibration, periods, new.granted_at, new.valid_until) {
    :allowed => {}
    :not_later => fail error.conflict(
      "That would add no time to the calibration and its extensions so far.",
      code: "not_later",
    )
    :too_long => fail error.conflict(
      "valid_until can't be more than 30 days after the calibration's own.",
      code: "too_long",
    )
  }

  Created(row.required(tx.execute_one<Extension>("""
    insert into {access.extensions_to_write(by)}
      (calibration_id, granted_at, valid_until, reason, recorded_by)
    values ({id}, {new.granted_at}, {new.valid_until}, {new.reason}, {by.account_id})
    returning *
    """)))
}

fn list_extensions(
  _: SignedIn<Text>,
  edit tx: Tx,
  id: CalibrationId,
  paging: Paging,
) -> Page<Extension> {
  _ = calibrations.find(edit tx, id)
  rows = access.extensions().where("calibration_id = {id}")
  tx.page<Extension>(rows, "id", paging.page())
}
