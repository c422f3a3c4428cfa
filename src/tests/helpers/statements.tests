// Statements that write straight to the database, as another program or an earlier version would.
import error
import sql
import server/db
import server/test_db
import /src/access { CalibrationId }
import /src/quantities { Quantity }
import ./factory { check_of_probe, day, probe }

// Returns "saved", or else what refused the write, so that a misspelled one can't pass a test.
pub fn outcome_of(write: fn() fails error.Error) -> Text {
  write() catch e {
    return match e.cause {
      :rejected => copy "{e.detail()}".trim_prefix("it broke the rule ")
      :foreign_key(_) => "a foreign key"
      else => if e.status == 503 { "a conflict" } else { "error {e.code}" }
    }
  }

  "saved"
}

// Runs the statements in one transaction on the scene's database, as another program would.
pub fn outcome_together(statements: [sql.Statement]) -> Text {
  with db.Pool = db.new_pool(), db.Db = test_db.of_scene() {
    outcome_of(() => db.transaction(tx => {
      for statement in statements { tx.execute(statement) }
    }))
  }
}

pub fn outcome(statement: sql.Statement) -> Text { outcome_together([statement]) }

pub fn save(statement: sql.Statement) { expect outcome(statement) == "saved" }

pub fn new_gauge(name: Str, tier: Int) -> sql.Statement {
  "insert into gauge (name, unit, tier) values ({name}, 'mm', {tier})"
}

pub fn new_certificate(gauge: Int, from: Moment, until: Moment = day(400)) -> sql.Statement {
  """
    insert into calibration
      (gauge_id, certificate, valid_from, valid_until, own_uncertainty, total_uncertainty,
       recorded_by)
    values ({gauge}, 'NPL-1', {from}, {until}, 0.001, 0.001, 1)
    """
}

// `against` is the calibration of the master that the check relies on.
pub fn new_check(
  gauge: Int,
  against: CalibrationId,
  from: Moment,
  own: Quantity = 0.001,
  total: Quantity = 1,
) -> sql.Statement {
  """
    insert into calibration
      (gauge_id, master_id, master_calibration_id, valid_from, valid_until, own_uncertainty,
       total_uncertainty, recorded_by)
    values ({gauge}, (select gauge_id from calibration where id = {against}), {against}, {from},
      {day(400)}, {own}, {total}, 1)
    """
}

pub fn new_extension(calibration: CalibrationId, granted: Moment, until: Moment) -> sql.Statement {
  """
    insert into extension (calibration_id, granted_at, valid_until, reason, recorded_by)
    values ({calibration}, {granted}, {until}, 'imported', 1)
    """
}

// It passes by only 0.05.
pub fn new_measurement(
  lens: Str,
  on: Moment = day(5),
  calibration: CalibrationId = check_of_probe,
  gauge: Int = probe,
  feature: Str = "thickness",
) -> sql.Statement {
  """
    insert into measurement (lens, feature, gauge_id, calibration_id, taken_at, value, lower_limit,
      upper_limit, recorded_by)
    values ({lens}, {feature}, {gauge}, {calibration}, {on}, 10.95, 9, 11, 1)
    """
}

pub fn new_release(lens: Str, measurement: Int) -> sql.Statement {
  """
    insert into decision (action, lens, measurement_id, up_to, reason, recorded_by)
    values ('release', {lens}, {measurement}, 1, 'imported', 1)
    """
}

// The database refuses each of these now, but an older version took them.
pub const bad_serials: List<Text> = [
  "",
  "\tL-1",
  " L-1",
  "L-1\t",
  "L-1 ",
  "x".repeat(101),
  "y".repeat(9000),
]
