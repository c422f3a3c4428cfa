// Who is calling, and which rows they may reach. A statement takes each table from one of these
// functions, and those that allow a write ask for a caller in the right role.

import error
import json { Json }
import keys
import sql { Row }
import server/auth
import server/http { SignedIn, Staff }
import server/row_ids { Id }
import server/tables
import server/verbs { NoDatabase }

// ## Callers

// The library knows a role by its number, and takes the highest for its Staff, so admin stays last.
// Otherwise the order means nothing: no role has another's rights.
pub type Role = inspector | technician | quality_manager | admin
pub Role is Json
pub Role is Row

// The first migration adds this account, which is an admin. Only ADMIN_TOKEN signs in as it.
pub const built_in_account = 1

data TokenOwner is Row { id: Int, role: Role }

// The admin's token is a setting. Every other is stored, as its hash.
pub fn sign_in(request: http.SignInRequest, admin_token: keys.Key) -> auth.SignIn<Text> {
  proof = auth.verify_key("ADMIN_TOKEN", request.bearer(), admin_token) catch e {
    return auth.key_unavailable(e)
  }

  if proof is not none {
    return auth.by_proof_lookup(proof, _ => :found("{built_in_account}", Int(Role.admin)))
  }

  auth.by_hash(request.bearer(), hash => {
    owner = Accounts.whole().find_by_token<TokenOwner>("token_hash", hash) else return :unknown
    if owner.id == built_in_account { return :unknown }  // An earlier version could issue one.
    :found("{owner.id}", Int(owner.role))
  })
}

// Returns the id of the caller's account, or fails with 403.
fn account_in_role(caller: SignedIn<Text>, allowed: [Role]) -> Int {
  claim succeeds == allowed.any(role => Int(role) == caller.role)

  if not allowed.any(role => Int(role) == caller.role) { fail error.forbidden() }
  caller.id.to_int() else panic("sign_in gives each caller the id of their account")
}

// Names the roles that a caller's type refuses, so that a review notices when one is let in.
fn roles_except(allowed: [Role]) -> List<Str> {
  Role.all.filter(role => not allowed.has(role)).map(role => role.name)
}

pub check Technician { pub account_id: Int }

pub Technician is verbs.Caller<Text> {
  checks = roles_except([:technician])
  fn admit(take by: SignedIn<Text>, _given: (), edit _tx: NoDatabase) -> Technician {
    Technician { account_id: account_in_role(by, [:technician]) }
  }
}

pub check Inspector { pub account_id: Int }

pub Inspector is verbs.Caller<Text> {
  checks = roles_except([:inspector])
  fn admit(take by: SignedIn<Text>, _given: (), edit _tx: NoDatabase) -> Inspector {
    Inspector { account_id: account_in_role(by, [:inspector]) }
  }
}

pub check QualityManager { pub account_id: Int }

pub QualityManager is verbs.Caller<Text> {
  checks = roles_except([:quality_manager])
  fn admit(take by: SignedIn<Text>, _given: (), edit _tx: NoDatabase) -> QualityManager {
    QualityManager { account_id: account_in_role(by, [:quality_manager]) }
  }
}

// ## Tables
// The register is one factory's, so its rows have no owner.

pub type Accounts {}

Accounts is tables.OfMember {
  name = "account"
  member_column = "id"
}

pub fn accounts_for_staff(staff: Staff<Text>) -> sql.Writable<Accounts, sql.Everyone> {
  Accounts.whole().for_staff(staff)
}

pub type Gauges {}
pub type GaugeId = Id<Gauges>
Gauges is tables.Shared { name = "gauge" }

pub Gauges is row_ids.Table {
  Key = Int
  fn column() -> row_ids.Column { Gauges.whole().ids_in("id") }
}

pub fn gauges() -> sql.Rows<Gauges> { Gauges.rows().read_only() }
pub fn gauges_to_write(_: Technician) -> sql.Writable<Gauges, sql.Everyone> { Gauges.rows() }

pub type Calibrations {}
pub type CalibrationId = Id<Calibrations>
Calibrations is tables.Shared { name = "calibration" }

pub Calibrations is row_ids.Table {
  Key = Int
  fn column() -> row_ids.Column { Calibrations.whole().ids_in("id") }
}

pub fn calibrations() -> sql.Rows<Calibrations> { Calibrations.rows().read_only() }

pub fn calibrations_to_write(_: Technician) -> sql.Writable<Calibrations, sql.Everyone> {
  Calibrations.rows()
}

pub type Extensions {}
pub type ExtensionId = Id<Extensions>
Extensions is tables.Shared { name = "extension" }

pub Extensions is row_ids.Table {
  Key = Int
  fn column() -> row_ids.Column { Extensions.whole().ids_in("id") }
}

pub fn extensions() -> sql.Rows<Extensions> { Extensions.rows().read_only() }

pub fn extensions_to_write(_: QualityManager) -> sql.Writable<Extensions, sql.Everyone> {
  Extensions.rows()
}

pub type Measurements {}
pub type MeasurementId = Id<Measurements>
Measurements is tables.Shared { name = "measurement" }

pub Measurements is row_ids.Table {
  Key = Int
  fn column() -> row_ids.Column { Measurements.whole().ids_in("id") }
}

pub fn measurements() -> sql.Rows<Measurements> { Measurements.rows().read_only() }

pub fn measurements_to_write(_: Inspector) -> sql.Writable<Measurements, sql.Everyone> {
  Measurements.rows()
}

pub type Drifts {}
Drifts is tables.Shared { name = "drift" }

pub fn drifts() -> sql.Rows<Drifts> { Drifts.rows().read_only() }
pub fn drifts_to_write(_: Technician) -> sql.Writable<Drifts, sql.Everyone> { Drifts.rows() }

pub type DriftWithdrawals {}
DriftWithdrawals is tables.Shared { name = "withdrawal" }

pub fn drift_withdrawals() -> sql.Rows<DriftWithdrawals> { DriftWithdrawals.rows().read_only() }

pub fn drift_withdrawals_to_write(
  _: QualityManager,
) -> sql.Writable<DriftWithdrawals, sql.Everyone> {
  DriftWithdrawals.rows()
}

pub type Decisions {}
pub type DecisionId = Id<Decisions>
Decisions is tables.Shared { name = "decision" }

pub Decisions is row_ids.Table {
  Key = Int
  fn column() -> row_ids.Column { Decisions.whole().ids_in("id") }
}

pub fn decisions() -> sql.Rows<Decisions> { Decisions.rows().read_only() }

pub fn decisions_to_write(_: QualityManager) -> sql.Writable<Decisions, sql.Everyone> {
  Decisions.rows()
}

pub type DecisionWithdrawals {}
DecisionWithdrawals is tables.Shared { name = "decision_withdrawal" }

pub fn decision_withdrawals() -> sql.Rows<DecisionWithdrawals> {
  DecisionWithdrawals.rows().read_only()
}

pub fn decision_withdrawals_to_write(
  _: QualityManager,
) -> sql.Writable<DecisionWithdrawals, sql.Everyone> {
  DecisionWithdrawals.rows()
}
