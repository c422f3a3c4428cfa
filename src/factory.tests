// The people in a test's factory, and the requests that they send.
import json
import time
import server/row_ids { Id }
import server/scenarios { Reply, TestClient, as_user }
import ./access { CalibrationId }
import ./quantities { Quantity }

pub const admin_token: Str = "the admin's token for tests"

pub fn with_token(name: Str, token: Str) -> TestClient {
  as_user(name).with_header("authorization", "Bearer {token}")
}

pub fn admin() -> TestClient { with_token("admin", admin_token) }

pub fn hire(role: Str) -> TestClient {
  body = json.object().put("name", role).put("role", role).finish()
  id = admin().post("/accounts", body).int_at("id")
  with_token(role, admin().post("/accounts/{id}/token", "").text_at("token"))
}

// Returns the id of what a request has added.
pub fn created(reply: Reply) -> Int {
  expect reply.status() == 201
  reply.int_at("id")
}

// The same for a certificate or a check. Its id has a type, so that a gauge's can't stand in for
// it.
pub fn calibrated(reply: Reply) -> CalibrationId { Id(created(reply)) }

pub fn refusal(reply: Reply) -> Text { "{reply.status()} {reply.text_at("code")}" }

// Returns a time in 2026, such as `date("03-02")` or `date("03-02", "10:30")`.
pub fn date(month_and_day: Str, clock: Str = "00:00") -> Moment {
  time.parse("2026-{month_and_day}T{clock}:00Z") else panic("that's a time")
}

// Returns the start of a day, counted from 2027-01-01. A scene takes place on day 59.
pub fn day(number: Int) -> Moment { date("12-31") + 24h * (number + 1) }

pub data Factory { technician: TestClient, inspector: TestClient, manager: TestClient }

pub fn Factory.new() -> Factory {
  Factory {
    technician: hire("technician"),
    inspector: hire("inspector"),
    manager: hire("quality_manager"),
  }
}

pub fn Factory.add_gauge(self, name: Str, tier: Int, unit: Str = "mm") -> Reply {
  body = json.object().put("name", name).put("unit", unit).put("tier", tier)
  @technician.post("/gauges", body.finish())
}

pub fn Factory.certify(
  self,
  gauge: Int,
  uncertainty: Quantity,
  from: Moment,
  until: Moment = day(365),
) -> Reply {
  body = json.object()
    .put("certificate", "NPL-1")
    .put("uncertainty", uncertainty)
    .put("valid_from", from)
    .put("valid_until", until)
  @technician.post("/gauges/{gauge}/certificates", body.finish())
}

pub fn Factory.check(
  self,
  gauge: Int,
  against: Int,
  uncertainty: Quantity,
  from: Moment,
  until: Moment = day(365),
) -> Reply {
  body = json.object()
    .put("master_id", against)
    .put("uncertainty", uncertainty)
    .put("valid_from", from)
    .put("valid_until", until)
  @technician.post("/gauges/{gauge}/checks", body.finish())
}

pub fn Factory.extend(self, calibration: CalibrationId, granted: Moment, until: Moment) -> Reply {
  body = json.object()
    .put("granted_at", granted)
    .put("valid_until", until)
    .put("reason", "the lab is busy")
  @manager.post("/calibrations/{calibration.value}/extensions", body.finish())
}

pub fn Factory.measure(
  self,
  lens: Str,
  value: Quantity,
  on: Moment,
  gauge: Int = probe,
  lower: Quantity = 9,
  upper: Quantity = 11,
  feature: Str = "thickness",
) -> Reply {
  body = json.object()
    .put("lens", lens)
    .put("feature", feature)
    .put("gauge_id", gauge)
    .put("taken_at", on)
    .put("value", value)
    .put("lower_limit", lower)
    .put("upper_limit", upper)
  @inspector.post("/measurements", body.finish())
}

pub fn Factory.report_drift(
  self,
  gauge: Int,
  amount: Quantity,
  since: Moment,
  found: Moment,
) -> Reply {
  body = json.object()
    .put("gauge_id", gauge)
    .put("amount", amount)
    .put("since", since)
    .put("found_at", found)
  @technician.post("/drifts", body.finish())
}

pub fn Factory.withdraw_report(self, id: Int) -> Reply {
  @manager.post("/drifts/{id}/withdrawal", `{"reason":"a mistake"}`)
}

pub fn Factory.scrap(self, lens: Str) -> Reply {
  body = json.object().put("action", "scrap").put("lens", lens).put("reason", "chipped")
  @manager.post("/decisions", body.finish())
}

pub fn Factory.release(self, measurement: Int, up_to: Quantity) -> Reply {
  body = json.object()
    .put("action", "release")
    .put("measurement_id", measurement)
    .put("up_to", up_to)
    .put("reason", "agreed")
  @manager.post("/decisions", body.finish())
}

pub fn Factory.withdraw_decision(self, id: Int) -> Reply {
  @manager.post("/decisions/{id}/withdrawal", `{"reason":"the wrong lens"}`)
}

// Asks as an inspector would, before the lens ships.
pub fn Factory.lens_status(self, lens: Str) -> Text {
  reply = @inspector.get("/lens-status?lens={lens.percent_encode()}")
  expect reply.text_at("lens") == lens
  reply.text_at("status")
}

// The gauges in `Factory.with_chain`.
pub const reference = 1
pub const master = 2
pub const probe = 3

// Their first calibrations.
pub const first_certificate: CalibrationId = Id(1)
pub const check_of_master: CalibrationId = Id(2)
pub const check_of_probe: CalibrationId = Id(3)

// The three are calibrated on days 0, 1 and 2, to total uncertainties of 0.003, 0.005 and 0.013.
pub fn Factory.with_chain() -> Factory {
  plant = Factory()
  for tier, name in ["reference", "master", "probe"] { _ = created(plant.add_gauge(name, tier)) }
  _ = created(plant.certify(reference, 0.003, from: day(0)))
  _ = created(plant.check(master, reference, 0.004, from: day(1)))
  _ = created(plant.check(probe, master, 0.012, from: day(2)))
  plant
}
