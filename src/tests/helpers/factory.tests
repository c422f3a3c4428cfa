// The people in a test's factory, the requests that they send, and what they read back.
import json
import time
import server/db
import server/row_ids { Id }
import server/scenarios { Reply, TestClient, as_user }
import server/test_db
import /src/access { CalibrationId }
import /src/chains
import /src/recall/bounds_cache { BoundsCache }
import /src/recall/lenses { DoubtfulLens }
import /src/quantities { Quantity }

pub const admin_token: Str = "the admin's token for tests"

pub fn with_token(name: Str, token: Str) -> TestClient {
  as_user(name).with_header("authorization", "Bearer {token}")
}

pub fn admin() -> TestClient { with_token("admin", admin_token) }

pub fn hire(role: Str) -> TestClient {
  body = json.object().put("name", role).put("role", role).finish()
  id = admin().post("/accounts", body).int_at("id")
  with_token(role, admin().post("/accounts/{id}/token", "").text_at("token"))
}

// Returns the id of what a request has added.
pub fn created(reply: Reply) -> Int {
  expect reply.status() == 201
  reply.int_at("id")
}

// The same for a certificate or a check. Its id has a type, so that a gauge's can't stand in for
// it.
pub fn calibrated(reply: Reply) -> CalibrationId { Id(created(reply)) }

pub fn refusal(reply: Reply) -> Text { "{reply.status()} {reply.text_at("code")}" }

// Returns a time in 2026, such as `date("03-02")` or `date("03-02", "10:30")`.
pub fn date(month_and_day: Str, clock: Str = "00:00") -> Moment {
  time.parse("2026-{month_and_day}T{clock}:00Z") else panic("that's a time")
}

// Returns the start of a day, counted from 2027-01-01. A scene takes place on day 59.
pub fn day(number: Int) -> Moment { date("12-31") + 24h * (number + 1) }

pub data Factory { technician: TestClient, inspector: TestClient, manager: TestClient }

pub fn Factory.new() -> Factory {
  Factory {
    technician: hire("technician"),
    inspector: hire("inspector"),
    manager: hire("quality_manager"),
  }
}

// ## Recording

pub fn Factory.add_gauge(self, name: Str, tier: Int, unit: Str = "mm") -> Reply {
  body = json.object().put("name", name).put("unit", unit).put("tier", tier)
  @technician.post("/gauges", body.finish())
}

pub fn Factory.certify(
  self,
  gauge: Int,
  uncertainty: Quantity,
  from: Moment,
  until: Moment = day(365),
) -> Reply {
  body = json.object()
    .put("certificate", "NPL-1")
    .put("uncertainty", uncertainty)
    .put("valid_from", from)
    .put("valid_until", until)
  @technician.post("/gauges/{gauge}/certificates", body.finish())
}

pub fn Factory.check(
  self,
  gauge: Int,
  against: Int,
  uncertainty: Quantity,
  from: Moment,
  until: Moment = day(365),
) -> Reply {
  body = json.object()
    .put("master_id", against)
    .put("uncertainty", uncertainty)
    .put("valid_from", from)
    .put("valid_until", until)
  @technician.post("/gauges/{gauge}/checks", body.finish())
}

pub fn Factory.extend(self, calibration: CalibrationId, granted: Moment, until: Moment) -> Reply {
  body = json.object()
    .put("granted_at", granted)
    .put("valid_until", until)
    .put("reason", "the lab is busy")
  @manager.post("/calibrations/{calibration.value}/extensions", body.finish())
}

pub fn Factory.measure(
  self,
  lens: Str,
  value: Quantity,
  on: Moment,
  gauge: Int = probe,
  lower: Quantity = 9,
  upper: Quantity = 11,
  feature: Str = "thickness",
) -> Reply {
  body = json.object()
    .put("lens", lens)
    .put("feature", feature)
    .put("gauge_id", gauge)
    .put("taken_at", on)
    .put("value", value)
    .put("lower_limit", lower)
    .put("upper_limit", upper)
  @inspector.post("/measurements", body.finish())
}

pub fn Factory.report_drift(
  self,
  gauge: Int,
  amount: Quantity,
  since: Moment,
  found: Moment,
) -> Reply {
  body = json.object()
    .put("gauge_id", gauge)
    .put("amount", amount)
    .put("since", since)
    .put("found_at", found)
  @technician.post("/drifts", body.finish())
}

pub fn Factory.withdraw_report(self, id: Int) -> Reply {
  @manager.post("/drifts/{id}/withdrawal", `{"reason":"a mistake"}`)
}

pub fn Factory.scrap(self, lens: Str) -> Reply {
  body = json.object().put("action", "scrap").put("lens", lens).put("reason", "chipped")
  @manager.post("/decisions", body.finish())
}

pub fn Factory.release(self, measurement: Int, up_to: Quantity) -> Reply {
  body = json.object()
    .put("action", "release")
    .put("measurement_id", measurement)
    .put("up_to", up_to)
    .put("reason", "agreed")
  @manager.post("/decisions", body.finish())
}

pub fn Factory.withdraw_decision(self, id: Int) -> Reply {
  @manager.post("/decisions/{id}/withdrawal", `{"reason":"the wrong lens"}`)
}

// ## Reading

// Asks as an inspector would, before the lens ships.
pub fn Factory.lens_status(self, lens: Str) -> Text {
  reply = @inspector.get("/lens-status?lens={lens.percent_encode()}")
  expect reply.text_at("lens") == lens
  reply.text_at("status")
}

pub fn Factory.chain(self, of: Str) -> List<Text> {
  chain = json.decode<List<chains.Calibration>>(@manager.get(of).body)
  chain.map(link => "{link.id.value}: {link.total_uncertainty}")
}

pub fn Factory.affected_checks(self, drift: Int) -> List<CalibrationId> {
  page = json.parse(@manager.get("/drifts/{drift}/checks").body)
  page.at("items").items().map(check => Id(check.at("id").int()))
}

// Reads all the pages of a list, which are small so that there are several.
pub fn Factory.read_list(self, path: Str, status: Str = "", limit: Int = 2) -> List<DoubtfulLens> {
  filter: Text = if status == "" { "" } else { "&status={status}" }
  var lenses = List<DoubtfulLens>(), after = ""
  loop {
    reply = @manager.get("{path}?limit={limit}&after={after}{filter}")
    page = json.decode<db.Page<DoubtfulLens>>(reply.body)
    expect page.next is none or page.items.size == limit
    expect after == "" or page.items.size > 0
    lenses.extend(page.items)
    after = page.next else return lenses
  }
}

pub fn Factory.listed(self, path: Str = "/doubtful-lenses", status: Str = "") -> Text {
  @read_list(path, status).map(listed => listed.lens).join(" ")
}

// A doubt's lens, uncertainty, drift and calibration.
pub type ListedDoubt = (Text, Quantity, Quantity, CalibrationId)

// Reads one drift's list, or else the whole one.
pub fn Factory.figures(self, drift: Int? = none) -> List<ListedDoubt> {
  path = if drift is some(id) { "/drifts/{id}/lenses" } else { "/doubtful-lenses" }
  @read_list(path).flat_map(listed => listed.doubts.map(why => {
    (copy listed.lens, why.uncertainty, why.drift, why.calibration_id)
  }))
}

// Describes a listed lens, as in "open: 1 cleared by 5, 6 open". The numbers are measurements' ids.
pub fn Factory.progress(self, lens: Str, path: Str = "/doubtful-lenses") -> Text {
  [listed] = @read_list(path).filter(each => each.lens == lens) else return "unlisted"
  expect @lens_status(lens) == listed.status.name
  doubts = listed.doubts.map(why => {
    retest: Text = if why.retest_id is some(id) { " by {id.value}" } else { "" }
    "{why.measurement.id.value} {why.status.name}{retest}"
  })

  "{listed.status.name}: {doubts.join(", ")}"
}

// Judges one lens at a time, as a long list does its batches, with the bounds that earlier ones
// left.
pub fn Factory.expect_same_in_batches(self) {
  listed = @read_list("/doubtful-lenses")
  with db.Pool = db.new_pool(), db.Db = test_db.of_scene() {
    expect listed == db.snapshot(tx => {
      var cache = BoundsCache(edit tx)
      listed.flat_map(each => lenses.judge(edit tx, [each.lens], edit cache))
    })
  }
}

// ## A register with one chain, whose lenses have limits of 9 and 11

// The gauges in `Factory.with_chain`.
pub const reference = 1
pub const master = 2
pub const probe = 3

// Their first calibrations.
pub const first_certificate: CalibrationId = Id(1)
pub const check_of_master: CalibrationId = Id(2)
pub const check_of_probe: CalibrationId = Id(3)

// The three are calibrated on days 0, 1 and 2, to total uncertainties of 0.003, 0.005 and 0.013.
pub fn Factory.with_chain() -> Factory {
  plant = Factory()
  for tier, name in ["reference", "master", "probe"] { _ = created(plant.add_gauge(name, tier)) }
  _ = created(plant.certify(reference, 0.003, from: day(0)))
  _ = created(plant.check(master, reference, 0.004, from: day(1)))
  _ = created(plant.check(probe, master, 0.012, from: day(2)))
  plant
}

// The gauges and ids are those of `with_chain`. The master's check ran until 1 March, and has been
// extended until 15 March. The probe hasn't been checked.
pub fn Factory.with_extension() -> Factory {
  plant = Factory()
  for tier, name in ["reference", "master", "probe"] { _ = created(plant.add_gauge(name, tier)) }
  _ = created(plant.certify(reference, 0.0003, date("01-01"), date("12-01")))
  _ = created(plant.check(master, reference, 0.0004, date("02-01"), date("03-01")))
  _ = created(plant.extend(check_of_master, granted: date("02-25"), until: date("03-15")))
  plant
}

// ## A register with two chains, whose lenses have limits of 1.99 and 2.01

// The gauges of the two chains.
pub const reference_a = 1
pub const reference_b = 2
pub const gauge_m = 3
pub const gauge_n = 4

// M's check on 1 February.
pub const check_of_m: CalibrationId = Id(3)

pub const year_2100 = time.parse("2100-01-01T00:00:00Z") else panic("that's a time")

// References A and B were certified on 1 January, to 0.0003. On 1 February, M was checked against A
// and N against B, each to a total of 0.0005. On 2 March, M passed L-1 by 0.001, as measurement 1.
pub fn Factory.with_two_chains() -> Factory {
  plant = Factory()
  for name in ["A", "B"] {
    gauge = created(plant.add_gauge(name, 0))
    _ = created(plant.certify(gauge, 0.0003, date("01-01"), year_2100))
  }

  for (name, against) in [("M", reference_a), ("N", reference_b)] {
    gauge = created(plant.add_gauge(name, 1))
    _ = created(plant.check(gauge, against, 0.0004, date("02-01"), year_2100))
  }

  plant.pass_narrowly("L-1")
  plant
}

// The same, where report 1 is that A drifted by 0.002, so L-1 is open. So are any further lenses,
// which M passed just as it did L-1. L-2 is measurement 2, and so on.
pub fn Factory.with_recall(lenses: Int = 1) -> Factory {
  plant = Factory.with_two_chains()
  for n in 2..=lenses { plant.pass_narrowly("L-{n}") }
  _ = plant.find_drift(reference_a, 0.002)
  plant
}

// Measures against the limits of those lenses.
pub fn Factory.measure_with(
  self,
  gauge: Int,
  lens: Str,
  value: Quantity,
  on: Moment,
  feature: Str = "thickness",
) -> Reply {
  @measure(lens, value, on, gauge, 1.99, 2.01, feature)
}

pub fn Factory.pass_narrowly(self, lens: Str, on: Moment = date("03-02")) {
  _ = created(@measure_with(gauge_m, lens, 2.009, on))
}

// Measures with N, which A's drift doesn't reach, and returns the measurement's id.
pub fn Factory.retest(
  self,
  lens: Str,
  value: Quantity,
  on: Moment = date("04-02"),
  feature: Str = "thickness",
) -> Int {
  created(@measure_with(gauge_n, lens, value, on, feature))
}

// Reports that a gauge drifted from 1 January and was found on 1 April, and returns the report's
// id.
pub fn Factory.find_drift(self, gauge: Int, amount: Quantity) -> Int {
  created(@report_drift(gauge, amount, date("01-01"), date("04-01")))
}
