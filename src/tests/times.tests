// Which times the routes take, and how they come back.
import json
import keys { KeyChecks }
import server/scenarios { Reply }
import /src/main { server_keys, with_server }
import ./helpers/factory {
  Factory, check_of_master, created, day, gauge_n, master, probe, reference, refusal,
}
import ./helpers/statements { save }

with scenarios
with Keys, KeyChecks = server_keys()

test "a certificate can't be valid past the year 9999 in UTC" {
  with_server(() => {
    plant = Factory.with_chain()
    path = "/gauges/{reference}/certificates"
    body = `{"certificate":"NPL-2","uncertainty":0.003,"valid_from":"2027-02-01T00:00:00Z",`
      + `"valid_until":"9999-12-31T23:59:59Z"}`
    expect plant.technician.post(path, body.replace("59Z", "59-05:00")).status() == 400
    expect plant.technician.post(path, body).text_at("valid_until") == "9999-12-31T23:59:59.000Z"
  })
}

// Each is as it's sent, and as it comes back if it's within the years 0000 to 9999 in UTC.
const earliest_times: List<(Text, Text?)> = [
  ("0000-01-01T00:00:00+23:59", none),
  ("0000-01-01T00:00:59.999999+00:01", none),
  ("0000-01-01T00:01:00+00:01", "0000-01-01T00:00:00.000Z"),
  ("0000-01-01T00:00:00-05:00", "0000-01-01T05:00:00.000Z"),
]

const latest_times: List<(Text, Text?)> = [
  ("9999-12-31T23:59:59+05:00", "9999-12-31T18:59:59.000Z"),
  ("9999-12-31T23:58:59.999999-00:01", "9999-12-31T23:59:59.999999Z"),
  ("9999-12-31T23:59:00-00:01", none),
  ("9999-12-31T23:59:59-23:59", none),
]

fn expect_time(reply: Reply, field: Str, returned: Text?) {
  match returned {
    some(text) => expect reply.status() == 201 and reply.text_at(field) == text
    none => expect reply.status() == 400
  }
}

// Gives a new reference a certificate, and checks a new gauge against it, for the same period.
fn Factory.calibrate_pair(self, name: Str, from: Str, until: Str) -> List<Reply> {
  standard = created(@add_gauge("standard {name}", 0))
  gauge = created(@add_gauge("gauge {name}", 1))
  period = json.object().put("uncertainty", 1).put("valid_from", from).put("valid_until", until)
  [
    @technician.post("/gauges/{standard}/certificates", period.put("certificate", name).finish()),
    @technician.post("/gauges/{gauge}/checks", period.put("master_id", standard).finish()),
  ]
}

test "every route refuses a time outside the years 0000 to 9999, and returns any other in UTC" {
  with_server(() => {
    plant = Factory()
    today = "{day(0)}"
    for i, (sent, returned) in earliest_times {
      for reply in plant.calibrate_pair(sent, sent, today) {
        expect_time(reply, "valid_from", returned)
      }

      about = json.object().put("gauge_id", 2 * i + 1)
      report = about.put("amount", 1).put("since", sent).put("found_at", today)
      expect_time(plant.technician.post("/drifts", report.finish()), "since", returned)

      reading = about
        .put("lens", "A")
        .put("feature", "sag")
        .put("taken_at", sent)
        .put("value", 10)
        .put("lower_limit", 9)
        .put("upper_limit", 11)
      expect_time(plant.inspector.post("/measurements", reading.finish()), "taken_at", returned)
    }

    for (sent, returned) in latest_times {
      for reply in plant.calibrate_pair(sent, today, sent) {
        expect_time(reply, "valid_until", returned)
      }
    }
  })
}

test "stored times outside the years 0000 to 9999 don't break the lists" {
  with_server(() => {
    plant = Factory.with_chain()
    _ = created(plant.measure("A", 10.95, on: day(5)))

    // An earlier version took these. In UTC, they're in the year before year 0, and in 10000.
    save("""
      insert into drift (gauge_id, amount, since, found_at, recorded_by)
      values ({probe}, 0.1, '0001-01-01 00:00:00+01 BC', {day(31)}, 1)
      """)
    save("""
      insert into calibration
        (gauge_id, certificate, valid_from, valid_until, own_uncertainty, total_uncertainty,
         recorded_by)
      values ({reference}, 'NPL-2', {day(6)}, '9999-12-31 23:59:59-05', 0.001, 0.001, 1)
      """)

    expect plant.listed() == "A" and plant.listed("/drifts/1/lenses") == "A"
    expect plant.manager.get("/drifts").text_at("items.0.since") == "-000001-12-31T23:00:00.000Z"
    expect plant.manager.get("/gauges/{reference}/chain").text_at("0.valid_until")
      == "+010000-01-01T04:59:59.000Z"
  })
}

test "a reading may be dated a little ahead of the server's clock, but not two minutes" {
  with_server(() => {
    plant = Factory.with_recall()
    _ = created(plant.measure_with(gauge_n, "L-2", 2, Clock.now() + 30s))
    early = plant.measure_with(gauge_n, "L-2", 2, Clock.now() + 2m)
    expect refusal(early) == "400 future" and early.text_at("field") == "taken_at"
  })
}

test "a time is kept to the microsecond, and its further digits are dropped" {
  with_server(() => {
    plant = Factory.with_recall()
    body = `{"lens":"L-2","feature":"thickness","gauge_id":4,"value":2,"lower_limit":1.99,`
      + `"upper_limit":2.01,"taken_at":"2026-04-02T10:00:00.1234569+02:00"}`
    reply = plant.inspector.post("/measurements", body)
    expect_time(reply, "taken_at", "2026-04-02T08:00:00.123456Z")
  })
}

test "a period that ends as it begins is refused, with the names of its two fields" {
  with_server(() => {
    plant = Factory.with_chain()
    for (reply, message) in [
      (plant.certify(reference, 0.001, day(5), day(5)), "valid_until must be after valid_from."),
      (plant.extend(check_of_master, day(5), day(5)), "valid_until must be after granted_at."),
      (plant.report_drift(master, 0.1, day(5), day(5)), "found_at must be after since."),
    ] {
      expect refusal(reply) == "400 empty_period" and reply.text_at("error") == message
    }
  })
}
