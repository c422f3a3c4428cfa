// Extending a calibration past its due date.
import keys { KeyChecks }
import tasks
import server/row_ids { Id }
import server/scenarios { Reply }
import /src/access { CalibrationId }
import /src/main { server_keys, with_server }
import ./helpers/factory {
  Factory, admin, calibrated, check_of_master, created, date, first_certificate, master, probe,
  reference, reference_b, refusal,
}
import ./helpers/statements { new_extension, save }

with scenarios
with Keys, KeyChecks = server_keys()

test "an extended gauge measures until just before the new date, with the same uncertainty" {
  with_server(() => {
    plant = Factory.with_extension()
    for on in [date("03-01"), date("03-15") - 1us] {
      path = "/measurements/{created(plant.measure("L-1", 10.95, on, master))}/chain"
      expect plant.chain(path) == ["2: 0.000500", "1: 0.000300"]
      expect plant.inspector.get(path).text_at("0.extended_until") == "2026-03-15T00:00:00.000Z"
      expect not plant.inspector.get(path).json_at("1").contains("extended_until")
    }

    expect refusal(plant.measure("L-1", 10.95, date("03-15"), master)) == "409 not_calibrated"
  })
}

test "an extended gauge is a master until the new date, and its checks keep their own" {
  with_server(() => {
    plant = Factory.with_extension()
    expect refusal(plant.check(probe, master, 0.0012, date("03-15"), date("06-01")))
      == "409 not_calibrated"
    check = plant.check(probe, master, 0.0012, date("03-10"), date("06-01"))
    expect check.status() == 201 and check.json_at("total_uncertainty") == "0.001300"
    _ = created(plant.measure("L-1", 10.95, date("04-20"), probe))
  })
}

test "a gauge's next calibration takes over from an extension, which never comes back" {
  with_server(() => {
    plant = Factory.with_extension()
    second = calibrated(plant.check(master, reference, 0.0004, date("03-08"), date("03-10")))
    expect plant.measure("L-1", 10.95, date("03-07"), master).int_at("calibration_id")
      == check_of_master.value
    expect plant.measure("L-1", 10.95, date("03-08"), master).int_at("calibration_id")
      == second.value
    expect refusal(plant.measure("L-1", 10.95, date("03-12"), master)) == "409 not_calibrated"

    _ = created(plant.extend(check_of_master, date("03-11"), date("03-31")))
    expect refusal(plant.measure("L-1", 10.95, date("03-12"), master)) == "409 not_calibrated"
  })
}

test "a certificate can be extended, which extends no check below it" {
  with_server(() => {
    plant = Factory.with_extension()
    _ = created(plant.extend(first_certificate, date("11-20"), date("12-20")))
    expect plant.chain("/gauges/{reference}/chain?at=2026-12-19T00:00:00Z") == ["1: 0.000300"]
    expect refusal(plant.manager.get("/gauges/{reference}/chain?at=2026-12-20T00:00:00Z"))
      == "409 not_calibrated"

    expect refusal(plant.measure("L-1", 10.95, date("12-10"), master)) == "409 not_calibrated"
    _ = created(plant.check(master, reference, 0.0004, date("12-10"), date("12-20")))
    _ = created(plant.measure("L-1", 10.95, date("12-10"), master))
  })
}

test "an extension that's granted after the due date repairs no use in between" {
  with_server(() => {
    plant = Factory.with_extension()
    _ = created(plant.extend(check_of_master, granted: date("03-20"), until: date("03-25")))
    for on in [date("03-15"), date("03-20") - 1us] {
      expect refusal(plant.measure("L-1", 10.95, on, master)) == "409 not_calibrated"
      expect refusal(plant.check(probe, master, 0.0012, on, date("06-01"))) == "409 not_calibrated"
      expect refusal(plant.manager.get("/gauges/{master}/chain?at={on}")) == "409 not_calibrated"
    }

    for on in [date("03-15") - 1us, date("03-20")] {
      _ = created(plant.measure("L-1", 10.95, on, master))
      _ = created(plant.check(probe, master, 0.0012, on, date("06-01")))
    }

    // This one was granted in time, and is only entered afterward.
    _ = created(plant.extend(check_of_master, granted: date("03-15"), until: date("03-26")))
    _ = created(plant.measure("L-1", 10.95, date("03-15"), master))
  })
}

test "a drift that began during an extension reaches what was measured and checked under it" {
  with_server(() => {
    plant = Factory.with_extension()
    _ = created(plant.measure("before", 10.95, date("03-05") - 1us, master))
    _ = created(plant.measure("during", 10.95, date("03-15") - 1us, master))
    check = calibrated(plant.check(probe, master, 0.0012, date("03-10"), date("06-01")))
    _ = created(plant.measure("below", 10.95, date("04-20"), probe))

    drift = created(plant.report_drift(master, 0.1, date("03-05"), date("03-06")))
    expect plant.affected_checks(drift) == [check]
    for path in ["/doubtful-lenses", "/drifts/{drift}/lenses"] {
      expect plant.listed(path) == "below during"
    }

    // A later extension doesn't end the drift, as a calibration would.
    _ = created(plant.extend(check_of_master, date("03-10"), date("03-31")))
    _ = created(plant.measure("later", 10.95, date("03-30"), master))
    expect plant.listed() == "below during later" and plant.lens_status("later") == "open"
  })
}

test "a gauge's drift during an extension adds to the one that its master passed down" {
  with_server(() => {
    plant = Factory.with_extension()
    _ = created(plant.measure("L-1", 10.85, date("03-10"), master))
    above = created(plant.report_drift(reference, 0.1, date("01-01"), date("04-01")))
    expect plant.listed() == ""
    _ = created(plant.report_drift(master, 0.1, date("03-05"), date("04-01")))
    expect plant.figures(above) == [("L-1", 0.0005, 0.2, check_of_master)]
  })
}

test "another extension has to add time, and end within 30 days of the calibration's own date" {
  with_server(() => {
    plant = Factory.with_extension()
    granted = date("03-10")
    expect refusal(plant.extend(check_of_master, granted, date("02-20"))) == "400 empty_period"
    expect refusal(plant.extend(check_of_master, date("02-10"), date("02-20"))) == "409 not_later"
    for until in [date("03-14"), date("03-15")] {
      expect refusal(plant.extend(check_of_master, granted, until)) == "409 not_later"
    }

    expect refusal(plant.extend(check_of_master, granted, date("03-31") + 1us)) == "409 too_long"
    _ = created(plant.extend(check_of_master, granted, date("03-31")))
    expect refusal(plant.extend(check_of_master, granted, date("03-31") + 1us)) == "409 too_long"

    _ = created(plant.measure("L-1", 10.95, date("03-30"), master))

    shown = plant.inspector.get("/gauges/{master}/calibrations")
    expect shown.int_at("items.size") == 1
    expect shown.text_at("items.0.valid_until") == "2026-03-01T00:00:00.000Z"
    expect shown.text_at("items.0.extended_until") == "2026-03-31T00:00:00.000Z"

    expect refusal(plant.extend(first_certificate, granted, date("12-01"))) == "409 not_later"
    _ = created(plant.extend(first_certificate, granted, date("12-01") + 1us))
  })
}

// Gauge P, and its check.
const gauge_p = 5
const check_of_p: CalibrationId = Id(5)

// Adds P to the recall's register. It was checked against B from 1 February, but only until 1
// March.
fn Factory.with_overdue_gauge() -> Factory {
  plant = Factory.with_recall()
  _ = created(plant.add_gauge("P", 1))
  _ = created(plant.check(gauge_p, reference_b, 0.0004, date("02-01"), date("03-01")))
  plant
}

fn Factory.extend_overdue(self, granted: Str, until: Str) -> Reply {
  @extend(check_of_p, date(granted), date(until))
}

fn Factory.measure_overdue(self, on: Str) -> Reply {
  @measure_with(gauge_p, "L-4", 2.009, date(on))
}

fn Factory.show_overdue(self) -> Reply { @inspector.get("/gauges/{gauge_p}/calibrations") }

test "an extension that ends before it's granted is refused, and a mistyped grant can be mended" {
  with_server(() => {
    plant = Factory.with_overdue_gauge()
    for granted in ["04-20", "03-31"] {
      for id in [check_of_p, CalibrationId(99)] {
        expect refusal(plant.extend(id, date(granted), date("03-31"))) == "400 empty_period"
      }
    }

    expect not plant.show_overdue().contains("extended_until")

    _ = created(plant.extend_overdue("03-05", "03-31"))
    expect refusal(plant.measure_overdue("03-03")) == "409 not_calibrated"
    _ = created(plant.extend_overdue("02-25", "03-31"))
    _ = created(plant.measure_overdue("03-03"))

    expect refusal(plant.extend_overdue("02-25", "03-31")) == "409 not_later"
    expect refusal(plant.extend_overdue("02-20", "03-20")) == "409 not_later"
    expect plant.inspector.get("/calibrations/{check_of_p.value}/extensions").int_at("items.size")
      == 2
    expect plant.show_overdue().text_at("items.0.extended_until") == "2026-03-31T00:00:00.000Z"
  })
}

test "an extension may fill part of a gap before a later one, and a drift reaches into it" {
  with_server(() => {
    plant = Factory.with_overdue_gauge()
    _ = created(plant.extend_overdue("03-10", "03-31"))
    expect refusal(plant.extend_overdue("02-25", "03-01")) == "409 not_later"
    _ = created(plant.extend_overdue("02-25", "03-05"))
    expect plant.show_overdue().text_at("items.0.extended_until") == "2026-03-31T00:00:00.000Z"

    expect refusal(plant.measure_overdue("03-05")) == "409 not_calibrated"
    _ = created(plant.measure_overdue("03-04"))
    of_b = plant.find_drift(reference_b, 0.002)
    expect plant.listed("/drifts/{of_b}/lenses") == "L-4"
  })
}

test "an extension that's granted before its calibration began covers no use before that" {
  with_server(() => {
    plant = Factory.with_overdue_gauge()
    _ = created(plant.extend_overdue("01-15", "03-15"))
    expect refusal(plant.measure_overdue("01-20")) == "409 not_calibrated"
    _ = created(plant.measure_overdue("03-10"))
  })
}

test "a stored extension that ends before it was granted stands in the way of no other" {
  with_server(() => {
    plant = Factory.with_overdue_gauge()
    (granted, until) = (date("04-20"), date("03-31"))
    save(new_extension(check_of_p, granted, until))

    _ = created(plant.extend_overdue("02-25", "03-20"))
    _ = created(plant.measure_overdue("03-03"))
    expect plant.show_overdue().text_at("items.0.extended_until") == "2026-03-31T00:00:00.000Z"
  })
}

test "an extension comes back as it was recorded, and any account can page through them" {
  with_server(() => {
    plant = Factory.with_extension()
    _ = created(plant.extend(first_certificate, date("11-20"), date("12-20")))
    second = plant.extend(check_of_master, date("03-10"), date("03-31"))
    expect second.body
      == `{"id":3,"calibration_id":2,"granted_at":"2026-03-10T00:00:00.000Z",`
        + `"valid_until":"2026-03-31T00:00:00.000Z","reason":"the lab is busy","recorded_by":4,`
        + `"recorded_at":`
        + "{second.json_at("recorded_at")}}"

    path = "/calibrations/{check_of_master.value}/extensions?limit=1"
    for client in [plant.technician, plant.inspector, plant.manager, admin()] {
      first = client.get(path)
      expect first.int_at("items.size") == 1 and first.int_at("items.0.id") == 1
      last = client.get("{path}&after={first.text_at("next")}")
      expect last.json_at("items") == "[{second.body}]" and not last.contains(`"next"`)
    }

    expect plant.inspector.get("/calibrations/99/extensions").status() == 404
  })
}

test "a calibration is shown with extended_until only if it has been extended" {
  with_server(() => {
    plant = Factory.with_extension()
    _ = created(plant.measure("L-1", 10, date("02-10"), master))
    _ = created(plant.report_drift(reference, 0.1, date("01-01"), date("02-20")))
    for (path, at) in [
      ("/gauges/{master}/calibrations", "items.0"),
      ("/drifts/1/checks", "items.0"),
      ("/gauges/{master}/chain?at=2026-02-10T00:00:00Z", "0"),
      ("/measurements/1/chain", "0"),
    ] {
      expect plant.inspector.get(path).text_at("{at}.extended_until") == "2026-03-15T00:00:00.000Z"
    }

    expect not plant.inspector.get("/measurements/1/chain").json_at("1").contains("extended_until")
    _ = created(plant.extend(first_certificate, date("11-20"), date("12-20")))
    expect plant.inspector.get("/measurements/1/chain").text_at("1.extended_until")
      == "2026-12-20T00:00:00.000Z"
  })
}

test "an extension needs the quality manager, then sound fields, and then a known calibration" {
  with_server(() => {
    plant = Factory.with_extension()
    for other in [plant.technician, plant.inspector, admin()] {
      reply =
        Factory { ..plant, manager: other }.extend(check_of_master, date("03-10"), date("03-20"))
      expect reply.status() == 403
    }

    sound = `{"granted_at":"2026-03-10T00:00:00Z","valid_until":"2026-03-20T00:00:00Z",`
      + `"reason":"busy"}`
    for body in [
      sound.replace("busy", " "),
      sound.replace("busy", `a\u0000b`),
      sound.replace(`,"reason":"busy"`, ""),
      sound.replace(`"valid_until":"2026-03-20T00:00:00Z",`, ""),
      sound.replace(`"granted_at":"2026-03-10T00:00:00Z",`, ""),
      sound.replace("2026-03-10T00:00:00Z", "{Clock.now() + 24h}"),
      sound.replace("2026-03-10T00:00:00Z", "0000-01-01T00:00:00+23:59"),
      sound.replace("2026-03-20T00:00:00Z", "9999-12-31T23:59:59-23:59"),
    ] {
      for id in [check_of_master.value, 99] {
        expect (body, plant.manager.post("/calibrations/{id}/extensions", body).status())
          == (body, 400)
      }
    }

    expect plant.manager.post("/calibrations/99/extensions", sound).status() == 404
    expect created(plant.manager.post("/calibrations/{check_of_master.value}/extensions", sound))
      == 2
  })
}

test "a retry gets the same extension, even if a reply is lost" {
  with_server(() => {
    var plant = Factory.with_extension()
    plant.manager = plant.manager.with_header("idempotency-key", "k")
    _ = simulate(
      only: [:lost_reply],
      () => plant.extend(check_of_master, date("03-10"), date("03-20")),
    )
    replies = List.filled_by(2, _ => plant.extend(check_of_master, date("03-10"), date("03-20")))
    expect replies.all(reply => reply.status() == 201) and replies[0].body == replies[1].body
    expect plant.inspector.get("/calibrations/{check_of_master.value}/extensions")
        .int_at("items.size")
      == 2
  })
}

test "when extensions to one date race, only one is saved" {
  with_server(() => {
    plant = Factory.with_extension()
    replies = simulate(
      only: [],
      () => tasks.map_index(3, _ => plant.extend(check_of_master, date("03-10"), date("03-20"))),
    )

    refused = replies.filter(reply => reply.status() != 201)
    expect refused.map(reply => refusal(reply)) == ["409 not_later", "409 not_later"]
    expect plant.inspector.get("/calibrations/{check_of_master.value}/extensions")
        .int_at("items.size")
      == 2
  })
}
