// Reporting a drift, following it down to the checks that it reaches, and withdrawing it.
import keys { KeyChecks }
import tasks
import server/scenarios
import /src/main { server_keys, with_server }
import ./helpers/factory { Factory, calibrated, created, day, master, probe, reference, refusal }
import ./helpers/statements { outcome }

with scenarios
with Keys, KeyChecks = server_keys()

test "a drift is followed down through the checks that were made while it lasted" {
  with_server(() => {
    plant = Factory.with_chain()

    // The master's own check was sound.
    _ = created(plant.check(probe, master, 0.012, from: day(6)))
    direct = calibrated(plant.check(master, reference, 0.004, from: day(7)))
    _ = created(plant.certify(reference, 0.003, from: day(10)))
    indirect = calibrated(plant.check(probe, master, 0.012, from: day(11)))
    _ = created(plant.check(master, reference, 0.004, from: day(12)))
    _ = created(plant.check(probe, master, 0.012, from: day(13)))

    drift = created(plant.report_drift(reference, 0.1, since: day(5), found: day(10)))
    expect plant.affected_checks(drift) == [direct, indirect]
  })
}

test "a drift needs a gauge, an amount and a period in the past" {
  with_server(() => {
    plant = Factory.with_chain()
    expect plant.report_drift(99, 0.1, since: day(5), found: day(10)).status() == 404
    expect plant.report_drift(master, -0.1, since: day(5), found: day(10)).status() == 400
    expect refusal(plant.report_drift(master, 0.1, since: day(5), found: day(5)))
      == "400 empty_period"
    expect refusal(plant.report_drift(master, 0.1, since: day(5), found: day(60))) == "400 future"
    expect plant.manager.get("/drifts").int_at("items.size") == 0
    expect plant.manager.get("/drifts/1/checks").status() == 404
  })
}

test "a withdrawn report stays on record, and only the others count" {
  with_server(() => {
    plant = Factory.with_chain()
    _ = created(plant.measure("A", 10, on: day(5)))
    _ = created(plant.measure("B", 10.95, on: day(5)))
    mistake = created(plant.report_drift(master, 100, since: day(1), found: day(10)))
    _ = created(plant.report_drift(master, 0.1, since: day(1), found: day(10)))
    expect plant.listed() == "A B"

    (path, body) = ("/drifts/{mistake}/withdrawal", `{"reason":"typed in micrometers"}`)
    statuses = tasks.map_index(2, _ => plant.manager.post(path, body).status())
    expect statuses.sorted() == [204, 409]
    expect plant.listed() == "B"
    expect refusal(plant.manager.get("/drifts/{mistake}/lenses")) == "409 withdrawn"

    reports = plant.inspector.get("/drifts")
    expect reports.int_at("items.0.id") == mistake
    expect reports.text_at("items.0.withdrawn_because") == "typed in micrometers"
    expect outcome("delete from withdrawal where drift_id = {mistake}") == "withdrawal_is_kept"
  })
}
