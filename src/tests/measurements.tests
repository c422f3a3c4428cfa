// Recording a measurement, and the chain that it keeps.
import keys { KeyChecks }
import server/scenarios
import /src/main { server_keys, with_server }
import ./helpers/factory { Factory, created, date, day, gauge_n, master, probe, reference, refusal }

with scenarios
with Keys, KeyChecks = server_keys()

test "a measurement keeps the chain that was in force, even if it's entered after better ones" {
  with_server(() => {
    plant = Factory.with_chain()
    early = created(plant.measure("A", 10, on: day(5)))
    _ = created(plant.certify(reference, 0.0003, from: day(10)))
    _ = created(plant.check(master, reference, 0.0004, from: day(11)))
    _ = created(plant.check(probe, master, 0.0012, from: day(12)))
    late = created(plant.measure("B", 10, on: day(11)))
    after = created(plant.measure("B", 10, on: day(12)))

    first: List<Text> = ["3: 0.013000", "2: 0.005000", "1: 0.003000"]
    second: List<Text> = ["6: 0.001300", "5: 0.000500", "4: 0.000300"]
    expect plant.chain("/measurements/{early}/chain") == first
    expect plant.chain("/measurements/{late}/chain") == first
    expect plant.chain("/measurements/{after}/chain") == second
    expect plant.chain("/gauges/{probe}/chain?at={day(11)}") == first
    expect plant.chain("/gauges/{probe}/chain") == second
    expect plant.manager.get("/measurements?lens=B").int_at("items.size") == 2
  })
}

test "a gauge that's out of calibration measures nothing" {
  with_server(() => {
    plant = Factory.with_chain()
    _ = created(plant.check(probe, master, 0.012, from: day(5), until: day(7)))
    for on in [day(1), day(7)] {
      expect refusal(plant.measure("A", 10, on)) == "409 not_calibrated"
    }

    expect refusal(plant.measure("A", 10, on: day(60), gauge: master)) == "400 future"
    expect plant.measure("A", 10, on: day(6), gauge: 99).status() == 404
    expect plant.measure("A", 11.25, on: day(6)).json_at("margin") == "-0.250000"
  })
}

test "a measurement is refused if its limits are reversed, or its value would be rounded" {
  with_server(() => {
    plant = Factory.with_chain()
    body = `{"lens":"A","feature":"sag","gauge_id":3,"taken_at":"2027-02-01T00:00:00Z",`
      + `"value":10,"lower_limit":9,"upper_limit":11}`
    expect refusal(plant.inspector.post("/measurements", body.replace(":11", ":8")))
      == "400 limits_reversed"
    expect plant.inspector.post("/measurements", body.replace(":10", ":11.0000001")).status() == 400
    _ = created(plant.inspector.post("/measurements", body))
  })
}

test "a retry doesn't record a measurement twice, even if a reply is lost" {
  with_server(() => {
    var plant = Factory.with_chain()
    plant.inspector = plant.inspector.with_header("idempotency-key", "k")
    _ = simulate(only: [:lost_reply], () => plant.measure("A", 10, on: day(5)))
    _ = created(plant.measure("A", 10, on: day(5)))
    expect plant.manager.get("/measurements").int_at("items.size") == 1
  })
}

test "a retry gets the same measurement, and another reading can't reuse its key" {
  with_server(() => {
    var plant = Factory.with_recall()
    plant.inspector = plant.inspector.with_header("idempotency-key", "k")
    expect plant.retest("L-2", 2.009) == plant.retest("L-2", 2.009)
    expect refusal(plant.measure_with(gauge_n, "L-2", 2, date("04-02"))) == "409 key_reused"
    expect plant.manager.get("/measurements?lens=L-2").int_at("items.size") == 1
  })
}
