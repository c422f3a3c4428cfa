// These tests run the real server beside an empty database, on a simulated network and clock.
import keys { FakeKeys }
import server/db { Schema }
import server/scenarios { anonymous }
import server/test_db
import ./factory {
  Factory, admin, admin_token, created, day, hire, master, probe, reference, refusal,
}

with scenarios

// The test database accepts any client, so its password is empty.
with Keys, KeyChecks =
  FakeKeys.with_keys([("DATABASE_URL", "".bytes), ("ADMIN_TOKEN", admin_token.bytes)])

fn with_server(scene: fn()) { test_db.run(main, database.Migrations.steps, scene) }

// ## Accounts and gauges

test "only an admin hands out tokens, and a new token ends the last one" {
  with_server(() => {
    manager = hire("quality_manager")
    expect manager.get("/gauges").status() == 200 and anonymous().get("/gauges").status() == 401
    expect manager.post("/accounts/2/token", "").status() == 403
    expect admin().post("/accounts/2/token", "").status() == 201
    expect manager.get("/gauges").status() == 401
  })
}

test "a technician registers each gauge once" {
  with_server(() => {
    plant = Factory()
    _ = created(plant.add_gauge("blocks", 0))
    expect refusal(plant.add_gauge("blocks", 1)) == "409 name_taken"
    for name in ["", "blocks ", "a\u{0}b"] { expect plant.add_gauge(name, 1).status() == 400 }
    for tier in [-1, 100] { expect plant.add_gauge("probe", tier).status() == 400 }
    expect plant.inspector.post("/gauges", `{"name":"probe","unit":"mm","tier":1}`).status() == 403
    expect plant.inspector.get("/gauges").json_at("items")
      == `[{"id":1,"name":"blocks","unit":"mm","tier":0}]`
  })
}

// ## Calibrations

test "a check adds to the uncertainty that its master had at the time" {
  with_server(() => {
    plant = Factory.with_chain()
    _ = created(plant.certify(reference, 0.0075, from: 10))
    expect plant.check(master, reference, 0.004, from: 9).json_at("total_uncertainty") == "0.005000"
    expect plant.check(master, reference, 0.004, from: 10).json_at("total_uncertainty")
      == "0.008500"
    expect plant.inspector.get("/gauges/{master}/calibrations").int_at("items.size") == 3
  })
}

test "a check needs a better master, in the same unit and in calibration" {
  with_server(() => {
    plant = Factory.with_chain()
    expect refusal(plant.check(master, probe, 0.001, from: 5)) == "409 master_not_better"
    expect refusal(plant.check(master, master, 0.001, from: 5)) == "409 master_not_better"
    expect refusal(plant.certify(master, 0.001, from: 5)) == "409 not_a_reference"
    expect plant.check(probe, 99, 0.001, from: 5).status() == 404

    focimeter = created(plant.add_gauge("focimeter", 1, "dioptre"))
    expect refusal(plant.check(focimeter, reference, 0.001, from: 5)) == "409 units_differ"

    spare = created(plant.add_gauge("spare", 0))
    _ = created(plant.certify(spare, 0.001, from: 6, until: 8))
    for from in [5, 8] {
      expect refusal(plant.check(probe, spare, 0.001, from)) == "409 not_calibrated"
    }

    _ = created(plant.check(probe, spare, 0.001, from: 6))
  })
}

test "a calibration needs an uncertainty, and a period that has begun" {
  with_server(() => {
    plant = Factory.with_chain()
    expect plant.check(probe, master, 0, from: 5).status() == 400
    expect plant.certify(reference, -0.001, from: 5).status() == 400
    expect refusal(plant.check(probe, master, 0.001, from: 5, until: 5)) == "400 empty_period"
    expect refusal(plant.check(probe, master, 0.001, from: 60)) == "400 future"
  })
}

test "a calibration can't be dated before its gauge's last calibration or use as a master" {
  with_server(() => {
    plant = Factory.with_chain()
    expect refusal(plant.check(probe, master, 0.001, from: 2)) == "409 backdated"
    _ = created(plant.check(probe, master, 0.001, from: 10))
    expect refusal(plant.check(master, reference, 0.001, from: 10)) == "409 backdated"
    _ = created(plant.check(master, reference, 0.001, from: 11))
  })
}
