// Gauges, their certificates and their checks.
import keys { KeyChecks }
import tasks
import server/scenarios
import /src/main { server_keys, with_server }
import ./helpers/factory { Factory, created, day, master, probe, reference, refusal }

with scenarios
with Keys, KeyChecks = server_keys()

test "a technician registers each gauge once" {
  with_server(() => {
    plant = Factory()
    _ = created(plant.add_gauge("blocks", 0))
    expect refusal(plant.add_gauge("blocks", 1)) == "409 name_taken"
    for name in ["", "blocks ", "a\u{0}b"] { expect plant.add_gauge(name, 1).status() == 400 }
    for tier in [-1, 100] { expect plant.add_gauge("probe", tier).status() == 400 }
    expect plant.inspector.post("/gauges", `{"name":"probe","unit":"mm","tier":1}`).status() == 403
    expect plant.inspector.get("/gauges").json_at("items")
      == `[{"id":1,"name":"blocks","unit":"mm","tier":0}]`
  })
}

test "a check adds to the uncertainty that its master had at the time" {
  with_server(() => {
    plant = Factory.with_chain()
    _ = created(plant.certify(reference, 0.0075, from: day(10)))
    expect plant.check(master, reference, 0.004, from: day(9)).json_at("total_uncertainty")
      == "0.005000"
    expect plant.check(master, reference, 0.004, from: day(10)).json_at("total_uncertainty")
      == "0.008500"
    expect plant.inspector.get("/gauges/{master}/calibrations").int_at("items.size") == 3
  })
}

test "a check needs a better master, in the same unit and in calibration" {
  with_server(() => {
    plant = Factory.with_chain()
    expect refusal(plant.check(master, probe, 0.001, from: day(5))) == "409 master_not_better"
    expect refusal(plant.check(master, master, 0.001, from: day(5))) == "409 master_not_better"
    expect refusal(plant.certify(master, 0.001, from: day(5))) == "409 not_a_reference"
    expect plant.check(probe, 99, 0.001, from: day(5)).status() == 404

    focimeter = created(plant.add_gauge("focimeter", 1, "dioptre"))
    expect refusal(plant.check(focimeter, reference, 0.001, from: day(5))) == "409 units_differ"

    spare = created(plant.add_gauge("spare", 0))
    _ = created(plant.certify(spare, 0.001, from: day(6), until: day(8)))
    for from in [day(5), day(8)] {
      expect refusal(plant.check(probe, spare, 0.001, from)) == "409 not_calibrated"
    }

    _ = created(plant.check(probe, spare, 0.001, from: day(6)))
  })
}

test "a calibration needs an uncertainty, and a period that has begun" {
  with_server(() => {
    plant = Factory.with_chain()
    expect plant.check(probe, master, 0, from: day(5)).status() == 400
    expect plant.certify(reference, -0.001, from: day(5)).status() == 400
    expect refusal(plant.check(probe, master, 0.001, from: day(5), until: day(5)))
      == "400 empty_period"
    expect refusal(plant.check(probe, master, 0.001, from: day(60))) == "400 future"
  })
}

test "a calibration can't be dated before its gauge's last calibration or use as a master" {
  with_server(() => {
    plant = Factory.with_chain()
    expect refusal(plant.check(probe, master, 0.001, from: day(2))) == "409 backdated"
    _ = created(plant.check(probe, master, 0.001, from: day(10)))
    expect refusal(plant.check(master, reference, 0.001, from: day(10))) == "409 backdated"
    _ = created(plant.check(master, reference, 0.001, from: day(11)))
  })
}

test "when a certificate races later checks, it's either relied on by all of them or refused" {
  with_server(() => {
    plant = Factory.with_chain()
    replies = simulate(only: [], () => tasks.map_index(3, i => match i {
      0 => plant.certify(reference, 0.003, from: day(10))
      1 => plant.check(master, reference, 0.004, from: day(11))
      else => plant.check(probe, reference, 0.004, from: day(11))
    }))

    certificate = replies[0]
    for check in replies[1..] {
      expect check.status() == 201
      if certificate.status() == 201 {
        expect check.int_at("master_calibration_id") == certificate.int_at("id")
      } else {
        expect refusal(certificate) == "409 backdated"
      }
    }
  })
}
