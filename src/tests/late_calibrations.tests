// Calibrations that are entered after measurements that were taken since their date.
import keys { KeyChecks }
import tasks
import server/scenarios
import /src/main { server_keys, with_server }
import ./helpers/factory {
  Factory, ListedDoubt, calibrated, check_of_m, check_of_probe, created, date, day, gauge_m, master,
  probe, reference_a, reference_b, refusal,
}
import ./helpers/statements { new_measurement, save }

with scenarios
with Keys, KeyChecks = server_keys()

test "a late calibration changes no measurement, and later entries rely on it" {
  with_server(() => {
    plant = Factory.with_chain()
    _ = created(plant.measure("A", 10, on: day(5)))
    before = plant.manager.get("/measurements?lens=A").body
    for from in [day(4), day(5)] {
      late = calibrated(plant.check(probe, master, 0.001, from))
      expect plant.manager.get("/measurements?lens=A").body == before
      expect plant.measure("B", 10, on: day(5)).int_at("calibration_id") == late.value
      expect plant.measure("B", 10, on: day(3)).int_at("calibration_id") == check_of_probe.value
    }
  })
}

test "when a check races later measurements, its chain judges them whichever is saved first" {
  with_server(() => {
    plant = Factory.with_chain()
    spare = created(plant.add_gauge("spare", 0))
    _ = created(plant.certify(spare, 0.003, from: day(0)))
    _ = created(plant.report_drift(spare, 0.1, since: day(0), found: day(50)))

    check_at = each(0..3)
    replies = simulate(only: [], () => tasks.map_index(3, i => if i == check_at {
      plant.check(probe, spare, 0.004, from: day(10))
    } else {
      plant.measure("L{i}", 10.95, on: day(11 + i))
    }))

    ids = replies.map(reply => created(reply))
    listed = plant.figures()
    expect listed.size == 2 and listed.all(figures => figures.3.value == ids[check_at])
  })
}

test "a late check's chain judges the measurements since its date, which keep their own too" {
  with_server(() => {
    plant = Factory.with_two_chains()
    late = calibrated(plant.check(gauge_m, reference_b, 0.0004, date("03-01")))
    plant.pass_narrowly("L-2", date("03-03"))
    of_b = plant.find_drift(reference_b, 0.002)
    by_late: List<ListedDoubt> = [("L-1", 0.0005, 0.002, late), ("L-2", 0.0005, 0.002, late)]
    expect plant.figures(of_b) == by_late
    expect plant.manager.get("/measurements").int_at("items.0.calibration_id") == check_of_m.value
    expect plant.chain("/measurements/1/chain") == ["3: 0.000500", "1: 0.000300"]

    // The worse chain gives the figures in every list.
    of_a = plant.find_drift(reference_a, 0.003)
    by_february: ListedDoubt = ("L-1", 0.0005, 0.003, check_of_m)
    expect plant.figures(of_a) == [by_february]
    expect plant.figures(of_b) == [by_february, by_late[1]]
    expect plant.figures() == [by_february, by_late[1]]

    expect plant.withdraw_report(of_a).status() == 204
    expect plant.figures(of_b) == by_late and plant.figures() == by_late
  })
}

test "a late check doesn't repair a measurement that its gauge's drift had spoiled" {
  with_server(() => {
    plant = Factory.with_two_chains()
    drift = created(plant.report_drift(gauge_m, 0.002, date("02-01"), date("02-28")))
    listed: List<ListedDoubt> = [("L-1", 0.0005, 0.002, check_of_m)]
    expect plant.figures() == listed

    _ = created(plant.check(gauge_m, reference_b, 0.0001, date("03-01")))
    plant.pass_narrowly("L-2", date("03-03"))
    expect plant.figures() == listed and plant.figures(drift) == listed
  })
}

test "a drift that began after a late check's date reaches the chain that a measurement kept" {
  with_server(() => {
    plant = Factory.with_two_chains()
    _ = created(plant.check(gauge_m, reference_b, 0.0001, date("03-01")))

    // With the late check's uncertainty, L-1 would be safe.
    drift = created(plant.report_drift(gauge_m, 0.0006, date("03-02"), date("03-04")))
    listed: List<ListedDoubt> = [("L-1", 0.0005, 0.0006, check_of_m)]
    expect plant.figures() == listed and plant.figures(drift) == listed
  })
}

test "each chain is judged alone, and a drift lists a lens only by a chain that makes it doubtful" {
  with_server(() => {
    plant = Factory.with_two_chains()
    late = calibrated(plant.check(gauge_m, reference_b, 0.0004, date("03-01")))
    of_a = plant.find_drift(reference_a, 0.0004)
    of_b = plant.find_drift(reference_b, 0.0004)
    expect plant.figures() == []

    larger = plant.find_drift(reference_b, 0.0006)
    listed: List<ListedDoubt> = [("L-1", 0.0005, 0.0006, late)]
    for has_second_check in [false, true] {
      if has_second_check {
        _ = created(plant.check(gauge_m, reference_a, 0.0004, date("03-02")))
      }

      expect plant.figures() == listed and plant.figures(of_a) == []
      expect plant.figures(of_b) == listed and plant.figures(larger) == listed
    }
  })
}

test "a tie goes to the earliest chain, and one that no drift reaches gives no figures" {
  with_server(() => {
    plant = Factory.with_two_chains()
    first = calibrated(plant.check(gauge_m, reference_b, 0.0004, date("03-01")))
    _ = created(plant.check(gauge_m, reference_a, 1, date("03-01", "10:00")))
    _ = created(plant.check(gauge_m, reference_b, 0.0004, date("03-01", "20:00")))
    _ = plant.find_drift(reference_b, 0.002)
    expect plant.figures() == [("L-1", 0.0005, 0.002, first)]
  })
}

test "a late calibration has to follow the last calibration and check, and outlast each reading" {
  with_server(() => {
    plant = Factory.with_two_chains()
    for reply in [
      plant.check(gauge_m, reference_b, 0.0004, date("03-01"), date("03-02")),
      plant.check(gauge_m, reference_b, 0.0004, date("02-01")),
      plant.certify(reference_a, 0.0003, date("01-15")),
    ] {
      expect refusal(reply) == "409 backdated"
    }

    _ = created(plant.check(gauge_m, reference_b, 0.0004, date("03-01"), date("03-02", "00:01")))
  })
}

// The first version let another program do that, and no calibration says that it's late for it.
test "a stored measurement that relies on a replaced calibration is judged alike in any batch" {
  with_server(() => {
    plant = Factory.with_chain()
    _ = created(plant.measure("A", 10.95, on: day(5)))
    worse = calibrated(plant.check(probe, master, 0.5, from: day(10)))
    save("alter table measurement disable trigger check_new")
    save(new_measurement("B", on: day(12)))

    _ = created(plant.report_drift(master, 0.1, since: day(0), found: day(20)))
    expect plant.figures().map(figures => figures.3) == [check_of_probe, worse]
    plant.expect_same_in_batches()
  })
}
