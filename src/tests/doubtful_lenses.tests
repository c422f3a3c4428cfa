// Which lenses a drift puts on a list.
import keys { KeyChecks }
import server/scenarios
import /src/quantities { Quantity }
import /src/main { server_keys, with_server }
import ./helpers/factory { Factory, check_of_probe, created, day, master, probe, reference }

with scenarios
with Keys, KeyChecks = server_keys()

test "a lens is listed if it passed by less than the uncertainty plus the drift" {
  with_server(() => {
    plant = Factory.with_chain()
    readings: List<(Text, Quantity)> = [
      ("central", 10),
      ("failed-high", 11.000001),
      ("failed-low", 8.999999),
      ("high", 10.887001),
      ("high-but-safe", 10.887),
      ("low", 9.112999),
      ("low-but-safe", 9.113),
      ("on-limit", 11),
    ]
    for (lens, value) in readings { _ = created(plant.measure(lens, value, on: day(5))) }
    expect plant.listed() == ""

    drift = created(plant.report_drift(reference, 0.1, since: day(0), found: day(10)))
    expect plant.listed("/drifts/{drift}/lenses") == "high low on-limit"
    why = plant.read_list("/doubtful-lenses")[0].doubts[0]
    expect why.measurement.margin == 0.112999 and why.uncertainty == 0.013 and why.drift == 0.1
    expect why.calibration_id == check_of_probe
  })
}

test "a lens is listed once, however many measurements, drifts and pages there are" {
  with_server(() => {
    plant = Factory.with_chain()
    for gauge in [probe, master, probe] {
      for lens in ["C", "A", "B"] {
        _ = created(plant.measure(lens, 10.95, on: day(5), gauge: gauge))
      }
    }

    for gauge in [reference, master] {
      _ = created(plant.report_drift(gauge, 0.1, since: day(0), found: day(10)))
    }

    for path in ["/doubtful-lenses", "/drifts/1/lenses", "/drifts/2/lenses"] {
      expect plant.listed(path) == "A B C"
      expect plant.read_list(path).all(listed => listed.doubts.size == 3)
    }
  })
}

test "a lens isn't listed again if more is recorded between two pages" {
  with_server(() => {
    plant = Factory.with_chain()
    for lens in ["B", "C", "D"] { _ = created(plant.measure(lens, 10.95, on: day(5))) }
    _ = created(plant.report_drift(master, 0.1, since: day(0), found: day(10)))
    first = plant.manager.get("/doubtful-lenses?limit=2")
    expect first.text_at("items.1.lens") == "C"

    for lens in ["A", "C"] { _ = created(plant.measure(lens, 10.95, on: day(6))) }
    second = plant.manager.get("/doubtful-lenses?after={first.text_at("next")}")
    expect second.int_at("items.size") == 1 and second.text_at("items.0.lens") == "D"
  })
}

test "an empty status filters nothing, and a page has at most 100 lenses" {
  with_server(() => {
    plant = Factory.with_recall()
    expect plant.manager.get("/doubtful-lenses?status=").body
      == plant.manager.get("/doubtful-lenses").body

    for n in 2..=101 { plant.pass_narrowly("L-{n}") }
    page = plant.manager.get("/doubtful-lenses")
    expect page.int_at("items.size") == 100 and page.text_at("next") != ""
    for limit in [0, 101] {
      reply = plant.manager.get("/doubtful-lenses?limit={limit}")
      expect reply.status() == 400 and reply.text_at("field") == "limit"
    }
  })
}

test "two drifts list a lens that neither would alone" {
  with_server(() => {
    plant = Factory.with_chain()
    _ = created(plant.measure("A", 10.85, on: day(5)))
    first = created(plant.report_drift(reference, 0.1, since: day(0), found: day(10)))
    expect plant.listed() == ""
    _ = created(plant.report_drift(master, 0.1, since: day(0), found: day(10)))
    expect plant.listed() == "A" and plant.listed("/drifts/{first}/lenses") == "A"
  })
}

test "a drift spoils lenses until the whole chain is recalibrated, and that repairs none of them" {
  with_server(() => {
    plant = Factory.with_chain()
    _ = created(plant.measure("A", 10.95, on: day(5)))
    _ = created(plant.report_drift(master, 0.1, since: day(1), found: day(10)))
    _ = created(plant.check(probe, master, 0.012, from: day(11)))
    _ = created(plant.check(master, reference, 0.004, from: day(12)))
    _ = created(plant.measure("B", 10.95, on: day(13)))
    _ = created(plant.check(probe, master, 0.012, from: day(14)))
    for lens in ["A", "C"] { _ = created(plant.measure(lens, 11, on: day(14))) }
    _ = created(plant.measure("entered-late", 10.95, on: day(6)))
    expect plant.listed() == "A B entered-late"
  })
}

test "a drift reaches the last microsecond of a calibration, and the first of the next" {
  with_server(() => {
    plant = Factory()
    gauge = created(plant.add_gauge("blocks", 0))
    due = day(6)
    _ = created(plant.certify(gauge, 0.003, from: day(0), until: due))
    for from in [due, due + 1us] { _ = created(plant.certify(gauge, 0.003, from)) }
    for (lens, on) in [("A", due - 2us), ("B", due - 1us), ("C", due), ("D", due + 1us)] {
      _ = created(plant.measure(lens, 10.95, on, gauge))
    }

    _ = created(plant.report_drift(gauge, 0.1, since: due - 1us, found: due + 1us))
    expect plant.listed() == "B C"
  })
}

test "the longest chain, with the largest uncertainties and drifts, still adds up" {
  set_time_limit(120s)
  with_server(() => {
    plant = Factory()
    for tier in 0..=99 {
      gauge = created(plant.add_gauge("G{tier}", tier))
      _ = created(
        if tier == 0 {
          plant.certify(gauge, 100_000_000, from: day(0))
        } else {
          plant.check(gauge, gauge - 1, 100_000_000, from: day(0))
        }
      )
      _ = created(plant.report_drift(gauge, 100_000_000, since: day(0), found: day(1)))
    }

    _ = created(plant.measure("A", 10, on: day(0), gauge: 100))
    why = plant.read_list("/drifts/1/lenses")[0].doubts[0]
    expect why.uncertainty == 1_000_000_000.000028 and why.drift == 10_000_000_000
  })
}
