// The statuses that retests and failures give, and the summaries and filters that use them.
import keys { KeyChecks }
import server/scenarios { anonymous }
import /src/quantities { Quantity }
import /src/main { server_keys, with_server }
import ./helpers/factory {
  Factory, ListedDoubt, admin, check_of_m, created, date, day, gauge_n, master, reference_b,
  refusal, year_2100,
}
import ./helpers/statements { new_measurement, outcome_together }

with scenarios
with Keys, KeyChecks = server_keys()

// ## Retests

test "a retest clears a doubt, fails it or leaves it open, and changes no figure" {
  with_server(() => {
    plant = Factory.with_recall(lenses: 4)
    for n in 1..=4 { expect plant.progress("L-{n}") == "open: {n} open" }

    _ = plant.retest("L-1", 2.0095)
    _ = plant.retest("L-2", 2.0096)
    _ = plant.retest("L-3", 2.0101)
    for path in ["/doubtful-lenses", "/drifts/1/lenses"] {
      expect plant.progress("L-1", path) == "cleared: 1 cleared by 5"
      expect plant.progress("L-2", path) == "open: 2 open by 6"
      expect plant.progress("L-3", path) == "failed: 3 failed by 7"
      expect plant.progress("L-4", path) == "open: 4 open"
    }

    expect plant.figures()
      == List.filled_by<ListedDoubt>(4, i => ("L-{i + 1}", 0.0005, 0.002, check_of_m))
    page = plant.manager.get("/doubtful-lenses")
    expect page.text_at("items.0.status") == "cleared"
    expect page.text_at("items.0.doubts.0.status") == "cleared"
    expect page.int_at("items.0.doubts.0.retest_id") == 5
  })
}

test "the retest is the latest with the same feature, unit and limits, and the last one entered" {
  with_server(() => {
    plant = Factory.with_recall(lenses: 4)
    inches = created(plant.add_gauge("I", 0, "in"))
    _ = created(plant.certify(inches, 0.0003, date("01-01"), date("12-01")))

    limits: List<(Quantity, Quantity)> = [(1.98, 2.02), (1.98, 2.01), (1.99, 2.02)]
    for (lower, upper) in limits {
      _ = created(plant.measure("L-1", 2, date("04-02"), gauge_n, lower, upper))
    }

    _ = plant.retest("L-1", 2, feature: "diameter")
    _ = created(plant.measure_with(inches, "L-1", 2, date("04-02")))
    _ = plant.retest("L-1", 2, date("03-02"))
    expect plant.progress("L-1") == "open: 1 open"

    good = plant.retest("L-1", 2, date("04-03"))
    expect plant.progress("L-1") == "cleared: 1 cleared by {good}"
    _ = plant.retest("L-1", 2.02)
    expect plant.progress("L-1") == "cleared: 1 cleared by {good}"
    bad = plant.retest("L-1", 2.02, date("04-03"))
    expect plant.progress("L-1") == "failed: 1 failed by {bad}"
  })
}

test "a later drift undoes a retest, until its report is withdrawn" {
  with_server(() => {
    plant = Factory.with_recall(lenses: 4)
    _ = plant.retest("L-1", 2.008)
    expect plant.progress("L-1") == "cleared: 1 cleared by 5"
    _ = plant.find_drift(reference_b, 0.0015)
    expect plant.progress("L-1") == "cleared: 1 cleared by 5"

    larger = plant.find_drift(reference_b, 0.0016)
    expect plant.progress("L-1", "/drifts/1/lenses") == "open: 1 open by 5"
    expect plant.progress("L-1") == "open: 1 open by 5, 5 open"

    expect plant.withdraw_report(larger).status() == 204
    expect plant.progress("L-1") == "cleared: 1 cleared by 5"
  })
}

test "a late check undoes a retest, though no drift reaches its chain" {
  with_server(() => {
    plant = Factory.with_recall(lenses: 4)
    _ = plant.retest("L-1", 2.008)
    expect plant.progress("L-1") == "cleared: 1 cleared by 5"
    _ = created(plant.check(gauge_n, reference_b, 0.003, date("04-01", "09:00")))
    expect plant.progress("L-1") == "open: 1 open by 5"

    // A better one doesn't repair it.
    _ = created(plant.check(gauge_n, reference_b, 0.0001, date("04-01", "09:30")))
    expect plant.progress("L-1") == "open: 1 open by 5"
  })
}

// ## Failed lenses

test "a cleared lens is failed while the latest reading of another feature is outside its limits" {
  with_server(() => {
    plant = Factory.with_recall()
    _ = plant.retest("L-1", 2)
    expect plant.progress("L-1") == "cleared: 1 cleared by 2"

    _ = plant.retest("L-1", 2.5, feature: "diameter")
    for path in ["/doubtful-lenses", "/drifts/1/lenses"] {
      expect plant.progress("L-1", path) == "failed: 1 cleared by 2"
      expect plant.listed(path, status: "cleared") == ""
      expect plant.listed(path, status: "failed") == "L-1"
    }

    for path in ["/doubtful-lenses/summary", "/drifts/1/summary"] {
      expect plant.manager.get(path).body
        == `{"lenses":1,"open":0,"failed":1,"cleared":0,"released":0,"scrapped":0}`
    }

    _ = plant.retest("L-1", 2, date("04-01"), feature: "diameter")
    expect plant.progress("L-1") == "failed: 1 cleared by 2"
    _ = plant.retest("L-1", 2, date("04-03"), feature: "diameter")
    expect plant.progress("L-1") == "cleared: 1 cleared by 2"
  })
}

test "a released lens is failed by a reading that's no retest, for its time or its limits" {
  with_server(() => {
    plant = Factory.with_recall()
    _ = created(plant.release(1, up_to: 0.0025))
    _ = plant.retest("L-1", 2.5, date("03-02"))
    expect plant.progress("L-1") == "failed: 1 released"
    _ = plant.retest("L-1", 2, date("03-02"))
    expect plant.progress("L-1") == "released: 1 released"

    _ = created(plant.measure("L-1", 2.5, date("03-03"), gauge_n, 1.99, 2.02))
    expect plant.progress("L-1") == "failed: 1 released"
    good = plant.retest("L-1", 2, date("03-04"))
    expect plant.progress("L-1") == "cleared: 1 cleared by {good}"
  })
}

test "a failed lens with no doubt joins no list, but can be scrapped" {
  with_server(() => {
    plant = Factory.with_recall()
    bad = plant.retest("L-2", 2.010001)
    expect plant.lens_status("L-2") == "failed"
    for path in ["/doubtful-lenses", "/drifts/1/lenses"] {
      expect plant.listed(path) == "L-1" and plant.listed(path, status: "failed") == ""
    }

    for path in ["/doubtful-lenses/summary", "/drifts/1/summary"] {
      expect plant.manager.get(path).body
        == `{"lenses":1,"open":1,"failed":0,"cleared":0,"released":0,"scrapped":0}`
    }

    expect refusal(plant.release(bad, up_to: 1)) == "409 not_listed"
    scrap = created(plant.scrap("L-2"))
    expect plant.lens_status("L-2") == "scrapped"
    expect plant.withdraw_decision(scrap).status() == 204
    expect plant.lens_status("L-2") == "failed"

    _ = plant.retest("L-3", 2.01)
    expect plant.lens_status("L-3") == "not_listed"
    expect refusal(plant.scrap("L-3")) == "409 not_listed"
  })
}

test "a failed retest outlasts a pass under wider limits, and a failed lens outlasts its doubt" {
  with_server(() => {
    plant = Factory.with_recall()
    _ = plant.retest("L-1", 2.5)
    expect plant.progress("L-1") == "failed: 1 failed by 2"
    _ = created(plant.measure("L-1", 2.5, date("04-03"), gauge_n, 1, 3))
    expect plant.progress("L-1") == "failed: 1 failed by 2"

    _ = plant.retest("L-1", 2.5, date("04-04"))
    expect plant.withdraw_report(1).status() == 204
    expect plant.listed() == "" and plant.lens_status("L-1") == "failed"
    _ = created(plant.scrap("L-1"))
  })
}

test "a failure is only undone by a pass under the same spelling, which may be in another unit" {
  with_server(() => {
    plant = Factory.with_recall()
    _ = plant.retest("L-2", 2.5, date("04-02"), feature: "Thickness")
    _ = plant.retest("L-2", 2, date("04-03"), feature: "thickness")
    expect plant.lens_status("L-2") == "failed"

    inches = created(plant.add_gauge("I", 0, "in"))
    _ = created(plant.certify(inches, 0.0003, date("01-01"), year_2100))
    _ = created(plant.measure("L-2", 0.079, date("04-04"), inches, 0.078, 0.08, "Thickness"))
    expect plant.lens_status("L-2") == "not_listed"
  })
}

// ## Summaries, filters and one lens's status

test "a summary counts each of a list's lenses under its status" {
  with_server(() => {
    plant = Factory.with_recall(lenses: 4)
    _ = plant.retest("L-1", 2.0095)
    _ = plant.retest("L-2", 2.0096)
    _ = plant.retest("L-3", 2.0101)
    for path in ["/doubtful-lenses/summary", "/drifts/1/summary"] {
      expect plant.manager.get(path).body
        == `{"lenses":4,"open":2,"failed":1,"cleared":1,"released":0,"scrapped":0}`
      expect plant.technician.get(path).status() == 403
    }

    _ = created(plant.release(2, up_to: 0.0025))
    _ = created(plant.scrap("L-3"))
    expect plant.manager.get("/drifts/1/summary").body
      == `{"lenses":4,"open":1,"failed":0,"cleared":1,"released":1,"scrapped":1}`

    expect plant.withdraw_report(1).status() == 204
    expect refusal(plant.manager.get("/drifts/1/summary")) == "409 withdrawn"
    expect plant.manager.get("/drifts/9/summary").status() == 404
    expect plant.manager.get("/doubtful-lenses/summary").body
      == `{"lenses":0,"open":0,"failed":0,"cleared":0,"released":0,"scrapped":0}`
  })
}

test "a list keeps only the lenses with the status that's asked for" {
  with_server(() => {
    plant = Factory.with_recall(lenses: 4)
    _ = plant.retest("L-1", 2.0095)
    _ = plant.retest("L-2", 2.0096)
    _ = plant.retest("L-3", 2.0101)
    for path in ["/doubtful-lenses", "/drifts/1/lenses"] {
      first = plant.manager.get("{path}?status=open&limit=1")
      expect first.int_at("items.size") == 1 and first.text_at("items.0.lens") == "L-2"
      second = plant.manager.get("{path}?status=open&limit=1&after={first.text_at("next")}")
      expect second.int_at("items.size") == 1 and second.text_at("items.0.lens") == "L-4"
      expect not second.contains(`"next"`)

      expect plant.listed(path, status: "cleared") == "L-1"
      expect plant.listed(path, status: "failed") == "L-3"
      expect plant.listed(path, status: "scrapped") == ""
      for query in ["done", "not_listed", "open,failed", "open&status=failed", "open&after=x"] {
        expect (query, plant.manager.get("{path}?status={query}").status()) == (query, 400)
      }
    }
  })
}

test "every filtered page but the last is full, however far apart its lenses are" {
  with_server(() => {
    plant = Factory.with_chain()
    expect outcome_together(List.filled_by(900, i => new_measurement("L{1001 + i}"))) == "saved"

    _ = created(plant.report_drift(master, 0.1, since: day(0), found: day(10)))

    // The server looks through 200 lenses at a time.
    scrapped: List<Text> = ["L1001", "L1200", "L1201", "L1400", "L1601", "L1899"]
    for lens in scrapped { _ = created(plant.scrap(lens)) }
    expect plant.listed(status: "scrapped") == scrapped.join(" ")
    expect plant.manager.get("/doubtful-lenses/summary").body
      == `{"lenses":900,"open":894,"failed":0,"cleared":0,"released":0,"scrapped":6}`
  })
}

test "a lens's status counts the doubts that one drift's list doesn't show" {
  with_server(() => {
    plant = Factory.with_recall(lenses: 4)
    _ = plant.retest("L-1", 2)
    expect plant.progress("L-1") == "cleared: 1 cleared by 5"

    _ = plant.retest("L-1", 2.009, feature: "diameter")
    of_b = plant.find_drift(reference_b, 0.001)
    expect plant.progress("L-1", "/drifts/1/lenses") == "open: 1 cleared by 5"
    expect plant.progress("L-1", "/drifts/{of_b}/lenses") == "open: 6 open"
    expect plant.progress("L-1") == "open: 1 cleared by 5, 6 open"
    expect plant.listed("/drifts/1/lenses", status: "cleared") == ""
    expect plant.manager.get("/drifts/1/summary").int_at("open") == 4
    expect plant.manager.get("/drifts/{of_b}/summary").int_at("lenses") == 1

    _ = created(plant.release(6, up_to: 0.0015))
    expect plant.progress("L-1", "/drifts/1/lenses") == "released: 1 cleared by 5"
    expect plant.progress("L-1", "/drifts/{of_b}/lenses") == "released: 6 released"
    expect plant.progress("L-1") == "released: 1 cleared by 5, 6 released"
  })
}

test "any account can ask for the status of a lens that was measured" {
  with_server(() => {
    plant = Factory.with_recall(lenses: 4)
    for client in [plant.technician, plant.inspector, plant.manager, admin()] {
      expect client.get("/lens-status?lens=L-1").body == `{"lens":"L-1","status":"open"}`
    }

    _ = plant.retest("L-5", 2.02)
    _ = plant.retest("L-6", 2)
    expect plant.lens_status("L-5") == "failed" and plant.lens_status("L-6") == "not_listed"
    expect plant.inspector.get("/lens-status?lens=L-9").status() == 404
    expect plant.inspector.get("/lens-status").status() == 400
    expect anonymous().get("/lens-status?lens=L-1").status() == 401
  })
}
