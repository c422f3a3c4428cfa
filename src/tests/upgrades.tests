// The server starts on a database that an older version left, with rows that it would now refuse.
import keys { KeyChecks }
import random
import server/scenarios
import /src/database
import /src/recall/status { LensStatus }
import /src/main { server_keys, with_upgrade }
import ./helpers/factory {
  calibrated, check_of_master, created, day, first_certificate, master, probe, reference, refusal,
}
import ./helpers/statements {
  bad_serials, new_certificate, new_check, new_gauge, new_measurement, new_release, save,
}

with scenarios
with Keys, KeyChecks = server_keys()

// The migrations that older versions had run.
const before_late_calibrations = database.first_steps

const before_extensions =
  before_late_calibrations + database.late_calibration_steps + database.decision_steps

const before_import_checks = before_extensions + database.extension_steps

test "a register from before late calibrations opens, and takes one under its measurements" {
  with_upgrade(
    before_late_calibrations,
    () => {
      save(new_gauge("blocks", 0))
      save(new_certificate(reference, from: day(0)))
      save(new_measurement("A", day(5), first_certificate, reference))
    },
    plant => {
      _ = created(plant.report_drift(reference, 0.1, since: day(5), found: day(10)))
      expect plant.figures() == [("A", 0.001, 0.1, first_certificate)]

      _ = created(plant.certify(reference, 0.0005, from: day(3)))
      expect plant.figures() == [("A", 0.001, 0.1, first_certificate)]

      worse = calibrated(plant.certify(reference, 0.004, from: day(4)))
      expect plant.figures() == [("A", 0.004, 0.1, worse)]
    },
  )
}

test "a register from before extensions opens, and its calibrations can be extended" {
  with_upgrade(
    before_extensions,
    () => {
      save(new_gauge("blocks", 0))
      save(new_certificate(reference, from: day(0), until: day(10)))
    },
    plant => {
      expect refusal(plant.measure("L-1", 10.95, day(10), reference)) == "409 not_calibrated"
      _ = created(plant.extend(first_certificate, granted: day(9), until: day(11)))
      _ = created(plant.measure("L-1", 10.95, day(10), reference))
    },
  )
}

// Saves a chain like `Factory.with_chain`'s, whose master has drifted by 0.1.
fn save_drifted_chain() {
  for tier in 0..3 { save(new_gauge("G{tier}", tier)) }
  save(new_certificate(reference, from: day(0)))
  save(new_check(master, first_certificate, from: day(1), total: 0.005))
  save(new_check(probe, check_of_master, from: day(2), total: 0.013))
  save("""
    insert into drift (gauge_id, amount, since, found_at, recorded_by)
    values ({master}, 0.1, {day(0)}, {day(10)}, 1)
    """)
}

test "a stored release of one lens's measurement under another's serial number releases neither" {
  with_upgrade(
    before_import_checks,
    () => {
      save_drifted_chain()
      for lens in ["L-1", "L-2"] { save(new_measurement(lens)) }
      save(new_release("L-1", measurement: 2))
    },
    plant => {
      expect plant.progress("L-1") == "open: 1 open" and plant.progress("L-2") == "open: 2 open"
      first = plant.manager.get("/doubtful-lenses?limit=1")
      second = plant.manager.get("/doubtful-lenses?limit=1&after={first.text_at("next")}")
      for page in [first, second] { expect page.text_at("items.0.status") == "open" }

      expect plant.withdraw_decision(1).status() == 204
    },
  )
}

// Each of four lenses has two doubts. A release names any of the lenses, and any measurement.
test "whatever releases were imported, a lens has the same status everywhere" (seed: u64) {
  set_time_limit(5m)
  var rng = random.new(seed)
  serials: List<Text> = ["A", "B", "C", "D"]
  measured = serials + serials
  releases = List.filled_by(24, _ => (serials[rng.below(4)], 1 + rng.below(8)))
  expected = serials.map(lens => {
    first = 1 + (measured.find(lens) else panic("each lens was measured"))
    is_answered = releases.has((lens, first)) and releases.has((lens, first + 4))
    (lens, if is_answered { LensStatus.released } else { LensStatus.open })
  })

  with_upgrade(
    before_import_checks,
    () => {
      save_drifted_chain()
      for lens in measured { save(new_measurement(lens)) }
      for (lens, id) in releases { save(new_release(lens, id)) }
    },
    plant => {
      for (lens, status) in expected { expect plant.lens_status(lens) == status.name }
      for limit in 1..=4 {
        listed = plant.read_list("/doubtful-lenses", limit: limit)
        expect listed.map(each => (each.lens, each.status)) == expected
      }

      for status in LensStatus.all {
        kept = expected.filter(each => each.1 == status).map(each => each.0)
        expect plant.listed(status: status.name) == kept.join(" ")
        expect plant.manager.get("/doubtful-lenses/summary").int_at(status.name) == kept.size
      }
    },
  )
}

test "a stored lens with a bad serial number stays listed after an upgrade, and can be released" {
  serials = bad_serials + ["z"]
  with_upgrade(
    before_import_checks,
    () => {
      save_drifted_chain()
      for lens in serials { save(new_measurement(lens)) }
    },
    plant => {
      for status in ["", "open"] {
        expect plant.read_list("/doubtful-lenses", status, limit: 1).map(each => each.lens)
          == serials
      }

      for i, lens in bad_serials {
        expect plant.scrap(lens).status() == 400
        expect plant.inspector.get("/lens-status?lens={lens.percent_encode()}").status() == 400
        _ = created(plant.release(i + 1, up_to: 1))
      }

      expect plant.manager.get("/doubtful-lenses/summary").body
        == `{"lenses":8,"open":1,"failed":0,"cleared":0,"released":7,"scrapped":0}`
    },
  )
}
