// How a test runs the real server beside an empty database, on a simulated network and clock, and
// the tests that cover all of it. Each subject's tests are in a file of their own in tests/.
import keys { FakeKeys, KeyChecks }
import server/access_test { Customer }
import server/db { Schema }
import server/request_search
import server/scenarios { anonymous }
import server/test_db
import ./database
import ./tests/helpers/factory { Factory, admin, admin_token, calibrated, created, day }

with scenarios
with Keys, KeyChecks = server_keys()

// The test database accepts any client, so its password is empty.
pub fn server_keys() -> FakeKeys {
  FakeKeys.with_keys([("DATABASE_URL", "".bytes), ("ADMIN_TOKEN", admin_token.bytes)])
}

pub fn with_server(scene: fn()) { test_db.run(main, database.Migrations.steps, scene) }

// Starts the server on a database that had only run `old_steps`, and that `add_rows` then filled.
pub fn with_upgrade(old_steps: [db.Step], add_rows: fn(), scene: fn(Factory)) {
  test_db.run(main, old_steps, autostart: false, () => {
    add_rows()
    scenarios.start([])
    expect scenarios.becomes_true(10s, () => anonymous().get("/healthz").end is :status(200))
    scene(Factory())
  })
}

// ## Starting

test "the server won't start without an ADMIN_TOKEN of at least 16 bytes"
    with Keys, KeyChecks = FakeKeys.with_keys([("DATABASE_URL", "".bytes)]) {
  test_db.run(main, database.Migrations.steps, autostart: false, () => {
    unset = scenarios.run_command("")
    Keys.put("ADMIN_TOKEN", "x".repeat(15).bytes)
    for ended in [unset, scenarios.run_command("")] {
      expect ended.exit_code == 2 and ended.stderr.contains("ADMIN_TOKEN")
    }
  })
}

// ## Every route

// Everyone works on the one register, so what's tested is the roles.
fn set_up_staff(name: Str) -> Customer {
  plant = Factory()
  standard = created(plant.add_gauge("{name}'s standard", 0))
  gauge = created(plant.add_gauge("{name}'s gauge", 1))
  _ = created(plant.certify(standard, 0.003, from: day(0)))
  check = calibrated(plant.check(gauge, standard, 0.004, from: day(1)))
  _ = created(plant.extend(check, granted: day(5), until: day(370)))
  narrow = created(plant.measure("{name}'s lens", 10.95, on: day(5), gauge: gauge))
  _ = created(plant.report_drift(standard, 0.1, since: day(0), found: day(10)))
  _ = created(plant.release(narrow, up_to: 1))
  expect plant.lens_status("{name}'s lens") == "released"

  Customer {
    people: [plant.manager, plant.technician, plant.inspector],
    staff: [admin()],
    staff_only: ["/accounts/*"],
    refused: [
      (
        plant.manager,
        "POST /* except /drifts/:id/withdrawal /decisions/* /calibrations/:id/extensions",
      ),
      (plant.technician, "POST /* except /gauges/* /drifts"),
      (plant.inspector, "POST /* except /measurements"),
      (admin(), "POST /* except /accounts/*"),
      (plant.technician, "/doubtful-lenses/*"),
      (plant.technician, "/drifts/:id/summary"),
      (plant.technician, "/drifts/:id/lenses"),
      (plant.inspector, "/doubtful-lenses/*"),
      (plant.inspector, "/drifts/:id/summary"),
      (plant.inspector, "/drifts/:id/lenses"),
    ],
  }
}

test "each role is kept to its own routes" {
  set_time_limit(5m)
  access_test.run(with_server, set_up_staff, [:shared("/*")])
}

test "no request panics or breaks a rule of the database" (seed: request_search.Seed) {
  set_time_limit(5m)
  request_search.run(with_server, seed, set_up_staff)
}
