// These tests run the real server beside an empty database, on a simulated network and clock.
import keys { FakeKeys }
import server/db { Schema }
import server/scenarios { anonymous }
import server/test_db
import ./factory { Factory, admin, admin_token, created, hire, refusal }

with scenarios

// The test database accepts any client, so its password is empty.
with Keys, KeyChecks =
  FakeKeys.with_keys([("DATABASE_URL", "".bytes), ("ADMIN_TOKEN", admin_token.bytes)])

fn with_server(scene: fn()) { test_db.run(main, database.Migrations.steps, scene) }

// ## Accounts and gauges

test "only an admin hands out tokens, and a new token ends the last one" {
  with_server(() => {
    manager = hire("quality_manager")
    expect manager.get("/gauges").status() == 200 and anonymous().get("/gauges").status() == 401
    expect manager.post("/accounts/2/token", "").status() == 403
    expect admin().post("/accounts/2/token", "").status() == 201
    expect manager.get("/gauges").status() == 401
  })
}

test "a technician registers each gauge once" {
  with_server(() => {
    plant = Factory()
    _ = created(plant.add_gauge("blocks", 0))
    expect refusal(plant.add_gauge("blocks", 1)) == "409 name_taken"
    for name in ["", "blocks ", "a\u{0}b"] { expect plant.add_gauge(name, 1).status() == 400 }
    for tier in [-1, 100] { expect plant.add_gauge("probe", tier).status() == 400 }
    expect plant.inspector.post("/gauges", `{"name":"probe","unit":"mm","tier":1}`).status() == 403
    expect plant.inspector.get("/gauges").json_at("items")
      == `[{"id":1,"name":"blocks","unit":"mm","tier":0}]`
  })
}
