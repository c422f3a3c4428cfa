// The people in a test's factory, and the requests that they send.
import json
import server/scenarios { Reply, TestClient, as_user }

pub const admin_token: Str = "the admin's token for tests"

fn with_token(name: Str, token: Str) -> TestClient {
  as_user(name).with_header("authorization", "Bearer {token}")
}

pub fn admin() -> TestClient { with_token("admin", admin_token) }

pub fn hire(role: Str) -> TestClient {
  body = json.object().put("name", role).put("role", role).finish()
  id = admin().post("/accounts", body).int_at("id")
  with_token(role, admin().post("/accounts/{id}/token", "").text_at("token"))
}

// Returns the id of what a request has added.
pub fn created(reply: Reply) -> Int {
  expect reply.status() == 201
  reply.int_at("id")
}

pub fn refusal(reply: Reply) -> Text { "{reply.status()} {reply.text_at("code")}" }

pub data Factory { technician: TestClient, inspector: TestClient, manager: TestClient }

pub fn Factory.new() -> Factory {
  Factory {
    technician: hire("technician"),
    inspector: hire("inspector"),
    manager: hire("quality_manager"),
  }
}

pub fn Factory.add_gauge(self, name: Str, tier: Int, unit: Str = "mm") -> Reply {
  body = json.object().put("name", name).put("unit", unit).put("tier", tier)
  @technician.post("/gauges", body.finish())
}
