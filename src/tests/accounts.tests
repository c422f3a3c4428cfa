// Accounts, and the tokens that sign in as them.
import json
import keys { KeyChecks }
import server/scenarios { TestClient, anonymous }
import /src/access { Role }
import /src/main { server_keys, with_server }
import ./helpers/factory { Factory, admin, hire, refusal, with_token }
import ./helpers/statements { save }

with scenarios
with Keys, KeyChecks = server_keys()

test "only an admin hands out tokens, and a new token ends the last one" {
  with_server(() => {
    manager = hire("quality_manager")
    expect manager.get("/gauges").status() == 200 and anonymous().get("/gauges").status() == 401
    expect manager.post("/accounts/2/token", "").status() == 403
    expect admin().post("/accounts/2/token", "").status() == 201
    expect manager.get("/gauges").status() == 401
  })
}

// Gives an account a token, as an earlier version of the server may have done.
fn store_token(account: Int, token: Str) {
  save("update account set token_hash = sha256(convert_to({token}, 'UTF8')) where id = {account}")
}

test "only ADMIN_TOKEN signs in as account 1" {
  with_server(() => {
    store_token(1, "issued earlier")
    expect with_token("former admin", "issued earlier").get("/gauges").status() == 401
    expect refusal(admin().post("/accounts/1/token", "")) == "409 built_in"
    expect admin().get("/accounts").status() == 200
  })
}

test "changing ADMIN_TOKEN, and the token of each other account, shuts everyone out" {
  was_issued_earlier = each(false, true)
  with_server(() => {
    var everyone: List<TestClient> = [admin()]
    for role in Role.all { everyone.push(hire(role.name)) }
    accounts = json.parse(admin().get("/accounts").body)
    ids = accounts.at("items").items().map(account => account.at("id").int())

    // Try to get a token for every account.
    for id in ids {
      if was_issued_earlier {
        store_token(id, "token {id}")
        everyone.push(with_token("account {id}", "token {id}"))
      } else if json.parse(admin().post("/accounts/{id}/token", "").body).at("token").opt_text()
          is some(token) {
        everyone.push(with_token("account {id}", token))
      }
    }

    expect everyone[everyone.size - 1].get("/gauges").status() == 200

    Keys.put("ADMIN_TOKEN", "the next admin's token".bytes)
    scenarios.start([])
    for id in ids[1..] {
      reply = with_token("next admin", "the next admin's token").post("/accounts/{id}/token", "")
      expect reply.status() == 201
    }

    for client in everyone { expect client.get("/gauges").status() == 401 }
  })
}

test "only an admin pages through the accounts, and sees no token or hash" {
  with_server(() => {
    plant = Factory()
    first = admin().get("/accounts?limit=3")
    expect first.json_at("items")
      == `[{"id":1,"name":"admin","role":"admin"},{"id":2,"name":"technician","role":"technician"},`
        + `{"id":3,"name":"inspector","role":"inspector"}]`
    expect admin().get("/accounts?after={first.text_at("next")}").body
      == `{"items":[{"id":4,"name":"quality_manager","role":"quality_manager"}]}`
    for other in [plant.technician, plant.inspector, plant.manager] {
      expect other.get("/accounts").status() == 403
    }
  })
}
