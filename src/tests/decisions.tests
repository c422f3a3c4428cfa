// Scrapping a lens, releasing a doubt, and withdrawing either.
import keys { KeyChecks }
import tasks
import time
import server/scenarios
import /src/main { server_keys, with_server }
import ./helpers/factory { Factory, created, date, gauge_m, reference_a, refusal }

with scenarios
with Keys, KeyChecks = server_keys()

test "a release has to cover its doubt, and gives way to a larger drift or a failed retest" {
  with_server(() => {
    plant = Factory.with_recall(lenses: 4)
    expect refusal(plant.release(1, up_to: 0.0024)) == "409 too_small"
    expect refusal(plant.release(1, up_to: 0.002499)) == "409 too_small"
    _ = created(plant.release(1, up_to: 0.0025))
    expect plant.progress("L-1") == "released: 1 released"
    expect plant.progress("L-2") == "open: 2 open"

    of_m = plant.find_drift(gauge_m, 0.0001)
    expect plant.progress("L-1") == "open: 1 open"
    expect plant.withdraw_report(of_m).status() == 204
    expect plant.progress("L-1") == "released: 1 released"

    bad = plant.retest("L-1", 2.02)
    expect plant.progress("L-1") == "failed: 1 failed by {bad}"
    expect refusal(plant.release(bad, up_to: 1)) == "409 not_listed"
  })
}

test "a release outlasts its doubt, and counts again if the same drift is reported again" {
  with_server(() => {
    plant = Factory.with_recall()
    _ = created(plant.release(1, up_to: 0.0025))
    expect plant.withdraw_report(1).status() == 204
    expect plant.lens_status("L-1") == "not_listed"
    expect refusal(plant.manager.get("/drifts/1/checks")) == "409 withdrawn"

    _ = plant.find_drift(reference_a, 0.002)
    expect plant.progress("L-1") == "released: 1 released"
    _ = plant.find_drift(reference_a, 0.002001)
    expect plant.progress("L-1") == "open: 1 open"
  })
}

test "a doubtful retest is a doubt of its own, and releasing it doesn't answer the first" {
  with_server(() => {
    plant = Factory.with_recall()
    plant.pass_narrowly("L-1", date("03-03"))
    _ = created(plant.release(2, up_to: 0.0025))
    expect plant.progress("L-1") == "open: 1 open by 2, 2 released"
    _ = created(plant.release(1, up_to: 0.0025))
    expect plant.progress("L-1") == "released: 1 released by 2, 2 released"
  })
}

test "a scrapped lens stays listed, and takes no other decision" {
  with_server(() => {
    plant = Factory.with_recall(lenses: 4)
    scrap = created(plant.scrap("L-1"))
    expect plant.progress("L-1") == "scrapped: 1 open"
    good = plant.retest("L-1", 2)
    expect plant.progress("L-1") == "scrapped: 1 cleared by {good}"
    for reply in [
      plant.scrap("L-1"),
      plant.release(1, up_to: 1),
      plant.release(1, up_to: 0.0001),
      plant.release(good, up_to: 1),
    ] {
      expect refusal(reply) == "409 scrapped"
    }

    expect plant.withdraw_report(1).status() == 204
    expect plant.listed() == ""
    expect refusal(plant.scrap("L-1")) == "409 scrapped"
    expect refusal(plant.scrap("L-2")) == "409 not_listed"
    expect refusal(plant.release(2, up_to: 0.0001)) == "409 not_listed"
    expect plant.lens_status("L-1") == "scrapped" and plant.lens_status("L-2") == "not_listed"

    expect plant.withdraw_decision(scrap).status() == 204
    expect refusal(plant.withdraw_decision(scrap)) == "409 withdrawn"
    expect plant.lens_status("L-1") == "not_listed"
    expect plant.inspector.get("/decisions?lens=L-1").text_at("items.0.withdrawn_because")
      == "the wrong lens"
  })
}

test "a withdrawn decision stays on record, and only the others count" {
  with_server(() => {
    plant = Factory.with_recall(lenses: 4)
    large = created(plant.release(1, up_to: 0.003))
    small = created(plant.release(1, up_to: 0.0025))
    _ = plant.find_drift(gauge_m, 0.0001)
    scrap = created(plant.scrap("L-1"))
    expect plant.progress("L-1") == "scrapped: 1 released"

    path = "/decisions/{scrap}/withdrawal"
    expect plant.technician.post(path, `{"reason":"the wrong lens"}`).status() == 403
    expect plant.manager.post(path, `{"reason":" "}`).status() == 400
    expect plant.withdraw_decision(99).status() == 404
    expect tasks.map_index(2, _ => plant.withdraw_decision(scrap).status()).sorted() == [204, 409]
    expect refusal(plant.withdraw_decision(scrap)) == "409 withdrawn"
    expect plant.progress("L-1") == "released: 1 released"

    expect plant.withdraw_decision(large).status() == 204
    expect plant.progress("L-1") == "open: 1 open"
    _ = created(plant.scrap("L-1"))

    decisions = plant.inspector.get("/decisions?lens=L-1")
    expect decisions.int_at("items.size") == 4
    expect decisions.int_at("items.1.id") == small
    expect not decisions.json_at("items.1").contains("withdrawn")
    expect decisions.text_at("items.2.action") == "scrap"
    expect decisions.text_at("items.2.withdrawn_because") == "the wrong lens"
    expect decisions.int_at("items.2.withdrawn_by") == 4
    expect time.parse(decisions.text_at("items.2.withdrawn_at")) is not none
  })
}

test "a decision needs a reason, the fields of its action and no others, and a known lens" {
  with_server(() => {
    plant = Factory.with_recall(lenses: 4)

    // Each of these would get 404 if it were well formed.
    for body in [
      `{"action":"scrap","lens":"L-9","reason":" "}`,
      `{"action":"scrap","lens":"L-9","reason":"a\u0000b"}`,
      `{"action":"scrap","lens":"L-9"}`,
      `{"action":"scrap","lens":"","reason":"chipped"}`,
      `{"action":"scrap","lens":"L\u00009","reason":"chipped"}`,
      `{"action":"scrap","reason":"chipped"}`,
      `{"action":"scrap","lens":"L-9","up_to":1,"reason":"chipped"}`,
      `{"action":"scrap","lens":"L-9","measurement_id":9,"reason":"chipped"}`,
      `{"action":"release","measurement_id":9,"up_to":1,"reason":""}`,
      `{"action":"release","measurement_id":9,"reason":"agreed"}`,
      `{"action":"release","up_to":1,"reason":"agreed"}`,
      `{"action":"release","measurement_id":9,"up_to":1,"lens":"L-9","reason":"agreed"}`,
      `{"action":"rework","lens":"L-9","reason":"chipped"}`,
      `{"lens":"L-9","reason":"chipped"}`,
    ] {
      expect (body, plant.manager.post("/decisions", body).status()) == (body, 400)
    }

    for up_to in ["0", "-1", "0.0000001", "100000000.000001", "null"] {
      body = `{"action":"release","measurement_id":9,"up_to":?,"reason":"agreed"}`
      expect plant.manager.post("/decisions", body.replace("?", up_to)).status() == 400
    }

    expect plant.scrap("L-9").status() == 404 and plant.release(9, up_to: 1).status() == 404
    expect Factory { ..plant, manager: plant.technician }.scrap("L-1").status() == 403
    expect plant.manager.get("/decisions").body == `{"items":[]}`
    _ = created(plant.release(1, up_to: 100_000_000))
  })
}

test "a decision comes back as it was recorded, and any account can page through them" {
  with_server(() => {
    plant = Factory.with_recall(lenses: 4)
    (scrap, release) = (plant.scrap("L-2"), plant.release(1, up_to: 0.003))
    expect scrap.body
      == `{"id":1,"action":"scrap","lens":"L-2","reason":"chipped","recorded_by":4,"recorded_at":`
        + "{scrap.json_at("recorded_at")}}"
    expect release.body
      == `{"id":2,"action":"release","lens":"L-1","measurement_id":1,"up_to":0.003000,`
        + `"reason":"agreed","recorded_by":4,"recorded_at":`
        + "{release.json_at("recorded_at")}}"

    first = plant.inspector.get("/decisions?limit=1")
    expect first.json_at("items") == "[{scrap.body}]"
    for query in ["after={first.text_at("next")}", "lens=L-1"] {
      expect plant.technician.get("/decisions?{query}").json_at("items") == "[{release.body}]"
    }
  })
}

test "a retry doesn't record a decision twice, even if a reply is lost" {
  with_server(() => {
    var plant = Factory.with_recall(lenses: 4)
    plant.manager = plant.manager.with_header("idempotency-key", "k")
    _ = simulate(only: [:lost_reply], () => plant.scrap("L-1"))
    _ = created(plant.scrap("L-1"))
    expect plant.inspector.get("/decisions").int_at("items.size") == 1
  })
}

test "when scraps of one lens race, only one is saved" {
  with_server(() => {
    plant = Factory.with_recall(lenses: 4)
    replies = simulate(only: [], () => tasks.map_index(3, _ => plant.scrap("L-1")))
    refused = replies.filter(reply => reply.status() != 201)
    expect refused.map(reply => refusal(reply)) == ["409 scrapped", "409 scrapped"]
    expect plant.inspector.get("/decisions").int_at("items.size") == 1
  })
}

test "a withdrawal's reason is only refused for a NUL if there's something to withdraw" {
  with_server(() => {
    plant = Factory.with_recall()
    _ = created(plant.scrap("L-1"))
    for path in ["/decisions", "/drifts"] {
      expect plant.manager.post("{path}/9/withdrawal", `{"reason":" "}`).status() == 400
      expect plant.manager.post("{path}/9/withdrawal", `{"reason":"a\u0000b"}`).status() == 404
      expect plant.manager.post("{path}/1/withdrawal", `{"reason":"a\u0000b"}`).status() == 400
    }
  })
}
