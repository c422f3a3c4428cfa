// The server agrees with the plain model in helpers/model.tests, over random histories.
// Each step is dated up to a few ticks before `now`, so that there are ties and late entries.
import json
import keys { KeyChecks }
import random
import server/db
import server/row_ids { Id }
import server/scenarios
import server/test_db
import /src/calibrations
import /src/chains
import /src/drifts
import /src/recall/lenses { DoubtfulLens }
import /src/quantities { Quantity }
import /src/recall/status { LensStatus }
import /src/main { server_keys, with_server }
import ./helpers/factory { Factory, created, day, first_certificate, reference, refusal }
import ./helpers/model { Model }

with scenarios
with Keys, KeyChecks = server_keys()

// Round numbers often tie. Ragged ones use every decimal place, and come in all sizes.
type Numbers = round | ragged
data Dice { rng: random.Rng, numbers: Numbers }

fn Dice.below(edit self, limit: Int) -> Int { @rng.below(limit) }

// Returns an amount above zero, in millionths. A round one is 0.05 times 1 to `steps`.
fn Dice.amount(edit self, steps: Int = 1) -> Int {
  match @numbers {
    :round => 50_000 * (1 + @below(steps))
    :ragged => {
      digits = @below(9)
      1 + @below(10.pow(digits))
    }
  }
}

// Returns a lower limit, a value and an upper limit. Ragged limits may be negative, or equal.
fn Dice.reading(edit self) -> (Int, Int, Int) {
  if @numbers == :round {
    return (9_000_000, 8_900_000 + 50_000 * @below(45), 11_000_000)
  }

  lower = @below(199_000_000_000_000) - 99_500_000_000_000
  upper = lower + @amount() - 1
  margin = @amount() - 2
  (lower, if @below(2) == 0 { lower + margin } else { upper - margin }, upper)
}

// The same steps, taken on the server and in the model. The model counts time in ticks.
data History { plant: Factory, plain: Model, dice: Dice, tick: Duration }

fn History.new(seed: u64, tick: Duration, numbers: Numbers = :round) -> History {
  History { plant: Factory(), plain: Model {}, dice: Dice { rng: random.new(seed), numbers }, tick }
}

fn History.time(self, ticks: Int) -> Moment { day(0) + @tick * ticks }

fn History.add_gauge(self, gauge: Int) {
  _ = created(@plant.add_gauge("G{gauge}", model.tier_of(gauge)))
}

fn History.random_calibration(edit self, gauge: Int, now: Int, longest: Int = 60) {
  better_gauges = 2 * model.tier_of(gauge)
  check = model.Check {
    gauge,
    master: if better_gauges > 0 { some(1 + @dice.below(better_gauges)) } else { none },
    uncertainty: @dice.amount(steps: 3),
    from: now - @dice.below(4),
    until: now + 1 + @dice.below(longest),
  }

  @calibrate(check)
}

fn History.calibrate(edit self, check: model.Check) {
  uncertainty = Quantity.units(check.uncertainty)
  (from, until) = (@time(check.from), @time(check.until))
  reply = match check.master {
    some(against) => @plant.check(check.gauge, against, uncertainty, from, until)
    none => @plant.certify(check.gauge, uncertainty, from, until)
  }

  if @plain.accepts(check) {
    @plain.checks[created(reply)] = check
  } else {
    expect reply.status() == 409
  }
}

fn History.record(edit self, reading: model.Reading) {
  (lower, upper) = (Quantity.units(reading.lower), Quantity.units(reading.upper))
  (value, on) = (Quantity.units(reading.value), @time(reading.on))
  reply = @plant.measure(reading.lens, value, on, reading.gauge, lower, upper, reading.feature)
  if @plain.in_force(reading.gauge, reading.on) is none {
    expect reply.status() == 409
  } else {
    @plain.record(created(reply), reading)
  }
}

fn History.random_measurement(edit self, gauge: Int, now: Int) {
  lens = "L{@dice.below(12)}"
  (lower, value, upper) = @dice.reading()
  @record(model.Reading { lens, gauge, value, lower, upper, on: now - @dice.below(6) })
}

// Measures one lens that's only just safe, and one that's a millionth nearer to its limit.
fn History.measure_at_edge(edit self, gauge: Int, on: Int) {
  if @plain.in_force(gauge, on) is none { return }

  safe = @plain.uncertainty(gauge, on) + @plain.drift(gauge, on)
  (lower, upper) = (-safe - @dice.amount(), safe + @dice.amount())
  for margin in [safe, safe - 1] {
    value = if @dice.below(2) == 0 { lower + margin } else { upper - margin }
    @record(model.Reading { lens: "L{@dice.below(12)}", gauge, value, lower, upper, on })
  }
}

fn History.random_drift(edit self, gauge: Int, now: Int) {
  (amount, found) = (@dice.amount(steps: 8), now - @dice.below(10))
  since = found - 1 - @dice.below(20)
  id = created(@plant.report_drift(gauge, Quantity.units(amount), @time(since), @time(found)))
  if @dice.below(5) == 0 {
    expect @plant.withdraw_report(id).status() == 204
  } else {
    @plain.findings[id] = model.Finding { gauge, amount, since, found }
  }
}

fn Factory.doubts(self, path: Str) -> List<model.Doubt> {
  lenses = @read_list(path)
  expect Set.of(lenses.map(listed => listed.lens)).size == lenses.size
  lenses.flat_map(listed => listed.doubts.map(why => {
    (
      copy listed.lens,
      why.measurement.id.value,
      why.uncertainty.units,
      why.drift.units,
      why.calibration_id.value,
    )
  }))
}

// A calibration too many, or too late an end, would change no answer, but every page would pay.
fn History.expect_same_reach(self) {
  with db.Pool = db.new_pool(), db.Db = test_db.of_scene() {
    reach = db.snapshot(tx => drifts.reach_of_all(edit tx))
    expect reach.map(reached => reached.id.value) == @plain.spoiled_checks(@plain.findings.values())
    for reached in reach {
      check = @plain.checks[reached.id.value]
      expect @time(@plain.end_of(check)) <= reached.until <= @time(@plain.due(check))
      expect @time(@plain.last_use(check)) < reached.until

      // It ends when a later one in reach begins, or after the readings that came before that.
      for other in reach.map(each => @plain.checks[each.id.value]) {
        if other.gauge == check.gauge and other.from > check.from {
          expect reached.until <= @time(other.from)
            or @plain.read_before(other).any(on => reached.until <= @time(on) + 1us)
        }
      }
    }
  }
}

fn History.expect_same_answers(self) {
  @expect_same_reach()
  @plant.expect_same_in_batches()
  expect @plant.doubts("/doubtful-lenses") == @plain.doubts(@plain.findings.values())
  for id, finding in @plain.findings {
    expect @plant.doubts("/drifts/{id}/lenses") == @plain.doubts([finding])
    expect @plant.affected_checks(id).map(check => check.value) == @plain.affected_checks(finding)
  }

  for id, reading in @plain.readings {
    chain =
      json.decode<List<chains.Calibration>>(@plant.manager.get("/measurements/{id}/chain").body)
    expect chain.map(link => (link.gauge_id.value, link.valid_from, link.total_uncertainty.units))
      == @plain.when_recorded(id)
        .chain(reading.gauge, reading.on)
        .map(((gauge, from, total)) => (gauge, @time(from), total))
  }
}

fn compare_with_model(seed: u64, numbers: Numbers, tick: Duration) {
  with_server(() => {
    var history = History(seed, tick, numbers)
    for gauge in 1..=model.gauge_count { history.add_gauge(gauge) }

    for step in 0..150 {
      (gauge, now) = (1 + history.dice.below(model.gauge_count), step / 3)
      match history.dice.below(15) {
        0 => history.random_drift(gauge, now)
        1..=6 => history.random_calibration(gauge, now)
        else => history.random_measurement(gauge, now)
      }
    }

    // Try the edge of doubt on both sides of where each drift began, and here and there.
    for finding in history.plain.findings.values() {
      for on in [finding.since - 1, finding.since] { history.measure_at_edge(finding.gauge, on) }

      (gauge, on) = (1 + history.dice.below(model.gauge_count), history.dice.below(50))
      history.measure_at_edge(gauge, on)
    }

    history.expect_same_answers()
  })
}

test "the server agrees with a plain model over seven busy weeks" {
  set_time_limit(5m)
  compare_with_model(u64(each(0..20)), :round, tick: 24h)
}

test "the server agrees with a plain model to the microsecond and the millionth" (seed: u64) {
  set_time_limit(5m)
  for tick in [1us, 7h + 1us] { compare_with_model(seed, :ragged, tick) }
}

// Returns the path of each list with the id of each measurement on it.
fn History.everything_listed(self) -> Set<(Text, Int)> {
  var paths: List<Text> = ["/doubtful-lenses"]
  for id in @plain.findings.keys() { paths.push("/drifts/{id}/lenses") }

  var listed = Set<(Text, Int)>()
  for path in paths {
    for lens in json.decode<db.Page<DoubtfulLens>>(@plant.manager.get(path).body).items {
      for why in lens.doubts { listed.add((copy path, why.measurement.id.value)) }
    }
  }

  listed
}

// A few gauges are in constant use, and their calibrations are entered up to 15 ticks late.
test "late calibrations are judged as in the model, and take nothing off a list" (seed: u64) {
  set_time_limit(5m)
  with_server(() => {
    var history = History(seed, tick: 1us)
    for gauge in 1..=5 { history.add_gauge(gauge) }

    for gauge in 1..=5 { history.random_calibration(gauge, 4 * gauge - 20) }

    for step in 0..100 {
      (gauge, now) = ([1, 2, 3, 3, 4, 5, 5, 5][history.dice.below(8)], step / 3)
      match history.dice.below(12) {
        0 => history.random_drift(gauge, now + 5)
        1..=4 => {
          before = history.everything_listed()
          history.random_calibration(gauge, now - history.dice.below(13))
          expect history.everything_listed().has_all(before)
        }
        else => history.random_measurement(gauge, now)
      }
    }

    history.expect_same_answers()
  })
}

// Most readings of a lens have the same feature and limits, so that they're retests of each other.
// Many are at the edge of doubt, or a millionth inside it.
fn History.random_retest(edit self, gauge: Int, now: Int) {
  on = now - @dice.below(4)
  if @plain.in_force(gauge, on) is none { return }

  safe = @plain.uncertainty(gauge, on) + @plain.drift(gauge, on)
  margin = [-1, 0, safe - 1, safe - 1, safe, safe, 5_000_000][@dice.below(7)]
  (lower, upper) = (-10_000_000 - @dice.below(12) / 11, 10_000_000 + @dice.below(12) / 11)
  @record(model.Reading {
    lens: "L{@dice.below(6)}",
    feature: if @dice.below(6) == 0 { "diameter" } else { "thickness" },
    gauge,
    value: if @dice.below(2) == 0 { lower + margin } else { upper - margin },
    lower,
    upper,
    on,
  })
}

// Scraps, releases or withdraws. A release is just enough, a millionth short, or has room to spare.
fn History.random_decision(edit self) {
  doubtful = @plain.readings.keys().filter(id => @plain.doubt_size(id) is not none)
  choices = if @dice.below(5) == 0 { @plain.readings.keys() } else { doubtful }
  id = @dice.rng.choice(choices) else return
  up_to = (@plain.doubt_size(id) else 2) + [-1, 0, 0, 100_000][@dice.below(4)]
  decision: model.Decision = match @dice.below(8) {
    0 => {
      standing = @dice.rng.choice(@plain.decisions.keys()) else return
      expect @plant.withdraw_decision(standing).status() == 204
      _ = @plain.decisions.swap_remove(standing)
      return
    }
    1 => :scrap(@plain.readings[id].lens)
    else => :release(id, up_to)
  }

  reply = match decision {
    :scrap(lens) => @plant.scrap(lens)
    :release(_, _) => @plant.release(id, Quantity.units(up_to))
  }

  match @plain.refusal(decision) {
    some(code) => expect refusal(reply) == "409 {code}"
    none => @plain.decisions[created(reply)] = decision
  }
}

fn History.expect_same_statuses(self, list: Str, summary: Str) {
  lenses = @plant.read_list(list)
  for listed in lenses {
    expect listed.status.name == @plain.lens_status(listed.lens)
    for why in listed.doubts {
      id = why.measurement.id.value
      expect @plain.doubt_status(id) == some(copy why.status.name)
      expect @plain.retest(id) == why.retest_id?.value
    }
  }

  counts = @plant.manager.get(summary)
  expect counts.int_at("lenses") == lenses.size
  for status in LensStatus.all {
    kept = lenses.filter(listed => listed.status == status)
    expect @plant.read_list(list, status.name) == kept and counts.int_at(status.name) == kept.size
  }
}

test "statuses are as in the model, and no retest or decision takes a lens off a list" (seed: u64) {
  set_time_limit(5m)
  with_server(() => {
    var history = History(seed, tick: 1us)
    for gauge in 1..=4 {
      history.add_gauge(gauge)
      history.random_calibration(gauge, 4 * gauge - 20)
    }

    inches = created(history.plant.add_gauge("G5", 0, "in"))
    history.plain.in_inches.add(inches)
    history.calibrate(model.Check {
      gauge: inches,
      master: none,
      uncertainty: 50_000,
      from: -10,
      until: 365,
    })

    history.random_drift(3, 10)
    var before = Set<(Text, Int)>()
    for step in 0..60 {
      (gauge, now) = ([1, 2, 3, 3, 3, 4, 4, inches][history.dice.below(8)], step / 3)
      match history.dice.below(20) {
        0 => history.random_drift(gauge, now + 5)
        1..=2 => history.random_calibration(3 + history.dice.below(2), now - 3)
        3..=7 => history.random_decision()
        else => history.random_retest(gauge, now)
      }

      after = history.everything_listed()
      expect after.has_all(before)
      before = after

      if step % 10 == 9 {
        for lens in Set.of(history.plain.readings.map((_, reading) => copy reading.lens)) {
          expect history.plant.lens_status(lens) == history.plain.lens_status(lens)
        }
      }
    }

    history.expect_same_answers()
    history.expect_same_statuses("/doubtful-lenses", "/doubtful-lenses/summary")
    for id in history.plain.findings.keys() {
      history.expect_same_statuses("/drifts/{id}/lenses", "/drifts/{id}/summary")
    }
  })
}

// Most are for a gauge's latest check, and end soon. The rest end near the limit of 30 days.
fn History.random_extension(edit self, gauge: Int, now: Int) {
  ids = @plain.checks.keys().filter(id => @plain.checks[id].gauge == gauge)
  id = @dice.rng.choice(ids.last_items(if @dice.below(4) == 0 { 3 } else { 1 })) else return
  check = @plain.checks[id]
  extension = model.Extension {
    check,
    granted: now - @dice.below(4),
    until: if @dice.below(5) == 0 {
      check.until + 29 + @dice.below(3)
    } else {
      now - 2 + @dice.below(9)
    },
  }

  @try_extension(id, extension)
}

fn History.try_extension(edit self, id: Int, extension: model.Extension) {
  reply = @plant.extend(Id(id), @time(extension.granted), @time(extension.until))
  match @plain.extension_refusal(extension, ticks_in_30_days: 720h.micros() / @tick.micros()) {
    some(answer) => expect refusal(reply) == answer
    none => {
      _ = created(reply)
      @plain.extensions.push(extension)
    }
  }
}

// Calibrations are short, so many run out, and are extended in time, afterward or not at all.
test "gauges are used and judged under extensions as in the model" (seed: u64) {
  set_time_limit(5m)
  tick = each(1us, 24h)
  with_server(() => {
    var history = History(seed, tick)
    for gauge in 1..=5 {
      history.add_gauge(gauge)
      history.random_calibration(gauge, gauge - 5, longest: 8)
    }

    for step in 0..160 {
      (gauge, now) = (1 + history.dice.below(5), step / 4)
      match history.dice.below(16) {
        0 => history.random_drift(gauge, now + 12)
        1..=3 => history.random_calibration(gauge, now, longest: 4)
        4..=7 => history.random_extension(gauge, now)
        else => history.random_measurement(gauge, now)
      }
    }

    history.expect_same_answers()
    history.expect_same_statuses("/doubtful-lenses", "/doubtful-lenses/summary")
    for gauge in 1..=5 {
      reply = history.plant.inspector.get("/gauges/{gauge}/calibrations")
      for shown in json.decode<db.Page<calibrations.ShownCalibration>>(reply.body).items {
        check = history.plain.checks[shown.calibration.value.id.value]
        is_extended = history.plain.extensions.any(each => each.check == check)
        expect shown.extended_until
          == if is_extended { some(history.time(history.plain.due(check))) } else { none }
      }
    }
  })
}

// They come in any order, and overlap, touch or leave gaps. Some end before they begin.
test "whatever was entered before, an extension leaves its gauge in force for its whole period" (
  seed: u64,
) {
  set_time_limit(5m)
  with_server(() => {
    var history = History(seed, tick: 1us)
    _ = created(history.plant.add_gauge("blocks", 0))
    check = model.Check { gauge: reference, master: none, uncertainty: 3000, from: 0, until: 5 }
    history.calibrate(check)

    for _ in 0..25 {
      granted = history.dice.below(20)
      until = granted - 1 + history.dice.below(7)
      history.try_extension(first_certificate.value, model.Extension { check, granted, until })
      for on in granted..until {
        path = "/gauges/{reference}/chain?at={history.time(on)}"
        expect history.plant.inspector.get(path).status() == 200
      }
    }
  })
}
