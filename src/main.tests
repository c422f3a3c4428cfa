// How a test runs the real server beside an empty database, on a simulated network and clock, and
// the tests that cover all of it. Each subject's tests are in a file of their own in tests/.
import json
import keys { FakeKeys, KeyChecks }
import random
import sql
import tasks
import server/access_test { Customer }
import server/db { Schema }
import server/request_search
import server/row_ids { Id }
import server/scenarios { anonymous }
import server/test_db
import ./calibrations
import ./chains
import ./database
import ./drifts
import ./lenses { DoubtfulLens }
import ./quantities { Quantity, StatedError }
import ./status { LensStatus }
import ./tests/helpers/factory {
  Factory, admin, admin_token, calibrated, check_of_master, check_of_probe, created, date, day,
  first_certificate, master, probe, reference, refusal,
}
import ./tests/helpers/model { Model }
import ./tests/helpers/statements {
  new_certificate, new_check, new_extension, new_measurement, new_release, outcome, outcome_of,
  outcome_together,
}

with scenarios
with Keys, KeyChecks = server_keys()

// The test database accepts any client, so its password is empty.
pub fn server_keys() -> FakeKeys {
  FakeKeys.with_keys([("DATABASE_URL", "".bytes), ("ADMIN_TOKEN", admin_token.bytes)])
}

pub fn with_server(scene: fn()) { test_db.run(main, database.Migrations.steps, scene) }

// Starts the server on a database that had only run `old_steps`, and that `add_rows` then filled.
pub fn with_upgrade(old_steps: [db.Step], add_rows: fn(), scene: fn(Factory)) {
  test_db.run(main, old_steps, autostart: false, () => {
    add_rows()
    scenarios.start([])
    expect scenarios.becomes_true(10s, () => anonymous().get("/healthz").end is :status(200))
    scene(Factory())
  })
}

// ## What the database refuses by itself

// Leaves a row in every table. Nothing refers to calibration 3, measurement 1, or the second report
// or decision.
fn fill_register() -> Factory {
  plant = Factory.with_chain()
  _ = created(plant.measure("A", 10, on: day(5), gauge: master))
  for _ in 0..2 {
    _ = created(plant.report_drift(master, 0.1, since: day(5), found: day(10)))
  }

  expect plant.withdraw_report(1).status() == 204
  _ = created(
    plant.release(created(plant.measure("B", 10.95, on: day(5), gauge: master)), up_to: 1)
  )
  expect plant.withdraw_decision(1).status() == 204
  _ = created(plant.scrap("B"))
  _ = created(plant.extend(check_of_master, granted: day(5), until: day(370)))
  plant
}

test "no statement changes what's recorded" {
  with_server(() => {
    _ = fill_register()
    expect outcome("update account set name = 'ann' where id = 2") == "saved"
    expect outcome("update gauge set tier = 9 where id = 2") == "gauge_is_final"
    expect outcome("update calibration set total_uncertainty = 1 where id = 3")
      == "calibration_is_final"
    expect outcome("update measurement set value = 9.5 where id = 1") == "measurement_is_final"
    expect outcome("update drift set amount = 0.01 where id = 1") == "drift_is_final"
    expect outcome("update withdrawal set drift_id = 2") == "withdrawal_is_final"
    expect outcome("update withdrawal set withdrawn_because = 'no'") == "withdrawal_is_final"
    expect outcome("update decision set up_to = 2 where id = 1") == "decision_is_final"
    expect outcome("update decision_withdrawal set decision_id = 2")
      == "decision_withdrawal_is_final"
    expect outcome("update extension set valid_until = {day(371)}") == "extension_is_final"
    expect outcome("update extension set reason = 'no'") == "extension_is_final"
    expect outcome("""
      insert into measurement (id, lens, feature, gauge_id, calibration_id, taken_at, value,
        lower_limit, upper_limit, recorded_by)
      values (1, 'A', 'thickness', 2, 2, {day(5)}, 9.5, 9, 11, 1)
      on conflict (id) do update set value = excluded.value
      """)
      == "measurement_is_final"
  })
}

test "no statement removes what's recorded, or empties a table" {
  with_server(() => {
    _ = fill_register()
    expect outcome("delete from calibration where id = 3") == "calibration_is_kept"
    expect outcome("delete from measurement where id = 1") == "measurement_is_kept"
    expect outcome("delete from measurement") == "a foreign key"
    expect outcome("delete from decision where id = 2") == "decision_is_kept"
    expect outcome("delete from decision where id = 1") == "a foreign key"
    expect outcome("delete from decision_withdrawal") == "decision_withdrawal_is_kept"
    expect outcome("delete from extension") == "extension_is_kept"
    expect outcome("delete from drift where id = 2") == "drift_is_kept"
    expect outcome("delete from withdrawal") == "withdrawal_is_kept"
    expect outcome("delete from gauge where id = 3") == "a foreign key"
    expect outcome("delete from account where id = 3") == "a foreign key"

    cannot_truncate = "error 55000"
    is_referred_to = "error 0A000"
    expect outcome("truncate measurement") == is_referred_to
    expect outcome("truncate measurement cascade") == cannot_truncate
    expect outcome("truncate decision") == is_referred_to
    expect outcome("truncate decision cascade") == cannot_truncate
    expect outcome("truncate decision_withdrawal") == cannot_truncate
    expect outcome("truncate extension") == cannot_truncate
    expect outcome("truncate withdrawal") == cannot_truncate
    expect outcome("truncate calibration cascade") == cannot_truncate
    expect outcome("truncate drift cascade") == cannot_truncate
    expect outcome("truncate gauge cascade") == cannot_truncate
    expect outcome("truncate account cascade") == cannot_truncate
  })
}

test "no statement shortens a calibration, or extends it by over 720 hours in any time zone" {
  with_server(() => {
    plant = Factory.with_extension()
    (due, refused) = (date("03-01"), "extension_is_within_30_days")
    for until in [due - 1us, due, due + 720h + 1us] {
      expect outcome(new_extension(check_of_master, due, until)) == refused
    }

    // The clocks there go forward on 29 March.
    expect outcome_together([
      "select set_config('timezone', 'Europe/Berlin', true)",
      new_extension(check_of_master, due, due + 720h),
    ]) == "saved"
  })
}

test "no statement adds a calibration that breaks its chain or shrinks the uncertainty" {
  with_server(() => {
    plant = Factory.with_chain()
    twin = created(plant.add_gauge("twin", 1))
    focimeter = created(plant.add_gauge("focimeter", 2, "dioptre"))

    expect outcome(new_check(probe, check_of_master, from: day(5), total: 0.004999))
      == "calibration_total_is_accumulated"

    refused = "calibration_leads_to_a_certificate"
    expect outcome(new_check(master, check_of_probe, from: day(5))) == refused
    for gauge in [twin, focimeter] {
      expect outcome(new_check(gauge, check_of_master, from: day(5))) == refused
    }

    expect outcome(new_check(probe, check_of_master, from: day(365))) == refused
    expect outcome(new_certificate(master, from: day(5))) == refused
    expect outcome(new_check(probe, check_of_master, from: day(5))) == "saved"
    expect outcome(new_certificate(reference, from: day(5))) == "saved"
  })
}

test "no statement stores a total below the root of the sum of squares" {
  with_server(() => {
    plant = Factory()
    for tier in 0..2 { _ = created(plant.add_gauge("G{tier}", tier)) }
    _ = created(plant.certify(reference, 0.0003, from: day(0)))
    too_small: List<Quantity> = [0.0004, 0.000499]
    for total in too_small {
      expect outcome(new_check(master, first_certificate, from: day(1), own: 0.0004, total: total))
        == "calibration_total_is_accumulated"
    }

    expect outcome(new_check(master, first_certificate, from: day(1), own: 0.0004, total: 0.0005))
      == "saved"
    expect outcome(new_check(master, first_certificate, from: day(2), own: 0.0004, total: 0.0006))
      == "saved"
  })
}

test "the least total that the database takes is the one that the server works out" (
  certified: StatedError,
  master_own: StatedError,
  own: StatedError,
) {
  with_server(() => {
    plant = Factory()
    for tier in 0..3 { _ = created(plant.add_gauge("G{tier}", tier)) }
    _ = created(plant.certify(reference, certified, from: day(0)))
    _ = created(plant.check(master, reference, master_own, from: day(1)))

    least = quantities.accumulate(quantities.accumulate(certified, master_own), own)
    expect outcome(
      new_check(probe, check_of_master, from: day(2), own: own, total: least - 0.000001)
    ) == "calibration_total_is_accumulated"
    expect outcome(new_check(probe, check_of_master, from: day(2), own: own, total: least))
      == "saved"
  })
}

test "no statement dates a calibration before its gauge's last check, or ends one before a reading" {
  with_server(() => {
    plant = Factory.with_chain()
    refused = "calibration_is_not_backdated"
    for from in [day(0), day(1), day(2)] {
      expect outcome(new_check(probe, check_of_master, from)) == refused
    }

    _ = created(plant.check(probe, master, 0.012, from: day(10)))
    for from in [day(9), day(10)] {
      expect outcome(new_check(master, first_certificate, from)) == refused
    }

    expect outcome(new_check(master, first_certificate, from: day(11))) == "saved"

    _ = created(plant.measure("A", 10, on: day(20), gauge: reference))
    for until in [day(19), day(20)] {
      expect outcome(new_certificate(reference, day(12), until)) == refused
    }

    expect outcome(new_certificate(reference, from: day(12), until: day(21))) == "saved"
  })
}

test "another program's late check judges the same measurements, whatever it says of itself" {
  with_server(() => {
    plant = Factory.with_chain()
    for n in 4..=6 { _ = created(plant.measure("L{n}", 10.95, on: day(n))) }
    expect outcome("""
      insert into calibration
        (gauge_id, master_id, master_calibration_id, valid_from, valid_until, own_uncertainty,
         total_uncertainty, recorded_by, late_for, late_until)
      values ({probe}, {master}, {check_of_master}, {day(5)}, {day(400)}, 0.012, 0.013, 1, array[1], {day(5)})
      """)
      == "saved"

    of_master = created(plant.report_drift(master, 0.1, since: day(3), found: day(10)))
    expect plant.listed("/drifts/{of_master}/lenses") == "L5 L6"
    expect test_db.rows("select late_until::text from calibration where id = 4")
      == [["2027-01-07 00:00:00.000001+00"]]
  })
}

test "no statement ties a measurement to a calibration that wasn't in force" {
  with_server(() => {
    plant = Factory.with_chain()
    first = check_of_probe
    second = calibrated(plant.check(probe, master, 0.012, from: day(10), until: day(20)))

    refused = "measurement_relies_on_one_in_force"
    for on in [day(1), day(10), day(20)] {
      expect outcome(new_measurement("A", on, calibration: first)) == refused
    }

    for on in [day(9), day(20)] {
      expect outcome(new_measurement("A", on, calibration: second)) == refused
    }

    expect outcome(new_measurement("A", on: day(5), calibration: check_of_master)) == refused
    for on in [day(2), day(9)] {
      expect outcome(new_measurement("A", on, calibration: first)) == "saved"
    }

    for on in [day(10), day(19)] {
      expect outcome(new_measurement("A", on, calibration: second)) == "saved"
    }
  })
}

test "no statement ties a check to a calibration that hadn't begun, or had been replaced" {
  with_server(() => {
    plant = Factory.with_chain()
    spare = created(plant.add_gauge("spare", 2))
    _ = created(plant.check(master, reference, 0.004, from: day(10), until: day(20)))
    for from in [day(0), day(10), day(20)] {
      expect outcome(new_check(spare, check_of_master, from))
        == "check_relies_on_latest_calibration"
    }

    for from in [day(1), day(9)] {
      expect outcome(new_check(spare, check_of_master, from)) == "saved"
    }
  })
}

test "no statement uses a gauge past its due date, unless an extension of its own covers that" {
  with_server(() => {
    plant = Factory()
    for tier in 0..3 { _ = created(plant.add_gauge("G{tier}", tier)) }
    _ = created(plant.certify(reference, 0.003, from: day(0), until: day(20)))
    _ = created(plant.check(master, reference, 0.004, from: day(1), until: day(10)))
    _ = created(plant.check(probe, master, 0.012, from: day(2), until: day(10)))
    spare = created(plant.add_gauge("spare", 2))
    expect outcome(new_extension(first_certificate, day(5), day(30))) == "saved"
    for calibration in [check_of_master, check_of_probe] {
      expect outcome(new_extension(calibration, day(12), day(15))) == "saved"
    }

    for on in [day(10), day(11), day(15)] {
      expect outcome(new_measurement("A", on)) == "measurement_relies_on_one_in_force"
      expect outcome(new_check(spare, check_of_master, on)) == "calibration_leads_to_a_certificate"
    }

    for on in [day(12), day(14)] {
      expect outcome(new_measurement("A", on)) == "saved"
      expect outcome(new_check(spare, check_of_master, on)) == "saved"
    }
  })
}

test "no statement releases one lens's measurement under another's serial number" {
  with_server(() => {
    plant = Factory.with_recall()
    plant.pass_narrowly("L-2")
    expect outcome(new_release("L-1", measurement: 2)) == "release_names_its_lens"
    expect outcome(new_release("L-2", measurement: 2)) == "saved"
    expect plant.progress("L-1") == "open: 1 open"
    expect plant.progress("L-2") == "released: 2 released"
  })
}

// An import often gathers its rows in temporary tables, named like those that they're bound for.
test "a writer's temporary table doesn't hide a measurement from the rule against backdating" {
  with_server(() => {
    _ = created(Factory.with_chain().measure("A", 10, on: day(5), gauge: reference))
    expect outcome_together([
      "create temporary table measurement (like public.measurement) on commit drop",
      new_certificate(reference, from: day(4), until: day(5)),
    ]) == "calibration_is_not_backdated"
  })
}

test "every trigger looks at the register's own tables before any temporary ones" {
  with_server(() => {
    expect test_db.rows("""
      select distinct proname::text from pg_trigger join pg_proc on pg_proc.oid = tgfoid
      where not tgisinternal and not exists (
        select 1 from unnest(proconfig) setting where setting like 'search_path=%, pg_temp')
      order by 1
      """)
      == []
  })
}

// Waits before it commits, so that another writer can overlap it.
fn slow_outcome(statement: sql.Statement) -> Text {
  with db.Pool = db.new_pool(), db.Db = test_db.of_scene() {
    outcome_of(() => db.transaction_no_retry(tx => {
      tx.execute(statement)
      _ = tasks.sleep(1s)
    }))
  }
}

test "two statements that overlap can't hide a measurement from a late calibration" {
  with_server(() => {
    _ = Factory.with_chain()
    outcomes = tasks.map_index(
      2,
      i => slow_outcome(
        if i == 0 {
          new_check(probe, check_of_master, from: day(5))
        } else {
          new_measurement("A", on: day(6))
        }
      ),
    )
    expect outcomes.sorted() == ["a conflict", "saved"]
  })
}

test "a writer that isn't serializable adds no calibration or measurement" {
  with_server(() => {
    _ = Factory.with_chain()
    for statement in [
      new_measurement("A", on: day(4)),
      new_check(probe, check_of_master, from: day(5)),
    ] {
      with db.Pool = db.new_pool(), db.Db = test_db.of_scene() {
        expect outcome_of(() => db.read_committed(tx => tx.execute(statement)))
          == "writer_is_serializable"
      }

      expect outcome(statement) == "saved"
    }
  })
}

test "an import of a certificate that never expires doesn't break the lists" {
  with_server(() => {
    plant = Factory.with_chain()
    _ = created(plant.measure("A", 10.95, on: day(5)))
    _ = outcome("""
      insert into calibration
        (gauge_id, certificate, valid_from, valid_until, own_uncertainty, total_uncertainty,
         recorded_by)
      values ({reference}, 'NPL-2', {day(6)}, 'infinity', 0.001, 0.001, 1)
      """)
    _ = created(plant.report_drift(reference, 0.1, since: day(0), found: day(10)))
    expect plant.manager.get("/doubtful-lenses").status() == 200
    expect plant.listed() == "A"
  })
}

// Tries to add a copy of a table's first row, with the columns that a JSON object gives.
fn import_row(table: Str, changes: Str) -> Text {
  outcome(match table {
    "calibration" => """
      insert into calibration select changed.* from calibration sound,
        jsonb_populate_record(sound, {changes}::text::jsonb) changed
      where sound.id = 1
      """
    "measurement" => """
      insert into measurement (lens, feature, gauge_id, calibration_id, taken_at, value,
        lower_limit, upper_limit, recorded_by, recorded_at)
      select sound.lens, sound.feature, sound.gauge_id, sound.calibration_id, changed.taken_at,
        changed.value, changed.lower_limit, changed.upper_limit, 1, changed.recorded_at
      from measurement sound, jsonb_populate_record(sound, {changes}::text::jsonb) changed
      where sound.id = 1
      """
    "drift" => """
      insert into drift select changed.* from drift sound,
        jsonb_populate_record(sound, {changes}::text::jsonb) changed
      where sound.id = 1
      """
    "withdrawal" => """
      insert into withdrawal select changed.* from withdrawal sound,
        jsonb_populate_record(sound, {changes}::text::jsonb) changed
      where sound.drift_id = 1
      """
    "decision" => """
      insert into decision select changed.* from decision sound,
        jsonb_populate_record(sound, {changes}::text::jsonb) changed
      where sound.id = 1
      """
    "decision_withdrawal" => """
      insert into decision_withdrawal select changed.* from decision_withdrawal sound,
        jsonb_populate_record(sound, {changes}::text::jsonb) changed
      where sound.decision_id = 1
      """
    "extension" => """
      insert into extension select changed.* from extension sound,
        jsonb_populate_record(sound, {changes}::text::jsonb) changed
      where sound.id = 1
      """
    else => panic("a new table needs a case here")
  })
}

// Returns each table and column that holds times or numbers, with each extreme value of its type.
// The library's tables are left out.
fn extreme_values() -> List<List<Text>> {
  rows = test_db.rows("""
    select table_name::text, column_name::text, extreme
    from information_schema.columns, unnest(case when data_type = 'numeric'
      then array['NaN', '-999999999999', '-100000000.000001', '-100000000', '100000000',
        '100000000.000001', '999999999999']
      else array['-infinity', '4713-01-01 BC', '19999-12-31', '294276-01-01', 'infinity']
    end) extreme
    where table_schema = 'public' and table_name !~ '^(st_|acted_once)' and is_generated = 'NEVER'
      and data_type in ('numeric', 'timestamp with time zone')
    order by 1, 2, 3
    """)
  rows.map(row => row.map(cell => cell else panic("none of them is null")))
}

// Reads a list to its end, or until a page fails.
fn Factory.last_status(self, path: Str) -> Int {
  var reply = @manager.get(path)
  while json.parse(reply.body).at("next").opt_text() is some(next) {
    reply = @manager.get("{path}?after={next}")
  }

  reply.status()
}

test "the server can read any time or number that another program is able to add" {
  set_time_limit(120s)
  with_server(() => {
    plant = fill_register()
    var saved_in = Set<Text>()
    for i, extreme in extreme_values() {
      [table, column, value] = extreme else panic("there are three columns")
      gauge = created(plant.add_gauge("G{i}", 0))
      drift = created(plant.report_drift(gauge, 0.1, since: day(0), found: day(10)))
      decision = 2000 + i
      expect import_row("decision", json.object().put("id", decision).finish()) == "saved"
      keys = json.object()
        .put("id", 1000 + i)
        .put("gauge_id", gauge)
        .put("drift_id", drift)
        .put("decision_id", decision)

      // The total is raised so that it doesn't stand in the way of a large own_uncertainty.
      changes = keys.put("total_uncertainty", 999_999_999).put(column, value).finish()
      if import_row(table, changes) != "saved" { continue }

      saved_in.add(table)
      for path in [
        "/gauges/{gauge}/calibrations",
        "/gauges/{master}/calibrations",
        "/calibrations/{check_of_master.value}/extensions",
        "/measurements",
        "/drifts",
        "/doubtful-lenses",
        "/decisions",
      ] {
        expect (extreme, plant.last_status(path)) == (extreme, 200)
      }
    }

    expect saved_in.keys() == [
      "calibration", "decision", "decision_withdrawal", "drift", "extension", "measurement",
      "withdrawal",
    ]
  })
}

// ## Against the model
// Each step is dated up to a few ticks before `now`, so that there are ties and late entries.

// Round numbers often tie. Ragged ones use every decimal place, and come in all sizes.
type Numbers = round | ragged
data Dice { rng: random.Rng, numbers: Numbers }

fn Dice.below(edit self, limit: Int) -> Int { @rng.below(limit) }

// Returns an amount above zero, in millionths. A round one is 0.05 times 1 to `steps`.
fn Dice.amount(edit self, steps: Int = 1) -> Int {
  match @numbers {
    :round => 50_000 * (1 + @below(steps))
    :ragged => {
      digits = @below(9)
      1 + @below(10.pow(digits))
    }
  }
}

// Returns a lower limit, a value and an upper limit. Ragged limits may be negative, or equal.
fn Dice.reading(edit self) -> (Int, Int, Int) {
  if @numbers == :round {
    return (9_000_000, 8_900_000 + 50_000 * @below(45), 11_000_000)
  }

  lower = @below(199_000_000_000_000) - 99_500_000_000_000
  upper = lower + @amount() - 1
  margin = @amount() - 2
  (lower, if @below(2) == 0 { lower + margin } else { upper - margin }, upper)
}

// The same steps, taken on the server and in the model. The model counts time in ticks.
data History { plant: Factory, plain: Model, dice: Dice, tick: Duration }

fn History.new(seed: u64, tick: Duration, numbers: Numbers = :round) -> History {
  History { plant: Factory(), plain: Model {}, dice: Dice { rng: random.new(seed), numbers }, tick }
}

fn History.time(self, ticks: Int) -> Moment { day(0) + @tick * ticks }

fn History.add_gauge(self, gauge: Int) {
  _ = created(@plant.add_gauge("G{gauge}", model.tier_of(gauge)))
}

fn History.random_calibration(edit self, gauge: Int, now: Int, longest: Int = 60) {
  better_gauges = 2 * model.tier_of(gauge)
  check = model.Check {
    gauge,
    master: if better_gauges > 0 { some(1 + @dice.below(better_gauges)) } else { none },
    uncertainty: @dice.amount(steps: 3),
    from: now - @dice.below(4),
    until: now + 1 + @dice.below(longest),
  }

  @calibrate(check)
}

fn History.calibrate(edit self, check: model.Check) {
  uncertainty = Quantity.units(check.uncertainty)
  (from, until) = (@time(check.from), @time(check.until))
  reply = match check.master {
    some(against) => @plant.check(check.gauge, against, uncertainty, from, until)
    none => @plant.certify(check.gauge, uncertainty, from, until)
  }

  if @plain.accepts(check) {
    @plain.checks[created(reply)] = check
  } else {
    expect reply.status() == 409
  }
}

fn History.record(edit self, reading: model.Reading) {
  (lower, upper) = (Quantity.units(reading.lower), Quantity.units(reading.upper))
  (value, on) = (Quantity.units(reading.value), @time(reading.on))
  reply = @plant.measure(reading.lens, value, on, reading.gauge, lower, upper, reading.feature)
  if @plain.in_force(reading.gauge, reading.on) is none {
    expect reply.status() == 409
  } else {
    @plain.record(created(reply), reading)
  }
}

fn History.random_measurement(edit self, gauge: Int, now: Int) {
  lens = "L{@dice.below(12)}"
  (lower, value, upper) = @dice.reading()
  @record(model.Reading { lens, gauge, value, lower, upper, on: now - @dice.below(6) })
}

// Measures one lens that's only just safe, and one that's a millionth nearer to its limit.
fn History.measure_at_edge(edit self, gauge: Int, on: Int) {
  if @plain.in_force(gauge, on) is none { return }

  safe = @plain.uncertainty(gauge, on) + @plain.drift(gauge, on)
  (lower, upper) = (-safe - @dice.amount(), safe + @dice.amount())
  for margin in [safe, safe - 1] {
    value = if @dice.below(2) == 0 { lower + margin } else { upper - margin }
    @record(model.Reading { lens: "L{@dice.below(12)}", gauge, value, lower, upper, on })
  }
}

fn History.random_drift(edit self, gauge: Int, now: Int) {
  (amount, found) = (@dice.amount(steps: 8), now - @dice.below(10))
  since = found - 1 - @dice.below(20)
  id = created(@plant.report_drift(gauge, Quantity.units(amount), @time(since), @time(found)))
  if @dice.below(5) == 0 {
    expect @plant.withdraw_report(id).status() == 204
  } else {
    @plain.findings[id] = model.Finding { gauge, amount, since, found }
  }
}

fn Factory.doubts(self, path: Str) -> List<model.Doubt> {
  lenses = @read_list(path)
  expect Set.of(lenses.map(listed => listed.lens)).size == lenses.size
  lenses.flat_map(listed => listed.doubts.map(why => {
    (
      copy listed.lens,
      why.measurement.id.value,
      why.uncertainty.units,
      why.drift.units,
      why.calibration_id.value,
    )
  }))
}

// A calibration too many, or too late an end, would change no answer, but every page would pay.
fn History.expect_same_reach(self) {
  with db.Pool = db.new_pool(), db.Db = test_db.of_scene() {
    reach = db.snapshot(tx => drifts.reach_of_all(edit tx))
    expect reach.map(reached => reached.id.value) == @plain.spoiled_checks(@plain.findings.values())
    for reached in reach {
      check = @plain.checks[reached.id.value]
      expect @time(@plain.end_of(check)) <= reached.until <= @time(@plain.due(check))
      expect @time(@plain.last_use(check)) < reached.until

      // It ends when a later one in reach begins, or after the readings that came before that.
      for other in reach.map(each => @plain.checks[each.id.value]) {
        if other.gauge == check.gauge and other.from > check.from {
          expect reached.until <= @time(other.from)
            or @plain.read_before(other).any(on => reached.until <= @time(on) + 1us)
        }
      }
    }
  }
}

fn History.expect_same_answers(self) {
  @expect_same_reach()
  @plant.expect_same_in_batches()
  expect @plant.doubts("/doubtful-lenses") == @plain.doubts(@plain.findings.values())
  for id, finding in @plain.findings {
    expect @plant.doubts("/drifts/{id}/lenses") == @plain.doubts([finding])
    expect @plant.affected_checks(id).map(check => check.value) == @plain.affected_checks(finding)
  }

  for id, reading in @plain.readings {
    chain =
      json.decode<List<chains.Calibration>>(@plant.manager.get("/measurements/{id}/chain").body)
    expect chain.map(link => (link.gauge_id.value, link.valid_from, link.total_uncertainty.units))
      == @plain.when_recorded(id)
        .chain(reading.gauge, reading.on)
        .map(((gauge, from, total)) => (gauge, @time(from), total))
  }
}

fn compare_with_model(seed: u64, numbers: Numbers, tick: Duration) {
  with_server(() => {
    var history = History(seed, tick, numbers)
    for gauge in 1..=model.gauge_count { history.add_gauge(gauge) }

    for step in 0..150 {
      (gauge, now) = (1 + history.dice.below(model.gauge_count), step / 3)
      match history.dice.below(15) {
        0 => history.random_drift(gauge, now)
        1..=6 => history.random_calibration(gauge, now)
        else => history.random_measurement(gauge, now)
      }
    }

    // Try the edge of doubt on both sides of where each drift began, and here and there.
    for finding in history.plain.findings.values() {
      for on in [finding.since - 1, finding.since] { history.measure_at_edge(finding.gauge, on) }

      (gauge, on) = (1 + history.dice.below(model.gauge_count), history.dice.below(50))
      history.measure_at_edge(gauge, on)
    }

    history.expect_same_answers()
  })
}

test "the server agrees with a plain model over seven busy weeks" {
  set_time_limit(5m)
  compare_with_model(u64(each(0..20)), :round, tick: 24h)
}

test "the server agrees with a plain model to the microsecond and the millionth" (seed: u64) {
  set_time_limit(5m)
  for tick in [1us, 7h + 1us] { compare_with_model(seed, :ragged, tick) }
}

// Returns the path of each list with the id of each measurement on it.
fn History.everything_listed(self) -> Set<(Text, Int)> {
  var paths: List<Text> = ["/doubtful-lenses"]
  for id in @plain.findings.keys() { paths.push("/drifts/{id}/lenses") }

  var listed = Set<(Text, Int)>()
  for path in paths {
    for lens in json.decode<db.Page<DoubtfulLens>>(@plant.manager.get(path).body).items {
      for why in lens.doubts { listed.add((copy path, why.measurement.id.value)) }
    }
  }

  listed
}

// A few gauges are in constant use, and their calibrations are entered up to 15 ticks late.
test "late calibrations are judged as in the model, and take nothing off a list" (seed: u64) {
  set_time_limit(5m)
  with_server(() => {
    var history = History(seed, tick: 1us)
    for gauge in 1..=5 { history.add_gauge(gauge) }

    for gauge in 1..=5 { history.random_calibration(gauge, 4 * gauge - 20) }

    for step in 0..100 {
      (gauge, now) = ([1, 2, 3, 3, 4, 5, 5, 5][history.dice.below(8)], step / 3)
      match history.dice.below(12) {
        0 => history.random_drift(gauge, now + 5)
        1..=4 => {
          before = history.everything_listed()
          history.random_calibration(gauge, now - history.dice.below(13))
          expect history.everything_listed().has_all(before)
        }
        else => history.random_measurement(gauge, now)
      }
    }

    history.expect_same_answers()
  })
}

// Most readings of a lens have the same feature and limits, so that they're retests of each other.
// Many are at the edge of doubt, or a millionth inside it.
fn History.random_retest(edit self, gauge: Int, now: Int) {
  on = now - @dice.below(4)
  if @plain.in_force(gauge, on) is none { return }

  safe = @plain.uncertainty(gauge, on) + @plain.drift(gauge, on)
  margin = [-1, 0, safe - 1, safe - 1, safe, safe, 5_000_000][@dice.below(7)]
  (lower, upper) = (-10_000_000 - @dice.below(12) / 11, 10_000_000 + @dice.below(12) / 11)
  @record(model.Reading {
    lens: "L{@dice.below(6)}",
    feature: if @dice.below(6) == 0 { "diameter" } else { "thickness" },
    gauge,
    value: if @dice.below(2) == 0 { lower + margin } else { upper - margin },
    lower,
    upper,
    on,
  })
}

// Scraps, releases or withdraws. A release is just enough, a millionth short, or has room to spare.
fn History.random_decision(edit self) {
  doubtful = @plain.readings.keys().filter(id => @plain.doubt_size(id) is not none)
  choices = if @dice.below(5) == 0 { @plain.readings.keys() } else { doubtful }
  id = @dice.rng.choice(choices) else return
  up_to = (@plain.doubt_size(id) else 2) + [-1, 0, 0, 100_000][@dice.below(4)]
  decision: model.Decision = match @dice.below(8) {
    0 => {
      standing = @dice.rng.choice(@plain.decisions.keys()) else return
      expect @plant.withdraw_decision(standing).status() == 204
      _ = @plain.decisions.swap_remove(standing)
      return
    }
    1 => :scrap(@plain.readings[id].lens)
    else => :release(id, up_to)
  }

  reply = match decision {
    :scrap(lens) => @plant.scrap(lens)
    :release(_, _) => @plant.release(id, Quantity.units(up_to))
  }

  match @plain.refusal(decision) {
    some(code) => expect refusal(reply) == "409 {code}"
    none => @plain.decisions[created(reply)] = decision
  }
}

fn History.expect_same_statuses(self, list: Str, summary: Str) {
  lenses = @plant.read_list(list)
  for listed in lenses {
    expect listed.status.name == @plain.lens_status(listed.lens)
    for why in listed.doubts {
      id = why.measurement.id.value
      expect @plain.doubt_status(id) == some(copy why.status.name)
      expect @plain.retest(id) == why.retest_id?.value
    }
  }

  counts = @plant.manager.get(summary)
  expect counts.int_at("lenses") == lenses.size
  for status in LensStatus.all {
    kept = lenses.filter(listed => listed.status == status)
    expect @plant.read_list(list, status.name) == kept and counts.int_at(status.name) == kept.size
  }
}

test "statuses are as in the model, and no retest or decision takes a lens off a list" (seed: u64) {
  set_time_limit(5m)
  with_server(() => {
    var history = History(seed, tick: 1us)
    for gauge in 1..=4 {
      history.add_gauge(gauge)
      history.random_calibration(gauge, 4 * gauge - 20)
    }

    inches = created(history.plant.add_gauge("G5", 0, "in"))
    history.plain.in_inches.add(inches)
    history.calibrate(model.Check {
      gauge: inches,
      master: none,
      uncertainty: 50_000,
      from: -10,
      until: 365,
    })

    history.random_drift(3, 10)
    var before = Set<(Text, Int)>()
    for step in 0..60 {
      (gauge, now) = ([1, 2, 3, 3, 3, 4, 4, inches][history.dice.below(8)], step / 3)
      match history.dice.below(20) {
        0 => history.random_drift(gauge, now + 5)
        1..=2 => history.random_calibration(3 + history.dice.below(2), now - 3)
        3..=7 => history.random_decision()
        else => history.random_retest(gauge, now)
      }

      after = history.everything_listed()
      expect after.has_all(before)
      before = after

      if step % 10 == 9 {
        for lens in Set.of(history.plain.readings.map((_, reading) => copy reading.lens)) {
          expect history.plant.lens_status(lens) == history.plain.lens_status(lens)
        }
      }
    }

    history.expect_same_answers()
    history.expect_same_statuses("/doubtful-lenses", "/doubtful-lenses/summary")
    for id in history.plain.findings.keys() {
      history.expect_same_statuses("/drifts/{id}/lenses", "/drifts/{id}/summary")
    }
  })
}

// Most are for a gauge's latest check, and end soon. The rest end near the limit of 30 days.
fn History.random_extension(edit self, gauge: Int, now: Int) {
  ids = @plain.checks.keys().filter(id => @plain.checks[id].gauge == gauge)
  id = @dice.rng.choice(ids.last_items(if @dice.below(4) == 0 { 3 } else { 1 })) else return
  check = @plain.checks[id]
  extension = model.Extension {
    check,
    granted: now - @dice.below(4),
    until: if @dice.below(5) == 0 {
      check.until + 29 + @dice.below(3)
    } else {
      now - 2 + @dice.below(9)
    },
  }

  @try_extension(id, extension)
}

fn History.try_extension(edit self, id: Int, extension: model.Extension) {
  reply = @plant.extend(Id(id), @time(extension.granted), @time(extension.until))
  match @plain.extension_refusal(extension, ticks_in_30_days: 720h.micros() / @tick.micros()) {
    some(answer) => expect refusal(reply) == answer
    none => {
      _ = created(reply)
      @plain.extensions.push(extension)
    }
  }
}

// Calibrations are short, so many run out, and are extended in time, afterward or not at all.
test "gauges are used and judged under extensions as in the model" (seed: u64) {
  set_time_limit(5m)
  tick = each(1us, 24h)
  with_server(() => {
    var history = History(seed, tick)
    for gauge in 1..=5 {
      history.add_gauge(gauge)
      history.random_calibration(gauge, gauge - 5, longest: 8)
    }

    for step in 0..160 {
      (gauge, now) = (1 + history.dice.below(5), step / 4)
      match history.dice.below(16) {
        0 => history.random_drift(gauge, now + 12)
        1..=3 => history.random_calibration(gauge, now, longest: 4)
        4..=7 => history.random_extension(gauge, now)
        else => history.random_measurement(gauge, now)
      }
    }

    history.expect_same_answers()
    history.expect_same_statuses("/doubtful-lenses", "/doubtful-lenses/summary")
    for gauge in 1..=5 {
      reply = history.plant.inspector.get("/gauges/{gauge}/calibrations")
      for shown in json.decode<db.Page<calibrations.Listed>>(reply.body).items {
        check = history.plain.checks[shown.calibration.value.id.value]
        is_extended = history.plain.extensions.any(each => each.check == check)
        expect shown.extended_until
          == if is_extended { some(history.time(history.plain.due(check))) } else { none }
      }
    }
  })
}

// They come in any order, and overlap, touch or leave gaps. Some end before they begin.
test "whatever was entered before, an extension leaves its gauge in force for its whole period" (
  seed: u64,
) {
  set_time_limit(5m)
  with_server(() => {
    var history = History(seed, tick: 1us)
    _ = created(history.plant.add_gauge("blocks", 0))
    check = model.Check { gauge: reference, master: none, uncertainty: 3000, from: 0, until: 5 }
    history.calibrate(check)

    for _ in 0..25 {
      granted = history.dice.below(20)
      until = granted - 1 + history.dice.below(7)
      history.try_extension(first_certificate.value, model.Extension { check, granted, until })
      for on in granted..until {
        path = "/gauges/{reference}/chain?at={history.time(on)}"
        expect history.plant.inspector.get(path).status() == 200
      }
    }
  })
}

// ## Every route

// Everyone works on the one register, so what's tested is the roles.
fn set_up_staff(name: Str) -> Customer {
  plant = Factory()
  standard = created(plant.add_gauge("{name}'s standard", 0))
  gauge = created(plant.add_gauge("{name}'s gauge", 1))
  _ = created(plant.certify(standard, 0.003, from: day(0)))
  check = calibrated(plant.check(gauge, standard, 0.004, from: day(1)))
  _ = created(plant.extend(check, granted: day(5), until: day(370)))
  narrow = created(plant.measure("{name}'s lens", 10.95, on: day(5), gauge: gauge))
  _ = created(plant.report_drift(standard, 0.1, since: day(0), found: day(10)))
  _ = created(plant.release(narrow, up_to: 1))
  expect plant.lens_status("{name}'s lens") == "released"

  Customer {
    people: [plant.manager, plant.technician, plant.inspector],
    staff: [admin()],
    staff_only: ["/accounts/*"],
    refused: [
      (
        plant.manager,
        "POST /* except /drifts/:id/withdrawal /decisions/* /calibrations/:id/extensions",
      ),
      (plant.technician, "POST /* except /gauges/* /drifts"),
      (plant.inspector, "POST /* except /measurements"),
      (admin(), "POST /* except /accounts/*"),
      (plant.technician, "/doubtful-lenses/*"),
      (plant.technician, "/drifts/:id/summary"),
      (plant.technician, "/drifts/:id/lenses"),
      (plant.inspector, "/doubtful-lenses/*"),
      (plant.inspector, "/drifts/:id/summary"),
      (plant.inspector, "/drifts/:id/lenses"),
    ],
  }
}

test "each role is kept to its own routes" {
  set_time_limit(5m)
  access_test.run(with_server, set_up_staff, [:shared("/*")])
}

test "no request panics or breaks a rule of the database" (seed: request_search.Seed) {
  set_time_limit(5m)
  request_search.run(with_server, seed, set_up_staff)
}
