// What the database refuses by itself, whichever program writes to it.
import json
import keys { KeyChecks }
import sql
import tasks
import server/db
import server/scenarios
import server/test_db
import /src/quantities { Quantity, StatedError }
import /src/main { server_keys, with_server }
import ./helpers/factory {
  Factory, calibrated, check_of_master, check_of_probe, created, date, day, first_certificate,
  master, probe, reference,
}
import ./helpers/statements {
  new_certificate, new_check, new_extension, new_measurement, new_release, outcome, outcome_of,
  outcome_together,
}

with scenarios
with Keys, KeyChecks = server_keys()

// ## What's recorded stays as it is

// Leaves a row in every table. Nothing refers to calibration 3, measurement 1, or the second report
// or decision.
fn fill_register() -> Factory {
  plant = Factory.with_chain()
  _ = created(plant.measure("A", 10, on: day(5), gauge: master))
  for _ in 0..2 {
    _ = created(plant.report_drift(master, 0.1, since: day(5), found: day(10)))
  }

  expect plant.withdraw_report(1).status() == 204
  _ = created(
    plant.release(created(plant.measure("B", 10.95, on: day(5), gauge: master)), up_to: 1)
  )
  expect plant.withdraw_decision(1).status() == 204
  _ = created(plant.scrap("B"))
  _ = created(plant.extend(check_of_master, granted: day(5), until: day(370)))
  plant
}

test "no statement changes what's recorded" {
  with_server(() => {
    _ = fill_register()
    expect outcome("update account set name = 'ann' where id = 2") == "saved"
    expect outcome("update gauge set tier = 9 where id = 2") == "gauge_is_final"
    expect outcome("update calibration set total_uncertainty = 1 where id = 3")
      == "calibration_is_final"
    expect outcome("update measurement set value = 9.5 where id = 1") == "measurement_is_final"
    expect outcome("update drift set amount = 0.01 where id = 1") == "drift_is_final"
    expect outcome("update withdrawal set drift_id = 2") == "withdrawal_is_final"
    expect outcome("update withdrawal set withdrawn_because = 'no'") == "withdrawal_is_final"
    expect outcome("update decision set up_to = 2 where id = 1") == "decision_is_final"
    expect outcome("update decision_withdrawal set decision_id = 2")
      == "decision_withdrawal_is_final"
    expect outcome("update extension set valid_until = {day(371)}") == "extension_is_final"
    expect outcome("update extension set reason = 'no'") == "extension_is_final"
    expect outcome("""
      insert into measurement (id, lens, feature, gauge_id, calibration_id, taken_at, value,
        lower_limit, upper_limit, recorded_by)
      values (1, 'A', 'thickness', 2, 2, {day(5)}, 9.5, 9, 11, 1)
      on conflict (id) do update set value = excluded.value
      """)
      == "measurement_is_final"
  })
}

test "no statement removes what's recorded, or empties a table" {
  with_server(() => {
    _ = fill_register()
    expect outcome("delete from calibration where id = 3") == "calibration_is_kept"
    expect outcome("delete from measurement where id = 1") == "measurement_is_kept"
    expect outcome("delete from measurement") == "a foreign key"
    expect outcome("delete from decision where id = 2") == "decision_is_kept"
    expect outcome("delete from decision where id = 1") == "a foreign key"
    expect outcome("delete from decision_withdrawal") == "decision_withdrawal_is_kept"
    expect outcome("delete from extension") == "extension_is_kept"
    expect outcome("delete from drift where id = 2") == "drift_is_kept"
    expect outcome("delete from withdrawal") == "withdrawal_is_kept"
    expect outcome("delete from gauge where id = 3") == "a foreign key"
    expect outcome("delete from account where id = 3") == "a foreign key"

    cannot_truncate = "error 55000"
    is_referred_to = "error 0A000"
    expect outcome("truncate measurement") == is_referred_to
    expect outcome("truncate measurement cascade") == cannot_truncate
    expect outcome("truncate decision") == is_referred_to
    expect outcome("truncate decision cascade") == cannot_truncate
    expect outcome("truncate decision_withdrawal") == cannot_truncate
    expect outcome("truncate extension") == cannot_truncate
    expect outcome("truncate withdrawal") == cannot_truncate
    expect outcome("truncate calibration cascade") == cannot_truncate
    expect outcome("truncate drift cascade") == cannot_truncate
    expect outcome("truncate gauge cascade") == cannot_truncate
    expect outcome("truncate account cascade") == cannot_truncate
  })
}

// ## New rows keep the rules

test "no statement shortens a calibration, or extends it by over 720 hours in any time zone" {
  with_server(() => {
    plant = Factory.with_extension()
    (due, refused) = (date("03-01"), "extension_is_within_30_days")
    for until in [due - 1us, due, due + 720h + 1us] {
      expect outcome(new_extension(check_of_master, due, until)) == refused
    }

    // The clocks there go forward on 29 March.
    expect outcome_together([
      "select set_config('timezone', 'Europe/Berlin', true)",
      new_extension(check_of_master, due, due + 720h),
    ]) == "saved"
  })
}

test "no statement adds a calibration that breaks its chain or shrinks the uncertainty" {
  with_server(() => {
    plant = Factory.with_chain()
    twin = created(plant.add_gauge("twin", 1))
    focimeter = created(plant.add_gauge("focimeter", 2, "dioptre"))

    expect outcome(new_check(probe, check_of_master, from: day(5), total: 0.004999))
      == "calibration_total_is_accumulated"

    refused = "calibration_leads_to_a_certificate"
    expect outcome(new_check(master, check_of_probe, from: day(5))) == refused
    for gauge in [twin, focimeter] {
      expect outcome(new_check(gauge, check_of_master, from: day(5))) == refused
    }

    expect outcome(new_check(probe, check_of_master, from: day(365))) == refused
    expect outcome(new_certificate(master, from: day(5))) == refused
    expect outcome(new_check(probe, check_of_master, from: day(5))) == "saved"
    expect outcome(new_certificate(reference, from: day(5))) == "saved"
  })
}

test "no statement stores a total below the root of the sum of squares" {
  with_server(() => {
    plant = Factory()
    for tier in 0..2 { _ = created(plant.add_gauge("G{tier}", tier)) }
    _ = created(plant.certify(reference, 0.0003, from: day(0)))
    too_small: List<Quantity> = [0.0004, 0.000499]
    for total in too_small {
      expect outcome(new_check(master, first_certificate, from: day(1), own: 0.0004, total: total))
        == "calibration_total_is_accumulated"
    }

    expect outcome(new_check(master, first_certificate, from: day(1), own: 0.0004, total: 0.0005))
      == "saved"
    expect outcome(new_check(master, first_certificate, from: day(2), own: 0.0004, total: 0.0006))
      == "saved"
  })
}

test "the least total that the database takes is the one that the server works out" (
  certified: StatedError,
  master_own: StatedError,
  own: StatedError,
) {
  with_server(() => {
    plant = Factory()
    for tier in 0..3 { _ = created(plant.add_gauge("G{tier}", tier)) }
    _ = created(plant.certify(reference, certified, from: day(0)))
    _ = created(plant.check(master, reference, master_own, from: day(1)))

    least = quantities.accumulate(quantities.accumulate(certified, master_own), own)
    expect outcome(
      new_check(probe, check_of_master, from: day(2), own: own, total: least - 0.000001)
    ) == "calibration_total_is_accumulated"
    expect outcome(new_check(probe, check_of_master, from: day(2), own: own, total: least))
      == "saved"
  })
}

test "no statement dates a calibration before its gauge's last check, or ends one before a reading" {
  with_server(() => {
    plant = Factory.with_chain()
    refused = "calibration_is_not_backdated"
    for from in [day(0), day(1), day(2)] {
      expect outcome(new_check(probe, check_of_master, from)) == refused
    }

    _ = created(plant.check(probe, master, 0.012, from: day(10)))
    for from in [day(9), day(10)] {
      expect outcome(new_check(master, first_certificate, from)) == refused
    }

    expect outcome(new_check(master, first_certificate, from: day(11))) == "saved"

    _ = created(plant.measure("A", 10, on: day(20), gauge: reference))
    for until in [day(19), day(20)] {
      expect outcome(new_certificate(reference, day(12), until)) == refused
    }

    expect outcome(new_certificate(reference, from: day(12), until: day(21))) == "saved"
  })
}

test "another program's late check judges the same measurements, whatever it says of itself" {
  with_server(() => {
    plant = Factory.with_chain()
    for n in 4..=6 { _ = created(plant.measure("L{n}", 10.95, on: day(n))) }
    expect outcome("""
      insert into calibration
        (gauge_id, master_id, master_calibration_id, valid_from, valid_until, own_uncertainty,
         total_uncertainty, recorded_by, late_for, late_until)
      values ({probe}, {master}, {check_of_master}, {day(5)}, {day(400)}, 0.012, 0.013, 1,
        array[1], {day(5)})
      """)
      == "saved"

    of_master = created(plant.report_drift(master, 0.1, since: day(3), found: day(10)))
    expect plant.listed("/drifts/{of_master}/lenses") == "L5 L6"
    expect test_db.rows("select late_until::text from calibration where id = 4")
      == [["2027-01-07 00:00:00.000001+00"]]
  })
}

test "no statement ties a measurement to a calibration that wasn't in force" {
  with_server(() => {
    plant = Factory.with_chain()
    first = check_of_probe
    second = calibrated(plant.check(probe, master, 0.012, from: day(10), until: day(20)))

    refused = "measurement_relies_on_one_in_force"
    for on in [day(1), day(10), day(20)] {
      expect outcome(new_measurement("A", on, calibration: first)) == refused
    }

    for on in [day(9), day(20)] {
      expect outcome(new_measurement("A", on, calibration: second)) == refused
    }

    expect outcome(new_measurement("A", on: day(5), calibration: check_of_master)) == refused
    for on in [day(2), day(9)] {
      expect outcome(new_measurement("A", on, calibration: first)) == "saved"
    }

    for on in [day(10), day(19)] {
      expect outcome(new_measurement("A", on, calibration: second)) == "saved"
    }
  })
}

test "no statement ties a check to a calibration that hadn't begun, or had been replaced" {
  with_server(() => {
    plant = Factory.with_chain()
    spare = created(plant.add_gauge("spare", 2))
    _ = created(plant.check(master, reference, 0.004, from: day(10), until: day(20)))
    for from in [day(0), day(10), day(20)] {
      expect outcome(new_check(spare, check_of_master, from))
        == "check_relies_on_latest_calibration"
    }

    for from in [day(1), day(9)] {
      expect outcome(new_check(spare, check_of_master, from)) == "saved"
    }
  })
}

test "no statement uses a gauge past its due date, unless an extension of its own covers that" {
  with_server(() => {
    plant = Factory()
    for tier in 0..3 { _ = created(plant.add_gauge("G{tier}", tier)) }
    _ = created(plant.certify(reference, 0.003, from: day(0), until: day(20)))
    _ = created(plant.check(master, reference, 0.004, from: day(1), until: day(10)))
    _ = created(plant.check(probe, master, 0.012, from: day(2), until: day(10)))
    spare = created(plant.add_gauge("spare", 2))
    expect outcome(new_extension(first_certificate, day(5), day(30))) == "saved"
    for calibration in [check_of_master, check_of_probe] {
      expect outcome(new_extension(calibration, day(12), day(15))) == "saved"
    }

    for on in [day(10), day(11), day(15)] {
      expect outcome(new_measurement("A", on)) == "measurement_relies_on_one_in_force"
      expect outcome(new_check(spare, check_of_master, on)) == "calibration_leads_to_a_certificate"
    }

    for on in [day(12), day(14)] {
      expect outcome(new_measurement("A", on)) == "saved"
      expect outcome(new_check(spare, check_of_master, on)) == "saved"
    }
  })
}

test "no statement releases one lens's measurement under another's serial number" {
  with_server(() => {
    plant = Factory.with_recall()
    plant.pass_narrowly("L-2")
    expect outcome(new_release("L-1", measurement: 2)) == "release_names_its_lens"
    expect outcome(new_release("L-2", measurement: 2)) == "saved"
    expect plant.progress("L-1") == "open: 1 open"
    expect plant.progress("L-2") == "released: 2 released"
  })
}

// ## No writer gets around them

// An import often gathers its rows in temporary tables, named like those that they're bound for.
test "a writer's temporary table doesn't hide a measurement from the rule against backdating" {
  with_server(() => {
    _ = created(Factory.with_chain().measure("A", 10, on: day(5), gauge: reference))
    expect outcome_together([
      "create temporary table measurement (like public.measurement) on commit drop",
      new_certificate(reference, from: day(4), until: day(5)),
    ]) == "calibration_is_not_backdated"
  })
}

test "every trigger looks at the register's own tables before any temporary ones" {
  with_server(() => {
    expect test_db.rows("""
      select distinct proname::text from pg_trigger join pg_proc on pg_proc.oid = tgfoid
      where not tgisinternal and not exists (
        select 1 from unnest(proconfig) setting where setting like 'search_path=%, pg_temp')
      order by 1
      """)
      == []
  })
}

// Waits before it commits, so that another writer can overlap it.
fn slow_outcome(statement: sql.Statement) -> Text {
  with db.Pool = db.new_pool(), db.Db = test_db.of_scene() {
    outcome_of(() => db.transaction_no_retry(tx => {
      tx.execute(statement)
      _ = tasks.sleep(1s)
    }))
  }
}

test "two statements that overlap can't hide a measurement from a late calibration" {
  with_server(() => {
    _ = Factory.with_chain()
    outcomes = tasks.map_index(
      2,
      i => slow_outcome(
        if i == 0 {
          new_check(probe, check_of_master, from: day(5))
        } else {
          new_measurement("A", on: day(6))
        }
      ),
    )
    expect outcomes.sorted() == ["a conflict", "saved"]
  })
}

test "a writer that isn't serializable adds no calibration or measurement" {
  with_server(() => {
    _ = Factory.with_chain()
    for statement in [
      new_measurement("A", on: day(4)),
      new_check(probe, check_of_master, from: day(5)),
    ] {
      with db.Pool = db.new_pool(), db.Db = test_db.of_scene() {
        expect outcome_of(() => db.read_committed(tx => tx.execute(statement)))
          == "writer_is_serializable"
      }

      expect outcome(statement) == "saved"
    }
  })
}

// ## The server can read whatever is stored

test "an import of a certificate that never expires doesn't break the lists" {
  with_server(() => {
    plant = Factory.with_chain()
    _ = created(plant.measure("A", 10.95, on: day(5)))
    _ = outcome("""
      insert into calibration
        (gauge_id, certificate, valid_from, valid_until, own_uncertainty, total_uncertainty,
         recorded_by)
      values ({reference}, 'NPL-2', {day(6)}, 'infinity', 0.001, 0.001, 1)
      """)
    _ = created(plant.report_drift(reference, 0.1, since: day(0), found: day(10)))
    expect plant.manager.get("/doubtful-lenses").status() == 200
    expect plant.listed() == "A"
  })
}

// Tries to add a copy of a table's first row, with the columns that a JSON object gives.
fn import_row(table: Str, changes: Str) -> Text {
  outcome(match table {
    "calibration" => """
      insert into calibration select changed.* from calibration sound,
        jsonb_populate_record(sound, {changes}::text::jsonb) changed
      where sound.id = 1
      """
    "measurement" => """
      insert into measurement (lens, feature, gauge_id, calibration_id, taken_at, value,
        lower_limit, upper_limit, recorded_by, recorded_at)
      select sound.lens, sound.feature, sound.gauge_id, sound.calibration_id, changed.taken_at,
        changed.value, changed.lower_limit, changed.upper_limit, 1, changed.recorded_at
      from measurement sound, jsonb_populate_record(sound, {changes}::text::jsonb) changed
      where sound.id = 1
      """
    "drift" => """
      insert into drift select changed.* from drift sound,
        jsonb_populate_record(sound, {changes}::text::jsonb) changed
      where sound.id = 1
      """
    "withdrawal" => """
      insert into withdrawal select changed.* from withdrawal sound,
        jsonb_populate_record(sound, {changes}::text::jsonb) changed
      where sound.drift_id = 1
      """
    "decision" => """
      insert into decision select changed.* from decision sound,
        jsonb_populate_record(sound, {changes}::text::jsonb) changed
      where sound.id = 1
      """
    "decision_withdrawal" => """
      insert into decision_withdrawal select changed.* from decision_withdrawal sound,
        jsonb_populate_record(sound, {changes}::text::jsonb) changed
      where sound.decision_id = 1
      """
    "extension" => """
      insert into extension select changed.* from extension sound,
        jsonb_populate_record(sound, {changes}::text::jsonb) changed
      where sound.id = 1
      """
    else => panic("a new table needs a case here")
  })
}

// Returns each table and column that holds times or numbers, with each extreme value of its type.
// The library's tables are left out.
fn extreme_values() -> List<List<Text>> {
  rows = test_db.rows("""
    select table_name::text, column_name::text, extreme
    from information_schema.columns, unnest(case when data_type = 'numeric'
      then array['NaN', '-999999999999', '-100000000.000001', '-100000000', '100000000',
        '100000000.000001', '999999999999']
      else array['-infinity', '4713-01-01 BC', '19999-12-31', '294276-01-01', 'infinity']
    end) extreme
    where table_schema = 'public' and table_name !~ '^(st_|acted_once)' and is_generated = 'NEVER'
      and data_type in ('numeric', 'timestamp with time zone')
    order by 1, 2, 3
    """)
  rows.map(row => row.map(cell => cell else panic("none of them is null")))
}

// Reads a list to its end, or until a page fails.
fn Factory.last_status(self, path: Str) -> Int {
  var reply = @manager.get(path)
  while json.parse(reply.body).at("next").opt_text() is some(next) {
    reply = @manager.get("{path}?after={next}")
  }

  reply.status()
}

test "the server can read any time or number that another program is able to add" {
  set_time_limit(120s)
  with_server(() => {
    plant = fill_register()
    var saved_in = Set<Text>()
    for i, extreme in extreme_values() {
      [table, column, value] = extreme else panic("there are three columns")
      gauge = created(plant.add_gauge("G{i}", 0))
      drift = created(plant.report_drift(gauge, 0.1, since: day(0), found: day(10)))
      decision = 2000 + i
      expect import_row("decision", json.object().put("id", decision).finish()) == "saved"
      keys = json.object()
        .put("id", 1000 + i)
        .put("gauge_id", gauge)
        .put("drift_id", drift)
        .put("decision_id", decision)

      // The total is raised so that it doesn't stand in the way of a large own_uncertainty.
      changes = keys.put("total_uncertainty", 999_999_999).put(column, value).finish()
      if import_row(table, changes) != "saved" { continue }

      saved_in.add(table)
      for path in [
        "/gauges/{gauge}/calibrations",
        "/gauges/{master}/calibrations",
        "/calibrations/{check_of_master.value}/extensions",
        "/measurements",
        "/drifts",
        "/doubtful-lenses",
        "/decisions",
      ] {
        expect (extreme, plant.last_status(path)) == (extreme, 200)
      }
    }

    expect saved_in.keys() == [
      "calibration", "decision", "decision_withdrawal", "drift", "extension", "measurement",
      "withdrawal",
    ]
  })
}
