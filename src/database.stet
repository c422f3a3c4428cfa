// The tables, and the rules that the database keeps whichever program writes to it.
//
// The steps below are a history, in which some undo others. This is what they come to today, so
// keep it up to date when you add one. Each line names the step that has the rule as it now stands.
// A table's columns, keys and simple checks are in its `create_` step.
//
// No row can be updated (TABLE_is_final), deleted or truncated (TABLE_is_kept), with two
// exceptions. An account may be changed. An account or a gauge may be deleted if no foreign key is
// left dangling, so a gauge can be replaced in one statement.
//
// A new calibration is refused unless:
// - its writer is serializable                                 accept_late_calibrations
// - it isn't backdated                                         accept_late_calibrations
// - a check relies on its master's latest calibration by then  accept_late_calibrations
// - that was in date or extended, on a better gauge of the
//   same unit, or else it's the certificate of a reference     calibration_leads_to_a_certificate
// - its total is at least the root of the sum of squares       calibration_total_is_accumulated
// The first of those steps also fills in its `late_for` and `late_until`.
//
// A new measurement is refused unless:
// - its writer is serializable                                 accept_measurements_under_extensions
// - its calibration was in force, counting extensions          accept_measurements_under_extensions
// - its serial number is one that the routes can look up       measurement_has_a_serial_number
//
// A new extension is refused unless:
// - it ends after its calibration does, by 30 days at most     extension_is_within_30_days
//
// A new release is refused unless:
// - it names its measurement's lens                            check_new_release
//
// Any new row is refused if it has a time or a number that the server couldn't read. That's in
// TABLE_is_readable, or for extensions, decisions and their withdrawals, in the `create_` step.
import server/db
import server/db_rules
import server/idempotency_sql

pub type Migrations {}

// At startup the server runs any of these that it hasn't run before. To change a table, add a step
// at the end, and never edit one that has run. Each list is what one version added, so that a test
// can start on an older database.
pub Migrations is db.Schema {
  steps = first_steps + late_calibration_steps + decision_steps + extension_steps + import_steps
}

pub const first_steps: List<db.Step> = [
  // Another app has another id, so neither starts on the other's database.
  db.app_id("91e6f52241c07b08"),
  idempotency_sql.create_table,
  db.step(
    "create_account",
    """
      create table account (
        id bigserial primary key,
        name text not null,
        role text not null,
        token_hash bytea unique);
      insert into account (name, role) values ('admin', 'admin')
      """,
  ),
  db.step(
    "create_gauge",
    """
      create table gauge (
        id bigserial primary key,
        name text not null unique,
        unit text not null,
        tier integer not null check (tier between 0 and 99))
      """,
  ),
  db_rules.on_update("gauge_is_final", "gauge", "false"),
  db.step(
    "create_calibration",
    """
      create table calibration (
        id bigserial primary key,
        gauge_id bigint not null references gauge,
        certificate text,
        master_id bigint,
        master_calibration_id bigint,
        valid_from timestamptz not null,
        valid_until timestamptz not null check (valid_until > valid_from),
        own_uncertainty numeric(18, 6) not null check (own_uncertainty > 0),
        total_uncertainty numeric(18, 6) not null check (total_uncertainty >= own_uncertainty),
        recorded_by bigint not null references account,
        recorded_at timestamptz not null default now(),
        unique (id, gauge_id),
        unique (gauge_id, valid_from),
        check ((certificate is null) <> (master_id is null)),
        foreign key (master_calibration_id, master_id)
          references calibration (id, gauge_id) match full);
      create index calibration_by_master on calibration (master_id, valid_from);
      create index calibration_by_master_calibration on calibration (master_calibration_id)
      """,
  ),
  db_rules.on_update("calibration_is_final", "calibration", "false"),
  db_rules.on_delete("calibration_is_kept", "calibration", "false"),
  db.step(
    "create_measurement",
    """
      create table measurement (
        id bigserial primary key,
        lens text collate "C" not null,
        feature text not null,
        gauge_id bigint not null,
        calibration_id bigint not null,
        taken_at timestamptz not null,
        value numeric(18, 6) not null,
        lower_limit numeric(18, 6) not null,
        upper_limit numeric(18, 6) not null check (upper_limit >= lower_limit),
        margin numeric(18, 6) not null
          generated always as (least(value - lower_limit, upper_limit - value)) stored,
        recorded_by bigint not null references account,
        recorded_at timestamptz not null default now(),
        foreign key (calibration_id, gauge_id) references calibration (id, gauge_id));
      create index measurement_by_lens on measurement (lens, id);
      create index measurement_by_gauge on measurement (gauge_id, taken_at);
      create index measurement_by_calibration on measurement (calibration_id, margin)
      """,
  ),
  db_rules.on_update("measurement_is_final", "measurement", "false"),
  db_rules.on_delete("measurement_is_kept", "measurement", "false"),

  // No longer in force. It's dropped below, in favor of calibration_leads_to_a_certificate.
  db_rules.on_insert(
    "calibration_is_traceable",
    "calibration",
    """
      case when new.master_id is null
        then exists (select 1 from gauge where id = new.gauge_id and tier = 0)
        else exists (
          select 1 from calibration above, gauge master, gauge checked
          where above.id = new.master_calibration_id
            and master.id = new.master_id and checked.id = new.gauge_id
            and master.tier < checked.tier and master.unit = checked.unit
            and above.valid_from <= new.valid_from and new.valid_from < above.valid_until
            and above.total_uncertainty <= new.total_uncertainty)
      end
      """,
  ),
  db.step(
    "create_drift",
    """
      create table drift (
        id bigserial primary key,
        gauge_id bigint not null references gauge,
        amount numeric(18, 6) not null check (amount > 0),
        since timestamptz not null,
        found_at timestamptz not null check (found_at > since),
        recorded_by bigint not null references account,
        recorded_at timestamptz not null default now())
      """,
  ),
  db_rules.on_update("drift_is_final", "drift", "false"),
  db_rules.on_delete("drift_is_kept", "drift", "false"),
  db.step(
    "create_withdrawal",
    """
      create table withdrawal (
        drift_id bigint primary key references drift,
        withdrawn_because text not null,
        withdrawn_by bigint not null references account,
        withdrawn_at timestamptz not null default now())
      """,
  ),
  db_rules.on_update("withdrawal_is_final", "withdrawal", "false"),
  db_rules.on_delete("withdrawal_is_kept", "withdrawal", "false"),

  // The rules about what was in force are plain triggers. With db_rules, the measurements of a
  // gauge would take turns, at a half to a tenth of the speed. These take no turns, so they need
  // each writer to be serializable, or two that overlap could each miss the other's row.
  // 23R01 is the code that db_rules raises, so a broken one is logged by name and gets 500.
  db.step(
    "create_break_rule",
    """
      create function break_rule(name text) returns void language plpgsql as $$
      begin
        raise 'the row would break the rule %', name using errcode = '23R01', constraint = name;
      end $$
      """,
  ).ignorable(),

  // The trigger is still there, but accept_measurements_under_extensions replaces this function.
  db.step(
    "check_new_measurement",
    """
      create function check_new_measurement() returns trigger language plpgsql
      set search_path from current as $$
      begin
        if current_setting('transaction_isolation') <> 'serializable' then
          perform break_rule('writer_is_serializable');
        elsif (
          select id = new.calibration_id and new.taken_at < valid_until from calibration
          where gauge_id = new.gauge_id and valid_from <= new.taken_at
          order by valid_from desc limit 1) is not true
        then
          perform break_rule('measurement_relies_on_one_in_force');
        end if;
        return new;
      end $$;

      create trigger check_new before insert on measurement
        for each row execute function check_new_measurement()
      """,
  ).ignorable(),

  // The trigger is still there, but accept_late_calibrations replaces this function.
  db.step(
    "check_new_calibration",
    """
      create function check_new_calibration() returns trigger language plpgsql
      set search_path from current as $$
      begin
        if current_setting('transaction_isolation') <> 'serializable' then
          perform break_rule('writer_is_serializable');
        elsif new.valid_from <= greatest(
          (select max(valid_from) from calibration where gauge_id = new.gauge_id),
          (select max(valid_from) from calibration where master_id = new.gauge_id),
          (select max(taken_at) from measurement where gauge_id = new.gauge_id))
        then
          perform break_rule('calibration_is_not_backdated');
        elsif new.master_calibration_id is distinct from (
          select id from calibration
          where gauge_id = new.master_id and valid_from <= new.valid_from
          order by valid_from desc limit 1)
        then
          perform break_rule('check_relies_on_latest_calibration');
        end if;
        return new;
      end $$;

      create trigger check_new before insert on calibration
        for each row execute function check_new_calibration()
      """,
  ).ignorable(),

  // Unless pg_temp is last on its path, a function sees the writer's temporary tables first.
  db.step(
    "search_temporary_tables_last",
    """
      select set_config('search_path', current_setting('search_path') || ', pg_temp', true);
      alter function check_new_measurement() set search_path from current;
      alter function check_new_calibration() set search_path from current
      """,
  ).ignorable(),

  // A row can never be removed, so one that the server's types can't hold would break its lists
  // for good. A Moment ends soon after the year 20000, and Postgres takes NaN for the largest
  // number. These are `not valid`, so that an old row can't keep the server from starting.
  db.step(
    "calibration_is_readable",
    """
      alter table calibration add constraint calibration_is_readable check (
        isfinite(least(valid_from, recorded_at))
        and greatest(valid_until, recorded_at) < '20000-01-01Z'
        and own_uncertainty <= 100000000 and total_uncertainty <> 'NaN') not valid
      """,
  ).ignorable(),
  db.step(
    "measurement_is_readable",
    """
      alter table measurement add constraint measurement_is_readable check (
        isfinite(least(taken_at, recorded_at))
        and greatest(taken_at, recorded_at) < '20000-01-01Z'
        and greatest(abs(value), abs(lower_limit), abs(upper_limit)) <= 100000000) not valid
      """,
  ).ignorable(),
  db.step(
    "drift_is_readable",
    """
      alter table drift add constraint drift_is_readable check (
        isfinite(least(since, recorded_at)) and greatest(found_at, recorded_at) < '20000-01-01Z'
        and amount <= 100000000) not valid
      """,
  ).ignorable(),
  db.step(
    "withdrawal_is_readable",
    """
      alter table withdrawal add constraint withdrawal_is_readable check (
        isfinite(withdrawn_at) and withdrawn_at < '20000-01-01Z') not valid
      """,
  ).ignorable(),
]

pub const late_calibration_steps: List<db.Step> = [
  // The lists trust a stored total. Comparing squares is exact, where taking a root would round.
  db_rules.on_insert(
    "calibration_total_is_accumulated",
    "calibration",
    """
      new.master_id is null or exists (
        select 1 from calibration above
        where above.id = new.master_calibration_id
          and new.total_uncertainty * new.total_uncertainty
            >= above.total_uncertainty * above.total_uncertainty
              + new.own_uncertainty * new.own_uncertainty)
      """,
  ),

  // This replaces the first check_new_calibration.
  //
  // A calibration is late if its gauge has measurements at or after its date when it's entered.
  // `late_for` has the calibrations that those rely on, and `late_until` is just after the last
  // of them, so that a list needn't search the measurements for either. The trigger sets both,
  // whatever the writer gave. An older build would leave doubtful lenses off its lists.
  db.step(
    "accept_late_calibrations",
    """
      alter table calibration
        add column late_for bigint[] not null default array[]::bigint[],
        add column late_until timestamptz;

      select set_config('search_path', current_setting('search_path') || ', pg_temp', true);
      create or replace function check_new_calibration() returns trigger language plpgsql
      set search_path from current as $$
      declare
        last_measured timestamptz :=
          (select max(taken_at) from measurement where gauge_id = new.gauge_id);
      begin
        if current_setting('transaction_isolation') <> 'serializable' then
          perform break_rule('writer_is_serializable');
        elsif new.valid_until <= last_measured or new.valid_from <= greatest(
          (select max(valid_from) from calibration where gauge_id = new.gauge_id),
          (select max(valid_from) from calibration where master_id = new.gauge_id))
        then
          perform break_rule('calibration_is_not_backdated');
        elsif new.master_calibration_id is distinct from (
          select id from calibration
          where gauge_id = new.master_id and valid_from <= new.valid_from
          order by valid_from desc limit 1)
        then
          perform break_rule('check_relies_on_latest_calibration');
        end if;

        if new.valid_from <= last_measured then
          new.late_for := array(
            select distinct calibration_id from measurement
            where gauge_id = new.gauge_id and taken_at >= new.valid_from);
          new.late_until := last_measured + interval '1 microsecond';
        else
          new.late_for := array[]::bigint[];
          new.late_until := null;
        end if;
        return new;
      end $$
      """,
  ).block_rollback(),
]

pub const decision_steps: List<db.Step> = [
  db.step(
    "create_decision",
    """
      create table decision (
        id bigserial primary key,
        action text not null check (action in ('scrap', 'release')),
        lens text collate "C" not null,
        measurement_id bigint references measurement,
        up_to numeric(18, 6) check (up_to > 0 and up_to <= 100000000),
        reason text not null,
        recorded_by bigint not null references account,
        recorded_at timestamptz not null default now()
          check (isfinite(recorded_at) and recorded_at < '20000-01-01Z'),
        check ((action = 'release') = (measurement_id is not null)),
        check ((action = 'release') = (up_to is not null)));
      create index decision_by_lens on decision (lens, id)
      """,
  ),
  db_rules.on_update("decision_is_final", "decision", "false"),
  db_rules.on_delete("decision_is_kept", "decision", "false"),
  db.step(
    "create_decision_withdrawal",
    """
      create table decision_withdrawal (
        decision_id bigint primary key references decision,
        withdrawn_because text not null,
        withdrawn_by bigint not null references account,
        withdrawn_at timestamptz not null default now()
          check (isfinite(withdrawn_at) and withdrawn_at < '20000-01-01Z'))
      """,
  ),
  db_rules.on_update("decision_withdrawal_is_final", "decision_withdrawal", "false"),
  db_rules.on_delete("decision_withdrawal_is_kept", "decision_withdrawal", "false"),
]

pub const extension_steps: List<db.Step> = [
  db.step(
    "create_extension",
    """
      create table extension (
        id bigserial primary key,
        calibration_id bigint not null references calibration,
        granted_at timestamptz not null,
        valid_until timestamptz not null,
        reason text not null,
        recorded_by bigint not null references account,
        recorded_at timestamptz not null default now(),
        check (isfinite(least(granted_at, recorded_at))),
        check (greatest(granted_at, valid_until, recorded_at) < '20000-01-01Z'));
      create index extension_by_calibration on extension (calibration_id, valid_until)
      """,
  ),
  db_rules.on_update("extension_is_final", "extension", "false"),
  db_rules.on_delete("extension_is_kept", "extension", "false"),

  // It's in hours, since the length of a day would depend on the writer's time zone.
  db_rules.on_insert(
    "extension_is_within_30_days",
    "extension",
    """
      exists (
        select 1 from calibration
        where calibration.id = new.calibration_id and calibration.valid_until < new.valid_until
          and new.valid_until <= calibration.valid_until + interval '720 hours')
      """,
  ),

  // These replace the first check_new_measurement and calibration_is_traceable, to count
  // extensions. An older build would leave the lenses that were measured under one off its lists.
  db.step(
    "accept_measurements_under_extensions",
    """
      select set_config('search_path', current_setting('search_path') || ', pg_temp', true);
      create or replace function check_new_measurement() returns trigger language plpgsql
      set search_path from current as $$
      begin
        if current_setting('transaction_isolation') <> 'serializable' then
          perform break_rule('writer_is_serializable');
        elsif (
          select id = new.calibration_id and (new.taken_at < valid_until or exists (
            select 1 from extension
            where extension.calibration_id = new.calibration_id
              and extension.granted_at <= new.taken_at and new.taken_at < extension.valid_until))
          from calibration
          where gauge_id = new.gauge_id and valid_from <= new.taken_at
          order by valid_from desc limit 1) is not true
        then
          perform break_rule('measurement_relies_on_one_in_force');
        end if;
        return new;
      end $$
      """,
  ).block_rollback(),
  db_rules.on_insert(
    "calibration_leads_to_a_certificate",
    "calibration",
    """
      case when new.master_id is null
        then exists (select 1 from gauge where id = new.gauge_id and tier = 0)
        else exists (
          select 1 from calibration above, gauge master, gauge checked
          where above.id = new.master_calibration_id
            and master.id = new.master_id and checked.id = new.gauge_id
            and master.tier < checked.tier and master.unit = checked.unit
            and above.valid_from <= new.valid_from
            and (new.valid_from < above.valid_until or exists (
              select 1 from extension
              where extension.calibration_id = new.master_calibration_id
                and extension.granted_at <= new.valid_from
                and new.valid_from < extension.valid_until))
            and above.total_uncertainty <= new.total_uncertainty)
      end
      """,
  ),
  db_rules.drop("calibration_is_traceable"),
]

const import_steps: List<db.Step> = [
  // This is a plain trigger too, since with db_rules every new measurement would take a turn. A
  // measurement never changes, so it holds at any isolation level.
  db.step(
    "check_new_release",
    """
      select set_config('search_path', current_setting('search_path') || ', pg_temp', true);
      create function check_new_release() returns trigger language plpgsql
      set search_path from current as $$
      begin
        if not exists (select 1 from measurement where id = new.measurement_id and lens = new.lens)
        then
          perform break_rule('release_names_its_lens');
        end if;
        return null;
      end $$;

      create trigger check_new after insert on decision
        for each row when (new.action = 'release') execute function check_new_release()
      """,
  ).ignorable(),

  // A serial number has to be an `inputs.Label`, or its lens couldn't be looked up or scrapped.
  // The characters are Unicode's White_Space. It's `not valid`, so that old rows may stay.
  db.step(
    "measurement_has_a_serial_number",
    """
      alter table measurement add constraint measurement_has_a_serial_number check (
        char_length(lens) between 1 and 100 and left(lens, 1) || right(lens, 1)
          !~ '[\\t-\\r \\u0085\\u00a0\\u1680\\u2000-\\u200a\\u2028\\u2029\\u202f\\u205f\\u3000]') not valid
      """,
  ).ignorable(),
]
