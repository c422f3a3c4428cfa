// What the register says of particular lenses, which is worked out from all of their measurements.
import json { Json }
import sql { Row }
import server/db { Tx }
import server/http { SignedIn }
import server/verbs { Verbs }
import ./access { CalibrationId, MeasurementId }
import ./calibrations
import ./chains { Lineage }
import ./decisions { Standing }
import ./doubt { DriftIndex, Judge }
import ./drifts
import ./inputs { Label }
import ./measurements { Measurement }
import ./quantities { Quantity }
import ./status { DoubtStatus, LensStatus }

pub fn add_routes(edit router: http.Router<Text>) {
  router.with(judging_limits(), group => group.query("GET /lens-status", show_status))
}

// A reference's drift may reach years of calibrations, and a lens may be judged by as many.
pub fn judging_limits() -> http.Options { http.Options { cpu: 10s, memory: 1 << 30 } }

pub data DoubtfulLens is Json { lens: Text, status: LensStatus, doubts: List<Doubt> }

// A measurement that passed by less than `uncertainty` plus `drift`.
pub data Doubt {
  measurement: Measurement,
  calibration_id: CalibrationId,  // The first of the chain that the figures come from.
  uncertainty: Quantity,
  drift: Quantity,
  status: DoubtStatus,
  retest_id: MeasurementId?,
} where drift > 0 and 0 <= measurement.margin < uncertainty + drift

data OneLens is http.Query { lens: Label }
data StatusOfLens is Json { lens: Text, status: Text }

fn show_status(_: SignedIn<Text>, edit tx: Tx, wanted: OneLens) -> StatusOfLens {
  measurements.check_measured(edit tx, wanted.lens)
  found = status_of(edit tx, wanted.lens)
  StatusOfLens { lens: wanted.lens, status: found?.name else "not_listed" }
}

// A lens may be scrapped or failed with no doubt to be listed for.
pub fn status_of(edit tx: Tx, lens: Text) -> LensStatus? {
  found = examine_one(edit tx, lens)
  found.status_of(lens, found.doubts)
}

pub fn doubts_of(edit tx: Tx, lens: Text) -> List<Doubt> { examine_one(edit tx, lens).doubts }

// Returns those of the lenses that are doubtful, in order, each with all of its doubts.
pub fn assess(edit tx: Tx, lenses: [Text], all_drifts: DriftIndex) -> List<DoubtfulLens> {
  group_by_lens(examine(edit tx, lenses, all_drifts))
}

// All that the statuses of some lenses depend on.
data Findings { doubts: List<Doubt>, out_of_limits: Set<Text>, decided: Standing }

// Every route takes a lens's status from here. `doubts` are those of that lens.
fn Findings.status_of(self, lens: Text, doubts: [Doubt]) -> LensStatus? {
  status.of_lens(
    @decided.scrapped.has(lens),
    @out_of_limits.has(lens),
    doubts.map(each => each.status),
  )
}

fn examine_one(edit tx: Tx, lens: Text) -> Findings {
  all_drifts = drifts.index(edit tx)
  examine(edit tx, [lens], all_drifts)
}

fn examine(edit tx: Tx, lenses: [Text], all_drifts: DriftIndex) -> Findings {
  rows = access.measurements().where("lens = any({lenses})")
  history = tx.all<Measurement>("select * from {rows} order by lens, id")
  bases = bases_of(edit tx, rows, all_drifts)
  findings_in(history, bases, decisions.standing_for(edit tx, lenses))
}

fn findings_in(history: [Measurement], bases: Bases, take decided: Standing) -> Findings {
  // A lens that's known to be bad never looks fit to ship, whatever its doubts and releases.
  claim every last in history {
    if last.margin < 0 and is_last_of_feature(last, history) {
      every doubts: List<Doubt> {
        result.status_of(last.lens, doubts) is some(:failed | :scrapped)
      }
    }
  }

  doubts = doubts_in(history, bases, decided)
  Findings { doubts, out_of_limits: lenses_out_of_limits(history), decided }
}

// What the measurements that rely on one calibration share. `judges` has its own chain, and those
// of its gauge's late calibrations, each of which only judges the measurements since its date.
data Basis { unit: Text, judges: List<Judge> }
type Bases = Map<CalibrationId, Basis>

data Used is Row { id: CalibrationId, unit: Text, judges: List<CalibrationId> }

fn bases_of(edit tx: Tx, rows: sql.Rows<access.Measurements>, all_drifts: DriftIndex) -> Bases {
  // A measurement relies on the latest calibration that had begun, of those entered before it. So
  // one that's dated between that and the measurement was entered afterward.
  found = tx.all<Used>("""
    select calibration_id as id,
      (select unit from {access.gauges()} where gauge.id = used.gauge_id) as unit,
      array(
        select judge.id from {access.calibrations()} judge
        where judge.gauge_id = used.gauge_id and judge.valid_from <= used.last_taken
          and judge.valid_from >= (
            select own.valid_from from {access.calibrations()} own
            where own.id = used.calibration_id)) as judges
    from (
      select calibration_id, gauge_id, max(taken_at) as last_taken from {rows}
      group by calibration_id, gauge_id) as used
    """)
  lineage = calibrations.lineage(edit tx, Set.of(found.flat_map(used => used.judges)).keys())
  Map.of(found, used => (used.id, basis_of(used, lineage, all_drifts)))
}

fn basis_of(used: Used, lineage: Lineage, all_drifts: DriftIndex) -> Basis {
  // Each judge has the whole chain of its calibration, and counts every drift.
  claim result.judges.size == used.judges.size and every i, judge in result.judges {
    judge.chain == chains.follow(lineage, used.judges[i]) and judge.drifts == all_drifts.all
  }

  Basis {
    unit: used.unit,
    judges: used.judges.map(id => Judge(chains.follow(lineage, id), all_drifts)),
  }
}

fn doubts_in(history: [Measurement], bases: Bases, decided: Standing) -> List<Doubt> {
  // Every doubtful measurement is here, whatever has been measured or decided since.
  claim every each in history {
    if worst_doubt(each, bases[each.calibration_id].judges) is not none {
      any found in result { found.measurement == each }
    }
  }

  // There are no others, and each has its worst chain's figures.
  claim every found in result {
    history.has(found.measurement)
      and worst_doubt(found.measurement, bases[found.measurement.calibration_id].judges)
        is some(worst)
      and found.calibration_id == worst.calibration_id
      and found.uncertainty == worst.uncertainty
      and found.drift == worst.drift
  }

  // None passes for settled without an answer.
  claim every found in result {
    if found.status is :cleared | :released { is_answered(found, history, bases, decided) }
  }

  latest = latest_by_subject(history, bases)
  history.filter_map(each => {
    worst = try worst_doubt(each, bases[each.calibration_id].judges)
    explain(each, worst, retest_of(each, history, bases, latest), bases, decided)
  })
}

fn explain(
  measurement: Measurement,
  worst: Figures,
  retest: Measurement?,
  bases: Bases,
  decided: Standing,
) -> Doubt {
  claim result.measurement == measurement and result.retest_id == retest?.id

  // Its status is the first of these that fits, or else open.
  claim (result.status == :failed) == (retest is some(later) and later.margin < 0)
  claim (result.status == :cleared) == (retest is some(later) and is_safe(later, bases))
  claim (result.status == :released)
    == (result.status is not :failed | :cleared and is_released(result, decided))

  Doubt {
    measurement,
    calibration_id: worst.calibration_id,
    uncertainty: worst.uncertainty,
    drift: worst.drift,
    status: status.of_doubt(
      worst.error(),
      retest.map(later => weigh_retest(later, bases[later.calibration_id].judges)),
      decided.released.get(measurement.id),
    ),
    retest_id: retest?.id,
  }
}

// ## Retests

// What a retest has in common with the measurement that it repeats.
data Subject { lens: Text, feature: Text, unit: Text, lower_limit: Quantity, upper_limit: Quantity }

fn subject_of(measurement: Measurement, bases: Bases) -> Subject {
  Subject {
    lens: measurement.lens,
    feature: measurement.feature,
    unit: bases[measurement.calibration_id].unit,
    lower_limit: measurement.lower_limit,
    upper_limit: measurement.upper_limit,
  }
}

// Of two that were taken together, the later is the one that was entered last.
fn follows(measurement: Measurement, other: Measurement) -> Bool {
  (measurement.taken_at, measurement.id.value) > (other.taken_at, other.id.value)
}

// Returns the position of each subject's latest measurement.
fn latest_by_subject(history: [Measurement], bases: Bases) -> Map<Subject, Int> {
  claim has_latest(result, history, bases)

  var latest = Map<Subject, Int>()
  for i, each in history {
    invariant has_latest(latest, history[..i], bases)

    edit best = latest.get_or_insert(subject_of(each, bases), i)
    if follows(each, history[best]) { best = i }
  }

  latest
}

fn retest_of(
  doubtful: Measurement,
  history: [Measurement],
  bases: Bases,
  latest: Map<Subject, Int>,
) -> Measurement? {
  proved require history.has(doubtful), has_latest(latest, history, bases)
  claim match result {
    some(later) => is_retest(later, doubtful, history, bases)
    none => every other in history {
      if are_alike(other, doubtful, bases) { other.taken_at <= doubtful.taken_at }
    }
  }

  last = history[latest[subject_of(doubtful, bases)]]
  if last.taken_at > doubtful.taken_at { last } else { none }
}

// A retest has to be safe by every chain, even one that no drift reaches.
fn weigh_retest(retest: Measurement, judges: [Judge]) -> status.Retest {
  errors = judges.filter_map(judge => figures_by(retest, judge)?.error())
  status.Retest {
    margin: retest.margin,
    error: errors.max() else panic("a measurement's own chain judges it"),
  }
}

// ## Lenses that are out of limits

// A feature's latest measurement counts, whatever its unit and limits.
fn lenses_out_of_limits(history: [Measurement]) -> Set<Text> {
  claim every last in history {
    if last.margin < 0 and is_last_of_feature(last, history) { result.has(last.lens) }
  }

  // There are no others, so a later pass undoes a failure.
  claim every lens in result {
    any last in history {
      last.lens == lens and last.margin < 0 and not is_superseded(last, history)
    }
  }

  latest = latest_by_feature(history)
  prove every last in history {
    if is_last_of_feature(last, history) { history[latest[feature_of(last)]] == last }
  }

  Set.of(latest.filter_map((feature, at) => {
    if history[at].margin < 0 { some(feature.lens) } else { none }
  }))
}

data Feature { lens: Text, name: Text }

fn feature_of(measurement: Measurement) -> Feature {
  Feature { lens: measurement.lens, name: measurement.feature }
}

// Returns the position of each feature's latest measurement.
fn latest_by_feature(history: [Measurement]) -> Map<Feature, Int> {
  claim has_each_feature(result, history)

  var latest = Map<Feature, Int>()
  for i, each in history {
    invariant has_each_feature(latest, history[..i])

    edit best = latest.get_or_insert(feature_of(each), i)
    if follows(each, history[best]) { best = i }
  }

  latest
}

spec fn has_each_feature(latest: Map<Feature, Int>, history: [Measurement]) -> Bool {
  every feature, at in latest {
    0 <= at < history.size
      and feature_of(history[at]) == feature
      and not is_superseded(history[at], history)
  } and every each in history { latest.has(feature_of(each)) }
}

spec fn is_last_of_feature(last: Measurement, history: [Measurement]) -> Bool {
  every other in history {
    if other.lens == last.lens and other.feature == last.feature {
      other == last or is_later(last, other)
    }
  }
}

spec fn is_superseded(earlier: Measurement, history: [Measurement]) -> Bool {
  any other in history {
    other.lens == earlier.lens and other.feature == earlier.feature and is_later(other, earlier)
  }
}

spec fn is_later(one: Measurement, other: Measurement) -> Bool {
  one.taken_at > other.taken_at
    or (one.taken_at == other.taken_at and one.id.value > other.id.value)
}

// ## Judging a measurement

// How far a measurement may be off, by the chain that begins with one calibration.
data Figures {
  calibration_id: CalibrationId,
  valid_from: Moment,
  uncertainty: Quantity,
  drift: Quantity,
}

fn Figures.error(self) -> Quantity { @uncertainty + @drift }

// Of the chains that make a measurement doubtful, picks the one with the largest uncertainty plus
// drift, or on a tie the earliest.
fn worst_doubt(measurement: Measurement, judges: [Judge]) -> Figures? {
  claim if result is not none {
    any judge in judges { doubt_by(measurement, judge) == result }
  }

  // One chain is enough, and no other can take its doubt away or lessen it.
  claim every judge in judges {
    if doubt_by(measurement, judge) is some(other) {
      result is some(worst)
        and other.uncertainty + other.drift <= worst.uncertainty + worst.drift
        and if other.uncertainty + other.drift == worst.uncertainty + worst.drift {
          worst.valid_from <= other.valid_from
        }
    }
  }

  doubts = judges.filter_map(judge => doubt_by(measurement, judge))
  doubts.min_by(each => (-each.error(), each.valid_from))
}

// Judges a measurement by one chain alone.
fn doubt_by(measurement: Measurement, judge: Judge) -> Figures? {
  claim (result is not none)
    == (measurement.margin >= 0
      and judge.chain[0].valid_from <= measurement.taken_at
      and doubt.is_too_narrow(
        judge.chain, measurement.taken_at, measurement.margin.units, judge.drifts,
      ))

  claim if result is some(found) {
    found.calibration_id == judge.chain[0].id
      and found.valid_from == judge.chain[0].valid_from
      and found.uncertainty == judge.chain[0].total_uncertainty
      and found.drift.units == doubt.whole_drift(judge.chain, measurement.taken_at, judge.drifts)
  }

  figures = try figures_by(measurement, judge)
  if figures.drift > 0 and 0 <= measurement.margin < figures.error() { figures } else { none }
}

// Returns none for a late calibration that's dated after the measurement.
fn figures_by(measurement: Measurement, judge: Judge) -> Figures? {
  first = judge.chain[0]
  if measurement.taken_at < first.valid_from { return none }
  Figures {
    calibration_id: first.id,
    valid_from: first.valid_from,
    uncertainty: first.total_uncertainty,
    drift: judge.total_drift(measurement.taken_at),
  }
}

// ## From doubts to lenses

fn group_by_lens(found: Findings) -> List<DoubtfulLens> {
  // Each doubtful measurement's lens is listed, and no lens is listed twice.
  claim every each in found.doubts {
    any listed in result { listed.lens == each.measurement.lens }
  }

  claim every i in 0..result.size {
    every j in 0..i { result[i].lens != result[j].lens }
  }

  // A lens has all of its own doubts and no others, and isn't listed without one.
  claim every listed in result {
    listed.doubts.size > 0
      and listed.doubts == found.doubts.filter(each => each.measurement.lens == listed.lens)
  }

  // Its status comes from all of those, so it's only cleared or released while each of them is.
  claim every listed in result {
    some(listed.status) == found.status_of(listed.lens, listed.doubts)
  }

  claim every listed in result {
    if listed.status is :cleared | :released {
      every each in listed.doubts { each.status is :cleared | :released }
    }
  }

  groups = found.doubts.group_by(each => each.measurement.lens)
  groups.entry_list().map(group => DoubtfulLens {
    lens: group.key,
    status: found.status_of(group.key, group.value) else panic("a lens with a doubt has a status"),
    doubts: group.value,
  })
}

// ## What answers a doubt, as the claims state it

spec fn are_alike(one: Measurement, other: Measurement, bases: Bases) -> Bool {
  one.lens == other.lens
    and one.feature == other.feature
    and bases.get(one.calibration_id)?.unit == bases.get(other.calibration_id)?.unit
    and one.lower_limit == other.lower_limit
    and one.upper_limit == other.upper_limit
}

spec fn is_latest(last: Measurement, history: [Measurement], bases: Bases) -> Bool {
  every other in history {
    if are_alike(other, last, bases) {
      other.taken_at < last.taken_at
        or (other.taken_at == last.taken_at and other.id.value <= last.id.value)
    }
  }
}

spec fn has_latest(latest: Map<Subject, Int>, history: [Measurement], bases: Bases) -> Bool {
  every subject, at in latest {
    0 <= at < history.size
      and bases.has(history[at].calibration_id)
      and subject_of(history[at], bases) == subject
      and is_latest(history[at], history, bases)
  }
    and every each in history {
      bases.has(each.calibration_id) and latest.has(subject_of(each, bases))
    }
}

spec fn is_retest(
  later: Measurement,
  doubtful: Measurement,
  history: [Measurement],
  bases: Bases,
) -> Bool {
  history.has(later)
    and are_alike(later, doubtful, bases)
    and later.taken_at > doubtful.taken_at
    and is_latest(later, history, bases)
}

// No chain that judges it could put it outside its limits.
spec fn is_safe(retest: Measurement, bases: Bases) -> Bool {
  retest.margin >= 0
    and bases.get(retest.calibration_id) is some(basis)
    and every judge in basis.judges {
      first = judge.chain[0]
      if first.valid_from <= retest.taken_at {
        retest.margin.units
          >= first.total_uncertainty.units
            + doubt.whole_drift(judge.chain, retest.taken_at, judge.drifts)
      }
    }
}

spec fn is_released(found: Doubt, decided: Standing) -> Bool {
  decided.released.get(found.measurement.id) is some(up_to)
    and up_to.units >= found.uncertainty.units + found.drift.units
}

spec fn is_answered(found: Doubt, history: [Measurement], bases: Bases, decided: Standing) -> Bool {
  is_released(found, decided) or any later in history {
    is_retest(later, found.measurement, history, bases) and is_safe(later, bases)
  }
}
