// What the register says of particular lenses, which is worked out from all of their measurements.
import json { Json }
import sql { Row }
import server/db { Tx }
import ../access { CalibrationId, MeasurementId }
import ./error_bounds { ErrorBounds }
import ../calibrations
import ../chains { Lineage }
import ./standing_decisions { StandingDecisions }
import ./chain_drift { DriftIndex, JudgingChain }
import ../drifts
import ../measurements { Measurement }
import ../quantities { Quantity }
import ./status { DoubtStatus, LensStatus }
import ./worst_by_date { Figures }

pub data DoubtfulLens is Json { lens: Text, status: LensStatus, doubts: List<Doubt> }

// A measurement that passed by less than `uncertainty` plus `drift`.
pub data Doubt {
  measurement: Measurement,
  calibration_id: CalibrationId,  // The first of the chain that the figures come from.
  uncertainty: Quantity,
  drift: Quantity,
  status: DoubtStatus,
  retest_id: MeasurementId?,
} where drift > 0 and 0 <= measurement.margin < uncertainty + drift

// A lens may be scrapped or failed with no doubt to be listed for.
pub fn status_of(edit tx: Tx, lens: Text) -> LensStatus? {
  found = examine_one(edit tx, lens)
  found.status_of(lens, found.doubts)
}

pub fn doubts_of(edit tx: Tx, lens: Text) -> List<Doubt> { examine_one(edit tx, lens).doubts }

// Assesses lenses for one request. It keeps each basis that it works out, since every batch of a
// long list may rely on the same ones.
pub type Assessor { pub readonly all_drifts: DriftIndex, bases: Bases }

pub fn Assessor.new(edit tx: Tx) -> Assessor {
  Assessor { all_drifts: drifts.index(edit tx), bases: Map() }
}

// Returns those of the lenses that are doubtful, in order, each with all of its doubts.
pub fn Assessor.assess(edit self, edit tx: Tx, lenses: [Text]) -> List<DoubtfulLens> {
  group_by_lens(@examine(edit tx, lenses))
}

// All that the statuses of some lenses depend on.
data LensFacts { doubts: List<Doubt>, out_of_limits: Set<Text>, decided: StandingDecisions }

// Every route takes a lens's status from here. `doubts` are those of that lens.
fn LensFacts.status_of(self, lens: Text, doubts: [Doubt]) -> LensStatus? {
  status.of_lens(
    @decided.scrapped.has(lens),
    @out_of_limits.has(lens),
    doubts.map(each => each.status),
  )
}

fn examine_one(edit tx: Tx, lens: Text) -> LensFacts {
  var assessor = Assessor(edit tx)
  assessor.examine(edit tx, [lens])
}

fn Assessor.examine(edit self, edit tx: Tx, lenses: [Text]) -> LensFacts {
  rows = access.measurements().where("lens = any({lenses})")
  history = tx.all<Measurement>("select * from {rows} order by lens, id")
  missing = Set.of(history.filter_map(each => {
    is_known = @bases.get(each.calibration_id) is some(known) and each.taken_at <= known.through
    if is_known { none } else { some(each.calibration_id) }
  }))

  if not missing.is_empty() { @load_bases(edit tx, rows, missing.keys()) }
  findings_in(history, @bases, standing_decisions.for_lenses(edit tx, lenses))
}

fn findings_in(history: [Measurement], bases: Bases, take decided: StandingDecisions) -> LensFacts {
  // A lens that's known to be bad never looks fit to ship, whatever its doubts and releases.
  claim every last in history {
    if last.margin < 0 and is_last_of_feature(last, history) {
      every doubts: List<Doubt> {
        result.status_of(last.lens, doubts) is some(:failed | :scrapped)
      }
    }
  }

  // Nothing else fails a lens, apart from a doubt's retest.
  claim every lens: Text {
    if result.status_of(lens, []) is some(:failed) { is_out_of_limits(lens, history) }
  }

  doubts = doubts_in(history, bases, decided)
  LensFacts { doubts, out_of_limits: lenses_out_of_limits(history), decided }
}

type Bases = Map<CalibrationId, ErrorBounds>

data Used is Row { id: CalibrationId, unit: Text, through: Moment, judges: List<CalibrationId> }

fn Assessor.load_bases(
  edit self,
  edit tx: Tx,
  rows: sql.Rows<access.Measurements>,
  ids: [CalibrationId],
) {
  // A measurement relies on the latest calibration that had begun, of those entered before it. So
  // one that's dated between that and the measurement was entered afterward.
  //
  // A basis goes on past these rows, up to the first calibration that isn't late for it. Nothing
  // relies on it from then on, so no later batch has to load it again.
  found = tx.all<Used>("""
    select id, through, (select unit from {access.gauges()} where gauge.id = span.gauge_id) as unit,
      array(
        select judge.id from {access.calibrations()} judge
        where judge.gauge_id = span.gauge_id
          and judge.valid_from between span.valid_from and span.through) as judges
    from (
      select own.id, own.gauge_id, own.valid_from, greatest(used.last_taken, coalesce((
        select later.valid_from - interval '1 microsecond' from {access.calibrations()} later
        where later.gauge_id = own.gauge_id and later.valid_from > own.valid_from
          and own.id <> all(later.late_for)
        order by later.valid_from limit 1), '20000-01-01Z')) as through
      from (
        select calibration_id, max(taken_at) as last_taken from {rows}
        group by calibration_id offset 0) as used
      cross join lateral (
        select * from {access.calibrations()} where calibration.id = used.calibration_id
        offset 0) as own
      where used.calibration_id = any({ids})
      offset 0) as span
    """)
  lineage = calibrations.lineage(edit tx, Set.of(found.flat_map(used => used.judges)).keys())
  for used in found { @bases[used.id] = basis_of(used, lineage, @all_drifts) }
}

fn basis_of(used: Used, lineage: Lineage, all_drifts: DriftIndex) -> ErrorBounds {
  // Each judge has the whole chain of its calibration, and counts every drift.
  claim result.chains.size == used.judges.size and every i, judge in result.chains {
    judge.links == chains.follow(lineage, used.judges[i]) and judge.drifts == all_drifts.all
  }

  judges = used.judges.map(id => JudgingChain(chains.follow(lineage, id), all_drifts))
  ErrorBounds(used.unit, judges, used.through)
}

fn doubts_in(history: [Measurement], bases: Bases, decided: StandingDecisions) -> List<Doubt> {
  // Every doubtful measurement is here, whatever has been measured or decided since.
  claim every each in history {
    if bases[each.calibration_id].worst_doubt(each) is not none {
      any found in result { found.measurement == each }
    }
  }

  // There are no others, and each has its worst chain's figures.
  claim every found in result {
    history.has(found.measurement)
      and bases[found.measurement.calibration_id].worst_doubt(found.measurement) is some(worst)
      and found.calibration_id == worst.calibration_id
      and found.uncertainty == worst.uncertainty
      and found.drift == worst.drift
  }

  // None passes for settled without an answer.
  claim every found in result {
    if found.status is :cleared | :released { is_answered(found, history, bases, decided) }
  }

  latest = latest_by_subject(history, bases)
  history.filter_map(each => {
    worst = try bases[each.calibration_id].worst_doubt(each)
    explain(each, worst, retest_of(each, history, bases, latest), bases, decided)
  })
}

fn explain(
  measurement: Measurement,
  worst: Figures,
  retest: Measurement?,
  bases: Bases,
  decided: StandingDecisions,
) -> Doubt {
  claim result.measurement == measurement and result.retest_id == retest?.id

  // Its status is the first of these that fits, or else open.
  claim (result.status == :failed) == (retest is some(later) and later.margin < 0)
  claim (result.status == :cleared) == (retest is some(later) and is_safe(later, bases))
  claim (result.status == :released)
    == (result.status is not :failed | :cleared and is_released(result, decided))

  Doubt {
    measurement,
    calibration_id: worst.calibration_id,
    uncertainty: worst.uncertainty,
    drift: worst.drift,
    status: status.of_doubt(
      worst.error(),
      retest.map(later => status.Retest {
        margin: later.margin,
        error: bases[later.calibration_id].largest_error(later.taken_at),
      }),
      decided.released.get((measurement.lens, measurement.id)),
    ),
    retest_id: retest?.id,
  }
}

// ## Retests

// What a retest has in common with the measurement that it repeats.
data Subject { lens: Text, feature: Text, unit: Text, lower_limit: Quantity, upper_limit: Quantity }

fn subject_of(measurement: Measurement, bases: Bases) -> Subject {
  Subject {
    lens: measurement.lens,
    feature: measurement.feature,
    unit: bases[measurement.calibration_id].unit,
    lower_limit: measurement.lower_limit,
    upper_limit: measurement.upper_limit,
  }
}

// Of two that were taken together, the later is the one that was entered last.
fn follows(measurement: Measurement, other: Measurement) -> Bool {
  (measurement.taken_at, measurement.id.value) > (other.taken_at, other.id.value)
}

// Returns the position of each subject's latest measurement.
fn latest_by_subject(history: [Measurement], bases: Bases) -> Map<Subject, Int> {
  claim has_latest(result, history, bases)

  var latest = Map<Subject, Int>()
  for i, each in history {
    invariant has_latest(latest, history[..i], bases)

    edit best = latest.get_or_insert(subject_of(each, bases), i)
    if follows(each, history[best]) { best = i }
  }

  latest
}

fn retest_of(
  doubtful: Measurement,
  history: [Measurement],
  bases: Bases,
  latest: Map<Subject, Int>,
) -> Measurement? {
  proved require history.has(doubtful), has_latest(latest, history, bases)
  claim match result {
    some(later) => is_retest(later, doubtful, history, bases)
    none => every other in history {
      if are_alike(other, doubtful, bases) { other.taken_at <= doubtful.taken_at }
    }
  }

  last = history[latest[subject_of(doubtful, bases)]]
  if last.taken_at > doubtful.taken_at { last } else { none }
}

// ## Lenses that are out of limits

// A feature's latest measurement counts, whatever its unit and limits.
fn lenses_out_of_limits(history: [Measurement]) -> Set<Text> {
  claim every last in history {
    if last.margin < 0 and is_last_of_feature(last, history) { result.has(last.lens) }
  }

  // There are no others, so a later pass undoes a failure.
  claim every lens in result { is_out_of_limits(lens, history) }

  latest = latest_by_feature(history)
  Set.of(latest.filter_map((feature, at) => {
    if history[at].margin < 0 { some(feature.lens) } else { none }
  }))
}

data Feature { lens: Text, name: Text }

fn feature_of(measurement: Measurement) -> Feature {
  Feature { lens: measurement.lens, name: measurement.feature }
}

// Returns the position of each feature's latest measurement.
fn latest_by_feature(history: [Measurement]) -> Map<Feature, Int> {
  claim has_each_feature(result, history)

  var latest = Map<Feature, Int>()
  for i, each in history {
    invariant has_each_feature(latest, history[..i])

    edit best = latest.get_or_insert(feature_of(each), i)
    if follows(each, history[best]) { best = i }
  }

  latest
}

spec fn has_each_feature(latest: Map<Feature, Int>, history: [Measurement]) -> Bool {
  every feature, at in latest {
    0 <= at < history.size
      and feature_of(history[at]) == feature
      and not is_superseded(history[at], history)
  } and every each in history { latest.has(feature_of(each)) }
}

spec fn is_out_of_limits(lens: Text, history: [Measurement]) -> Bool {
  any last in history {
    last.lens == lens and last.margin < 0 and not is_superseded(last, history)
  }
}

spec fn is_last_of_feature(last: Measurement, history: [Measurement]) -> Bool {
  every other in history {
    if other.lens == last.lens and other.feature == last.feature {
      other == last or is_later(last, other)
    }
  }
}

spec fn is_superseded(earlier: Measurement, history: [Measurement]) -> Bool {
  any other in history {
    other.lens == earlier.lens and other.feature == earlier.feature and is_later(other, earlier)
  }
}

spec fn is_later(one: Measurement, other: Measurement) -> Bool {
  one.taken_at > other.taken_at
    or (one.taken_at == other.taken_at and one.id.value > other.id.value)
}

// ## From doubts to lenses

fn group_by_lens(found: LensFacts) -> List<DoubtfulLens> {
  // Each doubtful measurement's lens is listed, and no lens is listed twice.
  claim every each in found.doubts {
    any listed in result { listed.lens == each.measurement.lens }
  }

  claim every i in 0..result.size {
    every j in 0..i { result[i].lens != result[j].lens }
  }

  // A lens has all of its own doubts and no others, and isn't listed without one.
  claim every listed in result {
    listed.doubts.size > 0
      and listed.doubts == found.doubts.filter(each => each.measurement.lens == listed.lens)
  }

  // Its status comes from all of those, so it's only cleared or released while each of them is.
  claim every listed in result {
    some(listed.status) == status.of_lens(
      found.decided.scrapped.has(listed.lens),
      found.out_of_limits.has(listed.lens),
      listed.doubts.map(each => each.status),
    )
  }

  claim every listed in result {
    if listed.status is :cleared | :released {
      every each in listed.doubts { each.status is :cleared | :released }
    }
  }

  groups = found.doubts.group_by(each => each.measurement.lens)
  groups.entry_list().map(group => DoubtfulLens {
    lens: group.key,
    status: found.status_of(group.key, group.value) else panic("a lens with a doubt has a status"),
    doubts: group.value,
  })
}

// ## What answers a doubt, as the claims state it

spec fn are_alike(one: Measurement, other: Measurement, bases: Bases) -> Bool {
  one.lens == other.lens
    and one.feature == other.feature
    and bases.get(one.calibration_id)?.unit == bases.get(other.calibration_id)?.unit
    and one.lower_limit == other.lower_limit
    and one.upper_limit == other.upper_limit
}

spec fn is_latest(last: Measurement, history: [Measurement], bases: Bases) -> Bool {
  every other in history {
    if are_alike(other, last, bases) {
      other.taken_at < last.taken_at
        or (other.taken_at == last.taken_at and other.id.value <= last.id.value)
    }
  }
}

spec fn has_latest(latest: Map<Subject, Int>, history: [Measurement], bases: Bases) -> Bool {
  every subject, at in latest {
    0 <= at < history.size
      and bases.has(history[at].calibration_id)
      and subject_of(history[at], bases) == subject
      and is_latest(history[at], history, bases)
  }
    and every each in history {
      bases.has(each.calibration_id) and latest.has(subject_of(each, bases))
    }
}

spec fn is_retest(
  later: Measurement,
  doubtful: Measurement,
  history: [Measurement],
  bases: Bases,
) -> Bool {
  history.has(later)
    and are_alike(later, doubtful, bases)
    and later.taken_at > doubtful.taken_at
    and is_latest(later, history, bases)
}

// No chain that judges it could put it outside its limits.
spec fn is_safe(retest: Measurement, bases: Bases) -> Bool {
  retest.margin >= 0
    and bases.get(retest.calibration_id) is some(basis)
    and every judge in basis.chains {
      first = judge.links[0]
      if first.valid_from <= retest.taken_at {
        retest.margin.units
          >= first.total_uncertainty.units
            + chain_drift.whole_drift(judge.links, retest.taken_at, judge.drifts)
      }
    }
}

spec fn is_released(found: Doubt, decided: StandingDecisions) -> Bool {
  decided.released.get((found.measurement.lens, found.measurement.id)) is some(up_to)
    and up_to.units >= found.uncertainty.units + found.drift.units
}

spec fn is_answered(
  found: Doubt,
  history: [Measurement],
  bases: Bases,
  decided: StandingDecisions,
) -> Bool {
  is_released(found, decided) or any later in history {
    is_retest(later, found.measurement, history, bases) and is_safe(later, bases)
  }
}
