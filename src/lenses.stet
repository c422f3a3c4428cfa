// What the register says of particular lenses, which is worked out from all of their measurements.
import format
import json { Json }
import sql { Row }
import server/db { Tx }
import server/http { SignedIn }
import server/verbs { Verbs }
import ./access { CalibrationId, MeasurementId }
import ./calibrations
import ./chains { Lineage }
import ./decisions { Standing }
import ./doubt { DriftIndex }
import ./drifts
import ./inputs { Label }
import ./measurements { Measurement }
import ./quantities { Quantity }
import ./status { DoubtStatus, LensStatus }

pub fn add_routes(edit router: http.Router<Text>) {
  router.with(judging_limits(), group => group.query("GET /lens-status", show_status))
}

// A reference's drift may reach years of calibrations, and a lens may be judged by as many.
pub fn judging_limits() -> http.Options { http.Options { cpu: 10s, memory: 1 << 30 } }

pub data DoubtfulLens is Json { lens: Text, status: LensStatus, doubts: List<Doubt> }

// A measurement that passed by less than `uncertainty` plus `drift`.
pub data Doubt {
  measurement: Measurement,
  calibration_id: CalibrationId,  // The first of the chain that the figures come from.
  uncertainty: Quantity,
  drift: Quantity,
  status: DoubtStatus,
  retest_id: MeasurementId?,
} where drift > 0 and 0 <= measurement.margin < uncertainty + drift

data OneLens is http.Query { lens: Label }
data StatusOfLens is Json { lens: Text, status: Text }

// A scrapped lens stays scrapped, even once it has no doubt to be listed for.
fn show_status(_: SignedIn<Text>, edit tx: Tx, wanted: OneLens) -> StatusOfLens {
  measurements.check_measured(edit tx, wanted.lens)
  is_scrapped = decisions.is_scrapped(edit tx, wanted.lens)
  doubts = doubts_of(edit tx, wanted.lens)
  found = status.of_lens(is_scrapped, doubts.map(each => each.status))
  StatusOfLens { lens: wanted.lens, status: found?.name else "not_listed" }
}

pub fn doubts_of(edit tx: Tx, lens: Text) -> List<Doubt> {
  all_drifts = drifts.index(edit tx)
  assess(edit tx, [lens], all_drifts).flat_map(listed => listed.doubts)
}

// A measurement, its gauge's unit, and the calibrations whose chains judge it.
data Judged is Row {
  measurement: format.Flat<Measurement>,
  unit: Text,
  judges: List<CalibrationId>,
}

// Returns those of the lenses that are doubtful, in order, each with all of its doubts.
pub fn assess(edit tx: Tx, lenses: [Text], all_drifts: DriftIndex) -> List<DoubtfulLens> {
  // A measurement relies on the latest calibration that had begun, of those entered before it. So
  // one that's dated between that and the measurement was entered afterward.
  history = tx.all<Judged>("""
    select measurement.*, array(
      select judge.id from {access.calibrations()} judge
      where judge.gauge_id = measurement.gauge_id and judge.valid_from <= measurement.taken_at
        and judge.valid_from >= (
          select own.valid_from from {access.calibrations()} own
          where own.id = measurement.calibration_id)) as judges,
      (select unit from {access.gauges()} where gauge.id = measurement.gauge_id) as unit
    from {access.measurements()} where lens = any({lenses}) order by lens, id
    """)
  lineage = calibrations.lineage(edit tx, Set.of(history.flat_map(each => each.judges)).keys())
  decided = decisions.standing_for(edit tx, lenses)
  group_by_lens(doubts_in(history, decided, lineage, all_drifts), decided)
}

fn doubts_in(
  history: [Judged],
  decided: Standing,
  lineage: Lineage,
  all_drifts: DriftIndex,
) -> List<Doubt> {
  latest = latest_by_subject(history)
  history.filter_map(
    each => explain(each, retest_of(each, history, latest), decided, lineage, all_drifts)
  )
}

// Returns a measurement's doubt, if it has one.
fn explain(
  judged: Judged,
  retest: Judged?,
  decided: Standing,
  lineage: Lineage,
  all_drifts: DriftIndex,
) -> Doubt? {
  claim if result is some(found) { found.measurement == judged.measurement.value }

  worst = try worst_doubt(judged.measurement.value, judged.judges, lineage, all_drifts)
  Doubt {
    measurement: judged.measurement.value,
    calibration_id: worst.calibration_id,
    uncertainty: worst.uncertainty,
    drift: worst.drift,
    status: status.of_doubt(
      worst.error(),
      retest.map(later => weigh_retest(later, lineage, all_drifts)),
      decided.released.get(judged.measurement.value.id),
    ),
    retest_id: retest.map(later => later.measurement.value.id),
  }
}

// ## Retests

// What a retest has in common with the measurement that it repeats.
data Subject { lens: Text, feature: Text, unit: Text, lower_limit: Quantity, upper_limit: Quantity }

fn Judged.subject(self) -> Subject {
  measurement = @measurement.value
  Subject {
    lens: measurement.lens,
    feature: measurement.feature,
    unit: @unit,
    lower_limit: measurement.lower_limit,
    upper_limit: measurement.upper_limit,
  }
}

// Of two that were taken together, the later is the one that was entered last.
fn Judged.follows(self, other: Judged) -> Bool {
  (ours, theirs) = (@measurement.value, other.measurement.value)
  (ours.taken_at, ours.id.value) > (theirs.taken_at, theirs.id.value)
}

// Returns the position of each subject's latest measurement.
fn latest_by_subject(history: [Judged]) -> Map<Subject, Int> {
  var latest = Map<Subject, Int>()
  for i, each in history {
    edit best = latest.get_or_insert(each.subject(), i)
    if each.follows(history[best]) { best = i }
  }

  latest
}

fn retest_of(doubtful: Judged, history: [Judged], latest: Map<Subject, Int>) -> Judged? {
  last = history[latest[doubtful.subject()]]
  if last.measurement.value.taken_at > doubtful.measurement.value.taken_at { last } else { none }
}

// A retest has to be safe by every chain, even one that no drift reaches.
fn weigh_retest(retest: Judged, lineage: Lineage, all_drifts: DriftIndex) -> status.Retest {
  measurement = retest.measurement.value
  errors = retest.judges.map(id => figures_by(measurement, id, lineage, all_drifts).error())
  status.Retest {
    margin: measurement.margin,
    error: errors.max() else panic("a measurement's own chain judges it"),
  }
}

// ## Judging a measurement

// How far a measurement may be off, by the chain that begins with one calibration.
data Figures { calibration_id: CalibrationId, uncertainty: Quantity, drift: Quantity }

fn Figures.error(self) -> Quantity { @uncertainty + @drift }

// Of the chains that make a measurement doubtful, picks the one with the largest uncertainty plus
// drift, or on a tie the earliest.
fn worst_doubt(
  measurement: Measurement,
  judges: [CalibrationId],
  lineage: Lineage,
  all_drifts: DriftIndex,
) -> Figures? {
  claim if result is some(worst) {
    judges.has(worst.calibration_id)
      and doubt_by(measurement, worst.calibration_id, lineage, all_drifts) == result
  }

  // One chain is enough, and no other can take its doubt away or lessen it.
  claim every id in judges {
    if doubt_by(measurement, id, lineage, all_drifts) is some(other) {
      result is some(worst)
        and other.uncertainty + other.drift <= worst.uncertainty + worst.drift
        and if other.uncertainty + other.drift == worst.uncertainty + worst.drift {
          lineage[worst.calibration_id].valid_from <= lineage[id].valid_from
        }
    }
  }

  doubts = judges.filter_map(id => doubt_by(measurement, id, lineage, all_drifts))
  doubts.min_by(each => (-each.error(), lineage[each.calibration_id].valid_from))
}

// Judges a measurement by one chain alone.
fn doubt_by(
  measurement: Measurement,
  id: CalibrationId,
  lineage: Lineage,
  all_drifts: DriftIndex,
) -> Figures? {
  claim (result is not none)
    == (measurement.margin >= 0
      and doubt.is_too_narrow(
        chains.follow(lineage, id),
        measurement.taken_at,
        measurement.margin.units,
        all_drifts.all,
      ))

  claim if result is some(found) {
    found.calibration_id == id
      and found.uncertainty == lineage[id].total_uncertainty
      and found.drift.units
        == doubt.whole_drift(chains.follow(lineage, id), measurement.taken_at, all_drifts.all)
  }

  figures = figures_by(measurement, id, lineage, all_drifts)
  if figures.drift > 0 and 0 <= measurement.margin < figures.error() { figures } else { none }
}

fn figures_by(
  measurement: Measurement,
  id: CalibrationId,
  lineage: Lineage,
  all_drifts: DriftIndex,
) -> Figures {
  chain = chains.follow(lineage, id)
  Figures {
    calibration_id: id,
    uncertainty: chain[0].total_uncertainty,
    drift: doubt.total_drift(chain, measurement.taken_at, all_drifts.along(chain)),
  }
}

// ## From doubts to lenses

fn group_by_lens(doubts: [Doubt], decided: Standing) -> List<DoubtfulLens> {
  // Each doubtful measurement's lens is listed, and no lens is listed twice.
  claim every each in doubts {
    any listed in result { listed.lens == each.measurement.lens }
  }

  claim every i in 0..result.size {
    every j in 0..i { result[i].lens != result[j].lens }
  }

  // A lens has all of its own doubts and no others, and isn't listed without one.
  claim every listed in result {
    listed.doubts.size > 0
      and listed.doubts == doubts.filter(each => each.measurement.lens == listed.lens)
  }

  groups = doubts.group_by(each => each.measurement.lens)
  groups.entry_list().map(group => DoubtfulLens {
    lens: group.key,
    status: status.of_lens(decided.scrapped.has(group.key), group.value.map(each => each.status))
      else panic("a lens with a doubt has a status"),
    doubts: group.value,
  })
}
