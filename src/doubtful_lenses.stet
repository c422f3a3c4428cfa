// The quality manager's lists. They're worked out from the register at each request, so they
// include checks and measurements that were entered after a drift was reported.
import error
import format
import json { Json }
import sql { Row }
import tasks
import server/db { Page, Tx }
import server/http
import server/verbs { Verbs }
import ./access { CalibrationId, MeasurementId, QualityManager }
import ./calibrations
import ./chains { Lineage }
import ./doubt { Drift, DriftIndex }
import ./drifts { Reached }
import ./inputs { Paging }
import ./measurements { Measurement }
import ./quantities { Quantity }

pub fn add_routes(edit router: http.Router<Text>) {
  // A reference's drift may reach years of calibrations.
  router.with(http.Options { cpu: 10s, memory: 1 << 30 }, group => {
    group.query("GET /drifts/:id/lenses", list_for_one_drift)
    group.query("GET /doubtful-lenses", list_for_all_drifts)
  })
}

pub data DoubtfulLens is Json { lens: Text, doubts: List<Doubt> }

// A measurement that passed by less than `uncertainty` plus `drift`.
pub data Doubt {
  measurement: Measurement,
  calibration_id: CalibrationId,  // The first of the chain that the figures come from.
  uncertainty: Quantity,
  drift: Quantity,
} where drift > 0 and 0 <= measurement.margin < uncertainty + drift

fn list_for_one_drift(
  _: QualityManager,
  edit tx: Tx,
  id: Int,
  paging: Paging,
) -> Page<DoubtfulLens> {
  reach = drifts.reach_of(edit tx, id)
  list_lenses(edit tx, reach, paging)
}

fn list_for_all_drifts(_: QualityManager, edit tx: Tx, paging: Paging) -> Page<DoubtfulLens> {
  reach = drifts.reach_of_all(edit tx)
  list_lenses(edit tx, reach, paging)
}

data Match is Row { lens: Text, measurement_ids: List<MeasurementId> }

// A page is of lenses and not of measurements, so that no lens is split between two pages.
fn list_lenses(edit tx: Tx, reach: [Reached], paging: Paging) -> Page<DoubtfulLens> {
  // Every drift counts, even in the list for one, since two may spoil a lens that neither would.
  all_drifts = DriftIndex(tx.all<Drift>("select * from {drifts.standing()}"))
  lineage = calibrations.lineage(edit tx, reach.map(reached => reached.id))
  bands = bands_within(reach, lineage, all_drifts)

  page = tx.page<Match>(lenses_in(bands), "lens", paging.page())
  ids = page.items.flat_map(each => each.measurement_ids)
  Page { items: group_by_lens(explain_all(edit tx, ids, all_drifts)), next: page.next }
}

// A guard band, for the measurements that rely on one calibration.
data Band { calibration_id: CalibrationId, guard: doubt.GuardBand }

// Gathers the guard bands of the calibrations in reach, each from when a drift first reached it. A
// late one's also apply to the measurements that it was late for.
fn bands_within(reach: [Reached], lineage: Lineage, all_drifts: DriftIndex) -> List<Band> {
  // No band is lost, and there are no others.
  claim if succeeds {
    every reached in reach {
      chain = chains.follow(lineage, reached.id)
      every guard in all_drifts.guard_bands(chain, reached.since, reached.until) {
        result.has(Band { calibration_id: reached.id, guard })
          and every earlier in reached.late_for {
            result.has(Band { calibration_id: earlier, guard })
          }
      }
    }
  }

  claim if succeeds {
    every band in result {
      any reached in reach {
        chain = chains.follow(lineage, reached.id)
        (band.calibration_id == reached.id or reached.late_for.has(band.calibration_id))
          and all_drifts.guard_bands(chain, reached.since, reached.until).has(band.guard)
      }
    }
  }

  var bands = List<Band>()
  for i, reached in reach {
    // Inspectors' requests share this core.
    if i % 1000 == 0 and not tasks.yield_now() { fail error.stopped("the list was canceled") }

    chain = chains.follow(lineage, reached.id)
    for guard in all_drifts.guard_bands(chain, reached.since, reached.until) {
      bands.push(Band { calibration_id: reached.id, guard })
      for earlier in reached.late_for { bands.push(Band { calibration_id: earlier, guard }) }
    }
  }

  bands
}

// Picks the measurements that passed, but inside one of their calibration's bands, by lens.
fn lenses_in(bands: [Band]) -> sql.Rows<Match> {
  ids = bands.map(band => band.calibration_id)
  starts = bands.map(band => band.guard.since.micros())
  widths = bands.map(band => band.guard.width)

  // The starts go as numbers, since a list of Moments goes as text that Postgres can't read if one
  // of them is before year 0.
  //
  // A band only looks at the margins that earlier bands haven't covered, so a measurement is found
  // once, however many late calibrations judge it.
  //
  // `offset 0` makes Postgres look each band up in the index. Left to choose a join, it may compare
  // every measurement with every band.
  """
    select lens, array_agg(id) as measurement_ids
    from (
      select *, coalesce(max(width) over (
        partition by calibration_id order by since
        rows between unbounded preceding and 1 preceding), 0) as covered
      from unnest({ids}::bigint[], {starts}::bigint[], {widths}::numeric[])
        as given (calibration_id, since, width)) as band
    cross join lateral (
      select id, lens from {access.measurements()}
      where measurement.calibration_id = band.calibration_id
        and margin >= band.covered and margin < band.width
        and band.since <= extract(epoch from taken_at) * 1000000
      offset 0) as inside
    group by lens
    """
}

// A measurement, and the calibrations whose chains judge it.
data Judged is Row { measurement: format.Flat<Measurement>, judges: List<CalibrationId> }

// The figures are the same in every list, so they may come from a chain that's outside its reach.
fn explain_all(edit tx: Tx, ids: [MeasurementId], all_drifts: DriftIndex) -> List<Doubt> {
  // A measurement relies on the latest calibration that had begun, of those entered before it. So
  // one that's dated between that and the measurement was entered afterward.
  found = tx.all<Judged>("""
    select measurement.*, array(
      select judge.id from {access.calibrations()} judge
      where judge.gauge_id = measurement.gauge_id and judge.valid_from <= measurement.taken_at
        and judge.valid_from >= (
          select own.valid_from from {access.calibrations()} own
          where own.id = measurement.calibration_id)) as judges
    from {access.measurements()} where id = any({ids}) order by lens, id
    """)
  lineage = calibrations.lineage(edit tx, Set.of(found.flat_map(each => each.judges)).keys())

  // SQL picked these, which no proof can see into, so each one is checked again here.
  found.map(each => {
    worst_doubt(each.measurement.value, each.judges, lineage, all_drifts)
      else panic("a measurement in a chain's band is doubtful by that chain")
  })
}

// Of the chains that make a measurement doubtful, picks the one with the largest uncertainty plus
// drift, or on a tie the earliest.
fn worst_doubt(
  measurement: Measurement,
  judges: [CalibrationId],
  lineage: Lineage,
  all_drifts: DriftIndex,
) -> Doubt? {
  claim if result is some(worst) {
    judges.has(worst.calibration_id)
      and doubt_by(measurement, worst.calibration_id, lineage, all_drifts) == result
  }

  // One chain is enough, and no other can take its doubt away or lessen it.
  claim every id in judges {
    if doubt_by(measurement, id, lineage, all_drifts) is some(other) {
      result is some(worst)
        and other.uncertainty + other.drift <= worst.uncertainty + worst.drift
        and if other.uncertainty + other.drift == worst.uncertainty + worst.drift {
          lineage[worst.calibration_id].valid_from <= lineage[id].valid_from
        }
    }
  }

  doubts = judges.filter_map(id => doubt_by(measurement, id, lineage, all_drifts))
  doubts.min_by(each => (-(each.uncertainty + each.drift), lineage[each.calibration_id].valid_from))
}

// Judges a measurement by one chain alone.
fn doubt_by(
  measurement: Measurement,
  id: CalibrationId,
  lineage: Lineage,
  all_drifts: DriftIndex,
) -> Doubt? {
  claim (result is not none)
    == (measurement.margin >= 0
      and doubt.is_too_narrow(
        chains.follow(lineage, id),
        measurement.taken_at,
        measurement.margin.units,
        all_drifts.all,
      ))

  claim if result is some(found) {
    found.measurement == measurement
      and found.calibration_id == id
      and found.uncertainty == lineage[id].total_uncertainty
      and found.drift.units
        == doubt.whole_drift(chains.follow(lineage, id), measurement.taken_at, all_drifts.all)
  }

  chain = chains.follow(lineage, id)
  uncertainty = chain[0].total_uncertainty
  drift = doubt.total_drift(chain, measurement.taken_at, all_drifts.along(chain))
  if drift == 0 or not 0 <= measurement.margin < uncertainty + drift { return none }
  Doubt { measurement, calibration_id: id, uncertainty, drift }
}

fn group_by_lens(doubts: [Doubt]) -> List<DoubtfulLens> {
  // Each doubtful measurement's lens is listed, and no lens is listed twice.
  claim every each in doubts {
    any listed in result { listed.lens == each.measurement.lens }
  }

  claim every i in 0..result.size {
    every j in 0..i { result[i].lens != result[j].lens }
  }

  // A lens has all of its own doubts and no others, and isn't listed without one.
  claim every listed in result {
    listed.doubts.size > 0
      and listed.doubts == doubts.filter(each => each.measurement.lens == listed.lens)
  }

  groups = doubts.group_by(each => each.measurement.lens)
  groups.entry_list().map(group => DoubtfulLens { lens: group.key, doubts: group.value })
}
