// The quality manager's lists. They're worked out from the register at each request, so they
// include checks and measurements that were entered after a drift was reported.
import error
import json { Json }
import sql { Row }
import tasks
import server/db { Page, Tx }
import server/http
import server/verbs { Verbs }
import ./access { CalibrationId, MeasurementId, QualityManager }
import ./calibrations
import ./chains { Lineage }
import ./doubt { Drift, DriftIndex }
import ./drifts { Reached }
import ./inputs { Paging }
import ./measurements { Measurement }
import ./quantities { Quantity }

pub fn add_routes(edit router: http.Router<Text>) {
  // A reference's drift may reach years of calibrations.
  router.with(http.Options { cpu: 10s, memory: 1 << 30 }, group => {
    group.query("GET /drifts/:id/lenses", list_for_one_drift)
    group.query("GET /doubtful-lenses", list_for_all_drifts)
  })
}

pub data DoubtfulLens is Json { lens: Text, doubts: List<Doubt> }

// A measurement that passed by less than `uncertainty` plus `drift`. SQL picks these, which no
// proof can see into, so each one is checked again here.
pub data Doubt {
  measurement: Measurement,
  calibration_id: CalibrationId,  // The first of the chain that the figures come from.
  uncertainty: Quantity,
  drift: Quantity,
} where drift > 0 and 0 <= measurement.margin < uncertainty + drift

fn list_for_one_drift(
  _: QualityManager,
  edit tx: Tx,
  id: Int,
  paging: Paging,
) -> Page<DoubtfulLens> {
  reach = drifts.reach_of(edit tx, id)
  list_lenses(edit tx, reach, paging)
}

fn list_for_all_drifts(_: QualityManager, edit tx: Tx, paging: Paging) -> Page<DoubtfulLens> {
  reach = drifts.reach_of_all(edit tx)
  list_lenses(edit tx, reach, paging)
}

data Match is Row { lens: Text, measurement_ids: List<MeasurementId> }

// A page is of lenses and not of measurements, so that no lens is split between two pages.
fn list_lenses(edit tx: Tx, reach: [Reached], paging: Paging) -> Page<DoubtfulLens> {
  // Every drift counts, even in the list for one, since two may spoil a lens that neither would.
  all_drifts = DriftIndex(tx.all<Drift>("select * from {drifts.standing()}"))
  lineage = calibrations.lineage(edit tx, reach.map(reached => reached.id))
  bands = bands_within(reach, lineage, all_drifts)

  page = tx.page<Match>(lenses_in(bands), "lens", paging.page())
  ids = page.items.flat_map(each => each.measurement_ids)
  found = tx.all<Measurement>(
    "select * from {access.measurements()} where id = any({ids}) order by lens, id"
  )
  doubts = found.map(measurement => explain(measurement, lineage, all_drifts))
  Page { items: group_by_lens(doubts), next: page.next }
}

// One of the guard bands of a calibration's chain.
data Band { calibration_id: CalibrationId, guard: doubt.GuardBand }

// Gathers the guard bands of the calibrations in reach, each from when a drift first reached it.
fn bands_within(reach: [Reached], lineage: Lineage, all_drifts: DriftIndex) -> List<Band> {
  // No band is lost, and there are no others.
  claim if succeeds {
    every reached in reach {
      chain = chains.follow(lineage, reached.id)
      every guard in all_drifts.guard_bands(chain, reached.since, reached.until) {
        result.has(Band { calibration_id: reached.id, guard })
      }
    }
  }

  claim if succeeds {
    every band in result {
      any reached in reach {
        chain = chains.follow(lineage, reached.id)
        band.calibration_id == reached.id
          and all_drifts.guard_bands(chain, reached.since, reached.until).has(band.guard)
      }
    }
  }

  var bands = List<Band>()
  for i, reached in reach {
    // Inspectors' requests share this core.
    if i % 1000 == 0 and not tasks.yield_now() { fail error.stopped("the list was canceled") }

    chain = chains.follow(lineage, reached.id)
    for guard in all_drifts.guard_bands(chain, reached.since, reached.until) {
      bands.push(Band { calibration_id: reached.id, guard })
    }
  }

  bands
}

// Picks the measurements that passed, but inside one of their calibration's bands, by lens.
fn lenses_in(bands: [Band]) -> sql.Rows<Match> {
  ids = bands.map(band => band.calibration_id)
  starts = bands.map(band => band.guard.since.micros())
  widths = bands.map(band => band.guard.width)

  // The starts go as numbers, since a list of Moments goes as text that Postgres can't read if one
  // of them is before year 0.
  //
  // `offset 0` makes Postgres look each band up in the index. Left to choose a join, it may compare
  // every measurement with every band.
  """
    select lens, array_agg(id) as measurement_ids
    from unnest({ids}::bigint[], {starts}::bigint[], {widths}::numeric[])
      as band (calibration_id, since, width)
    cross join lateral (
      select id, lens from {access.measurements()}
      where measurement.calibration_id = band.calibration_id and margin >= 0 and margin < band.width
        and band.since <= extract(epoch from taken_at) * 1000000
      offset 0) as inside
    group by lens
    """
}

fn explain(measurement: Measurement, lineage: Lineage, all_drifts: DriftIndex) -> Doubt {
  claim result.measurement == measurement and result.calibration_id == measurement.calibration_id
  claim result.uncertainty == lineage[measurement.calibration_id].total_uncertainty
  claim result.drift.units == doubt.whole_drift(
    chains.follow(lineage, measurement.calibration_id),
    measurement.taken_at,
    all_drifts.all,
  )

  chain = chains.follow(lineage, measurement.calibration_id)
  Doubt {
    measurement,
    calibration_id: measurement.calibration_id,
    uncertainty: chain[0].total_uncertainty,
    drift: doubt.total_drift(chain, measurement.taken_at, all_drifts.along(chain)),
  }
}

fn group_by_lens(doubts: [Doubt]) -> List<DoubtfulLens> {
  // Each doubtful measurement's lens is listed, and no lens is listed twice.
  claim every each in doubts {
    any listed in result { listed.lens == each.measurement.lens }
  }

  claim every i in 0..result.size {
    every j in 0..i { result[i].lens != result[j].lens }
  }

  // A lens has all of its own doubts and no others, and isn't listed without one.
  claim every listed in result {
    listed.doubts.size > 0
      and listed.doubts == doubts.filter(each => each.measurement.lens == listed.lens)
  }

  groups = doubts.group_by(each => each.measurement.lens)
  groups.entry_list().map(group => DoubtfulLens { lens: group.key, doubts: group.value })
}
