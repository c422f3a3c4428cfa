// Has the database pick the doubtful measurements, by the guard bands of the calibrations in reach.
import error
import sql { Row }
import tasks
import server/db { Tx }
import ../access { CalibrationId, MeasurementId }
import ../calibrations
import ../chains { Lineage }
import ../drifts { Reached }
import ./chain_drift { DriftIndex }
import ./guard_bands { GuardBand }

// A lens, and those of its measurements that were picked.
pub data Match is Row { lens: Text, measurement_ids: List<MeasurementId> }

// Every drift counts, even in the list for one, since two may spoil a lens that neither would.
pub fn matches_within(edit tx: Tx, reach: [Reached], all_drifts: DriftIndex) -> sql.Rows<Match> {
  lineage = calibrations.lineage(edit tx, reach.map(reached => reached.id))
  lenses_in(bands_within(reach, lineage, all_drifts))
}

// A guard band, for the measurements that rely on one calibration.
data Band { calibration_id: CalibrationId, guard: GuardBand }

// Gathers the guard bands of the calibrations in reach, each from when a drift first reached it. A
// late one's also apply to the measurements that it was late for.
fn bands_within(reach: [Reached], lineage: Lineage, all_drifts: DriftIndex) -> List<Band> {
  // No band is lost, and there are no others.
  claim if succeeds {
    every reached in reach {
      chain = chains.follow(lineage, reached.id)
      every guard in guard_bands.of_chain(chain, all_drifts, reached.since, reached.until) {
        result.has(Band { calibration_id: reached.id, guard })
          and every earlier in reached.late_for {
            result.has(Band { calibration_id: earlier, guard })
          }
      }
    }
  }

  claim if succeeds {
    every band in result {
      any reached in reach {
        chain = chains.follow(lineage, reached.id)
        (band.calibration_id == reached.id or reached.late_for.has(band.calibration_id))
          and guard_bands.of_chain(chain, all_drifts, reached.since, reached.until).has(band.guard)
      }
    }
  }

  var bands = List<Band>()
  for i, reached in reach {
    // Inspectors' requests share this core.
    if i % 1000 == 0 and not tasks.yield_now() { fail error.stopped("the list was canceled") }

    chain = chains.follow(lineage, reached.id)
    for guard in guard_bands.of_chain(chain, all_drifts, reached.since, reached.until) {
      bands.push(Band { calibration_id: reached.id, guard })
      for earlier in reached.late_for { bands.push(Band { calibration_id: earlier, guard }) }
    }
  }

  bands
}

// Picks the measurements that passed, but inside one of their calibration's bands, by lens.
fn lenses_in(bands: [Band]) -> sql.Rows<Match> {
  ids = bands.map(band => band.calibration_id)
  starts = bands.map(band => band.guard.since.micros())
  widths = bands.map(band => band.guard.width)

  // The starts go as numbers, since a list of Moments goes as text that Postgres can't read if one
  // of them is before year 0.
  //
  // A band only looks at the margins that earlier bands haven't covered, so a measurement is found
  // once, however many late calibrations judge it.
  //
  // `offset 0` makes Postgres look each band up in the index. Left to choose a join, it may compare
  // every measurement with every band.
  """
    select lens, array_agg(id) as measurement_ids
    from (
      select *, coalesce(max(width) over (
        partition by calibration_id order by since
        rows between unbounded preceding and 1 preceding), 0) as covered
      from unnest({ids}::bigint[], {starts}::bigint[], {widths}::numeric[])
        as given (calibration_id, since, width)) as band
    cross join lateral (
      select id, lens from {access.measurements()}
      where measurement.calibration_id = band.calibration_id
        and margin >= band.covered and margin < band.width
        and band.since <= extract(epoch from taken_at) * 1000000
      offset 0) as inside
    group by lens
    """
}
