// The quality manager's lists. They're worked out from the register at each request, so they
// include checks and measurements that were entered after a drift was reported.
import error
import sql { Row }
import tasks
import server/db { Page, PageRequest, Tx }
import server/http
import server/verbs { Verbs }
import ./access { CalibrationId, MeasurementId, QualityManager }
import ./calibrations
import ./chains { Lineage }
import ./recall/chain_drift { DriftIndex }
import ./drifts { Reached }
import ./inputs { Paging }
import ./recall/bounds_cache { BoundsCache }
import ./recall/lenses { DoubtfulLens }
import ./recall/limits
import ./recall/status { LensStatus, Summary }

pub fn add_routes(edit router: http.Router<Text>) {
  router.with(limits.for_judging(), group => {
    group.query("GET /drifts/:id/lenses", list_for_one_drift)
    group.query("GET /doubtful-lenses", list_for_all_drifts)
    group.query("GET /drifts/:id/summary", summarize_one_drift)
    group.query("GET /doubtful-lenses/summary", summarize_all_drifts)
  })
}

data Filter is http.Query { status: LensStatus? = none }

fn list_for_one_drift(
  _: QualityManager,
  edit tx: Tx,
  id: Int,
  filter: Filter,
  paging: Paging,
) -> Page<DoubtfulLens> {
  reach = drifts.reach_of(edit tx, id)
  list_lenses(edit tx, reach, filter, paging)
}

fn list_for_all_drifts(
  _: QualityManager,
  edit tx: Tx,
  filter: Filter,
  paging: Paging,
) -> Page<DoubtfulLens> {
  reach = drifts.reach_of_all(edit tx)
  list_lenses(edit tx, reach, filter, paging)
}

fn summarize_one_drift(_: QualityManager, edit tx: Tx, id: Int) -> Summary {
  reach = drifts.reach_of(edit tx, id)
  summarize(edit tx, reach)
}

fn summarize_all_drifts(_: QualityManager, edit tx: Tx) -> Summary {
  reach = drifts.reach_of_all(edit tx)
  summarize(edit tx, reach)
}

data Match is Row { lens: Text, measurement_ids: List<MeasurementId> }

// A page is of lenses and not of measurements, so that no lens is split between two pages.
fn list_lenses(
  edit tx: Tx,
  reach: [Reached],
  filter: Filter,
  paging: Paging,
) -> Page<DoubtfulLens> {
  var cache = BoundsCache(edit tx)
  var matches = matches_within(edit tx, reach, cache.all_drifts)
  if filter.status is some(wanted) {
    kept = next_with_status(edit tx, matches, wanted, paging.page(), edit cache)
    matches = matches.where("lens = any({kept})")
  }

  page = tx.page<Match>(matches, "lens", paging.page())
  found = lenses.judge(edit tx, page.items.map(each => each.lens), edit cache)
  Page { items: show_only(page.items, found), next: page.next }
}

// Leaves each lens with the doubts that this list's drifts reach.
fn show_only(matches: [Match], found: [DoubtfulLens]) -> List<DoubtfulLens> {
  // It has the same lenses and statuses, and each has just those of its doubts that SQL picked.
  claim result.size == found.size and every i, shown in result {
    ids = Set.of(matches[i].measurement_ids)
    shown.lens == found[i].lens
      and shown.status == found[i].status
      and shown.doubts == found[i].doubts.filter(each => ids.has(each.measurement.id))
  }

  // SQL picked these, which no proof can see into, so each one is checked again here.
  if found.size != matches.size { panic("a lens in a chain's band is doubtful by that chain") }
  List.filled_by(found.size, i => {
    ids = Set.of(matches[i].measurement_ids)
    doubts = found[i].doubts.filter(each => ids.has(each.measurement.id))
    if doubts.size != ids.size {
      panic("a measurement in a chain's band is doubtful by that chain")
    }

    DoubtfulLens { ..found[i], doubts }
  })
}

// Lenses are judged this many at a time, so that a long list's measurements needn't all be in
// memory, and other requests get their turns.
const batch_size = 200

// Finds enough lenses with one status to fill a page and show whether there's another, or else all
// that are left.
fn next_with_status(
  edit tx: Tx,
  matches: sql.Rows<Match>,
  wanted: LensStatus,
  page: PageRequest,
  edit cache: BoundsCache,
) -> List<Text> {
  serials = serials_of(edit tx, matches)
  var kept = List<Text>()
  for batch in serials[start_of_page(edit tx, serials, page)..].chunks(batch_size) {
    for listed in lenses.judge(edit tx, batch, edit cache) {
      if listed.status == wanted { kept.push(listed.lens) }
    }

    if kept.size > page.limit { break }
  }

  kept
}

fn serials_of(edit tx: Tx, matches: sql.Rows<Match>) -> List<Text> {
  tx.all<Text>("select lens from {matches} order by lens")
}

data Placed is Row { lens: Text, place: Int }

// Returns how many of the serial numbers come before a page. Only `tx.page` can read its cursor.
fn start_of_page(edit tx: Tx, serials: [Text], page: PageRequest) -> Int {
  rows: sql.Rows<Placed> = """
    select lens collate "C" as lens, place - 1 as place
    from unnest({serials}::text[]) with ordinality as given (lens, place)
    """
  tx.page<Placed>(rows, "lens", page).items.first()?.place else serials.size
}

fn summarize(edit tx: Tx, reach: [Reached]) -> Summary {
  var cache = BoundsCache(edit tx)
  matches = matches_within(edit tx, reach, cache.all_drifts)
  var statuses = List<LensStatus>()
  for batch in serials_of(edit tx, matches).chunks(batch_size) {
    for listed in lenses.judge(edit tx, batch, edit cache) { statuses.push(listed.status) }
  }

  status.summarize(statuses)
}

// Every drift counts, even in the list for one, since two may spoil a lens that neither would.
fn matches_within(edit tx: Tx, reach: [Reached], all_drifts: DriftIndex) -> sql.Rows<Match> {
  lineage = calibrations.lineage(edit tx, reach.map(reached => reached.id))
  lenses_in(bands_within(reach, lineage, all_drifts))
}

// A guard band, for the measurements that rely on one calibration.
data Band { calibration_id: CalibrationId, guard: chain_drift.GuardBand }

// Gathers the guard bands of the calibrations in reach, each from when a drift first reached it. A
// late one's also apply to the measurements that it was late for.
fn bands_within(reach: [Reached], lineage: Lineage, all_drifts: DriftIndex) -> List<Band> {
  // No band is lost, and there are no others.
  claim if succeeds {
    every reached in reach {
      chain = chains.follow(lineage, reached.id)
      every guard in all_drifts.guard_bands(chain, reached.since, reached.until) {
        result.has(Band { calibration_id: reached.id, guard })
          and every earlier in reached.late_for {
            result.has(Band { calibration_id: earlier, guard })
          }
      }
    }
  }

  claim if succeeds {
    every band in result {
      any reached in reach {
        chain = chains.follow(lineage, reached.id)
        (band.calibration_id == reached.id or reached.late_for.has(band.calibration_id))
          and all_drifts.guard_bands(chain, reached.since, reached.until).has(band.guard)
      }
    }
  }

  var bands = List<Band>()
  for i, reached in reach {
    // Inspectors' requests share this core.
    if i % 1000 == 0 and not tasks.yield_now() { fail error.stopped("the list was canceled") }

    chain = chains.follow(lineage, reached.id)
    for guard in all_drifts.guard_bands(chain, reached.since, reached.until) {
      bands.push(Band { calibration_id: reached.id, guard })
      for earlier in reached.late_for { bands.push(Band { calibration_id: earlier, guard }) }
    }
  }

  bands
}

// Picks the measurements that passed, but inside one of their calibration's bands, by lens.
fn lenses_in(bands: [Band]) -> sql.Rows<Match> {
  ids = bands.map(band => band.calibration_id)
  starts = bands.map(band => band.guard.since.micros())
  widths = bands.map(band => band.guard.width)

  // The starts go as numbers, since a list of Moments goes as text that Postgres can't read if one
  // of them is before year 0.
  //
  // A band only looks at the margins that earlier bands haven't covered, so a measurement is found
  // once, however many late calibrations judge it.
  //
  // `offset 0` makes Postgres look each band up in the index. Left to choose a join, it may compare
  // every measurement with every band.
  """
    select lens, array_agg(id) as measurement_ids
    from (
      select *, coalesce(max(width) over (
        partition by calibration_id order by since
        rows between unbounded preceding and 1 preceding), 0) as covered
      from unnest({ids}::bigint[], {starts}::bigint[], {widths}::numeric[])
        as given (calibration_id, since, width)) as band
    cross join lateral (
      select id, lens from {access.measurements()}
      where measurement.calibration_id = band.calibration_id
        and margin >= band.covered and margin < band.width
        and band.since <= extract(epoch from taken_at) * 1000000
      offset 0) as inside
    group by lens
    """
}
