// The quality manager's lists. They're worked out from the register at each request, so they
// include checks and measurements that were entered after a drift was reported.
// recall/README.md describes the path from a drift to a status.
import sql { Row }
import server/db { Page, PageRequest, Tx }
import server/http
import server/verbs { Verbs }
import ./access { QualityManager }
import ./drifts { Reached }
import ./inputs { Paging }
import ./recall/bounds_cache { BoundsCache }
import ./recall/lenses { DoubtfulLens }
import ./recall/limits
import ./recall/search { Match }
import ./recall/status { LensStatus, Summary }

pub fn add_routes(edit router: http.Router<Text>) {
  router.with(limits.for_judging(), group => {
    group.query("GET /drifts/:id/lenses", list_for_one_drift)
    group.query("GET /doubtful-lenses", list_for_all_drifts)
    group.query("GET /drifts/:id/summary", summarize_one_drift)
    group.query("GET /doubtful-lenses/summary", summarize_all_drifts)
  })
}

data Filter is http.Query { status: LensStatus? = none }

fn list_for_one_drift(
  _: QualityManager,
  edit tx: Tx,
  id: Int,
  filter: Filter,
  paging: Paging,
) -> Page<DoubtfulLens> {
  reach = drifts.reach_of(edit tx, id)
  list_lenses(edit tx, reach, filter, paging)
}

fn list_for_all_drifts(
  _: QualityManager,
  edit tx: Tx,
  filter: Filter,
  paging: Paging,
) -> Page<DoubtfulLens> {
  reach = drifts.reach_of_all(edit tx)
  list_lenses(edit tx, reach, filter, paging)
}

fn summarize_one_drift(_: QualityManager, edit tx: Tx, id: Int) -> Summary {
  reach = drifts.reach_of(edit tx, id)
  summarize(edit tx, reach)
}

fn summarize_all_drifts(_: QualityManager, edit tx: Tx) -> Summary {
  reach = drifts.reach_of_all(edit tx)
  summarize(edit tx, reach)
}

// A page is of lenses and not of measurements, so that no lens is split between two pages.
fn list_lenses(
  edit tx: Tx,
  reach: [Reached],
  filter: Filter,
  paging: Paging,
) -> Page<DoubtfulLens> {
  var cache = BoundsCache(edit tx)
  var matches = search.matches_within(edit tx, reach, cache.all_drifts)
  if filter.status is some(wanted) {
    kept = next_with_status(edit tx, matches, wanted, paging.page(), edit cache)
    matches = matches.where("lens = any({kept})")
  }

  page = tx.page<Match>(matches, "lens", paging.page())
  found = lenses.judge(edit tx, page.items.map(each => each.lens), edit cache)
  Page { items: show_only(page.items, found), next: page.next }
}

// Leaves each lens with the doubts that this list's drifts reach.
fn show_only(matches: [Match], found: [DoubtfulLens]) -> List<DoubtfulLens> {
  // It has the same lenses and statuses, and each has just those of its doubts that SQL picked.
  claim result.size == found.size and every i, shown in result {
    ids = Set.of(matches[i].measurement_ids)
    shown.lens == found[i].lens
      and shown.status == found[i].status
      and shown.doubts == found[i].doubts.filter(each => ids.has(each.measurement.id))
  }

  // SQL picked these, which no proof can see into, so each one is checked again here.
  if found.size != matches.size { panic("a lens in a chain's band is doubtful by that chain") }
  List.filled_by(found.size, i => {
    ids = Set.of(matches[i].measurement_ids)
    doubts = found[i].doubts.filter(each => ids.has(each.measurement.id))
    if doubts.size != ids.size {
      panic("a measurement in a chain's band is doubtful by that chain")
    }

    DoubtfulLens { ..found[i], doubts }
  })
}

// Lenses are judged this many at a time, so that a long list's measurements needn't all be in
// memory, and other requests get their turns.
const batch_size = 200

// Finds enough lenses with one status to fill a page and show whether there's another, or else all
// that are left.
fn next_with_status(
  edit tx: Tx,
  matches: sql.Rows<Match>,
  wanted: LensStatus,
  page: PageRequest,
  edit cache: BoundsCache,
) -> List<Text> {
  serials = serials_of(edit tx, matches)
  var kept = List<Text>()
  for batch in serials[start_of_page(edit tx, serials, page)..].chunks(batch_size) {
    for listed in lenses.judge(edit tx, batch, edit cache) {
      if listed.status == wanted { kept.push(listed.lens) }
    }

    if kept.size > page.limit { break }
  }

  kept
}

fn serials_of(edit tx: Tx, matches: sql.Rows<Match>) -> List<Text> {
  tx.all<Text>("select lens from {matches} order by lens")
}

data Placed is Row { lens: Text, place: Int }

// Returns how many of the serial numbers come before a page. Only `tx.page` can read its cursor.
fn start_of_page(edit tx: Tx, serials: [Text], page: PageRequest) -> Int {
  rows: sql.Rows<Placed> = """
    select lens collate "C" as lens, place - 1 as place
    from unnest({serials}::text[]) with ordinality as given (lens, place)
    """
  tx.page<Placed>(rows, "lens", page).items.first()?.place else serials.size
}

fn summarize(edit tx: Tx, reach: [Reached]) -> Summary {
  var cache = BoundsCache(edit tx)
  matches = search.matches_within(edit tx, reach, cache.all_drifts)
  var statuses = List<LensStatus>()
  for batch in serials_of(edit tx, matches).chunks(batch_size) {
    for listed in lenses.judge(edit tx, batch, edit cache) { statuses.push(listed.status) }
  }

  status.summarize(statuses)
}
