// Loads the error bounds that measurements are judged by, and keeps them for one request, since
// every batch of a long list may rely on the same ones.
import sql { Row }
import server/db { Tx }
import ../access { CalibrationId }
import ../calibrations
import ../chains { Lineage }
import ../drifts
import ../measurements { Measurement }
import ./chain_drift { DriftIndex, JudgingChain }
import ./error_bounds { BoundsById, ErrorBounds }

pub type BoundsCache { pub readonly all_drifts: DriftIndex, pub readonly bounds: BoundsById }

pub fn BoundsCache.new(edit tx: Tx) -> BoundsCache {
  BoundsCache { all_drifts: drifts.index(edit tx), bounds: Map() }
}

// Adds any bounds that some measurements need. `history` is what was read from `rows`.
pub fn BoundsCache.load(
  edit self,
  edit tx: Tx,
  rows: sql.Rows<access.Measurements>,
  history: [Measurement],
) {
  missing = Set.of(history.filter_map(each => {
    is_known = @bounds.get(each.calibration_id) is some(known) and each.taken_at <= known.through
    if is_known { none } else { some(each.calibration_id) }
  }))

  if missing.is_empty() { return }

  spans = find_spans(edit tx, rows, missing.keys())
  lineage = calibrations.lineage(edit tx, Set.of(spans.flat_map(span => span.judging_ids)).keys())
  for span in spans { @bounds[span.id] = bounds_of(span, lineage, @all_drifts) }
}

// The time over which measurements may rely on calibration `id`, from its date to `through`.
// `judging_ids` has that calibration, and the late ones of its gauge that are dated in that time.
data Span is Row {
  id: CalibrationId,
  unit: Text,
  through: Moment,
  judging_ids: List<CalibrationId>,
}

fn find_spans(
  edit tx: Tx,
  rows: sql.Rows<access.Measurements>,
  ids: [CalibrationId],
) -> List<Span> {
  // A measurement relies on the latest calibration that had begun, of those entered before it. So
  // one that's dated between that and the measurement was entered afterward.
  //
  // A span goes on past these rows, up to the first calibration that isn't late for it. Nothing
  // relies on it from then on, so no later batch has to load it again. If there's no such one, it
  // ends at the year 20000. The database takes no measurement from then on, and a Moment can hold
  // that date, but not 'infinity'.
  //
  // Each `offset 0` keeps Postgres from merging a subquery into the query around it. The first has
  // it find these rows by lens, and not among all the measurements of `ids`. The second has it look
  // each calibration up by its id. The third has it work out `through` once, and not at each use.
  tx.all<Span>("""
    select id, through, (select unit from {access.gauges()} where gauge.id = span.gauge_id) as unit,
      array(
        select judging.id from {access.calibrations()} judging
        where judging.gauge_id = span.gauge_id
          and judging.valid_from between span.valid_from and span.through) as judging_ids
    from (
      select own.id, own.gauge_id, own.valid_from, greatest(used.last_taken, coalesce((
        select later.valid_from - interval '1 microsecond' from {access.calibrations()} later
        where later.gauge_id = own.gauge_id and later.valid_from > own.valid_from
          and own.id <> all(later.late_for)
        order by later.valid_from limit 1), '20000-01-01Z')) as through
      from (
        select calibration_id, max(taken_at) as last_taken from {rows}
        group by calibration_id offset 0) as used
      cross join lateral (
        select * from {access.calibrations()} where calibration.id = used.calibration_id
        offset 0) as own
      where used.calibration_id = any({ids})
      offset 0) as span
    """)
}

fn bounds_of(span: Span, lineage: Lineage, all_drifts: DriftIndex) -> ErrorBounds {
  // Each of those calibrations judges by its whole chain, and counts every drift.
  claim result.chains.size == span.judging_ids.size and every i, chain in result.chains {
    chain.links == chains.follow(lineage, span.judging_ids[i]) and chain.drifts == all_drifts.all
  }

  judging = span.judging_ids.map(id => JudgingChain(chains.follow(lineage, id), all_drifts))
  ErrorBounds(span.unit, judging, span.through)
}
