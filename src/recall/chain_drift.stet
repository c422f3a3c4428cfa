// How far the drifts put one chain's readings off. A chain here begins with a calibration that
// judges a measurement, which is its own or a late one, and ends with a certificate.
import sql { Row }
import ../access { GaugeId }
import ../chains { Calibration }
import ../quantities { Quantity, StatedError }

// A finding that a gauge has been off by up to `amount`, either way, beyond its uncertainty.
pub data Drift is Row { gauge_id: GaugeId, amount: StatedError, since: Moment, found_at: Moment }

// Finding a drift doesn't end it: the gauge stays wrong until its next calibration.
internal fn Drift.spoils(self, calibration: Calibration) -> Bool {
  @gauge_id == calibration.gauge_id and calibration.valid_from < @found_at
}

// ## Which drifts matter to a chain

// The drifts that count, filed by gauge so that a chain needn't look at them all.
pub type DriftIndex {
  by_gauge: Map<GaugeId, List<Drift>>,
  pub readonly all: ProofOnly<List<Drift>>,
}
  claim every drift in @all {
    @by_gauge.get(drift.gauge_id) is some(filed) and filed.has(drift)
  }
  claim every _, filed in @by_gauge {
    every drift in filed { @all.has(drift) }
  }

pub fn DriftIndex.new(drifts: [Drift]) -> DriftIndex {
  claim result.all == drifts

  DriftIndex { by_gauge: drifts.group_by(drift => drift.gauge_id), all: proof_only(drifts) }
}

pub fn DriftIndex.along(self, chain: [Calibration]) -> List<Drift> {
  // The drifts that are left out make no difference to any reading.
  claim every taken_at: Moment {
    whole_drift(chain, taken_at, result) == whole_drift(chain, taken_at, @all)
  }

  var along = List<Drift>()
  for calibration in chain {
    if @by_gauge.get(calibration.gauge_id) is some(filed) { along.extend(filed) }
  }

  proof only_its_gauges_matter(chain, chain.size, along, @all)
  along
}

// ## How far a reading may be off

// Returns how far one gauge may have been off when it was used. Reports that overlap describe the
// same error, so the largest counts.
internal fn gauge_drift(calibration: Calibration, used_at: Moment, drifts: [Drift]) -> Quantity {
  claim result.units == worst(calibration, used_at, drifts)

  var largest: Quantity = 0
  for drift in drifts {
    if drift.spoils(calibration) and drift.since <= used_at { largest = max(largest, drift.amount) }
  }

  largest
}

// Returns the drift that the masters passed down. Each was used when the gauge below it was
// checked.
internal fn inherited_drift(chain: [Calibration], drifts: [Drift]) -> Quantity {
  require chain.size > 0
  claim result.units == passed_down(chain, chain.size, drifts)

  var total: Quantity = 0
  for i in 1..chain.size {
    total += gauge_drift(chain[i], chain[i - 1].valid_from, drifts)
  }

  total
}

// A chain that's ready to judge many readings, since its masters' drift is the same for them all.
pub type JudgingChain {
  pub readonly links: List<Calibration>,
  pub readonly drifts: ProofOnly<List<Drift>>,
  inherited: Quantity,
  own_drifts: List<Drift>,
} where links.size > 0
  claim every taken_at: Moment {
    worst(@links[0], taken_at, @own_drifts) + @inherited.units
      == whole_drift(@links, taken_at, @drifts)
  }

pub fn JudgingChain.new(take chain: List<Calibration>, all_drifts: DriftIndex) -> JudgingChain {
  require chain.size > 0
  claim result.links == chain and result.drifts == all_drifts.all

  along = all_drifts.along(chain)
  inherited = inherited_drift(chain, along)
  own_drifts = along.filter(drift => drift.spoils(chain[0]))
  JudgingChain { links: chain, drifts: proof_only(all_drifts.all), inherited, own_drifts }
}

pub fn JudgingChain.total_drift(self, taken_at: Moment) -> Quantity {
  claim result.units == whole_drift(@links, taken_at, @drifts)

  gauge_drift(@links[0], taken_at, @own_drifts) + @inherited
}

// Returns the calibration's date, and each later moment up to `through` when the drift may grow.
pub fn JudgingChain.turning_points(self, through: Moment) -> List<Moment> {
  claim every point in result { @links[0].valid_from <= point }
  claim every taken_at: Moment {
    if @links[0].valid_from <= taken_at <= through {
      any point in result {
        point <= taken_at
          and whole_drift(@links, point, @drifts) == whole_drift(@links, taken_at, @drifts)
      }
    }
  }

  start = @links[0].valid_from
  [start] + @own_drifts.filter(drift => start < drift.since <= through).map(drift => drift.since)
}

// ## The rule, as the claims state it
// Amounts are in millionths of a unit.

internal spec fn affects(drift: Drift, calibration: Calibration, used_at: Moment) -> Bool {
  was_recalibrated = calibration.valid_from >= drift.found_at
  drift.gauge_id == calibration.gauge_id and used_at >= drift.since and not was_recalibrated
}

internal spec fn worst(calibration: Calibration, used_at: Moment, drifts: [Drift]) -> Int {
  claim result >= 0
  claim every drift in drifts {
    if affects(drift, calibration, used_at) { drift.amount.units <= result }
  }

  claim result == 0 or any drift in drifts {
    affects(drift, calibration, used_at) and drift.amount.units == result
  }

  last = drifts.last() else return 0
  others = worst(calibration, used_at, drifts[..drifts.size - 1])
  if affects(last, calibration, used_at) { max(others, last.amount.units) } else { others }
}

// The drift of the masters among the chain's first `links` calibrations.
internal spec fn passed_down(chain: [Calibration], links: Int, drifts: [Drift]) -> Int {
  claim result >= 0

  if not 2 <= links <= chain.size { return 0 }
  passed_down(chain, links - 1, drifts)
    + worst(chain[links - 1], chain[links - 2].valid_from, drifts)
}

pub spec fn whole_drift(chain: [Calibration], taken_at: Moment, drifts: [Drift]) -> Int {
  first = chain.first() else return 0
  worst(first, taken_at, drifts) + passed_down(chain, chain.size, drifts)
}

pub spec fn is_too_narrow(
  chain: [Calibration],
  taken_at: Moment,
  margin: Int,
  drifts: [Drift],
) -> Bool {
  drift = whole_drift(chain, taken_at, drifts)
  chain.size > 0 and drift > 0 and margin < chain[0].total_uncertainty.units + drift
}

// ## Lemmas

// `kept` is drawn from `all`, and has every drift of the chain's gauges.
spec fn is_enough_for(chain: [Calibration], kept: [Drift], all: [Drift]) -> Bool {
  (every drift in kept { all.has(drift) }) and every calibration in chain {
    every drift in all {
      if drift.gauge_id == calibration.gauge_id { kept.has(drift) }
    }
  }
}

proof fn only_its_gauges_matter(chain: [Calibration], links: Int, kept: [Drift], all: [Drift]) {
  require 0 <= links <= chain.size, is_enough_for(chain, kept, all)

  claim passed_down(chain, links, kept) == passed_down(chain, links, all)
  claim every calibration in chain {
    every at: Moment { worst(calibration, at, kept) == worst(calibration, at, all) }
  }

  if links > 0 { only_its_gauges_matter(chain, links - 1, kept, all) }
}
