// What the register says of particular lenses, which is worked out from all of their measurements.
import json { Json }
import server/db { Tx }
import ../access { CalibrationId, MeasurementId }
import ./error_bounds { BoundsById }
import ./bounds_cache { BoundsCache }
import ../calibrations
import ../chains { Lineage }
import ./standing_decisions { StandingDecisions }
import ./chain_drift { DriftIndex, JudgingChain }
import ../drifts
import ../measurements { Measurement }
import ../quantities { Quantity }
import ./failures
import ./retests
import ./status { DoubtStatus, LensStatus }
import ./worst_by_date { Figures }

pub data DoubtfulLens is Json { lens: Text, status: LensStatus, doubts: List<Doubt> }

// A measurement that passed by less than `uncertainty` plus `drift`.
pub data Doubt {
  measurement: Measurement,
  calibration_id: CalibrationId,  // The first of the chain that the figures come from.
  uncertainty: Quantity,
  drift: Quantity,
  status: DoubtStatus,
  retest_id: MeasurementId?,
} where drift > 0 and 0 <= measurement.margin < uncertainty + drift

// A lens may be scrapped or failed with no doubt to be listed for.
pub fn status_of(edit tx: Tx, lens: Text) -> LensStatus? {
  found = load_facts_of_one(edit tx, lens)
  found.status_of(lens, found.doubts)
}

pub fn doubts_of(edit tx: Tx, lens: Text) -> List<Doubt> { load_facts_of_one(edit tx, lens).doubts }

// Returns those of the lenses that are doubtful, in order, each with all of its doubts.
pub fn judge(edit tx: Tx, serials: [Text], edit cache: BoundsCache) -> List<DoubtfulLens> {
  group_by_lens(load_facts(edit tx, serials, edit cache))
}

// All that the statuses of some lenses depend on.
data LensFacts { doubts: List<Doubt>, out_of_limits: Set<Text>, decided: StandingDecisions }

// Every route takes a lens's status from here. `doubts` are those of that lens.
fn LensFacts.status_of(self, lens: Text, doubts: [Doubt]) -> LensStatus? {
  status.of_lens(
    @decided.scrapped.has(lens),
    @out_of_limits.has(lens),
    doubts.map(each => each.status),
  )
}

fn load_facts_of_one(edit tx: Tx, lens: Text) -> LensFacts {
  var cache = BoundsCache(edit tx)
  load_facts(edit tx, [lens], edit cache)
}

fn load_facts(edit tx: Tx, serials: [Text], edit cache: BoundsCache) -> LensFacts {
  rows = access.measurements().where("lens = any({serials})")
  history = tx.all<Measurement>("select * from {rows} order by lens, id")
  cache.load(edit tx, rows, history)
  facts_in(history, cache.bounds, standing_decisions.for_lenses(edit tx, serials))
}

fn facts_in(
  history: [Measurement],
  bounds: BoundsById,
  take decided: StandingDecisions,
) -> LensFacts {
  // A lens that's known to be bad never looks fit to ship, whatever its doubts and releases.
  claim every last in history {
    if last.margin < 0 and failures.is_alone_latest(last, history) {
      every doubts: List<Doubt> {
        result.status_of(last.lens, doubts) is some(:failed | :scrapped)
      }
    }
  }

  // Nothing else fails a lens, apart from a doubt's retest.
  claim every lens: Text {
    if result.status_of(lens, []) is some(:failed) { failures.is_out_of_limits(lens, history) }
  }

  doubts = doubts_in(history, bounds, decided)
  LensFacts { doubts, out_of_limits: failures.lenses_out_of_limits(history), decided }
}

fn doubts_in(
  history: [Measurement],
  bounds: BoundsById,
  decided: StandingDecisions,
) -> List<Doubt> {
  // Every doubtful measurement is here, whatever has been measured or decided since.
  claim every each in history {
    if bounds[each.calibration_id].worst_doubt(each) is not none {
      any found in result { found.measurement == each }
    }
  }

  // There are no others, and each has its worst chain's figures.
  claim every found in result {
    history.has(found.measurement)
      and bounds[found.measurement.calibration_id].worst_doubt(found.measurement) is some(worst)
      and found.calibration_id == worst.calibration_id
      and found.uncertainty == worst.uncertainty
      and found.drift == worst.drift
  }

  // None passes for settled without an answer.
  claim every found in result {
    if found.status is :cleared | :released { is_answered(found, history, bounds, decided) }
  }

  positions = retests.index(history, bounds)
  history.filter_map(each => {
    worst = try bounds[each.calibration_id].worst_doubt(each)
    explain(each, worst, retests.retest_of(each, history, bounds, positions), bounds, decided)
  })
}

fn explain(
  measurement: Measurement,
  worst: Figures,
  retest: Measurement?,
  bounds: BoundsById,
  decided: StandingDecisions,
) -> Doubt {
  claim result.measurement == measurement and result.retest_id == retest?.id

  // Its status is the first of these that fits, or else open.
  claim (result.status == :failed) == (retest is some(later) and later.margin < 0)
  claim (result.status == :cleared) == (retest is some(later) and is_safe(later, bounds))
  claim (result.status == :released)
    == (result.status is not :failed | :cleared and is_released(result, decided))

  Doubt {
    measurement,
    calibration_id: worst.calibration_id,
    uncertainty: worst.uncertainty,
    drift: worst.drift,
    status: status.of_doubt(
      worst.error(),
      retest.map(later => status.Retest {
        margin: later.margin,
        error: bounds[later.calibration_id].largest_error(later.taken_at),
      }),
      decided.released.get((measurement.lens, measurement.id)),
    ),
    retest_id: retest?.id,
  }
}

// ## From doubts to lenses

fn group_by_lens(found: LensFacts) -> List<DoubtfulLens> {
  // Each doubtful measurement's lens is listed, and no lens is listed twice.
  claim every each in found.doubts {
    any listed in result { listed.lens == each.measurement.lens }
  }

  claim every i in 0..result.size {
    every j in 0..i { result[i].lens != result[j].lens }
  }

  // A lens has all of its own doubts and no others, and isn't listed without one.
  claim every listed in result {
    listed.doubts.size > 0
      and listed.doubts == found.doubts.filter(each => each.measurement.lens == listed.lens)
  }

  // Its status comes from all of those, so it's only cleared or released while each of them is.
  claim every listed in result {
    some(listed.status) == status.of_lens(
      found.decided.scrapped.has(listed.lens),
      found.out_of_limits.has(listed.lens),
      listed.doubts.map(each => each.status),
    )
  }

  claim every listed in result {
    if listed.status is :cleared | :released {
      every each in listed.doubts { each.status is :cleared | :released }
    }
  }

  groups = found.doubts.group_by(each => each.measurement.lens)
  groups.entry_list().map(group => DoubtfulLens {
    lens: group.key,
    status: found.status_of(group.key, group.value) else panic("a lens with a doubt has a status"),
    doubts: group.value,
  })
}

// ## What answers a doubt, as the claims state it

// No chain that judges it could put it outside its limits.
spec fn is_safe(retest: Measurement, bounds: BoundsById) -> Bool {
  retest.margin >= 0
    and bounds.get(retest.calibration_id) is some(own)
    and every chain in own.chains {
      first = chain.links[0]
      if first.valid_from <= retest.taken_at {
        retest.margin.units
          >= first.total_uncertainty.units
            + chain_drift.whole_drift(chain.links, retest.taken_at, chain.drifts)
      }
    }
}

spec fn is_released(found: Doubt, decided: StandingDecisions) -> Bool {
  decided.released.get((found.measurement.lens, found.measurement.id)) is some(up_to)
    and up_to.units >= found.uncertainty.units + found.drift.units
}

spec fn is_answered(
  found: Doubt,
  history: [Measurement],
  bounds: BoundsById,
  decided: StandingDecisions,
) -> Bool {
  is_released(found, decided) or any later in history {
    retests.is_retest(later, found.measurement, history, bounds) and is_safe(later, bounds)
  }
}
