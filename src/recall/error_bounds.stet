// How far off the measurements that rely on one calibration may be, by every chain that judges
// them.
import ../access { CalibrationId }
import ../measurements { Measurement }
import ../quantities { Quantity }
import ./chain_drift { JudgingChain }
import ./worst_by_date { Figures, Step, WorstByDate }

// What those measurements share, if they were taken no later than `through`. `chains` has the
// calibration's own chain, and those of its gauge's late calibrations, each of which only judges
// the measurements since its date.
pub type ErrorBounds {
  pub readonly unit: Text,
  pub readonly through: Moment,
  pub readonly chains: ProofOnly<List<JudgingChain>>,
  by_any_chain: WorstByDate,
  by_drifted_chains: WorstByDate,
}
  claim every step in @by_any_chain.steps {
    any chain in @chains { gives(chain, step.since, step.figures) }
  }
  claim every chain in @chains { is_described(chain, @through, @by_any_chain.steps) }
  claim @by_drifted_chains.steps == @by_any_chain.steps.filter(step => step.figures.drift > 0)

// The bounds of each calibration that some measurements rely on.
pub type BoundsById = Map<CalibrationId, ErrorBounds>

pub fn ErrorBounds.new(take unit: Text, chains: [JudgingChain], through: Moment) -> ErrorBounds {
  claim result.unit == unit and result.chains == chains and result.through == through

  steps = chains.flat_map(chain => steps_of(chain, through))
  ErrorBounds {
    unit,
    through,
    chains: proof_only(chains),
    by_any_chain: WorstByDate(steps),
    by_drifted_chains: WorstByDate(steps.filter(step => step.figures.drift > 0)),
  }
}

fn steps_of(chain: JudgingChain, through: Moment) -> List<Step> {
  claim every step in result { gives(chain, step.since, step.figures) }
  claim is_described(chain, through, result)

  first = chain.links[0]
  chain.turning_points(through).map(since => Step {
    since,
    figures: Figures {
      calibration_id: first.id,
      valid_from: first.valid_from,
      uncertainty: first.total_uncertainty,
      drift: chain.total_drift(since),
    },
  })
}

// Of the chains that make a measurement doubtful, picks the one with the largest uncertainty plus
// drift, or on a tie the earliest.
pub fn ErrorBounds.worst_doubt(self, measurement: Measurement) -> Figures? {
  require measurement.taken_at <= @through
  claim if result is some(worst) {
    any chain in @chains {
      doubts(chain, measurement) and gives(chain, measurement.taken_at, worst)
    }
  }

  // One chain is enough, and no other can take its doubt away or lessen it.
  claim every chain in @chains {
    if doubts(chain, measurement) {
      other = error_by(chain, measurement.taken_at)
      result is some(worst)
        and other <= worst.uncertainty.units + worst.drift.units
        and if other == worst.uncertainty.units + worst.drift.units {
          worst.valid_from <= chain.links[0].valid_from
        }
    }
  }

  worst = try @by_drifted_chains.worst_at(measurement.taken_at)
  if 0 <= measurement.margin < worst.error() { worst } else { none }
}

// Returns the largest uncertainty plus drift by any chain, even one that no drift reaches.
pub fn ErrorBounds.largest_error(self, taken_at: Moment) -> Quantity {
  require taken_at <= @through
  claim any chain in @chains {
    chain.links[0].valid_from <= taken_at and error_by(chain, taken_at) == result.units
  }

  claim every chain in @chains {
    if chain.links[0].valid_from <= taken_at { error_by(chain, taken_at) <= result.units }
  }

  @by_any_chain.worst_at(taken_at)?.error() else panic("a measurement's own chain judges it")
}

// ## What one chain says, as the claims state it

// A late calibration that's dated after a measurement says nothing of it.
spec fn gives(chain: JudgingChain, taken_at: Moment, figures: Figures) -> Bool {
  first = chain.links[0]
  first.valid_from <= taken_at
    and figures.calibration_id == first.id
    and figures.valid_from == first.valid_from
    and figures.uncertainty == first.total_uncertainty
    and figures.drift.units == chain_drift.whole_drift(chain.links, taken_at, chain.drifts)
}

spec fn doubts(chain: JudgingChain, measurement: Measurement) -> Bool {
  measurement.margin >= 0
    and chain.links[0].valid_from <= measurement.taken_at
    and chain_drift.is_too_narrow(
      chain.links, measurement.taken_at, measurement.margin.units, chain.drifts,
    )
}

spec fn error_by(chain: JudgingChain, taken_at: Moment) -> Int {
  chain.links[0].total_uncertainty.units
    + chain_drift.whole_drift(chain.links, taken_at, chain.drifts)
}

// Whatever the chain says of a measurement, one of the steps has said by then.
spec fn is_described(chain: JudgingChain, through: Moment, steps: [Step]) -> Bool {
  every taken_at: Moment {
    if chain.links[0].valid_from <= taken_at <= through {
      any step in steps {
        step.since <= taken_at and gives(chain, taken_at, step.figures)
      }
    }
  }
}
