// Judging the measurements that rely on one calibration, by every chain that judges them.
import ./doubt { Judge }
import ./measurements { Measurement }
import ./quantities { Quantity }
import ./timeline { Figures, Step, Timeline }

// What those measurements share, if they were taken no later than `through`. `judges` has the
// calibration's own chain, and those of its gauge's late calibrations, each of which only judges
// the measurements since its date.
pub type Basis {
  pub readonly unit: Text,
  pub readonly through: Moment,
  pub readonly judges: ProofOnly<List<Judge>>,
  by_any_chain: Timeline,
  by_drifted_chains: Timeline,
}
  claim every step in @by_any_chain.steps {
    any judge in @judges { gives(judge, step.since, step.figures) }
  }
  claim every judge in @judges { is_described(judge, @through, @by_any_chain.steps) }
  claim @by_drifted_chains.steps == @by_any_chain.steps.filter(step => step.figures.drift > 0)

pub fn Basis.new(take unit: Text, judges: [Judge], through: Moment) -> Basis {
  claim result.unit == unit and result.judges == judges and result.through == through

  steps = judges.flat_map(judge => steps_of(judge, through))
  Basis {
    unit,
    through,
    judges: proof_only(judges),
    by_any_chain: Timeline(steps),
    by_drifted_chains: Timeline(steps.filter(step => step.figures.drift > 0)),
  }
}

fn steps_of(judge: Judge, through: Moment) -> List<Step> {
  claim every step in result { gives(judge, step.since, step.figures) }
  claim is_described(judge, through, result)

  first = judge.chain[0]
  judge.turning_points(through).map(since => Step {
    since,
    figures: Figures {
      calibration_id: first.id,
      valid_from: first.valid_from,
      uncertainty: first.total_uncertainty,
      drift: judge.total_drift(since),
    },
  })
}

// Of the chains that make a measurement doubtful, picks the one with the largest uncertainty plus
// drift, or on a tie the earliest.
pub fn Basis.worst_doubt(self, measurement: Measurement) -> Figures? {
  require measurement.taken_at <= @through
  claim if result is some(worst) {
    any judge in @judges {
      doubts(judge, measurement) and gives(judge, measurement.taken_at, worst)
    }
  }

  // One chain is enough, and no other can take its doubt away or lessen it.
  claim every judge in @judges {
    if doubts(judge, measurement) {
      other = error_by(judge, measurement.taken_at)
      result is some(worst)
        and other <= worst.uncertainty.units + worst.drift.units
        and if other == worst.uncertainty.units + worst.drift.units {
          worst.valid_from <= judge.chain[0].valid_from
        }
    }
  }

  worst = try @by_drifted_chains.worst_at(measurement.taken_at)
  if 0 <= measurement.margin < worst.error() { worst } else { none }
}

// Returns the largest uncertainty plus drift by any chain, even one that no drift reaches.
pub fn Basis.largest_error(self, taken_at: Moment) -> Quantity {
  require taken_at <= @through
  claim any judge in @judges {
    judge.chain[0].valid_from <= taken_at and error_by(judge, taken_at) == result.units
  }

  claim every judge in @judges {
    if judge.chain[0].valid_from <= taken_at { error_by(judge, taken_at) <= result.units }
  }

  @by_any_chain.worst_at(taken_at)?.error() else panic("a measurement's own chain judges it")
}

// ## What one chain says, as the claims state it

// A late calibration that's dated after a measurement says nothing of it.
spec fn gives(judge: Judge, taken_at: Moment, figures: Figures) -> Bool {
  first = judge.chain[0]
  first.valid_from <= taken_at
    and figures.calibration_id == first.id
    and figures.valid_from == first.valid_from
    and figures.uncertainty == first.total_uncertainty
    and figures.drift.units == doubt.whole_drift(judge.chain, taken_at, judge.drifts)
}

spec fn doubts(judge: Judge, measurement: Measurement) -> Bool {
  measurement.margin >= 0
    and judge.chain[0].valid_from <= measurement.taken_at
    and doubt.is_too_narrow(
      judge.chain, measurement.taken_at, measurement.margin.units, judge.drifts,
    )
}

spec fn error_by(judge: Judge, taken_at: Moment) -> Int {
  judge.chain[0].total_uncertainty.units + doubt.whole_drift(judge.chain, taken_at, judge.drifts)
}

// Whatever the chain says of a measurement, one of the steps has said by then.
spec fn is_described(judge: Judge, through: Moment, steps: [Step]) -> Bool {
  every taken_at: Moment {
    if judge.chain[0].valid_from <= taken_at <= through {
      any step in steps {
        step.since <= taken_at and gives(judge, taken_at, step.figures)
      }
    }
  }
}
