// The worst that any of many chains says of a measurement, by when it was taken. A year of late
// checks gives a gauge a thousand chains, which is too many to ask about each measurement.
import ../access { CalibrationId }
import ../quantities { Quantity }

// How far a measurement may be off, by the chain that begins with one calibration.
pub data Figures {
  calibration_id: CalibrationId,
  valid_from: Moment,
  uncertainty: Quantity,
  drift: Quantity,
}

pub fn Figures.error(self) -> Quantity { @uncertainty + @drift }

// The worse of two has the larger uncertainty plus drift, or on a tie the earlier chain.
fn Figures.is_worse_than(self, other: Figures) -> Bool {
  claim result == not is_as_bad(other, self)

  (@error(), other.valid_from) > (other.error(), @valid_from)
}

pub spec fn is_as_bad(one: Figures, other: Figures) -> Bool {
  lead = one.uncertainty.units + one.drift.units - other.uncertainty.units - other.drift.units
  lead > 0 or (lead == 0 and one.valid_from <= other.valid_from)
}

// One chain gives these figures, or worse ones, to every measurement from `since` on.
pub data Step { since: Moment, figures: Figures }

// `records` has just the steps that were worse than all before them.
pub type WorstByDate { records: List<Step>, pub readonly steps: ProofOnly<List<Step>> }
  claim are_records_of(@records, @steps)

spec fn are_records_of(records: [Step], steps: [Step]) -> Bool {
  (every record in records { steps.has(record) })
    and (every i, later in records {
      every j in 0..i {
        records[j].since <= later.since and is_as_bad(later.figures, records[j].figures)
      }
    })
    and every step in steps {
      any record in records {
        record.since <= step.since and is_as_bad(record.figures, step.figures)
      }
    }
}

pub fn WorstByDate.new(steps: [Step]) -> WorstByDate {
  claim result.steps == steps

  var records = List<Step>()
  in_order = steps.sorted_by(step => step.since)
  for i, step in in_order {
    invariant are_records_of(records, in_order[..i])

    if records.last() is not some(last) or step.figures.is_worse_than(last.figures) {
      records.push(step)
    }
  }

  WorstByDate { records, steps: proof_only(steps) }
}

pub fn WorstByDate.worst_at(self, at: Moment) -> Figures? {
  claim if result is some(worst) {
    any step in @steps { step.since <= at and step.figures == worst }
  }

  claim every step in @steps {
    if step.since <= at { result is some(worst) and is_as_bad(worst, step.figures) }
  }

  begun = @records.partition_point(record => record.since <= at)
  @records[..begun].last()?.figures
}
