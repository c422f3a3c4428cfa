// Which lenses are out of limits, whatever their doubts.
import ../measurements { Measurement }
import ./latest

data Feature { lens: Text, name: Text }

// A feature's latest measurement counts, whatever its unit and limits.
pub fn lenses_out_of_limits(history: [Measurement]) -> Set<Text> {
  claim every last in history {
    if last.margin < 0 and is_alone_latest(last, history) { result.has(last.lens) }
  }

  // There are no others, so a later pass undoes a failure.
  claim every lens in result { is_out_of_limits(lens, history) }

  positions = latest.by_key(history, each => Feature { lens: each.lens, name: each.feature })
  Set.of(positions.filter_map((feature, at) => {
    if history[at].margin < 0 { some(feature.lens) } else { none }
  }))
}

// ## The rule, as the claims state it

spec fn are_alike(one: Measurement, other: Measurement) -> Bool {
  one.lens == other.lens and one.feature == other.feature
}

pub spec fn is_out_of_limits(lens: Text, history: [Measurement]) -> Bool {
  any last in history {
    last.lens == lens
      and last.margin < 0
      and latest.is_latest(last, history, other => are_alike(other, last))
  }
}

// It's the latest, and nothing ties with it. Two rows never tie, but a proof can't see that ids are
// unique.
pub spec fn is_alone_latest(last: Measurement, history: [Measurement]) -> Bool {
  every other in history {
    if are_alike(other, last) { other == last or latest.is_later(last, other) }
  }
}
