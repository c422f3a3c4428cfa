// Which of several measurements is the latest. Retests and failures both go by that, and differ
// only in which measurements they compare.
import ../measurements { Measurement }

// Returns the position of the latest measurement with each key.
pub fn by_key<K: Key + Copy>(history: [Measurement], key: fn(Measurement) -> K) -> Map<K, Int> {
  claim has_each_latest(result, history, key)

  var positions = Map<K, Int>()
  for i, each in history {
    invariant has_each_latest(positions, history[..i], key)

    edit best = positions.get_or_insert(key(each), i)
    if follows(each, history[best]) { best = i }
  }

  positions
}

// Of two that were taken together, the later is the one that was entered last.
fn follows(measurement: Measurement, other: Measurement) -> Bool {
  (measurement.taken_at, measurement.id.value) > (other.taken_at, other.id.value)
}

// ## The rule, as the claims state it

pub spec fn is_later(one: Measurement, other: Measurement) -> Bool {
  one.taken_at > other.taken_at
    or (one.taken_at == other.taken_at and one.id.value > other.id.value)
}

// Nothing that's like `last` is later than it.
pub spec fn is_latest(
  last: Measurement,
  history: [Measurement],
  is_alike: fn(Measurement) -> Bool,
) -> Bool {
  every other in history {
    if is_alike(other) { not is_later(other, last) }
  }
}

pub spec fn has_each_latest<K: Key + Copy>(
  positions: Map<K, Int>,
  history: [Measurement],
  key: fn(Measurement) -> K,
) -> Bool {
  every shared, at in positions {
    0 <= at < history.size
      and key(history[at]) == shared
      and is_latest(history[at], history, other => key(other) == shared)
  } and every each in history { positions.has(key(each)) }
}
