// How far a doubt, or a doubtful lens, has been settled.
import json { Json }
import ./quantities { Quantity }

pub type DoubtStatus = failed | cleared | open
pub DoubtStatus is Json

pub type LensStatus = failed | open | cleared
pub LensStatus is Json

// What a later measurement found. `error` is its largest uncertainty plus drift, by any chain.
pub data Retest { margin: Quantity, error: Quantity }

pub fn of_doubt(retest: Retest?) -> DoubtStatus {
  if retest is some(found) {
    if found.margin < 0 { return :failed }
    if found.margin >= found.error { return :cleared }
  }

  :open
}

// `doubts` has all of the lens's, whichever drifts reach them.
pub fn of_lens(doubts: [DoubtStatus]) -> LensStatus {
  if doubts.has(:failed) { return :failed }
  if doubts.has(:open) { return :open }
  :cleared
}
